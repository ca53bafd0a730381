// How the sample style spells the word for son.

import ./helpers { spell }

test spell {
  [], "الشَّيْخ بْن بَاز"       => "by the rules: Ibn Bāz"
  [], "بْن بَاز، عَبْد الْعَزِيز" => "by the rules: Ibn Bāz, ʿAbd al-ʿAzīz"
  [], "سَلْمَان، مُحَمَّد بْن"     => "by the rules: Salmān, Muḥammad ibn"
  [], "سَلْمَان، مُحَمَّد ابْن"    => "by the rules: Salmān, Muḥammad ibn"
  [], "بِن لَادِن"            => "by the rules: Bin Lādin"
  [], "بن لَادِن"            => "needs a vowel mark on letter 1 (ب)"
}

// Each has the Arabic and the Latin of what may stand on one side of a word.
const befores = [("", ""), ("زَيْد ", "Zayd "), ("زَيْد، ", "Zayd, "), ("زَيْد-", "Zayd-")]
const afters = [("", ""), (" بَاز", " Bāz"), ("، بَاز", ", Bāz"), ("-بَاز", "-Bāz")]

test "it's ibn after a space and Ibn anywhere else, whatever follows it" {
  (before, after) = (each(befores), each(afters))
  word = each("بْن", "بْنُ", "بْنٍ", "ابن", "ابْن", "اِبْنِ", "ٱبْنَ")
  latin = if before.1.ends_with(" ") { "ibn" } else { "Ibn" }
  expect spell([], before.0 + word + after.0) == "by the rules: {before.1}{latin}{after.1}"
}

test "with a vowel for its sukun, it's only ibn between two spaces" {
  (before, after) = (each(befores), each(afters))
  (word, alone) = each(("بِن", "Bin"), ("بَنُ", "Ban"), ("بُن", "Bun"))
  latin = if before.1.ends_with(" ") and after.1.starts_with(" ") { "ibn" } else { alone }
  expect spell([], before.0 + word + after.0) == "by the rules: {before.1}{latin}{after.1}"
}
