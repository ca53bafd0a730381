// The word for son: how the sample style spells it, and how a listed name that has it is matched.

import random
import romanize { House, Name, Person, PersonError }
import ./helpers { sample, spell }
import ./plain

test spell {
  [], "الشَّيْخ بْن بَاز"       => "by the rules: Ibn Bāz"
  [], "بْن بَاز، عَبْد الْعَزِيز" => "by the rules: Ibn Bāz, ʿAbd al-ʿAzīz"
  [], "سَلْمَان، مُحَمَّد بْن"     => "by the rules: Salmān, Muḥammad ibn"
  [], "سَلْمَان، مُحَمَّد ابْن"    => "by the rules: Salmān, Muḥammad ibn"
  [], "بِن لَادِن"            => "by the rules: Bin Lādin"
  [], "بن لَادِن"            => "needs a vowel mark on letter 1 (ب)"
}

// Each has the Arabic and the Latin of what may stand on one side of a word.
const befores = [("", ""), ("زَيْد ", "Zayd "), ("زَيْد، ", "Zayd, "), ("زَيْد-", "Zayd-")]
const afters = [("", ""), (" بَاز", " Bāz"), ("، بَاز", ", Bāz"), ("-بَاز", "-Bāz")]

test "it's ibn after a space and Ibn anywhere else, whatever follows it" {
  (before, after) = (each(befores), each(afters))
  word = each("بْن", "بْنُ", "بْنٍ", "ابن", "ابْن", "اِبْنِ", "ٱبْنَ")
  latin = if before.1.ends_with(" ") { "ibn" } else { "Ibn" }
  expect spell([], before.0 + word + after.0) == "by the rules: {before.1}{latin}{after.1}"
}

test "with a vowel for its sukun, it's only ibn between two spaces" {
  (before, after) = (each(befores), each(afters))
  (word, alone) = each(("بِن", "Bin"), ("بَنُ", "Ban"), ("بُن", "Bun"))
  latin = if before.1.ends_with(" ") and after.1.starts_with(" ") { "ibn" } else { alone }
  expect spell([], before.0 + word + after.0) == "by the rules: {before.1}{latin}{after.1}"
}

const mbs: Person = Person {
  id: "mbs",
  arabic: "مُحَمَّد بْن سَلْمَان",
  spelling: "Mohammed bin Salman",
  family_arabic: "بْن سَلْمَان",
  family_spelling: "bin Salman",
}

test "another way of typing ibn doesn't lose a listed spelling, in any form" {
  expect spell([mbs], "مُحَمَّد بْنُ سَلْمَان") == "Mohammed bin Salman"
  expect spell([mbs], "مُحَمَّد {each("بِن", "ابْن", "إِبْن")} سَلْمَان") == "may be the name of mbs"
  expect spell([mbs], each("ابْن سَلْمَان، مُحَمَّد", "ابْن سَلْمَان")) == "may be the name of mbs"
  expect spell([mbs], "ابْن سَلْمَان", "mbs") == "bin Salman"
  expect spell([mbs], "مُحَمَّد بِن سَالِم") == "by the rules: Muḥammad ibn Sālim"
}

test "a listing that fits it as it stands comes first" {
  other = Person { id: "other", arabic: "مُحَمَّد بِن سَلْمَان", spelling: "Mohamed Ben Salman" }
  expect spell([mbs, other], "مُحَمَّد بِن سَلْمَان") == "Mohamed Ben Salman"
}

test "a word with a shadda or another letter isn't ibn, in a name or in a listing" {
  other = "مُحَمَّد {each("بُنّ", "بِّن", "اِبَّن", "بَنَا", "آبِن", "أَبُو")} سَلْمَان"
  expect spell([mbs], other).starts_with("by the rules")
  expect spell([Person { id: "other", arabic: other, spelling: "Other" }], mbs.arabic)
    .starts_with("by the rules")
}

test "a family name has to have ibn as its listing does" {
  family_arabic = each("بِن سَلْمَان", "ابْن سَلْمَان")
  expect House(sample, [Person { ..mbs, family_arabic }]) fails PersonError { index: 0, .. }
}

// Returns the word with or without its alif and a hamza, and with any marks but a shadda.
fn some_ibn(edit rng: random.Rng) -> Text {
  marks = plain.marks.char_list().filter(mark => mark != plain.shadda)
  var word = ""
  for letter in (rng.choice(["بن", "بن", "ابن", "ٱبن", "أبن", "إبن"]) else panic("six")).chars {
    word.push_char(letter)
    if rng.chance(0.8) { word.push_char(marks[rng.below(marks.size)]) }
  }

  word
}

test "a listed name is never left to the rules, however its ibns and Abus are typed" (seed: u32) {
  var rng = random.new(seed)
  frame = rng.choice(["_ بَاز", "عَلِي _ @ طَالِب", "عُمَر _ زَيْد _ نَصْر", "نَصْر-_", "الشَّيْخ _ بَاز", "_"])
    else panic("there are frames")
  names = List.filled_by(20, _ => {
    abu = rng.choice(["أَبُو", "أَبِي", "أَبَا"]) else panic("there are three")
    frame.replace("@", abu).chars
      .map(c => if c == '_' { some_ibn(edit rng) } else { "{c}" })
      .join("")
  })

  house = House(sample, [
    Person {
      id: "p",
      arabic: "حَسَن {names[0]}",
      spelling: "Own Name",
      family_arabic: names[0],
      family_spelling: "Name",
    },
  ])

  for name in names {
    for (arabic, own) in [
      ("حَسَن {name}", "Own Name"),
      ("{name}، حَسَن", "Name, Own"),
      (name, "Name"),
    ] {
      spellings = house.spell([Name { arabic }, Name { arabic, person: "p" }])
      expect spellings.outcome(0) == :preferred(own)
        or spellings.outcome(0) is :flagged(:unsure_person(["p"]))
      expect spellings.outcome(1) == :preferred(own)
    }
  }
}
