// How the sample style spells the word for son.

import romanize { House, Name }

const sample: Str = embed "../demo/house.rules"

fn spell(arabic: Str) -> Text {
  match House(sample).spell([Name { arabic }]).outcome(0) {
    :by_rules(text, _) | :preferred(text) => text
    :flagged(flag) => "{flag}"
  }
}

test spell {
  "الشَّيْخ بْن بَاز"       => "Ibn Bāz"
  "بْن بَاز، عَبْد الْعَزِيز" => "Ibn Bāz, ʿAbd al-ʿAzīz"
  "سَلْمَان، مُحَمَّد بْن"     => "Salmān, Muḥammad ibn"
  "سَلْمَان، مُحَمَّد ابْن"    => "Salmān, Muḥammad ibn"
  "بِن لَادِن"            => "Bin Lādin"
  "بن لَادِن"            => "needs a vowel mark on letter 1 (ب)"
}
