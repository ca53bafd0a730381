// Compares the package with the plain version.

import random
import romanize { House, Name }
import ./generate
import ./plain

const sample: Str = embed "../demo/house.rules"

fn expect_agreement(style: Str, names: [Text]) {
  spellings = House(style).spell(names.map(arabic => Name { arabic }))
  rules = plain.parse(style)
  expect spellings.size() == names.size
  for index, arabic in names {
    answer: plain.Answer = match spellings.outcome(index) {
      :by_rules(text, used) => :spelled(text, used)
      :flagged(:missing_vowels([_, ..])) => :depends_on_vowel
      :flagged(:no_rule(_)) => :no_rule
      else => panic("{arabic} should have been read")
    }

    expect (arabic, answer) == (arabic, plain.spell(rules, arabic))
  }
}

test "made-up styles give the plain version's spellings, rules and flags" (seed: u32) {
  var rng = random.new(seed)
  style = generate.style(edit rng)
  expect_agreement(style, List.filled_by(12, _ => generate.name(edit rng)))
}

test "so does the sample style" (seed: u32) {
  var rng = random.new(seed)
  expect_agreement(sample, List.filled_by(12, _ => generate.name(edit rng)))
}
