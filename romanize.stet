// Spells vowel-marked Arabic names in Latin letters, by a publisher's own rules.

pub module

import ./src/flags
import ./src/reading
import ./src/rules
import ./src/speller { Speller }
import ./src/spellings { Builder }

pub type Flag = flags.Flag
pub type Outcome = spellings.Outcome
pub type RuleError = rules.RuleError
pub type Spellings = spellings.Spellings
pub type Unmarked = flags.Unmarked
pub type Unreadable = reading.Unreadable

pub data Name { arabic: Str }

// A rule's name, and its line in the rules, counting from 1.
pub data Citation { name: Str, line: Int }

// A house style that's ready to use.
pub type House { speller: Speller }

// Compiles a house style. README.md describes the format of the rules.
pub fn House.new(style: Str) -> House fails RuleError {
  House { speller: Speller(rules.parse(style)) }
}

// Says which rule a number in an `Outcome` stands for. Rules are numbered from 0, in order.
pub fn House.rule(self, number: u32) -> Citation {
  rule = @speller.rules[number]
  Citation { name: rule.name, line: rule.line else panic("the style has no such rule") }
}

// Spells a batch of names. A name that can't be spelled is flagged, and doesn't affect the others.
pub fn House.spell(self, names: [Name]) -> Spellings {
  var results = Builder(names.size)
  for index, name in names { @speller.spell_into(edit results, index, name.arabic) }
  results.finish()
}
