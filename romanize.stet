// Spells vowel-marked Arabic names in Latin letters, by a publisher's own rules.

pub module

import ./src/flags
import ./src/lanes { Block, lane_count }
import ./src/machines { Machines }
import ./src/reading
import ./src/rules
import ./src/speller { Speller }
import ./src/spellings { Builder }

pub type Flag = flags.Flag
pub type Outcome = spellings.Outcome
pub type RuleError = rules.RuleError
pub type Spellings = spellings.Spellings
pub type Unmarked = flags.Unmarked
pub type Unreadable = reading.Unreadable

pub data Name { arabic: Str }

// A rule's name, and its line in the rules, counting from 1.
pub data Citation { name: Str, line: Int }

// A house style that's ready to use.
pub type House { speller: Speller, machines: Machines }

// Compiles a house style. README.md describes the format of the rules.
pub fn House.new(style: Str) -> House fails RuleError {
  parsed = rules.parse(style)
  House { machines: machines.compile(parsed), speller: Speller(parsed) }
}

// Says which rule a number in an `Outcome` stands for. Rules are numbered from 0, in order.
pub fn House.rule(self, number: u32) -> Citation {
  rule = @speller.rules[number]
  Citation { name: rule.name, line: rule.line else panic("the style has no such rule") }
}

// Spells a batch of names. A name that can't be spelled is flagged, and doesn't affect the others.
pub fn House.spell(self, names: [Name]) -> Spellings {
  var results = Builder(names.size), block = Block.new()
  for first in 0..names.size by lane_count {
    group = names[first..].first_items(lane_count)
    block.clear()
    for lane, name in group { block.load(lane, name.arabic) }
    block.run(@machines)

    for lane, name in group {
      if not block.spell_into(edit results, first + lane, lane, @machines) {
        @speller.spell_into(edit results, first + lane, name.arabic)
      }
    }
  }

  results.finish()
}
