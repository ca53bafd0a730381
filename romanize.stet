// Spells vowel-marked Arabic names in Latin letters, by a publisher's own rules.

pub module

import ./src/batches { Style }
import ./src/flags
import ./src/index
import ./src/people { People }
import ./src/reading
import ./src/rules
import ./src/spellings
import ./src/trimming { trimmed_name }

pub type Collision = index.Collision
pub type Entry = index.Entry
pub type Flag = flags.Flag
pub type Name = batches.Name
pub type Outcome = spellings.Outcome
pub type Person = people.Person
pub type PersonError = people.PersonError
pub type Report = index.Report
pub type RuleError = rules.RuleError
pub type Spellings = spellings.Spellings
pub type Unmarked = flags.Unmarked
pub type Unreadable = reading.Unreadable

// A rule's name, and its line in the rules, counting from 1.
pub data Citation { name: Str, line: Int }

// A house style that's ready to use.
pub type House { style: Style }

// Compiles a house style, whose format README.md describes, and lists the people whose own
// spellings win over it.
pub fn House.new(style: Str, listed: [Person] = []) -> House fails RuleError | PersonError {
  claim if succeeds { result.style.speller.rules == rules.parse(style) }
  claim if succeeds {
    result.style.people.lists(listed) and identical(result.style.people, People(listed))
  }

  parsed = rules.parse(style)
  House { style: Style(parsed, People(listed)) }
}

// Says which rule a number in an `Outcome` stands for. Rules are numbered from 0, in order.
pub fn House.rule(self, number: u32) -> Citation {
  rule = @style.speller.rules[number]
  Citation { name: rule.name, line: rule.line else panic("the style has no such rule") }
}

// A note on the Arabic is set aside, as are commas and hyphens at its ends, and then
// `batches.is_settled` drops its titles. A blank id is no id, and any other is taken as it stands.
spec fn is_settled(answer: spellings.Answer, style: Style, arabic: Str, person: Str?) -> Bool {
  if person is some(id) and id.is_blank() {
    batches.is_settled(answer, style, Name { arabic: trimmed_name(arabic) })
  } else {
    batches.is_settled(answer, style, Name { arabic: trimmed_name(arabic), person })
  }
}

// Spells a batch of names. A name that can't be spelled is flagged, and doesn't affect the others.
pub fn House.spell(self, names: [Name]) -> Spellings {
  claim result.size() == names.size

  // Each name gets its listed spelling, or else just what trying the rules one by one gives.
  claim every at, name in names {
    is_settled(spellings.answer_at(result, at), @style, name.arabic, name.person)
  }

  // A name that comes with a listed id always gets one of that person's spellings.
  claim every at, name in names {
    every listing in @style.people.listings {
      if name.person == listing.id[..] {
        any own in @style.people.listings {
          own.id == listing.id and spellings.answer_at(result, at) == :preferred(own.spelling.bytes)
        }
      }
    }
  }

  batches.spell(@style, names)
}

// Finds the entries of an index that are spelled wrongly or inconsistently, and names that collide.
pub fn House.check(self, entries: [Entry]) -> Report {
  claim result.spellings.size() == entries.size
  claim every at, entry in entries {
    is_settled(spellings.answer_at(result.spellings, at), @style, entry.arabic, entry.person)
  }

  claim index.lists_mistakes(
    result.differing,
    result.unchecked,
    index.pairs_in(result.spellings, entries),
  )
  claim index.lists_repeats_written_otherwise(
    result.inconsistent,
    entries,
    index.pairs_in(result.spellings, entries),
  )
  claim index.keeps_forms_apart(
    result.inconsistent,
    entries,
    index.pairs_in(result.spellings, entries),
  )
  claim index.lists_ids_that_collide(
    result.collisions,
    entries,
    index.pairs_in(result.spellings, entries),
  )

  index.check(@style, entries)
}
