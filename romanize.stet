// Spells vowel-marked Arabic names in Latin letters, by a publisher's own rules.

pub module

import parallel
import ./src/decoder
import ./src/flags
import ./src/hashing { arabic_span, latin_span }
import ./src/identity
import ./src/index
import ./src/drafts { Draft }
import ./src/lanes { Block }
import ./src/machines { Machines }
import ./src/people { People }
import ./src/reading
import ./src/repeats { Numbering }
import ./src/rules
import ./src/speller { Speller }
import ./src/spellings { Part }

pub type Collision = index.Collision
pub type Entry = index.Entry
pub type Flag = flags.Flag
pub type Outcome = spellings.Outcome
pub type Person = people.Person
pub type PersonError = people.PersonError
pub type Report = index.Report
pub type RuleError = rules.RuleError
pub type Spellings = spellings.Spellings
pub type Unmarked = flags.Unmarked
pub type Unreadable = reading.Unreadable

// `person` is the id of whoever has the name, if you know. It tells namesakes apart, so a name with
// an id that isn't listed is spelled by the rules.
pub data Name { arabic: Str, person: Str? = none }

// A rule's name, and its line in the rules, counting from 1.
pub data Citation { name: Str, line: Int }

// A house style that's ready to use.
pub type House { speller: Speller, machines: Machines, people: People }

// Compiles a house style, whose format README.md describes, and lists the people whose own
// spellings win over it.
pub fn House.new(style: Str, listed: [Person] = []) -> House fails RuleError | PersonError {
  parsed = rules.parse(style)
  House { machines: machines.compile(parsed), speller: Speller(parsed), people: People(listed) }
}

// Says which rule a number in an `Outcome` stands for. Rules are numbered from 0, in order.
pub fn House.rule(self, number: u32) -> Citation {
  rule = @speller.rules[number]
  Citation { name: rule.name, line: rule.line else panic("the style has no such rule") }
}

// Spells a batch of names. A name that can't be spelled is flagged, and doesn't affect the others.
pub fn House.spell(self, names: [Name]) -> Spellings {
  Numbering { numbers, firsts } =
    repeats.number(names.size, at => hash_of(names[at]), (a, b) => are_equal(names[a], names[b]))

  parts = parallel.map(firsts.chunks(spellings.part_size).list(), positions => {
    @spell_part(positions.map(at => names[at]))
  })

  spellings.of_parts(numbers, parts)
}

inline fn hash_of(name: Name) -> u64 {
  hash = hashing.hash<arabic_span>(name.arabic)
  if name.person is some(id) { hash +% hashing.hash<latin_span>(id) } else { hash }
}

inline fn are_equal(a: Name, b: Name) -> Bool {
  hashing.are_equal<arabic_span>(a.arabic, b.arabic) and a.person == b.person
}

fn House.spell_part(self, names: [Name]) -> Part {
  decoded = decoder.decode(names.size, at => names[at].arabic)
  var block = Block.new(), part = Part(names.size), sure = List<Int>()
  draft = Draft(edit block, decoded, @machines.pages)
  for at, name in names {
    lane = draft.names[at]
    may_be_listed = name.person is not none or lane.size == 0 or @people.may_list(lane.fingerprint)
    match if may_be_listed {
      @people.preference(identity.identity_of(decoded, decoded.names[at]), name.person)
    } else {
      :unlisted
    } {
      :listed(_, spelling) => part.set_preferred(at, spelling)
      :unsure(ids) => part.set_flagged(at, :unsure_person(ids))
      :unlisted => if lane.is_sure { sure.push(at) }
    }
  }

  draft.write(sure, @machines.pages, edit part)
  draft.flag(edit block, decoded, @machines, edit part)
  for at, name in names {
    if not part.is_pending(at) { continue }
    part.set_singly(at, @speller.spell_text(name.arabic)) catch flag { part.set_flagged(at, flag) }
  }

  part
}

// Finds the entries of an index that are spelled wrongly or inconsistently, and names that collide.
pub fn House.check(self, entries: [Entry]) -> Report {
  names = entries.map(entry => Name { arabic: entry.arabic, person: entry.person })
  index.check(entries, @spell(names), @people)
}
