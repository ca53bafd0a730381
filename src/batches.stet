// Spells a batch. Each different name is spelled once, in parts that run on all cores.

import parallel
import ./decoder { Decoded }
import ./drafts { Draft }
import ./hashing { arabic_span, latin_span }
import ./identity { identity_of }
import ./lanes { Block }
import ./machines { Machines }
import ./people { People }
import ./repeats { Numbering }
import ./speller { Speller }
import ./spellings { Part, Spellings, part_size }

// `person` is the id of whoever has the name, if you know. It tells namesakes apart, so a name with
// an id that isn't listed is spelled by the rules.
pub data Name { arabic: Str, person: Str? = none }

pub data Style { speller: Speller, machines: Machines, people: People }

pub fn spell(style: Style, names: [Name]) -> Spellings {
  Numbering { numbers, firsts } = number_names(names.size, proof_only(names), at => names[at])
  parts = parallel.map(firsts.chunks(part_size).list(), positions => {
    distinct = positions.map(at => names[at])
    spell_part(style, distinct, decode(distinct)).0
  })

  spellings.of_parts(numbers, parts)
}

pub inline fn number_names(
  count: Size,
  names: ProofOnly<List<Name>>,
  name_at: pure fn(Int) -> Name,
) -> Numbering {
  proved require names.size == count and every at in 0..count { name_at(at) == names[at] }
  claim repeats.is_numbering(result.numbers, result.firsts, names)

  repeats.number(
    count,
    names,
    at => hashing.prefetch(name_at(at).arabic),
    at => hash_of(name_at(at)),
    (a, b) => are_equal(name_at(a), name_at(b)),
  )
}

inline fn hash_of(name: Name) -> u64 {
  hash = hashing.hash<arabic_span>(name.arabic)
  if name.person is some(id) { hash +% hashing.hash<latin_span>(id) } else { hash }
}

inline fn are_equal(a: Name, b: Name) -> Bool {
  hashing.are_equal<arabic_span>(a.arabic, b.arabic) and a.person == b.person
}

pub fn decode(names: [Name]) -> Decoded { decoder.decode(names.size, at => names[at].arabic) }

// Returns the outcomes, and the position and id of each name that's a listed person's.
pub fn spell_part(style: Style, names: [Name], decoded: Decoded) -> (Part, List<(Int, Str)>) {
  from style, names

  var block = Block.new(), part = Part(names.size), sure = List<Int>(), listed = List<(Int, Str)>()
  draft = Draft(edit block, decoded, style.machines.pages)
  for at, name in names {
    drafted = draft.names[at]
    may_be_listed =
      name.person is not none or drafted.size == 0 or style.people.may_list(drafted.fingerprint)
    preference = if may_be_listed {
      style.people.preference(identity_of(decoded, decoded.names[at]), name.person)
    } else {
      people.Preference.unlisted
    }

    match take preference {
      :listed(id, spelling) => {
        part.set_preferred(at, spelling)
        listed.push((at, id))
      }
      :unsure(ids) => part.set_flagged(at, :unsure_person(ids))
      :unlisted => if drafted.is_sure { sure.push(at) }
    }
  }

  draft.write(sure, style.machines.pages, edit part)
  draft.flag(edit block, decoded, style.machines, edit part)
  for at, name in names {
    if not part.is_pending(at) { continue }
    part.set_singly(at, style.speller.spell_text(name.arabic)) catch flag {
      part.set_flagged(at, flag)
    }
  }

  (part, listed)
}
