// Spells a batch. Each different name is spelled once, in parts that run on all cores.

import parallel
import ./decoder { Decoded }
import ./drafts { Draft }
import ./hashing { arabic_span, latin_span }
import ./identity { Sound, identity_of }
import ./lanes { Block }
import ./machines { Machines }
import ./model
import ./people { People }
import ./repeats { Numbering }
import ./rules { Rule }
import ./speller { Speller }
import ./spellings { Answer, Part, Spellings, answer_at, part_size }

// `person` is the id of whoever has the name, if you know. It tells namesakes apart, so a name with
// an id that isn't listed is spelled by the rules.
pub data Name { arabic: Str, person: Str? = none }

pub type Style { pub readonly speller: Speller, machines: Machines, pub readonly people: People }
  claim @machines.are_for(@speller.rules)

pub fn Style.new(take rules: List<Rule>, take listed: People) -> Style {
  proved require model.is_style(rules)
  claim result.speller.rules == rules and identical(result.people, listed)

  Style { machines: machines.compile(rules), speller: Speller(rules), people: listed }
}

// A name that's surely a listed person's has that person's spelling, and one that only might be is
// flagged. No other name has a listed spelling.
pub spec fn honors(answer: Answer, list: People, name: [Sound], person: Str?) -> Bool {
  if list.surely_have(name, person) {
    answer is :preferred(spelling) and list.prefer(spelling, name, person)
  } else if list.might_have(name, person) {
    answer is :flagged(:unsure_person(_))
  } else {
    answer is not :preferred(_)
  }
}

// The same for a name with an id, whose Arabic doesn't matter.
pub spec fn honors_id(answer: Answer, list: People, person: Str?) -> Bool {
  person is none or honors(answer, list, [], person)
}

pub fn spell(style: Style, names: [Name]) -> Spellings {
  claim result.size() == names.size
  claim every at in 0..names.size {
    honors_id(answer_at(result, at), style.people, names[at].person)
  }

  Numbering { numbers, firsts } = number_names(names.size, proof_only(names), at => names[at])
  groups = List.filled_by(firsts.size.ceil_div(part_size), part => spellings.in_part(firsts, part))
  parts = parallel.map(groups, positions => spell_at(style, names, positions))
  prove every k in 0..parts.size {
    every at in 0..groups[k].size {
      honors_id(parts[k].answer(at), style.people, names[groups[k][at]].person)
    }
  }

  prove every n in 0..firsts.size {
    honors_id(spellings.answer_in(parts, n), style.people, names[firsts[n]].person)
  }

  prove every at in 0..names.size { names[firsts[numbers[at]]] == names[at] }
  spellings.of_parts(numbers, parts)
}

fn spell_at(style: Style, names: [Name], positions: [Int]) -> Part {
  claim every at in 0..positions.size {
    if names.get(positions[at]) is some(name) {
      honors_id(result.answer(at), style.people, name.person)
    }
  }

  distinct = positions.map(at => names[at])
  spell_part(style, distinct, decode(distinct)).0
}

pub inline fn number_names(
  count: Size,
  names: ProofOnly<List<Name>>,
  name_at: pure fn(Int) -> Name,
) -> Numbering {
  proved require names.size == count and every at in 0..count { name_at(at) == names[at] }
  claim repeats.is_numbering(result.numbers, result.firsts, names)

  repeats.number(
    count,
    names,
    at => hashing.prefetch(name_at(at).arabic),
    at => hash_of(name_at(at)),
    (a, b) => are_equal(name_at(a), name_at(b)),
  )
}

inline fn hash_of(name: Name) -> u64 {
  hash = hashing.hash<arabic_span>(name.arabic)
  if name.person is some(id) { hash +% hashing.hash<latin_span>(id) } else { hash }
}

inline fn are_equal(a: Name, b: Name) -> Bool {
  hashing.are_equal<arabic_span>(a.arabic, b.arabic) and a.person == b.person
}

pub fn decode(names: [Name]) -> Decoded { decoder.decode(names.size, at => names[at].arabic) }

// Returns the outcomes, and the position and id of each name that's a listed person's.
pub fn spell_part(style: Style, names: [Name], decoded: Decoded) -> (Part, List<(Int, Str)>) {
  from style, names
  claim result.0.size() == names.size
  claim every at in 0..names.size {
    honors_id(result.0.answer(at), style.people, names[at].person)
  }

  claim every at in 0..min(names.size, decoded.names.size) {
    if identity_of(decoded, decoded.names[at]) returns sounds {
      honors(result.0.answer(at), style.people, sounds, names[at].person)
    }
  }

  // A name that came with an id keeps it.
  claim every (at, id) in result.1 {
    0 <= at < names.size and (names[at].person is none or names[at].person == id)
  }

  var block = Block.new(), part = Part(names.size), sure = List<Int>(), listed = List<(Int, Str)>()
  draft = Draft(edit block, decoded, style.machines.pages)
  for at, name in names {
    invariant part.size() == names.size and at <= decoded.names.size
    invariant every i in at..names.size { part.answer(i) is :pending }
    invariant every i in 0..at {
      part.answer(i) is not :by_rules(_, _)
        and honors_id(part.answer(i), style.people, names[i].person)
    }

    invariant every i in 0..at {
      if identity_of(decoded, decoded.names[i]) returns sounds {
        honors(part.answer(i), style.people, sounds, names[i].person)
      }
    }

    invariant every i in sure {
      0 <= i < at and part.answer(i) is :pending and draft.names[i].is_sure
    }

    invariant every (i, id) in listed {
      0 <= i < names.size and (names[i].person is none or names[i].person == id)
    }

    drafted = draft.names[at]
    may_be_listed =
      name.person is not none or drafted.size == 0 or style.people.may_list(drafted.fingerprint)
    preference = if may_be_listed {
      style.people.preference(identity_of(decoded, decoded.names[at]), name.person)
    } else {
      people.Preference.unlisted
    }

    prove if not may_be_listed and identity_of(decoded, decoded.names[at]) returns sounds {
      not style.people.might_have(sounds, none)
    }

    match take preference {
      :listed(id, spelling) => {
        part.set_preferred(at, spelling)
        listed.push((at, id))
      }
      :unsure(ids) => part.set_flagged(at, :unsure_person(ids))
      :unlisted => if drafted.is_sure { sure.push(at) }
    }
  }

  spec listed_only = part
  draft.write(
    sure,
    style.machines.pages,
    edit part,
    proof_only(decoded),
    proof_only(style.speller.rules),
  )
  draft.flag(edit block, decoded, style.machines, edit part, proof_only(style.speller.rules))
  for at, name in names {
    invariant part.fills_in(listed_only)

    if not part.is_pending(at) { continue }
    part.set_singly(at, style.speller.spell_text(name.arabic)) catch flag {
      part.set_flagged(at, flag)
    }
  }

  (part, listed)
}
