// Spells a batch. Each different name is spelled once, in parts that run on all cores.

import parallel
import ./decoder { Decoded }
import ./drafts { Draft }
import ./hashing { arabic_span, latin_span }
import ./identity { identity_of }
import ./lanes { Block }
import ./machines { Machines }
import ./model
import ./people { People }
import ./prepared { PreparedName, decode, honors }
import ./reading
import ./repeats { Numbering }
import ./rules { Rule }
import ./speller { Speller }
import ./spellings { Answer, Part, Spellings, answer_at, part_size }
import ./trimming { trimmed_name }

// `person` is the id of whoever has the name, if you know. It tells namesakes apart, so a name with
// an id that isn't listed is spelled by the rules. A blank id is no id. `arabic` may open with
// titles, may end in a note, and may have commas or hyphens at either end.
pub data Name { arabic: Str, person: Str? = none }

// `spell` and `check` see a caller's names only through this.
pub inline fn as_meant(name: Name) -> Name {
  Name {
    arabic: trimmed_name(name.arabic),
    person: if name.person is some(id) and id.is_blank() { none } else { name.person },
  }
}

// The name that's spelled and compared. Repeats are found first, so that they needn't be searched
// for titles.
pub inline fn prepare(name: Name, list: People) -> PreparedName {
  from name

  PreparedName(name.arabic, name.person, list)
}

pub type Style { pub readonly speller: Speller, machines: Machines, pub readonly people: People }
  claim @machines.are_for(@speller.rules)

pub fn Style.new(take rules: List<Rule>, take listed: People) -> Style {
  proved require model.is_style(rules)
  claim result.speller.rules == rules and identical(result.people, listed)

  Style { machines: machines.compile(rules), speller: Speller(rules), people: listed }
}

// Whatever its Arabic, a name with an id has a listed spelling exactly when the id is listed, and
// it's then one of that person's.
pub spec fn honors_id(answer: Answer, list: People, person: Str?) -> Bool {
  id = person else return true
  if not list.has_id(id) { return not answer.is_about_person() }
  any own in list.listings { own.id == id and answer == :preferred(own.spelling.bytes) }
}

// Unless it's a listed person's, the name has the spelling or the flag that the rules give it.
pub spec fn follows_rules(answer: Answer, rules: [Rule], name: [u8]) -> Bool {
  match answer {
    :by_rules(text, used) => model.is_spelling(rules, name, text, used)
    :preferred(_) | :flagged(:unsure_person(_)) => true
    :flagged(flag) => model.is_flag(rules, name, flag)
    :pending => false
  }
}

// The answer is right for a name that has this position in `decoded`. The rules are only vouched
// for if the decoder has read the Arabic as reading.stet does, which is only tested.
pub spec fn is_right(
  answer: Answer,
  style: Style,
  name: PreparedName,
  decoded: Decoded,
  at: Int,
) -> Bool {
  0 <= at < decoded.names.size
    and answer is not :pending
    and (if identity_of(decoded, decoded.names[at]) returns sounds {
      honors(answer, style.people, name, sounds)
    })
    and (if decoded.name(at).is_empty() and reading.read_name(name.arabic) fails {
      answer is not :by_rules(_, _)
    })
    and if decoded.has_names()
        and reading.read_name(name.arabic) returns symbols
        and symbols == decoded.name(at) {
          follows_rules(answer, style.speller.rules, symbols)
        }
}

// The answer is right for the name, as it was decoded beside some others.
pub spec fn is_answer_for(answer: Answer, style: Style, name: PreparedName) -> Bool {
  opaque

  any batch: List<PreparedName> {
    decode(batch) returns _ and any at in 0..batch.size {
      batch[at] == name and is_right(answer, style, name, decode(batch), at)
    }
  }
}

pub proof fn right_answers_are_settled(part: Part, style: Style, batch: List<PreparedName>) {
  require batch.size <= Size.max_items(), decode(batch) returns _
  require every at in 0..batch.size {
    is_right(part.answer(at), style, batch[at], decode(batch), at)
  }

  claim every at in 0..batch.size { is_answer_for(part.answer(at), style, batch[at]) }
}

pub fn spell(style: Style, names: [Name]) -> Spellings {
  claim result.size() == names.size
  spec meant = names.map(name => as_meant(name))
  claim every at in 0..names.size { is_settled(answer_at(result, at), style, meant[at]) }

  Numbering { numbers, firsts } = number_names(names.size, proof_only(meant), at => names[at])

  // With `parallel.filled_by`, the prover loses what `spell_at` claims.
  groups = List.filled_by(firsts.size.ceil_div(part_size), part => spellings.in_part(firsts, part))
  parts = parallel.map(groups, positions => spell_at(style, names, positions))
  prove every k in 0..parts.size {
    every at in 0..groups[k].size { is_settled(parts[k].answer(at), style, meant[groups[k][at]]) }
  }

  prove every n in 0..firsts.size {
    is_settled(spellings.answer_in(parts, n), style, meant[firsts[n]])
  }

  prove every at in 0..names.size { meant[firsts[numbers[at]]] == meant[at] }
  spellings.of_parts(numbers, parts)
}

// What `spell` and `check` promise of each name. The answer is for what's left once it's prepared.
pub spec fn is_settled(answer: Answer, style: Style, name: Name) -> Bool {
  honors_id(answer, style.people, name.person)
    and prepare(name, style.people) returns _
    and is_answer_for(answer, style, prepare(name, style.people))
}

fn spell_at(style: Style, names: [Name], positions: [Int]) -> Part {
  claim every at in 0..positions.size {
    if names.get(positions[at]) is some(name) {
      is_settled(result.answer(at), style, as_meant(name))
    }
  }

  distinct = positions.map(at => prepare(as_meant(names[at]), style.people))
  decoded = decode(distinct)
  (part, _) = spell_part(style, distinct, decoded)
  prove every at in 0..distinct.size { is_answer_for(part.answer(at), style, distinct[at]) }
  part
}

// `given_at` returns a name as the caller gave it, so that its text can be fetched before it's
// read.
pub inline fn number_names(
  count: Size,
  names: ProofOnly<List<Name>>,
  given_at: pure fn(Int) -> Name,
) -> Numbering {
  proved require names.size == count
    and every at in 0..count { as_meant(given_at(at)) == names[at] }
  claim repeats.is_numbering(result.numbers, result.firsts, names)

  repeats.number(
    count,
    names,
    at => hashing.prefetch(given_at(at).arabic),
    at => hash_of(as_meant(given_at(at))),
    (a, b) => are_equal(given_at(a), given_at(b)) or mean_the_same(given_at(a), given_at(b)),
  )
}

inline fn hash_of(name: Name) -> u64 {
  hash = hashing.hash<arabic_span>(name.arabic)
  if name.person is some(id) { hash +% hashing.hash<latin_span>(id) } else { hash }
}

inline fn are_equal(a: Name, b: Name) -> Bool {
  hashing.are_equal<arabic_span>(a.arabic, b.arabic) and a.person == b.person
}

// Most repeats are typed alike, so they needn't come to this.
fn mean_the_same(a: Name, b: Name) -> Bool { are_equal(as_meant(a), as_meant(b)) }

// The position of a name that's surely one listed person's, their id, and the spelling that it
// gets.
pub data Listed { at: Int, id: Str, spelling: Str }

// Each has its answer's spelling, and any id that it came with. Of the first `count` names, none is
// left out that came with a listed id.
pub spec fn are_listed(listed: [Listed], names: [PreparedName], part: Part, count: Int) -> Bool {
  count <= names.size
    and (every each in listed {
      0 <= each.at < count
        and (names[each.at].person is none or names[each.at].person == each.id)
        and part.answer(each.at) == :preferred(each.spelling.bytes)
    })
    and every at in 0..count {
      if names[at].person is not none and part.answer(at) is :preferred(_) {
        any each in listed { each.at == at }
      }
    }
}

// Gives each name its answer from the first of three steps that has one. It also returns the names
// that are surely one listed person's.
pub fn spell_part(style: Style, names: [PreparedName], decoded: Decoded) -> (Part, List<Listed>) {
  from style, names
  claim result.0.size() == names.size
  claim every at in 0..names.size {
    honors_id(result.0.answer(at), style.people, names[at].person)
  }

  claim every at in 0..names.size { is_right(result.0.answer(at), style, names[at], decoded, at) }

  claim are_listed(result.1, names, result.0, names.size)

  var block = Block.new()
  draft = Draft(edit block, decoded, style.machines.pages)
  var (part, listed, sure) = look_up(style.people, names, decoded, draft)
  spell_in_lanes(style, decoded, draft, sure, edit block, edit part)
  spell_singly(style, names, proof_only(decoded), edit part)
  (part, listed)
}

// The list has had its say on the first `count` names, and nothing has overruled it.
spec fn honors_list(
  part: Part,
  list: People,
  names: [PreparedName],
  decoded: Decoded,
  count: Int,
) -> Bool {
  count <= names.size and count <= decoded.names.size and every at in 0..count {
    honors_id(part.answer(at), list, names[at].person)
      and if identity_of(decoded, decoded.names[at]) returns sounds {
        honors(part.answer(at), list, names[at], sounds)
      }
  }
}

// No answer so far goes against the rules.
spec fn keeps_to_rules(part: Part, rules: [Rule], decoded: Decoded, count: Int) -> Bool {
  count <= decoded.names.size and every at in 0..count {
    (part.answer(at) is :pending
        or not decoded.has_names()
        or follows_rules(part.answer(at), rules, decoded.name(at)))
      and if part.answer(at) is :by_rules(_, _) { not decoded.name(at).is_empty() }
  }
}

// Answers for the names that are, or might be, listed people's. It also returns those that are
// surely one person's, and the positions of the unlisted ones that the lanes were sure of.
fn look_up(
  list: People,
  names: [PreparedName],
  decoded: Decoded,
  draft: Draft,
) -> (Part, List<Listed>, List<Int>) {
  from list, names
  proved require draft.names.size == decoded.names.size and every at in 0..decoded.names.size {
    draft.names[at].is_of(decoded.symbols_of(decoded.names[at]))
  }

  claim result.0.size() == names.size and honors_list(result.0, list, names, decoded, names.size)
  claim every at in 0..names.size {
    result.0.answer(at) is :pending or result.0.answer(at).is_about_person()
  }

  claim are_listed(result.1, names, result.0, names.size)
  claim every at in result.2 {
    0 <= at < names.size and result.0.answer(at) is :pending and draft.names[at].is_sure
  }

  var part = Part(names.size), sure = List<Int>(), listed = List<Listed>()
  for at, name in names {
    invariant part.size() == names.size and honors_list(part, list, names, decoded, at)
    invariant every i in at..names.size { part.answer(i) is :pending }
    invariant every i in 0..at {
      part.answer(i) is :pending or part.answer(i).is_about_person()
    }

    invariant every i in sure {
      0 <= i < at and part.answer(i) is :pending and draft.names[i].is_sure
    }

    invariant are_listed(listed, names, part, at)

    drafted = draft.names[at]
    may_be_listed = drafted.size == 0 or list.may_have_fingerprint(drafted.fingerprint)
    preference = name.preference(list, may_be_listed, decoded, at)
    prove if not may_be_listed and identity_of(decoded, decoded.names[at]) returns sounds {
      not list.any_form_might_fit_but_for_kin(sounds)
    }

    match take preference {
      :listed(person, spelling) => {
        part.set_preferred(at, spelling)
        if person is some(id) { listed.push(Listed { at, id, spelling }) }
      }
      :unsure(ids) => part.set_flagged(at, :unsure_person(ids))
      :unlisted => if drafted.is_sure { sure.push(at) }
    }
  }

  (part, listed, sure)
}

// Records the lanes' spellings of the names in `sure`, and has them flag those that plainly need a
// vowel.
fn spell_in_lanes(
  style: Style,
  decoded: Decoded,
  draft: Draft,
  sure: [Int],
  edit block: Block,
  edit part: Part,
) {
  proved require draft.is_for(decoded, style.machines.pages) and part.size() <= decoded.names.size
  proved require every at in 0..part.size() {
    part.answer(at) is :pending or part.answer(at).is_about_person()
  }

  proved require every at in sure {
    part.answer(at) is :pending and draft.names.get(at) is some(name) and name.is_sure
  }

  claim part.fills_in(old part) and keeps_to_rules(part, style.speller.rules, decoded, part.size())

  draft.write(
    sure,
    style.machines.pages,
    edit part,
    proof_only(decoded),
    proof_only(style.speller.rules),
  )
  draft.flag(edit block, decoded, style.machines, edit part, proof_only(style.speller.rules))
}

// Has the speller spell or flag each name that's left.
fn spell_singly(style: Style, names: [PreparedName], decoded: ProofOnly<Decoded>, edit part: Part) {
  proved require part.size() == names.size
    and honors_list(part, style.people, names, decoded, names.size)
  proved require keeps_to_rules(part, style.speller.rules, decoded, names.size)
  claim part.fills_in(old part)
  claim every at in 0..names.size { is_right(part.answer(at), style, names[at], decoded, at) }

  for at, name in names {
    invariant part.fills_in(old part)
    invariant every i in 0..names.size {
      if i < at or part.answer(i) is not :pending {
        is_right(part.answer(i), style, names[i], decoded, i)
      }
    }

    if not part.is_pending(at) { continue }
    part.set_singly(at, style.speller.spell_text(name.arabic)) catch flag {
      part.set_flagged(at, flag)
    }
  }
}
