// Checks the spellings in a book's index.
//
// The names, their subjects and the Latin spellings are each given numbers first, and the findings
// come from comparing those.

part promises, proofs/numbers

import parallel
import ./batches { Name, Style }
import ./findings { Index, unknown }
import ./hashing { latin_span }
import ./prepared
import ./repeats { Numbering, is_rising }
import ./spellings { Answer, Part, Spellings, answer_at, part_size }
import ./subjects { Key, Subject, Subjects }
import ./trimming { trimmed_name, trim_latin, without_note }
import ./wordings { is_blank_form, normal_form }

// A name in the index, and how its translator wrote it. Either may end in a note, and have commas
// or hyphens at its ends. `person` is as in `Name`.
pub data Entry { arabic: Str, written: Str, person: Str? = none }

// Each Int is the position of an entry in the index, and they're listed in order.
pub data Report {
  // The right spelling of each entry, or its flag.
  spellings: Spellings,
  // The entries that aren't written the right way.
  differing: List<Int>,
  // The entries that were flagged, so that there's no right way to compare them with.
  unchecked: List<Int>,
  // For each name or person that's written in more than one way, all of its entries. Each of a
  // person's listed spellings counts separately.
  inconsistent: List<List<Int>>,
  collisions: List<Collision>,
}

// A spelling that different names or people have, and every entry that has it, whether by right or
// as it was written.
pub data Collision { spelling: Text, entries: List<Int> }

inline fn Entry.given(self) -> Name { Name { arabic: @arabic, person: @person } }
inline fn Entry.name(self) -> Name { batches.as_meant(@given()) }

pub fn check(style: Style, entries: [Entry]) -> Report {
  claim result.spellings.size() == entries.size
  claim every at in 0..entries.size {
    batches.is_settled(answer_at(result.spellings, at), style, entries[at].name())
  }

  claim lists_mistakes(result.differing, result.unchecked, pairs_in(result.spellings, entries))
  claim lists_repeats_written_otherwise(
    result.inconsistent,
    entries,
    pairs_in(result.spellings, entries),
  )
  claim keeps_forms_apart(result.inconsistent, entries, pairs_in(result.spellings, entries))
  claim lists_ids_that_collide(result.collisions, entries, pairs_in(result.spellings, entries))

  // The report has all that `find` found, whose claims cover the entries with no id too.
  claim any find(searched, _, _) returned found {
    searched == entries
      and result.inconsistent == found.inconsistent
      and result.collisions == found.collisions
  }

  names = batches.number_names(
    entries.size,
    proof_only(entries.map(entry => entry.name())),
    at => entries[at].given(),
  )
  parts = parallel.filled_by(names.firsts.size.ceil_div(part_size), part => {
    study(style, entries, spellings.in_part(names.firsts, part))
  })

  spec studied = parts
  prove are_parts(parts, names.firsts.size)
  prove every n in 0..names.firsts.size {
    parts[n / part_size].entries[n % part_size] == entries[names.firsts[n]]
  }

  prove every n in 0..names.firsts.size {
    batches.is_settled(answer_for(parts, n), style, entries[names.firsts[n]].name())
  }

  prove every at in 0..entries.size {
    entries[names.firsts[names.numbers[at]]].name() == entries[at].name()
  }

  spec pairs = pairs_for(entries, parts, names.numbers)
  spec about = subjects_for(parts, names.numbers)
  prove every at in 0..entries.size { follows_id(about[at], entries[at], pairs[at].listed) }

  prove every a in 0..entries.size {
    every b in 0..entries.size {
      if entries[a].name() == entries[b].name() { about[a] == about[b] }
    }
  }

  Findings { differing, unchecked, inconsistent, collisions } = find(entries, names, parts)
  proof nothing_plain_is_missed(inconsistent, collisions, entries, pairs, about)

  var outcomes = List<Part>()
  for done, part in take parts {
    invariant outcomes.size == done and every k in 0..done { outcomes[k] == studied[k].outcomes }

    outcomes.push(take part.outcomes)
  }

  prove every n in 0..names.firsts.size {
    spellings.answer_in(outcomes, n) == answer_for(studied, n)
  }

  spelled = spellings.of_parts(names.numbers, outcomes)
  prove pairs_in(spelled, entries) == pairs
  Report { spellings: spelled, differing, unchecked, inconsistent, collisions }
}

data Findings {
  differing: List<Int>,
  unchecked: List<Int>,
  inconsistent: List<List<Int>>,
  collisions: List<Collision>,
}

fn find(entries: [Entry], names: Numbering, parts: [Studied]) -> Findings {
  proved require are_studied(parts, entries, names.firsts) and names.numbers.size == entries.size
  proved require every number in names.numbers { 0 <= number < names.firsts.size }
  proved require every name, at in names.firsts { names.numbers[at] == name }
  spec pairs = pairs_for(entries, parts, names.numbers)
  spec about = subjects_for(parts, names.numbers)
  claim lists_mistakes(result.differing, result.unchecked, pairs)
  claim lists_inconsistencies(result.inconsistent, pairs, about)
  claim lists_collisions(result.collisions, pairs, about)

  corrections = corrections_in(parts, names.firsts.size)
  keys: ProofOnly<List<Key>> =
    proof_only(range_list(0, names.firsts.size).map(name => subject_for(parts, name).key()))
  texts = texts_to_number(entries, parts, names.numbers, corrections)
  proof_texts: ProofOnly<List<Str>> = proof_only(texts)
  (subject_numbers, worded) = parallel.both_complete(
    () => number_subjects(parts, keys),
    () => wordings.number(texts.size, proof_texts, at => texts[at]),
  )

  // What each spelling's number stands for.
  spec forms = worded.firsts.map(at => normal_form(texts[at]))
  prove every at in 0..texts.size { forms[worded.numbers[at]] == normal_form(texts[at]) }
  prove every a in 0..forms.size {
    every b in 0..forms.size { a == b or forms[a] != forms[b] }
  }

  prove every n in 0..forms.size { worded.is_blank[n] == is_blank_form(forms[n]) }
  index = Index {
    names: names.numbers,
    written: worded.numbers[..entries.size],
    subjects: subject_numbers,
    rights: rights_of(names.firsts, parts, corrections, worded.numbers, entries, proof_only(forms)),
    is_blank: worded.is_blank,
  }

  different: ProofOnly<List<List<Bool>>> =
    proof_only(table_of_differences(parts, names.firsts.size))
  prove has_subjects(index, different, about)
  (((differing, unchecked), inconsistent), shared) = parallel.both_complete(
    () => parallel.both_complete(() => index.compare(), () => index.find_inconsistent()),
    () => index.find_collisions(
      different,
      (a, b) => subjects.differ(subject_of(parts, a), subject_of(parts, b)),
    ),
  )

  spec numbered = shared
  var collisions = List<Collision>()
  for done, (wording, bearers) in take shared {
    invariant collisions.size == done

    spelling = wordings.normalized(texts[worded.firsts[wording]])
    collisions.push(Collision { spelling, entries: bearers })
  }

  proof mistakes_are_of_texts(index, forms, pairs, differing, unchecked)
  proof inconsistencies_are_of_texts(index, forms, different, pairs, about, inconsistent)
  proof collisions_are_of_texts(index, forms, different, pairs, about, numbered, collisions)
  Findings { differing, unchecked, inconsistent, collisions }
}

// One part of the index's different names.
type Studied {
  // The first entry of each name.
  entries: ProofOnly<List<Entry>>,
  outcomes: Part,
  subjects: Subjects,
  is_spelled: List<Bool>,
  // The names whose right spelling isn't what their first entry has.
  corrected: List<Int>,
}
  claim @outcomes.size() == @entries.size
    and @subjects.hashes.size == @entries.size
    and @is_spelled.size == @entries.size
  claim every name in @corrected { 0 <= name < @entries.size }
  claim every name in 0..@entries.size {
    right = @outcomes.answer(name).spelling()
    @is_spelled[name] == (right is not none)
      and (right is none or right == @entries[name].written.bytes or @corrected.has(name))
  }

// `positions` has the first entry of each name.
fn study(style: Style, entries: [Entry], positions: [Int]) -> Studied {
  from style, entries
  proved require every at in positions { 0 <= at < entries.size }
  claim result.entries == positions.map(at => entries[at])
  claim every name in 0..positions.size {
    (entry, answer) = (entries[positions[name]], result.outcomes.answer(name))
    batches.is_settled(answer, style, entry.name())
      and follows_id(result.subjects.subject(name), entry, listed_spelling(answer))
  }

  names = positions.map(at => batches.prepare(entries[at].name(), style.people))
  decoded = prepared.decode(names)
  (outcomes, listed) = batches.spell_part(style, names, decoded)
  proof batches.right_answers_are_settled(outcomes, style, names)

  var is_spelled = List.filled(names.size, false), corrected = List<Int>()
  for name, at in positions {
    invariant is_spelled.size == names.size and every n in corrected { 0 <= n < names.size }

    hashing.prefetch(entries[positions[min(name + hashing.lookahead, names.size - 1)]].written)
    right = outcomes.outcome(name).spelling() else continue
    is_spelled[name] = true
    if not hashing.are_equal<latin_span>(right, entries[at].written) { corrected.push(name) }
  }

  Studied {
    entries: proof_only(positions.map(at => entries[at])),
    outcomes,
    subjects: Subjects(names, decoded, listed),
    is_spelled,
    corrected,
  }
}

inline fn subject_of(parts: [Studied], name: Int) -> Subject {
  parts[name / part_size].subjects.get(name % part_size)
}

fn number_subjects(parts: [Studied], keys: ProofOnly<List<Key>>) -> List<Int> {
  proved require are_parts(parts, keys.size)
  proved require every name in 0..keys.size { keys[name] == subject_for(parts, name).key() }
  claim result.size == keys.size and every name in 0..keys.size { 0 <= result[name] < keys.size }
  claim every a in 0..keys.size {
    every b in 0..keys.size { (result[a] == result[b]) == (keys[a] == keys[b]) }
  }

  var hashes = List<u64>()
  for done, part in parts {
    invariant hashes.size == min(done * part_size, keys.size)
    invariant every name in 0..hashes.size { hashes[name] == subjects.hash_of(keys[name]) }

    hashes.extend(part.subjects.hashes)
  }

  repeats.number_by(
    hashes,
    keys,
    at => subject_of(parts, at).name.prefetch(0),
    (a, b) => subjects.are_same(subject_of(parts, a), subject_of(parts, b)),
  ).numbers
}

// A name's right spelling, where that isn't what its first entry has.
data Correction { name: Int, right: Str }

fn corrections_in(parts: [Studied], name_count: Size) -> List<Correction> {
  proved require are_parts(parts, name_count)
  claim are_corrections(result, parts, name_count, name_count)

  var corrections = List<Correction>()
  for number, part in parts {
    for done, name in part.corrected {
      invariant are_corrections(corrections, parts, name_count, number * part_size)
      invariant every k in 0..done {
        any each in corrections { each.name == number * part_size + part.corrected[k] }
      }

      right = part.outcomes.outcome(name).spelling() else panic("it was spelled")
      corrections.push(Correction { name: number * part_size + name, right })
    }
  }

  corrections
}

// Returns the number of each name's right spelling, given the numbers of `texts_to_number`.
fn rights_of(
  firsts: [Int],
  parts: [Studied],
  corrections: [Correction],
  numbers: [Int],
  entries: [Entry],
  forms: ProofOnly<List<List<u8>>>,
) -> List<Int> {
  proved require are_studied(parts, entries, firsts)
    and are_corrections(corrections, parts, firsts.size, firsts.size)
  proved require numbers.size == entries.size + corrections.size
  proved require every name, at in firsts {
    forms.get(numbers[at])
      == normal_form(compared_text(entries[at].written, answer_for(parts, name)))
  }

  proved require every at in 0..corrections.size {
    forms.get(numbers[entries.size + at]) == normal_form(corrections[at].right)
  }

  claim result.size == firsts.size and every name in 0..firsts.size {
    stands_for(result[name], forms, right_form(answer_for(parts, name)))
  }

  var rights = List.filled_by(firsts.size, name => {
    as_written = numbers[firsts[name]]
    if parts[name / part_size].is_spelled[name % part_size] { as_written } else { unknown }
  })

  for at, correction in corrections {
    invariant every name in 0..firsts.size {
      stands_for(rights[name], forms, right_form(answer_for(parts, name)))
        or any k in at..corrections.size { corrections[k].name == name }
    }

    rights[correction.name] = numbers[entries.size + at]
  }

  rights
}

// The texts to number are what each entry has, and then the right spellings that may not be among
// those. `names` has the number of each entry's name.
fn texts_to_number(
  entries: [Entry],
  parts: [Studied],
  names: [Int],
  corrections: [Correction],
) -> List<Str> {
  from entries, corrections
  proved require names.size == entries.size
  claim result.size == entries.size + corrections.size
  claim every at in 0..entries.size {
    result[at] == compared_text(entries[at].written, answer_for(parts, names[at]))
  }

  claim every at in 0..corrections.size { result[entries.size + at] == corrections[at].right }

  var texts = List<Str>()
  texts.reserve(entries.size + corrections.size)
  texts.grow_to(entries.size, "")
  texts.parallel_chunks(part_size, (start, edit chunk) => {
    for at in 0..chunk.size {
      hashing.prefetch(entries[min(start + at + hashing.lookahead, entries.size - 1)].written)
      chunk[at] = as_compared(entries[start + at].written, parts, names[start + at])
    }
  })

  texts.append(corrections.map(each => each.right))
  texts
}

// Sets aside what's around a written spelling, unless it's part of the name's right spelling.
inline fn as_compared(written: Str, parts: [Studied], name: Int) -> Str {
  from written
  claim result == compared_text(written, answer_for(parts, name))

  if trimming.is_surely_trimmed(written) {
    written
  } else {
    trimmed_until_right(written, parts, name)
  }
}

fn trimmed_until_right(written: Str, parts: [Studied], name: Int) -> Str {
  from written
  claim result == compared_text(written, answer_for(parts, name))

  // It's slow to ask whether a text is right, so that's left until there's something to take off.
  trimmed = trim_latin(written)
  if trimmed != written and is_right(written, parts, name) { return written }
  unnoted = without_note(trimmed)
  if unnoted != trimmed and is_right(trimmed, parts, name) { return trimmed }
  rest = trim_latin(unnoted)
  if rest != unnoted and is_right(unnoted, parts, name) { unnoted } else { rest }
}

fn is_right(written: Str, parts: [Studied], name: Int) -> Bool {
  claim result == (right_form(answer_for(parts, name)) == normal_form(written))

  right = parts[name / part_size].outcomes.outcome(name % part_size).spelling() else return false
  wordings.normalized(right) == wordings.normalized(written)
}
