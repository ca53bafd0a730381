// Checks the spellings in a book's index.
//
// The names, their subjects and the Latin spellings are each given numbers first, and the findings
// come from comparing those.

import parallel
import unicode
import ./batches { Name, Style }
import ./findings { Index, unknown }
import ./hashing { latin_span }
import ./repeats
import ./spellings { Part, Spellings, part_size }
import ./subjects { Key, Subject, Subjects }
import ./wordings

// A name in the index, and how its translator wrote it. `person` is as in `Name`.
pub data Entry { arabic: Str, written: Str, person: Str? = none }

// Each Int is the position of an entry in the index, and they're listed in order.
pub data Report {
  // The right spelling of each entry, or its flag.
  spellings: Spellings,
  // The entries that aren't written the right way.
  differing: List<Int>,
  // The entries that were flagged, so that there's no right way to compare them with.
  unchecked: List<Int>,
  // For each name or person that's written in more than one way, all of its entries.
  inconsistent: List<List<Int>>,
  collisions: List<Collision>,
}

// A spelling that different names or people have, and every entry that has it, whether by right or
// as it was written.
pub data Collision { spelling: Text, entries: List<Int> }

inline fn Entry.name(self) -> Name { Name { arabic: @arabic, person: @person } }

pub fn check(style: Style, entries: [Entry]) -> Report {
  names = batches.number_names(
    entries.size,
    proof_only(entries.map(entry => entry.name())),
    at => entries[at].name(),
  )
  parts = parallel.filled_by(names.firsts.size.ceil_div(part_size), part => {
    study(style, entries, spellings.in_part(names.firsts, part))
  })

  prove are_parts(parts, names.firsts.size)
  corrections = corrections_in(parts)
  keys: ProofOnly<List<Key>> = proof_only(
    range_list(0, names.firsts.size)
      .map(name => parts[name / part_size].subjects.key(name % part_size))
  )
  texts: ProofOnly<List<Str>> = proof_only(entries.map(entry => entry.written) + corrections)
  (subject_numbers, worded) = parallel.both_complete(
    () => number_subjects(parts, keys),
    () => wordings.number(
      entries.size + corrections.size,
      texts,
      at => text_at(entries, corrections, at),
    ),
  )

  index = Index {
    names: names.numbers,
    written: worded.numbers[..entries.size],
    subjects: subject_numbers,
    rights: rights_of(names.firsts, parts, worded.numbers, entries.size),
    is_blank: worded.is_blank,
  }

  (((differing, unchecked), inconsistent), shared) = parallel.both_complete(
    () => parallel.both_complete(() => index.compare(), () => index.find_inconsistent()),
    () => index.find_collisions(
      (a, b) => subjects.differ(subject_of(parts, a), subject_of(parts, b))
    ),
  )

  var collisions = List<Collision>()
  for (wording, bearers) in take shared {
    spelling = unicode.nfc(text_at(entries, corrections, worded.firsts[wording]))
    collisions.push(Collision { spelling, entries: bearers })
  }

  var outcomes = List<Part>()
  for studied in take parts { outcomes.push(take studied.outcomes) }
  Report {
    spellings: spellings.of_parts(names.numbers, outcomes),
    differing,
    unchecked,
    inconsistent,
    collisions,
  }
}

// One part of the index's different names.
data Studied {
  outcomes: Part,
  subjects: Subjects,
  is_spelled: List<Bool>,
  // The names whose right spelling isn't what their first entry has.
  corrected: List<Int>,
}

// `positions` has the first entry of each name.
fn study(style: Style, entries: [Entry], positions: [Int]) -> Studied {
  from style, entries
  claim result.subjects.hashes.size == positions.size

  names = positions.map(at => entries[at].name())
  decoded = batches.decode(names)
  (outcomes, listed) = batches.spell_part(style, names, decoded)

  var is_spelled = List.filled(names.size, false), corrected = List<Int>()
  for name, at in positions {
    hashing.prefetch(entries[positions[min(name + hashing.lookahead, names.size - 1)]].written)
    right = outcomes.outcome(name).spelling() else continue
    is_spelled[name] = true
    if not hashing.are_equal<latin_span>(right, entries[at].written) { corrected.push(name) }
  }

  Studied { outcomes, subjects: Subjects(names, decoded, listed), is_spelled, corrected }
}

inline fn subject_of(parts: [Studied], name: Int) -> Subject {
  parts[name / part_size].subjects.get(name % part_size)
}

// Each part is full but the last, and they have `count` names in all.
spec fn are_parts(parts: [Studied], count: Int) -> Bool {
  count >= 0 and parts.size == count.ceil_div(part_size) and every at in 0..parts.size {
    parts[at].subjects.hashes.size == min(count - at * part_size, part_size)
  }
}

fn number_subjects(parts: [Studied], keys: ProofOnly<List<Key>>) -> List<Int> {
  proved require are_parts(parts, keys.size)
  proved require every name in 0..keys.size {
    keys[name] == parts[name / part_size].subjects.key(name % part_size)
  }

  claim result.size == keys.size and every name in 0..keys.size { 0 <= result[name] < keys.size }
  claim every a in 0..keys.size {
    every b in 0..keys.size { (result[a] == result[b]) == (keys[a] == keys[b]) }
  }

  var hashes = List<u64>()
  for done, part in parts {
    invariant hashes.size == min(done * part_size, keys.size)
    invariant every name in 0..hashes.size { hashes[name] == subjects.hash_of(keys[name]) }

    hashes.extend(part.subjects.hashes)
  }

  repeats.number_by(
    hashes,
    keys,
    at => subject_of(parts, at).name.prefetch(0),
    (a, b) => subjects.are_same(subject_of(parts, a), subject_of(parts, b)),
  ).numbers
}

fn corrections_in(parts: [Studied]) -> List<Str> {
  var corrections = List<Str>()
  for part in parts {
    for name in part.corrected {
      corrections.push(part.outcomes.outcome(name).spelling() else panic("it was spelled"))
    }
  }

  corrections
}

// Returns the number of each name's right spelling, given the numbers of the texts of `text_at`.
fn rights_of(firsts: [Int], parts: [Studied], numbers: [Int], entry_count: Size) -> List<Int> {
  var rights = List.filled(firsts.size, unknown), next_correction = entry_count
  for number, part in parts {
    start = number * part_size
    for name, is_spelled in part.is_spelled {
      as_written = numbers[firsts[start + name]]
      rights[start + name] = if is_spelled { as_written } else { unknown }
    }

    for name in part.corrected {
      rights[start + name] = numbers[next_correction]
      next_correction += 1
    }
  }

  rights
}

// The texts to number are what each entry has, and then the right spellings that may not be among
// those.
inline fn text_at(entries: [Entry], corrections: [Str], at: Int) -> Str {
  if at < entries.size { entries[at].written } else { corrections[at - entries.size] }
}
