// Checks the spellings in a book's index.
//
// The names, their subjects and the Latin spellings are each given numbers first, and the findings
// come from comparing those.

import parallel
import unicode
import ./batches { Name, Style }
import ./findings { Index, unknown }
import ./hashing { latin_span }
import ./repeats
import ./spellings { Part, Spellings, part_size }
import ./subjects { Subject, Subjects }
import ./wordings

// A name in the index, and how its translator wrote it. `person` is as in `Name`.
pub data Entry { arabic: Str, written: Str, person: Str? = none }

// Each Int is the position of an entry in the index, and they're listed in order.
pub data Report {
  // The right spelling of each entry, or its flag.
  spellings: Spellings,
  // The entries that aren't written the right way.
  differing: List<Int>,
  // The entries that were flagged, so that there's no right way to compare them with.
  unchecked: List<Int>,
  // For each name or person that's written in more than one way, all of its entries.
  inconsistent: List<List<Int>>,
  collisions: List<Collision>,
}

// A spelling that different names or people have, and every entry that has it, whether by right or
// as it was written.
pub data Collision { spelling: Text, entries: List<Int> }

inline fn Entry.name(self) -> Name { Name { arabic: @arabic, person: @person } }

pub fn check(style: Style, entries: [Entry]) -> Report {
  names = batches.number_names(entries.size, at => entries[at].name())
  parts = parallel.map(names.firsts.chunks(part_size).list(), positions => {
    study(style, entries, positions)
  })

  corrections = corrections_in(parts)
  (subject_numbers, worded) = parallel.both_complete(
    () => number_subjects(parts),
    () => wordings.number(entries.size + corrections.size, at => text_at(entries, corrections, at)),
  )

  index = Index {
    names: names.numbers,
    written: worded.numbers[..entries.size],
    subjects: subject_numbers,
    rights: rights_of(names.firsts, parts, worded.numbers, entries.size),
    is_blank: worded.is_blank,
  }

  (((differing, unchecked), inconsistent), shared) = parallel.both_complete(
    () => parallel.both_complete(() => index.compare(), () => index.find_inconsistent()),
    () => index.find_collisions(
      (a, b) => subjects.differ(subject_of(parts, a), subject_of(parts, b))
    ),
  )

  var collisions = List<Collision>()
  for (wording, bearers) in take shared {
    spelling = unicode.nfc(text_at(entries, corrections, worded.firsts[wording]))
    collisions.push(Collision { spelling, entries: bearers })
  }

  var outcomes = List<Part>()
  for studied in take parts { outcomes.push(take studied.outcomes) }
  Report {
    spellings: spellings.of_parts(names.numbers, outcomes),
    differing,
    unchecked,
    inconsistent,
    collisions,
  }
}

// One part of the index's different names.
data Studied {
  outcomes: Part,
  subjects: Subjects,
  is_spelled: List<Bool>,
  // The names whose right spelling isn't what their first entry has.
  corrected: List<Int>,
}

// `positions` has the first entry of each name.
fn study(style: Style, entries: [Entry], positions: [Int]) -> Studied {
  from style, entries

  names = positions.map(at => entries[at].name())
  decoded = batches.decode(names)
  (outcomes, listed) = batches.spell_part(style, names, decoded)

  var is_spelled = List.filled(names.size, false), corrected = List<Int>()
  for name, at in positions {
    hashing.prefetch(entries[positions[min(name + hashing.lookahead, names.size - 1)]].written)
    right = outcomes.outcome(name).spelling() else continue
    is_spelled[name] = true
    if not hashing.are_equal<latin_span>(right, entries[at].written) { corrected.push(name) }
  }

  Studied { outcomes, subjects: Subjects(names, decoded, listed), is_spelled, corrected }
}

inline fn subject_of(parts: [Studied], name: Int) -> Subject {
  parts[name / part_size].subjects.get(name % part_size)
}

fn number_subjects(parts: [Studied]) -> List<Int> {
  var hashes = List<u64>()
  for part in parts { hashes.extend(part.subjects.hashes) }
  repeats.number_by(
    hashes,
    at => subject_of(parts, at).name.prefetch(0),
    (a, b) => subjects.are_same(subject_of(parts, a), subject_of(parts, b)),
  ).numbers
}

fn corrections_in(parts: [Studied]) -> List<Str> {
  var corrections = List<Str>()
  for part in parts {
    for name in part.corrected {
      corrections.push(part.outcomes.outcome(name).spelling() else panic("it was spelled"))
    }
  }

  corrections
}

// Returns the number of each name's right spelling, given the numbers of the texts of `text_at`.
fn rights_of(firsts: [Int], parts: [Studied], numbers: [Int], entry_count: Size) -> List<Int> {
  var rights = List.filled(firsts.size, unknown), next_correction = entry_count
  for number, part in parts {
    start = number * part_size
    for name, is_spelled in part.is_spelled {
      as_written = numbers[firsts[start + name]]
      rights[start + name] = if is_spelled { as_written } else { unknown }
    }

    for name in part.corrected {
      rights[start + name] = numbers[next_correction]
      next_correction += 1
    }
  }

  rights
}

// The texts to number are what each entry has, and then the right spellings that may not be among
// those.
inline fn text_at(entries: [Entry], corrections: [Str], at: Int) -> Str {
  if at < entries.size { entries[at].written } else { corrections[at - entries.size] }
}
