// Checks the spellings in a book's index.

import unicode
import ./decoder
import ./identity { Identity, identity_of, may_be_same }
import ./people { People }
import ./spellings { Spellings }

// A name in the index, and how its translator wrote it. `person` is as in `Name`.
pub data Entry { arabic: Str, written: Str, person: Str? = none }

// Each Int is the position of an entry in the index, and they're listed in order.
pub data Report {
  // The right spelling of each entry, or its flag.
  spellings: Spellings,
  // The entries that aren't written the right way.
  differing: List<Int>,
  // The entries that were flagged, so that there's no right way to compare them with.
  unchecked: List<Int>,
  // For each name or person that's written in more than one way, all of its entries.
  inconsistent: List<List<Int>>,
  collisions: List<Collision>,
}

// A spelling that different names or people have, and every entry that has it, whether by right or
// as it was written.
pub data Collision { spelling: Text, entries: List<Int> }

// An entry's two spellings, normalized, since ā may be typed as one character or as two.
data Pair { written: Text, right: Text? }

pub fn check(entries: [Entry], take spellings: Spellings, people: People) -> Report {
  pairs = List.filled_by(entries.size, at => {
    right = spellings.outcome(at).spelling().map(text => unicode.nfc(text))
    Pair { written: unicode.nfc(entries[at].written), right }
  })

  (differing, unchecked) = compare(pairs)
  decoded = decoder.decode(entries.size, at => entries[at].arabic)
  subjects = List.filled_by(entries.size, at => {
    subject_of(entries[at], identity_of(decoded, decoded.names[at]), people)
  })

  Report {
    spellings,
    differing,
    unchecked,
    inconsistent: find_inconsistent(subjects, pairs),
    collisions: find_collisions(subjects, pairs),
  }
}

// Returns the entries that differ, and those that can't be checked.
fn compare(pairs: [Pair]) -> (List<Int>, List<Int>) {
  // An entry goes unmentioned exactly when it's written the right way.
  claim every at in 0..pairs.size {
    (result.0.has(at) or result.1.has(at)) == (pairs[at].right != pairs[at].written)
  }

  // A translator is never told that an entry is wrong when nobody knows what's right.
  claim every at in 0..pairs.size { result.1.has(at) == (pairs[at].right is none) }
  claim every at in 0..pairs.size { not (result.0.has(at) and result.1.has(at)) }

  var differing = List<Int>(), unchecked = List<Int>()
  for at, pair in pairs {
    if pair.right is none {
      unchecked.push(at)
    } else if pair.right != pair.written {
      differing.push(at)
    }
  }

  (differing, unchecked)
}

// Whom an entry is about, as far as we can tell. `name` is none if the Arabic can't be read.
data Subject { person: Text?, arabic: Str, name: Identity? }

fn subject_of(entry: Entry, take sounds: Identity, people: People) -> Subject {
  from entry

  person = match people.preference(sounds, entry.person) {
    :listed(id, _) => some(copy id)
    :unlisted | :unsure(_) => entry.person.map(id => copy id)
  }

  Subject { person, arabic: entry.arabic, name: if sounds.is_empty() { none } else { sounds } }
}

// Entries with the same key are taken to be about the same person.
type SubjectKey = person(Text) | name(Identity) | unreadable(Text)

fn Subject.key(self) -> SubjectKey {
  if @person is some(id) { return :person(id) }
  sounds = @name else return :unreadable(@arabic)
  :name(sounds.map(sound => identity.key_of(sound)))
}

fn Subject.differs_from(self, other: Subject) -> Bool {
  if @person is not none and other.person is not none { return @person != other.person }
  if @name is some(a) and other.name is some(b) {
    not may_be_same(a, b)
  } else {
    @arabic != other.arabic
  }
}

// An entry that's still blank isn't a way of writing the name, here or in a collision.
fn find_inconsistent(subjects: [Subject], pairs: [Pair]) -> List<List<Int>> {
  var groups = Map<SubjectKey, List<Int>>()
  for at, subject in subjects {
    if not pairs[at].written.is_blank() { groups.get_or_insert(subject.key(), []).push(at) }
  }

  groups.values().filter(group => group.any(at => pairs[at].written != pairs[group[0]].written))
}

fn find_collisions(subjects: [Subject], pairs: [Pair]) -> List<Collision> {
  var bearers = Map<Text, List<Int>>()
  for at, pair in pairs {
    if pair.right is some(right) { bearers.get_or_insert(right, []).push(at) }
    if pair.right != pair.written and not pair.written.is_blank() {
      bearers.get_or_insert(pair.written, []).push(at)
    }
  }

  var collisions = List<Collision>()
  for spelling, entries in bearers {
    if any_differ(subjects, entries) { collisions.push(Collision { spelling, entries }) }
  }

  collisions
}

// Every pair has to be compared, since an unmarked name may be the same as two that differ. A name
// that's repeated is only compared once.
fn any_differ(subjects: [Subject], entries: [Int]) -> Bool {
  var distinct = List<Int>()
  for at in entries {
    subject = subjects[at]
    if distinct.any(other => subjects[other] == subject) { continue }
    if distinct.any(other => subjects[other].differs_from(subject)) { return true }
    distinct.push(at)
  }

  false
}
