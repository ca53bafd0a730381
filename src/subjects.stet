// Whom an index's names are about, as far as we can tell.

part proofs/keys

import ./batches { Listed }
import ./decoder { Decoded }
import ./hashing { arabic_span, latin_span }
import ./identity { Sound, key_of, may_be_same, width }
import ./prepared { PreparedName }
import ./reading

// `spelling` is the one that a listed person has in this form of their name. If the Arabic can't be
// read, `name` is empty, and the subject is compared by `unreadable_text` instead. That's the
// Arabic without any fatha on an آ, which never changes an answer.
pub data Subject { person: Str?, spelling: Str?, name: [Sound], unreadable_text: Str }

// What makes two subjects the same: an id and its listed spelling, or else the way that the name
// sounds.
pub type Key = person(Text) | listed(Text, Text) | name(List<Sound>) | unreadable(Text)

pub spec fn Subject.key(self) -> Key {
  if @person is some(id) {
    return if @spelling is some(own) { :listed(id, own) } else { :person(id) }
  }

  if @name.is_empty() {
    :unreadable(@unreadable_text)
  } else {
    :name(@name.map(sound => key_of(sound)))
  }
}

// Returns whether the two are taken to be the same person, in the same form. If so, they never
// `differ`.
pub fn are_same(a: Subject, b: Subject) -> Bool {
  claim result == (a.key() == b.key())

  if a.person is not none or b.person is not none {
    return a.person == b.person and a.spelling == b.spelling
  }

  if a.name.is_empty() and b.name.is_empty() { return a.unreadable_text == b.unreadable_text }
  a.name.size == b.name.size
    and every at in 0..a.name.size { key_of(a.name[at]) == key_of(b.name[at]) }
}

// Returns whether the two are surely different people. One person's forms aren't.
pub fn differ(a: Subject, b: Subject) -> Bool {
  if a.person is not none and b.person is not none { return a.person != b.person }
  if a.name.is_empty() and b.name.is_empty() { return a.unreadable_text != b.unreadable_text }
  not may_be_same(a.name, b.name)
}

pub proof fn differing_is_mutual(a: Subject, b: Subject) { claim differ(a, b) == differ(b, a) }

// All of a subject but its sounds. `person` is the id that the name was given or found to have.
data Details { person: Str?, spelling: Str?, unreadable_text: Text }

// The subjects of one part's names.
pub type Subjects {
  details: List<Details>,
  sounds: List<Sound>,
  // Where each name's sounds start, and then where the last ones end.
  starts: List<Size>,
  pub readonly hashes: List<u64>,
}
  claim @hashes.size == @details.size and @starts.size == @details.size + 1
  claim every at in 0..@details.size { @starts[at] <= @starts[at + 1] <= @sounds.size }
  // Subjects that `are_same` have the same hash.
  claim every at in 0..@details.size {
    @hashes[at] == hash_of(subject_in(@details, @sounds, @starts, at).key())
  }

pub spec fn Subjects.subject(self, at: Int) -> Subject {
  require 0 <= at < @hashes.size

  subject_in(@details, @sounds, @starts, at)
}

pub simd fn Subjects.new(given: [PreparedName], decoded: Decoded, listed: [Listed]) -> Subjects {
  from given, listed
  proved require every each in listed {
    0 <= each.at < given.size
      and (given[each.at].person is none or given[each.at].person == each.id)
  }

  claim result.hashes.size == given.size
  claim every at in 0..given.size {
    given[at].person is none or result.subject(at).person == given[at].person
  }

  claim every at in 0..given.size {
    if result.subject(at).spelling is some(spelling) {
      any each in listed { each.at == at and each.spelling == spelling }
    } else {
      every each in listed { each.at != at }
    }
  }

  var sounds = List<Sound>.filled(decoded.letters.size + width, 0)
  var starts = List<Size>.filled(given.size + 1, 0)
  for at in 0..given.size {
    starts[at + 1] = identity.write_identity(decoded, decoded.names[at], edit sounds, starts[at])
  }

  var details = List.filled_by(given.size, at => Details {
    person: given[at].person,
    spelling: none,
    unreadable_text: if starts[at] == starts[at + 1] {
      reading.without_fathas_on_madda(given[at].arabic)
    } else {
      ""
    },
  })

  for each in listed {
    details[each.at].person = each.id
    details[each.at].spelling = each.spelling
  }

  var hashes = List.filled(given.size, u64(0))
  for at, each in details {
    hashes[at] = if each.person is some(id) {
      hash_of_person(id, each.spelling)
    } else if starts[at] == starts[at + 1] {
      hashing.hash<arabic_span>(each.unreadable_text)
    } else {
      hash_of_keys(sounds[starts[at]..], starts[at + 1] - starts[at])
    }
  }

  Subjects { details, sounds, starts, hashes }
}

pub inline fn Subjects.get(self, at: Int) -> Subject {
  claim 0 <= at < @hashes.size and result == @subject(at)

  Subject {
    person: @details[at].person,
    spelling: @details[at].spelling,
    name: @sounds[@starts[at]..@starts[at + 1]],
    unreadable_text: @details[at].unreadable_text,
  }
}

// A person's forms are different subjects, so they should have different hashes. Their spellings
// all have different sizes, so the size does that without the cost of hashing the text.
inline fn hash_of_person(id: Str, spelling: Str?) -> u64 {
  hashing.hash<latin_span>(id) +% hashing.scrambled(u64((spelling else "").size))
}

fn make_weights() -> [u32; width] {
  var found = [u32(0); width]
  for k in 0..width {
    found[k] = u32.wrap(hashing.scrambled(hashing.scrambled(u64(k + 1)))) | 1
  }

  found
}

const weights = make_weights()

// Hashes the first `size` sounds. It reads a whole row, so more have to follow them.
inline fn hash_of_keys(sounds: [Sound], size: Int) -> u64 {
  proved require 0 <= size <= sounds.size
  spec keys = sounds[..size].map(sound => key_of(sound))
  claim result == hash_of_rows(keys, size.ceil_div(width))

  var hash: u64 = 0
  for number in 0..size.ceil_div(width) {
    invariant hash == hash_of_rows(keys, number)

    done = number * width
    (row, count) = (sounds[done..done + width], u32(min(size - done, width)))
    var sum: u32 = 0
    for k in 0..width {
      invariant sum == sum_of_row(keys, done, k)

      sum +%= if u32(k) < count { u32(key_of(row[k])) *% weights[k] } else { 0 }
    }

    hash = hashing.scrambled(hash +% sum)
  }

  hash
}
