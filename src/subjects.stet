// Whom an index's names are about, as far as we can tell.

import ./batches { Name }
import ./decoder { Decoded }
import ./hashing { arabic_span, latin_span }
import ./identity { Sound, key_of, may_be_same, width }

// `name` is empty if the Arabic can't be read.
pub data Subject { person: Str?, arabic: Str, name: [Sound] }

// Returns whether the two are taken to be the same person. If so, they never `differ`.
pub fn are_same(a: Subject, b: Subject) -> Bool {
  if a.person is not none or b.person is not none { return a.person == b.person }
  if a.name.is_empty() { return a.arabic == b.arabic }
  a.name.size == b.name.size
    and every at in 0..a.name.size { key_of(a.name[at]) == key_of(b.name[at]) }
}

// Returns whether the two are surely different people.
pub fn differ(a: Subject, b: Subject) -> Bool {
  if a.person is not none and b.person is not none { return a.person != b.person }
  if a.name.is_empty() or b.name.is_empty() { return a.arabic != b.arabic }
  not may_be_same(a.name, b.name)
}

// The subjects of one part's names.
pub type Subjects {
  // Each name has the id that it was given or found to have.
  names: List<Name>,
  sounds: List<Sound>,
  // Where each name's sounds start, and then where the last ones end.
  starts: List<Size>,
  // Subjects that `are_same` have the same hash.
  pub readonly hashes: List<u64>,
}

pub simd fn Subjects.new(
  take given: List<Name>,
  decoded: Decoded,
  listed: [(Int, Str)],
) -> Subjects {
  from given, listed

  var names = given
  for (at, id) in listed { names[at].person = id }

  var sounds = List<Sound>.filled(decoded.letters.size + width, 0)
  var starts = List<Size>.filled(names.size + 1, 0)
  for at, name in decoded.names {
    starts[at + 1] = identity.write_identity(decoded, name, edit sounds, starts[at])
  }

  var hashes = List.filled(names.size, u64(0))
  for at, name in names {
    hashes[at] = if name.person is some(id) {
      hashing.hash<latin_span>(id)
    } else if starts[at] == starts[at + 1] {
      hashing.hash<arabic_span>(name.arabic)
    } else {
      hash_of_keys(sounds[starts[at]..], starts[at + 1] - starts[at])
    }
  }

  Subjects { names, sounds, starts, hashes }
}

pub inline fn Subjects.get(self, at: Int) -> Subject {
  name = @names[at]
  Subject { person: name.person, arabic: name.arabic, name: @sounds[@starts[at]..@starts[at + 1]] }
}

fn make_weights() -> [u32; width] {
  var found = [u32(0); width]
  for k in 0..width {
    found[k] = u32.wrap(hashing.scrambled(hashing.scrambled(u64(k + 1)))) | 1
  }

  found
}

const weights = make_weights()

// Hashes the first `size` sounds. It reads a whole row, so more have to follow them.
inline fn hash_of_keys(sounds: [Sound], size: Int) -> u64 {
  var hash: u64 = 0
  for done in 0..size by width {
    (row, count) = (sounds[done..done + width], u32(min(size - done, width)))
    var sum: u32 = 0
    for k in 0..width {
      sum +%= if u32(k) < count { u32(key_of(row[k])) *% weights[k] } else { 0 }
    }

    hash = hashing.scrambled(hash +% sum)
  }

  hash
}
