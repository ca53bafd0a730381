// Finds the repeats in a list, so that equal items are only worked on once.

import parallel
import ./hashing { lookahead }

// How many items a core takes at a time.
const chunk_size = 512

// Equal items share a number. Numbers count from 0, in the order that they first appear.
pub data Numbering {
  // Each item's number.
  numbers: List<Int>,
  // For each number, the position of the first item that has it.
  firsts: List<Int>,
}

// Numbers `count` items. Equal items must have equal hashes, but `are_equal` always has the last
// word. `prefetch` is told which item will be needed soon.
pub inline fn number(
  count: Size,
  prefetch: pure fn(Int),
  hash_at: pure fn(Int) -> u64,
  are_equal: pure fn(Int, Int) -> Bool,
) -> Numbering {
  var hashes = List.filled(count, u64(0))
  hashes.parallel_chunks(chunk_size, (start, edit chunk) => {
    for at in 0..chunk.size {
      prefetch(min(start + at + lookahead, count - 1))
      chunk[at] = hash_at(start + at)
    }
  })

  number_by(hashes, prefetch, are_equal)
}

// Does the same for items whose hashes are known.
pub inline fn number_by(
  hashes: [u64],
  prefetch: pure fn(Int),
  are_equal: pure fn(Int, Int) -> Bool,
) -> Numbering {
  var earliest = earliest_by_hash(hashes)
  mistaken = parallel.filled_by(hashes.size.ceil_div(chunk_size), chunk => {
    repeats = repeats_in(earliest, chunk * chunk_size)
    for at in repeats { prefetch(earliest[at]) }
    repeats.filter(at => not are_equal(earliest[at], at))
  })

  // These items only share a hash with an earlier one, which almost never happens.
  var rivals = Map<u64, List<Int>>()
  for at in mistaken.flatten() {
    edit others = rivals.get_or_insert(hashes[at], [])
    earliest[at] = others.first_where(other => are_equal(other, at)) else at
    if earliest[at] == at { others.push(at) }
  }

  numbering_of(earliest)
}

// Returns, for each hash, the position where it first appears.
fn earliest_by_hash(hashes: [u64]) -> List<Int> {
  slot_count = 1 << u64(2 * hashes.size).bit_width()

  // Narrow slots stay in the cache.
  if hashes.size <= u16.max_value() {
    var slots = List.filled(slot_count, u16.max_value())
    look_up(hashes, edit slots, at => u16(at), at => Int(at))
  } else {
    var slots = List.filled(slot_count, Int.max_value())
    look_up(hashes, edit slots, at => at, at => at)
  }
}

// An empty slot holds a position after any other. Whether a hash is new is too hard to predict, so
// nothing here branches on that.
inline fn look_up<Slot: Plain>(
  hashes: [u64],
  edit slots: [Slot],
  stored: fn(Int) -> Slot,
  position: fn(Slot) -> Int,
) -> List<Int> {
  var earliest = List.filled(hashes.size, 0)
  for at, hash in hashes {
    var slot = Int(hash.mul_high(u64(slots.size)))
    loop {
      first = min(position(slots[slot]), at)
      slots[slot] = stored(first)
      earliest[at] = first
      if hashes[first] == hash { break }
      slot = (slot + 1) & (slots.size - 1)
    }
  }

  earliest
}

// Returns the positions in a chunk that seem to repeat an earlier one.
fn repeats_in(earliest: [Int], start: Int) -> List<Int> {
  end = min(start + chunk_size, earliest.size)
  var repeats = List.filled(end - start, 0), count = 0
  for at in start..end {
    repeats[count] = at
    count += Int(earliest[at] != at)
  }

  repeats.truncate(count)
  repeats
}

fn numbering_of(take earliest: List<Int>) -> Numbering {
  var numbers = earliest, firsts = List.filled(numbers.size, 0), count = 0
  for at in 0..numbers.size {
    first = numbers[at]
    numbers[at] = count
    numbers[at] = numbers[first]
    firsts[count] = at
    count += Int(first == at)
  }

  firsts.truncate(count)
  Numbering { numbers, firsts }
}
