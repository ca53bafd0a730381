// Finds the repeats in a list, so that equal items are only worked on once.

part proofs/probing

import parallel
import ./hashing { lookahead }

// How many items a core takes at a time.
const chunk_size = 512

// Equal items share a number. Numbers count from 0, in the order that they first appear.
pub data Numbering {
  // Each item's number.
  numbers: List<Int>,
  // For each number, the position of the first item that has it.
  firsts: List<Int>,
}

// Numbers `count` items. Equal items must have equal hashes, but `are_equal` always has the last
// word. `prefetch` is told which item will be needed soon.
pub inline fn number(
  count: Size,
  prefetch: pure fn(Int),
  hash_at: pure fn(Int) -> u64,
  are_equal: pure fn(Int, Int) -> Bool,
) -> Numbering {
  var hashes = List.filled(count, u64(0))
  hashes.parallel_chunks(chunk_size, (start, edit chunk) => {
    for at in 0..chunk.size {
      prefetch(min(start + at + lookahead, count - 1))
      chunk[at] = hash_at(start + at)
    }
  })

  number_by(hashes, prefetch, are_equal)
}

// Does the same for items whose hashes are known.
pub inline fn number_by(
  hashes: [u64],
  prefetch: pure fn(Int),
  are_equal: pure fn(Int, Int) -> Bool,
) -> Numbering {
  var earliest = earliest_by_hash(hashes)
  mistaken = parallel.filled_by(hashes.size.ceil_div(chunk_size), chunk => {
    repeats = repeats_in(earliest, chunk * chunk_size)
    for at in repeats { prefetch(earliest[at]) }
    repeats.filter(at => not are_equal(earliest[at], at))
  })

  // These items only share a hash with an earlier one, which almost never happens.
  var rivals = Map<u64, List<Int>>()
  for at in mistaken.flatten() {
    edit others = rivals.get_or_insert(hashes[at], [])
    earliest[at] = others.first_where(other => are_equal(other, at)) else at
    if earliest[at] == at { others.push(at) }
  }

  numbering_of(earliest)
}

// Each position leads to the first one that has the same key.
spec fn leads_to_firsts<Key: Exact>(earliest: [Int], keys: [Key]) -> Bool {
  earliest.size == keys.size
    and (every at in 0..keys.size { 0 <= earliest[at] <= at and keys[earliest[at]] == keys[at] })
    and every a in 0..keys.size {
      every b in 0..keys.size {
        if keys[a] == keys[b] { earliest[a] == earliest[b] }
      }
    }
}

// Returns, for each hash, the position where it first appears.
fn earliest_by_hash(hashes: [u64]) -> List<Int> {
  claim leads_to_firsts(result, hashes)
  claim terminates

  slot_count = 1 << u64(2 * hashes.size).bit_width()

  // Narrow slots stay in the cache.
  if hashes.size <= u16.max_value() {
    var slots = List.filled(slot_count, u16.max_value())
    look_up(hashes, edit slots, at => u16(at), at => Int(at))
  } else {
    var slots = List.filled(slot_count, Int.max_value())
    look_up(hashes, edit slots, at => at, at => at)
  }
}

inline fn home_of(hash: u64, slot_count: Size) -> Size {
  claim result == home_slot(hash, slot_count)

  Size(hash.mul_high(u64(slot_count)))
}

// An empty slot holds a position after any other. Whether a hash is new is too hard to predict, so
// nothing here branches on that.
inline fn look_up<Slot: Plain>(
  hashes: [u64],
  edit slots: [Slot],
  stored: pure fn(Int) -> Slot,
  position: pure fn(Slot) -> Int,
) -> List<Int> {
  proved require slots.size > hashes.size
  proved require every slot in slots { position(slot) >= hashes.size }
  claim leads_to_firsts(result, hashes)

  var earliest = List.filled(hashes.size, 0)

  // The position that each slot holds, and the slot where each hash so far was found.
  spec var held = range_list(0, slots.size).map(_ => Int(hashes.size))
  spec var places = List<Int>()
  for at, hash in hashes {
    invariant held.size == slots.size and places.size == at
    invariant every s in 0..slots.size { min(position(slots[s]), hashes.size) == held[s] }
    invariant every s in 0..slots.size { 0 <= held[s] < at or held[s] == hashes.size }
    invariant held.count(each => each < hashes.size) <= at
    invariant every i in 0..at { 0 <= earliest[i] <= i and hashes[earliest[i]] == hashes[i] }
    invariant every i in 0..at {
      0 <= places[i] < held.size and held[places[i]] == earliest[i]
    }

    invariant every i in 0..at { is_passed_over(held, hashes, hashes[i], places[i]) }
    invariant every a in 0..at {
      every b in 0..at {
        if hashes[a] == hashes[b] { earliest[a] == earliest[b] }
      }
    }

    var slot = home_of(hash, slots.size), first = at

    // There are more slots than hashes, so the search ends at this one if not before.
    spec empty = held.find_where(each => each >= hashes.size) else 0
    prove held[empty] == hashes.size
    loop {
      invariant 0 <= slot < slots.size
      invariant distance(home_slot(hash, held.size), slot, slots.size)
        <= distance(home_slot(hash, held.size), empty, slots.size)
      invariant is_passed_over(held, hashes, hash, slot)
      decreases distance(slot, empty, slots.size)

      first = min(position(slots[slot]), at)
      if hashes[first] == hash { break }
      slot = if slot + 1 == slots.size { 0 } else { slot + 1 }
    }

    prove every i in 0..at {
      if hashes[i] == hash { places[i] == slot }
    }

    slots[slot] = stored(first)
    earliest[at] = first
    spec held = held.with_item_at(slot, first)
    spec places = places + [slot]
  }

  earliest
}

// Returns the positions in a chunk that seem to repeat an earlier one.
fn repeats_in(earliest: [Int], start: Int) -> List<Int> {
  end = min(start + chunk_size, earliest.size)
  var repeats = List.filled(end - start, 0), count = 0
  for at in start..end {
    repeats[count] = at
    count += Int(earliest[at] != at)
  }

  repeats.truncate(count)
  repeats
}

fn numbering_of(take earliest: List<Int>) -> Numbering {
  var numbers = earliest, firsts = List.filled(numbers.size, 0), count = 0
  for at in 0..numbers.size {
    first = numbers[at]
    numbers[at] = count
    numbers[at] = numbers[first]
    firsts[count] = at
    count += Int(first == at)
  }

  firsts.truncate(count)
  Numbering { numbers, firsts }
}
