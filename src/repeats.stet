// Finds the repeats in a list, so that equal items are only worked on once.

part proofs/probing

import parallel
import ./hashing { lookahead }

// How many items a core takes at a time.
const chunk_size = 512

// Equal items share a number. Numbers count from 0, in the order that they first appear.
pub data Numbering {
  // Each item's number.
  numbers: List<Int>,
  // For each number, the position of the first item that has it.
  firsts: List<Int>,
}

// Two items share a number exactly when they have the same key, and each number's first item has
// it.
pub spec fn is_numbering<Key: Exact>(numbers: [Int], firsts: [Int], keys: [Key]) -> Bool {
  numbers.size == keys.size
    and firsts.size <= keys.size
    and is_rising(firsts)
    and (every at in 0..keys.size { 0 <= numbers[at] < firsts.size and firsts[numbers[at]] <= at })
    and (every n in 0..firsts.size { 0 <= firsts[n] < keys.size and numbers[firsts[n]] == n })
    and every a in 0..keys.size {
      every b in 0..keys.size { (numbers[a] == numbers[b]) == (keys[a] == keys[b]) }
    }
}

// Numbers `count` items. Equal items must have equal hashes, but `are_equal` always has the last
// word. `prefetch` is told which item will be needed soon. `keys` says what makes items equal.
pub inline fn number<Key: Equal>(
  count: Size,
  keys: ProofOnly<List<Key>>,
  prefetch: pure fn(Int),
  hash_at: pure fn(Int) -> u64,
  are_equal: pure fn(Int, Int) -> Bool,
) -> Numbering {
  proved require keys.size == count
  proved require every a in 0..count {
    every b in 0..count {
      are_equal(a, b) == (keys[a] == keys[b]) and if keys[a] == keys[b] { hash_at(a) == hash_at(b) }
    }
  }

  claim is_numbering(result.numbers, result.firsts, keys)

  var hashes = List.filled(count, u64(0))
  hashes.parallel_chunks(chunk_size, (start, edit chunk) => {
    invariant every i in 0..min(start, count) { hashes[i] == hash_at(i) }

    for at in 0..chunk.size {
      prefetch(min(start + at + lookahead, count - 1))
      chunk[at] = hash_at(start + at)
    }
  })

  number_by(hashes, keys, prefetch, are_equal)
}

// Does the same for items whose hashes are known.
pub inline fn number_by<Key: Equal>(
  hashes: [u64],
  keys: ProofOnly<List<Key>>,
  prefetch: pure fn(Int),
  are_equal: pure fn(Int, Int) -> Bool,
) -> Numbering {
  proved require keys.size == hashes.size
  proved require every a in 0..keys.size {
    every b in 0..keys.size {
      are_equal(a, b) == (keys[a] == keys[b]) and if keys[a] == keys[b] { hashes[a] == hashes[b] }
    }
  }

  claim is_numbering(result.numbers, result.firsts, keys)

  var earliest = earliest_by_hash(hashes)
  mistaken = parallel.filled_by(hashes.size.ceil_div(chunk_size), chunk => {
    strays_in(earliest, chunk * chunk_size, keys, prefetch, are_equal)
  })

  proof chunks_have_all_strays(mistaken, earliest, keys)
  sort_out(edit earliest, mistaken.flatten(), hashes, keys, are_equal)
  numbering_of(earliest, keys)
}

// Returns the items in a chunk that only share a hash with an earlier one, which almost never
// happens.
inline fn strays_in<Key: Equal>(
  earliest: [Int],
  start: Int,
  keys: ProofOnly<List<Key>>,
  prefetch: pure fn(Int),
  are_equal: pure fn(Int, Int) -> Bool,
) -> List<Int> {
  proved require 0 <= start <= earliest.size and keys.size == earliest.size
  proved require every at in 0..keys.size {
    0 <= earliest[at] <= at and are_equal(earliest[at], at) == (keys[earliest[at]] == keys[at])
  }

  claim are_strays(result, earliest, keys, start, min(start + chunk_size, keys.size))

  repeats = repeats_in(earliest, start)
  for at in repeats { prefetch(earliest[at]) }
  var strays = List<Int>()
  for done, at in repeats {
    invariant are_strays(
      strays,
      earliest,
      keys,
      start,
      if done == 0 { start } else { repeats[done - 1] + 1 },
    )

    if not are_equal(earliest[at], at) { strays.push(at) }
  }

  strays
}

// Leads each stray to the first item that's really equal to it.
inline fn sort_out<Key: Equal>(
  edit earliest: [Int],
  strays: [Int],
  hashes: [u64],
  keys: ProofOnly<List<Key>>,
  are_equal: pure fn(Int, Int) -> Bool,
) {
  proved require keys.size == hashes.size and leads_to_firsts(earliest, hashes)
  proved require are_strays(strays, earliest, keys, 0, keys.size)
  proved require every a in 0..keys.size {
    every b in 0..keys.size {
      are_equal(a, b) == (keys[a] == keys[b]) and if keys[a] == keys[b] { hashes[a] == hashes[b] }
    }
  }

  claim leads_to_firsts(earliest, keys)

  var rivals = Map<u64, List<Int>>()
  for done, at in strays {
    invariant every i in 0..keys.size {
      keys[(old earliest)[i]] != keys[i] or earliest[i] == (old earliest)[i]
    }

    invariant every _, others in rivals {
      every other in others { 0 <= other and done > 0 and other <= strays[done - 1] }
    }

    invariant every i in 0..done {
      0 <= earliest[strays[i]] <= strays[i] and keys[earliest[strays[i]]] == keys[strays[i]]
    }

    invariant every i in 0..done {
      rivals.get(hashes[strays[i]]) is some(others) and others.has(earliest[strays[i]])
    }

    invariant every _, others in rivals {
      every a in others {
        every b in others { a == b or keys[a] != keys[b] }
      }
    }

    edit others = rivals.get_or_insert(hashes[at], [])
    if others.find_where(other => are_equal(other, at)) is some(place) {
      earliest[at] = others[place]
    } else {
      earliest[at] = at
      others.push(at)
    }
  }
}

// Each position leads to the first one that has the same key.
spec fn leads_to_firsts<Key: Exact>(earliest: [Int], keys: [Key]) -> Bool {
  earliest.size == keys.size
    and (every at in 0..keys.size { 0 <= earliest[at] <= at and keys[earliest[at]] == keys[at] })
    and every a in 0..keys.size {
      every b in 0..keys.size {
        if keys[a] == keys[b] { earliest[a] == earliest[b] }
      }
    }
}

// Returns, for each hash, the position where it first appears.
fn earliest_by_hash(hashes: [u64]) -> List<Int> {
  claim leads_to_firsts(result, hashes)
  claim terminates

  slot_count = 1 << u64(2 * hashes.size).bit_width()

  // Narrow slots stay in the cache.
  if hashes.size <= u16.max_value() {
    var slots = List.filled(slot_count, u16.max_value())
    look_up(hashes, edit slots, at => u16(at), at => Int(at))
  } else {
    var slots = List.filled(slot_count, Int.max_value())
    look_up(hashes, edit slots, at => at, at => at)
  }
}

inline fn home_of(hash: u64, slot_count: Size) -> Size {
  claim result == home_slot(hash, slot_count)

  Size(hash.mul_high(u64(slot_count)))
}

// An empty slot holds a position after any other. Whether a hash is new is too hard to predict, so
// nothing here branches on that.
inline fn look_up<Slot: Plain>(
  hashes: [u64],
  edit slots: [Slot],
  stored: pure fn(Int) -> Slot,
  position: pure fn(Slot) -> Int,
) -> List<Int> {
  proved require slots.size > hashes.size
  proved require every slot in slots { position(slot) >= hashes.size }
  claim leads_to_firsts(result, hashes)

  var earliest = List.filled(hashes.size, 0)

  // The position that each slot holds, and the slot where each hash so far was found.
  spec var held = range_list(0, slots.size).map(_ => Int(hashes.size))
  spec var places = List<Int>()
  for at, hash in hashes {
    invariant every s in 0..slots.size { min(position(slots[s]), hashes.size) == held[s] }
    invariant every s in 0..slots.size { 0 <= held[s] < at or held[s] == hashes.size }
    invariant held.count(each => each < hashes.size) <= at
    invariant every i in 0..at { 0 <= earliest[i] <= i and hashes[earliest[i]] == hashes[i] }
    invariant every i in 0..at {
      0 <= places[i] < held.size and held[places[i]] == earliest[i]
    }

    invariant every i in 0..at { is_passed_over(held, hashes, hashes[i], places[i]) }

    var slot = home_of(hash, slots.size), first = at

    // There are more slots than hashes, so the search ends at this one if not before.
    spec empty = held.find_where(each => each >= hashes.size) else 0
    loop {
      // The search never passes the empty slot.
      invariant distance(home_slot(hash, held.size), slot, slots.size)
        <= distance(home_slot(hash, held.size), empty, slots.size)
      invariant is_passed_over(held, hashes, hash, slot)
      decreases distance(slot, empty, slots.size)

      first = min(position(slots[slot]), at)
      if hashes[first] == hash { break }
      slot = if slot + 1 == slots.size { 0 } else { slot + 1 }
    }

    // An equal hash took the same way, so it stopped at the same slot.
    prove every i in 0..at {
      if hashes[i] == hash { places[i] == slot }
    }

    slots[slot] = stored(first)
    earliest[at] = first
    spec held = held.with_item_at(slot, first)
    spec places = places + [slot]
  }

  earliest
}

// Returns the positions in a chunk that seem to repeat an earlier one.
fn repeats_in(earliest: [Int], start: Int) -> List<Int> {
  proved require 0 <= start <= earliest.size
  claim is_rising(result)
    and every at in result { start <= at < min(start + chunk_size, earliest.size) }
  claim every at in start..min(start + chunk_size, earliest.size) {
    earliest[at] == at or result.has(at)
  }

  end = min(start + chunk_size, earliest.size)
  var repeats = List.filled(end - start, 0), count = 0
  for at in start..end {
    invariant is_rising(repeats[..count]) and every i in 0..count { start <= repeats[i] < at }

    repeats[count] = at
    count += Int(earliest[at] != at)
  }

  repeats.truncate(count)
  repeats
}

fn numbering_of<Key: Equal>(take earliest: List<Int>, keys: ProofOnly<List<Key>>) -> Numbering {
  proved require leads_to_firsts(earliest, keys)
  claim is_numbering(result.numbers, result.firsts, keys)

  var numbers = earliest, firsts = List.filled(numbers.size, 0), count = 0
  for at in 0..numbers.size {
    invariant every i in 0..at {
      0 <= numbers[i] < count and firsts[numbers[i]] == (old earliest)[i]
    }

    first = numbers[at]
    numbers[at] = count
    numbers[at] = numbers[first]
    firsts[count] = at
    count += Int(first == at)
  }

  firsts.truncate(count)
  Numbering { numbers, firsts }
}
