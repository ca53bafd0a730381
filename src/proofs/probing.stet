// The words in which the table of hashes is proved.

part of repeats

// How many steps lead from one slot to another, going round the table.
spec fn distance(from: Int, to: Int, slot_count: Int) -> Int {
  if from <= to { to - from } else { to - from + slot_count }
}

spec fn home_slot(hash: u64, slot_count: Int) -> Int {
  opaque

  claim if slot_count > 0 { 0 <= result < slot_count }

  Int(hash) * slot_count / (1 << 64)
}

// Every slot on the way to this one is taken by another hash.
spec fn is_passed_over(held: [Int], hashes: [u64], hash: u64, slot: Int) -> Bool {
  home = home_slot(hash, held.size)
  every s in 0..held.size {
    if distance(home, s, held.size) < distance(home, slot, held.size) {
      0 <= held[s] < hashes.size and hashes[held[s]] != hash
    }
  }
}

pub spec fn is_rising(numbers: [Int]) -> Bool {
  every j in 0..numbers.size {
    every i in 0..j { numbers[i] < numbers[j] }
  }
}

// These are the items in a range, in order, that lead to one with another key.
spec fn are_strays<Key: Exact>(
  strays: [Int],
  earliest: [Int],
  keys: [Key],
  from: Int,
  to: Int,
) -> Bool {
  0 <= from <= to <= keys.size
    and earliest.size == keys.size
    and is_rising(strays)
    and (every at in strays {
      from <= at < to and 0 <= earliest[at] <= at and keys[earliest[at]] != keys[at]
    })
    and every at in from..to {
      0 <= earliest[at] <= at and (keys[earliest[at]] == keys[at] or strays.has(at))
    }
}

proof fn chunks_have_all_strays<Key: Exact>(chunks: [List<Int>], earliest: [Int], keys: [Key]) {
  require earliest.size == keys.size
  require every k in 0..chunks.size {
    are_strays(
      chunks[k],
      earliest,
      keys,
      k * chunk_size,
      min(k * chunk_size + chunk_size, keys.size),
    )
  }

  claim are_strays(
    chunks.flat_map(chunk => chunk),
    earliest,
    keys,
    0,
    min(chunks.size * chunk_size, keys.size),
  )

  if chunks.size > 0 {
    rest = chunks[..chunks.size - 1]
    chunks_have_all_strays(rest, earliest, keys)
  }
}
