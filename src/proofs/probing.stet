// The words in which the table of hashes is proved.

part of repeats

// How many steps lead from one slot to another, going round the table.
spec fn distance(from: Int, to: Int, slot_count: Int) -> Int {
  if from <= to { to - from } else { to - from + slot_count }
}

spec fn home_slot(hash: u64, slot_count: Int) -> Int {
  opaque

  claim if slot_count > 0 { 0 <= result < slot_count }

  Int(hash) * slot_count / (1 << 64)
}

// Every slot on the way to this one is taken by another hash.
spec fn is_passed_over(held: [Int], hashes: [u64], hash: u64, slot: Int) -> Bool {
  home = home_slot(hash, held.size)
  every s in 0..held.size {
    if distance(home, s, held.size) < distance(home, slot, held.size) {
      0 <= held[s] < hashes.size and hashes[held[s]] != hash
    }
  }
}
