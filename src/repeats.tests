fn expect_numbered(items: [Int], hash_of: pure fn(Int) -> u64) {
  numbering = number(items.size, at => hash_of(items[at]), (a, b) => items[a] == items[b])
  distinct = Set.of(items).keys()
  expect numbering.numbers.map(each => distinct[each]) == items
  expect numbering.firsts.map(at => some(at)) == distinct.map(item => items.find(item))
}

test "equal items share a number, however poor the hash is" (items: List<u8>, hash_count: u8) {
  expect_numbered(items.map(item => item % 16), item => ~u64(item % (Int(hash_count % 20) + 1)))
}

test "repeats are found across chunks" {
  items = List.filled_by(3 * chunk_size + 1, at => at * at % 701)
  expect_numbered(items, item => u64(item / 2) *% 0x9e37_79b9_7f4a_7c15)
}
