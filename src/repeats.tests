fn expect_numbered(items: [Int], hash_of: pure fn(Int) -> u64) {
  numbering = number<Int>(
    items.size,
    proof_only(items),
    _ => {},
    at => hash_of(items[at]),
    (a, b) => items[a] == items[b],
  )
  distinct = Set.of(items).keys()
  expect numbering.numbers.map(each => distinct[each]) == items
  expect numbering.firsts.map(at => some(at)) == distinct.map(item => items.find(item))
}

test "equal items share a number, however poor the hash is" (items: List<u8>, hash_count: u8) {
  expect_numbered(items.map(item => item % 16), item => ~u64(item % (Int(hash_count % 20) + 1)))
}

test "repeats are found across chunks" {
  items = List.filled_by(3 * chunk_size + 1, at => at * at % 701)
  expect_numbered(items, item => u64(item / 2) *% 0x9e37_79b9_7f4a_7c15)
}

test "and in a list whose positions only just fit narrow slots, or don't" {
  count = each(65_534, 65_535, 65_536, 65_537)
  numbering = number<Int>(
    count + 1,
    proof_only(range_list(0, count + 1).map(at => min(at, count - 1))),
    _ => {},
    at => u64(min(at, count - 1)) *% 0x9e37_79b9_7f4a_7c15,
    (_, _) => true,
  )
  expect numbering.firsts.size == count and numbering.numbers[count] == count - 1
}
