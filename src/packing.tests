test "the chosen lanes are written in order, after what's there" (drawn: u64) {
  mask = each(drawn, ~drawn, drawn *% 0x9e37_79b9_7f4a_7c15)
  chosen = List.filled_by(lane_count, lane => lane).filter(lane => ((mask >> lane) & 1) != 0)

  var row: Row = [0; lane_count], bytes = List.filled(1 + lane_count, u8(99))
  for lane in 0..lane_count { row[lane] = u8(lane) }
  end = append(row, mask, edit bytes, 1)
  expect bytes[0] == 99 and bytes[1..end].map(byte => Int(byte)) == chosen

  var wide_row = [u16(0); 32], items = List.filled(1 + 32, u16(99))
  for lane in 0..32 { wide_row[lane] = u16(1_000 + lane) }
  wide_end = append_wide(wide_row, u32.wrap(mask), edit items, 1)
  expect items[0] == 99
  expect items[1..wide_end].map(item => Int(item) - 1_000) == chosen.filter(lane => lane < 32)
}
