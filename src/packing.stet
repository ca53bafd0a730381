// Packs the chosen lanes of a row together, with a shuffle for each 16 bytes.
//
// A function that these are inlined into gets no version for AVX-512. So code that gains from wide
// vectors writes whole rows, and leaves `append_except` to pack them afterward.

part proofs/orders

import masks
import ./rows { Row, lane_count, low_bits }

fn make_orders() -> [[u8; 8]; 256] {
  var found = [[u8(0); 8]; 256]
  for mask in 0..256 {
    var count = 0
    for lane in 0..8 {
      if ((mask >> lane) & 1) == 0 { continue }
      found[mask][count] = u8(lane)
      count += 1
    }
  }

  found
}

// For each mask of eight lanes, the lanes that it has, in order.
const orders = make_orders()

// Those of the first `count` items that are in the mask.
pub spec fn chosen<T: Exact>(items: [T], mask: u64, count: Int) -> [T] {
  claim result.size <= max(count, 0)

  if not (0 < count <= min(items.size, 64)) { return [] }
  chosen(items, mask, count - 1)
    + if ((mask >> (count - 1)) & 1) == 1 { [items[count - 1]] } else { [] }
}

// Writes the lanes that are in the mask from `start` on, and returns where they end. It needs room
// for the whole row, and may overwrite all of that.
pub inline fn append(row: Row, mask: u64, edit target: [u8], start: Int) -> Int {
  claim 0 <= start <= result <= target.size
  claim target[..result] == (old target)[..start] + chosen(row, mask, lane_count)

  edit room = target[start..start + lane_count]
  var count = 0
  for quarter in 0..4 {
    invariant 0 <= count <= 16 * quarter and room[..count] == chosen(row, mask, 16 * quarter)

    first = 16 * quarter
    (low, high) = (u8.wrap(mask >> first), u8.wrap(mask >> (first + 8)))
    var bytes = [u8(0); 16], order = [u8(0); 16], packed = [u8(0); 16]
    for k in 0..16 { bytes[k] = row[first + k] }
    for k in 0..8 { order[k] = orders[low][k] }
    for k in 0..8 { order[8 + k] = orders[high][k] }
    for k in 0..16 { packed[k] = bytes[(order[k] | u8(k & 8)) & 15] }

    proof orders_are_lanes(low)
    proof orders_are_lanes(high)
    prove every k in 0..8 { packed[k] == row[first + (orders[low][k] & 7)] }
    prove every k in 0..8 { packed[8 + k] == row[first + 8 + (orders[high][k] & 7)] }
    proof packs_eight(row, mask, first, packed[..8])
    proof packs_eight(row, mask, first + 8, packed[8..])
    for k in 0..8 { room[count + k] = packed[k] }
    count += low.count_ones()
    prove room[..count] == chosen(row, mask, first + 8)
    for k in 0..8 { room[count + k] = packed[8 + k] }
    count += high.count_ones()
  }

  start + count
}

// Does the same with those of the first `size` bytes that aren't `dropped`. It reads whole rows.
pub simd fn append_except(
  bytes: [u8],
  size: Size,
  dropped: u8,
  edit target: [u8],
  start: Int,
) -> Int {
  claim if 0 <= start <= target.size and size <= bytes.size {
    start <= result <= target.size
      and target[..result] == (old target)[..start] + bytes[..size].filter(byte => byte != dropped)
  }

  var end = start
  for at in 0..size by lane_count {
    var row: Row = [0; lane_count]
    row.copy_from(bytes[at..at + lane_count])
    kept = masks.bitmask_x64(k => row[k] != dropped) & low_bits(size - at)
    proof a_mask_is_a_filter(row, kept, min(size - at, lane_count), dropped, lane_count)
    end = append(row, kept, edit target, end)
  }

  end
}

// This is `append` for a row of 16-bit lanes.
pub inline fn append_wide(row: [u16; 32], mask: u32, edit target: [u16], start: Int) -> Int {
  claim 0 <= start <= result <= target.size
  claim target[..result] == (old target)[..start] + chosen(row, mask, 32)

  edit room = target[start..start + 32]
  var count = 0
  for eighth in 0..4 {
    first = 8 * eighth
    bits = u8.wrap(mask >> first)
    var items = [u16(0); 8], packed = [u16(0); 8]
    for k in 0..8 { items[k] = row[first + k] }
    for k in 0..8 { packed[k] = items[orders[bits][k] & 7] }
    proof packs_eight(row, mask, first, packed)
    for k in 0..8 { room[count + k] = packed[k] }
    count += bits.count_ones()
  }

  start + count
}
