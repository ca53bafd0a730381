// Shows that a shuffle by `orders` packs the chosen lanes together.

part of packing

// How many lanes of the mask come before this one.
inline fn rank(bits: u8, lane: Int) -> Int {
  require 0 <= lane <= 8

  (bits & u8((1 << lane) - 1)).count_ones()
}

fn check_orders(table: [[u8; 8]; 256]) -> Bool {
  claim if result {
    every bits: u8 {
      every lane in 0..8 { is_in_order(table[bits], bits, lane) }
    }
  }

  every bits in 0..256 {
    every lane in 0..8 { is_in_order(table[bits], u8(bits), lane) }
  }
}

fn is_in_order(order: [u8; 8], bits: u8, lane: Int) -> Bool {
  require 0 <= lane < 8

  order[lane] < 8 and (((bits >> lane) & 1) == 0 or order.get(rank(bits, lane)) == u8(lane))
}

const are_orders_right: Bool = check_orders(orders)

proof fn lane_is_in_order(bits: u8, lane: Int) {
  require 0 <= lane < 8
  claim 0 <= rank(bits, lane) <= lane
    and rank(bits, lane + 1) == rank(bits, lane) + ((bits >> lane) & 1)
  claim ((bits >> lane) & 1) == 0 or orders[bits][rank(bits, lane)] == lane

  prove are_orders_right
  prove is_in_order(orders[bits], bits, lane)
}

proof fn packs_eight<T: Exact>(row: [T], mask: u64, first: Int, packed: [T]) {
  require 0 <= first, first + 8 <= min(row.size, 64), packed.size == 8

  spec bits = u8.wrap(mask >> first)

  require every k in 0..8 { packed[k] == row[first + (orders[bits][k] & 7)] }

  claim chosen(row, mask, first + 8) == chosen(row, mask, first) + packed[..bits.count_ones()]

  packs_some(row, mask, first, packed, 8)
}

proof fn packs_some<T: Exact>(row: [T], mask: u64, first: Int, packed: [T], count: Int) {
  require 0 <= first, first + 8 <= min(row.size, 64), packed.size == 8, 0 <= count <= 8

  spec bits = u8.wrap(mask >> first)

  require every k in 0..8 { packed[k] == row[first + (orders[bits][k] & 7)] }
  decreases count

  claim chosen(row, mask, first + count) == chosen(row, mask, first) + packed[..rank(bits, count)]

  if count > 0 {
    packs_some(row, mask, first, packed, count - 1)
    lane_is_in_order(bits, count - 1)
  }
}

proof fn orders_are_lanes(bits: u8) {
  claim every lane in 0..8 { orders[bits][lane] < 8 }
}

proof fn a_mask_is_a_filter(row: [u8], mask: u64, size: Int, dropped: u8, count: Int) {
  require row.size == lane_count, 0 <= size <= lane_count, 0 <= count <= lane_count
  require every k in 0..lane_count { (((mask >> k) & 1) == 1) == (k < size and row[k] != dropped) }
  decreases count
  claim chosen(row, mask, count) == row[..min(count, size)].filter(byte => byte != dropped)

  if count > 0 { a_mask_is_a_filter(row, mask, size, dropped, count - 1) }
}

pub proof fn a_mask_chooses_its_ones(row: [u8], mask: u64) {
  require row.size == lane_count
  claim chosen(row, mask, lane_count).size == mask.count_ones()

  prove every eighth in 0..8 {
    chosen(row, mask, 8 * eighth + 8).size
      == chosen(row, mask, 8 * eighth).size + u8.wrap(mask >> (8 * eighth)).count_ones()
  } by {
    packs_eight(
      row,
      mask,
      8 * eighth,
      range_list(0, 8).map(k => row[8 * eighth + (orders[u8.wrap(mask >> (8 * eighth))][k] & 7)]),
    )
  }

  prove mask.count_ones()
    == u8.wrap(mask).count_ones()
      + u8.wrap(mask >> 8).count_ones()
      + u8.wrap(mask >> 16).count_ones()
      + u8.wrap(mask >> 24).count_ones()
      + u8.wrap(mask >> 32).count_ones()
      + u8.wrap(mask >> 40).count_ones()
      + u8.wrap(mask >> 48).count_ones()
      + u8.wrap(mask >> 56).count_ones() by bits
}
