// Shows that a shuffle by `orders` packs the chosen lanes together.

part of packing

// How many lanes of the mask come before this one.
inline fn rank(bits: u8, lane: Int) -> Int {
  require 0 <= lane <= 8

  (bits & u8((1 << lane) - 1)).count_ones()
}

fn check_orders(table: [[u8; 8]; 256]) -> Bool {
  claim if result {
    every bits: u8 {
      every lane in 0..8 { is_in_order(table[bits], bits, lane) }
    }
  }

  every bits in 0..256 {
    every lane in 0..8 { is_in_order(table[bits], u8(bits), lane) }
  }
}

fn is_in_order(order: [u8; 8], bits: u8, lane: Int) -> Bool {
  require 0 <= lane < 8

  ((bits >> lane) & 1) == 0 or order.get(rank(bits, lane)) == u8(lane)
}

const are_orders_right: Bool = check_orders(orders)

proof fn lane_is_in_order(bits: u8, lane: Int) {
  require 0 <= lane < 8
  claim 0 <= rank(bits, lane) <= lane
    and rank(bits, lane + 1) == rank(bits, lane) + ((bits >> lane) & 1)
  claim ((bits >> lane) & 1) == 0 or orders[bits][rank(bits, lane)] == lane

  prove are_orders_right
  prove is_in_order(orders[bits], bits, lane)
  prove 0 <= rank(bits, lane) <= lane
      and rank(bits, lane + 1) == rank(bits, lane) + ((bits >> lane) & 1) by {
    cases lane
  }
}

proof fn packs_eight<T: Exact>(row: [T], mask: u64, first: Int, packed: [T]) {
  require 0 <= first, first + 8 <= min(row.size, 64), packed.size == 8

  spec bits = u8.wrap(mask >> first)

  require every k in 0..8 { packed[k] == row[first + (orders[bits][k] & 7)] }

  claim chosen(row, mask, first + 8) == chosen(row, mask, first) + packed[..bits.count_ones()]

  packs_some(row, mask, first, packed, 8)
}

proof fn packs_some<T: Exact>(row: [T], mask: u64, first: Int, packed: [T], count: Int) {
  require 0 <= first, first + 8 <= min(row.size, 64), packed.size == 8, 0 <= count <= 8

  spec bits = u8.wrap(mask >> first)

  require every k in 0..8 { packed[k] == row[first + (orders[bits][k] & 7)] }
  decreases count

  claim chosen(row, mask, first + count) == chosen(row, mask, first) + packed[..rank(bits, count)]

  if count > 0 {
    packs_some(row, mask, first, packed, count - 1)
    lane_is_in_order(bits, count - 1)
    prove ((bits >> (count - 1)) & 1) == ((mask >> (first + count - 1)) & 1) by { cases count }
  }
}
