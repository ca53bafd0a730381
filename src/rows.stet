// Turns bytes that lie along each name into rows that run across 64 names, and back.

import cpu/simd512

pub const lane_count = 64

pub type Lane = Int where 0 <= it < lane_count
pub type Row = [u8; lane_count]

// Sixteen positions of every name.
pub const tile_size = 16
pub type Tile = [Row; tile_size]

// Returns a mask of the first `count` lanes, or of them all if there aren't that many.
pub inline fn low_bits(count: Int) -> u64 {
  require count > 0

  u64.max_value() >> max(64 - count, 0)
}

// Returns the tile that has the 16 bytes from `start(lane)` on in each lane.
pub inline fn gather(bytes: [u8], start: fn(Lane) -> Int) -> Tile {
  var tile: Tile = [[0; lane_count]; tile_size]
  for row in 0..tile_size {
    for quarter in 0..4 {
      from = start(quarter * tile_size + row)
      piece = bytes[from..from + tile_size]
      for k in 0..tile_size { tile[row][quarter * tile_size + k] = piece[k] }
    }
  }

  transposed(tile)
}

// Writes each lane's 16 bytes from `start(lane)` on.
pub inline fn scatter(tile: Tile, edit bytes: [u8], start: fn(Lane) -> Int) {
  turned = transposed(tile)
  for row in 0..tile_size {
    for quarter in 0..4 {
      to = start(quarter * tile_size + row)
      edit piece = bytes[to..to + tile_size]
      for k in 0..tile_size { piece[k] = turned[row][quarter * tile_size + k] }
    }
  }
}

// Transposes each of a tile's four squares. Interleaving its two halves four times does that.
inline fn transposed(tile: Tile) -> Tile {
  simd512.enable()
  interleaved(interleaved(interleaved(interleaved(tile))))
}

inline fn interleaved(tile: Tile) -> Tile {
  var result: Tile = [[0; lane_count]; tile_size]
  for row in 0..tile_size {
    (a, b) = (tile[row / 2], tile[row / 2 + 8])
    for k in 0..lane_count {
      from = k / 16 * 16 + row % 2 * 8 + k % 16 / 2
      result[row][k] = if k % 2 == 0 { a[from] } else { b[from] }
    }
  }

  result
}

// Returns lane 0's four bytes, then lane 1's, and so on.
pub inline fn along(rows: [Row; 4]) -> [Row; 4] { zipped(zipped(rows)) }

inline fn zipped(rows: [Row; 4]) -> [Row; 4] {
  var result = [[u8(0); lane_count]; 4]
  for row in 0..4 {
    (a, b) = (rows[row / 2], rows[row / 2 + 2])
    for k in 0..lane_count {
      from = row % 2 * 32 + k / 2
      result[row][k] = if k % 2 == 0 { a[from] } else { b[from] }
    }
  }

  result
}
