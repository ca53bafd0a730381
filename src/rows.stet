// Turns bytes that lie along each name into rows that run across 64 names, and back.

pub const lane_count = 64

pub type Lane = Int where 0 <= it < lane_count
pub type Row = [u8; lane_count]

// Sixteen positions of every name.
pub const tile_size = 16
pub type Tile = [Row; tile_size]

// Returns a mask of the first `count` lanes, or of them all if there aren't that many.
pub inline fn low_bits(count: Int) -> u64 {
  require count > 0
  claim every k in 0..64 { (((result >> k) & 1) == 1) == (k < count) }

  u64.max_value() >> max(64 - count, 0)
}

// Gives each lane of the tile the 16 bytes from its start on.
pub simd fn gather(bytes: [u8], starts: [Size; lane_count], edit tile: Tile) {
  require every lane in 0..lane_count { starts[lane] + tile_size <= bytes.size }
  claim every row in 0..tile_size {
    every lane in 0..lane_count { tile[row][lane] == bytes[starts[lane] + row] }
  }

  var pieces: Tile = [[0; lane_count]; tile_size]
  for row in 0..tile_size {
    invariant every r in 0..row {
      every k in 0..lane_count { pieces[r][k] == bytes[starts[k / 16 * 16 + r] + k % 16] }
    }

    for quarter in 0..4 {
      invariant every r in 0..row {
        every k in 0..lane_count { pieces[r][k] == bytes[starts[k / 16 * 16 + r] + k % 16] }
      }

      start = starts[quarter * tile_size + row]
      for k in 0..tile_size { pieces[row][quarter * tile_size + k] = bytes[start + k] }
    }
  }

  tile = transposed(pieces)
}

// Writes out all that lane 0 has in these rows, then all that lane 1 has, and so on.
pub simd fn scatter(rows: [Row], edit bytes: [u8]) {
  require rows.size % tile_size == 0, bytes.size >= lane_count * rows.size
  claim every lane in 0..lane_count { has_lane(bytes, rows, lane, rows.size) }

  for first in 0..rows.size by tile_size {
    var tile: Tile = [[0; lane_count]; tile_size]
    tile.copy_from(rows[first..first + tile_size])
    pieces = transposed(tile)
    for quarter in 0..4 {
      invariant every lane in 0..lane_count {
        has_lane(
          bytes,
          rows,
          lane,
          if lane < quarter * tile_size { first + tile_size } else { first },
        )
      }

      for row in 0..tile_size {
        invariant every lane in 0..lane_count {
          has_lane(
            bytes,
            rows,
            lane,
            if lane < quarter * tile_size + row { first + tile_size } else { first },
          )
        }

        start = (quarter * tile_size + row) * rows.size + first

        for k in 0..tile_size { bytes[start + k] = pieces[row][quarter * tile_size + k] }
      }
    }
  }
}

// The bytes have this lane of the first `count` rows, in the place where `scatter` puts it.
pub spec fn has_lane(bytes: [u8], rows: [Row], lane: Lane, count: Int) -> Bool {
  count <= rows.size and every at in 0..count { bytes.get(lane * rows.size + at) == rows[at][lane] }
}

// Transposes each of a tile's four squares. Interleaving its two halves four times does that.
inline fn transposed(tile: Tile) -> Tile {
  claim every row in 0..tile_size {
    every k in 0..lane_count { result[row][k] == tile[k % 16][k / 16 * 16 + row] }
  }

  twice = interleaved(interleaved(tile))

  interleaved(interleaved(twice))
}

inline fn interleaved(tile: Tile) -> Tile {
  claim every row in 0..tile_size {
    every k in 0..lane_count {
      result[row][k] == tile[row / 2 + k % 2 * 8][k / 16 * 16 + row % 2 * 8 + k % 16 / 2]
    }
  }

  var result: Tile = [[0; lane_count]; tile_size]
  for row in 0..tile_size {
    (a, b) = (tile[row / 2], tile[row / 2 + 8])
    for k in 0..lane_count {
      from = k / 16 * 16 + row % 2 * 8 + k % 16 / 2
      result[row][k] = if k % 2 == 0 { a[from] } else { b[from] }
    }
  }

  result
}

// Returns lane 0's four bytes, then lane 1's, and so on.
pub inline fn along(rows: [Row; 4]) -> [Row; 4] {
  claim every row in 0..4 {
    every k in 0..lane_count { result[row][k] == rows[k % 4][row * 16 + k / 4] }
  }

  zipped(zipped(rows))
}

inline fn zipped(rows: [Row; 4]) -> [Row; 4] {
  claim every row in 0..4 {
    every k in 0..lane_count {
      result[row][k] == rows[row / 2 + k % 2 * 2][row % 2 * 32 + k / 2]
    }
  }

  var result = [[u8(0); lane_count]; 4]
  for row in 0..4 {
    (a, b) = (rows[row / 2], rows[row / 2 + 2])
    for k in 0..lane_count {
      from = row % 2 * 32 + k / 2
      result[row][k] = if k % 2 == 0 { a[from] } else { b[from] }
    }
  }

  result
}
