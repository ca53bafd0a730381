// Hashes, compares and copies short texts.
//
// A loop that stopped at the end of a name would be mispredicted about once a name, which costs
// more than the work. So each pass reads `span` bytes whatever the size, and loads that would run
// past the end are moved back to overlap the others.

const mixer: u64 = 0x9e37_79b9_7f4a_7c15

// Most Arabic names take one pass, and so do most Latin spellings.
pub const arabic_span = 96
pub const latin_span = 48

inline fn mix(a: u64, b: u64) -> u64 { (a *% b) ^ a.mul_high(b) }

pub inline fn scrambled(number: u64) -> u64 { mix(number, mixer) }

// How many texts ahead a loop should fetch.
pub const lookahead = 16

pub inline fn prefetch(bytes: [u8]) {
  bytes.prefetch(0)
  bytes.prefetch(bytes.size - 1)
}

pub inline fn hash<span>(bytes: [u8]) -> u64 {
  var sum = u64(bytes.size)
  if bytes.size < 8 { return mix(bytes.load_le64_padded() ^ mixer, sum ^ ~mixer) }

  for done in 0..bytes.size by span {
    sum *%= mixer
    for pair in 0..span / 16 {
      low = bytes.load_le64(min(done + 16 * pair, bytes.size - 8))
      high = bytes.load_le64(min(done + 16 * pair + 8, bytes.size - 8))
      sum +%= mix(low ^ mixer.rotate_left(2 * pair), high ^ mixer.rotate_left(2 * pair + 33))
    }
  }

  sum
}

pub inline fn are_equal<span>(a: [u8], b: [u8]) -> Bool {
  claim result == (a == b)

  if a.size != b.size or a.size < 8 { return a == b }

  var difference: u64 = 0
  for done in 0..a.size by span {
    invariant if a == b { difference == 0 }

    for word in 0..span / 8 {
      invariant if difference == 0 {
        every i in 0..min(done + 8 * word, a.size) { a[i] == b[i] }
      }

      at = min(done + 8 * word, a.size - 8)
      difference |= a.load_le64(at) ^ b.load_le64(at)
    }
  }

  difference == 0
}

pub inline fn copy_short<span>(text: [u8], edit target: [u8]) {
  require target.size == text.size
  claim target == text

  if 16 <= text.size <= span {
    for piece in 0..span / 16 {
      at = min(16 * piece, text.size - 16)
      target[at..at + 16].copy_from(text[at..at + 16])
    }
  } else {
    target.copy_from(text)
  }
}
