// Tells from two bytes at each end of a text whether it may have anything to trim, which rules out
// nearly every text. Looking them up is faster than comparing them.

part of trimming

// Each bit is something that a text may have at one end.
const of_note: u8 = 1
const of_comma_or_hyphen: u8 = 2

inline fn hints_at_start(bytes: [u8]) -> u8 {
  [first, second, ..] = bytes else return of_comma_or_hyphen
  hints.at_start[first][second]
}

inline fn hints_at_end(bytes: [u8]) -> u8 {
  [.., before, last] = bytes else return of_comma_or_hyphen
  hints.at_end[before][last]
}

data Hints { at_start: [[u8; 256]; 256], at_end: [[u8; 256]; 256] }

const hints: Hints = find_hints()

// The other blocks have no space, comma, hyphen or invisible character.
const blocks = [(0, 0x3200), (0xfe00, 0x10000), (0x1bc00, 0x1d200), (0xe0000, 0xe1000)]

fn find_hints() -> Hints {
  var found = Hints { at_start: [[0; 256]; 256], at_end: [[0; 256]; 256] }
  for (first, end) in blocks {
    for code in first..end {
      char = Char.of(u32(code)) else panic("it's a character")
      comma_or_hyphen = if is_comma_or_hyphen(char) or is_unseen(char, is_arabic: true) {
        of_comma_or_hyphen
      } else {
        0
      }

      note = if char == ')' or is_padding(char) { of_note } else { 0 }
      text = "{char}"
      if text.size == 1 {
        found.at_start[code] = [comma_or_hyphen; 256]
        for edit row in found.at_end { row[code] = comma_or_hyphen | note }
      } else {
        found.at_start[text[0]][text[1]] |= comma_or_hyphen
        found.at_end[text[text.size - 2]][text[text.size - 1]] |= comma_or_hyphen | note
      }
    }
  }

  found
}
