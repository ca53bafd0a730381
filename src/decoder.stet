// Decodes the UTF-8 of many names at once, 64 bytes at a time.
//
// It handles tidy names: those that need no normalizing, and have at most one vowel on each letter.
// Nearly all are. It marks any other as `untidy`, for reading.stet to decode or refuse.

import ./symbols { is_letter, missing, shadda, space }

// These stand where a symbol would. They count as marks, but not as vowels.
pub const nothing: u8 = 11
pub const untidy: u8 = 12
const between_names: u8 = 13

// UTF-8 never has this byte. There are as many between two names as a character looks back or
// ahead.
const gap_byte: u8 = 0xff
const gap = 4

pub type Decoder {
  bytes: List<u8> = [],
  // Each character's symbol, at its last byte.
  symbols: List<u8> = [],
  // A letter or a separator and its mark, at the last byte of that character. A shadda stands for
  // the second of its two letters. Every other byte has the letter `nothing` or `untidy`.
  pub readonly letters: List<u8> = [],
  pub readonly marks: List<u8> = [],
}

pub fn Decoder.new() -> Decoder { Decoder {} }

pub fn Decoder.clear(edit self) { @bytes.clear() }

// Returns where the text starts in `letters` and `marks`.
pub inline fn Decoder.add(edit self, text: Str) -> Size {
  @bytes.extend([gap_byte; gap])
  @bytes.extend(text)
  @bytes.size - text.size
}

// Afterward, a row of 64 letters or marks can be read from anywhere in a name.
pub fn Decoder.run(edit self) {
  size = @bytes.size
  @bytes.grow_by(128 + gap, gap_byte)
  @symbols.grow_to(@bytes.size, between_names)
  @letters.grow_to(@bytes.size, nothing)
  @marks.grow_to(@bytes.size, nothing)
  find_symbols(@bytes, edit @symbols, size + gap)
  pair_symbols(@symbols, edit @letters, edit @marks, size)
}

// Returns the symbols of the 64 characters whose UTF-8 starts with this byte.
fn page(lead: u32) -> [u8; 64] {
  var found = [untidy; 64]
  for low in 0..64 {
    char = Char.of(((lead & 31) << 6) | u32(low)) else panic("it's a character")
    if symbols.of_char(char) is some(symbol) { found[low] = symbol }
  }

  found
}

const page_d8 = page(0xd8)
const page_d9 = page(0xd9)
const page_da = page(0xda)

simd fn find_symbols(bytes: [u8], edit found: [u8], end: Size) {
  for at in gap..end by 64 {
    window = bytes[at - 1..at + 64]
    var row = [u8(0); 64]
    for k in 0..64 {
      (lead, byte) = (window[k], window[k + 1])
      var symbol = untidy
      symbol = if byte == ' ' { space } else { symbol }
      symbol = if byte == '-' { symbols.hyphen } else { symbol }
      symbol = if byte == ',' { symbols.comma } else { symbol }
      symbol = if byte == gap_byte { between_names } else { symbol }
      symbol = if byte -% 0xd8 <= 2 { nothing } else { symbol }
      (d8, d9, da) = (page_d8[byte & 63], page_d9[byte & 63], page_da[byte & 63])
      symbol = if lead == 0xd8 { d8 } else { symbol }
      symbol = if lead == 0xd9 { d9 } else { symbol }
      row[k] = if lead == 0xda { da } else { symbol }
    }

    found[at..at + 64].copy_from(row)
  }
}

inline fn is_vowel(symbol: u8) -> Bool { symbol < shadda }

// Letters and marks take two bytes each, so the characters around one are 2 and 4 bytes away.
simd fn pair_symbols(found: [u8], edit letters: [u8], edit marks: [u8], end: Size) {
  for at in gap..end by 64 {
    window = found[at - gap..at + 64 + gap]
    var letter_row = [u8(0); 64], mark_row = [u8(0); 64]
    for k in 0..64 {
      (letter, mark) = pair_at(offset => window[gap + k + offset])
      letter_row[k] = letter
      mark_row[k] = mark
    }

    letters[at..at + 64].copy_from(letter_row)
    marks[at..at + 64].copy_from(mark_row)
  }
}

inline fn pair_at(near: fn(Int) -> u8) -> (u8, u8) {
  (symbol, before, after) = (near(0), near(-2), near(2))

  // A letter has at most a vowel and a shadda, in either order.
  follows_other_mark = if symbol == shadda { is_vowel(before) } else { before == shadda }
  has_letter = is_letter(before) | (follows_other_mark & is_letter(near(-4)))
  is_stray_mark = (symbol <= shadda) & (not has_letter)

  // A name starts with a letter, and its spaces come singly and between words.
  is_separator = (symbol >= space) & (not is_letter(symbol))
  is_first = (near(-1) == between_names) | (before == between_names)
  is_extra_space = (symbol == space) & ((near(-1) == space) | (near(1) == between_names))
  is_untidy = (symbol == untidy) | is_stray_mark | (is_separator & is_first) | is_extra_space

  var letter = if symbol >= space { symbol } else { nothing }
  doubled = if is_letter(before) { before } else { near(-4) }
  letter = if symbol == shadda { doubled } else { letter }
  letter = if is_untidy { untidy } else { letter }

  var mark = if is_vowel(after) { after } else { missing }
  mark = if (after == shadda) | (is_vowel(after) & (near(4) == shadda)) { shadda } else { mark }
  mark = if (symbol == shadda) & is_vowel(before) { before } else { mark }
  mark = if is_separator { symbols.no_mark } else { mark }
  (letter, mark)
}
