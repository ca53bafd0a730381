// Decodes the UTF-8 of many names at once, 64 bytes at a time.
//
// The vector code handles tidy names: those that need no normalizing or respacing, and have each
// mark on its own letter, with at most one vowel. Nearly all are. It marks any other as `untidy`,
// for reading.stet to decode or refuse.

import masks
import ./hashing { arabic_span }
import ./model
import ./packing
import ./reading { is_part_of_letter, may_be_typed_late }
import ./rows { Row }
import ./symbols { alif, end, is_letter, lam, missing, no_mark, shadda, space }

// These stand where a symbol would. They count as marks, but not as vowels.
const nothing: u8 = 11
const untidy: u8 = 12

// This follows each name's text. UTF-8 never has it.
const end_byte: u8 = 0xff

// How far any code looks back from a byte, a symbol or a letter.
const lead_in = 4

// How far any code reads past the last name.
pub const run_out = 128

// The names are decoded in groups, so that the bytes are still in the cache for each pass.
const group_size = 64

// A name's letters and separators. The size is 0 if the name is unreadable.
pub data Extent { start: Size, size: Size }

// The first three lists have an item for each letter or separator, and an `end` between names.
pub data Decoded {
  letters: List<u8>,
  // The marks as they were written, and with those that convention supplies.
  written: List<u8>,
  marks: List<u8>,
  names: List<Extent>,
}

// A name's letters and marks, taking turns.
pub spec fn Decoded.symbols_of(self, name: Extent) -> [u8] {
  opaque

  claim result.size == 2 * name.size
  claim every at in 0..result.size { result[at] == @symbol(name, at) }

  range_list(0, 2 * name.size).map(at => @symbol(name, at))
}

pub spec fn Decoded.name(self, at: Int) -> [u8] {
  if @names.get(at) is some(name) { @symbols_of(name) } else { [] }
}

// Letters and marks take turns in every name. That's only tested.
pub spec fn Decoded.has_names(self) -> Bool {
  every at in 0..@names.size { model.is_name(@name(at)) }
}

pub spec fn Decoded.symbol(self, name: Extent, at: Int) -> u8 {
  if at % 2 == 0 {
    @letters.get(name.start + at / 2) else 0
  } else {
    @marks.get(name.start + at / 2) else 0
  }
}

pub inline fn decode(count: Size, arabic: fn(Int) -> Str) -> Decoded {
  var decoder = Decoder {}, byte_count = 0
  for at in 0..count { byte_count += arabic(at).size + 1 }

  // A letter takes two bytes, and most are followed by a mark of two more.
  decoder.letters.reserve(byte_count / 2 + 2 * run_out)
  decoder.written.reserve(byte_count / 2 + 2 * run_out)
  for first in 0..count by group_size {
    var size: Size = lead_in
    for at in first..min(first + group_size, count) {
      hashing.prefetch(arabic(min(at + hashing.lookahead, count - 1)))
      size = append_text(edit decoder.bytes, size, arabic(at))
    }

    decoder.run(size)
  }

  var names = decoder.find_names(count)
  if decoder.letters.has(untidy) {
    for at, edit name in names { decoder.tidy(edit name, arabic(at)) }
  }

  decoder.finish(names)
}

type Decoder {
  bytes: List<u8> = List.filled(lead_in, end_byte),
  symbols: List<u8> = List.filled(lead_in, end),
  // These are still to be packed.
  loose_letters: List<u8> = [],
  loose_marks: List<u8> = [],
  letters: List<u8> = List.filled(lead_in, end),
  written: List<u8> = List.filled(lead_in, no_mark),
}

// Returns where the next text goes.
inline fn append_text(edit bytes: List<u8>, start: Size, text: [u8]) -> Size {
  if bytes.size < start + text.size + 1 { bytes.grow_to(2 * (start + text.size + 1), end_byte) }

  hashing.copy_short<arabic_span>(text, edit bytes[start..start + text.size])
  bytes[start + text.size] = end_byte
  start + text.size + 1
}

// Adds the letters and marks of the first `byte_count` bytes.
fn Decoder.run(edit self, byte_count: Size) {
  @bytes.grow_to(byte_count + run_out, end_byte)
  @loose_letters.grow_to(byte_count + run_out, nothing)
  find_symbols(@bytes, byte_count, edit @loose_letters)

  @symbols.grow_to(byte_count + run_out, end)
  symbol_end =
    packing.append_except(@loose_letters, byte_count - lead_in, nothing, edit @symbols, lead_in)
  @loose_marks.grow_to(symbol_end + run_out, nothing)
  pair_symbols(@symbols, symbol_end, edit @loose_letters, edit @loose_marks)

  pack(@loose_letters, symbol_end - lead_in, edit @letters)
  pack(@loose_marks, symbol_end - lead_in, edit @written)
}

fn pack(loose: [u8], size: Size, edit packed: List<u8>) {
  start = packed.size
  packed.grow_by(size + 64, nothing)
  new_size = packing.append_except(loose, size, nothing, edit packed, start)
  packed.truncate(new_size)
}

// Returns the symbols of the characters from this one on.
fn page<n>(first: u32) -> [u8; n] {
  var found = [untidy; n]
  for offset in 0..n {
    char = Char.of(first + u32(offset)) else panic("it's a character")
    if symbols.of_char(char) is some(symbol) { found[offset] = symbol }
  }

  found
}

// These are for the characters whose UTF-8 starts with 0xd8 or 0xd9, and with 0xda.
const arabic_page = page<128>(0x600)
const persian_page = page<64>(0x680)

// Writes each character's symbol at its last byte, and `nothing` at the others.
simd fn find_symbols(bytes: [u8], byte_count: Size, edit found: [u8]) {
  for at in lead_in..byte_count by 64 {
    window = bytes[at - 1..at + 64]
    var row: Row = [0; 64]
    for k in 0..64 {
      (lead, byte) = (window[k], window[k + 1])
      var symbol = untidy
      symbol = if byte == ' ' { space } else { symbol }
      symbol = if byte == '-' { symbols.hyphen } else { symbol }
      symbol = if byte == ',' { symbols.comma } else { symbol }
      symbol = if byte == end_byte { end } else { symbol }
      symbol = if byte -% 0xd8 <= 2 { nothing } else { symbol }
      arabic = arabic_page[if lead == 0xd8 { byte & 63 } else { (byte & 63) | 64 }]
      persian = persian_page[byte & 63]
      symbol = if (lead | 1) == 0xd9 { arabic } else { symbol }
      row[k] = if lead == 0xda { persian } else { symbol }
    }

    found[at - lead_in..at - lead_in + 64].copy_from(row)
  }
}

// Writes a letter or separator and its mark for each symbol, or `nothing` for both.
simd fn pair_symbols(found: [u8], symbol_end: Size, edit letters: [u8], edit marks: [u8]) {
  for at in lead_in..symbol_end by 64 {
    window = found[at - 4..at + 66]
    var letter_row: Row = [0; 64], mark_row: Row = [0; 64]
    for k in 0..64 {
      (letter, mark) = pair_at(offset => window[4 + k + offset])
      letter_row[k] = letter
      mark_row[k] = if letter == nothing { nothing } else { mark }
    }

    // An alif seldom has a mark, so most rows skip this.
    if masks.bitmask_x64(k => (window[4 + k] == alif) & (window[5 + k] <= shadda)) != 0 {
      for k in 0..64 {
        is_untidy = may_have_mark_of_lam(offset => window[4 + k + offset])
        letter_row[k] = if is_untidy { untidy } else { letter_row[k] }
      }
    }

    letters[at - lead_in..at - lead_in + 64].copy_from(letter_row)
    marks[at - lead_in..at - lead_in + 64].copy_from(mark_row)
  }
}

inline fn is_vowel(symbol: u8) -> Bool { symbol < shadda }

// A shadda stands for the second of its two letters, and a vowel for the letter `nothing`.
inline fn pair_at(near: fn(Int) -> u8) -> (u8, u8) {
  (symbol, before, after) = (near(0), near(-1), near(1))

  // A letter has at most a vowel and a shadda, in either order.
  follows_other_mark = if symbol == shadda { is_vowel(before) } else { before == shadda }
  has_letter = is_letter(before) | (follows_other_mark & is_letter(near(-2)))
  is_stray_mark = (symbol <= shadda) & (not has_letter)

  // A name starts with a letter, and its spaces are just those that reading.stet would give it.
  is_edge = (symbol >= end) & (not is_letter(symbol))
  starts_badly = is_edge & (symbol != end) & (before == end)
  is_extra_space = (symbol == space) & ((before == symbols.hyphen) | (not is_letter(after)))
  lacks_space = (symbol == symbols.comma) & is_letter(after)
  is_untidy = (symbol == untidy) | is_stray_mark | starts_badly | is_extra_space | lacks_space

  var letter = if symbol >= end { symbol } else { nothing }
  doubled = if is_letter(before) { before } else { near(-2) }
  letter = if symbol == shadda { doubled } else { letter }
  letter = if is_untidy { untidy } else { letter }

  var mark = if is_vowel(after) { after } else { missing }
  mark = if (after == shadda) | (is_vowel(after) & (near(2) == shadda)) { shadda } else { mark }
  mark = if (symbol == shadda) & is_vowel(before) { before } else { mark }
  mark = if is_part_of_letter(mark, letter) { missing } else { mark }
  mark = if is_edge { no_mark } else { mark }
  (letter, mark)
}

// Returns whether this is the alif of لا, with a mark that reading.stet may move to the lam.
inline fn may_have_mark_of_lam(near: fn(Int) -> u8) -> Bool {
  has_mark = may_be_typed_late(near(1)) | (is_vowel(near(1)) & (near(2) == shadda))
  follows_lam = (near(-1) == lam)
    | (may_be_typed_late(near(-1))
      & ((near(-2) == lam) | (may_be_typed_late(near(-2)) & (near(-3) == lam))))

  // Nothing moves to the article's lam, so those names needn't be slowed down.
  (opening, outside) = if is_vowel(near(-2)) { (near(-3), near(-4)) } else { (near(-2), near(-3)) }
  follows_article =
    (near(-1) == lam) & (opening == alif) & (outside >= end) & (not is_letter(outside))

  (near(0) == alif) & has_mark & follows_lam & (not follows_article)
}

// A row seldom has more ends than this, so this many are written whether they're there or not.
const ends_at_once = 5

simd fn Decoder.find_names(edit self, count: Size) -> List<Extent> {
  size = @letters.size
  @letters.grow_by(64, nothing)
  var ends = List.filled(count + 1 + ends_at_once, lead_in - 1), found = 1
  for at in lead_in..size by 64 {
    row = @letters[at..at + 64]
    var bits = masks.bitmask_x64(k => row[k] == end)
    while bits != 0 {
      edit next = ends[found..found + ends_at_once]
      found += min(bits.count_ones(), ends_at_once)
      for k in 0..ends_at_once {
        next[k] = at + masks.first_set_bit(bits)
        bits = masks.clear_first_set_bit(bits)
      }
    }
  }

  @letters.truncate(size)
  List.filled_by(count, at => Extent { start: ends[at] + 1, size: ends[at + 1] - ends[at] - 1 })
}

// If a name is untidy, decodes it again after the others.
fn Decoder.tidy(edit self, edit name: Extent, arabic: Str) {
  if not @letters[name.start..name.start + name.size].has(untidy) { return }

  decoded = reading.decode(arabic) catch _ { [] }
  name = Extent { start: @letters.size, size: decoded.size / 2 }
  for at in 0..decoded.size by 2 {
    @letters.push(decoded[at])
    @written.push(decoded[at + 1])
  }

  @letters.push(end)
  @written.push(no_mark)
}

simd fn Decoder.finish(take self, take names: List<Extent>) -> Decoded {
  var letters = take @letters, written = take @written
  size = letters.size
  letters.grow_by(run_out, end)
  written.grow_by(run_out, no_mark)

  var marks = List<u8>.filled(lead_in, no_mark)
  marks.reserve_exact(size + run_out)
  for at in lead_in..size by 64 {
    (near_letters, near_marks) = (letters[at - 3..at + 66], written[at - 3..at + 66])
    var row: Row = [0; 64]
    for k in 0..64 {
      row[k] = reading.conventional_mark(offset => {
        place = k + (offset + 6) / 2
        if offset % 2 == 0 { near_letters[place] } else { near_marks[place] }
      })
    }

    marks.extend(row)
  }

  marks.grow_to(letters.size, no_mark)
  Decoded { letters, written, marks, names }
}
