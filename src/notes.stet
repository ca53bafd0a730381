// Sets aside what an index has around a name: a note in brackets, such as a person's dates, and the
// commas and hyphens that are left at either end when its page numbers are cut off.

import unicode
import ./reading { is_comma, is_hyphen, is_skipped }

// Returns a name's Arabic without any of those.
pub inline fn bare_name(arabic: Str) -> Str {
  if is_surely_bare(arabic) { arabic } else { name_within(arabic) }
}

fn name_within(arabic: Str) -> Str {
  trimmed = trim_arabic(arabic)
  unnoted = without_note(trimmed)
  if unnoted.size == trimmed.size { trimmed } else { trim_arabic(unnoted) }
}

// Returns what comes before the text's note and the spaces and direction marks around it, or the
// whole text if it doesn't end in a note.
pub inline fn without_note(text: Str) -> Str {
  claim text.starts_with(result)

  if (hints_at_end(text) & of_note) != 0 { before_note(text) } else { text }
}

// These take the commas and hyphens off both ends, with the spaces and direction marks beside them.
// In Arabic, one is at an end even if something that isn't read, such as a tatweel, lies beyond it.
pub inline fn trim_arabic(text: Str) -> Str { trim(text, is_arabic: true) }
pub inline fn trim_latin(text: Str) -> Str { trim(text, is_arabic: false) }

inline fn trim(text: Str, is_arabic: Bool) -> Str {
  rest = if hints_at_start(text) != 0 { after_signs(text, is_arabic) } else { text }
  if (hints_at_end(rest) & of_signs) != 0 { before_signs(rest, is_arabic) } else { rest }
}

// Two bytes at each end rule out nearly every text. Looking them up is faster than comparing them.
pub inline fn is_surely_bare(text: Str) -> Bool { (hints_at_start(text) | hints_at_end(text)) == 0 }

// Each bit is something that a text may have at one end.
const of_note: u8 = 1
const of_signs: u8 = 2

inline fn hints_at_start(bytes: [u8]) -> u8 {
  [first, second, ..] = bytes else return of_signs
  hints.at_start[first][second]
}

inline fn hints_at_end(bytes: [u8]) -> u8 {
  [.., before, last] = bytes else return of_signs
  hints.at_end[before][last]
}

data Hints { at_start: [[u8; 256]; 256], at_end: [[u8; 256]; 256] }

const hints: Hints = find_hints()

// The other blocks have no space, comma, hyphen or invisible character.
const blocks = [(0, 0x3200), (0xfe00, 0x10000), (0x1bc00, 0x1d200), (0xe0000, 0xe1000)]

fn find_hints() -> Hints {
  var found = Hints { at_start: [[0; 256]; 256], at_end: [[0; 256]; 256] }
  for (first, end) in blocks {
    for code in first..end {
      char = Char.of(u32(code)) else panic("it's a character")
      signs = if is_sign(char) or is_unseen(char, is_arabic: true) { of_signs } else { 0 }
      note = if char == ')' or is_padding(char) { of_note } else { 0 }
      text = "{char}"
      if text.size == 1 {
        found.at_start[code] = [signs; 256]
        for edit row in found.at_end { row[code] = signs | note }
      } else {
        found.at_start[text[0]][text[1]] |= signs
        found.at_end[text[text.size - 2]][text[text.size - 1]] |= signs | note
      }
    }
  }

  found
}

fn after_signs(text: Str, is_arabic: Bool) -> Str {
  claim never panics
  claim terminates

  var rest = text
  loop {
    decreases rest.size

    seen = unicode.split_prefix_where(rest, char => is_unseen(char, is_arabic)).1
    if hints_at_start(seen) == 0 { return rest }
    (signs, after) = unicode.split_prefix_where(seen, is_sign)
    if signs.is_empty() { return rest }
    rest = unicode.split_prefix_where(after, is_padding).1
  }
}

fn before_signs(text: Str, is_arabic: Bool) -> Str {
  claim never panics
  claim terminates

  var rest = text
  loop {
    decreases rest.size

    seen = unicode.split_suffix_where(rest, char => is_unseen(char, is_arabic)).0
    if hints_at_end(seen) == 0 { return rest }
    (before, signs) = unicode.split_suffix_where(seen, is_sign)
    if signs.is_empty() { return rest }
    rest = without_padding(before)
  }
}

inline fn is_sign(char: Char) -> Bool { is_comma(char) or is_hyphen(char) }

inline fn is_unseen(char: Char, is_arabic: Bool) -> Bool {
  is_padding(char) or (is_arabic and is_skipped(char))
}

fn before_note(text: Str) -> Str {
  claim text.starts_with(result)
  claim never panics
  claim terminates

  closed = without_padding(text).strip_suffix(")") else return text
  (before, some(note)) = closed.cut('(') else return text
  if closed.has(')') or note.has('(') { text } else { without_padding(before) }
}

fn without_padding(text: Str) -> Str { unicode.split_suffix_where(text, is_padding).0 }

fn is_padding(char: Char) -> Bool { char.is_space() or is_direction_mark(char) }

fn is_direction_mark(char: Char) -> Bool {
  char is '\u{61c}' | '\u{200e}' | '\u{200f}' | '\u{202a}'..='\u{202e}' | '\u{2066}'..='\u{2069}'
}
