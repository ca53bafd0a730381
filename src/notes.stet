// Sets aside the note in brackets that may end an index entry, such as a person's dates.

import unicode

// Returns what comes before the text's note and the spaces and direction marks around it, or the
// whole text if it doesn't end in a note.
pub inline fn without_note(text: Str) -> Str {
  claim text.starts_with(result)

  if may_end_in_note(text) { before_note(text) } else { text }
}

// The last two bytes rule out nearly every text. Looking them up is faster than comparing them.
inline fn may_end_in_note(bytes: [u8]) -> Bool {
  [.., before, last] = bytes else return false
  endings[before][last]
}

const endings: [[Bool; 256]; 256] = find_endings()

// Marks each pair of bytes that may end a closing bracket or padding, which stops at U+3000.
fn find_endings() -> [[Bool; 256]; 256] {
  var found = [[false; 256]; 256]
  for code in 0..=0x3000 {
    char = Char.of(u32(code)) else panic("it's a character")
    if char != ')' and not is_padding(char) { continue }

    text = "{char}"
    if text.bytes is [.., before, last] {
      found[before][last] = true
    } else {
      for edit row in found { row[code] = true }
    }
  }

  found
}

fn before_note(text: Str) -> Str {
  claim text.starts_with(result)
  claim never panics
  claim terminates

  closed = without_padding(text).strip_suffix(")") else return text
  (before, some(note)) = closed.cut('(') else return text
  if closed.has(')') or note.has('(') { text } else { without_padding(before) }
}

fn without_padding(text: Str) -> Str { unicode.split_suffix_where(text, is_padding).0 }

fn is_padding(char: Char) -> Bool { char.is_space() or is_direction_mark(char) }

fn is_direction_mark(char: Char) -> Bool {
  char is '\u{61c}' | '\u{200e}' | '\u{200f}' | '\u{202a}'..='\u{202e}' | '\u{2066}'..='\u{2069}'
}
