// Sets aside the note in brackets that may end an index entry, such as a person's dates.

import unicode

// Returns what comes before the text's note and the spaces and direction marks around it, or the
// whole text if it doesn't end in a note.
pub inline fn without_note(text: Str) -> Str {
  if may_end_in_note(text) { before_note(text) } else { text }
}

// Two bytes rule out nearly every text that ends in a letter or its mark. The others end in a
// bracket, or in the same way as some `is_padding` character.
inline fn may_end_in_note(bytes: [u8]) -> Bool {
  [.., before, last] = bytes else return false
  (last <= ')')
    | ((last >= 0x80) & (before <= 0x9a))
    | (before == 0xc2)
    | ((before == 0xd8) & (last == 0x9c))
}

fn before_note(text: Str) -> Str {
  closed = without_padding(text).strip_suffix(")") else return text
  (before, some(note)) = closed.cut('(') else return text
  if closed.has(')') or note.has('(') { text } else { without_padding(before) }
}

fn without_padding(text: Str) -> Str { unicode.split_suffix_where(text, is_padding).0 }

fn is_padding(char: Char) -> Bool { char.is_space() or is_direction_mark(char) }

fn is_direction_mark(char: Char) -> Bool {
  char is '\u{61c}' | '\u{200e}' | '\u{200f}' | '\u{202a}'..='\u{202e}' | '\u{2066}'..='\u{2069}'
}
