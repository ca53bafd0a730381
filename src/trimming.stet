// Trims off what an index has around a name: the commas and hyphens that are left at either end
// when its page numbers are cut off, and a note in brackets, such as a person's dates.

part trimming_hints

import unicode
import ./reading { is_comma, is_hyphen, is_skipped }

// Returns a name's Arabic without any of those.
pub inline fn trimmed_name(arabic: Str) -> Str {
  if is_surely_trimmed(arabic) { arabic } else { name_within(arabic) }
}

// Returns true for nearly every text that has nothing to trim, and never for one that has.
pub inline fn is_surely_trimmed(text: Str) -> Bool {
  (hints_at_start(text) | hints_at_end(text)) == 0
}

fn name_within(arabic: Str) -> Str {
  trimmed = trim_arabic(arabic)
  unnoted = without_note(trimmed)
  if unnoted.size == trimmed.size { trimmed } else { trim_arabic(unnoted) }
}

// These take the commas and hyphens off both ends, with the spaces and direction marks beside them.
// In Arabic, one is at an end even if something that isn't read, such as a tatweel, lies beyond it.
pub inline fn trim_arabic(text: Str) -> Str { trim(text, is_arabic: true) }
pub inline fn trim_latin(text: Str) -> Str { trim(text, is_arabic: false) }

inline fn trim(text: Str, is_arabic: Bool) -> Str {
  rest = if hints_at_start(text) != 0 { after_commas_and_hyphens(text, is_arabic) } else { text }
  if (hints_at_end(rest) & of_comma_or_hyphen) != 0 {
    before_commas_and_hyphens(rest, is_arabic)
  } else {
    rest
  }
}

fn after_commas_and_hyphens(text: Str, is_arabic: Bool) -> Str {
  claim never panics
  claim terminates

  var rest = text
  loop {
    decreases rest.size

    seen = unicode.split_prefix_where(rest, char => is_unseen(char, is_arabic)).1
    if hints_at_start(seen) == 0 { return rest }
    (removed, after) = unicode.split_prefix_where(seen, is_comma_or_hyphen)
    if removed.is_empty() { return rest }
    rest = unicode.split_prefix_where(after, is_padding).1
  }
}

fn before_commas_and_hyphens(text: Str, is_arabic: Bool) -> Str {
  claim never panics
  claim terminates

  var rest = text
  loop {
    decreases rest.size

    seen = unicode.split_suffix_where(rest, char => is_unseen(char, is_arabic)).0
    if hints_at_end(seen) == 0 { return rest }
    (before, removed) = unicode.split_suffix_where(seen, is_comma_or_hyphen)
    if removed.is_empty() { return rest }
    rest = without_padding(before)
  }
}

// Returns what comes before the text's note and the spaces and direction marks around it, or the
// whole text if it doesn't end in a note.
pub inline fn without_note(text: Str) -> Str {
  claim text.starts_with(result)

  if (hints_at_end(text) & of_note) != 0 { before_note(text) } else { text }
}

fn before_note(text: Str) -> Str {
  claim text.starts_with(result)
  claim never panics
  claim terminates

  closed = without_padding(text).strip_suffix(")") else return text
  (before, some(note)) = closed.cut('(') else return text
  if closed.has(')') or note.has('(') { text } else { without_padding(before) }
}

fn without_padding(text: Str) -> Str { unicode.split_suffix_where(text, is_padding).0 }

inline fn is_comma_or_hyphen(char: Char) -> Bool { is_comma(char) or is_hyphen(char) }

inline fn is_unseen(char: Char, is_arabic: Bool) -> Bool {
  is_padding(char) or (is_arabic and is_skipped(char))
}

fn is_padding(char: Char) -> Bool { char.is_space() or is_direction_mark(char) }

fn is_direction_mark(char: Char) -> Bool {
  char is '\u{61c}' | '\u{200e}' | '\u{200f}' | '\u{202a}'..='\u{202e}' | '\u{2066}'..='\u{2069}'
}
