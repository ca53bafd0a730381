// The plain version of src/trimming.stet, which looks at every character.

import unicode

// Each pair of numbers is the first and the last of some characters.
const direction_marks: List<Int> =
  unicode.property_ranges("Bidi_Control") else panic("Unicode has that property")

fn is_space_or_direction_mark(char: Char) -> Bool {
  char.is_space() or any pair in 0..direction_marks.size / 2 {
    direction_marks[2 * pair] <= Int(char) <= direction_marks[2 * pair + 1]
  }
}

pub fn without_note(text: Str) -> Text {
  var chars = text.char_list()
  open = chars.find('(') else return text
  close = chars.find(')') else return text
  ends_in_note = chars.count(char => char is '(' | ')') == 2
    and open < close
    and chars[close + 1..].all(is_space_or_direction_mark)
  if not ends_in_note { return text }

  chars.truncate(open)
  while chars.last() is some(last) and is_space_or_direction_mark(last) { _ = chars.pop() }
  chars.map(char => "{char}").join("")
}

fn is_comma_or_hyphen(char: Char) -> Bool { unicode.nfkc("{char}") is "," | "،" | "-" | "\u{2010}" }

// Finds the innermost comma or hyphen that has nothing to see between it and the end.
fn without_last_commas_and_hyphens(chars: [Char], is_arabic: Bool) -> List<Char> {
  var end = chars.size
  for at in reverse 0..chars.size {
    char = chars[at]
    is_padding = is_space_or_direction_mark(char)
    is_unread = is_arabic and (char == 'ـ' or unicode.is_default_ignorable(char))
    if not (is_comma_or_hyphen(char) or is_padding or is_unread) { break }
    if is_comma_or_hyphen(char) or (is_padding and end == at + 1 and end < chars.size) { end = at }
  }

  chars[..end]
}

pub fn trimmed(text: Str, is_arabic: Bool) -> Text {
  rest = without_last_commas_and_hyphens(text.char_list().reversed(), is_arabic).reversed()
  without_last_commas_and_hyphens(rest, is_arabic).map(char => "{char}").join("")
}

// Returns the text as it stands, and after each step that may take something off it.
pub fn steps(text: Str, is_arabic: Bool) -> List<Text> {
  first = trimmed(text, is_arabic)
  [text, first, without_note(first), trimmed(without_note(first), is_arabic)]
}
