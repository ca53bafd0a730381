// The plain version of src/notes.stet, which looks at every character.

import unicode

// Each pair of numbers is the first and the last of some characters.
const direction_marks: List<Int> =
  unicode.property_ranges("Bidi_Control") else panic("Unicode has that property")

fn is_space_or_direction_mark(char: Char) -> Bool {
  char.is_space() or any pair in 0..direction_marks.size / 2 {
    direction_marks[2 * pair] <= Int(char) <= direction_marks[2 * pair + 1]
  }
}

pub fn without_note(text: Str) -> Text {
  var chars = text.char_list()
  open = chars.find('(') else return text
  close = chars.find(')') else return text
  ends_in_note = chars.count(char => char is '(' | ')') == 2
    and open < close
    and chars[close + 1..].all(is_space_or_direction_mark)
  if not ends_in_note { return text }

  chars.truncate(open)
  while chars.last() is some(last) and is_space_or_direction_mark(last) { _ = chars.pop() }
  chars.map(char => "{char}").join("")
}
