// Finds the titles that may open a name, such as the word for doctor. src/prepared.stet decides
// which of them stay.

import unicode
import ./identity { Identity, Sound, identity_of_text, letter_of, may_be_same }
import ./reading
import ./symbols

// Each is a title once a letter follows. A space before the dot is only an extra one.
const titles: List<Text> = ["الدكتور ", "الدكتورة ", "الشيخ ", "د.", "د ."]

// The first four characters rule out nearly every name. Many open with the article, so this reads
// all four and has no branch to mispredict.
pub inline fn may_have_title(bytes: [u8]) -> Bool {
  if bytes.size < 8 { return true }

  // Each character of the Arabic page is 0xd8 or 0xd9, and then a byte with its last six bits.
  chars = bytes.load_le64(0)
  is_arabic = (chars & (0xfe * in_each_char)) == 0xd8 * in_each_char
  offsets = ((chars & in_each_char) << 6) | ((chars >> 8) & (63 * in_each_char))

  var state: State = 0
  for at in 0..4 { state = steps[0][state][(offsets >> (16 * at)) & 127] }
  (not is_arabic) | (state != ruled_out)
}

const in_each_char: u64 = 0x0001_0001_0001_0001

// A title's marks may even conflict, so they're taken off before the name is read.
pub fn with_unmarked_titles(arabic: Str) -> Text {
  var unmarked = "", rest = arabic
  while first_title(rest) is some((title, after)) {
    unmarked.add(title)
    rest = after
  }

  unmarked + rest
}

// No name with a dot can be read, so a listing can only have the titles that are words.
const words: List<Identity> =
  titles.filter(title => not title.has('.')).map(word => identity_of_text(word))

// Returns how many of a listed name's first words might be titles.
pub fn count_in(name: [Sound]) -> Size {
  var count: Size = 0, rest = name
  while rest.find_where(sound => letter_of(sound) == symbols.space) is some(space)
      and words.any(word => may_be_same(word, rest[..space])) {
    count += 1
    rest = rest[space + 1..]
  }

  count
}

pub inline fn after_title(text: Str) -> Str? { first_title(text)?.1 }

// If a title opens the text, returns it as `titles` has it, and the text from the next letter on.
fn first_title(text: Str) -> (Str, Str)? {
  claim if result is some((_, rest)) { text.ends_with(rest) }

  var state: State = 0
  for (at, char) in unicode.char_indices(text) {
    next = if pages.find(Int(char) & ~127) is some(page) {
      steps[page][state][Int(char) & 127]
    } else {
      step(state, char)
    }

    if next == found { return (openings[state], text[at..]) }
    if next == ruled_out { break }
    state = next
  }

  none
}

// How much of a title has been read, as a position in `openings`, or else how the search ended.
type State = u8 where it < 32

const openings: List<Text> = find_openings()
const found = State(openings.size)
const ruled_out: State = found + 1

// Returns each way that a title can start, from the empty text on.
fn find_openings() -> List<Text> {
  var starts = List<Text>()
  for title in titles {
    for (at, _) in unicode.char_indices(title) { starts.push_unique(title[..at]) }
  }

  starts + titles
}

// The usual characters have their steps worked out beforehand, in pages of 128. These are Arabic,
// ASCII, direction marks and presentation forms.
const pages = [0x600, 0, 0x2000, 0xfe80]

type Steps = [[[State; 128]; 32]; 4]

const steps: Steps = find_steps()

fn find_steps() -> Steps {
  var all: Steps = [[[ruled_out; 128]; 32]; 4]
  for page, first in pages {
    for offset in 0..128 {
      char = Char.of(u32(first + offset)) else panic("it's a character")
      for state in 0..=found { all[page][state][offset] = step(state, char) }
    }
  }

  all
}

// Reads a character as it was typed, which may stand for several or for none.
fn step(before: State, typed: Char) -> State {
  normal = if typed.is_space() { " " } else { reading.normalize("{typed}") }
  var state = before
  for char in normal.chars {
    if state < found { state = step_normalized(state, char) }
  }

  state
}

fn step_normalized(state: State, char: Char) -> State {
  seen = openings[state]
  is_in_word = not (seen.is_empty() or seen.ends_with(" ") or seen.ends_with("."))
  if char == ' ' and not is_in_word { return state }

  var longer = "{seen}{char}"
  if symbols.of_char(char) is some(symbol) {
    if symbols.is_mark(symbol) {
      return if is_in_word { state } else { ruled_out }
    }

    if symbols.is_letter(symbol) and titles.has(seen) { return found }
    longer = "{seen}{symbols.char_of(symbol)}"
  }

  if openings.find(longer) is some(next) { State(next) } else { ruled_out }
}
