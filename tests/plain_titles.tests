// The plain version of src/titles.stet. It normalizes each start of the text, takes off its marks,
// and looks at the words that are left.

import unicode
import ../src/reading { normalize }
import ./plain_forms { has_comma }

const marks = "\u{64b}\u{64c}\u{64d}\u{64e}\u{64f}\u{650}\u{651}\u{652}\u{670}"
const letters = "ءآأؤإئاٱبةتثجحخدذرزسشصضطظعغفقكلمنهوىيپچژڤگ"

fn is_one_of(chars: Str, char: Char?) -> Bool { char is some(one) and chars.chars.has(one) }

// Takes off the marks that are on a letter.
pub fn unmarked(text: Str) -> Text {
  var kept = List<Char>()
  for char in text.chars {
    if not (is_one_of(marks, char) and is_one_of(letters, copy kept.last())) { kept.push(char) }
  }

  kept.map(char => "{char}").join("").replace("ٱ", "ا")
}

// Returns whether this is a title, and all that has to come between it and a letter.
fn is_title(text: Str) -> Bool {
  words = unmarked(normalize("{text}ب"))
  ["الدكتور ب", "الدكتورة ب", "الشيخ ب"].has(words) or words.replace(" ", "") == "د.ب"
}

pub fn after_title(text: Str) -> Text? {
  for (at, char) in unicode.char_indices(text) {
    if is_one_of(letters, normalize("{char}").chars.first()) and is_title(text[..at]) {
      return text[at..]
    }
  }

  none
}

// Returns the name as it stands, and then what's left after each of its titles.
pub fn endings(arabic: Str) -> List<Text> {
  var found: List<Text> = [arabic]
  while not has_comma(arabic) and after_title(found[found.size - 1]) is some(rest) {
    found.push(rest)
  }

  found
}
