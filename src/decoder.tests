import unicode
import ../tests/generate { every_text }

fn symbols_of(decoded: Decoded, name: Extent, marks: [u8]) -> List<u8> {
  var found = List<u8>()
  for at in name.start..name.start + name.size { found.extend([decoded.letters[at], marks[at]]) }
  found
}

// This is `Decoded.has_names`, which the proofs suppose.
fn takes_turns(name: [u8]) -> Bool {
  every at, symbol in name {
    if at % 2 == 0 { space <= symbol < 64 } else { symbol <= no_mark }
  }
}

fn expect_decoded(texts: [Str]) {
  decoded = decode(texts.size, at => texts[at])
  for at, text in texts {
    name = decoded.names[at]
    written = reading.decode(text) catch _ { [] }
    expect symbols_of(decoded, name, decoded.written) == written
    expect symbols_of(decoded, name, decoded.marks) == reading.with_conventions(written)
    expect takes_turns(symbols_of(decoded, name, decoded.marks))
    expect decoded.letters[name.start - 1] == end and decoded.letters[name.start + name.size] == end
  }
}

const odd_characters =
  "ببلااآوي\u{64e}\u{64e}\u{650}\u{651}\u{651}\u{670}  -,،\u{640}\u{654}\u{200f}ٱڤیx\t"

test "any text is read as reading.stet reads it" (picks: List<u8>) {
  choices = odd_characters.char_list()
  var text = ""
  for pick in picks { text.push_char(choices[pick % u8(choices.size)]) }

  // Every ending is tried, since most long strings have something wrong with them.
  ending = text.last_bytes(24)
  expect_decoded(unicode.char_indices(ending).map(((start, _)) => ending[start..]) + [text[..]])
}

test "so is every short text of one character of each kind, beside any other" {
  set_time_limit(120s)
  texts = every_text(
    ["ب", "ل", "آ", "\u{64e}", "\u{670}", "\u{651}", " ", "-", "،", "\u{640}"],
    each(1..=5),
  )
  expect_decoded(texts.map(text => text[..]))
}

test "so is every short run of the letters and marks that the conventions look at" {
  set_time_limit(120s)
  texts = every_text(["ا", "ل", "و", "ي", "\u{64f}", "\u{650}", "\u{652}", "\u{651}"], 5)
  expect_decoded(texts.map(text => text[..]))
}

test "so is every way of marking لا, wherever it stands in a word" {
  marks = ["", "\u{64e}", "\u{652}", "\u{651}"].flat_map(
    a => ["", "\u{64e}", "\u{651}"].map(b => "{a}{b}")
  )
  before = each("", "ب", "بَ", "ا", "اَ", "اّ", "ب ا", "ب-اَ", "با", "بَا", "بَّاَ", "ال")
  texts = marks.flat_map(early => marks.map(late => "{before}ل{early}ا{late}"))
  expect_decoded(texts.map(text => text[..]))
}

test "so is every character, and a name of any size at any place in a batch" {
  chars = List.filled_by(0x800, code => "ب{Char.of(u32(code)) else panic("it's a character")}")
  expect_decoded(chars.map(text => text[..]))

  names = List.filled_by(200, at => "الرَّبَّ ".repeat(at % 13) + "ب".repeat(at % 7))
  expect_decoded(names.map(text => text.trim()))
}
