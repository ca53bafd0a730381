const ways: List<Text> = [
  "",
  " ",
  "ā",
  "a\u{304}",
  "Ḥ’",
  "H\u{323}’",
  "\u{2000}",
  "\u{2002}",
  "Å",
  "\u{212b}",
  "й",
  "и\u{306}",
]

fn expect_numbered(texts: [Text]) {
  wordings = number(texts.size, proof_only(texts.map(text => text[..])), at => texts[at])
  normal = texts.map(text => unicode.nfc(text))
  distinct = Set.of(normal).keys()
  expect wordings.numbers.map(each => distinct[each]) == normal
  expect wordings.firsts.map(at => normal[at]) == distinct
  expect wordings.is_blank == distinct.map(text => text.is_blank())
}

test "texts share a number exactly when they're the same once normalized" (picks: List<u8>) {
  expect_numbered(picks.map(pick => ways[pick % u8(ways.size)]))
}

test "that holds when only a later chunk needs normalizing" {
  expect_numbered(List.filled_by(2 * chunk_size, at => "ā{at}") + ["a\u{304}7"])
}

test "the characters that count as plain are ones that normalizing never touches" {
  set_time_limit(120s)
  codes = List.filled_by(0x3000, at => at) + List.filled_by(0x1100, at => at * 0x100 + 0x80)
  plain = Set.of(codes.filter_map(code => Char.of(u32(code))))
    .filter(char => are_plainly_normal(["{char}"]))
  expect plain.size == 0x300 + 0x100 + 0x3e

  // A mark would be moved before U+0345, or keep a grave accent from joining its letter.
  for char in plain {
    expect unicode.nfc("{char}") == "{char}"
    expect unicode.nfc("\u{345}{char}") == "\u{345}{char}"
    expect unicode.nfc("a{char}\u{300}") == "a" + unicode.nfc("{char}\u{300}")
    expect plain.all(other => unicode.compose_chars(other, char) is none)
  }
}
