import unicode
import ./rules

const sample: Str = embed "../demo/house.rules"

// Returns what the lanes make of a name by themselves, with no speller to fall back on.
fn spell_in_lane(arabic: Str, lane: Lane) -> Text? {
  compiled = machines.compile(rules.parse(sample))
  var block = Block.new(), results = Builder(1)
  block.load(lane + 1, other => if other == lane { arabic } else { "" })
  block.run(compiled)
  if not block.spell_into(edit results, 0, lane, compiled) { return none }
  copy try results.finish().outcome(0).spelling()
}

test "the lanes spell ordinary names without help" {
  lane = each(0, 31, 32, 63)
  expect spell_in_lane("عَبْد الرَّحْمَٰن بْن عَلِيّ", lane) == "ʿAbd al-Raḥmān ibn ʿAlī"
  expect spell_in_lane("\u{200f}الشَّيْخ، حَنَان", lane) == "al-Shaykh, Ḥanān"
}

test "the lanes pass on a name that they can't be sure of" {
  expect spell_in_lane(each("حسَن", "", "Hasan"), 0) is none
}

test "a lane holds 96 letters" {
  expect spell_in_lane("بَ".repeat(96), 0) == "B" + "ab".repeat(95)
  expect spell_in_lane("بَ".repeat(97), 0) is none
}

const odd_characters =
  "ببلاا\u{64e}\u{64e}\u{650}\u{651}\u{651}\u{670}  -,،\u{640}\u{654}\u{200f}ٱڤیx\t"

test "a lane reads any text as the decoder does" (picks: List<u8>) {
  choices = odd_characters.char_list()
  var text = ""
  for pick in picks { text.push_char(choices[pick % u8(choices.size)]) }

  // Every ending is tried, since most long strings have something wrong with them.
  for (start, _) in unicode.char_indices(text.last_bytes(24)) {
    arabic = text.last_bytes(24)[start..]
    var block = Block.new()
    block.load(7, lane => if lane == 5 { arabic } else { text })
    expected = reading.decode(arabic) catch _ { [] }
    expect block.sizes[5] == expected.size
    for row in 0..grid_size {
      expect block.grid[row][5] == symbols.symbol_at(expected, row - margin)
    }
  }
}
