import ./rules

const sample: Str = embed "../demo/house.rules"

// Returns what the lanes make of a name by themselves, with no speller to fall back on.
fn spell_in_lane(arabic: Str, lane: Lane) -> Text? {
  compiled = machines.compile(rules.parse(sample))
  var block = Block.new(), results = Builder(1)
  decoded = decoder.decode(lane + 1, other => if other == lane { arabic } else { "" })
  block.load(decoded, decoded.names)
  block.run(compiled)
  if not block.spell_into(edit results, 0, lane, compiled) { return none }
  copy try results.finish().outcome(0).spelling()
}

test "the lanes spell ordinary names without help" {
  lane = each(0, 31, 32, 63)
  expect spell_in_lane("عَبْد الرَّحْمَٰن بْن عَلِيّ", lane) == "ʿAbd al-Raḥmān ibn ʿAlī"
  expect spell_in_lane("\u{200f}الشَّيْخ، حَنَان", lane) == "al-Shaykh, Ḥanān"
}

test "the lanes pass on a name that they can't be sure of" {
  expect spell_in_lane(each("حسَن", "", "Hasan"), 0) is none
}

test "a lane holds 96 letters" {
  expect spell_in_lane("بَ".repeat(96), 0) == "B" + "ab".repeat(95)
  expect spell_in_lane("بَ".repeat(97), 0) is none
}
