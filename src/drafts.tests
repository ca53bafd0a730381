import ./rules

const sample: Str = embed "../demo/house.rules"

// Returns what the lanes make of a name by themselves, with no speller to fall back on.
fn spell_in_lane(arabic: Str, lane: Int, style: Str = sample) -> Text? {
  pages = machines.compile(rules.parse(style))
  decoded = decoder.decode(lane + 1, other => if other == lane { arabic } else { "ب" })
  var block = Block.new(), part = Part(lane + 1)
  draft = Draft(edit block, decoded, pages)
  if not draft.names[lane].is_sure { return none }
  draft.write([lane], pages, edit part)
  copy try part.outcome(lane).spelling()
}

test "the lanes spell ordinary names without help" {
  lane = each(0, 31, 32, 63)
  expect spell_in_lane("عَبْد الرَّحْمَٰن بْن عَلِيّ", lane) == "ʿAbd al-Raḥmān ibn ʿAlī"
  expect spell_in_lane("\u{200f}الشَّيْخ، حَنَان", lane) == "al-Shaykh, Ḥanān"
}

test "the lanes pass on a name that they can't be sure of" {
  expect spell_in_lane(each("حسَن", "", "Hasan"), 0) is none
}

test "a lane holds 96 letters" {
  expect spell_in_lane("بَ".repeat(96), 0) == "B" + "ab".repeat(95)
  expect spell_in_lane("بَ".repeat(97), 0) is none
}

test "the lanes spell by a style of several pages, wherever they divide it" {
  style = "unused: [ve] ve -> \"x\"\n".repeat(each(55, 56, 57, 58, 100, 123, 300)) + sample
  expect spell_in_lane("عَبْد الرَّحْمَٰن بْن عَلِيّ", 0, style) == "ʿAbd al-Raḥmān ibn ʿAlī"
}

test "a capital may be shorter than its small letter" {
  expect spell_in_lane("بْبْ بْ", 0, `dotless: [ba] -> "ı"`) == "Iı I"
}
