import ../tests/helpers { sample }

// Returns what the lanes make of a name by themselves, with no speller to fall back on.
fn spell_in_lane(arabic: Str, lane: Int, style: Str = sample) -> Text? {
  parsed = rules.parse(style)
  pages = machines.compile(parsed).pages
  decoded = decoder.decode(lane + 1, other => if other == lane { arabic } else { "ب" })
  var block = Block.new(), part = Part(lane + 1)
  draft = Draft(edit block, decoded, pages)
  if not draft.names[lane].is_sure { return none }
  draft.write([lane], pages, edit part, proof_only(decoded), proof_only(parsed))
  copy try part.outcome(lane).spelling()
}

test "the lanes spell ordinary names without help" {
  lane = each(0, 31, 32, 63)
  expect spell_in_lane("عَبْد الرَّحْمَٰن بْن عَلِيّ", lane) == "ʿAbd al-Raḥmān ibn ʿAlī"
  expect spell_in_lane("\u{200f}الشَّيْخ، حَنَان", lane) == "al-Shaykh, Ḥanān"
}

test "the lanes pass on a name that they can't be sure of" {
  expect spell_in_lane(each("حسَن", "", "Hasan"), 0) is none
}

test "a lane holds 96 letters" {
  expect spell_in_lane("بَ".repeat(96), 0) == "B" + "ab".repeat(95)
  expect spell_in_lane("بَ".repeat(97), 0) is none
}

test "the lanes spell by a style of several pages, wherever they divide it" {
  style = "unused: [ve] ve -> \"x\"\n".repeat(each(55, 56, 57, 58, 100, 123, 300)) + sample
  expect spell_in_lane("عَبْد الرَّحْمَٰن بْن عَلِيّ", 0, style) == "ʿAbd al-Raḥmān ibn ʿAlī"
}

test "a capital may be shorter than its small letter" {
  expect spell_in_lane("بْبْ بْ", 0, `dotless: [ba] -> "ı"`) == "Iı I"
}

// Returns the flag that the lanes give a name by themselves.
fn flag_in_lane(arabic: Str, style: Str = sample) -> Text? {
  parsed = rules.parse(style)
  compiled = machines.compile(parsed)
  decoded = decoder.decode(1, _ => arabic)
  var block = Block.new(), part = Part(1)
  Draft(edit block, decoded, compiled.pages)
    .flag(edit block, decoded, compiled, edit part, proof_only(parsed))
  if part.is_pending(0) { return none }
  :flagged(flag) = part.outcome(0) else panic("it has no other outcome")
  "{flag}"
}

test "the lanes flag ordinary names without help" {
  style = "unused: [ve] ve -> \"x\"\n".repeat(each(0, 100)) + sample
  expect flag_in_lane("عَمّ بَكر", style) == "needs a vowel mark on letter 4 (ك)"
  expect flag_in_lane("خالد", style) == "needs a vowel mark on letters 1 (خ), 3 (ل)"
  expect flag_in_lane("ب".repeat(96), style) is some(flag) and flag.ends_with("94 (ب), 95 (ب)")
}

test "the lanes don't flag a name whose vowels may not matter" {
  expect flag_in_lane("بب", "b: [ba] -> \"b\"\nv: [(fatha kasra damma)] -> \"\"") is none
}
