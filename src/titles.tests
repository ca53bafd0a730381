import ../tests/generate { every_text }
import ../tests/plain_titles as plain

test after_title {
  "الدكتور سمير"    => "سمير"
  "الدُّكْتُورَةُ حنان"   => "حنان"
  "ٱلشَّيْخ الدكتور ب" => "الدكتور ب"
  "الشَُيخ سمير"      => "سمير"
  "د. سمير"         => "سمير"
  "د.سمير"          => "سمير"
  "دُ . سمير"        => "سمير"
  "الشيخ"           => none
  "الشيخ "          => none
  "الشيخة حنان"     => none
  "ألشيخ سمير"      => none
  "الشيخ - سمير"    => none
  "الدكتورسمير"     => none
  "الدكتور. سمير"   => none
  "ال دكتور سمير"   => none
  "د."              => none
  "د سمير"          => none
  "د.. سمير"        => none
  "د. Samir"        => none
  "أ. سمير"         => none
  ""                => none
}

test "how a title was typed makes no difference" {
  title = each(
    " \u{200f} الشيـــخ\u{200e}\u{a0} ـ\t",
    "\u{fe8d}\u{fedf}\u{feb7}\u{fc60}\u{fef4}\u{fea6} ",
    "الش\u{fc57} ",
    "\u{fea9}\u{ff0e}",
  )
  expect after_title("{title}\u{feb3}مير") == "\u{feb3}مير"
}

fn expect_plain(text: Str) {
  expect (text, after_title(text).map(rest => copy rest)) == (text, plain.after_title(text))
  expect may_have_title(text) or after_title(text) is none
  if first_title(text) is some((title, _)) { expect titles.has(title) }
}

test "every short text has the title that it does in the plain version" {
  pieces = ["", "د", ".", " ", "\u{64e}", "ـ", "الشيخ", "الدكتور", "ة"]
  for text in every_text(pieces, 4) { expect_plain("{text}ب") }
}

// These have the spaces, the dots, the invisible characters and every form of an Arabic letter.
const blocks = [(0, 0x100), (0x600, 0x700), (0x2000, 0x2070), (0xfb50, 0xff20), (0x1ee00, 0x1ef00)]

test "so does a title with another character in it or beside it" {
  set_time_limit(120s)
  frame =
    each("_لشيخ ب", "ا_لشيخ ب", "ال_يخ ب", "الش_ ب", "الشيخ_ب", "الشيخ _", "_د.ب", "د_ب", "د._ب")
  for (first, end) in blocks {
    for code in first..end {
      char = Char.of(u32(code)) else panic("it's a character")
      expect_plain(frame.replace("_", "{char}"))
    }
  }
}
