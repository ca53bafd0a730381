import ../tests/generate { every_text }
import ../tests/plain_trimming as plain

test without_note {
  "Samir (father)"                => "Samir"
  "Samir(father)"                 => "Samir"
  " Samir \u{200f} () \u{61c}\t"  => " Samir"
  "Samir (d. 1950, [sic] – الأب)" => "Samir"
  "(father)"                      => ""
  "Samir "                        => "Samir "
  "Samir (father) Khoury"         => "Samir (father) Khoury"
  "Samir (father)."               => "Samir (father)."
  "Samir (father) (1900)"         => "Samir (father) (1900)"
  "Samir ((father)"               => "Samir ((father)"
  "Samir) (father)"               => "Samir) (father)"
  "Samir )father("                => "Samir )father("
  "Samir [father]"                => "Samir [father]"
}

test "every short text loses what it does in the plain version" {
  pieces = ["", "(", ")", " ", "\u{200f}", "ب"]
  for text in every_text(pieces, 5) {
    expect (text, without_note(text)) == (text, plain.without_note(text)[..])
  }
}

// No space or direction mark comes after U+3000.
test "so does a note with any character before it or after it" {
  for code in 0..0x3100 {
    char = Char.of(u32(code)) else panic("it's a character")
    for text in ["a{char}(b)", "a(b){char}"] {
      expect (text, without_note(text)) == (text, plain.without_note(text)[..])
    }
  }
}

test trim_latin {
  "Samir,"                 => "Samir"
  " - Samir \u{200f}, -\t" => "Samir"
  " Samir, "               => " Samir"
  "Khoury, Jean-Paul"      => "Khoury, Jean-Paul"
  "Samir (1949-)"          => "Samir (1949-)"
  "Samir–"                 => "Samir–"
  "Samir,\u{200b}"         => "Samir,\u{200b}"
  "-"                      => ""
}

fn expect_plain_steps(text: Str) {
  expect (text, trim_latin(text)) == (text, plain.trimmed(text, false)[..])
  expect (text, trimmed_name(text)) == (text, plain.steps(text, true)[3][..])
}

test "every short text loses the commas and hyphens that it does in the plain version" {
  pieces = ["", "()", "،", "-", " ", "ـ", "ب"]
  for text in Set.of(every_text(pieces, 5)) { expect_plain_steps(text) }
}

test "so does one with any character at either end" {
  set_time_limit(120s)
  for code in 0..=0xe1000 {
    char = Char.of(u32(code)) else continue
    if code >= 0x800 and not is_comma_or_hyphen(char) and not is_unseen(char, true) { continue }
    for text in ["{char}a", "a{char}", "{char}-a", "a-{char}", "-{char}a{char}-"] {
      expect_plain_steps(text)
    }
  }
}
