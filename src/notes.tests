import ../tests/plain_notes as plain

test without_note {
  "Samir (father)"                => "Samir"
  "Samir(father)"                 => "Samir"
  " Samir \u{200f} () \u{61c}\t"  => " Samir"
  "Samir (d. 1950, [sic] – الأب)" => "Samir"
  "(father)"                      => ""
  "Samir "                        => "Samir "
  "Samir (father) Khoury"         => "Samir (father) Khoury"
  "Samir (father)."               => "Samir (father)."
  "Samir (father) (1900)"         => "Samir (father) (1900)"
  "Samir ((father)"               => "Samir ((father)"
  "Samir) (father)"               => "Samir) (father)"
  "Samir )father("                => "Samir )father("
  "Samir [father]"                => "Samir [father]"
}

test "every short text loses what it does in the plain version" {
  pieces = ["", "(", ")", " ", "\u{200f}", "ب"]
  var texts: List<Text> = [""]
  for _ in 0..5 {
    texts = texts.flat_map(text => pieces.map(piece => "{text}{piece}"))
  }

  for text in texts {
    expect (text, without_note(text)) == (text, plain.without_note(text)[..])
  }
}

// No space or direction mark comes after U+3000.
test "so does a note with any character before it or after it" {
  for code in 0..0x3100 {
    char = Char.of(u32(code)) else panic("it's a character")
    for text in ["a{char}(b)", "a(b){char}"] {
      expect (text, without_note(text)) == (text, plain.without_note(text)[..])
    }
  }
}
