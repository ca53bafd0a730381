const style = """
  # This style trusts that the vowel before an alif is a fatha.
  class short = fatha kasra damma
  long-a: [(short sukun) alif sukun] -> "ā"
  ending: [mark] edge -> ""
  n: [ن] -> "n"
  """

fn describe(arabic: Str) -> Text {
  match House(style).spell([Name { arabic }]).outcome(0) {
    :by_rules(text, _) | :preferred(text) => text
    :flagged(flag) => "{flag}"
  }
}

test describe {
  "نان" => "Nān"
  "نن"  => "needs a vowel mark on letter 1 (ن)"
  "نَن"  => "no rule spells its fatha"
  ""    => "can't be read, since it has no Arabic letters"
  "ن!"  => "can't be read, since U+0021 isn't an Arabic letter or mark"
}

test "a rule's number leads to its name and line" {
  house = House(style)
  spellings = house.spell([Name { arabic: "نَا" }])
  :by_rules(_, used) = spellings.outcome(0) else panic("it has a spelling")
  cited = used.map(number => house.rule(number))
  expect cited == [Citation { name: "n", line: 5 }, Citation { name: "long-a", line: 3 }]
}

test "a mistake in the rules says where it is" {
  message = "{House("\nb: [bah] -> \"b\"").rule(0).name}" catch error { "{error}" }
  expect message == "line 2 of the rules: `bah` isn't a letter, a mark or an earlier class"
}
