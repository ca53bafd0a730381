// Commas and hyphens at either end of an entry, as cutting off its page numbers leaves them.

import romanize { Entry, House, Name, Person }

const sample: Str = embed "../demo/house.rules"

const listed: List<Person> = [
  Person {
    id: "maalouf",
    arabic: "أَمِين مَعْلُوف",
    spelling: "Amin Maalouf",
    family_arabic: "مَعْلُوف",
    family_spelling: "Maalouf",
  },
  Person { id: "adonis", arabic: "أَدُونِيس", spelling: "Adonis (Ali Ahmad Said)" },
]

fn spell(arabic: Str, person: Str? = none, people: [Person] = listed) -> Text {
  match House(sample, people).spell([Name { arabic, person }]).outcome(0) {
    :by_rules(text, _) | :preferred(text) => text
    :flagged(:unreadable(_)) => "unreadable"
    :flagged(flag) => "{flag}"
  }
}

test "a comma or a hyphen at either end doesn't lose a listed spelling" {
  expect spell(each("مَعْلُوف، أَمِين،", "مَعْلُوف، أَمِين، (1949)")) == "Maalouf, Amin"
  expect spell(each("أَمِين مَعْلُوف - (1949)", "- أَمِين مَعْلُوف")) == "Amin Maalouf"
}

test "it never counts as the name's comma" {
  expect spell("أَمِين مَعْلُوف،", each("", "maalouf")) == "Amin Maalouf"
  expect spell("مَعْلُوف،") == "may be the name of maalouf"
  expect spell("مَعْلُوف،", "maalouf") == "Maalouf"
  expect spell("الدُّكْتُور سَمِير (الأب)،") == "Samīr"
  expect spell("، -") == "unreadable"
}

test "a written spelling loses them too" {
  report = House(sample, listed).check([
    Entry { arabic: "مَعْلُوف، أَمِين،", written: "Maalouf, Amin," },
    Entry { arabic: "مَعْلُوف، أَمِين", written: "Maalouf, Amin, (1949)" },
    Entry { arabic: "سَمِير،", written: "Samīr" },
    Entry { arabic: "سَمِير", written: "- Samīr" },
    Entry { arabic: "سَمِير -", written: "Samir," },
    Entry { arabic: "أَدُونِيس،", written: "Adonis (Ali Ahmad Said)," },
  ])

  expect report.differing == [4] and report.unchecked == []
  expect report.inconsistent == [[2, 3, 4]] and report.collisions == []
}

test "one is still at the end if only a tatweel or something invisible lies beyond it" {
  expect spell(each("أَمِين مَعْلُوف،ـ", "\u{feff}- أَمِين مَعْلُوف", "أَمِين مَعْلُوف -\u{200c}"))
    == "Amin Maalouf"
}

test "a listed spelling keeps its own, and nothing is taken from one that's written right" {
  house = House(sample, [Person { id: "s", arabic: "سَمِير،", spelling: "Samir-" }])
  ways = ["Samir-", "Samir- (1949)", ", Samir- (1949),", "Samir", "Samir-,"]
  report = house.check(ways.map(written => Entry { arabic: "سَمِير", written }))
  expect report.spellings.outcome(0) == :preferred("Samir-") and report.differing == [3, 4]
}

test "a spelling that's only commas and hyphens is blank" {
  report = House(sample).check([
    Entry { arabic: "سَمِير", written: "Samīr" },
    Entry { arabic: "سَمِير", written: "-" },
    Entry { arabic: "نُور", written: "-" },
  ])

  expect report.differing == [1, 2] and report.inconsistent == [] and report.collisions == []
}
