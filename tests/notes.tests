import romanize { Collision, Entry, House, Name, Person, Unmarked }

const sample: Str = embed "../demo/house.rules"

const listed: List<Person> = [
  Person { id: "maalouf", arabic: "أَمِين مَعْلُوف", spelling: "Amin Maalouf" },
  Person { id: "adonis", arabic: "أَدُونِيس", spelling: "Adonis (Ali Ahmad Said)" },
]

test "a note on the Arabic is set aside" {
  names = ["سَمِير (الأب)", "سَمِير", "أَمِين مَعْلُوف (1949–)", "سمر (شاعرة)"]
  spellings = House(sample, listed).spell(names.map(arabic => Name { arabic }))
  expect spellings.outcome(0) is :by_rules("Samīr", _)
  expect spellings.outcome(0) == spellings.outcome(1)
  expect spellings.outcome(2) == :preferred("Amin Maalouf")
  expect spellings.outcome(3)
    is :flagged(:missing_vowels([Unmarked { number: 1, .. }, Unmarked { number: 2, .. }]))
}

test "a name that's only a note, or has any other bracket, is unreadable" {
  arabic = each("سَمِير (الأب) خُورِي", "سَمِير (الأب", "(الأب)", "سَمِير (الأب) (1900)", "سَمِير [الأب]")
  expect House(sample, listed).spell([Name { arabic }]).outcome(0) is :flagged(:unreadable(_))
}

test "a listing's Arabic can't have a note" {
  noted = Person { id: "samir", arabic: "سَمِير (الأب)", spelling: "Samir" }
  expect House(sample, [listed[0], noted]) fails romanize.PersonError { index: 1, .. }
}

test "notes don't tell namesakes apart, even unreadable ones" {
  arabic = each("سَمِير", "سمير", "Samir")
  report = House(sample).check([
    Entry { arabic: "{arabic} (الأب)", written: "Samīr" },
    Entry { arabic: "{arabic} (الابن)", written: "Samir" },
    Entry { arabic, written: "Samīr" },
  ])

  expect report.inconsistent == [[0, 1, 2]] and report.collisions == []
}
