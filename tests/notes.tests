import romanize { Collision, Entry, House, Name, Person, Unmarked }
import ./helpers { adonis, maalouf, sample }

const listed: List<Person> = [maalouf, adonis]

test "a note on the Arabic is set aside" {
  names = ["سَمِير (الأب)", "سَمِير", "أَمِين مَعْلُوف (1949–)", "سمر (شاعرة)"]
  spellings = House(sample, listed).spell(names.map(arabic => Name { arabic }))
  expect spellings.outcome(0) is :by_rules("Samīr", _)
  expect spellings.outcome(0) == spellings.outcome(1)
  expect spellings.outcome(2) == :preferred("Amin Maalouf")
  expect spellings.outcome(3)
    is :flagged(:missing_vowels([Unmarked { number: 1, .. }, Unmarked { number: 2, .. }]))
}

test "a name that's only a note, or has any other bracket, is unreadable" {
  arabic = each("سَمِير (الأب) خُورِي", "سَمِير (الأب", "(الأب)", "سَمِير (الأب) (1900)", "سَمِير [الأب]")
  expect House(sample, listed).spell([Name { arabic }]).outcome(0) is :flagged(:unreadable(_))
}

test "a listing's Arabic can't have a note" {
  noted = Person { id: "samir", arabic: "سَمِير (الأب)", spelling: "Samir" }
  expect House(sample, [listed[0], noted]) fails romanize.PersonError { index: 1, .. }
}

test "notes don't tell namesakes apart, even unreadable ones" {
  arabic = each("سَمِير", "سمير", "Samir")
  report = House(sample).check([
    Entry { arabic: "{arabic} (الأب)", written: "Samīr" },
    Entry { arabic: "{arabic} (الابن)", written: "Samir" },
    Entry { arabic, written: "Samīr" },
  ])

  expect report.inconsistent == [[0, 1, 2]] and report.collisions == []
}

test "a written spelling's note is set aside, whether or not the Arabic has one" {
  house = House(sample, listed)
  right = [
    Entry { arabic: "سَمِير (الأب)", written: "Samīr (father)" },
    Entry { arabic: "سَمِير", written: "Samīr (d. 1950)" },
    Entry { arabic: "أَدُونِيس", written: "Adonis (Ali Ahmad Said)" },
  ]

  clean = house.check(right)
  expect clean.differing == [] and clean.unchecked == []
  expect clean.inconsistent == [] and clean.collisions == []

  report = house.check([
    right[0],
    right[1],
    Entry { arabic: "سَمِير (الابن)", written: "Samir (son)" },
    right[2],
  ])
  expect report.differing == [2] and report.unchecked == []
  expect report.inconsistent == [[0, 1, 2]] and report.collisions == []
}

test "a listed spelling with brackets is only right as it stands, however its letters are encoded" {
  house = House(sample, [Person { id: "a", arabic: "أَدُونِيس", spelling: "Adonis (Saʿīd)" }])
  ways = ["Adonis (Saʿi\u{304}d)", "Adonis", "Adonis (poet)", "Adonis (Saʿīd) (poet)"]
  report = house.check(ways.map(written => Entry { arabic: "أَدُونِيس (شاعر)", written }))
  expect report.spellings.outcome(0) == :preferred("Adonis (Saʿīd)")
  expect report.differing == [1, 2, 3] and report.inconsistent == [[0, 1, 2, 3]]
}

test "notes don't hide a collision, even between flagged names" {
  report = House(sample).check([
    Entry { arabic: "سمير", written: "Samir (poet)" },
    Entry { arabic: "ثمير", written: "Samir (1900)" },
  ])

  expect report.collisions == [Collision { spelling: "Samir", entries: [0, 1] }]
}

test "a spelling that's only a note is blank" {
  report = House(sample).check([
    Entry { arabic: "سَمِير", written: "Samīr" },
    Entry { arabic: "سَمِير", written: "(father)" },
    Entry { arabic: "نُور", written: "(father)" },
  ])

  expect report.differing == [1, 2] and report.inconsistent == [] and report.collisions == []
}
