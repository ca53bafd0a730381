import romanize { Collision, Entry, House, Person, Report }
import ./helpers { maalouf, sample }

const listed: List<Person> = [
  Person { id: "adonis", arabic: "أَدُونِيس", spelling: "Adonis" },
  Person { id: "adonis", arabic: "عَلِي أَحْمَد سَعِيد", spelling: "Adonis" },
]

fn check(entries: [(Str, Str)]) -> Report {
  House(sample, listed).check(entries.map(((arabic, written)) => Entry { arabic, written }))
}

test "an index that's right has nothing to report" {
  report = check([
    ("حَسَن", "Ḥasan"),
    ("حَسَنٌ", "H\u{323}asan"),
    ("أَدُونِيس", "Adonis"),
    ("عَلِي أَحْمَد سَعِيد", "Adonis"),
  ])

  expect report.differing == [] and report.unchecked == []
  expect report.inconsistent == [] and report.collisions == []
  expect check([]).spellings.size() == 0
}

test "a space before a comma is an extra one" {
  house = House(sample, [Person { id: "m", arabic: "مَعْلُوف، أَمِين", spelling: "Maalouf, Amin" }])
  report = house.check([
    Entry { arabic: "مَعْلُوف ، أَمِين", written: "Maalouf, Amin" },
    Entry { arabic: "الشَّيْخ ، حَنَان", written: "al-Shaykh, Ḥanān" },
  ])

  expect report.differing == [] and report.unchecked == []
}

test "a comma has one space after it, however the Arabic was typed" {
  house = House(sample, [Person { id: "m", arabic: "مَعْلُوف،أَمِين", spelling: "Maalouf, Amin" }])
  report = house.check([
    Entry { arabic: "مَعْلُوف، أَمِين", written: "Maalouf, Amin" },
    Entry { arabic: "مَعْلُوف ،أَمِين", written: "Maalouf, Amin" },
    Entry { arabic: "مَعْلُوف,أَمِين", written: "Maalouf, Amin" },
    Entry { arabic: "الشَّيْخ،حَنَان", written: "al-Shaykh,Ḥanān" },
  ])

  expect report.spellings.outcome(each(0..3)) == :preferred("Maalouf, Amin")
  expect report.spellings.outcome(3).spelling() == "al-Shaykh, Ḥanān"
  expect report.differing == [3] and report.unchecked == []
}

test "a spelling that isn't the house's, or the person's, differs" {
  report = check([("حَسَن", "Hassan"), ("أَدُونِيس", "Adūnīs"), ("نُور", "nūr"), ("هُدَى", "")])
  expect report.differing == [0, 1, 2, 3]
  expect report.spellings.outcome(1) == :preferred("Adonis")
}

test "a name that's written two ways is reported, even if it couldn't be checked" {
  report =
    check([("سمير", "Samir"), ("نُور", "Nūr"), ("سمير", "Sameer"), ("نُوْرُ", "Nour"), ("نُور", "")])
  expect report.inconsistent == [[0, 2], [1, 3]]
  expect report.unchecked == [0, 2] and report.differing == [3, 4]
}

test "Amr is one name in every case" {
  report = check([("عَمْرُو", "ʿAmr"), ("عَمْرِو", "Amr")])
  expect report.inconsistent == [[0, 1]] and report.differing == [1] and report.collisions == []
}

test "Abu and Abi are different words in a report" {
  report = check([("أَبُو نَصْر", "Abū Naṣr"), ("أَبِي نَصْر", "Abī Naṣr"), ("أَبَا نَصْر", "Abū Naṣr")])
  expect report.inconsistent == []
  expect report.collisions == [Collision { spelling: "Abū Naṣr", entries: [0, 2] }]
}

test "so are the ways of typing ibn" {
  report = check([("بْن بَاز", "Ibn Bāz"), ("بِن بَاز", "Bin Bāz"), ("ابْن بَاز", "Ibn Bāz")])
  expect report.inconsistent == []
  expect report.collisions == [Collision { spelling: "Ibn Bāz", entries: [0, 2] }]
}

test "names collide if the rules spell them alike" {
  report = check([("أَشْعَر", "Ashʿar"), ("أَسْهْعَر", "As-hʿar")])
  expect report.collisions == [Collision { spelling: "Ashʿar", entries: [0, 1] }]
}

test "names collide if a translator writes them alike" {
  report = check([("حسن", "Hasan"), ("حَسَن", "Hasan"), ("حَسَّان", "Hassan"), ("حُسْن", "Hasan")])
  expect report.collisions == [Collision { spelling: "Hasan", entries: [0, 1, 3] }]
}

test "a name doesn't collide with itself, and blank entries don't collide" {
  expect check([("حسن", "Hasan"), ("حَسَن", "Hasan"), ("نُور", ""), ("هُدَى", "")]).collisions == []
}

test "namesakes collide, and aren't inconsistent" {
  report = House(sample).check([
    Entry { arabic: "نُور", written: "Nūr", person: "the elder" },
    Entry { arabic: "نُور", written: "Nour", person: "the younger" },
  ])

  expect report.inconsistent == []
  expect report.collisions == [Collision { spelling: "Nūr", entries: [0, 1] }]
}

test "a blank id is no id" {
  house = House(sample, [maalouf])
  report = house.check([
    Entry { arabic: "أَمِين مَعْلُوف", written: "Amin Maalouf", person: "" },
    Entry { arabic: "أَمِين مَعْلُوف", written: "Amin Maalouf", person: " " },
    Entry { arabic: "أَدْهَم", written: "Adham", person: "" },
    Entry { arabic: "أَذَم", written: "Adham", person: "" },
  ])

  expect report.spellings.outcome(each(0, 1)) == :preferred("Amin Maalouf")
  expect report.differing == [] and report.unchecked == [] and report.inconsistent == []
  expect report.collisions == [Collision { spelling: "Adham", entries: [2, 3] }]
}

test "a name that either of two listed people may have isn't taken for the first one's" {
  namesakes = ["a", "b"].map(id => Person { id, arabic: "جُورْج خُورِي", spelling: "Georges Khoury" })
  report = House(sample, namesakes).check([
    Entry { arabic: "جُورْج خُورِي", written: "Georges Khoury" },
    Entry { arabic: "جُورْج خُورِي", written: "Georges Khoury", person: each("a", "b") },
  ])

  expect report.differing == [] and report.unchecked == [] and report.collisions == []
}

test "so it doesn't hide a collision with that person's other name" {
  house = House(sample, [
    Person { id: "a", arabic: "حسن", spelling: "Hassan" },
    Person { id: "b", arabic: "حُسْن", spelling: "Hassan" },
  ])

  report = house.check(["حَسَن", "حُسْن"].map(arabic => Entry { arabic, written: "Hassan" }))
  expect report.collisions == [Collision { spelling: "Hassan", entries: [0, 1] }]
}

// Each row is a different name, in two forms.
table Who    | arabic: Str | variant: Str    | right: Str? {
  hasan      | "حَسَن"       | "حَسَنُ"           | "Ḥasan"
  husn       | "حُسْن"       | "حُـسْن"          | "Ḥusn"
  adonis     | "أَدُونِيس"    | "عَلِي أَحْمَد سَعِيد" | "Adonis"
  samir      | "سمير"      | "سمير "         | none
  unreadable | "?"         | "?"             | none
}

table Way | text: Str {
  hasan   | "Ḥasan"
  husn    | "Ḥusn"
  adonis  | "Adonis"
  other   | "Other"
}

test "a report agrees with comparing every pair of entries" (rows: List<(Who, Bool, Way)>) {
  report = check(
    rows.map(
      ((who, is_variant, way)) => (if is_variant { who.variant } else { who.arabic }, way.text)
    )
  )
  for at, (who, _, way) in rows {
    expect report.unchecked.has(at) == (who.right is none)
    expect report.differing.has(at) == (who.right is some(right) and right != way.text)
    expect report.inconsistent.any(group => group.has(at))
      == rows.any(row => row.0 == who and row.2 != way)

    for spelling in Way.all.map(each => each.text) {
      bearers = rows.filter(row => row.0.right == spelling or row.2.text == spelling)
      collides =
        (who.right == spelling or way.text == spelling) and bearers.any(row => row.0 != who)
      expect report.collisions.any(each => each.spelling == spelling and each.entries.has(at))
        == collides
    }
  }
}

test "unreadable entries are compared by their text, once the same things are set aside" {
  report = House(sample).check([
    Entry { arabic: "د. سَمِير ب.", written: "Samir B." },
    Entry { arabic: "سَمِير ب. (1900)،", written: "Sameer B." },
    Entry { arabic: "- الشيخ سَمِير ب.", written: "Samir B." },
    Entry { arabic: "سَمِيْر ب.", written: "Samir B." },
  ])

  expect report.spellings.outcome(each(0..4)) is :flagged(:unreadable(_))
  expect report.differing == [] and report.unchecked == [0, 1, 2, 3]
  expect report.inconsistent == [[0, 1, 2]]
  expect report.collisions == [Collision { spelling: "Samir B.", entries: [0, 2, 3] }]
}
