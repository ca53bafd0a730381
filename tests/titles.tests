import random { Rng }
import romanize { Collision, Entry, House, Name, Person }
import ./helpers { maalouf, sample, spell }
import ./plain

test "a name with titles is spelled by the same rules as one without" {
  arabic = each(
    "الدُّكْتُور سَمِير",
    "الدكتور سَمِير",
    "الدكتـــور سَمِير",
    "د. سَمِير",
    "د.سَمِير",
    "الشَّيْخُ الدُّكْتُورُ سَمِير",
  )
  spellings = House(sample, [maalouf]).spell([Name { arabic }, Name { arabic: "سَمِير" }])
  expect spellings.outcome(0) is :by_rules("Samīr", _)
  expect spellings.outcome(0) == spellings.outcome(1)
}

test "a title's word is part of the name unless it opens it, and more follows" {
  expect spell([maalouf], "الدكتورة حَنَان الشَّيْخ") == "by the rules: Ḥanān al-Shaykh"
  expect spell([maalouf], each("الشَّيْخ", "د. الشَّيْخ", "الشَّيْخ (كاتب)")) == "by the rules: al-Shaykh"
}

test "no other title is recognized" {
  expect spell([maalouf], "الشَّيْخَة حَنَان") == "by the rules: al-Shaykhah Ḥanān"
  expect spell([maalouf], each("د.", "أ. سَمِير", "د. أ. سَمِير"))
    == "can't be read, since U+002E isn't an Arabic letter or mark"
}

test "a name with a comma has no title" {
  expect spell([maalouf], "الشَّيْخ، حَنَان") == "by the rules: al-Shaykh, Ḥanān"
  expect spell([maalouf], "الشَّيْخ عَلِي{each("،", ",", "\u{fe50}")} سَمِير")
    == "by the rules: al-Shaykh ʿAlī, Samīr"
  expect spell([maalouf], "د. خُورِي، سَمِير")
    == "can't be read, since U+002E isn't an Arabic letter or mark"
}

test "what follows a title is compared with the list" {
  expect spell([maalouf], "د. أَمِين مَعْلُوف") == "Amin Maalouf"
  expect spell([maalouf], "الدكتور مَعْلُوف") == "may be the name of maalouf"
  expect spell([maalouf], "الدكتور مَعْلُوف", "maalouf") == "Maalouf"
}

test "a flag counts letters from after the titles, and a comma in a note doesn't count" {
  expect spell([maalouf], "الدكتورة سمر (شاعرة، 1950)")
    == "needs a vowel mark on letters 1 (س), 2 (م)"
}

test "a name is one name with or without a title, but a written spelling keeps its own" {
  house = House(sample, [maalouf])
  entries = [
    Entry { arabic: "الشَّيْخ سَمِير", written: "Samīr" },
    Entry { arabic: "سَمِير", written: "Samīr" },
    Entry { arabic: "د. سَمِير", written: "Dr. Samīr" },
  ]

  report = house.check(entries)
  expect report.differing == [2] and report.unchecked == []
  expect report.inconsistent == [[0, 1, 2]] and report.collisions == []

  clean = house.check(entries[..2])
  expect clean.differing == [] and clean.unchecked == []
  expect clean.inconsistent == [] and clean.collisions == []
}

const imam: Person = Person { id: "imam", arabic: "الشَّيْخ إِمَام", spelling: "Sheikh Imam" }

test "a listed name that opens with a title's word keeps it, and so keeps its spelling" {
  expect spell([imam], each("الشَّيْخ إِمَام", "د. الشَّيْخُ إِمَام (مغنّ)")) == "Sheikh Imam"
  expect spell([imam], "الشيخ إمام") == "may be the name of imam"
  expect spell([imam], each("إِمَام", "الدكتور إِمَام")) == "by the rules: Imām"
  expect spell([imam], "الشَّيْخ سَمِير") == "by the rules: Samīr"
  expect spell([imam], "الشَّيْخ إِمَام", "another") == "by the rules: Imām"
}

test "so does one with several" {
  people = [Person { ..imam, arabic: "الشَّيْخ الدُّكْتُور إِمَام" }]
  expect spell(people, "د. الشَّيْخ الدُّكْتُور إِمَام") == "Sheikh Imam"
}

test "so does a name that only might be the listed one, whose word is typed in another way" {
  people = [Person { ..imam, arabic: each("أَلشَّيْخ إِمَام", "الشَّيْخًا إِمَام") }]
  expect spell(people, "الشيخ إِمَام") == "may be the name of imam"
}

test "so does a family name, and an id still picks the form" {
  ali = Person {
    id: "ali",
    arabic: "سَمِير الشَّيْخ عَلِي",
    spelling: "Samir Cheikh Ali",
    family_arabic: "الشَّيْخ عَلِي",
    family_spelling: "Cheikh Ali",
  }

  people = [ali, Person { ..imam, family_arabic: "إِمَام", family_spelling: "Imam" }]
  expect spell(people, each("الشَّيْخ عَلِي", "د. الشَّيْخ عَلِي")) == "may be the name of ali"
  expect spell(people, each("الشَّيْخ عَلِي", "د. الشَّيْخ عَلِي"), "ali") == "Cheikh Ali"
  expect spell(people, "الشَّيْخ إِمَام", each("imam", "")) == "Sheikh Imam"
  expect spell(people, "الدكتور إِمَام", "imam") == "Imam"
}

test "someone who is listed with a title isn't taken for someone who is listed without it" {
  people = [imam, Person { id: "other", arabic: "إِمَام", spelling: "Emam" }]
  expect spell(people, "الشَّيْخ إِمَام") == "Sheikh Imam"
  expect spell(people, "الشيخ إِمَام") == "may be the name of imam"
  expect spell(people, each("إِمَام", "د. إِمَام")) == "Emam"
}

test "if one person is listed both ways, the title needs no marks" {
  people = [imam, Person { ..imam, arabic: "إِمَام" }]
  expect spell(people, each("الشَّيْخ إِمَام", "الشيخ إِمَام")) == "Sheikh Imam"
}

test "any number of titles are dropped, without comparing the name with the list after each" {
  expect spell([imam], "{each("د.", "الشَّيْخ ").repeat(20_000)}الشَّيْخ إِمَام") == "Sheikh Imam"
}

const samir: Person = Person {
  id: "samir",
  arabic: "سَمِير الشَّيْخ عَلِي",
  spelling: "Samir Sheikh Ali",
  family_arabic: "الشَّيْخ عَلِي",
  family_spelling: "Sheikh Ali",
}

const aly: Person = Person { id: "aly", arabic: "عَلِي", spelling: "Aly" }

test "a family name doesn't become someone else's name by losing its title" {
  arabic = each("الشَّيْخ عَلِي", "الشِّيخ عَلِي")
  expect spell([samir, aly], arabic) == "may be the name of samir"
  expect spell([samir, aly], arabic, "samir") == "Sheikh Ali"
  expect spell([samir, aly], each("عَلِي", "الدُّكْتُور عَلِي")) == "Aly"
}

test "nor does a name whose title has other marks, or whose Abu is in another case" {
  everyone = [
    imam,
    Person { id: "bakr", arabic: "الشَّيْخ أَبُو بَكْر", spelling: "Sheikh Abu Bakr" },
    Person { id: "emam", arabic: "إِمَام", spelling: "Emam" },
    Person { id: "abi", arabic: "أَبِي بَكْر", spelling: "Abi Bakr" },
  ]

  people = everyone[..each(2, 4)]
  expect spell(people, "الشَّيْخ إِمَام") == "Sheikh Imam"
  expect spell(people, each("الشِّيخ إِمَام", "الشِّيخ إمام", "الشَُيخ إِمَام")) == "may be the name of imam"
  expect spell(people, "الشَّيْخ أَبِي بَكْر") == "may be the name of bakr"
}

// Gives each letter up to two marks, which may conflict.
fn marked_anyhow(edit rng: Rng, word: Str) -> Text {
  marks = plain.marks.char_list()
  var marked = ""
  for char in word.chars {
    if marks.has(char) { continue }
    marked.push_char(char)
    for _ in 0..rng.below(3) * rng.below(2) { marked.push_char(marks[rng.below(marks.size)]) }
  }

  marked
}

const title_words = ["الشَّيْخ", "الدُّكْتُور", "الدُّكْتُورَة"]

// The names in each row might be one person's.
const alike_names: List<List<Text>> = [
  ["عَلِي", "علي", "عَلِيٌّ"],
  ["أَبُو بَكْر", "أَبِي بَكْر", "أبا بكر"],
  ["بْن بَاز", "بِن بَاز", "ابن باز"],
]

// This knows nothing of when a title is kept. It only knows whose name it started from.
test "whoever else is listed, a listed name is never lost with its titles" (seed: u32) {
  var rng = random.new(seed)
  titles = List.filled_by(1 + rng.below(2), _ => title_words[rng.below(title_words.size)])
  alike = alike_names[rng.below(alike_names.size)]
  listed = "{titles.join(" ")} {alike[0]}"
  (own, spelling) = if rng.chance(0.5) {
    (Person { ..samir, arabic: "سَمِير {listed}", family_arabic: listed }, "Sheikh Ali")
  } else {
    (Person { ..imam, id: "samir", arabic: listed }, "Sheikh Imam")
  }

  // The others have fewer titles.
  others = List.filled_by(rng.below(4), number => {
    words = titles[1 + rng.below(titles.size)..] + [alike[rng.below(alike.size)][..]]
    Person { id: "other {number}", arabic: words.join(" "), spelling: "Other {rng.below(2)}" }
  })

  house = House(sample, others + [own])
  for _ in 0..20 {
    before = rng.choice(["", "", "د. ", "الشيخ "]) else panic("there are four")
    typed =
      titles.map(word => if rng.chance(0.3) { copy word } else { marked_anyhow(edit rng, word) })
    arabic = "{before}{typed.join(" ")} {alike[rng.below(alike.size)]}"
    spellings = house.spell([Name { arabic }, Name { arabic, person: "samir" }])
    is_safe = match spellings.outcome(0) {
      :preferred(text) => text == spelling
      :flagged(:unsure_person(ids)) => ids == ["samir"]
      else => false
    }

    expect (arabic, is_safe) == (arabic, true)
    expect (arabic, spellings.outcome(1)) == (arabic, :preferred(spelling))
  }
}

test "a name that would be lost with its title is flagged with everyone whose it might be" {
  people = [samir, Person { ..imam, arabic: "الشَّيْخ عَلِي" }, aly]
  expect spell(people, "الشِّيخ عَلِي") == "may be the name of imam or samir"
  expect spell(people, "الشَّيْخ عَلِي") == "Sheikh Imam"
}

test "someone who is listed both ways only keeps a name that may be another's if it's surely his" {
  people = [samir, aly, Person { ..aly, arabic: "الشَّيْخ عَلِي" }]
  expect spell(people, "الشَّيْخ عَلِي") == "Aly"
  expect spell(people, each("الشيخ عَلِي", "الشِّيخ عَلِي")) == "may be the name of aly or samir"
  expect spell(people[1..], "الشِّيخ عَلِي") == "Aly"
}

test "such a name is reported with its title, whose marks don't make it another name" {
  report = House(sample, [imam]).check([
    Entry { arabic: "الشَّيْخ إِمَام", written: "Sheikh Imam" },
    Entry { arabic: "الشِّيخ إِمَام", written: "Sheikh Imam" },
    Entry { arabic: "الشَُيخ إِمَام", written: "Cheikh Imam" },
    Entry { arabic: "إِمَام", written: "Imām" },
  ])

  expect report.differing == [] and report.unchecked == [1, 2]
  expect report.inconsistent == [[1, 2]] and report.collisions == []
}

test "a title is kept or dropped alike under a note, commas, hyphens and other ways of typing" {
  adam = Person { id: "adam", arabic: "الشَّيْخ آدَم بْن بَاز", spelling: "Sheikh Adam bin Baz" }
  unsure = "- د. الشِّيخ آَدَم بِن بَاز (1910)،"
  report = House(sample, [adam]).check([
    Entry { arabic: unsure, written: "Sheikh Adam bin Baz," },
    Entry { arabic: unsure, written: "Sheikh Adam bin Baz (1910),", person: "adam" },
    Entry { arabic: "، د. الشَّيْخ آَدَم بْن بَاز (1910) -", written: "Cheikh Adam" },
    Entry { arabic: "- د. آَدَم بْن بَاز (1910)،", written: "Ādam ibn Bāz" },
  ])

  expect report.spellings.outcome(0) is :flagged(:unsure_person(["adam"]))
  expect report.spellings.outcome(each(1, 2)) == :preferred("Sheikh Adam bin Baz")
  expect report.spellings.outcome(3) is :by_rules("Ādam ibn Bāz", _)
  expect report.differing == [2] and report.unchecked == [0] and report.inconsistent == [[1, 2]]
  expect report.collisions == [Collision { spelling: "Sheikh Adam bin Baz", entries: [0, 1, 2] }]
}
