import random { Rng }
import romanize { Entry, House, Name, Person }
import ./plain

const sample: Str = embed "../demo/house.rules"

const maalouf: Person = Person {
  id: "maalouf",
  arabic: "أَمِين مَعْلُوف",
  spelling: "Amin Maalouf",
  family_arabic: "مَعْلُوف",
  family_spelling: "Maalouf",
}

fn spell(arabic: Str, person: Str? = none, people: [Person] = [maalouf]) -> Text {
  match House(sample, people).spell([Name { arabic, person }]).outcome(0) {
    :by_rules(text, _) | :preferred(text) => text
    :flagged(:unreadable(_)) => "unreadable"
    :flagged(flag) => "{flag}"
  }
}

test "a name with titles is spelled by the same rules as one without" {
  arabic = each(
    "الدُّكْتُور سَمِير",
    "الدكتور سَمِير",
    "الدكتـــور سَمِير",
    "د. سَمِير",
    "د.سَمِير",
    "الشَّيْخُ الدُّكْتُورُ سَمِير",
  )
  spellings = House(sample, [maalouf]).spell([Name { arabic }, Name { arabic: "سَمِير" }])
  expect spellings.outcome(0) is :by_rules("Samīr", _)
  expect spellings.outcome(0) == spellings.outcome(1)
}

test "a title's word is part of the name unless it opens it, and more follows" {
  expect spell("الدكتورة حَنَان الشَّيْخ") == "Ḥanān al-Shaykh"
  expect spell(each("الشَّيْخ", "د. الشَّيْخ", "الشَّيْخ (كاتب)")) == "al-Shaykh"
}

test "no other title is recognized" {
  expect spell("الشَّيْخَة حَنَان") == "al-Shaykhah Ḥanān"
  expect spell(each("د.", "أ. سَمِير", "د. أ. سَمِير")) == "unreadable"
}

test "a name with a comma has no title" {
  expect spell("الشَّيْخ، حَنَان") == "al-Shaykh, Ḥanān"
  expect spell("الشَّيْخ عَلِي{each("،", ",", "\u{fe50}")} سَمِير") == "al-Shaykh ʿAlī, Samīr"
  expect spell("د. خُورِي، سَمِير") == "unreadable"
}

test "what follows a title is compared with the list" {
  expect spell("د. أَمِين مَعْلُوف") == "Amin Maalouf"
  expect spell("الدكتور مَعْلُوف") == "may be the name of maalouf"
  expect spell("الدكتور مَعْلُوف", "maalouf") == "Maalouf"
}

test "a flag counts letters from after the titles, and a comma in a note doesn't count" {
  expect spell("الدكتورة سمر (شاعرة، 1950)") == "needs a vowel mark on letters 1 (س), 2 (م)"
}

test "a name is one name with or without a title, but a written spelling keeps its own" {
  house = House(sample, [maalouf])
  entries = [
    Entry { arabic: "الشَّيْخ سَمِير", written: "Samīr" },
    Entry { arabic: "سَمِير", written: "Samīr" },
    Entry { arabic: "د. سَمِير", written: "Dr. Samīr" },
  ]

  report = house.check(entries)
  expect report.differing == [2] and report.unchecked == []
  expect report.inconsistent == [[0, 1, 2]] and report.collisions == []

  clean = house.check(entries[..2])
  expect clean.differing == [] and clean.unchecked == []
  expect clean.inconsistent == [] and clean.collisions == []
}

const imam: Person = Person { id: "imam", arabic: "الشَّيْخ إِمَام", spelling: "Sheikh Imam" }

test "a listed name that opens with a title's word keeps it, and so keeps its spelling" {
  expect spell(each("الشَّيْخ إِمَام", "د. الشَّيْخُ إِمَام (مغنّ)"), none, [imam]) == "Sheikh Imam"
  expect spell("الشيخ إمام", none, [imam]) == "may be the name of imam"
  expect spell(each("إِمَام", "الدكتور إِمَام"), none, [imam]) == "Imām"
  expect spell("الشَّيْخ سَمِير", none, [imam]) == "Samīr"
  expect spell("الشَّيْخ إِمَام", "another", [imam]) == "Imām"
}

test "so does one with several" {
  people = [Person { ..imam, arabic: "الشَّيْخ الدُّكْتُور إِمَام" }]
  expect spell("د. الشَّيْخ الدُّكْتُور إِمَام", none, people) == "Sheikh Imam"
}

test "so does a name that only might be the listed one, whose word is typed in another way" {
  people = [Person { ..imam, arabic: each("أَلشَّيْخ إِمَام", "الشَّيْخًا إِمَام") }]
  expect spell("الشيخ إِمَام", none, people) == "may be the name of imam"
}

test "so does a family name, and an id still picks the form" {
  ali = Person {
    id: "ali",
    arabic: "سَمِير الشَّيْخ عَلِي",
    spelling: "Samir Cheikh Ali",
    family_arabic: "الشَّيْخ عَلِي",
    family_spelling: "Cheikh Ali",
  }

  people = [ali, Person { ..imam, family_arabic: "إِمَام", family_spelling: "Imam" }]
  expect spell(each("الشَّيْخ عَلِي", "د. الشَّيْخ عَلِي"), none, people) == "may be the name of ali"
  expect spell(each("الشَّيْخ عَلِي", "د. الشَّيْخ عَلِي"), "ali", people) == "Cheikh Ali"
  expect spell("الشَّيْخ إِمَام", each("imam", ""), people) == "Sheikh Imam"
  expect spell("الدكتور إِمَام", "imam", people) == "Imam"
}

test "someone who is listed with a title isn't taken for someone who is listed without it" {
  people = [imam, Person { id: "other", arabic: "إِمَام", spelling: "Emam" }]
  expect spell("الشَّيْخ إِمَام", none, people) == "Sheikh Imam"
  expect spell("الشيخ إِمَام", none, people) == "may be the name of imam"
  expect spell(each("إِمَام", "د. إِمَام"), none, people) == "Emam"
}

test "if one person is listed both ways, the title needs no marks" {
  people = [imam, Person { ..imam, arabic: "إِمَام" }]
  expect spell(each("الشَّيْخ إِمَام", "الشيخ إِمَام"), none, people) == "Sheikh Imam"
}

test "any number of titles are dropped, without comparing the name with the list after each" {
  expect spell("{each("د.", "الشَّيْخ ").repeat(20_000)}الشَّيْخ إِمَام", none, [imam]) == "Sheikh Imam"
}

const samir: Person = Person {
  id: "samir",
  arabic: "سَمِير الشَّيْخ عَلِي",
  spelling: "Samir Sheikh Ali",
  family_arabic: "الشَّيْخ عَلِي",
  family_spelling: "Sheikh Ali",
}

const aly: Person = Person { id: "aly", arabic: "عَلِي", spelling: "Aly" }

test "a family name doesn't become someone else's name by losing its title" {
  arabic = each("الشَّيْخ عَلِي", "الشِّيخ عَلِي")
  expect spell(arabic, none, [samir, aly]) == "may be the name of samir"
  expect spell(arabic, "samir", [samir, aly]) == "Sheikh Ali"
  expect spell(each("عَلِي", "الدُّكْتُور عَلِي"), none, [samir, aly]) == "Aly"
}

test "nor does a name whose title has other marks, or whose Abu is in another case" {
  everyone = [
    imam,
    Person { id: "bakr", arabic: "الشَّيْخ أَبُو بَكْر", spelling: "Sheikh Abu Bakr" },
    Person { id: "emam", arabic: "إِمَام", spelling: "Emam" },
    Person { id: "abi", arabic: "أَبِي بَكْر", spelling: "Abi Bakr" },
  ]

  people = everyone[..each(2, 4)]
  expect spell("الشَّيْخ إِمَام", none, people) == "Sheikh Imam"
  expect spell(each("الشِّيخ إِمَام", "الشِّيخ إمام", "الشَُيخ إِمَام"), none, people)
    == "may be the name of imam"
  expect spell("الشَّيْخ أَبِي بَكْر", none, people) == "may be the name of bakr"
}

// Gives each letter up to two marks, which may conflict.
fn marked_anyhow(edit rng: Rng, word: Str) -> Text {
  marks = plain.marks.char_list()
  var marked = ""
  for char in word.chars {
    if marks.has(char) { continue }
    marked.push_char(char)
    for _ in 0..rng.below(3) * rng.below(2) { marked.push_char(marks[rng.below(marks.size)]) }
  }

  marked
}

const title_words = ["الشَّيْخ", "الدُّكْتُور", "الدُّكْتُورَة"]

// The names in each row might be one person's.
const alike_names: List<List<Text>> = [
  ["عَلِي", "علي", "عَلِيٌّ"],
  ["أَبُو بَكْر", "أَبِي بَكْر", "أبا بكر"],
  ["بْن بَاز", "بِن بَاز", "ابن باز"],
]

// This knows nothing of when a title is kept. It only knows whose name it started from.
test "whoever else is listed, a listed name is never lost with its titles" (seed: u32) {
  var rng = random.new(seed)
  titles = List.filled_by(1 + rng.below(2), _ => title_words[rng.below(title_words.size)])
  alike = alike_names[rng.below(alike_names.size)]
  listed = "{titles.join(" ")} {alike[0]}"
  (own, spelling) = if rng.chance(0.5) {
    (Person { ..samir, arabic: "سَمِير {listed}", family_arabic: listed }, "Sheikh Ali")
  } else {
    (Person { ..imam, id: "samir", arabic: listed }, "Sheikh Imam")
  }

  // The others have fewer titles.
  others = List.filled_by(rng.below(4), number => {
    words = titles[1 + rng.below(titles.size)..] + [alike[rng.below(alike.size)][..]]
    Person { id: "other {number}", arabic: words.join(" "), spelling: "Other {rng.below(2)}" }
  })

  house = House(sample, others + [own])
  for _ in 0..20 {
    before = rng.choice(["", "", "د. ", "الشيخ "]) else panic("there are four")
    typed =
      titles.map(word => if rng.chance(0.3) { copy word } else { marked_anyhow(edit rng, word) })
    arabic = "{before}{typed.join(" ")} {alike[rng.below(alike.size)]}"
    spellings = house.spell([Name { arabic }, Name { arabic, person: "samir" }])
    is_safe = match spellings.outcome(0) {
      :preferred(text) => text == spelling
      :flagged(:unsure_person(ids)) => ids == ["samir"]
      else => false
    }

    expect (arabic, is_safe) == (arabic, true)
    expect (arabic, spellings.outcome(1)) == (arabic, :preferred(spelling))
  }
}

test "a name that would be lost with its title is flagged with everyone whose it might be" {
  people = [samir, Person { ..imam, arabic: "الشَّيْخ عَلِي" }, aly]
  expect spell("الشِّيخ عَلِي", none, people) == "may be the name of imam or samir"
  expect spell("الشَّيْخ عَلِي", none, people) == "Sheikh Imam"
}

test "someone who is listed both ways only keeps a name that may be another's if it's surely his" {
  people = [samir, aly, Person { ..aly, arabic: "الشَّيْخ عَلِي" }]
  expect spell("الشَّيْخ عَلِي", none, people) == "Aly"
  expect spell(each("الشيخ عَلِي", "الشِّيخ عَلِي"), none, people) == "may be the name of aly or samir"
  expect spell("الشِّيخ عَلِي", none, people[1..]) == "Aly"
}

test "such a name is reported with its title, whose marks don't make it another name" {
  report = House(sample, [imam]).check([
    Entry { arabic: "الشَّيْخ إِمَام", written: "Sheikh Imam" },
    Entry { arabic: "الشِّيخ إِمَام", written: "Sheikh Imam" },
    Entry { arabic: "الشَُيخ إِمَام", written: "Cheikh Imam" },
    Entry { arabic: "إِمَام", written: "Imām" },
  ])

  expect report.differing == [] and report.unchecked == [1, 2]
  expect report.inconsistent == [[1, 2]] and report.collisions == []
}
