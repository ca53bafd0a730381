// The limits that README.md and NOTES.md give. These are the answers that the package gives today,
// and most aren't the ones that a translator would want.

import romanize { Entry, House, Person, PersonError }
import ./helpers { maalouf, sample, spell }

test "an unlisted id's forms are grouped with each other, and not with its name without the id" {
  report = House(sample).check([
    Entry { arabic: "سَمِير خُورِي", written: "Samīr Khūrī", person: "k" },
    Entry { arabic: "خُورِي، سَمِير", written: "Khūrī, Samīr", person: "k" },
    Entry { arabic: "سَمِير خُورِي", written: "Samir Khoury" },
  ])

  expect report.differing == [2] and report.unchecked == []
  expect report.inconsistent == [[0, 1]] and report.collisions == []
}

test "a title inside an index form loses a listed spelling, and so does one that isn't recognized" {
  expect spell([maalouf], "مَعْلُوف، الدُّكْتُور أَمِين") == "by the rules: Maʿlūf, al-Duktūr Amīn"
  expect spell([maalouf], "الْأُسْتَاذ أَمِين مَعْلُوف") == "by the rules: al-Ustādh Amīn Maʿlūf"
}

test "dates that aren't a note can pick the wrong form" {
  expect spell([maalouf], "أَمِين مَعْلُوف، 1949-", "maalouf") == "Maalouf, Amin"
}

test "a lone direction mark counts as an id" {
  expect spell([maalouf], "أَمِين مَعْلُوف", "\u{200f}") == "by the rules: Amīn Maʿlūf"
}

const listed: List<Person> = [
  Person { id: "s", arabic: "الدُّكْتُور سَمِير", spelling: "Sameer" },
  Person { id: "hoda", arabic: "هُدَى بَرَكَات", spelling: "Hoda Barakat" },
]

test "someone who is listed only with a title isn't found without it, or with another" {
  expect spell(listed, "الدُّكْتُور سَمِير") == "Sameer"
  expect spell(listed, "الدكتور سَمِير") == "may be the name of s"
  expect spell(listed, each("د. سَمِير", "سَمِير")) == "by the rules: Samīr"
}

test "a ya that's typed for an alif maqsura loses a listed spelling" {
  expect spell(listed, "هُدَي بَرَكَات") == "by the rules: Huday Barakāt"
}

test "a hamza in a listing with no vowels still says something of its vowel" {
  people = [Person { id: "shawqi", arabic: "أحمد شوقي", spelling: "Ahmed Shawqi" }]
  expect spell(people, each("أَحْمَد شَوْقِي", "اَحْمَد شَوْقِي")) == "Ahmed Shawqi"
  expect spell(people, "احمد شوقي") == "may be the name of shawqi"
}

test "between listings, Unicode's two ways of writing a letter are two spellings" {
  first = Person { id: "a", arabic: "مَيّ زِيَادَة", spelling: "May Ziad\u{e9}" }
  second = Person { ..first, spelling: "May Ziade\u{301}" }
  expect spell([first, Person { ..second, id: "b" }], first.arabic) == "may be the name of a or b"

  people = [first, Person { ..second, arabic: "مَارِي زِيَادَة" }]
  expect House(sample, people) fails PersonError { index: 1, .. }
}

test "an article that's joined to the word before it is read as a long vowel" {
  expect spell([], "عَبْدَالْعَزِيز") == "by the rules: ʿAbdālʿazīz"
}

test "a dagger alif that's left out isn't missed" {
  expect spell([], "طَه حُسَيْن") == "by the rules: Ṭah Ḥusayn"
}

test "the sample style needs a tanwin typed before its alif" {
  expect spell([], "حَسَنًا") == "by the rules: Ḥasanan"
  expect spell([], "حَسَناً") == "no rule spells its alif"
}
