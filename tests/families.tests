import romanize { Collision, Entry, House, Name, Person, PersonError }
import ./helpers { maalouf, sample, spell }

// `names` and `families` each have the Arabic and then the Latin.
fn listing(id: Str, names: (Str, Str), families: (Str, Str) = ("", "")) -> Person {
  Person {
    id,
    arabic: names.0,
    spelling: names.1,
    family_arabic: families.0,
    family_spelling: families.1,
  }
}

const risha: Person =
  listing("risha", ("عُمَر أَبُو رِيشَة", "Omar Abu Risha"), ("أَبُو رِيشَة", "Abu Risha"))

const authors: List<Person> = [
  maalouf,
  listing("shaykh", ("حَنَان الشَّيْخ", "Hanan al-Shaykh"), ("الشَّيْخ", "al-Shaykh")),
  listing("gibran", ("جُبْرَان خَلِيل جُبْرَان", "Kahlil Gibran"), ("جُبْرَان", "Gibran")),
  risha,
]

const rivals: List<Person> = [
  maalouf,
  listing("amine", ("مَعْلُوف، أَمِين", "Malouf, Amine")),
  listing("fairuz", ("فَيْرُوز", "Fairuz")),
  listing("samir", ("سَمِير فَيْرُوز", "Samir Fayrouz"), ("فَيْرُوز", "Fayrouz")),
]

test "the index form is one more listing, with the listing's own marks" {
  people = [Person { ..maalouf, family_arabic: each("مَعْلُوف", "معلوف") }]
  expect spell(people, "أَمِين مَعْلُوف") == "Amin Maalouf"
  expect spell(people, each("مَعْلُوف، أَمِين", "مَعْلُوفٍ،أَمِينُ", "مَعْلُوف، أَمِين (1949–)")) == "Maalouf, Amin"
  expect spell(people, "معلوف، أمين") == "may be the name of maalouf"
  expect spell(people, "مَعْلُوف، فَوْزِي") == "by the rules: Maʿlūf, Fawzī"
  expect spell(people, "مَعْلُوف أَمِين") == "by the rules: Maʿlūf Amīn"
}

test "a family name may have several words, or be a first name too, and no capital changes" {
  expect spell(authors, "الشَّيْخ، حَنَان") == "al-Shaykh, Hanan"
  expect spell(authors, "جُبْرَان، جُبْرَان خَلِيل") == "Gibran, Kahlil"
  expect spell(authors, "أَبُو رِيشَة، عُمَر") == "Abu Risha, Omar"
  expect spell(authors, "أَبِي رِيشَة، عُمَر") == "may be the name of risha"
}

test "an index form has rivals like any other listing" {
  expect spell(rivals, "مَعْلُوف، أَمِين") == "may be the name of maalouf or amine"
  expect spell(rivals, "فَيْرُوز، سَمِير") == "Fayrouz, Samir"

  own_rival = listing("maalouf", ("مَعْلُوف، أَمِين", "Amin Maalouf"))
  expect spell([maalouf, own_rival], "مَعْلُوف، أَمِين") == "may be the name of maalouf"
}

test "a family name alone is flagged, in any case of its Abu" {
  people = [Person { ..maalouf, family_arabic: each("مَعْلُوف", "معلوف") }]
  expect spell(people, each("مَعْلُوف", "معلوف", "مَعْلُوفٍ (أسرة)")) == "may be the name of maalouf"
  expect spell(people, "مُعْلَوْف") == "by the rules: Muʿlawf"
  expect spell(authors, each("أَبُو رِيشَة", "أَبِي رِيشَة")) == "may be the name of risha"
  expect spell(authors, "رِيشَة") == "by the rules: Rīshah"
}

test "its flag has everyone whose family name it might be, once each" {
  people = [
    listing("abi", ("حَسَن أَبِي نَصْر", "Hassan Abi Nasr"), ("أَبِي نَصْر", "Abi Nasr")),
    listing("abou", ("نُور أَبُو نَصْر", "Nour Abou Nasr"), ("أَبُو نَصْر", "Abou Nasr")),
    listing("abou", ("نُور عَلِي أَبُو نَصْر", "Nour Abou Nasr"), ("أَبُو نَصْر", "Abou Nasr")),
  ]

  expect spell(people, "أَبُو نَصْر") == "may be the name of abi or abou"
}

test "a family name is no rival to a listing that might fit" {
  expect spell(rivals, "فَيْرُوز") == "Fairuz"
  expect spell(rivals, "فيروز") == "may be the name of fairuz"
}

test "with a listed id, the Arabic picks the form" {
  expect spell(authors, each("مَعْلُوف", "معلوف", "مَعْلُوف (كاتب، 1949)"), "maalouf") == "Maalouf"
  expect spell(authors, each("معلوف، أ.", "مَعْلُوف\u{ff0c}أَمِين", "?,?"), "maalouf") == "Maalouf, Amin"
  expect spell(authors, ",", "maalouf") == "Amin Maalouf"
  expect spell(authors, each("أَمِين", "أَمِين مَعْلُوف (كاتب، 1949)", "الشَّيْخ", "(كاتب، 1949)"), "maalouf")
    == "Amin Maalouf"
  expect spell(authors, "أَبِي رِيشَة", "risha") == "Abu Risha"
  expect spell(authors, "مَعْلُوف", "other") == "by the rules: Maʿlūf"
}

test "it only does if the id has a family name, in any of its listings" {
  pen_name = listing("maalouf", ("أَبُو رُشْدِي", "Amin Maalouf"))
  expect spell([pen_name], each("مَعْلُوف", "رُشْدِي، أَبُو"), "maalouf") == "Amin Maalouf"
  expect spell([pen_name, maalouf], "مَعْلُوف", "maalouf") == "Maalouf"
  expect spell([pen_name, maalouf], "رُشْدِي، أَبُو", "maalouf") == "Maalouf, Amin"
  expect spell([pen_name, maalouf], "رُشْدِي", "maalouf") == "Amin Maalouf"
}

test "a family name is found in a listing however either was typed" {
  arabic = each("أَمِين  مَعْلُوفٌ ", "\u{200f}أَمِين\u{a0}مَعْــلُوف")
  person = listing("m", (arabic, "Amīn Maʿlu\u{304}f"), (each(" معلوف", "مَعْلُوفِ\u{200f}"), "Maʿlūf"))
  expect spell([person], "مَعْلُوف، أَمِين") == "Maʿlu\u{304}f, Amīn"

  hyphened = listing("m", ("- أَمِين مَعْلُوف -", "Amin Maalouf"), ("مَعْلُوف-", "Maalouf"))
  expect spell([hyphened], "مَعْلُوف، أَمِين") == "Maalouf, Amin"
  expect spell([hyphened], "مَعْلُوف -، - أَمِين") == "by the rules: Maʿlūf-,-Amīn"
}

test "a family name that isn't the last words of its listing is refused" {
  family = each(
    ("الشَّيْخ", "Shaykh"),
    ("حَنَان", "al-Shaykh"),
    ("حَنَان الشَّيْخ", "Hanan al-Shaykh"),
    ("حَنَان الشَّيْخ", "al-Shaykh"),
    ("الشَّيْخ", "Hanan al-Shaykh"),
    ("الشَّيْخ", "Al-Shaykh"),
    ("شَيْخ", "al-Shaykh"),
    ("الشِّيخ", "al-Shaykh"),
    ("الشَّيْخ (كاتبة)", "al-Shaykh"),
    ("al-Shaykh", "al-Shaykh"),
    ("الشَّيْخ", each("", " ")),
    (each("", " "), "al-Shaykh"),
  )

  second = listing("shaykh", ("حَنَان الشَّيْخ", "Hanan al-Shaykh"), family)
  expect House(sample, [maalouf, second]) fails PersonError { index: 1, .. }
}

test "so is one that follows no space or nothing at all, or whose listing has a comma" {
  names = each(
    ("حَنَان - الشَّيْخ", "Hanan al-Shaykh"),
    (" الشَّيْخ", "Hanan al-Shaykh"),
    ("حَنَان الشَّيْخ", each(" al-Shaykh", "  al-Shaykh")),
    (each("حَنَان، الشَّيْخ", "حَنَان, الشَّيْخ", "حَنَان\u{ff0c} الشَّيْخ"), "Hanan al-Shaykh"),
    ("حَنَان الشَّيْخ", "Hanan, al-Shaykh"),
  )

  second = listing("shaykh", names, ("الشَّيْخ", "al-Shaykh"))
  expect House(sample, [maalouf, second]) fails PersonError { index: 1, .. }
}

test "so is one with Abu in another case than its listing's" {
  expect House(sample, [Person { ..risha, family_arabic: "أَبِي رِيشَة" }]) fails PersonError {
    index: 0,
    ..,
  }
}

test "a family name whose halves are both blank isn't given" {
  second = listing("shaykh", ("حَنَان الشَّيْخ", "Hanan al-Shaykh"), (each("", " "), each("", "\t")))
  expect spell([maalouf, second], "الشَّيْخ، حَنَان") == "by the rules: al-Shaykh, Ḥanān"
}

test "an id has one Latin family name, however its letters are encoded" {
  other = Person { ..risha, family_arabic: "رِيشَة", family_spelling: "Risha" }
  expect House(sample, [maalouf, risha, other]) fails PersonError { index: 2, .. }

  people = [
    listing("r", ("عُمَر رِيشَة", "Omar Rīsha"), ("رِيشَة", "Rīsha")),
    listing("r", ("عُمَر أَبُو رِيشَة", "Omar Rīsha"), ("أَبُو رِيشَة", "Ri\u{304}sha")),
  ]

  expect spell(people, each("رِيشَة، عُمَر", "أَبُو رِيشَة، عُمَر")) == "Rīsha, Omar"
}

test "a person's forms aren't compared with each other, and two people's family names collide" {
  house = House(sample, [
    maalouf,
    listing("elias", ("إِلْيَاس خُورِي", "Elias Khoury"), ("خُورِي", "Khoury")),
    listing("raif", ("رَئِيف خُورِي", "Raif Khoury"), ("خُورِي", "Khoury")),
  ])

  report = house.check([
    Entry { arabic: "أَمِين مَعْلُوف", written: "Amin Maalouf" },
    Entry { arabic: "مَعْلُوف، أَمِين", written: "Maalouf, Amin" },
    Entry { arabic: "مَعْلُوف", written: "Maalouf", person: "maalouf" },
    Entry { arabic: "مَعْلُوف، أَمِين", written: "Malouf, Amin" },
    Entry { arabic: "مَعْلُوف", written: "Maalouf" },
    Entry { arabic: "خُورِي", written: "Khoury", person: "elias" },
    Entry { arabic: "خُورِي", written: "Khoury", person: "raif" },
  ])

  expect report.differing == [3] and report.unchecked == [4] and report.inconsistent == [[1, 3]]
  expect report.collisions == [Collision { spelling: "Khoury", entries: [5, 6] }]
}

test "entries in one form are compared, whether an id or the Arabic says whose they are" {
  report = House(sample, authors).check([
    Entry { arabic: "مَعْلُوف، أَمِين", written: "Maalouf, Amin" },
    Entry { arabic: "معلوف، أ.", written: "Maalouf, A.", person: "maalouf" },
  ])

  expect report.inconsistent == [[0, 1]] and report.collisions == []
}

test "a person's forms never collide, even if they're written alike" {
  report = House(sample, authors).check([
    Entry { arabic: "أَمِين مَعْلُوف", written: "Amin Maalouf" },
    Entry { arabic: "مَعْلُوف، أَمِين", written: "Amin Maalouf" },
    Entry { arabic: "مَعْلُوف", written: "Amin Maalouf", person: "maalouf" },
  ])

  expect report.differing == [1, 2] and report.inconsistent == [] and report.collisions == []
}

test "one person's family name collides with another's whole name" {
  samir = listing("samir", ("سَمِير فَيْرُوز", "Samir Fairuz"), ("فَيْرُوز", "Fairuz"))
  report = House(sample, [rivals[2], samir]).check([
    Entry { arabic: "فَيْرُوز", written: "Fairuz" },
    Entry { arabic: "فَيْرُوز", written: "Fairuz", person: "samir" },
  ])

  expect report.collisions == [Collision { spelling: "Fairuz", entries: [0, 1] }]
}
