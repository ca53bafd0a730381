import random
import romanize { House, Name, Person }
import unicode
import ./generate
import ./helpers { maalouf, sample, spell }
import ./plain

const listed: List<Person> = [
  Person { id: "gibran", arabic: "جُبْرَان خَلِيل جُبْرَان", spelling: "Kahlil Gibran" },
  Person { id: "gibran", arabic: "خَلِيل جُبْرَان", spelling: "Kahlil Gibran" },
  Person { ..maalouf, arabic: "أمين معلوف", family_arabic: "", family_spelling: "" },
  Person { id: "hassan", arabic: "حَسَن", spelling: "Hassan" },
  Person { id: "george", arabic: "جُورْج خُورِي", spelling: "George Khoury" },
  Person { id: "georges", arabic: "جُورْج خُورِي", spelling: "Georges Khouri" },
]

test "a listed spelling wins, however the name is marked or typed" {
  expect spell(listed, each("جُبْرَان خَلِيل جُبْرَان", "خَلِيلُ  جُبْرَانَ", "\u{200f}خَلِيل جُبْــرَان"))
    == "Kahlil Gibran"
}

test "a listed spelling wins over a tanwin that's written with an alif" {
  expect spell(listed, each("حَسَنًا", "حَسَناً")) == "Hassan"

  house = House(sample, [Person { id: "h", arabic: "هُدَى بَرَكَات", spelling: "Hoda Barakat" }])
  expect house.spell([Name { arabic: "هُدًى بَرَكَات" }]).outcome(0) == :preferred("Hoda Barakat")
}

test "a listed spelling wins over the case ending inside Amr" {
  people = [Person { id: "d", arabic: "عَمْرُو دِيَاب", spelling: "Amr Diab" }]
  expect spell(people, each("عَمْرِو دِيَاب", "عَمْرٍو دِيَاب", "عَمْرو دِيَاب")) == "Amr Diab"
  expect spell(people, "عُمَر دِيَاب") == "by the rules: ʿUmar Diyāb"
}

test "a listing with no vowels covers every way of marking the name" {
  expect spell(listed, each("أمين معلوف", "أَمِين مَعْلُوف", "أمين مَعلوف")) == "Amin Maalouf"
}

test "a listed spelling wins if the hamza after the article is left off" {
  house = House(sample, [Person { id: "a", arabic: "حَسَن الْأَمِين", spelling: "Hassan el-Amine" }])
  expect house.spell([Name { arabic: "حَسَن الْاَمِين" }]).outcome(0) == :preferred("Hassan el-Amine")
}

test "a hyphen has no spaces around it, and isn't a space" {
  people = [Person { id: "j", arabic: "جَان-بُول", spelling: "Jean-Paul" }]
  expect spell(people, each("جَان - بُول", "جَان -بُول")) == "Jean-Paul"
  expect spell(people, "جَان بُول") == "by the rules: Jān Būl"
  expect spell(listed, "جَان - بُول") == "by the rules: Jān-Būl"
}

test "a listing may have its fatha typed after لا" {
  people = [Person { id: "j", arabic: "صَلاَح جَاهِين", spelling: "Salah Jahin" }]
  expect spell(people, "صَلَاح جَاهِين") == "Salah Jahin"
}

test "a name with other vowels is someone else's" {
  expect spell(listed, "حُسْن") == "by the rules: Ḥusn"
}

test "any other form of a listed name needs its own listing" {
  people = [
    Person { id: "amr", arabic: "عَمْرُو", spelling: "Amr" },
    Person { id: "nun", arabic: "ذُو النُّون", spelling: "Dhul-Nun" },
  ]

  expect spell(people, "عَمْرًا") == "by the rules: ʿAmran"
  expect spell(people, "ذِي النُّون") == "by the rules: Dhī al-Nūn"
}

test "a name that only may be a listed person's is flagged" {
  expect spell(listed, "حسن") == "may be the name of hassan"
  expect spell(listed, "امين معلوف") == "may be the name of maalouf"
  expect spell(listed, "جُورْج خُورِي") == "may be the name of george or georges"
}

test "a listed name isn't mistaken for another when a vowel's absence looks like a long vowel" {
  house = House(sample, [Person { id: "m", arabic: "مُوَيْلِح", spelling: "Mouwaileh" }])
  expect house.spell([Name { arabic: "مُويْلِح" }]).outcome(0) is :flagged(:unsure_person(["m"]))
}

test "a name that may be a listed Abu in another case is flagged" {
  people = [Person { id: "nuwas", arabic: "أَبُو نُوَاس", spelling: "Abu Nuwas" }]
  expect spell(people, each("أَبِي نُوَاس", "أَبَا نُوَاس", "أبي نواس")) == "may be the name of nuwas"
  expect spell(people, "أَبِي نُوَاس", "nuwas") == "Abu Nuwas"
  expect spell(people, "أَبِي نُوَاس", "another") == "by the rules: Abī Nuwās"
  expect spell(people, "أُبَيّ نُوَاس") == "by the rules: Ubayy Nuwās"
  expect spell(people, "أَبِي تَمَّام") == "by the rules: Abī Tammām"
}

test "but not if a listing fits it as it stands" {
  people = [
    Person { id: "abou", arabic: "أَبُو نَصْر", spelling: "Abou Nasr" },
    Person { id: "abi", arabic: "أَبِي نَصْر", spelling: "Abi Nasr" },
  ]

  expect spell(people, "أَبُو نَصْر") == "Abou Nasr"
  expect spell(people, "أَبِي نَصْر") == "Abi Nasr"
  expect spell(people, "أبي نصر") == "may be the name of abi"
  expect spell(people, "أَبَا نَصْر") == "may be the name of abou or abi"
}

test "an id settles who is meant" {
  expect spell(listed, "جُورْج خُورِي", "georges") == "Georges Khouri"
  expect spell(listed, "جُورْج خُورِي", "a third one") == "by the rules: Jūrj Khūrī"
  expect spell(listed, each("حسن", "not Arabic"), "hassan") == "Hassan"
}

test "a blank id leaves it to the Arabic, and any other is compared exactly" {
  expect spell(listed, "حَسَن", each("", " ", "\t\u{a0}")) == "Hassan"
  expect spell(listed, "حَسَن", each(" hassan", "Hassan")) == "by the rules: Ḥasan"
}

test "a bad list is refused" {
  second = each(
    Person { id: "hassan", arabic: "حَسَن", spelling: "Hasan" },
    Person { id: "other", arabic: "Hasan", spelling: "Hasan" },
    Person { id: "other", arabic: "حَسَن", spelling: " " },
    Person { id: "", arabic: "حَسَن", spelling: "Hasan" },
  )

  expect House(sample, [listed[3], second]) fails romanize.PersonError { index: 1, .. }
}

// Returns the word in each case, with a tanwin typed on either of the letters that it's seen on.
fn declined(word: Str) -> List<Text> {
  if word.ends_with("ا") or word.ends_with("ى") {
    // The last fatha may come before a shadda.
    end = word.last_bytes(6)
    return [word, word.trim_suffix(end) + end.replace("\u{64e}", "\u{64b}"), "{word}\u{64b}"]
  }

  endings = ["", "\u{64e}", "\u{650}", "\u{64f}", "\u{64d}", "\u{64c}", "\u{64b}ا", "ا\u{64b}"]

  // Amr's waw is silent, and comes after the ending.
  if word == "عَمْرُو" { return endings[..6].map(ending => "عَمْر{ending}و") }
  endings.map(ending => "{word}{ending}")
}

const words = "حَسَن مُحَمَّد عَلِيّ حَاجّ فَاطِمَة بَهَاء رِضَا حَنَّا هُدَى مُثَنَّى عَمْرُو"

test "a listed spelling wins whatever case each word is in" {
  (first, second) = (each(words.words().list()), each(words.words().list()))
  separator = each(" ", "، ")
  house = House(sample, [Person { id: "p", arabic: "{first}{separator}{second}", spelling: "Own" }])
  names = declined(first).flat_map(a => declined(second).map(b => "{a}{separator}{b}"))
  spellings = house.spell(names.map(arabic => Name { arabic }))
  for at, name in names {
    expect (name, spellings.outcome(at)) == (name, :preferred("Own"))
  }
}

test "a listed name is flagged in any other case of its Abus, and never left to the rules" {
  cases = ["أَبُو", "أَبِي", "أَبَا"]
  (before, between, after) = (each("", "حَسَن "), each(" ", "-", " بَكْر بْن "), each("", "، حَسَن"))
  names = cases.flat_map(a => cases.map(b => "{before}{a}{between}{b}{after}"))
  own = each(names)
  house = House(sample, [Person { id: "p", arabic: own, spelling: "Own" }])
  spellings = house.spell(names.map(arabic => Name { arabic }))
  for at, name in names {
    if name == own {
      expect spellings.outcome(at) == :preferred("Own")
    } else {
      expect spellings.outcome(at) is :flagged(:unsure_person(["p"]))
    }
  }
}

test "a hamza that opens a name may be left off in the list or in the index, wherever it stands" {
  before = each("", "ال", "الْ", "أَلْ", "حَسَن ", "حَسَن الْ", "حَسَن-الْ")
  word = each("أَمِين", "إِمَام", "أُسْطَى")
  forms = ["{before}{word}", "{before}ا{word[2..]}"]
  house = House(sample, [Person { id: "p", arabic: forms[each(0, 1)], spelling: "Own" }])
  spellings = house.spell(forms.map(arabic => Name { arabic }))
  expect spellings.outcome(0) == :preferred("Own") and spellings.outcome(1) == :preferred("Own")
}

test "a lam that loses its sukun takes the fatha of the alif after it" {
  people = [Person { id: "p", arabic: "أَلْاَمِين", spelling: "El-Amine" }]
  expect spell(people, each("أَلاَمِين", "أَلَامِين")) == "by the rules: Alāmīn"
}

// A vowel that keeps a fatha or a shadda off the lam of لا stays, since that's another name without
// it.
fn drop_some_marks(edit rng: random.Rng, arabic: Str) -> Text {
  var text = ""
  for (at, char) in unicode.char_indices(arabic) {
    is_vowel = char is '\u{64b}'..='\u{650}' | '\u{652}'
    stays = not is_vowel or (char != plain.fatha and generate.may_take_alifs_mark(arabic, at))
    if stays or rng.below(3) == 0 { text.push_char(char) }
  }

  text
}

test "a listed name is never spelled by the rules, in any lane or at any length" (seed: u32) {
  var rng = random.new(seed)
  var names = List.filled_by(70, _ => generate.name(edit rng))
  chosen = rng.below(names.size)
  if rng.below(4) == 0 { names[chosen].add(" بَ".repeat(50)) }

  person = Person { id: "p", arabic: names[chosen], spelling: "Own" }
  house = House(generate.style(edit rng), [person])
  names.push(drop_some_marks(edit rng, names[chosen]))
  spellings = house.spell(names.map(arabic => Name { arabic }))
  expect spellings.outcome(chosen) == :preferred("Own")
  expect spellings.outcome(70) is :preferred("Own") | :flagged(:unsure_person(_))
}

test "nor is any other form of it, whatever marks or note it has" (seed: u32) {
  var rng = random.new(seed)
  (rest, family) =
    (generate.name(edit rng).replace(",", ""), generate.name(edit rng).replace(",", ""))
  house = House(generate.style(edit rng), [
    Person {
      id: "p",
      arabic: "{rest} {family}",
      spelling: "Own Name",
      family_arabic: family,
      family_spelling: "Name",
    },
  ])

  forms = ["{rest} {family}", "{family}، {rest}", family]
  names = forms + forms.map(form => "{drop_some_marks(edit rng, form)} (1949–)")
  spellings = house.spell(names.map(arabic => Name { arabic }))
  expect spellings.outcome(0) == :preferred("Own Name")
  expect spellings.outcome(1) == :preferred("Name, Own")
  for at in [2, 5] {
    expect spellings.outcome(at) is :flagged(:unsure_person(["p"]))
  }

  expect spellings.outcome(3) is :preferred("Own Name") | :flagged(:unsure_person(["p"]))
  expect spellings.outcome(4) is :preferred("Name, Own") | :flagged(:unsure_person(["p"]))
}
