import unicode
import ../tests/helpers { sample }
import ./reading { read_name }

fn spell_by(style: Str, arabic: Str) -> Text {
  Speller(rules.parse(style)).spell(read_name(arabic)).text
}

fn spell(arabic: Str) -> Text { spell_by(sample, arabic) }

test spell {
  "مُحَمَّد"            => "Muḥammad"
  "مُحَمَّدٌ"            => "Muḥammad"
  "عَلِيّ بْن أَبِي طَالِب" => "ʿAlī ibn Abī Ṭālib"
  "ابن خَلْدُون"       => "Ibn Khaldūn"
  "عَبْدُ الرَّحْمَٰن"      => "ʿAbd al-Raḥmān"
  "عَبْد الله"        => "ʿAbd Allāh"
  "عَبْد اللّٰه"        => "ʿAbd Allāh"
  "عَمْرو بْن الْعَاص"   => "ʿAmr ibn al-ʿĀṣ"
  "إبْرَاهِيم الْأَمِين"  => "Ibrāhīm al-Amīn"
  "الشَّيْخ، حَنَان"     => "al-Shaykh, Ḥanān"
  "لَيْلَى بَعْلَبَكِّي"     => "Laylá Baʿlabakkī"
  "عَائِشَة"           => "ʿĀʾishah"
  "آمِنَة"            => "Āminah"
  "سُمَيَّة"            => "Sumayyah"
  "جَان-پُول"         => "Jān-Pūl"
  "إِيمَان"           => "Īmān"
  "إِيْلِي"            => "Īlī"
  "الْإِيرَانِي"        => "al-Īrānī"
  "إِيَّاس"            => "Iyyās"
  "إِيَاد"            => "Iyād"
  "إلْيَاس"           => "Ilyās"
}

test "an opening hamza writes nothing, and leaves its vowel as it is after any other letter" {
  before = each("", "الْ", "حَسَن ", "حَسَن الْ", "حَسَن-", "حَسَن، ")
  (seat, vowel, latin) = each(
    ("أ", "\u{64e}", "A"),
    ("أ", "\u{64f}", "U"),
    ("إ", "\u{650}", "I"),
    ("أ", "\u{64e}ا", "Ā"),
    ("أ", "\u{64f}و", "Ū"),
    ("إ", "\u{650}ي", "Ī"),
    ("إ", "\u{650}يْ", "Ī"),
    ("أ", "\u{64e}يْ", "Ay"),
    ("إ", "\u{650}يَا", "Iyā"),
  )

  rest = "{vowel}{each("مَان", "د", "سَى")}"
  expected = spell("{before}ب{rest}").replace("B{unicode.lower(latin)}", latin)
  expect spell("{before}{each(seat, "ا")}{rest}") == expected
}

test "the rules behind a spelling are listed in order" {
  speller = Speller(rules.parse(sample))
  used = speller.spell(read_name("أَبُو النُّور")).rules.map(number => speller.rules[number].name)
  expect used.join(" ") == "first-hamza a b long-u article-sun n long-u r case-ending"
}

test "a missing vowel is flagged, with the letters to mark" {
  expect spell("حسَن") fails :missing_vowels([Unmarked { letter: 'ح', number: 1 }])
  expect spell("عَمّ بَكر") fails :missing_vowels([Unmarked { letter: 'ك', number: 4 }])
  expect spell(each("محمد", "زِياد", "الخَطِيب", "اليَاس", "مُحَمّد")) fails :missing_vowels(_)
}

test "an opening إ needs its kasra before a long ي" {
  expect spell("إيْمَان") fails :missing_vowels([Unmarked { letter: 'إ', number: 1 }])
}

test "an alif after the article isn't taken for a long vowel" {
  expect spell("الْاِسْكَنْدَر") == "al-Iskandar"
  expect spell("الْاسْكَنْدَر") fails :missing_vowels([Unmarked { letter: 'ا', number: 3 }])
}

test "nor is the waw before a diphthong" {
  expect spell("سُوَيْد") == "Suwayd"
  expect spell("سُويْد") fails :missing_vowels([Unmarked { letter: 'و', number: 2 }])
}

test "a fatha or a shadda that's typed after لا is the lam's" {
  expect spell("صَلاَح") == "Ṣalāḥ"
  expect spell("نِقُولاَ") == "Niqūlā"
  expect spell("عَلاَّم") == "ʿAllām"
  expect spell("اللاَّذِقِي") == "al-Lādhiqī"
}

test "but not after what may be the article" {
  expect spell("الْاَمِين") == "al-Amīn"
  expect spell("الاَمِين") fails :missing_vowels(_)
}

const consonants = """
  b: [ba] -> "b"
  t: [ta] -> "t"

  """

const silent_vowels = """
  a: [fatha] -> ""
  i: [kasra] -> ""
  u: [damma] -> ""

  """

test "a letter whose capital takes two characters still gets it" {
  expect spell_by(sample.replace(`"kh"`, `"ẖ"`), "خَلِيل") == "H\u{331}alīl"
}

test "a missing vowel isn't flagged if different rules would write the same thing" {
  expect spell_by(consonants + silent_vowels, "بتب") == "Btb"
  expect spell_by(`at: [fatha ta] -> "t"` + "\n" + consonants + silent_vowels, "بتب") == "Btb"
}

test "a spelling that only one combination of vowels changes is flagged" {
  style = `odd: kasra ba damma [ta] -> "T"` + "\n" + consonants + silent_vowels
  expect spell_by(style, "ببت") fails :missing_vowels([_, _, _])
  expect spell_by(style, "بَبت") == "Bbt"
}

test "a vowel that would have no rule isn't assumed to be absent" {
  expect spell_by(consonants, "بتْ") fails :missing_vowels([_])
  expect spell_by(consonants + `a: [fatha] -> ""`, "بتْ") fails :missing_vowels([_])
}

test "a letter with no rule is flagged, whatever the vowels are" {
  expect spell_by(consonants + silent_vowels, each("بَجَ", "بج")) fails :no_rule("jim")
}

test "a long name with no vowels doesn't take exponential time" {
  style = `far: ta ta ta ta ta ta ta ta ta ta ta ta [ba] -> "B"` + "\n" + consonants + silent_vowels
  expect spell_by(style, "ت".repeat(200)) == "T" + "t".repeat(199)
}
