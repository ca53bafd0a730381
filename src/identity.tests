import random
import ../bench/books { without_marks }
import ../tests/generate
import ../tests/plain_identity as plain

fn identities(first: Str, second: Str) -> (Identity, Identity) {
  decoded = decoder.decode(2, at => if at == 0 { first } else { second })
  (identity_of(decoded, decoded.names[0]), identity_of(decoded, decoded.names[1]))
}

type Relation = same | first_covers | may_be_same | different

fn relation(first: Str, second: Str) -> Relation {
  (a, b) = identities(first, second)
  if not may_be_same(a, b) { return :different }

  expect fingerprint(a) == fingerprint(b)
  if not covers(a, b) { :may_be_same } else if covers(b, a) { :same } else { :first_covers }
}

test relation {
  "أِمَام", "أمَام"               => :may_be_same
  "أَمَام", "إِمَام"               => :different
  "نُور", "نُوْر"                 => :same
  "مُوَسَى", "مُوسَى"               => :may_be_same
  "مُحَمَّد عَلِي", "مُحَمَّدٌ عَلِيٌّ"       => :same
  "إِبْرَاهِيم", "إبْرَاهِيم"         => :same
  "أَحْمَد", "اَحْمَد"               => :same
  "الرَّحْمَٰن", "اَلْرَحْمَن"           => :same
  "محمد الخطيب", "مُحَمَّد الْخَطِيب" => :first_covers
  "الياس", "إِلْيَاس"             => :first_covers
  "عبد الله", "عَبْدُ اللّٰهِ"       => :first_covers
  "حَسَن", "حسن"                 => :may_be_same
  "حَسن", "حسَن"                 => :may_be_same
  "حَسَن", "حُسْن"                 => :different
  "حَسَن", "حَسَّن"                 => :different
  "حَسَن", "حَسَن حَسَن"             => :different
  "أمام", "إمام"               => :may_be_same
  "حَسَن", "حَسَنًا"                => :first_covers
  "رِضَا", "رِضًا"                 => :same
  "هُدَى", "هُدًى"                 => :same
  "حَسَن", "حَسَنَا"                => :different
  "حسن", "حسنا"                => :different
  "حَنَّا", "حَنَا"                 => :different
  "مُلَّا", "مُلاَّ"                 => :same
  "اّ", "?"                     => :different
  "الْأَمِين", "الْاَمِين"           => :same
  "الامين", "الْأَمِين"           => :first_covers
  "الْأَمَام", "الْإِمَام"           => :different
  "سَأَل", "سَال"                 => :different
}

// Returns the name with some of its marks or hamzas changed, and perhaps another ending.
fn varied(edit rng: random.Rng, arabic: Str) -> Text {
  var text = ""
  for char in without_marks(edit rng, arabic, F64(rng.below(3)) / 8.0).chars {
    others =
      (if char is 'ا' | 'أ' | 'إ' { "اأإ" } else { "\u{64e}\u{650}\u{652}\u{670}" }).char_list()
    text.push_char(
      if others.has(char) and rng.below(8) == 0 { others[rng.below(others.size)] } else { char }
    )
  }

  text + (rng.choice(["", "", "", "ا", "\u{64b}ا", "ا\u{64b}"]) else panic("there are endings"))
}

fn expect_plain_comparison(first: Str, second: Str) {
  (a, b) = identities(first, second)
  plain_a = plain.identity_of(first) catch _ { return }
  plain_b = plain.identity_of(second) catch _ { return }
  expect may_be_same(a, b) == plain.may_be_same(plain_a, plain_b)
  expect covers(a, b) == plain.covers(plain_a, plain_b)
  expect (a.map(key_of) == b.map(key_of))
    == (plain_a.map(each => (each.letter, each.forms, each.has_alif))
      == plain_b.map(each => (each.letter, each.forms, each.has_alif)))
}

test "names compare as they do in the plain version" (seed: u32) {
  var rng = random.new(seed)
  arabic = "بَ".repeat(rng.below(2) * rng.below(70)) + " " + generate.name(edit rng)
  for _ in 0..20 {
    expect_plain_comparison(varied(edit rng, arabic.trim()), varied(edit rng, arabic.trim()))
  }
}

test "so do Amr and the words like it, at any place in a name" {
  before = each("", "ال", "بَ-", "عَمْرُو ", "{"بَ".repeat(each(27..33))} ")
  stem = each("عَمْر", "عُمَر", "عَّمَّر", "عَمْرّ", "غَمْر", "مَر")
  after = each("و", "وّ", "و بَ", "و، بَ", "وا", "ون", "ي")
  mark = each("", "\u{650}", "\u{64c}")
  expect_plain_comparison("{before}{stem}{mark}{after}", "{before}{stem}\u{64f}{after}")
}
