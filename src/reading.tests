// Lists a name's symbols, with ? for a missing vowel.
fn describe(text: Str) -> Text {
  shown = read_name(text).filter(symbol => symbol != symbols.no_mark)
  shown.map(symbol => if symbol == missing { "?" } else { symbols.name_of(symbol) }).join(" ")
}

test "a doubled letter appears twice, whichever mark was typed first" {
  text = each("ر\u{651}\u{64e}", "ر\u{64e}\u{651}", "ر\u{651}\u{64e}\u{651}\u{64e}")
  expect describe(text) == "ra shadda ra fatha"
}

test "a dagger alif absorbs a fatha" {
  expect describe(each("م\u{64e}\u{670}", "م\u{670}\u{64e}", "م\u{670}")) == "mim dagger_alif"
}

test "long vowels aren't missing anything" {
  expect describe("نُور") == "nun damma waw sukun ra ?"
  expect describe("مُنَى") == "mim damma nun fatha alif_maqsura sukun"
  expect describe("رَامِي") == "ra fatha alif sukun mim kasra ya sukun"
}

test "a waw or a ya that may be a consonant is missing its vowel" {
  expect describe("نور") == "nun ? waw ? ra ?"
  expect describe("زِياد") == "zay kasra ya ? alif sukun dal ?"
  expect describe("مُوفَّق").starts_with("mim damma waw ? fa shadda")
  expect describe("رِيو") == "ra kasra ya ? waw ?"
}

test "an unmarked alif starts the article only if the marks after it say so" {
  expect describe("الْحَج") == "alif fatha lam sukun hha fatha jim ?"
  expect describe("الرَّب") == "alif fatha lam sukun ra shadda ra fatha ba ?"
  expect describe("اليَاس").starts_with("alif ? lam ?")
  expect describe("الْتِزَام").starts_with("alif ? lam sukun")
  expect describe("غَاليَّة").starts_with("ghayn fatha alif sukun lam ?")
}

test "how a name was typed makes no difference" {
  typed = each(
    "  أَبُو \t لَا ",
    "\u{200f}أَبُو\u{a0}لَا\u{200e}",
    "أَبُـــو لَا",
    "أَبُو ـ لَا",
    "ا\u{64e}\u{654}بُو لَا",
    "\u{fe83}\u{64e}\u{fe91}\u{64f}\u{feee} \u{fedf}\u{64e}\u{fe8e}",
  )
  expect read_name(typed) == read_name("أَبُو لَا")
}

test "a mark's presentation form is that mark" {
  expect read_name("مُحَم\u{fc60}د") == read_name("مُحَمَّد")
}

test "so is every presentation form that's drawn as marks alone, or on a tatweel" {
  var count = 0
  for code in 0xfb50..0xfeff {
    form = Char.of(u32(code)) else panic("it's a character")
    marks = unicode.nfkc("{form}").trim().replace(tatweel, "")
    if not marks.chars.all(char => symbols.of_char(char) is some(each) and symbols.is_mark(each)) {
      continue
    }

    count += 1
    expect (code, read_name("ب{form}ت")) == (code, read_name("ب{marks}ت"))
  }

  expect count == 23
}

test "spaces before a comma or another space, or at either end, make no difference" {
  (comma, extra) = (each(",", "،", "\u{ff0c}"), each(" ", "  ", "\t", "\u{a0}", " \u{200f}"))
  parts = ["", "خُورِي", "{comma}", " أَبُو", " سَعْد", "{comma}", " عَلِيّ", ""]
  at = each(1..parts.size)
  typed = parts[..at].join("") + extra + parts[at..].join("")
  expect read_name(typed) == read_name(parts.join(""))
}

test "a character is a comma, a hyphen or skipped exactly if it would be read that way" {
  set_time_limit(120s)
  for code in 0..0x10000 {
    char = Char.of(u32(code)) else continue
    name = read_name("ب{char}ت") catch _ { [] }
    expect (code, has_comma("x{char}x")) == (code, name.has(symbols.comma))
    expect (code, is_hyphen(char)) == (code, name.has(symbols.hyphen))
    expect (code, is_skipped(char)) == (code, name == read_name("بت"))
  }
}

// Returns the letters and separators that were read.
fn spacing(text: Str) -> Text {
  shown = read_name(text).filter(symbol => not symbols.is_mark(symbol))
  shown
    .map(symbol => if symbol == symbols.space { " " } else { "{symbols.char_of(symbol)}" })
    .join("")
}

test "whatever spaces are typed beside commas and hyphens, only a comma's next letter gets one" {
  tidy = each("ب, ت", "ب-ت", "ب-, ت", "ب,-ت", "ب,, ت", "ب--ت", ", ب-", "-ب,", "ب-ت, ث")
  (comma, hyphen) = each((",", "-"), ("،", "\u{2010}"))
  var typed = ""
  for char in tidy.replace(" ", "").chars { typed.add("{char}{each("", " ", "\u{a0} ")}") }
  expect spacing(typed.replace(",", comma).replace("-", hyphen)) == tidy
}

// Every way of typing a fatha and a shadda on the lam of لا, on its alif or on both.
fn marks_of_lam_alif() -> (Text, Text) {
  ways = ["", "\u{64e}", "\u{651}", "\u{64e}\u{651}", "\u{651}\u{64e}"]
  (ways[each(0..ways.size)], ways[each(0..ways.size)])
}

test "the lam of لا has the same marks whether they're typed before its alif or after" {
  before = each("", "بَ", "ال", "أَ", "بَا", "ا ", "ا-", "لا")
  (early, late) = marks_of_lam_alif()
  after = each("", "ب", "\u{64b}", "\u{650}ب")
  typed = each("ل{early}ا{late}", "ل{early}ـٱ{late}", "\u{fefb}{early}{late}")
  expect read_name("{before}{typed}{after}") == read_name("{before}ل{early}{late}ا{after}")
}

test "they stay on the alif if the lam has another vowel, or follows a word's opening alif" {
  (shadda, late) = (each("", "\u{651}"), each("\u{64e}", "\u{651}\u{64e}", "\u{64e}\u{651}"))
  start = each(
    "بَل{each("\u{652}", "\u{650}", "\u{64f}", "\u{64b}", "\u{670}")}",
    "{each("", "ب ", "ب-")}{each("ا", "اَ", "ٱ", "اّ")}ل{each("", "\u{64e}")}",
  )

  expect describe("{start}{shadda}ا{late}")
    .ends_with(if late.contains("\u{651}") { "alif shadda alif fatha" } else { "alif fatha" })
}

test "text that isn't a name is refused" {
  expect read_name(each("", " ", "-", "\u{200f}")) fails :no_letters
  expect read_name("عَلِيx") fails :unknown_character('x')
  expect read_name(each("\u{64e}ب", "ب \u{64e}", "ب-\u{651}")) fails :stray_mark
  expect read_name("ب\u{64e}\u{650}") fails :conflicting_marks
}

test "letters and marks always take turns" (text: Text) {
  name = read_name("بَ{text}") catch _ { return }
  expect name.size % 2 == 0
  for at, symbol in name { expect symbols.is_mark(symbol) == (at % 2 == 1) }
}
