// Makes up lists of people and their indexes, and other ways of typing them.

import random { Rng }
import romanize { Person }
import unicode
import ../bench/books { Line, without_marks }
import ./plain
import ./plain_forms

// Returns the name as someone else might type it, which may leave it readable.
pub fn retyped(edit rng: Rng, arabic: Str) -> Text {
  match rng.below(12) {
    0 | 1 => without_marks(edit rng, arabic, 0.15)
    2 => "\u{200f}{arabic.replace(" ", "  ")}"
    3 => "{arabic}\u{64c}"
    4 => arabic.replace("ا", rng.choice(["أ", "إ"]) else panic("there are two"))
    5 => rng.choice(["", "?", "{arabic}x"]) else panic("there are three")
    6 => arabic.replace(", ", rng.choice([",", " ,"]) else panic("there are two"))
    7 => arabic.replace("-", rng.choice([" - ", " -", "- "]) else panic("there are three"))
    else => arabic
  }
}

// Returns what might follow a name: most often nothing, or else a note or something like one.
pub fn made_up_note(edit rng: Rng) -> Str {
  if rng.below(4) != 0 { return "" }
  notes = [" (1949–)", "(كاتب، 1949)", "\u{200f} (x) \u{200e}", " (x) (y)", " (x", " (x) ب"]
  rng.choice(notes[..] + ["،", " - ", ", (x)", " (x),", "-(x)-"]) else panic("there are notes")
}

pub const ways: List<Text> = [
  "",
  " ",
  "Ā",
  "A\u{304}",
  "B",
  "Own 0",
  "O\u{301}wn 1",
  "\u{212b}",
  "Å",
]

const own_spellings: List<Text> = [
  "Own 0",
  "O\u{301}wn 1",
  "Own 0",
  "O\u{301}wn 1 (1949–)",
  "Own 0,",
]

pub fn made_up_people(edit rng: Rng, names: [Text]) -> List<Person> {
  List.filled_by(rng.below(4), _ => {
    number = rng.below(own_spellings.size)
    arabic = without_marks(edit rng, names[rng.below(names.size)], F64(rng.below(2)))
    Person { id: "p{number}", arabic, spelling: own_spellings[number] }
  })
}

pub fn made_up_id(edit rng: Rng) -> Text? {
  match rng.below(12) {
    0 | 1 => "p{rng.below(5)}"
    2 | 3 => rng.choice(["", " ", "\t\u{a0}", " p0"]) else panic("there are four")
    else => none
  }
}

// Few words make for many rivals, and for family names that are other people's whole names.
pub const few_words = "نَصْر نَصْر نصر نَصَر عَمْرُو عَمْرِو أَبُو أَبِي أَبَا الشَّيْخ بْن ابْن رِضَا رِضًا جَان-بُول"
pub const own_words: List<Text> = ["A B", "A B C", "B C", "C", "A Ā", "A (B) C", "A B (C)", "B, A"]

// The family name is usually the listing's last words, and otherwise may well be refused.
pub fn made_up_listing(edit rng: Rng, words: [Text], spellings: [Text]) -> Person {
  number = rng.below(spellings.size)
  whole = Person { id: "p{number}", arabic: words.join(" "), spelling: spellings[number] }
  if rng.below(4) == 0 { return whole }

  latin = unicode.nfd(whole.spelling).split(' ').map(word => copy word)
  family = words.last_items(1 + rng.below(2)).join(" ")
  Person {
    ..whole,
    family_arabic: if rng.below(4) == 0 { retyped(edit rng, family) } else { family },
    family_spelling: latin.last_items(if rng.below(4) == 0 { rng.below(3) } else { 1 }).join(" "),
  }
}

// Returns the whole name, some of its last words, or those and then the rest after a comma.
pub fn some_form(edit rng: Rng, words: [Text]) -> Text {
  start = rng.below(words.size)
  family = words[start..].join(" ")
  if start == 0 or rng.below(2) == 0 { family } else { "{family}, {words[..start].join(" ")}" }
}

const titles = [
  "الشَّيْخ ",
  "الشيخ ",
  "الشِّيخُ  ",
  "الشَُيخ ",
  "الدُّكْتُور ",
  "الدكتورة ",
  "الدكتـور ",
  "د. ",
  "\u{200f}د.",
]

pub fn some_titles(edit rng: Rng) -> Text {
  List.filled_by(rng.below(3), _ => titles[rng.below(titles.size)]).join("")
}

// Returns people with and without family names, and an index of their names in every form. Some
// have titles, lack vowels or can't be read.
pub fn made_up_book(edit rng: Rng, vocabulary: Str) -> (List<Person>, List<Line>) {
  choices = vocabulary.words().list()
  names = List.filled_by(3, _ => {
    List.filled_by(1 + rng.below(3), _ => copy choices[rng.below(choices.size)])
  })

  var people = List<Person>()
  for _ in 0..rng.below(5) {
    people.push(made_up_listing(edit rng, names[rng.below(names.size)], own_words))
    _ = plain_forms.forms_of(people) catch _ { _ = people.pop() }
  }

  lines = List.filled_by(30, _ => {
    name = some_titles(edit rng).replace("\u{200f}", "")
      + some_form(edit rng, names[rng.below(names.size)])
    Line {
      arabic: if rng.chance(0.2) { "{name}?" } else { name },
      written: own_words[rng.below(own_words.size)],
      person: made_up_id(edit rng),
    }
  })

  (people, lines)
}

const commas_and_hyphens = ",،\u{fe10}\u{fe50}\u{ff0c}-\u{2010}\u{2011}\u{fe63}\u{ff0d}"

// Returns nothing, or else commas and hyphens with spaces and direction marks beside them.
pub fn some_commas_and_hyphens(edit rng: Rng) -> Text {
  var text = ""
  for _ in 0..rng.below(3) {
    for chars in [" \u{a0}\u{61c}", commas_and_hyphens, " \t\u{200f}"] {
      char = rng.choice(chars.char_list()) else panic("there are some")
      if chars == commas_and_hyphens or rng.chance(0.5) { text.push_char(char) }
    }
  }

  text
}

pub fn between_commas_and_hyphens(edit rng: Rng, text: Str) -> Text {
  some_commas_and_hyphens(edit rng) + text + some_commas_and_hyphens(edit rng)
}

// Types a fatha or two before or after some of the marks of each آ.
pub fn with_some_fathas(edit rng: Rng, text: Str) -> Text {
  var typed = "", is_on_madda = false
  for char in text.chars {
    if char == '\u{653}' and rng.chance(0.3) { typed.push_char(plain.fatha) }
    typed.push_char(char)
    is_on_madda = char is 'آ' | '\u{653}' | '\u{fe81}' | '\u{fef5}'
      or (is_on_madda and plain.marks.chars.has(char))
    if is_on_madda { typed.add("{plain.fatha}".repeat(rng.below(3))) }
  }

  typed
}
