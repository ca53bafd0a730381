// Compares everything that the package returns for an index with the plain version.

import random { Rng }
import romanize { Entry, House, Name, Person, Spellings }
import unicode
import ../bench/books { Line, Publisher, without_marks }
import ./generate
import ./helpers { sample }
import ./plain
import ./plain_forms
import ./plain_index

fn expect_outcomes(lines: [Line], spellings: Spellings, expected: [plain_index.Outcome]) {
  expect spellings.size() == lines.size
  for at, line in lines {
    outcome: plain_index.Outcome = match spellings.outcome(at) {
      :by_rules(text, used) => :by_rules(text, used)
      :preferred(text) => :preferred(text)
      :flagged(flag) => :flagged(flag)
    }

    expect (line.arabic, outcome) == (line.arabic, expected[at])
  }
}

fn expect_same_report(style: Str, people: [Person], lines: [Line]) {
  house = House(style, people)
  entries = lines.map(line => line.entry())
  expected = plain_index.check(style, people, entries)
  expect_outcomes(lines, house.spell(lines.map(line => line.name())), expected.outcomes)

  report = house.check(entries)
  expect_outcomes(lines, report.spellings, expected.outcomes)
  expect report.differing == expected.differing
  expect report.unchecked == expected.unchecked
  expect report.inconsistent == expected.inconsistent
  expect report.collisions == expected.collisions
}

test "a book's index gets the plain version's report" {
  set_time_limit(120s)
  var publisher = Publisher(40)
  lines = publisher.index(House(sample, publisher.people), 2_000)
  expect_same_report(sample, publisher.people, lines)
}

// Returns the name as someone else might type it, which may leave it readable.
fn retyped(edit rng: Rng, arabic: Str) -> Text {
  match rng.below(12) {
    0 | 1 => without_marks(edit rng, arabic, 0.15)
    2 => "\u{200f}{arabic.replace(" ", "  ")}"
    3 => "{arabic}\u{64c}"
    4 => arabic.replace("ا", rng.choice(["أ", "إ"]) else panic("there are two"))
    5 => rng.choice(["", "?", "{arabic}x"]) else panic("there are three")
    6 => arabic.replace(", ", rng.choice([",", " ,"]) else panic("there are two"))
    7 => arabic.replace("-", rng.choice([" - ", " -", "- "]) else panic("there are three"))
    else => arabic
  }
}

// Returns what might follow a name: most often nothing, or else a note or something like one.
fn made_up_note(edit rng: Rng) -> Str {
  if rng.below(4) != 0 { return "" }
  notes = [" (1949–)", "(كاتب، 1949)", "\u{200f} (x) \u{200e}", " (x) (y)", " (x", " (x) ب"]
  rng.choice(notes[..] + ["،", " - ", ", (x)", " (x),", "-(x)-"]) else panic("there are notes")
}

const ways: List<Text> = ["", " ", "Ā", "A\u{304}", "B", "Own 0", "O\u{301}wn 1", "\u{212b}", "Å"]

const own_spellings: List<Text> = [
  "Own 0",
  "O\u{301}wn 1",
  "Own 0",
  "O\u{301}wn 1 (1949–)",
  "Own 0,",
]

fn made_up_people(edit rng: Rng, names: [Text]) -> List<Person> {
  List.filled_by(rng.below(4), _ => {
    number = rng.below(own_spellings.size)
    arabic = without_marks(edit rng, names[rng.below(names.size)], F64(rng.below(2)))
    Person { id: "p{number}", arabic, spelling: own_spellings[number] }
  })
}

fn made_up_id(edit rng: Rng) -> Text? {
  match rng.below(12) {
    0 | 1 => "p{rng.below(5)}"
    2 | 3 => rng.choice(["", " ", "\t\u{a0}", " p0"]) else panic("there are four")
    else => none
  }
}

test "so does a made-up index, with few names and few ways of writing them" (seed: u32) {
  var rng = random.new(seed)
  style = match seed % 4 {
    0 => copy sample
    1 => sample.replace("ā", "a\u{304}").replace(`"k"`, "\"\u{323}\"")
    else => generate.style(edit rng)
  }

  var names = List.filled_by(1 + rng.below(6), _ => generate.name(edit rng))
  if rng.below(8) == 0 { names[0].add(" بَلَ".repeat(rng.below(40))) }
  people = made_up_people(edit rng, names)
  var lines = List.filled_by(rng.below(30), _ => Line {
    arabic: retyped(edit rng, names[rng.below(names.size)]) + made_up_note(edit rng),
    written: ways[rng.below(ways.size)],
    person: made_up_id(edit rng),
  })

  spellings = House(style, people).spell(lines.map(line => line.name()))
  for at in 0..lines.size {
    right = spellings.outcome(if rng.below(4) == 0 { rng.below(lines.size) } else { at }).spelling()
    if right is some(text) and rng.below(3) != 0 {
      lines[at].written = if rng.below(4) == 0 { unicode.nfd(text) } else { text }
    }

    lines[at].written.add(made_up_note(edit rng))
  }

  expect_same_report(style, people, lines)
}

test "so do long names with few marks, whose flags list many letters" (seed: u32) {
  var rng = random.new(seed)
  style = if seed % 4 == 0 { copy sample } else { generate.style(edit rng) }
  lines = List.filled_by(20, _ => {
    marked = List.filled_by(1 + rng.below(4), _ => generate.name(edit rng)).join(" ")
    Line { arabic: without_marks(edit rng, marked, rng.float()), written: "", person: none }
  })

  expect_same_report(style, [], lines)
}

// Abu and Amr in each case and with few marks, and words that only look like them.
const declined_words = """
  أَبُو أَبِي أَبَا أَبُو أَبِي أَبَا أبو ابي أبا اَبُوْ أَبًا أَبِيّ أُبَيّ أَب أَبَّا أَبَى أَبُوا آبِي الْأَبِي أَبُوه بُو حَبِي عَمْرُو عَمْرِو عمرو
  """

// Ibn as it may be typed, and words that only look like it.
const words_like_ibn = """
  بْن بْنُ بِن بن ابْن اِبْنِ ابن إِبْن أَبَن ٱبْن ابْنًا بُنّ بِّن اّبْن ابَّن بَنَا آبِن ابْنَة لُبْن الْبِن أَبُو أَب
  """

test "so do names and listings with other forms of a word, wherever it stands" (seed: u32) {
  var rng = random.new(seed)
  words = each(declined_words, words_like_ibn).words().list()
  frame = rng.choice([
    "_ نَصْر",
    "نَصْر _",
    "_",
    "_ _",
    "_-نَصْر, _",
    "{"بَ".repeat(rng.between(28, 100))} _ _",
  ]) else panic("there are frames")
  names = List.filled_by(30, _ => {
    parts = frame.split('_').list()
    parts[0] + parts[1..].map(part => words[rng.below(words.size)] + part).join("")
  })

  lines = names.map(arabic => Line {
    arabic,
    written: ways[rng.below(ways.size)],
    person: made_up_id(edit rng),
  })

  expect_same_report(sample, made_up_people(edit rng, names), lines)
}

fn expect_same_answers(house: House, lines: [Line], changed: [Line]) {
  expect_same_answers_of(house, lines, house, changed)
}

fn expect_same_answers_of(house: House, lines: [Line], changed_house: House, changed: [Line]) {
  before = house.check(lines.map(line => line.entry()))
  after = changed_house.check(changed.map(line => line.entry()))
  spellings = changed_house.spell(changed.map(line => line.name()))
  for at in 0..lines.size {
    expect after.spellings.outcome(at) == before.spellings.outcome(at)
    expect spellings.outcome(at) == before.spellings.outcome(at)
  }

  expect after.differing == before.differing and after.unchecked == before.unchecked
  expect after.inconsistent == before.inconsistent and after.collisions == before.collisions
}

test "a note on the Arabic never changes an entry's answers" (seed: u32) {
  var rng = random.new(seed)
  names = List.filled_by(1 + rng.below(6), _ => generate.name(edit rng))
  house = House(sample, made_up_people(edit rng, names))
  lines = List.filled_by(rng.below(30), _ => Line {
    arabic: retyped(edit rng, names[rng.below(names.size)]),
    written: ways[rng.below(ways.size)],
    person: made_up_id(edit rng),
  })

  noted = lines.map(line => {
    note = rng.choice(["", "()", " (كاتب، 1949)", " ({names[0]}) "]) else panic("there are notes")
    Line { ..line, arabic: line.arabic + note }
  })

  expect_same_answers(house, lines, noted)
}

// Few words make for many rivals, and for family names that are other people's whole names.
const few_words = "نَصْر نَصْر نصر نَصَر عَمْرُو عَمْرِو أَبُو أَبِي أَبَا الشَّيْخ بْن ابْن رِضَا رِضًا جَان-بُول"
const own_words: List<Text> = ["A B", "A B C", "B C", "C", "A Ā", "A (B) C", "A B (C)", "B, A"]

// The family name is usually the listing's last words, and otherwise may well be refused.
fn made_up_listing(edit rng: Rng, words: [Text], spellings: [Text]) -> Person {
  number = rng.below(spellings.size)
  whole = Person { id: "p{number}", arabic: words.join(" "), spelling: spellings[number] }
  if rng.below(4) == 0 { return whole }

  latin = unicode.nfd(whole.spelling).split(' ').map(word => copy word)
  family = words.last_items(1 + rng.below(2)).join(" ")
  Person {
    ..whole,
    family_arabic: if rng.below(4) == 0 { retyped(edit rng, family) } else { family },
    family_spelling: latin.last_items(if rng.below(4) == 0 { rng.below(3) } else { 1 }).join(" "),
  }
}

// Returns the whole name, some of its last words, or those and then the rest after a comma.
fn some_form(edit rng: Rng, words: [Text]) -> Text {
  start = rng.below(words.size)
  family = words[start..].join(" ")
  if start == 0 or rng.below(2) == 0 { family } else { "{family}, {words[..start].join(" ")}" }
}

test "family names are refused, matched and reported as in the plain version" (seed: u32) {
  var rng = random.new(seed)
  choices = few_words.words().list()
  vocabulary = List.filled_by(4, _ => choices[rng.below(choices.size)])
  names = List.filled_by(4, _ => {
    List.filled_by(1 + rng.below(3), _ => copy vocabulary[rng.below(vocabulary.size)])
  })

  spellings = List.filled_by(3, _ => copy own_words[rng.below(own_words.size)])
  var people = List<Person>()
  for _ in 0..8 {
    words = names[rng.below(names.size)]
    people.push(
      made_up_listing(
        edit rng,
        if rng.below(8) == 0 { [some_form(edit rng, words)] } else { words },
        spellings,
      )
    )
    _ = plain_forms.forms_of(people) catch plain_forms.Refused(refused) {
      expect House(sample, people) fails romanize.PersonError { index, .. }
        and index == refused.index
      _ = people.pop()
    }
  }

  var lines = List.filled_by(40, _ => Line {
    arabic: retyped(edit rng, some_form(edit rng, names[rng.below(names.size)]))
      + made_up_note(edit rng),
    written: own_words[rng.below(own_words.size)],
    person: made_up_id(edit rng),
  })

  rights = House(sample, people).spell(lines.map(line => line.name()))
  for at in 0..lines.size {
    if rights.outcome(at).spelling() is some(right) and rng.below(3) != 0 {
      lines[at].written = right
    }

    lines[at].written.add(made_up_note(edit rng))
  }

  expect_same_report(sample, people, lines)
}

const titles = [
  "الشَّيْخ ",
  "الشيخ ",
  "الشِّيخُ  ",
  "الشَُيخ ",
  "الدُّكْتُور ",
  "الدكتورة ",
  "الدكتـور ",
  "د. ",
  "\u{200f}د.",
]

fn some_titles(edit rng: Rng) -> Text {
  List.filled_by(rng.below(3), _ => titles[rng.below(titles.size)]).join("")
}

// These make listings that open with titles, and others that are what's left without them.
const titled_words = "الشَّيْخ الشَّيْخ الشِّيخ الشيخ أَلشَّيْخ الدُّكْتُور الدكتورة نَصْر نَصْر نصر أَبُو أَبِي"

test "titles are dropped and kept as in the plain version" (seed: u32) {
  var rng = random.new(seed)
  choices = titled_words.words().list()
  longest = List.filled_by(4, _ => copy choices[rng.below(choices.size)])
  spellings = List.filled_by(3, _ => copy own_words[rng.below(own_words.size)])
  var people = List<Person>()
  for _ in 0..rng.below(6) {
    people.push(made_up_listing(edit rng, longest[rng.below(4)..], spellings))
    _ = plain_forms.forms_of(people) catch _ { _ = people.pop() }
  }

  lines = List.filled_by(40, _ => {
    name = some_titles(edit rng) + some_form(edit rng, longest[rng.below(4)..])
    Line {
      arabic: retyped(edit rng, name) + made_up_note(edit rng),
      written: own_words[rng.below(own_words.size)],
      person: made_up_id(edit rng),
    }
  })

  expect_same_report(sample, people, lines)

  // Whatever its words, a listed name is never left to the house rules.
  listed = House(sample, people).spell(people.map(person => Name { arabic: person.arabic }))
  for at in 0..people.size {
    expect listed.outcome(at) is :preferred(_) | :flagged(:unsure_person(_))
  }
}

test "titles never change an entry's answers, if no listing has one" (seed: u32) {
  var rng = random.new(seed)
  names = List.filled_by(1 + rng.below(6), _ => generate.name(edit rng).replace(",", ""))
  house = House(sample, made_up_people(edit rng, names))
  lines = List.filled_by(rng.below(30), _ => Line {
    arabic: without_marks(edit rng, names[rng.below(names.size)], rng.float() / 4.0),
    written: ways[rng.below(ways.size)],
    person: made_up_id(edit rng),
  })

  titled = lines.map(line => Line { ..line, arabic: some_titles(edit rng) + line.arabic })
  expect_same_answers(house, lines, titled)
}

const signs = ",،\u{fe10}\u{fe50}\u{ff0c}-\u{2010}\u{2011}\u{fe63}\u{ff0d}"

// Returns nothing, or else commas and hyphens with spaces and direction marks beside them.
fn some_signs(edit rng: Rng) -> Text {
  var text = ""
  for _ in 0..rng.below(3) {
    for chars in [" \u{a0}\u{61c}", signs, " \t\u{200f}"] {
      char = rng.choice(chars.char_list()) else panic("there are some")
      if chars == signs or rng.chance(0.5) { text.push_char(char) }
    }
  }

  text
}

fn between_signs(edit rng: Rng, text: Str) -> Text {
  some_signs(edit rng) + text + some_signs(edit rng)
}

// Returns people with and without family names, and an index of their names in every form. Some
// have titles, lack vowels or can't be read.
fn made_up_book(edit rng: Rng, vocabulary: Str) -> (List<Person>, List<Line>) {
  choices = vocabulary.words().list()
  names = List.filled_by(3, _ => {
    List.filled_by(1 + rng.below(3), _ => copy choices[rng.below(choices.size)])
  })

  var people = List<Person>()
  for _ in 0..rng.below(5) {
    people.push(made_up_listing(edit rng, names[rng.below(names.size)], own_words))
    _ = plain_forms.forms_of(people) catch _ { _ = people.pop() }
  }

  lines = List.filled_by(30, _ => {
    name = some_titles(edit rng).replace("\u{200f}", "")
      + some_form(edit rng, names[rng.below(names.size)])
    Line {
      arabic: if rng.chance(0.2) { "{name}?" } else { name },
      written: own_words[rng.below(own_words.size)],
      person: made_up_id(edit rng),
    }
  })

  (people, lines)
}

test "commas and hyphens at either end never change an entry's answers" (seed: u32) {
  var rng = random.new(seed)
  (people, lines) = made_up_book(edit rng, few_words)
  relisted = people.map(person => Person {
    ..person,
    arabic: between_signs(edit rng, person.arabic),
    family_arabic: between_signs(edit rng, person.family_arabic),
  })

  changed = lines.map(line => {
    note = if rng.chance(0.3) { " (1949){some_signs(edit rng)}" } else { "" }
    Line {
      ..line,
      arabic: between_signs(edit rng, line.arabic) + note,
      written: between_signs(edit rng, line.written),
    }
  })

  expect_same_answers_of(House(sample, people), lines, House(sample, relisted), changed)
}

// These have آ at each place in a word, with other marks, and in each way that it can be encoded.
const words_with_madda = """
  آمِنَة آمِنَة آمنة الْآلُوسِي مَآثِر لَآلِئ بَآ سَآ\u{651}ل آ\u{652}دَم آ\u{650}دَم آ\u{670}دَم نَصْر
  ا\u{653}مِنَة \u{fe81}مِنَة \u{fef5}لِئ
  """

// Types a fatha or two before or after some of the marks of each آ.
fn with_some_fathas(edit rng: Rng, text: Str) -> Text {
  var typed = "", is_on_madda = false
  for char in text.chars {
    if char == '\u{653}' and rng.chance(0.3) { typed.push_char(plain.fatha) }
    typed.push_char(char)
    is_on_madda = char is 'آ' | '\u{653}' | '\u{fe81}' | '\u{fef5}'
      or (is_on_madda and plain.marks.chars.has(char))
    if is_on_madda { typed.add("{plain.fatha}".repeat(rng.below(3))) }
  }

  typed
}

test "a fatha on آ never changes an entry's answers, under any style" (seed: u32) {
  var rng = random.new(seed)
  style = if seed % 2 == 0 { copy sample } else { generate.style(edit rng) }
  (people, lines) = made_up_book(edit rng, words_with_madda)
  relisted = people.map(person => Person {
    ..person,
    arabic: with_some_fathas(edit rng, person.arabic),
    family_arabic: with_some_fathas(edit rng, person.family_arabic),
  })

  changed = lines.map(line => Line { ..line, arabic: with_some_fathas(edit rng, line.arabic) })
  expect_same_answers_of(House(style, people), lines, House(style, relisted), changed)
}
