// Compares everything that the package returns for an index with the plain version.

import random
import romanize { Entry, House, Name, Person, Spellings }
import unicode
import ../bench/books { Line, Publisher, without_marks }
import ./generate
import ./generate_books {
  few_words, made_up_id, made_up_listing, made_up_note, made_up_people, own_words, retyped,
  some_form, some_titles, ways,
}
import ./helpers { sample }
import ./plain_forms
import ./plain_index

fn expect_outcomes(lines: [Line], spellings: Spellings, expected: [plain_index.Outcome]) {
  expect spellings.size() == lines.size
  for at, line in lines {
    outcome: plain_index.Outcome = match spellings.outcome(at) {
      :by_rules(text, used) => :by_rules(text, used)
      :preferred(text) => :preferred(text)
      :flagged(flag) => :flagged(flag)
    }

    expect (line.arabic, outcome) == (line.arabic, expected[at])
  }
}

fn expect_same_report(style: Str, people: [Person], lines: [Line]) {
  house = House(style, people)
  entries = lines.map(line => line.entry())
  expected = plain_index.check(style, people, entries)
  expect_outcomes(lines, house.spell(lines.map(line => line.name())), expected.outcomes)

  report = house.check(entries)
  expect_outcomes(lines, report.spellings, expected.outcomes)
  expect report.differing == expected.differing
  expect report.unchecked == expected.unchecked
  expect report.inconsistent == expected.inconsistent
  expect report.collisions == expected.collisions
}

test "a book's index gets the plain version's report" {
  set_time_limit(120s)
  var publisher = Publisher(40)
  lines = publisher.index(House(sample, publisher.people), 2_000)
  expect_same_report(sample, publisher.people, lines)
}

test "so does a made-up index, with few names and few ways of writing them" (seed: u32) {
  var rng = random.new(seed)
  style = match seed % 4 {
    0 => copy sample
    1 => sample.replace("ā", "a\u{304}").replace(`"k"`, "\"\u{323}\"")
    else => generate.style(edit rng)
  }

  var names = List.filled_by(1 + rng.below(6), _ => generate.name(edit rng))
  if rng.below(8) == 0 { names[0].add(" بَلَ".repeat(rng.below(40))) }
  people = made_up_people(edit rng, names)
  var lines = List.filled_by(rng.below(30), _ => Line {
    arabic: retyped(edit rng, names[rng.below(names.size)]) + made_up_note(edit rng),
    written: ways[rng.below(ways.size)],
    person: made_up_id(edit rng),
  })

  spellings = House(style, people).spell(lines.map(line => line.name()))
  for at in 0..lines.size {
    right = spellings.outcome(if rng.below(4) == 0 { rng.below(lines.size) } else { at }).spelling()
    if right is some(text) and rng.below(3) != 0 {
      lines[at].written = if rng.below(4) == 0 { unicode.nfd(text) } else { text }
    }

    lines[at].written.add(made_up_note(edit rng))
  }

  expect_same_report(style, people, lines)
}

test "so do long names with few marks, whose flags list many letters" (seed: u32) {
  var rng = random.new(seed)
  style = if seed % 4 == 0 { copy sample } else { generate.style(edit rng) }
  lines = List.filled_by(20, _ => {
    marked = List.filled_by(1 + rng.below(4), _ => generate.name(edit rng)).join(" ")
    Line { arabic: without_marks(edit rng, marked, rng.float()), written: "", person: none }
  })

  expect_same_report(style, [], lines)
}

// Abu and Amr in each case and with few marks, and words that only look like them.
const declined_words = """
  أَبُو أَبِي أَبَا أَبُو أَبِي أَبَا أبو ابي أبا اَبُوْ أَبًا أَبِيّ أُبَيّ أَب أَبَّا أَبَى أَبُوا آبِي الْأَبِي أَبُوه بُو حَبِي عَمْرُو عَمْرِو عمرو
  """

// Ibn as it may be typed, and words that only look like it.
const words_like_ibn = """
  بْن بْنُ بِن بن ابْن اِبْنِ ابن إِبْن أَبَن ٱبْن ابْنًا بُنّ بِّن اّبْن ابَّن بَنَا آبِن ابْنَة لُبْن الْبِن أَبُو أَب
  """

test "so do names and listings with other forms of a word, wherever it stands" (seed: u32) {
  var rng = random.new(seed)
  words = each(declined_words, words_like_ibn).words().list()
  frame = rng.choice([
    "_ نَصْر",
    "نَصْر _",
    "_",
    "_ _",
    "_-نَصْر, _",
    "{"بَ".repeat(rng.between(28, 100))} _ _",
  ]) else panic("there are frames")
  names = List.filled_by(30, _ => {
    parts = frame.split('_').list()
    parts[0] + parts[1..].map(part => words[rng.below(words.size)] + part).join("")
  })

  lines = names.map(arabic => Line {
    arabic,
    written: ways[rng.below(ways.size)],
    person: made_up_id(edit rng),
  })

  expect_same_report(sample, made_up_people(edit rng, names), lines)
}

test "family names are refused, matched and reported as in the plain version" (seed: u32) {
  var rng = random.new(seed)
  choices = few_words.words().list()
  vocabulary = List.filled_by(4, _ => choices[rng.below(choices.size)])
  names = List.filled_by(4, _ => {
    List.filled_by(1 + rng.below(3), _ => copy vocabulary[rng.below(vocabulary.size)])
  })

  spellings = List.filled_by(3, _ => copy own_words[rng.below(own_words.size)])
  var people = List<Person>()
  for _ in 0..8 {
    words = names[rng.below(names.size)]
    people.push(
      made_up_listing(
        edit rng,
        if rng.below(8) == 0 { [some_form(edit rng, words)] } else { words },
        spellings,
      )
    )
    _ = plain_forms.forms_of(people) catch plain_forms.Refused(refused) {
      expect House(sample, people) fails romanize.PersonError { index, .. }
        and index == refused.index
      _ = people.pop()
    }
  }

  var lines = List.filled_by(40, _ => Line {
    arabic: retyped(edit rng, some_form(edit rng, names[rng.below(names.size)]))
      + made_up_note(edit rng),
    written: own_words[rng.below(own_words.size)],
    person: made_up_id(edit rng),
  })

  rights = House(sample, people).spell(lines.map(line => line.name()))
  for at in 0..lines.size {
    if rights.outcome(at).spelling() is some(right) and rng.below(3) != 0 {
      lines[at].written = right
    }

    lines[at].written.add(made_up_note(edit rng))
  }

  expect_same_report(sample, people, lines)
}

// These make listings that open with titles, and others that are what's left without them.
const titled_words = "الشَّيْخ الشَّيْخ الشِّيخ الشيخ أَلشَّيْخ الدُّكْتُور الدكتورة نَصْر نَصْر نصر أَبُو أَبِي"

test "titles are dropped and kept as in the plain version" (seed: u32) {
  var rng = random.new(seed)
  choices = titled_words.words().list()
  longest = List.filled_by(4, _ => copy choices[rng.below(choices.size)])
  spellings = List.filled_by(3, _ => copy own_words[rng.below(own_words.size)])
  var people = List<Person>()
  for _ in 0..rng.below(6) {
    people.push(made_up_listing(edit rng, longest[rng.below(4)..], spellings))
    _ = plain_forms.forms_of(people) catch _ { _ = people.pop() }
  }

  lines = List.filled_by(40, _ => {
    name = some_titles(edit rng) + some_form(edit rng, longest[rng.below(4)..])
    Line {
      arabic: retyped(edit rng, name) + made_up_note(edit rng),
      written: own_words[rng.below(own_words.size)],
      person: made_up_id(edit rng),
    }
  })

  expect_same_report(sample, people, lines)

  // Whatever its words, a listed name is never left to the house rules.
  listed = House(sample, people).spell(people.map(person => Name { arabic: person.arabic }))
  for at in 0..people.size {
    expect listed.outcome(at) is :preferred(_) | :flagged(:unsure_person(_))
  }
}
