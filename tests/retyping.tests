// Types an index or its list of people in another way that shouldn't matter, and expects every
// answer to stay as it was.

import random
import romanize { House, Person }
import ../bench/books { Line, without_marks }
import ./generate
import ./generate_books {
  between_commas_and_hyphens, few_words, made_up_book, made_up_id, made_up_people, retyped,
  some_commas_and_hyphens, some_titles, ways, with_some_fathas,
}
import ./helpers { sample }

fn expect_same_answers(house: House, lines: [Line], changed: [Line]) {
  expect_same_answers_of(house, lines, house, changed)
}

fn expect_same_answers_of(house: House, lines: [Line], changed_house: House, changed: [Line]) {
  before = house.check(lines.map(line => line.entry()))
  after = changed_house.check(changed.map(line => line.entry()))
  spellings = changed_house.spell(changed.map(line => line.name()))
  for at in 0..lines.size {
    expect after.spellings.outcome(at) == before.spellings.outcome(at)
    expect spellings.outcome(at) == before.spellings.outcome(at)
  }

  expect after.differing == before.differing and after.unchecked == before.unchecked
  expect after.inconsistent == before.inconsistent and after.collisions == before.collisions
}

test "a note on the Arabic never changes an entry's answers" (seed: u32) {
  var rng = random.new(seed)
  names = List.filled_by(1 + rng.below(6), _ => generate.name(edit rng))
  house = House(sample, made_up_people(edit rng, names))
  lines = List.filled_by(rng.below(30), _ => Line {
    arabic: retyped(edit rng, names[rng.below(names.size)]),
    written: ways[rng.below(ways.size)],
    person: made_up_id(edit rng),
  })

  noted = lines.map(line => {
    note = rng.choice(["", "()", " (كاتب، 1949)", " ({names[0]}) "]) else panic("there are notes")
    Line { ..line, arabic: line.arabic + note }
  })

  expect_same_answers(house, lines, noted)
}

test "titles never change an entry's answers, if no listing has one" (seed: u32) {
  var rng = random.new(seed)
  names = List.filled_by(1 + rng.below(6), _ => generate.name(edit rng).replace(",", ""))
  house = House(sample, made_up_people(edit rng, names))
  lines = List.filled_by(rng.below(30), _ => Line {
    arabic: without_marks(edit rng, names[rng.below(names.size)], rng.float() / 4.0),
    written: ways[rng.below(ways.size)],
    person: made_up_id(edit rng),
  })

  titled = lines.map(line => Line { ..line, arabic: some_titles(edit rng) + line.arabic })
  expect_same_answers(house, lines, titled)
}

test "commas and hyphens at either end never change an entry's answers" (seed: u32) {
  var rng = random.new(seed)
  (people, lines) = made_up_book(edit rng, few_words)
  relisted = people.map(person => Person {
    ..person,
    arabic: between_commas_and_hyphens(edit rng, person.arabic),
    family_arabic: between_commas_and_hyphens(edit rng, person.family_arabic),
  })

  changed = lines.map(line => {
    note = if rng.chance(0.3) { " (1949){some_commas_and_hyphens(edit rng)}" } else { "" }
    Line {
      ..line,
      arabic: between_commas_and_hyphens(edit rng, line.arabic) + note,
      written: between_commas_and_hyphens(edit rng, line.written),
    }
  })

  expect_same_answers_of(House(sample, people), lines, House(sample, relisted), changed)
}

// These have آ at each place in a word, with other marks, and in each way that it can be encoded.
const words_with_madda = """
  آمِنَة آمِنَة آمنة الْآلُوسِي مَآثِر لَآلِئ بَآ سَآ\u{651}ل آ\u{652}دَم آ\u{650}دَم آ\u{670}دَم نَصْر
  ا\u{653}مِنَة \u{fe81}مِنَة \u{fef5}لِئ
  """

test "a fatha on آ never changes an entry's answers, under any style" (seed: u32) {
  var rng = random.new(seed)
  style = if seed % 2 == 0 { copy sample } else { generate.style(edit rng) }
  (people, lines) = made_up_book(edit rng, words_with_madda)
  relisted = people.map(person => Person {
    ..person,
    arabic: with_some_fathas(edit rng, person.arabic),
    family_arabic: with_some_fathas(edit rng, person.family_arabic),
  })

  changed = lines.map(line => Line { ..line, arabic: with_some_fathas(edit rng, line.arabic) })
  expect_same_answers_of(House(style, people), lines, House(style, relisted), changed)
}
