// Compares the package with the plain version.

import random
import romanize { House, Name }
import unicode
import ./generate
import ./helpers { sample }
import ./plain

// This style shows just how a name was read.
const every_mark = """
  a: [fatha] -> "a"
  i: [kasra] -> "i"
  u: [damma] -> "u"
  doubled: [shadda] -> "+"
  c: [letter] -> "c"
  """

fn expect_agreement(style: Str, names: [Text]) {
  spellings = House(style).spell(names.map(arabic => Name { arabic }))
  rules = plain.parse(style)
  expect spellings.size() == names.size
  for index, arabic in names {
    answer: plain.Answer = match spellings.outcome(index) {
      :by_rules(text, used) => :spelled(text, used)
      :flagged(:missing_vowels(letters)) if not letters.is_empty() =>
        :depends_on_vowel(letters.map(each => (each.letter, each.number)))
      :flagged(:no_rule(symbol)) => :no_rule(symbol)
      else => panic("{arabic} should have been read")
    }

    expect (arabic, answer) == (arabic, plain.spell(rules, arabic))
  }
}

test "made-up styles give the plain version's spellings, rules and flags" (seed: u32) {
  var rng = random.new(seed)
  style = generate.style(edit rng)
  expect_agreement(style, List.filled_by(12, _ => generate.name(edit rng)))
}

test "so does the sample style" (seed: u32) {
  var rng = random.new(seed)
  expect_agreement(sample, List.filled_by(12, _ => generate.name(edit rng)))
}

test "so does every short word of the letters that may be bare by convention" {
  set_time_limit(120s)
  letters = "الويبى".char_list()
  marks = ["", "\u{64f}", "\u{650}", "\u{652}", "\u{651}"]
  syllables = letters.flat_map(letter => marks.map(mark => "{letter}{mark}"))
  before = each("", "ا", "بُ", "بِ", "بَ ال")
  names = syllables.flat_map(first => syllables.map(second => "{before}{first}{second}"))
  expect_agreement(every_mark, names)
}

test "a name's neighbors in the batch make no difference" (seed: u32) {
  var rng = random.new(seed)
  house = House(if seed % 2 == 0 { sample } else { generate.style(edit rng) })

  // Long names, short ones and unreadable ones follow each other through the same lanes.
  var kinds = List.filled_by(6, _ => generate.name(edit rng))
  kinds.extend(["", "{kinds[0]} x", "لَ".repeat(96), "لَ".repeat(97), "لَّ".repeat(49)])
  alone = kinds.map(arabic => house.spell([Name { arabic }]))

  chosen =
    List.filled_by(rng.below(200), at => rng.below(if at / 64 == 1 { 6 } else { kinds.size }))
  together = house.spell(chosen.map(kind => Name { arabic: kinds[kind] }))
  for index, kind in chosen { expect together.outcome(index) == alone[kind].outcome(0) }
}

test "rules that are too large for the machines still apply" {
  long = "بَ".repeat(20)
  style = """
    far: {"ba ".repeat(16)}[ba] -> "f"
    wide: [ta {"ba ".repeat(16)}] -> "w"
    wordy: [jim] -> "a text of over sixteen bytes"
    class one = ta tha dal dhal ra zay sin shin
    class two = ta tha dal dhal sad dad tta zza
    class three = ta tha ra zay sad dad lam nun
    class four = ta dal ra sin sad tta lam fa
    seventeen-classes: [(sun fa qaf)] one two three four -> "p"
    rest: [letter] -> "r"
    a: [fatha] -> "a"
    """

  expect_agreement(style, [long, "تَ{long}", "جَبَ", "تَ".repeat(6), "تَتَتَتَبَ", "بَ".repeat(100)])
}

test "so do the rules of a style with more than a lane can number" {
  house = House("x: [ta] ta -> \"x\"\n".repeat(33_000) + "b: [ba] -> \"b\"")
  expect house.spell([Name { arabic: "بْ" }]).outcome(0) == :by_rules("B", [33_000])
}

test "marking the letters that a flag lists is always enough" (seed: u32) {
  var rng = random.new(seed)
  house = House(if seed % 2 == 0 { sample } else { generate.style(edit rng) })
  names = List.filled_by(12, _ => generate.name(edit rng))
  spellings = house.spell(names.map(arabic => Name { arabic }))
  for index, arabic in names {
    :flagged(:missing_vowels(listed)) = spellings.outcome(index) else continue
    var marked = "", number = 0
    for (at, char) in unicode.char_indices(arabic) {
      marked.push_char(char)
      if not plain.letters.char_list().has(char) { continue }
      number += 1
      if listed.has(romanize.Unmarked { letter: char, number }) {
        choices = if generate.may_take_alifs_mark(arabic, at + char.utf8_size()) { 1 } else { 4 }
        marked.push_char([plain.fatha, plain.kasra, plain.damma, plain.sukun][rng.below(choices)])
      }
    }

    expect house.spell([Name { arabic: marked }]).outcome(0) is not :flagged(:missing_vowels(_))
  }
}

test "a lam whose shadda was typed after its alif only keeps it with a fatha" {
  spellings = House(every_mark).spell(["اللاّ", "اللَاّ", "اللِاّ"].map(arabic => Name { arabic }))
  expect spellings.outcome(0) is :flagged(:missing_vowels([romanize.Unmarked { number: 3, .. }]))
  expect spellings.outcome(1) is :by_rules(_, _)
  expect spellings.outcome(2) is :flagged(:missing_vowels(_))
}

test "a flag lists every letter whose vowel alone can change the spelling" (seed: u32) {
  var rng = random.new(seed)
  style = if seed % 2 == 0 { copy sample } else { generate.style(edit rng) }
  names = List.filled_by(6, _ => generate.name(edit rng))
  spellings = House(style).spell(names.map(arabic => Name { arabic }))
  rules = plain.parse(style)
  for index, arabic in names {
    listed = if spellings.outcome(index) is :flagged(:missing_vowels(letters)) {
      letters.map(each => (each.letter, each.number))
    } else {
      []
    }

    expect (arabic, plain.deciding_letters(rules, arabic).filter(letter => not listed.has(letter)))
      == (arabic, [])
  }
}

test "a rule on the last page that a lane can number is cited by its own number" {
  set_time_limit(120s)
  count = each(256 * 123 - 1, 256 * 123)
  house = House("x: [ta] ta -> \"x\"\n".repeat(count) + "b: [ba] -> \"b\"")
  expect house.spell([Name { arabic: "بْ" }]).outcome(0) == :by_rules("B", [u32(count)])
}
