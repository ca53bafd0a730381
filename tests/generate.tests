// Makes up styles, names and short texts. The styles and names favor a few letters, so that rules
// often fit and often compete.

import random { Rng }
import ./plain

const common_letters = "اللوييبتشةى"

const outputs: List<Text> = [
  "",
  "",
  "a",
  "a",
  "b",
  "ab",
  "ʿ",
  "ʿā",
  "X",
  "ẖ",
  "a very long piece of text",
]

fn pick(edit rng: Rng, words: Str) -> Text {
  rng.choice(words.words().list()) else panic("no words")
}

fn pick_char(edit rng: Rng, chars: Str) -> Char {
  rng.choice(chars.char_list()) else panic("no chars")
}

fn letter(edit rng: Rng) -> Char {
  pick_char(edit rng, if rng.below(8) == 0 { plain.letters } else { common_letters })
}

fn letter_set(edit rng: Rng, may_be_outside: Bool) -> Text {
  match rng.below(10) {
    0 | 1 if may_be_outside => pick(edit rng, "edge edge start end")
    2 => pick(edit rng, "letter letter sun space hyphen comma")
    3 => "(letter except {letter(edit rng)})"
    4 => "({plain.letter_names.words().filter(_ => rng.below(2) == 0).join(" ")} ba)"
    else => "{letter(edit rng)}"
  }
}

fn mark_set(edit rng: Rng) -> Text {
  match rng.below(6) {
    0 => "mark"
    1 => "(mark except {pick(edit rng, plain.mark_names)})"
    2 => "({pick(edit rng, plain.mark_names)} {pick(edit rng, plain.mark_names)})"
    else => pick(edit rng, "fatha kasra damma sukun shadda")
  }
}

fn rule(edit rng: Rng) -> Text {
  (before, spelled, after) = (rng.below(3), 1 + rng.below(3), rng.below(3))
  var text = "made-up:", was_mark = false
  for at in 0..before + spelled + after {
    was_mark = not was_mark and rng.below(2) == 0
    is_spelled = before <= at < before + spelled
    if at == before { text.add(" [") }
    text.add(" {if was_mark { mark_set(edit rng) } else { letter_set(edit rng, not is_spelled) }}")
    if at == before + spelled - 1 { text.add("]") }
  }

  output = rng.choice(outputs) else panic("no outputs")
  "{text} -> \"{output}\"{if rng.below(8) == 0 { " prefix" } else { "" }}\n"
}

pub fn style(edit rng: Rng) -> Text {
  var text = ""
  for _ in 0..rng.below(if rng.below(2) == 0 { 6 } else { 40 }) { text.add(rule(edit rng)) }

  // Some styles are long enough for a second page, which may start among any of these rules.
  if rng.below(4) == 0 {
    text.add("filler: [ve] ve -> \"x\"\n".repeat(rng.between(80, 125)))
    for _ in 0..rng.below(20) { text.add(rule(edit rng)) }
  }

  // Some styles drop the vowels, so that missing ones matter less. Some leave gaps.
  drops_vowels = rng.below(2) == 0
  for vowel in ["fatha", "kasra", "damma"] {
    text.add("vowel: [{vowel}] -> \"{if drops_vowels { "" } else { vowel[1..2] }}\"\n")
  }

  text.add("lam: [lam] -> \"l\"\nsun: [sun] -> \"s\"\n")
  if rng.below(4) != 0 {
    text.add("rest: [(letter except ba)] -> \"c\"\nother: [mark] -> \"\"\n")
  }

  if rng.below(4) != 0 { text.add("ba: [ba] -> \"b\"\n") }
  text
}

// Leaves at most three letters unmarked, since the plain version tries every vowel on each.
pub fn name(edit rng: Rng) -> Text {
  var text = "", unmarked = 0
  for word in 0..1 + rng.below(3) {
    if word > 0 {
      text.add(rng.choice([" ", " ", " ", "-", ", "]) else panic("no separators"))
    }

    has_article = rng.below(4) == 0
    for at in 0..1 + rng.below(5) {
      text.push_char(if has_article and at < 2 { ['ا', 'ل'][at] } else { letter(edit rng) })

      var marks = List<Char>()
      if rng.below(if has_article and at == 2 { 2 } else { 8 }) == 0 { marks.push(plain.shadda) }
      if unmarked < 3 and rng.below(if has_article and at < 2 { 2 } else { 6 }) == 0 {
        unmarked += 1
      } else if has_article and at == 1 {
        marks.push(plain.sukun)
      } else {
        choices = plain.marks.char_list().filter(mark => mark != plain.shadda)
        marks.push(choices[rng.below(if rng.below(10) == 0 { 8 } else { 4 })])
      }

      rng.shuffle(edit marks)
      for mark in marks { text.push_char(mark) }
    }
  }

  text
}

// Returns every text of this many of the pieces. If one is empty, that takes in the shorter texts
// too.
pub fn every_text(pieces: [Str], count: Int) -> List<Text> {
  var texts: List<Text> = [""]
  for _ in 0..count {
    texts = texts.flat_map(text => pieces.map(piece => "{text}{piece}"))
  }

  texts
}

// Returns whether the mark at this byte, or one put there, is on a lam that would take a fatha or a
// shadda from the alif after it, if it had no vowel.
pub fn may_take_alifs_mark(arabic: Str, at: Int) -> Bool {
  marks = plain.marks.char_list()
  word = arabic[..at].split_in(ascii_set(" ,-")).last() else ""
  letters = word.char_list().filter(char => not marks.has(char))
  after = arabic[at..].char_list()
  alif = after.find_where(char => not marks.has(char)) else return false
  late = after[alif + 1..]
  late_marks = late[..late.find_where(char => not marks.has(char)) else late.size]
  letters.last() == 'ل'
    and letters != ['ا', 'ل']
    and after[alif] == 'ا'
    and (late_marks.has(plain.fatha) or late_marks.has(plain.shadda))
}
