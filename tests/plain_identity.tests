// The plain version of src/identity.stet, which reads one letter at a time.

import ../src/reading { Unreadable }
import ../src/symbols { Symbol, symbol_at, is_letter }

// A letter or a separator, and the ways that it might be pronounced. In both sets, bit n stands for
// mark n, and bit 8 + n for that mark on a doubled letter.
pub data Sound {
  letter: Symbol,
  forms: u16,
  // This trusts only the marks that are written. A bare waw after a damma, for instance, may just
  // have lost its vowel.
  conceivable: u16,
  // Whether an alif follows it and ends the word, and whether a tanwin may be all that it's for.
  has_alif: Bool = false,
  may_lack_alif: Bool = true,
  has_shadda: Bool,
}

pub type Identity = List<Sound>

const alif_hamza = symbols.named("alif_hamza") else panic("alif_hamza is in the table")
const alif_hamza_below = symbols.named("alif_hamza_below") else panic("it's in the table")

const any_form: u16 = 0xffff

// Returns what's left of a name when whatever doesn't tell two people apart is set aside.
pub fn identity_of(arabic: Str) -> Identity fails Unreadable {
  written = reading.decode(arabic)
  name = reading.with_conventions(written)
  var sounds = Identity()
  for at in 0..name.size by 2 {
    if name[at + 1] == symbols.shadda { continue }

    before = if symbol_at(name, at - 1) == symbols.shadda { at - 4 } else { at - 2 }
    ends_word = not is_letter(symbol_at(name, at + 2))
    if name[at] == symbols.alif and ends_word and is_letter(symbol_at(name, before)) {
      edit last = sounds[sounds.size - 1]
      last.has_alif = true
      last.may_lack_alif = [name[before + 1], name[at + 1]].has(symbols.fathatan)
      continue
    }

    // Writers often leave the hamza off a word's first alif, and off one after the article.
    opens_name = not is_letter(symbol_at(name, before))
      or (name[before] == symbols.lam
        and without_hamza(symbol_at(name, before - 2)) == symbols.alif
        and not is_letter(symbol_at(name, before - 4)))
    letter = if opens_name { without_hamza(name[at]) } else { name[at] }
    forms = forms_at(name, at) & hamza_forms(name, at)
    sounds.push(Sound {
      letter,
      forms,
      conceivable: forms_at(written, at),
      has_shadda: before == at - 4,
    })
  }

  sounds
}

fn forms_at(name: [Symbol], at: Int) -> u16 {
  (letter, mark) = (name[at], name[at + 1])

  // A word's last mark is a case ending, which depends on the sentence and not on the person.
  if not is_letter(letter) or not is_letter(symbol_at(name, at + 2)) { return any_form }
  if symbols.char_of(letter) == 'ر' and word_at(name, at) == "عمرو" { return any_form }

  vowels: u16 = if mark == symbols.missing {
    0xff
  } else {
    match symbols.name_of(mark)[..] {
      "fathatan" | "dagger_alif" => 1 << symbols.fatha
      "kasratan" => 1 << symbols.kasra
      "dammatan" => 1 << symbols.damma
      else => u16(1) << mark
    }
  }

  // Doubling means nothing at the start of a word or after the article, and whoever leaves out a
  // vowel leaves out the shadda too.
  is_doubled = symbol_at(name, at - 1) == symbols.shadda
  first = if is_doubled { at - 2 } else { at }
  may_be_either = not is_letter(symbol_at(name, first - 2))
    or follows_article(name, first)
    or (mark == symbols.missing and not is_doubled)
  if may_be_either { vowels | (vowels << 8) } else if is_doubled { vowels << 8 } else { vowels }
}

// Returns the letters of the word that has this place, with a doubled one written once.
fn word_at(name: [Symbol], at: Int) -> Text {
  var place = at, word = ""
  while is_letter(symbol_at(name, place - 2)) { place -= 2 }
  while is_letter(symbol_at(name, place)) {
    if name[place + 1] != symbols.shadda { word.push_char(symbols.char_of(name[place])) }
    place += 2
  }

  word
}

// A hamza is written below its alif exactly when its vowel is a kasra.
fn hamza_forms(name: [Symbol], at: Int) -> u16 {
  if name[at + 1] != symbols.missing or not is_letter(symbol_at(name, at + 2)) { return any_form }

  kasras: u16 = 0x101 << symbols.kasra
  if name[at] == alif_hamza_below {
    kasras
  } else if name[at] == alif_hamza {
    ~kasras
  } else {
    any_form
  }
}

fn follows_article(name: [Symbol], at: Int) -> Bool {
  symbols.is_sun_letter(name[at])
    and symbol_at(name, at - 2) == symbols.lam
    and symbol_at(name, at - 4) == symbols.alif
    and not is_letter(symbol_at(name, at - 6))
}

fn without_hamza(letter: u8) -> u8 {
  if letter == alif_hamza or letter == alif_hamza_below { symbols.alif } else { letter }
}

// Returns whether some way of pronouncing one name is a way of pronouncing the other.
pub fn may_be_same(a: [Sound], b: [Sound]) -> Bool {
  a.size == b.size and every at in 0..a.size {
    a[at].letter == b[at].letter
      and (a[at].conceivable & b[at].conceivable) != 0
      and (a[at].has_alif == b[at].has_alif or (a[at].may_lack_alif and b[at].may_lack_alif))
  }
}

// Returns whether every way of pronouncing `name` is a way of pronouncing `listed`.
pub fn covers(listed: [Sound], name: [Sound]) -> Bool {
  may_be_same(listed, name)
    and every at in 0..name.size { (name[at].forms & ~listed[at].forms) == 0 }
}

// Returns whether the names may be the same if Abu, Abi and Aba are one word, and Bin and Ibn are
// another.
pub fn may_be_same_but_for_kin(a: [Sound], b: [Sound]) -> Bool {
  (first, second) = (words_of(a), words_of(b))
  first.size == second.size and every at, word in first {
    may_be_same(word, second[at])
      or (may_be_abu(word) and may_be_abu(second[at]))
      or (is_ibn(word) and is_ibn(second[at]))
  }
}

// Each separator counts as a word.
fn words_of(name: [Sound]) -> List<Identity> {
  var words = [Identity()] + List<Identity>()
  for sound in name {
    if is_letter(sound.letter) {
      words[words.size - 1].push(sound)
    } else {
      words.push([sound])
      words.push([])
    }
  }

  words
}

fn may_be_abu(word: [Sound]) -> Bool {
  ["أَبُو", "أَبِي", "أَبَا"].any(form => may_be_same(word, identity_of(form) catch _ {
    panic("it's a name")
  }))
}

fn is_ibn(word: [Sound]) -> Bool {
  word.all(sound => is_letter(sound.letter) and sound.may_lack_alif and not sound.has_shadda)
    and word.map(sound => "{symbols.char_of(sound.letter)}").join("") is "بن" | "ابن"
}
