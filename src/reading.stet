// Turns Arabic text into symbols, and works out which letters are missing a vowel.

import unicode
import ./symbols { Symbol, missing, is_letter, is_sun_letter }

// Why some text isn't a name.
pub type Unreadable = no_letters | unknown_character(Char) | stray_mark | conflicting_marks

Unreadable is Shown {
  fn text(self) -> Text {
    match self {
      :no_letters => "it has no Arabic letters"
      :unknown_character(char) =>
        "U+{Int(char).hex(4).upper_ascii()} isn't an Arabic letter or mark"
      :stray_mark => "it has a mark with no letter"
      :conflicting_marks => "a letter has two different vowels"
    }
  }
}

const tatweel = "\u{640}"

// Returns the name's symbols, in which a mark is `missing` only if convention doesn't supply it.
pub fn read_name(text: Str) -> List<Symbol> fails Unreadable { with_conventions(decode(text)) }

pub fn with_conventions(take written: List<Symbol>) -> List<Symbol> {
  var name = written
  for at in 0..name.size by 2 {
    name[at + 1] = conventional_mark(offset => symbols.symbol_at(name, at + offset))
  }

  name
}

// Returns the symbols as they're written, so every letter with no vowel has the mark `missing`.
pub fn decode(text: Str) -> List<Symbol> fails Unreadable {
  // Normalizing is slow, and would change nothing that matters in most names.
  decode_normalized(text) catch _ { decode_normalized(normalize(text)) }
}

// Returns whether the text has anything that's read as a comma, even if the rest is unreadable.
pub fn has_comma(text: Str) -> Bool { text.chars.any(is_comma) }

pub inline fn is_comma(char: Char) -> Bool {
  char is ',' | '\u{60c}' | '\u{fe10}' | '\u{fe50}' | '\u{ff0c}'
}

pub inline fn is_hyphen(char: Char) -> Bool {
  char is '-' | '\u{2010}' | '\u{2011}' | '\u{fe63}' | '\u{ff0d}'
}

// Returns whether a name is read as if this weren't there.
pub inline fn is_skipped(char: Char) -> Bool {
  if char is '\u{621}'..='\u{652}' { char == '\u{640}' } else { unicode.is_default_ignorable(char) }
}

// Drops invisible characters and tatweel, joins a separate hamza to its seat, and replaces
// presentation forms.
pub fn normalize(text: Str) -> Text {
  var visible = ""
  for char in text.chars {
    if char is '\u{fc5e}'..='\u{fc63}' | '\u{fe70}'..='\u{fe7f}' {
      // Unicode would put these marks on a space, which would part them from their letter.
      visible.add(unicode.nfkc("{char}").trim_start())
    } else if not unicode.is_default_ignorable(char) {
      visible.push_char(char)
    }
  }

  unicode.words(unicode.nfkc(visible).replace(tatweel, "")).join(" ")
}

fn decode_normalized(text: Str) -> List<Symbol> fails Unreadable {
  var name = List<Symbol>(), has_letter = false
  name.reserve(text.size)
  for word in text.words() {
    word_start = name.size
    for char in word.chars {
      symbol = symbols.of_char(char) else fail :unknown_character(char)
      if symbols.is_mark(symbol) {
        if name.size == word_start { fail :stray_mark }
        if belongs_to_lam(name, symbol) {
          alif = name.split_off(name.size - 2)
          add_mark(edit name, symbol)
          name.extend(alif)
        } else {
          add_mark(edit name, symbol)
        }
      } else if is_letter(symbol) {
        // A typed space only counts between letters, and a letter after a comma always gets one.
        last = symbols.symbol_at(name, name.size - 2)
        if last == symbols.comma or (is_letter(last) and name.size == word_start) {
          name.extend([symbols.space, symbols.no_mark])
        }

        name.extend([symbol, missing])
        has_letter = true
      } else {
        name.extend([symbol, symbols.no_mark])
      }
    }
  }

  if not has_letter { fail :no_letters }
  name
}

// One key types لا, so the lam's fatha or shadda often comes after the alif. Returns whether this
// mark, typed at the end of the name so far, is one of those.
fn belongs_to_lam(name: [Symbol], mark: Symbol) -> Bool {
  if not may_be_typed_late(mark) { return false }
  [.., symbols.lam, symbols.fatha | symbols.missing, symbols.alif, _] = name else return false

  // After what may be the article, the alif starts the name itself, as in al-Amin.
  before = letter_before(name, name.size - 4)
  symbols.symbol_at(name, before) != symbols.alif
    or is_letter(symbols.symbol_at(name, letter_before(name, before)))
}

pub inline fn may_be_typed_late(mark: u8) -> Bool {
  (mark == symbols.fatha) | (mark == symbols.shadda)
}

// Returns the place of the letter or separator before this letter, which may be a doubled one.
fn letter_before(name: [Symbol], at: Int) -> Int {
  if symbols.symbol_at(name, at - 1) == symbols.shadda { at - 4 } else { at - 2 }
}

// Puts a mark on the last letter. Keyboards and normal forms disagree about the order of a letter's
// marks, so any order will do, and so will a mark that was typed twice.
fn add_mark(edit name: List<Symbol>, mark: Symbol) fails Unreadable {
  if name.size < 2 or not is_letter(name[name.size - 2]) { fail :stray_mark }

  if is_part_of_letter(mark, name[name.size - 2]) { return }

  last = name.size - 1
  vowel = name[last]
  if mark == symbols.shadda {
    if symbols.symbol_at(name, last - 2) == symbols.shadda { return }
    name[last] = mark
    name.extend([name[last - 1], vowel])
  } else if vowel == missing or vowel == mark {
    name[last] = mark
  } else if (min(vowel, mark), max(vowel, mark)) == (symbols.fatha, symbols.dagger_alif) {
    name[last] = symbols.dagger_alif
  } else {
    fail :conflicting_marks
  }
}

// The letter آ is a hamza, a fatha and an alif, so a fatha that's typed on it adds nothing.
pub inline fn is_part_of_letter(mark: u8, letter: u8) -> Bool {
  (mark == symbols.fatha) & (letter == symbols.alif_madda)
}

// Takes those fathas out of a text that may not be readable.
pub fn without_fathas_on_madda(text: Str) -> Text {
  if not text.chars.any(may_make_madda) { return text }

  var rest = ""
  for letter in unicode.graphemes(text) {
    is_madda = letter.chars.any(may_make_madda) and normalize(letter).contains("آ")
    rest.add(if is_madda { letter.replace("\u{64e}", "") } else { letter })
  }

  rest
}

// These are آ, the madda by itself, and the presentation forms that have it.
fn may_make_madda(char: Char) -> Bool {
  char is 'آ' | '\u{653}' | '\u{fe81}' | '\u{fe82}' | '\u{fef5}' | '\u{fef6}'
}

// Returns a letter's mark, supplying it if even a fully marked text would leave it out. `near(0)`
// is the letter, `near(1)` is its mark as written, `near(-2)` is the letter before, and so on.
//
// This has no branches, so that it also runs in vector lanes.
pub inline fn conventional_mark(near: fn(Int) -> u8) -> u8 {
  letter = near(0)
  next = near(2)
  starts_word = not is_letter(near(-2))

  // The article is told from a name such as Ilyas or Iltizam by the marks that follow it.
  is_lam_silent =
    is_sukun_or_missing(near(3)) & is_sun_letter(near(4)) & (near(5) == symbols.shadda)
  is_lam_spoken = (near(3) == symbols.sukun) & (near(4) >= symbols.first_moon_letter)
  is_article_alif =
    (letter == symbols.alif) & starts_word & (next == symbols.lam) & (is_lam_silent | is_lam_spoken)
  is_article_lam = (letter == symbols.lam)
    & (near(-2) == symbols.alif)
    & (not is_letter(near(-4)))
    & is_sun_letter(next)
    & (near(3) == symbols.shadda)

  // An alif after the article starts the name itself, as in al-Iskandar, so it has a vowel.
  may_follow_article = (near(-2) == symbols.lam)
    & is_sukun_or_missing(near(-1))
    & (near(-4) == symbols.alif)
    & (not is_letter(near(-6)))
  is_long_a = ((letter == symbols.alif) & (not starts_word) & (not may_follow_article))
    | (letter == symbols.alif_madda)
    | (letter == symbols.alif_maqsura)

  // Waw and ya are consonants if the next letter needs them to have a vowel, as in Ziyad and
  // Suwayd, or if it's doubled, as in Muwaffaq.
  needs_vowel = (next == symbols.alif)
    | (next == symbols.alif_maqsura)
    | (next == symbols.ta_marbuta)
    | (near(3) == symbols.shadda)
    | (((next == symbols.waw) | (next == symbols.ya)) & is_sukun_or_missing(near(3)))
  is_long_u_or_i = (not needs_vowel)
    & (((letter == symbols.waw) & (near(-1) == symbols.damma))
      | ((letter == symbols.ya) & (near(-1) == symbols.kasra)))

  has_no_vowel = is_article_lam | is_long_a | is_long_u_or_i
  implied = if is_article_alif {
    symbols.fatha
  } else if has_no_vowel {
    symbols.sukun
  } else {
    missing
  }

  if near(1) == missing { implied } else { near(1) }
}

inline fn is_sukun_or_missing(mark: u8) -> Bool { (mark == symbols.sukun) | (mark == missing) }
