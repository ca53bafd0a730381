// The plain version: README.md's words, done the slow way, with none of the package's code.
// It expects rules and names that are well formed, and tries every choice of missing vowels.

import unicode

pub const fatha = '\u{64e}'
pub const kasra = '\u{650}'
pub const damma = '\u{64f}'
pub const sukun = '\u{652}'
pub const shadda = '\u{651}'

pub const mark_names = "fatha kasra damma sukun shadda fathatan kasratan dammatan dagger_alif"
pub const marks = "\u{64e}\u{650}\u{64f}\u{652}\u{651}\u{64b}\u{64d}\u{64c}\u{670}"

pub const letter_names = """
  hamza alif_madda alif_hamza waw_hamza alif_hamza_below ya_hamza alif ba ta_marbuta ta tha jim hha
  kha dal dhal ra zay sin shin sad dad tta zza ayn ghayn fa qaf kaf lam mim nun ha waw alif_maqsura
  ya pe che zhe ve gaf
  """

pub const letters = "ءآأؤإئابةتثجحخدذرزسشصضطظعغفقكلمنهوىيپچژڤگ"
const sun = "تثدذرزسشصضطظلن"

// Here a symbol is a character. ^ and $ are outside the name, ? is a missing vowel, and . is the
// mark of anything that isn't a letter.
pub data Rule { sets: List<List<Char>>, open: Int, close: Int, output: Text, is_prefix: Bool }

// A letter to mark is given with its number in the name, and `no_rule` with the symbol's name.
pub type Answer = spelled(Text, List<u32>) | depends_on_vowel(List<(Char, Int)>) | no_rule(Text)

fn is_in(chars: Str, char: Char) -> Bool { chars.char_list().has(char) }

pub fn parse(style: Text) -> List<Rule> {
  var classes = Map<Text, List<Char>>(), rules = List<Rule>()
  for (names, chars) in [
    (mark_names, marks),
    (letter_names, letters),
    ("start end space hyphen comma", "^$ -,"),
  ] {
    for at, name in names.words().list() { classes[name] = [chars.char_list()[at]] }
  }

  for (name, chars) in [("mark", marks), ("letter", letters), ("sun", sun), ("edge", "^$ -,")] {
    classes[name] = chars.char_list()
  }

  for line in style.lines() {
    if line.is_blank() or line.starts_with("#") { continue }
    parts = line.split('"').list()
    spaced =
      parts[0].replace("[", " [ ").replace("]", " ] ").replace("(", " ( ").replace(")", " ) ")
    words = spaced.words().list()
    if words[0] == "class" {
      classes[words[1]] = members(words[3..], classes)
      continue
    }

    var rule = Rule {
      sets: [],
      open: 0,
      close: 0,
      output: parts[1],
      is_prefix: parts[2].contains("prefix"),
    }

    var group: Int? = none
    for at in 1..words.size - 1 {
      match words[at] {
        "[" => rule.open = rule.sets.size
        "]" => rule.close = rule.sets.size
        "(" => group = at + 1
        ")" => rule.sets.push(members(words[group.take() else panic("no (")..at], classes))
        else => if group is none { rule.sets.push(members([words[at]], classes)) }
      }
    }

    rules.push(rule)
  }

  rules
}

fn members(words: [Str], classes: Map<Text, List<Char>>) -> List<Char> {
  if words.find("except") is some(at) {
    left_out = members(words[at + 1..], classes)
    return members(words[..at], classes).filter(char => not left_out.has(char))
  }

  words.flat_map(word => copy (classes.get(word) else word.char_list()))
}

data Letter { char: Char, vowel: Char = '.', is_doubled: Bool = false }

// A comma has one space before a letter that follows it, and a hyphen has none around it.
fn respaced(arabic: Str) -> Text {
  var text = arabic.words().list().join(" ")
  for separator in [",", "-"] {
    text = text.replace(" {separator}", separator).replace("{separator} ", separator)
  }

  for letter in letters.chars { text = text.replace(",{letter}", ", {letter}") }
  text
}

pub fn read_name(arabic: Str) -> List<Char> {
  var word = [Letter { char: '^' }] + List<Letter>()
  for char in respaced(arabic).chars {
    owner = if char is plain.fatha | plain.shadda and ends_with_lam_alif(word) {
      word.size - 2
    } else {
      word.size - 1
    }

    if char == shadda {
      word[owner].is_doubled = true
    } else if is_in(marks, char) {
      if (word[owner].char, char) != ('آ', fatha) { word[owner].vowel = char }
    } else {
      word.push(Letter { char, vowel: if is_in(letters, char) { '?' } else { '.' } })
    }
  }

  size = word.size
  word.extend([Letter { char: '$' }; 2])

  var name = List<Char>()
  for at in 1..size {
    if word[at].is_doubled { name.extend([word[at].char, shadda]) }
    name.extend([word[at].char, vowel_of(word, at)])
  }

  name
}

// Returns whether these end with a لا whose ل takes a fatha or a shadda that's typed after it.
fn ends_with_lam_alif(word: [Letter]) -> Bool {
  at = word.size - 2
  at >= 1
    and (word[at].char, word[at + 1].char) == ('ل', 'ا')
    and word[at].vowel is '?' | plain.fatha
    and not (word[at - 1].char == 'ا' and not is_in(letters, word[at - 2].char))
}

fn vowel_of(word: [Letter], at: Int) -> Char {
  (before, letter, after) = (word[at - 1], word[at], word[at + 1])
  if letter.vowel != '?' { return letter.vowel }

  is_first = not is_in(letters, before.char) and not letter.is_doubled
  if letter.char == 'ا' and is_first {
    return if has_article(word, at) { fatha } else { '?' }
  }

  if letter.char == 'ا' and at >= 3 and may_be_article(word, at - 2) and not letter.is_doubled {
    return '?'
  }

  if is_in("اآى", letter.char) { return sukun }
  if letter.is_doubled { return '?' }

  if letter.char == 'ل'
      and before.char == 'ا'
      and not before.is_doubled
      and not is_in(letters, word[at - 2].char) {
    if is_in(sun, after.char) and after.is_doubled { return sukun }
  }

  is_long =
    (letter.char, before.vowel) == ('و', damma) or (letter.char, before.vowel) == ('ي', kasra)
  is_consonant = is_in("اىة", after.char)
    or after.is_doubled
    or (is_in("وي", after.char) and after.vowel is '?' | plain.sukun)
  if is_long and not is_consonant { sukun } else { '?' }
}

fn may_be_article(word: [Letter], at: Int) -> Bool {
  not is_in(letters, word[at - 1].char)
    and word[at].char == 'ا'
    and not word[at].is_doubled
    and word[at + 1] is Letter { char: 'ل', vowel: '?' | plain.sukun, is_doubled: false }
}

fn has_article(word: [Letter], at: Int) -> Bool {
  (lam, next) = (word[at + 1], word[at + 2])
  if lam.char != 'ل' or lam.is_doubled or not is_in(letters, next.char) { return false }
  if is_in(sun, next.char) {
    next.is_doubled and lam.vowel is '?' | plain.sukun
  } else {
    lam.vowel == sukun
  }
}

const vowels = [sukun, fatha, kasra, damma]

pub fn spell(rules: [Rule], arabic: Text) -> Answer {
  name = read_name(arabic)
  spelling = text_of(rules, with_sukuns(name))
  answer(rules, name, fillings_of(name).any(filling => text_of(rules, filling) != spelling))
}

// Returns the answer for a name, given whether its spelling depends on a missing vowel.
pub fn answer(rules: [Rule], name: [Char], depends: Bool) -> Answer {
  if depends {
    :depends_on_vowel(letters_at(name, asked_places(rules, name)))
  } else {
    spell_marked(rules, with_sukuns(name))
  }
}

fn with_sukuns(name: [Char]) -> List<Char> {
  name.map(symbol => if symbol == '?' { sukun } else { symbol })
}

fn fillings_of(name: [Char]) -> List<List<Char>> {
  var fillings = [copy name] + List<List<Char>>()
  for at, symbol in name {
    if symbol != '?' { continue }
    fillings = fillings.flat_map(each => vowels.map(vowel => each[..at] + [vowel] + each[at + 1..]))
  }

  fillings
}

fn text_of(rules: [Rule], name: [Char]) -> Text? {
  if spell_marked(rules, name) is :spelled(text, _) { text } else { none }
}

// Returns the letters whose vowel alone changes the spelling, for some choice of the others.
pub fn deciding_letters(rules: [Rule], arabic: Text) -> List<(Char, Int)> {
  name = read_name(arabic)
  texts = Map.of(fillings_of(name), filling => (copy filling, text_of(rules, filling)))
  places = List.filled_by(name.size, at => at).filter(at => {
    name[at] == '?'
      and texts.any((filling, text) => texts[filling[..at] + [sukun] + filling[at + 1..]] != text)
  })

  letters_at(name, Set.of(places))
}

// Returns the letters that have these places for their marks. A doubled letter counts once.
fn letters_at(name: [Char], places: Set<Int>) -> List<(Char, Int)> {
  var found = List<(Char, Int)>(), number = 0
  for at in 0..name.size by 2 {
    if is_in(letters, name[at]) and name[at + 1] != shadda { number += 1 }
    if places.has(at + 1) { found.push((name[at], number)) }
  }

  found
}

// Returns the places of the missing vowels that some rule asks about. From each place that spelling
// may come to, it tries the rules that may fit, until one fits whatever the vowels are.
fn asked_places(rules: [Rule], name: [Char]) -> Set<Int> {
  var asked = Set<Int>(), reached = Set.of([0])
  for at in 0..name.size {
    if not reached.has(at) { continue }

    var is_settled = false
    for rule in rules {
      end = match_end(rule, name, at) else continue
      reached.add(end)
      doubts = places_of(rule, at).filter(
        ((place, set)) => symbol_at(name, place) == '?' and not vowels.all(vowel => set.has(vowel))
      )
      asked.extend(doubts.map(doubt => doubt.0))
      is_settled = doubts.is_empty()
      if is_settled { break }
    }

    // The last resort writes nothing for a sukun, but has no rule for another vowel.
    if not is_settled and name[at] is '?' | ' ' | '-' | ',' | '.' | plain.sukun | plain.shadda {
      reached.add(at + 1)
      if name[at] == '?' { asked.add(at) }
    }
  }

  asked
}

// Returns where each of a rule's sets falls, if its brackets start at `at`.
fn places_of(rule: Rule, at: Int) -> List<(Int, List<Char>)> {
  var offsets: List<Int> = [0]
  for step in 1..rule.sets.size {
    offsets.push(offsets[step - 1] + distance(rule.sets[step - 1], rule.sets[step]))
  }

  List.filled_by(
    rule.sets.size,
    step => (at + offsets[step] - offsets[rule.open], copy rule.sets[step]),
  )
}

fn spell_marked(rules: [Rule], name: [Char]) -> Answer {
  var text = "", used = List<u32>(), at = 0, owes_capital = true
  while at < name.size {
    if rules.find_where(rule => match_end(rule, name, at) is not none) is some(number) {
      rule = rules[number]
      for char in rule.output.chars {
        capital = unicode.upper("{char}")
        has_case = capital.char_list().any(unicode.is_upper)
        text.add(if owes_capital and not rule.is_prefix { capital } else { "{char}" })
        if has_case { owes_capital = false }
      }

      if rule.is_prefix { owes_capital = true }
      used.push(u32(number))
      at = match_end(rule, name, at) else panic("it fits")
    } else if is_in(" -,", name[at]) {
      text.push_char(name[at])
      owes_capital = true
      at += 1
    } else if name[at] is plain.sukun | plain.shadda | '.' {
      at += 1
    } else {
      return :no_rule(name_of(name[at]))
    }
  }

  :spelled(text, used)
}

fn name_of(symbol: Char) -> Text {
  at = "{marks}{letters}".char_list().find(symbol) else panic("it's a mark or a letter")
  "{mark_names} {letter_names}".words().list()[at]
}

// A missing vowel is allowed wherever one of the four would be.
fn allows(set: [Char], symbol: Char) -> Bool {
  if symbol == '?' { vowels.any(vowel => set.has(vowel)) } else { set.has(symbol) }
}

// Returns where the part in brackets ends, if the rule fits with that part starting at `at`.
fn match_end(rule: Rule, name: [Char], at: Int) -> Int? {
  var place = at, end = at
  for step in rule.open..rule.sets.size {
    if step > rule.open { place += distance(rule.sets[step - 1], rule.sets[step]) }
    if not allows(rule.sets[step], symbol_at(name, place)) { return none }
    if step < rule.close { end = place + 1 }
  }

  place = at
  for step in reverse 0..rule.open {
    place -= distance(rule.sets[step], rule.sets[step + 1])
    if not allows(rule.sets[step], symbol_at(name, place)) { return none }
  }

  end
}

fn distance(a: [Char], b: [Char]) -> Int {
  if is_in(marks, a[0]) or is_in(marks, b[0]) { 1 } else { 2 }
}

fn symbol_at(name: [Char], at: Int) -> Char {
  name.get(at) else if at % 2 != 0 { '.' } else if at < 0 { '^' } else { '$' }
}
