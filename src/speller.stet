// Spells one name at a time, and decides exactly whether its missing vowels matter.

import ./flags { Flag, Unmarked }
import ./reading
import ./rules { Rule }
import ./symbols { Symbol, SymbolSet, missing, possible_vowels }

pub type Speller {
  pub readonly rules: List<Rule>,
  // For each symbol, the rules that may start on it, in order.
  starting_on: List<List<u32>>,
}

// `rules` leaves out the built-in ones.
pub data Spelled { text: Text, rules: List<u32> }

pub fn Speller.new(take rules: List<Rule>) -> Speller {
  var starting_on = List.filled(64, List<u32>())
  for number, rule in rules {
    for symbol in 0..64 {
      if may_match(rule.pattern[rule.lead], u8(symbol)) { starting_on[symbol].push(u32(number)) }
    }
  }

  Speller { rules, starting_on }
}

pub fn may_match(set: SymbolSet, symbol: Symbol) -> Bool {
  if symbol != missing { return symbols.has(set, symbol) }
  possible_vowels.any(vowel => symbols.has(set, vowel))
}

// Returns whether the set has some of the vowels that could be missing, but not all of them.
pub fn tells_vowels_apart(set: SymbolSet) -> Bool {
  may_match(set, missing) and not possible_vowels.all(vowel => symbols.has(set, vowel))
}

pub fn Speller.spell_text(self, arabic: Str) -> Spelled fails Flag {
  name = reading.read_name(arabic) catch why { fail :unreadable(why) }
  @spell(name)
}

// Returns the spelling that the name has however its missing vowels are filled in, with the rules
// that give it when each of them is a sukun.
pub fn Speller.spell(self, name: [Symbol]) -> Spelled fails Flag {
  survey = @survey(name)
  attempt = @follow(name, survey, symbols.sukun)

  // Nearly every name that needs a vowel shows it when fathas are tried, which saves the search.
  if survey.last_use.any(at => at is not none)
      and (@follow(name, survey, symbols.fatha).text() != attempt.text()
        or @can_differ(name, survey, attempt.text())) {
    fail :missing_vowels(letters_to_mark(name, survey))
  }

  match take attempt {
    :spelled(spelled) => spelled
    :stuck_on(symbol) => fail :no_rule(symbols.name_of(symbol))
  }
}

// What the rules might do with a name. Both lists have an item for each position in the name.
type Survey {
  // The range of `candidates` that might apply here.
  ranges: List<(Size, Size)>,
  // For a missing vowel, the last position where it decides whether a rule applies.
  last_use: List<Int?>,
  candidates: List<u32>,
}

fn Survey.candidates_at(self, at: Int) -> [u32] { @candidates[@ranges[at].0..@ranges[at].1] }

fn Speller.survey(self, name: [Symbol]) -> Survey {
  var survey = Survey { ranges: [], last_use: List.filled(name.size, none), candidates: [] }
  survey.ranges.reserve(name.size)
  survey.candidates.reserve(name.size)

  var is_reached = List.filled(name.size + 1, false)
  is_reached[0] = true
  for at in 0..name.size {
    first = survey.candidates.size
    for number in if is_reached[at] { @starting_on[name[at]][..] } else { [] } {
      rule = @rules[number]
      fit = fit_at(rule, name, at, _ => missing)
      if fit is :no { continue }

      survey.candidates.push(number)
      is_reached[at + rule.size] = true
      if fit is :yes { break }
      for step, set in rule.pattern {
        place = at - rule.lead + step
        if symbols.symbol_at(name, place) == missing and tells_vowels_apart(set) {
          survey.last_use[place] = at
        }
      }
    }

    survey.ranges.push((first, survey.candidates.size))
  }

  survey
}

type Fit = no | yes | depends_on(Int)

// `vowel_at` says what to assume for a missing vowel, and may leave it missing.
fn fit_at(rule: Rule, name: [Symbol], at: Int, vowel_at: fn(Int) -> Symbol) -> Fit {
  var fit = Fit.yes
  for step, set in rule.pattern {
    place = at - rule.lead + step
    written = symbols.symbol_at(name, place)
    symbol = if written == missing { vowel_at(place) } else { written }
    if not may_match(set, symbol) { return :no }
    if symbol == missing and fit is :yes and tells_vowels_apart(set) { fit = :depends_on(place) }
  }

  fit
}

type Attempt = spelled(Spelled) | stuck_on(Symbol)

fn Attempt.text(self) -> Str? {
  if self is :spelled(spelled) { spelled.text } else { none }
}

// Spells the name as if each missing vowel were the given one.
fn Speller.follow(self, name: [Symbol], survey: Survey, vowel: Symbol) -> Attempt {
  var spelled = Spelled { text: "", rules: [] }, at = 0, owes_capital = true
  spelled.text.reserve(name.size)
  spelled.rules.reserve(name.size)
  while at < name.size {
    number = survey.candidates_at(at)
        .first_where(each => { fit_at(@rules[each], name, at, _ => vowel) is :yes })
      else return :stuck_on(name[at])

    rule = @rules[number]
    spelled.text.add(rule.writes(owes_capital))
    if rule.line is not none { spelled.rules.push(number) }
    owes_capital = rule.owes_capital_after(owes_capital)
    at += rule.size
  }

  :spelled(spelled)
}

// A point partway through spelling a name, with the vowels that were assumed on the way.
data Branch { at: Int, written: Size, owes_capital: Bool, assumed: List<(Int, Symbol)> }

// Returns whether any choice of vowels gives something other than `expected`, which is none for
// getting stuck. A vowel is only chosen when a rule asks about it, and is forgotten after its last
// use, so branches soon merge, and the work doesn't multiply with the length of the name.
fn Speller.can_differ(self, name: [Symbol], survey: Survey, expected: Str?) -> Bool {
  var seen = Set<Branch>()
  var pending: List<Branch> = [Branch { at: 0, written: 0, owes_capital: true, assumed: [] }]
  while pending.pop() is some(branch) {
    if seen.has(branch) { continue }
    seen.add(branch)

    if branch.at == name.size {
      if expected?.size != branch.written { return true }
      continue
    }

    match @next_move(name, survey, branch) {
      :stuck => if expected is not none { return true }
      :choose(place) => for vowel in possible_vowels {
        pending.push(Branch { ..branch, assumed: (branch.assumed + [(place, vowel)]).sorted() })
      }
      :apply(number) => {
        rule = @rules[number]
        var written = branch.written
        if expected is some(text) {
          piece = rule.writes(branch.owes_capital)
          if not text.bytes[written..].starts_with(piece) { return true }
          written += piece.size
        }

        at = branch.at + rule.size
        assumed = branch.assumed.filter(((place, _)) => {
          survey.last_use[place] is some(last) and last >= at
        })

        owes_capital = rule.owes_capital_after(branch.owes_capital)
        pending.push(Branch { at, written, owes_capital, assumed })
      }
    }
  }

  false
}

type Move = apply(u32) | choose(Int) | stuck

fn Speller.next_move(self, name: [Symbol], survey: Survey, branch: Branch) -> Move {
  for number in survey.candidates_at(branch.at) {
    fit = fit_at(@rules[number], name, branch.at, place => {
      branch.assumed.first_where(each => each.0 == place)?.1 else missing
    })

    match fit {
      :no => {}
      :yes => return :apply(number)
      :depends_on(place) => return :choose(place)
    }
  }

  :stuck
}

fn letters_to_mark(name: [Symbol], survey: Survey) -> List<Unmarked> {
  var letters = List<Unmarked>(), number = 0
  for at in 0..name.size by 2 {
    if symbols.is_letter(name[at]) and name[at + 1] != symbols.shadda { number += 1 }
    if survey.last_use[at + 1] is not none {
      letters.push(Unmarked { letter: symbols.char_of(name[at]), number })
    }
  }

  letters
}
