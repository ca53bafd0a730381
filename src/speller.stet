// Spells one name at a time, and decides exactly whether its missing vowels matter.

part proofs/candidates, proofs/branches

import ./flags { Flag, Unmarked }
import ./model {
  filled_with, fills, first_fit, fits, may_fit, may_hold, must_fit, must_hold, rules_from,
  text_from, text_of,
}
import ./reading
import ./rules { Rule }
import ./symbols { Symbol, SymbolSet, missing, possible_vowels, symbol_in }

pub type Speller {
  pub readonly rules: List<Rule>,
  // For each symbol, the rules that may start on it, in order.
  starting_on: List<List<u32>>,
}
  claim @starting_on.size == 64
  claim every symbol in 0..64 {
    start_on(@starting_on[symbol], @rules, u8(symbol), @rules.size)
  }

// `rules` leaves out the built-in ones.
pub data Spelled { text: Text, rules: List<u32> }

pub fn Speller.new(take rules: List<Rule>) -> Speller {
  claim result.rules == rules

  var starting_on = List.filled(64, List<u32>())
  for number, rule in rules {
    for symbol in 0..64 {
      if may_match(rule.pattern[rule.lead], u8(symbol)) { starting_on[symbol].push(u32(number)) }
    }
  }

  Speller { rules, starting_on }
}

pub fn may_match(set: SymbolSet, symbol: Symbol) -> Bool {
  claim result == may_hold(set, symbol)

  if symbol != missing { return symbols.has(set, symbol) }
  possible_vowels.any(vowel => symbols.has(set, vowel))
}

// Returns whether the set has some of the vowels that could be missing, but not all of them.
pub fn tells_vowels_apart(set: SymbolSet) -> Bool {
  claim result == (may_hold(set, missing) and not must_hold(set, missing))

  may_match(set, missing) and not possible_vowels.all(vowel => symbols.has(set, vowel))
}

pub fn Speller.spell_text(self, arabic: Str) -> Spelled fails Flag {
  claim never fails :unsure_person(_)
  claim if reading.read_name(arabic) fails { fails :unreadable(_) }
  claim if reading.read_name(arabic) returns name {
    (if succeeds {
      model.is_spelling(@rules, name, result.text.bytes, result.rules)
    }) and if fails flag { model.is_flag(@rules, name, flag) }
  }

  name = reading.read_name(arabic) catch why { fail :unreadable(why) }
  @spell(name)
}

// Returns the spelling that the name has however its missing vowels are filled in, with the rules
// that give it when each of them is a sukun.
pub fn Speller.spell(self, name: [Symbol]) -> Spelled fails Flag {
  claim if succeeds {
    model.is_spelling(@rules, name, result.text.bytes, result.rules)
  }

  claim if fails flag { model.is_flag(@rules, name, flag) }

  // No vowel is ever guessed: if two choices of them differ, there's no spelling.
  claim every a: List<u8> {
    every b: List<u8> {
      if fills(a, name) and fills(b, name) and text_of(@rules, a) != text_of(@rules, b) {
        fails :missing_vowels(_)
      }
    }
  }

  survey = @survey(name)
  attempt = @follow(name, survey, symbols.sukun)
  spec with_sukuns = filled_with(name, symbols.sukun)
  prove if survey.last_use.all(at => at is none) {
    every marked: List<u8> {
      if fills(marked, name) { text_of(@rules, marked) == text_of(@rules, with_sukuns) }
    }
  } by {
    prove every marked: List<u8> {
      if fills(marked, name) { text_of(@rules, marked) == text_of(@rules, with_sukuns) }
    } by {
      unused_vowels_are_ignored(@rules, name, survey, marked, with_sukuns, 0, true)
    }
  }

  // Nearly every name that needs a vowel shows it when fathas are tried, which saves the search.
  if survey.last_use.any(at => at is not none)
      and (@follow(name, survey, symbols.fatha).text() != attempt.text()
        or @can_differ(name, survey, attempt.text())) {
    fail :missing_vowels(letters_to_mark(name, survey))
  }

  match take attempt {
    :spelled(spelled) => spelled
    :stuck_on(symbol) => fail :no_rule(symbols.name_of(symbol))
  }
}

// What the rules might do with a name. Both lists have an item for each position in the name.
type Survey {
  // The range of `candidates` that might apply here.
  ranges: List<(Size, Size)>,
  // For a missing vowel, the last position where it decides whether a rule applies.
  last_use: List<Int?>,
  candidates: List<u32>,
  // Whether spelling might come to each position, or to the end.
  is_reached: ProofOnly<List<Bool>>,
}

fn Survey.candidates_at(self, at: Int) -> [u32] {
  claim result == in_range(@candidates, @ranges, at)

  @candidates[@ranges[at].0..@ranges[at].1]
}

fn Speller.survey(self, name: [Symbol]) -> Survey {
  claim result.is_of(@rules, name)

  var ranges = List<(Size, Size)>(), candidates = List<u32>()
  var last_use = List<Int?>.filled(name.size, none)
  ranges.reserve(name.size)
  candidates.reserve(name.size)

  var is_reached = List.filled(name.size + 1, false)
  is_reached[0] = true
  for at in 0..name.size {
    invariant ranges.size == at
      and last_use.size == name.size
      and is_reached.size == name.size + 1
      and is_reached[0]
    invariant every range in ranges { range.0 <= range.1 <= candidates.size }
    invariant every i in 0..at {
      if is_reached[i] {
        are_candidates(in_range(candidates, ranges, i), @rules, name, i)
      }
    }

    invariant every i in 0..at {
      are_noted(in_range(candidates, ranges, i), @rules, name, i, is_reached, last_use)
    }

    first = candidates.size
    if is_reached[at] {
      @find_candidates(name, at, edit candidates, edit is_reached, edit last_use)
    }

    ranges.push((first, candidates.size))
  }

  Survey { ranges, last_use, candidates, is_reached: proof_only(is_reached) }
}

// Adds the rules that might apply at this position, and notes where they lead and what they ask
// about.
inline fn Speller.find_candidates(
  self,
  name: [Symbol],
  at: Size,
  edit candidates: List<u32>,
  edit is_reached: [Bool],
  edit last_use: [Int?],
) {
  proved require at < name.size and last_use.size == name.size and is_reached.size == name.size + 1
  proved require every last in last_use { (last else 0) <= at }
  spec first = old candidates.size
  claim candidates.size >= first and candidates[..first] == old candidates
  claim are_candidates(candidates[first..], @rules, name, at)
  claim are_noted(candidates[first..], @rules, name, at, is_reached, last_use)
  claim every i in 0..is_reached.size {
    is_reached[i] == (old is_reached)[i] or (is_reached[i] and i > at)
  }

  claim every i in 0..name.size { last_use[i] == (old last_use)[i] or last_use[i] == at }

  numbers = @starting_on[name[at]]
  prove every n in 0..@rules.size {
    if may_fit(@rules[n], name, at) { may_hold(@rules[n].pattern[@rules[n].lead], name[at]) }
  }

  for done, number in numbers {
    invariant is_rising(candidates[first..])
      and every n in candidates[first..] { done > 0 and n <= numbers[done - 1] and n < @rules.size }
    invariant every k in 0..done {
      if may_fit(@rules[numbers[k]], name, at) { candidates[first..].has(numbers[k]) }
    }

    rule = @rules[number]
    fit = fit_at(rule, name, at, proof_only(name), _ => missing)
    if fit is :no { continue }

    candidates.push(number)
    is_reached[at + rule.size] = true
    if fit is :yes { break }
    spec noted = last_use
    for step, set in rule.pattern {
      invariant every i in 0..name.size { last_use[i] == noted[i] or last_use[i] == at }
      invariant every i in 0..name.size {
        if i < at - rule.lead + step and asks_about(rule, name, at, i) { last_use[i] == at }
      }

      place = at - rule.lead + step
      if symbols.symbol_at(name, place) == missing and tells_vowels_apart(set) {
        last_use[place] = at
      }
    }
  }
}

type Fit = no | yes | depends_on(Int)

// `vowel_at` says what to assume for a missing vowel, and may leave it missing. `known` is the name
// with those assumptions.
fn fit_at(
  rule: Rule,
  name: [Symbol],
  at: Int,
  known: ProofOnly<List<u8>>,
  vowel_at: pure fn(Int) -> Symbol,
) -> Fit {
  proved require known.size == name.size
  proved require every i in 0..name.size {
    known[i] == if name[i] == missing { vowel_at(i) } else { name[i] }
  }

  claim (result is :no) == not may_fit(rule, known, at)
  claim (result is :yes) == must_fit(rule, known, at)
  claim if result is :depends_on(place) { symbol_in(known, place) == missing }

  var fit = Fit.yes
  for step, set in rule.pattern {
    place = at - rule.lead + step
    written = symbols.symbol_at(name, place)
    symbol = if written == missing { vowel_at(place) } else { written }
    if not may_match(set, symbol) { return :no }
    if symbol == missing and fit is :yes and tells_vowels_apart(set) { fit = :depends_on(place) }
  }

  fit
}

type Attempt = spelled(Spelled) | stuck_on(Symbol)

fn Attempt.text(self) -> Str? {
  if self is :spelled(spelled) { spelled.text } else { none }
}

// Spells the name as if each missing vowel were the given one.
fn Speller.follow(self, name: [Symbol], survey: Survey, vowel: Symbol) -> Attempt {
  proved require survey.is_of(@rules, name) and model.is_vowel(vowel)
  spec marked = filled_with(name, vowel)
  claim match result {
    :spelled(done) => model.text_of(@rules, marked) == done.text.bytes
      and done.rules.map(each => Int(each)) == rules_from(@rules, marked, 0)
    :stuck_on(_) => model.text_of(@rules, marked) is none
  }

  known: ProofOnly<List<u8>> = proof_only(marked)
  var spelled = Spelled { text: "", rules: [] }, at = 0, owes_capital = true
  spelled.text.reserve(name.size)
  spelled.rules.reserve(name.size)
  while at < name.size {
    invariant survey.reaches(at)
    invariant model.text_of(@rules, marked)
      == model.after(spelled.text.bytes, text_from(@rules, marked, at, owes_capital))
    invariant rules_from(@rules, marked, 0)
      == spelled.rules.map(each => Int(each)) + rules_from(@rules, marked, at)

    candidates = survey.candidates_at(at)
    found =
      candidates.find_where(each => { fit_at(@rules[each], name, at, known, _ => vowel) is :yes })
    prove every each in candidates {
      must_fit(@rules[each], marked, at) == fits(@rules[each], marked, at)
    }

    proof first_fit_is_a_candidate(candidates, @rules, name, marked, at, found else candidates.size)
    number = candidates[found else return :stuck_on(name[at])]

    rule = @rules[number]
    spelled.text.add(rule.writes(owes_capital))
    if rule.line is not none { spelled.rules.push(number) }
    owes_capital = rule.owes_capital_after(owes_capital)
    at += rule.size
  }

  :spelled(spelled)
}

// A point partway through spelling a name, with the vowels that were assumed on the way.
data Branch { at: Int, written: Size, owes_capital: Bool, assumed: List<(Int, Symbol)> }

// Returns whether any choice of vowels gives something other than `expected`, which is none for
// getting stuck. A vowel is only chosen when a rule asks about it, and is forgotten after its last
// use, so branches soon merge, and the work doesn't multiply with the length of the name.
fn Speller.can_differ(self, name: [Symbol], survey: Survey, expected: Str?) -> Bool {
  proved require survey.is_of(@rules, name)
  spec text = bytes_of(expected)
  claim result == not model.always_gives(@rules, name, text)

  first = Branch { at: 0, written: 0, owes_capital: true, assumed: [] }
  var seen = Set<Branch>(), pending: List<Branch> = [copy first]

  while pending.pop() is some(branch) {
    invariant seen.has(first) or pending.has(first)
    invariant every each in pending { each.is_real(@rules, name, survey, text) }
    invariant every each in seen {
      0 <= each.at <= name.size and each.is_followed(@rules, name, text, seen, pending)
    }

    if seen.has(branch) { continue }
    seen.add(branch)
    if @explore(name, survey, expected, branch, edit pending) { return true }
  }

  prove every marked: List<u8> { not first.strays(@rules, name, text, marked) } by {
    nothing_seen_strays(@rules, name, text, seen, first, marked)
  }

  false
}

// Adds the branches that follow this one, or returns true if it can't give what's expected.
inline fn Speller.explore(
  self,
  name: [Symbol],
  survey: Survey,
  expected: Str?,
  branch: Branch,
  edit pending: List<Branch>,
) -> Bool {
  spec text = bytes_of(expected)
  proved require survey.is_of(@rules, name) and branch.is_real(@rules, name, survey, text)
  claim if result { not model.always_gives(@rules, name, text) }
  claim (old pending).is_prefix_of(pending)
  claim every at in old pending.size..pending.size {
    pending[at].is_real(@rules, name, survey, text)
  }

  claim result or every marked: List<u8> {
    if branch.strays(@rules, name, text, marked) {
      any next in pending {
        next.follows(branch) and next.strays(@rules, name, text, marked)
      }
    }
  }

  spec example = filled_with(with_vowels(name, branch.assumed), symbols.sukun)
  prove fills(example, name) and branch.allows(example)
  if branch.at == name.size { return expected?.size != branch.written }

  match @next_move(name, survey, branch) {
    :stuck => expected is not none
    :choose(place) => {
      spec waiting = pending
      for done, vowel in possible_vowels {
        invariant waiting.is_prefix_of(pending) and pending.size == waiting.size + done
        invariant every k in 0..done { pending[waiting.size + k].adds(branch, place, u8(k)) }

        pending.push(branch.assuming(place, vowel))
      }

      prove every at in waiting.size..pending.size {
        pending[at].is_real(@rules, name, survey, text)
      } by {
        choosing_is_safe(
          @rules,
          name,
          survey,
          text,
          branch,
          pending[at],
          place,
          u8(at - waiting.size),
        )
      }

      prove every marked: List<u8> {
        if branch.strays(@rules, name, text, marked) {
          next = pending[waiting.size + marked[place]]
          next.follows(branch) and next.strays(@rules, name, text, marked)
        }
      }

      false
    }
    :apply(number) => {
      rule = @rules[number]
      var written = branch.written
      if expected is some(whole) {
        piece = rule.writes(branch.owes_capital)
        if not whole.bytes[written..].starts_with(piece) { return true }
        written += piece.size
      }

      at = branch.at + rule.size
      assumed = branch.assumed.filter(((place, _)) => is_in_use(survey.last_use[place], at))
      next = Branch {
        at,
        written,
        owes_capital: rule.owes_capital_after(branch.owes_capital),
        assumed,
      }

      prove every marked: List<u8> {
        if next.strays(@rules, name, text, marked) { not model.always_gives(@rules, name, text) }
      } by {
        forgetting_is_safe(@rules, name, survey, text, branch, next, marked)
      }

      pending.push(next)
      false
    }
  }
}

fn is_in_use(last_use: Int?, at: Int) -> Bool { last_use is some(last) and last >= at }

// The assumptions are kept in order, so that branches with the same ones are equal.
fn Branch.assuming(self, place: Int, vowel: Symbol) -> Branch {
  claim result.adds(self, place, vowel)

  Branch { ..self, assumed: (@assumed + [(place, vowel)]).sorted() }
}

type Move = apply(u32) | choose(Int) | stuck

fn Speller.next_move(self, name: [Symbol], survey: Survey, branch: Branch) -> Move {
  proved require survey.is_of(@rules, name)
    and branch.is_sound(name, survey)
    and branch.at < name.size
  claim match result {
    :apply(number) => number < @rules.size
      and survey.reaches(branch.at + @rules[number].size)
      and every marked: List<u8> {
        if fills(marked, name) and branch.allows(marked) {
          first_fit(@rules, marked, branch.at) == Int(number)
        }
      }
    :choose(place) => symbol_in(name, place) == missing
      and every each in branch.assumed { each.0 != place }
    :stuck => every marked: List<u8> {
      if fills(marked, name) and branch.allows(marked) {
        first_fit(@rules, marked, branch.at) is none
      }
    }
  }

  known: ProofOnly<List<u8>> = proof_only(with_vowels(name, branch.assumed))
  candidates = survey.candidates_at(branch.at)
  prove every marked: List<u8> {
    if fills(marked, name) and branch.allows(marked) { fills(marked, known) }
  }

  for done, number in candidates {
    fit = fit_at(@rules[number], name, branch.at, known, place => vowel_in(branch.assumed, place))
    match fit {
      :no => {}
      :yes => {
        proof every_choice_agrees(candidates, @rules, name, known, branch.at, done)
        return :apply(number)
      }
      :depends_on(place) => return :choose(place)
    }
  }

  proof every_choice_agrees(candidates, @rules, name, known, branch.at, candidates.size)
  :stuck
}

fn vowel_in(assumed: [(Int, Symbol)], place: Int) -> Symbol {
  claim assumed.has((place, result))
    or (result == missing and every each in assumed { each.0 != place })

  if assumed.find_where(each => each.0 == place) is some(at) { assumed[at].1 } else { missing }
}

fn letters_to_mark(name: [Symbol], survey: Survey) -> List<Unmarked> {
  var letters = List<Unmarked>(), number = 0
  for at in 0..name.size by 2 {
    if symbols.is_letter(name[at]) and name[at + 1] != symbols.shadda { number += 1 }
    if survey.last_use[at + 1] is not none {
      letters.push(Unmarked { letter: symbols.char_of(name[at]), number })
    }
  }

  letters
}
