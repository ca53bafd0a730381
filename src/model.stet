// What it means to spell a name by trying the rules one by one. The claims are stated in these
// words, and none of this is ever run. Keep it apart from the code that it judges.

import ./flags { Flag }
import ./rules { Rule, built_in_count, is_of_marks }
import ./symbols { SymbolSet, missing, symbol_in }

pub spec fn holds(set: SymbolSet, symbol: u8) -> Bool { symbol < 64 and ((set >> symbol) & 1) == 1 }

// Letters or separators take turns with marks, as they do in any name that has been read.
pub spec fn is_name(name: [u8]) -> Bool {
  name.size % 2 == 0 and every at in 0..name.size {
    if at % 2 == 0 { symbols.space <= name[at] < 64 } else { name[at] <= symbols.no_mark }
  }
}

// What parsing makes sure of. The rules end with the built-in ones, and only the very last starts
// on `no_mark`. A rule starts on letters or on marks, and never outside the name.
pub spec fn is_style(rules: [Rule]) -> Bool {
  rules.size >= built_in_count
    and rules.size <= Size.max_items()
    and is_silent(rules[rules.size - 1])
    and every number, rule in rules {
      starts_well(rule)
        and (rule.line is none) == (number >= rules.size - built_in_count)
        and (number == rules.size - 1 or not holds(rule.pattern[rule.lead], symbols.no_mark))
    }
}

pub spec fn starts_well(rule: Rule) -> Bool {
  first = rule.pattern[rule.lead]
  not holds(first, symbols.end)
    and (first & if is_of_marks(first) { ~u64(0xffff) } else { 0xffff }) == 0
}

pub spec fn is_silent(rule: Rule) -> Bool {
  rule.pattern.size == 1
    and holds(rule.pattern[0], symbols.no_mark)
    and rule.output == ""
    and rule.capitalized == ""
    and rule.capital is :leaves
}

// The rule fits with the part in its brackets starting at `at`.
pub spec fn fits(rule: Rule, name: [u8], at: Int) -> Bool {
  every step in 0..rule.pattern.size {
    holds(rule.pattern[step], symbol_in(name, at - rule.lead + step))
  }
}

pub spec fn first_fit(rules: [Rule], name: [u8], at: Int) -> Int? {
  opaque

  claim if result is some(number) {
    0 <= number < rules.size
      and fits(rules[number], name, at)
      and every earlier in 0..number { not fits(rules[earlier], name, at) }
  } else {
    every number in 0..rules.size { not fits(rules[number], name, at) }
  }

  rules.find_where(rule => fits(rule, name, at))
}

// Returns the spelling of the name from `at` on, or none if that comes to a place where no rule
// fits.
pub spec fn text_from(rules: [Rule], name: [u8], at: Int, owes_capital: Bool) -> List<u8>? {
  decreases max(name.size - at, 0)

  if at >= name.size { return some([]) }
  number = first_fit(rules, name, at) else return none
  rule = rules[number]
  rest = text_from(rules, name, at + rule.size, owes_after(rule, owes_capital)) else return none
  piece(rule, owes_capital) + rest
}

// Returns the house's rules behind that spelling. The built-in ones have no line.
pub spec fn rules_from(rules: [Rule], name: [u8], at: Int) -> [Int] {
  decreases max(name.size - at, 0)

  if at >= name.size { return [] }
  number = first_fit(rules, name, at) else return []
  rest = rules_from(rules, name, at + rules[number].size)
  if rules[number].line is none { rest } else { [number] + rest }
}

pub spec fn piece(rule: Rule, owes_capital: Bool) -> [u8] {
  if owes_capital { rule.capitalized.bytes } else { rule.output.bytes }
}

pub spec fn owes_after(rule: Rule, owes_capital: Bool) -> Bool {
  rule.capital is :owes or (owes_capital and rule.capital is :leaves)
}

// Joins what's written to the rest, unless the rest is stuck.
pub spec fn after(written: [u8], rest: List<u8>?) -> List<u8>? {
  if rest is some(text) { written + text } else { none }
}

pub spec fn text_of(rules: [Rule], name: [u8]) -> List<u8>? { text_from(rules, name, 0, true) }

// The four vowels that might be missing are the first four symbols.
pub spec fn is_vowel(symbol: u8) -> Bool { symbol < 4 }

// `marked` is the name with some choice of a vowel for each one that's missing.
pub spec fn fills(marked: [u8], name: [u8]) -> Bool {
  marked.size == name.size and every at in 0..name.size {
    if name[at] == missing { is_vowel(marked[at]) } else { marked[at] == name[at] }
  }
}

pub spec fn filled_with(name: [u8], vowel: u8) -> [u8] {
  name.map(symbol => if symbol == missing { vowel } else { symbol })
}

// However its missing vowels are chosen, the name gets this text, which is none for getting stuck.
pub spec fn always_gives(rules: [Rule], name: [u8], text: List<u8>?) -> Bool {
  every marked: List<u8> {
    if fills(marked, name) { text_of(rules, marked) == text }
  }
}

// The name has this text whatever its missing vowels are, and these rules if they're sukuns.
pub spec fn is_spelling(rules: [Rule], name: [u8], text: [u8], used: [u32]) -> Bool {
  always_gives(rules, name, some(text))
    and used.map(number => Int(number)) == rules_from(rules, filled_with(name, symbols.sukun), 0)
}

// Some choice of the missing vowels gives another outcome than sukuns do.
pub spec fn needs_vowels(rules: [Rule], name: [u8]) -> Bool {
  not always_gives(rules, name, text_of(rules, filled_with(name, symbols.sukun)))
}

// The name deserves this flag. Which letters or symbol it names isn't covered.
pub spec fn is_flag(rules: [Rule], name: [u8], flag: Flag) -> Bool {
  match flag {
    :missing_vowels(_) => needs_vowels(rules, name)
    :no_rule(_) => always_gives(rules, name, none)
    :unsure_person(_) | :unreadable(_) => false
  }
}

// These say how a rule fits a name that may still have missing vowels.

pub spec fn may_hold(set: SymbolSet, symbol: u8) -> Bool {
  if symbol == missing {
    holds(set, 0) or holds(set, 1) or holds(set, 2) or holds(set, 3)
  } else {
    holds(set, symbol)
  }
}

pub spec fn must_hold(set: SymbolSet, symbol: u8) -> Bool {
  if symbol == missing {
    holds(set, 0) and holds(set, 1) and holds(set, 2) and holds(set, 3)
  } else {
    holds(set, symbol)
  }
}

pub spec fn may_fit(rule: Rule, name: [u8], at: Int) -> Bool {
  every step in 0..rule.pattern.size {
    may_hold(rule.pattern[step], symbol_in(name, at - rule.lead + step))
  }
}

pub spec fn must_fit(rule: Rule, name: [u8], at: Int) -> Bool {
  every step in 0..rule.pattern.size {
    must_hold(rule.pattern[step], symbol_in(name, at - rule.lead + step))
  }
}

pub proof fn fits_are_between(rules: [Rule], marked: [u8], name: [u8], at: Int) {
  require fills(marked, name)
  claim every n in 0..rules.size {
    if must_fit(rules[n], name, at) { fits(rules[n], marked, at) }
  }

  claim every n in 0..rules.size {
    if fits(rules[n], marked, at) { may_fit(rules[n], name, at) }
  }
}
