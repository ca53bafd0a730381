// Parses a house style. README.md describes the format.

import unicode
import ./model { holds, starts_well }
import ./symbols { SymbolSet, only }

// What a rule does to the capital letter that each word is owed.
pub type Capital = leaves | takes | owes

pub data Rule {
  name: Text,
  // Lines count from 1. The built-in rules have no line.
  line: Int?,
  // A set for each symbol that the rule looks at. It spells `size` of them, after the first `lead`.
  pattern: List<SymbolSet>,
  lead: Size,
  size: Size,
  output: Text,
  // What's written in place of `output` if a capital is owed.
  capitalized: Text,
  capital: Capital,
} where size > 0, lead + size <= pattern.size

pub fn Rule.writes(self, owes_capital: Bool) -> Str {
  if owes_capital { @capitalized } else { @output }
}

pub fn Rule.owes_capital_after(self, owes_capital: Bool) -> Bool {
  match @capital {
    :leaves => owes_capital
    :takes => false
    :owes => true
  }
}

pub data RuleError { line: Int, problem: Text }

RuleError is Shown {
  fn text(self) -> Text { "line {@line} of the rules: {@problem}" }
}

// What's wrong with one line.
type Problem { message: Text }

type Classes = Map<Text, SymbolSet>

const marks = symbols.set_where(symbol => symbols.is_mark(symbol))
const letters = symbols.set_where(symbol => symbols.is_letter(symbol))
const outside = only(symbols.start) | only(symbols.end)

const built_in_classes: Classes = Map.of_pairs([
  ("mark", marks),
  ("letter", letters),
  ("sun", symbols.set_where(symbol => symbols.is_sun_letter(symbol))),
  ("edge", outside | only(symbols.space) | only(symbols.hyphen) | only(symbols.comma)),
])

pub const built_in_count = 4

// Returns the rules in the order that they're tried, which ends with the built-in ones. The very
// last is the one that writes nothing.
pub fn parse(text: Str) -> List<Rule> fails RuleError {
  claim if succeeds { model.is_style(result) }

  var rules = List<Rule>(), classes = copy built_in_classes
  for index, line in text.lines() {
    invariant every rule in rules { is_house_rule(rule) }

    parse_line(line, index + 1, edit classes, edit rules) catch problem {
      fail RuleError { line: index + 1, problem: problem.message }
    }
  }

  rules.push(built_in(only(symbols.space), " ", :owes))
  rules.push(built_in(only(symbols.hyphen), "-", :owes))
  rules.push(built_in(only(symbols.comma), ",", :owes))
  silent = only(symbols.sukun) | only(symbols.shadda) | only(symbols.no_mark)
  rules.push(built_in(silent, "", :leaves))
  rules
}

spec fn is_house_rule(rule: Rule) -> Bool {
  rule.line is not none
    and starts_well(rule)
    and not holds(rule.pattern[rule.lead], symbols.no_mark)
}

spec fn is_unmixed(set: SymbolSet) -> Bool { not is_of_marks(set) or (set & ~marks) == 0 }

fn built_in(set: SymbolSet, output: Str, capital: Capital) -> Rule {
  Rule {
    name: "",
    line: none,
    pattern: [set],
    lead: 0,
    size: 1,
    output,
    capitalized: output,
    capital,
  }
}

fn parse_line(line: Str, number: Int, edit classes: Classes, edit rules: List<Rule>) fails Problem {
  claim if (every rule in old rules { is_house_rule(rule) }) {
    every rule in rules { is_house_rule(rule) }
  }

  (head, quoted) = line.cut('"')
  (code, comment) = head.cut('#')
  words = tokens(code)
  match words[..] {
    [] if comment is not none or quoted is none => {}
    ["class", name, "=", ..] if comment is not none or quoted is none => {
      if not is_word(name) or name == "except" or lookup(name, classes) is not none {
        fail Problem { message: "`{name}` can't be a new class's name" }
      }

      classes[name] = parse_set(words[3..], classes)
    }
    [name, ":", .., "->"] if comment is none and is_word(name) => {
      (output, is_prefix) = parse_output(quoted else "")
      (sets, lead, size) = parse_pattern(words[2..words.size - 1], classes)
      (capitalized, capital) = if is_prefix {
        (copy output, Capital.owes)
      } else {
        capitalize(output)
      }

      rules.push(Rule {
        name,
        line: number,
        pattern: sets,
        lead,
        size,
        output,
        capitalized,
        capital,
      })
    }
    else => fail Problem { message: `expected 'class NAME = …' or 'NAME: … […] … -> "…"'` }
  }
}

// Editors put invisible direction marks around Arabic letters, so those are dropped.
fn tokens(code: Str) -> List<Text> {
  var spaced = ""
  for char in code.replace("->", " -> ").chars {
    if char is '[' | ']' | '(' | ')' | ':' | '=' {
      spaced.add(" {char} ")
    } else if not unicode.is_default_ignorable(char) {
      spaced.push_char(char)
    }
  }

  unicode.words(spaced).map(word => copy word)
}

fn is_word(token: Str) -> Bool { token is not "[" | "]" | "(" | ")" | ":" | "=" | "->" }

// Reads what follows the opening quote, and returns the output and whether it's a prefix.
fn parse_output(quoted: Str) -> (Text, Bool) fails Problem {
  (output, after) = quoted.cut('"')
  rest = after else fail Problem { message: "the output needs a quote at each end" }
  match tokens(rest.cut('#').0)[..] {
    [] => (output, false)
    ["prefix"] => (output, true)
    else => fail Problem { message: "only `prefix` or a comment may follow the output" }
  }
}

// A sign such as ʿ has no capital, so the capital goes to the first letter that has one.
fn capitalize(output: Str) -> (Text, Capital) {
  for (at, char) in unicode.char_indices(output) {
    capital = capital_of(char) else continue
    return ("{output[..at]}{capital}{output[at + char.utf8_size()..]}", :takes)
  }

  (output, :leaves)
}

// A letter such as ẖ has no capital of its own, but folding it gives a letter that does.
fn capital_of(char: Char) -> Text? {
  var parts = (if has_case(char) { "{char}" } else { unicode.fold_full("{char}") }).char_list()
  at = try parts.find_where(has_case)
  parts[at] = unicode.title_char(parts[at])
  parts.map(part => "{part}").join("")
}

fn has_case(char: Char) -> Bool {
  unicode.upper_char(char) != unicode.lower_char(char) or unicode.is_upper(char)
}

// Returns a rule's `pattern`, `lead` and `size`.
fn parse_pattern(words: [Text], classes: Classes) -> (List<SymbolSet>, Size, Size) fails Problem {
  claim if succeeds {
    result.0.get(result.1) is some(first) and is_unmixed(first) and (first & outside) == 0
  }

  brackets = Problem { message: "a rule needs one pair of [ ] around what it spells" }
  open = words.find("[") else fail brackets
  close = words.find("]") else fail brackets
  if close <= open + 1 { fail brackets }

  before = parse_sets(words[..open], classes)
  spelled = parse_sets(words[open + 1..close], classes)
  after = parse_sets(words[close + 1..], classes)
  if spelled.any(set => (set & outside) != 0) {
    fail Problem { message: "`start`, `end` and `edge` can't be inside [ ]" }
  }

  var pattern = List<SymbolSet>()
  add_sets(edit pattern, before)
  add_sets(edit pattern, spelled[..1])
  lead = pattern.size - 1
  add_sets(edit pattern, spelled[1..])
  size = pattern.size - lead
  add_sets(edit pattern, after)
  (pattern, lead, size)
}

// Allows any mark between two letters that a rule puts side by side.
fn add_sets(edit pattern: List<SymbolSet>, sets: [SymbolSet]) fails Problem {
  claim (old pattern).is_prefix_of(pattern)
  claim if succeeds and sets.size > 0 { pattern.last() == sets.last() }

  for set in sets {
    if pattern.last() is some(last) and is_of_marks(last) == is_of_marks(set) {
      if is_of_marks(set) {
        fail Problem { message: "two marks need a letter between them" }
      }

      pattern.push(marks | only(symbols.no_mark))
    }

    pattern.push(set)
  }
}

// Marks are the symbols below 16.
pub fn is_of_marks(set: SymbolSet) -> Bool { (set & 0xffff) != 0 }

fn parse_sets(words: [Text], classes: Classes) -> List<SymbolSet> fails Problem {
  claim if succeeds {
    every set in result { is_unmixed(set) }
  }

  var sets = List<SymbolSet>(), rest = words
  while not rest.is_empty() {
    if rest[0] == "(" {
      close = rest.find(")") else fail Problem { message: "a ( has no )" }
      sets.push(parse_set(rest[1..close], classes))
      rest = rest[close + 1..]
    } else {
      sets.push(parse_set(rest[..1], classes))
      rest = rest[1..]
    }
  }

  sets
}

// Reads a list of symbols and classes, such as `letter except waw ya`.
fn parse_set(words: [Text], classes: Classes) -> SymbolSet fails Problem {
  claim if succeeds { is_unmixed(result) }

  var set: SymbolSet = 0, is_excepting = false
  for word in words {
    if word == "except" and not is_excepting {
      is_excepting = true
      continue
    }

    members = lookup(word, classes)
      else fail Problem { message: "`{word}` isn't a letter, a mark or an earlier class" }

    set = if is_excepting { set & ~members } else { set | members }
  }

  if set == 0 { fail Problem { message: "a class can't be empty" } }
  if is_of_marks(set) and (set & ~marks) != 0 {
    fail Problem { message: "a class can't mix letters with marks" }
  }

  set
}

fn lookup(word: Str, classes: Classes) -> SymbolSet? {
  if classes.get(word) is some(set) { return set }
  if symbols.named(word) is some(symbol) { return only(symbol) }
  [char] = unicode.nfc(word).char_list()[..] else return none
  only(try symbols.of_char(char))
}
