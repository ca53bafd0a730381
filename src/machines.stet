// Compiles rules into state machines that are small enough for vector lanes.
//
// A machine follows up to eight rules. Its state is one byte, with a bit for each rule that still
// fits, and each step clears some of those bits by looking up one neighboring symbol in a table of
// 16 bytes. Marks index such a table directly. Letters are first sorted into at most 16 classes,
// which differ from machine to machine. A rule with no context needs no machine, and goes in one
// table of defaults.
//
// The machines never have to be clever. Wherever they can't be sure, they say so, and that name is
// passed to speller.stet.

import ./rules { Rule, is_of_marks }
import ./speller { may_match, tells_vowels_apart }
import ./symbols { Symbol, SymbolSet, missing }

// How many symbols a machine can look in each direction.
pub const reach = 31

// An action is a byte that holds how many symbols a rule spells, and these flags.
pub const size_bits: u8 = 31
pub const takes_capital: u8 = 32
pub const owes_capital: u8 = 64
pub const unsure: u8 = 128

pub const piece_room = 16

pub type Offset = Int where -reach <= it <= reach

// A class's item in `keeps` has a bit for each rule that allows that class at this offset.
pub data Step { offset: Offset, keeps: [u8; 16] }

pub data Machine {
  // This is 0 if its rules start on letters, and 1 if they start on marks.
  parity: Int where 0 <= it <= 1,
  letter_classes: [u8; 64],
  first_state: u8,
  // These leave the rules that might fit, and `vowel_steps` those that no missing vowel can upset.
  steps: List<Step>,
  vowel_steps: List<Step>,
  // The rule at bit n has `actions[n]`, and writes piece `first_piece + 2 * n`.
  actions: [u8; 16],
  first_piece: u16,
}

// What a rule writes, padded so that it can be copied whole. A built-in rule isn't cited.
pub data Piece { bytes: [u8; piece_room], size: u8, citations: u8, rule: u32 }

pub data Machines {
  // If several of these match at one place, the first has the earliest rule.
  machines: List<Machine>,
  // Where none matches, symbol n has `default_actions[n]`, and writes piece `2 * n`.
  default_actions: [u8; 64],
  // Each even piece is followed by the form that's written when a capital is owed.
  pieces: List<Piece>,
}

const blank = Piece { bytes: [0; piece_room], size: 0, citations: 0, rule: 0 }

// No rule starts outside the name, so this piece is always blank.
pub const blank_piece = 2 * u16(symbols.end)

// What a machine tests for one rule. If that's only part of the rule, a match is `unsure`.
data Probe { rule: u32, tests: List<Test>, is_whole: Bool }

// `allowed` has `missing` if it has any vowel that could be missing.
data Test { offset: Offset, allowed: SymbolSet, tells_vowels_apart: Bool }

pub fn compile(rules: [Rule]) -> Machines {
  var compiled = Machines {
    machines: [],
    default_actions: [unsure | 1; 64],
    pieces: List.filled(128, blank),
  }

  compiled.default_actions[symbols.end] = 1

  // A lane numbers pieces in 16 bits. Past 32,000 rules, it's unsure of everything instead.
  if 2 * (64 + rules.size) > u16.max_value() { return compiled }

  // These symbols have a default, which hides any later rule that starts on them.
  var hidden: SymbolSet = 0
  var groups = [List<Probe>(), List<Probe>()]
  for number, rule in rules {
    first = rule.pattern[rule.lead]
    starts = with_missing(first) & ~hidden
    if starts == 0 { continue }

    if rule.pattern.size == 1 {
      compiled.add_default(rule, u32(number), starts)
      hidden |= starts
      continue
    }

    probe = probe_for(rule, u32(number), starts)
    parity = Int(is_of_marks(first))
    if groups[parity].size == 8 or letter_classes(groups[parity] + [probe]) is none {
      compiled.add_machine(rules, parity, groups[parity].take())
    }

    groups[parity].push(probe)
  }

  for parity, group in groups {
    if not group.is_empty() { compiled.add_machine(rules, parity, group) }
  }

  compiled
}

fn with_missing(set: SymbolSet) -> SymbolSet {
  if may_match(set, missing) { set | symbols.only(missing) } else { set }
}

fn Machines.add_default(edit self, rule: Rule, number: u32, starts: SymbolSet) {
  for symbol in 0..64 {
    if not symbols.has(starts, u8(symbol)) { continue }
    is_sure = symbol != missing or not tells_vowels_apart(rule.pattern[0])
    @default_actions[symbol] = action_of(rule, is_sure)
    @pieces[2 * symbol..2 * symbol + 2].copy_from(pieces_of(rule, number))
  }
}

fn action_of(rule: Rule, is_sure: Bool) -> u8 {
  if not is_sure or max(rule.output.size, rule.capitalized.size) > piece_room { return unsure | 1 }

  u8(rule.size) | match rule.capital {
    :leaves => 0
    :takes => takes_capital
    :owes => owes_capital
  }
}

fn pieces_of(rule: Rule, number: u32) -> [Piece; 2] {
  [piece_of(rule, number, rule.output), piece_of(rule, number, rule.capitalized)]
}

fn piece_of(rule: Rule, number: u32, text: Str) -> Piece {
  // The action for a longer text is `unsure`, so its piece is never used.
  if text.size > piece_room { return blank }

  var piece = Piece {
    ..blank,
    size: u8(text.size),
    citations: u8(rule.line is not none),
    rule: number,
  }

  piece.bytes[..text.size].copy_from(text.bytes)
  piece
}

fn probe_for(rule: Rule, number: u32, starts: SymbolSet) -> Probe {
  if rule.pattern.size <= reach {
    whole = Probe { rule: number, tests: tests_within(rule, starts, reach), is_whole: true }
    if letter_classes([whole]) is not none { return whole }
  }

  // This takes in at most four sets of letters, which can't make more than 16 classes.
  Probe { rule: number, tests: tests_within(rule, starts, 3), is_whole: false }
}

fn tests_within(rule: Rule, starts: SymbolSet, distance: Offset) -> List<Test> {
  var tests = List<Test>()
  for step, set in rule.pattern {
    offset = step - rule.lead
    if offset.abs() > distance { continue }
    allowed = if offset == 0 { starts } else { with_missing(set) }
    tests.push(Test { offset, allowed, tells_vowels_apart: tells_vowels_apart(set) })
  }

  tests
}

// Returns the sets of letters that the probes can't tell apart, or none if there are over 16.
fn letter_classes(probes: [Probe]) -> List<SymbolSet>? {
  var classes: List<SymbolSet> = [~u64(0xffff)]
  for probe in probes {
    for test in probe.tests {
      classes = classes.flat_map(
        class => [class & test.allowed, class & ~test.allowed].filter(part => part != 0)
      )
    }
  }

  if classes.size <= 16 { classes } else { none }
}

fn Machines.add_machine(edit self, rules: [Rule], parity: Int, probes: [Probe]) {
  classes = letter_classes(probes) else panic("a group only grows while its classes fit")
  var machine = Machine {
    parity,
    letter_classes: [0; 64],
    first_state: u8((1 << probes.size) - 1),
    steps: [],
    vowel_steps: [],
    actions: [0; 16],
    first_piece: u16(@pieces.size),
  }

  for index, class in classes {
    for symbol in 0..64 {
      if symbols.has(class, u8(symbol)) { machine.letter_classes[symbol] = u8(index) }
    }
  }

  for offset in -reach..=reach {
    on_marks = (offset + parity) % 2 != 0
    var step = Step { offset, keeps: [0xff; 16] }, vowel_step = step
    for bit, probe in probes {
      test = probe.tests.first_where(each => each.offset == offset) else continue
      for index, class in if on_marks { mark_classes } else { classes } {
        if (class & test.allowed) == 0 { step.keeps[index] &= ~(u8(1) << bit) }
      }

      if test.tells_vowels_apart { vowel_step.keeps[missing] &= ~(u8(1) << bit) }
    }

    if step.keeps != [0xff; 16] { machine.steps.push(step) }
    if vowel_step.keeps != [0xff; 16] { machine.vowel_steps.push(vowel_step) }
  }

  for bit, probe in probes {
    machine.actions[bit] = action_of(rules[probe.rule], probe.is_whole)
    @pieces.extend(pieces_of(rules[probe.rule], probe.rule))
  }

  @machines.push(machine)
}

const mark_classes: List<SymbolSet> =
  List.filled_by(symbols.no_mark + 1, mark => symbols.only(u8(mark)))
