// Compiles rules into state machines that are small enough for vector lanes.
//
// A machine follows up to eight rules. Its state is one byte, with a bit for each rule that still
// fits, and each step clears some of those bits by looking up one neighboring symbol in a table of
// 16 bytes. Marks index such a table directly. Letters are first sorted into at most 16 classes,
// which differ from machine to machine. A rule with no context needs no machine, and goes in one
// table of defaults.
//
// So that a rule's id fits in a byte too, a long style is divided into pages. Most have only one.
//
// The machines never have to be clever. Wherever they can't be sure, they say so, and that name is
// passed to speller.stet.

part proofs/probes

import ./model { holds, is_name, may_fit, may_hold, must_fit, must_hold }
import ./runs
import ./rules { Rule, built_in_count, is_of_marks }
import ./speller { may_match, tells_vowels_apart }
import ./symbols { Symbol, SymbolSet, missing, symbol_in }

// How many symbols a machine can look in each direction.
pub const reach = 31

// An action is a byte that holds how many symbols a rule spells, and these flags.
pub const size_bits: u8 = 31
pub const takes_capital: u8 = 32
pub const owes_capital: u8 = 64
pub const unsure: u8 = 128

// On a page, the earlier of two rules has the lower id. The built-in rules come after the house's
// on the last page, and end with `silent`.
pub const rules_per_page: u8 = 123
pub const max_pages = 256
pub const silent: u8 = rules_per_page + built_in_count - 1
pub const no_rule: u8 = 127

// A rule writes the piece that has its id, with this bit set if a capital is owed.
pub const capital_bit: u8 = 128

pub const max_piece_size = 15

pub type Offset = Int where -reach <= it <= reach

// A class's item in `keeps` has a bit for each rule that allows that class at this offset.
pub data Step { offset: Offset, keeps: [u8; 16] }

pub type Machine {
  // This is 0 if its rules start on letters, and 1 if they start on marks.
  pub readonly parity: Int where 0 <= it <= 1,
  pub readonly letter_classes: [u8; 64],
  pub readonly first_state: u8,
  // These leave the rules that might fit, and `vowel_steps` those that no missing vowel can upset.
  // Both are in order of their offsets.
  pub readonly steps: List<Step>,
  pub readonly vowel_steps: List<Step>,
  // The id of the earliest rule in a state's low four bits, and in its high four.
  pub readonly low_ids: [u8; 16],
  pub readonly high_ids: [u8; 16],
  pub readonly jumps: List<Jump>,
  // The rules that it tests only part of.
  pub readonly partial_rules: u8,
  // What it was made to test.
  probes: ProofOnly<List<Probe>>,
}
  claim are_in_order(@steps)
  claim every step in @vowel_steps { step.is_for_vowels(@parity) }

spec fn Step.is_for_vowels(self, parity: Int) -> Bool {
  (@offset + parity) % 2 != 0 and every class in 0..16 { class == missing or @keeps[class] == 0xff }
}

spec fn are_in_order(steps: [Step]) -> Bool {
  every j in 0..steps.size {
    every i in 0..j { steps[i].offset < steps[j].offset }
  }
}

// The rules of a machine that spell this many symbols.
pub data Jump { size: Int where 0 < it <= reach, rules: u8 }

// What a rule writes, padded so that it can be copied whole. The last byte is its size.
pub type Piece = [u8; max_piece_size + 1]

pub data Page {
  machines: List<Machine>,
  // The id of the rule for each symbol, where no machine finds an earlier one.
  defaults: [u8; 64],
  // These are by id. `text_sizes` has the sizes of both a rule's pieces, in four bits each.
  actions: [u8; 128],
  text_sizes: [u8; 128],
  pieces: [Piece; 256],
  // For vectors, a table by id of each of a piece's first four bytes, without and with a capital. A
  // shorter piece is filled up with `no_byte`, and a longer one starts with `long_piece`.
  piece_bytes: [[[u8; 128]; 4]; 2],
}

// UTF-8 never has these.
pub const no_byte: u8 = 0xff
pub const long_piece: u8 = 0xfe

pub data Machines {
  pages: List<Page>,
  // The same pages, but taking each missing vowel for a sukun or for a fatha.
  with_sukuns: List<Page>,
  with_fathas: List<Page>,
  // This is 0 for a symbol that has no default on any page.
  has_default: [u8; 64],
}

const blank_page = Page {
  machines: [],
  defaults: [no_rule; 64],
  actions: [0; 128],
  text_sizes: [0; 128],
  pieces: [[0; max_piece_size + 1]; 256],
  piece_bytes: [[[no_byte; 128]; 4]; 2],
}

// What a machine tests for one rule, at each offset from `first_offset` on. If that's only part of
// the rule, a match is `unsure`.
data Probe { id: u8, size: Size, first_offset: Offset, tests: List<Test>, is_whole: Bool }

// `allowed` has `missing` if it has any vowel that could be missing.
data Test { allowed: SymbolSet, tells_vowels_apart: Bool }

inline fn Probe.test_at(self, offset: Offset) -> Test {
  @tests.get(offset - @first_offset)
    else Test { allowed: u64.max_value(), tells_vowels_apart: false }
}

pub fn compile(rules: [Rule]) -> Machines {
  pages = compile_pages(rules)
  var has_default = [u8(0); 64]
  for symbol in 0..64 {
    has_default[symbol] = u8(pages.any(page => page.defaults[symbol] != no_rule))
  }

  Machines {
    with_sukuns: pages.map(page => assuming(page, symbols.sukun)),
    with_fathas: pages.map(page => assuming(page, symbols.fatha)),
    pages,
    has_default,
  }
}

fn assuming(take original: Page, vowel: Symbol) -> Page {
  var page = original
  page.defaults[missing] = page.defaults[vowel]
  page.machines = page.machines.map(machine => machine.assuming(vowel))
  page
}

fn Machine.assuming(self, vowel: Symbol) -> Machine {
  steps =
    @steps.map(step => if is_on_marks(@parity, step.offset) { step.assuming(vowel) } else { step })
  Machine { ..self, steps, vowel_steps: [] }
}

fn Step.assuming(self, vowel: Symbol) -> Step {
  var keeps = @keeps
  keeps[missing] = @keeps[vowel]
  Step { offset: @offset, keeps }
}

fn is_on_marks(parity: Int, offset: Offset) -> Bool { (offset + parity) % 2 != 0 }

fn compile_pages(rules: [Rule]) -> List<Page> {
  house_count = rules.size - built_in_count
  page_count = max(house_count.ceil_div(rules_per_page), 1)

  // A lane numbers pages in a byte. Past 31,000 rules, it leaves everything to the speller instead.
  if page_count > max_pages { return [blank_page] }

  var pages = List<Page>(), hidden: SymbolSet = 0
  for page in 0..page_count {
    first = page * rules_per_page
    var ids = List.filled_by(min(house_count - first, rules_per_page), id => (u8(id), first + id))
    if page == page_count - 1 {
      for at in 0..built_in_count { ids.push((u8(rules_per_page + at), house_count + at)) }
    }

    pages.push(compile_page(rules, ids, edit hidden))
  }

  // The places after a name are passed over like its silent marks.
  pages[page_count - 1].defaults[symbols.end] = silent
  pages
}

// `ids` has each rule's id and number. The symbols in `hidden` have a default, which hides any
// later rule that starts on them.
fn compile_page(rules: [Rule], ids: [(u8, Int)], edit hidden: SymbolSet) -> Page {
  var page = copy blank_page, groups = [List<Probe>(), List<Probe>()]
  for (id, number) in ids {
    rule = rules[number]
    page.add_output(id, rule)

    first = rule.pattern[rule.lead]
    var starts = with_missing(first) & ~hidden
    if rule.pattern.size == 1 {
      // It's no default for a missing vowel unless it takes them all.
      sure = if tells_vowels_apart(first) { starts & ~symbols.only(missing) } else { starts }
      for symbol in 0..64 {
        if symbols.has(sure, u8(symbol)) { page.defaults[symbol] = id }
      }

      hidden |= sure
      starts &= ~sure
    }

    if starts == 0 { continue }
    probe = probe_for(rule, id, starts)
    if not probe.is_whole { page.actions[id] = unsure | 1 }

    parity = Int(is_of_marks(first))
    if groups[parity].size == 8 or letter_classes(groups[parity] + [probe]) is none {
      page.machines.push(machine_for(parity, groups[parity].take()))
    }

    groups[parity].push(probe)
  }

  for parity, group in groups {
    if not group.is_empty() { page.machines.push(machine_for(parity, group)) }
  }

  page
}

fn with_missing(set: SymbolSet) -> SymbolSet {
  claim every symbol in 0..64 { holds(result, u8(symbol)) == may_hold(set, u8(symbol)) }

  if may_match(set, missing) { set | symbols.only(missing) } else { set & ~symbols.only(missing) }
}

fn Page.add_output(edit self, id: u8, rule: Rule) {
  if rule.size > size_bits or max(rule.output.size, rule.capitalized.size) > max_piece_size {
    @actions[id] = unsure | 1
    return
  }

  @actions[id] = u8(rule.size) | match rule.capital {
    :leaves => 0
    :takes => takes_capital
    :owes => owes_capital
  }

  @text_sizes[id] = u8(rule.output.size | (rule.capitalized.size << 4))
  @set_piece(id, rule.output)
  @set_piece(id | capital_bit, rule.capitalized)
}

fn Page.set_piece(edit self, number: u8, text: Str) {
  @pieces[number][..text.size].copy_from(text.bytes)
  @pieces[number][max_piece_size] = u8(text.size)

  edit tables = @piece_bytes[number / capital_bit]
  for at, byte in text.bytes.first_items(4) { tables[at][number % capital_bit] = byte }
  if text.size > 4 { tables[0][number % capital_bit] = long_piece }
}

fn probe_for(rule: Rule, id: u8, starts: SymbolSet) -> Probe {
  claim result.id == id and result.is_of(rule, starts)

  if rule.pattern.size <= reach {
    whole = probe_within(rule, id, starts, true)
    if letter_classes([whole]) is not none { return whole }
  }

  probe_within(rule, id, starts, false)
}

fn probe_within(rule: Rule, id: u8, starts: SymbolSet, is_whole: Bool) -> Probe {
  proved require not is_whole or rule.pattern.size <= reach
  claim result.id == id and result.is_of(rule, starts)

  // Part of a rule takes in at most four sets of letters, which can't make more than 16 classes.
  distance = if is_whole { reach } else { 3 }
  (first, end) = (max(rule.lead - distance, 0), min(rule.lead + distance + 1, rule.pattern.size))
  tests = List.filled_by(end - first, at => {
    set = rule.pattern[first + at]
    Test {
      allowed: if first + at == rule.lead { starts } else { with_missing(set) },
      tells_vowels_apart: tells_vowels_apart(set),
    }
  })

  Probe { id, size: rule.size, first_offset: first - rule.lead, tests, is_whole }
}

// Returns the sets of letters that the probes can't tell apart, or none if there are over 16.
fn letter_classes(probes: [Probe]) -> List<SymbolSet>? {
  claim if result is some(classes) { classes.size <= 16 and are_classes(classes, probes) }

  var classes: List<SymbolSet> = [~u64(0xffff)]
  prove every letter in 16..64 { holds(classes[0], u8(letter)) }
  for done, probe in probes {
    invariant are_classes(classes, probes[..done])

    for tested, test in probe.tests {
      invariant are_classes(classes, probes[..done])
      invariant every class in classes {
        every k in 0..tested { is_alike(class, probe.tests[k].allowed) }
      }

      classes = split(classes, test.allowed)
    }
  }

  if classes.size <= 16 { classes } else { none }
}

// Divides each class into what's in the set and what isn't.
fn split(classes: [SymbolSet], set: SymbolSet) -> List<SymbolSet> {
  claim every part in result { is_alike(part, set) }
  claim every other: u64 {
    if (every class in classes { is_alike(class, other) }) {
      every part in result { is_alike(part, other) }
    }
  }

  claim every letter in 16..64 {
    if (any class in classes { holds(class, u8(letter)) }) {
      any part in result { holds(part, u8(letter)) }
    }
  }

  var parts = List<SymbolSet>()
  for done, class in classes {
    invariant every part in parts {
      any k in 0..done { part == classes[k] & set or part == classes[k] & ~set }
    }

    invariant every k in 0..done {
      every letter in 16..64 {
        if holds(classes[k], u8(letter)) {
          any part in parts { holds(part, u8(letter)) }
        }
      }
    }

    prove every letter in 16..64 {
      if holds(class, u8(letter)) {
        ((class & set) != 0 and holds(class & set, u8(letter)))
          or ((class & ~set) != 0 and holds(class & ~set, u8(letter)))
      }
    }

    if (class & set) != 0 { parts.push(class & set) }
    if (class & ~set) != 0 { parts.push(class & ~set) }
  }

  parts
}

fn machine_for(parity: Int, probes: [Probe]) -> Machine {
  require 0 <= parity <= 1, probes.size <= 8
  claim result.parity == parity and result.probes == probes
  claim if is_group(probes) { result.runs_its_probes() }

  classes = letter_classes(probes) else panic("a group only grows while its classes fit")
  class_of = class_table(classes)

  var steps = List<Step>(), vowel_steps = List<Step>()
  for offset in -reach..reach + 1 {
    invariant are_in_order(steps) and every each in steps {
      each.offset < offset and each.tests(probes, class_of, parity)
    }

    invariant every each in vowel_steps { each.is_for_vowels(parity) }
    invariant every earlier in -reach..offset { has_step(steps, probes, parity, earlier) }
    invariant every earlier in -reach..offset {
      has_vowel_step(vowel_steps, probes, parity, earlier)
    }

    if probes.all(probe => probe.tests.get(offset - probe.first_offset) is none) { continue }
    step = step_at(offset, parity, probes, classes, proof_only(class_of))
    if step.keeps != [0xff; 16] { steps.push(step) }

    asking = rules_where(probes, probe => probe.test_at(offset).tells_vowels_apart)
    if is_on_marks(parity, offset) and asking != 0 {
      var keeps = [u8(0xff); 16]
      keeps[missing] = ~asking
      vowel_steps.push(Step { offset, keeps })
    }
  }

  var jumps = List<Jump>()
  for size in 1..=reach {
    rules = rules_where(probes, probe => probe.size == size)
    if rules != 0 { jumps.push(Jump { size, rules }) }
  }

  Machine {
    parity,
    letter_classes: class_of,
    first_state: rules_where(probes, _ => true),
    steps,
    vowel_steps,
    low_ids: earliest_ids(probes, 0),
    high_ids: earliest_ids(probes, 4),
    jumps,
    partial_rules: rules_where(probes, probe => not probe.is_whole),
    probes: proof_only(probes),
  }
}

fn class_table(classes: [SymbolSet]) -> [u8; 64] {
  proved require classes.size <= 16 and are_classes(classes, [])
  claim every letter in 16..64 {
    result[letter] < classes.size and holds(classes[result[letter]], u8(letter))
  }

  var table = [u8(0); 64]
  for letter in 16..64 {
    invariant every i in 16..letter { table[i] < classes.size and holds(classes[table[i]], u8(i)) }

    table[letter] = u8(
      classes.find_where(class => symbols.has(class, u8(letter)))
        else panic("every letter has a class")
    )
  }

  table
}

fn step_at(
  offset: Offset,
  parity: Int,
  probes: [Probe],
  classes: [SymbolSet],
  class_of: ProofOnly<[u8; 64]>,
) -> Step {
  proved require probes.size <= 8
    and classes.size <= 16
    and are_classes(classes, probes)
    and 0 <= parity <= 1
  proved require every letter in 16..64 {
    class_of[letter] < classes.size and holds(classes[class_of[letter]], u8(letter))
  }

  claim result.offset == offset and result.tests(probes, class_of, parity)

  var keeps = [u8(0xff); 16]
  if is_on_marks(parity, offset) {
    for mark in 0..symbols.no_mark + 1 {
      invariant every m in 0..mark {
        every bit in 0..probes.size {
          has_bit(keeps[m], bit) == holds(probes[bit].test_at(offset).allowed, u8(m))
        }
      }

      keeps[mark] =
        ~rules_where(probes, probe => not symbols.has(probe.test_at(offset).allowed, u8(mark)))
    }

    return Step { offset, keeps }
  }

  for index, class in classes {
    invariant every i in 0..index {
      every bit in 0..probes.size {
        has_bit(keeps[i], bit) == ((classes[i] & probes[bit].test_at(offset).allowed) != 0)
      }
    }

    keeps[index] = ~rules_where(probes, probe => (class & probe.test_at(offset).allowed) == 0)
  }

  prove every bit in 0..probes.size {
    every letter in 16..64 {
      ((classes[class_of[letter]] & probes[bit].test_at(offset).allowed) != 0)
        == holds(probes[bit].test_at(offset).allowed, u8(letter))
    }
  } by {
    a_letter_stands_for_its_class(
      classes[class_of[letter]],
      probes[bit].test_at(offset).allowed,
      u8(letter),
    )
  }

  Step { offset, keeps }
}

fn rules_where(probes: [Probe], test: pure fn(Probe) -> Bool) -> u8 {
  claim every bit in 0..8 {
    has_bit(result, bit) == (bit < probes.size and test(probes[bit]))
  }

  var rules: u8 = 0
  for bit, probe in probes {
    invariant every i in 0..8 { has_bit(rules, i) == (i < bit and test(probes[i])) }

    rules |= u8(test(probe)) << bit
  }

  rules
}

fn earliest_ids(probes: [Probe], first_bit: Int) -> [u8; 16] {
  claim are_earliest(result, probes, first_bit)

  var ids = [no_rule; 16]
  for bits in 1..16 {
    ids[bits] = probes.get(first_bit + u8(bits).trailing_zeros())?.id else no_rule
  }

  ids
}
