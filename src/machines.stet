// Compiles rules into state machines that are small enough for vector lanes.
//
// A machine follows up to eight rules. Its state is one byte, with a bit for each rule that still
// fits, and each step clears some of those bits by looking up one neighboring symbol in a table of
// 16 bytes. Marks index such a table directly. Letters are first sorted into at most 16 classes,
// which differ from machine to machine. A rule with no context needs no machine, and goes in one
// table of defaults.
//
// So that a rule's id fits in a byte too, a long style is divided into pages. Most have only one.
//
// The machines never have to be clever. Wherever they can't be sure, they say so, and that name is
// passed to speller.stet.

import ./rules { Rule, built_in_count, is_of_marks }
import ./speller { may_match, tells_vowels_apart }
import ./symbols { Symbol, SymbolSet, missing }

// How many symbols a machine can look in each direction.
pub const reach = 31

// An action is a byte that holds how many symbols a rule spells, and these flags.
pub const size_bits: u8 = 31
pub const takes_capital: u8 = 32
pub const owes_capital: u8 = 64
pub const unsure: u8 = 128

// On a page, the earlier of two rules has the lower id. The built-in rules come after the house's
// on the last page, and end with `silent`.
pub const rules_per_page: u8 = 123
pub const max_pages = 256
pub const silent: u8 = rules_per_page + built_in_count - 1
pub const no_rule: u8 = 127

// A rule writes the piece that has its id, with this bit set if a capital is owed.
pub const capital_bit: u8 = 128

pub const max_piece_size = 15

pub type Offset = Int where -reach <= it <= reach

// A class's item in `keeps` has a bit for each rule that allows that class at this offset.
pub data Step { offset: Offset, keeps: [u8; 16] }

pub type Machine {
  // This is 0 if its rules start on letters, and 1 if they start on marks.
  pub readonly parity: Int where 0 <= it <= 1,
  pub readonly letter_classes: [u8; 64],
  pub readonly first_state: u8,
  // These leave the rules that might fit, and `vowel_steps` those that no missing vowel can upset.
  // Both are in order of their offsets.
  pub readonly steps: List<Step>,
  pub readonly vowel_steps: List<Step>,
  // The id of the earliest rule in a state's low four bits, and in its high four.
  pub readonly low_ids: [u8; 16],
  pub readonly high_ids: [u8; 16],
  pub readonly jumps: List<Jump>,
  // The rules that it tests only part of.
  pub readonly partial_rules: u8,
}
  claim are_in_order(@steps)
  claim every step in @vowel_steps { is_on_marks(@parity, step.offset) }

spec fn are_in_order(steps: [Step]) -> Bool {
  every j in 0..steps.size {
    every i in 0..j { steps[i].offset < steps[j].offset }
  }
}

// The rules of a machine that spell this many symbols.
pub data Jump { size: Int where 0 < it <= reach, rules: u8 }

// What a rule writes, padded so that it can be copied whole. The last byte is its size.
pub type Piece = [u8; max_piece_size + 1]

pub data Page {
  machines: List<Machine>,
  // The id of the rule for each symbol, where no machine finds an earlier one.
  defaults: [u8; 64],
  // These are by id. `text_sizes` has the sizes of both a rule's pieces, in four bits each.
  actions: [u8; 128],
  text_sizes: [u8; 128],
  pieces: [Piece; 256],
  // For vectors, a table by id of each of a piece's first four bytes, without and with a capital. A
  // shorter piece is filled up with `no_byte`, and a longer one starts with `long_piece`.
  piece_bytes: [[[u8; 128]; 4]; 2],
}

// UTF-8 never has these.
pub const no_byte: u8 = 0xff
pub const long_piece: u8 = 0xfe

pub data Machines {
  pages: List<Page>,
  // The same pages, but taking each missing vowel for a sukun or for a fatha.
  with_sukuns: List<Page>,
  with_fathas: List<Page>,
  // This is 0 for a symbol that has no default on any page.
  has_default: [u8; 64],
}

const blank_page = Page {
  machines: [],
  defaults: [no_rule; 64],
  actions: [0; 128],
  text_sizes: [0; 128],
  pieces: [[0; max_piece_size + 1]; 256],
  piece_bytes: [[[no_byte; 128]; 4]; 2],
}

// What a machine tests for one rule. If that's only part of the rule, a match is `unsure`.
data Probe { id: u8, size: Size, tests: List<Test>, is_whole: Bool }

// `allowed` has `missing` if it has any vowel that could be missing.
data Test { offset: Offset, allowed: SymbolSet, tells_vowels_apart: Bool }

pub fn compile(rules: [Rule]) -> Machines {
  pages = compile_pages(rules)
  var has_default = [u8(0); 64]
  for symbol in 0..64 {
    has_default[symbol] = u8(pages.any(page => page.defaults[symbol] != no_rule))
  }

  Machines {
    with_sukuns: pages.map(page => assuming(page, symbols.sukun)),
    with_fathas: pages.map(page => assuming(page, symbols.fatha)),
    pages,
    has_default,
  }
}

fn assuming(take original: Page, vowel: Symbol) -> Page {
  var page = original
  page.defaults[missing] = page.defaults[vowel]
  page.machines = page.machines.map(machine => machine.assuming(vowel))
  page
}

fn Machine.assuming(self, vowel: Symbol) -> Machine {
  steps =
    @steps.map(step => if is_on_marks(@parity, step.offset) { step.assuming(vowel) } else { step })
  Machine { ..self, steps, vowel_steps: [] }
}

fn Step.assuming(self, vowel: Symbol) -> Step {
  var keeps = @keeps
  keeps[missing] = @keeps[vowel]
  Step { offset: @offset, keeps }
}

pub fn is_on_marks(parity: Int, offset: Offset) -> Bool { (offset + parity) % 2 != 0 }

fn compile_pages(rules: [Rule]) -> List<Page> {
  house_count = rules.size - built_in_count
  page_count = max(house_count.ceil_div(rules_per_page), 1)

  // A lane numbers pages in a byte. Past 31,000 rules, it leaves everything to the speller instead.
  if page_count > max_pages { return [blank_page] }

  var pages = List<Page>(), hidden: SymbolSet = 0
  for page in 0..page_count {
    first = page * rules_per_page
    var ids = List.filled_by(min(house_count - first, rules_per_page), id => (u8(id), first + id))
    if page == page_count - 1 {
      for at in 0..built_in_count { ids.push((u8(rules_per_page + at), house_count + at)) }
    }

    pages.push(compile_page(rules, ids, edit hidden))
  }

  // The places after a name are passed over like its silent marks.
  pages[page_count - 1].defaults[symbols.end] = silent
  pages
}

// `ids` has each rule's id and number. The symbols in `hidden` have a default, which hides any
// later rule that starts on them.
fn compile_page(rules: [Rule], ids: [(u8, Int)], edit hidden: SymbolSet) -> Page {
  var page = copy blank_page, groups = [List<Probe>(), List<Probe>()]
  for (id, number) in ids {
    rule = rules[number]
    page.add_output(id, rule)

    first = rule.pattern[rule.lead]
    var starts = with_missing(first) & ~hidden
    if rule.pattern.size == 1 {
      // It's no default for a missing vowel unless it takes them all.
      sure = if tells_vowels_apart(first) { starts & ~symbols.only(missing) } else { starts }
      for symbol in 0..64 {
        if symbols.has(sure, u8(symbol)) { page.defaults[symbol] = id }
      }

      hidden |= sure
      starts &= ~sure
    }

    if starts == 0 { continue }
    probe = probe_for(rule, id, starts)
    if not probe.is_whole { page.actions[id] = unsure | 1 }

    parity = Int(is_of_marks(first))
    if groups[parity].size == 8 or letter_classes(groups[parity] + [probe]) is none {
      page.machines.push(machine_for(parity, groups[parity].take()))
    }

    groups[parity].push(probe)
  }

  for parity, group in groups {
    if not group.is_empty() { page.machines.push(machine_for(parity, group)) }
  }

  page
}

fn with_missing(set: SymbolSet) -> SymbolSet {
  if may_match(set, missing) { set | symbols.only(missing) } else { set }
}

fn Page.add_output(edit self, id: u8, rule: Rule) {
  if rule.size > size_bits or max(rule.output.size, rule.capitalized.size) > max_piece_size {
    @actions[id] = unsure | 1
    return
  }

  @actions[id] = u8(rule.size) | match rule.capital {
    :leaves => 0
    :takes => takes_capital
    :owes => owes_capital
  }

  @text_sizes[id] = u8(rule.output.size | (rule.capitalized.size << 4))
  @set_piece(id, rule.output)
  @set_piece(id | capital_bit, rule.capitalized)
}

fn Page.set_piece(edit self, number: u8, text: Str) {
  @pieces[number][..text.size].copy_from(text.bytes)
  @pieces[number][max_piece_size] = u8(text.size)

  edit tables = @piece_bytes[number / capital_bit]
  for at, byte in text.bytes.first_items(4) { tables[at][number % capital_bit] = byte }
  if text.size > 4 { tables[0][number % capital_bit] = long_piece }
}

fn probe_for(rule: Rule, id: u8, starts: SymbolSet) -> Probe {
  if rule.pattern.size <= reach {
    whole = Probe { id, size: rule.size, tests: tests_within(rule, starts, reach), is_whole: true }
    if letter_classes([whole]) is not none { return whole }
  }

  // This takes in at most four sets of letters, which can't make more than 16 classes.
  Probe { id, size: rule.size, tests: tests_within(rule, starts, 3), is_whole: false }
}

fn tests_within(rule: Rule, starts: SymbolSet, distance: Offset) -> List<Test> {
  var tests = List<Test>()
  for step, set in rule.pattern {
    offset = step - rule.lead
    if offset.abs() > distance { continue }
    allowed = if offset == 0 { starts } else { with_missing(set) }
    tests.push(Test { offset, allowed, tells_vowels_apart: tells_vowels_apart(set) })
  }

  tests
}

// Returns the sets of letters that the probes can't tell apart, or none if there are over 16.
fn letter_classes(probes: [Probe]) -> List<SymbolSet>? {
  var classes: List<SymbolSet> = [~u64(0xffff)]
  for probe in probes {
    for test in probe.tests {
      classes = classes.flat_map(
        class => [class & test.allowed, class & ~test.allowed].filter(part => part != 0)
      )
    }
  }

  if classes.size <= 16 { classes } else { none }
}

fn machine_for(parity: Int, probes: [Probe]) -> Machine {
  classes = letter_classes(probes) else panic("a group only grows while its classes fit")
  var machine = Machine {
    parity,
    letter_classes: [0; 64],
    first_state: u8((1 << probes.size) - 1),
    steps: [],
    vowel_steps: [],
    low_ids: earliest_ids(probes, 0),
    high_ids: earliest_ids(probes, 4),
    jumps: [],
    partial_rules: rules_where(probes, probe => not probe.is_whole),
  }

  for index, class in classes {
    for symbol in 0..64 {
      if symbols.has(class, u8(symbol)) { machine.letter_classes[symbol] = u8(index) }
    }
  }

  for offset in -reach..reach + 1 {
    invariant machine.parity == parity
      and are_in_order(machine.steps)
      and every each in machine.steps { each.offset < offset }
    invariant every each in machine.vowel_steps { is_on_marks(parity, each.offset) }

    on_marks = is_on_marks(parity, offset)
    var step = Step { offset, keeps: [0xff; 16] }, vowel_step = step
    for bit, probe in probes {
      test = probe.tests.first_where(each => each.offset == offset) else continue
      for index, class in if on_marks { mark_classes } else { classes } {
        if (class & test.allowed) == 0 { step.keeps[index] &= ~(u8(1) << bit) }
      }

      if test.tells_vowels_apart { vowel_step.keeps[missing] &= ~(u8(1) << bit) }
    }

    if step.keeps != [0xff; 16] { machine.steps.push(step) }
    if on_marks and vowel_step.keeps != [0xff; 16] { machine.vowel_steps.push(vowel_step) }
  }

  for size in 1..=reach {
    rules = rules_where(probes, probe => probe.size == size)
    if rules != 0 { machine.jumps.push(Jump { size, rules }) }
  }

  machine
}

fn rules_where(probes: [Probe], test: fn(Probe) -> Bool) -> u8 {
  var rules: u8 = 0
  for bit, probe in probes { rules |= u8(test(probe)) << bit }
  rules
}

fn earliest_ids(probes: [Probe], first_bit: Int) -> [u8; 16] {
  var ids = [no_rule; 16]
  for bits in 1..16 {
    if probes.get(first_bit + u8(bits).trailing_zeros()) is some(probe) { ids[bits] = probe.id }
  }

  ids
}

const mark_classes: List<SymbolSet> =
  List.filled_by(symbols.no_mark + 1, mark => symbols.only(u8(mark)))
