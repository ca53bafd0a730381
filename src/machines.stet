// Compiles rules into state machines that are small enough for vector lanes.
//
// A machine follows up to eight rules. Its state is one byte, with a bit for each rule that still
// fits, and each step clears some of those bits by looking up one neighboring symbol in a table of
// 16 bytes. Marks index such a table directly. Letters are first sorted into at most 16 classes,
// which differ from machine to machine. A rule with no context needs no machine, and goes in one
// table of defaults.
//
// So that a rule's id fits in a byte too, a long style is divided into pages. Most have only one.
//
// The machines never have to be clever. Wherever they can't be sure, they say so, and that name is
// passed to speller.stet.

part proofs/probes, proofs/pages

import ./model { filled_with, holds, is_name, may_fit, may_hold, must_fit, must_hold }
import ./runs { Pick }
import ./rules { Rule, built_in_count, is_of_marks }
import ./speller { may_match, tells_vowels_apart }
import ./symbols { Symbol, SymbolSet, missing, symbol_in }

// How many symbols a machine can look in each direction.
pub const reach = 31

// An action is a byte that holds how many symbols a rule spells, and these flags.
pub const size_bits: u8 = 31
pub const takes_capital: u8 = 32
pub const owes_capital: u8 = 64
pub const unsure: u8 = 128

// On a page, the earlier of two rules has the lower id. The built-in rules come after the house's
// on the last page, and end with `silent`.
pub const rules_per_page: u8 = 123
pub const max_pages = 256
pub const silent: u8 = rules_per_page + built_in_count - 1
pub const no_rule: u8 = 127

// A rule writes the piece that has its id, with this bit set if a capital is owed.
pub const capital_bit: u8 = 128

pub const max_piece_size = 15

pub type Offset = Int where -reach <= it <= reach

// A class's item in `keeps` has a bit for each rule that allows that class at this offset.
pub data Step { offset: Offset, keeps: [u8; 16] }

pub type Machine {
  // This is 0 if its rules start on letters, and 1 if they start on marks.
  pub readonly parity: Int where 0 <= it <= 1,
  pub readonly letter_classes: [u8; 64],
  pub readonly first_state: u8,
  // These leave the rules that might fit, and `vowel_steps` those that no missing vowel can upset.
  // Both are in order of their offsets.
  pub readonly steps: List<Step>,
  pub readonly vowel_steps: List<Step>,
  // The id of the earliest rule in a state's low four bits, and in its high four.
  pub readonly low_ids: [u8; 16],
  pub readonly high_ids: [u8; 16],
  pub readonly jumps: List<Jump>,
  // The rules that it tests only part of.
  pub readonly partial_rules: u8,
  // What it was made to test.
  probes: ProofOnly<List<Probe>>,
}
  claim are_in_order(@steps)
  claim every step in @vowel_steps { step.is_for_vowels(@parity) }

spec fn Step.is_for_vowels(self, parity: Int) -> Bool {
  (@offset + parity) % 2 != 0 and every class in 0..16 { class == missing or @keeps[class] == 0xff }
}

spec fn are_in_order(steps: [Step]) -> Bool {
  every j in 0..steps.size {
    every i in 0..j { steps[i].offset < steps[j].offset }
  }
}

// The rules of a machine that spell this many symbols.
pub data Jump { size: Int where 0 < it <= reach, rules: u8 }

// What a rule writes, padded so that it can be copied whole. The last byte is its size.
pub type Piece = [u8; max_piece_size + 1]

pub data Page {
  machines: List<Machine>,
  // The id of the rule for each symbol, where no machine finds an earlier one.
  defaults: [u8; 64],
  // These are by id. `text_sizes` has the sizes of both a rule's pieces, in four bits each.
  actions: [u8; 128],
  text_sizes: [u8; 128],
  pieces: [Piece; 256],
  // For vectors, a table by id of each of a piece's first four bytes, without and with a capital. A
  // shorter piece is filled up with `no_byte`, and a longer one starts with `long_piece`.
  piece_bytes: [[[u8; 128]; 4]; 2],
}

pub spec fn Page.text_of(self, piece: u8) -> [u8] {
  @pieces[piece][..min(@pieces[piece][max_piece_size], max_piece_size)]
}

// The two tables of pieces agree, and nothing is written for `silent` or `no_rule`.
pub spec fn Page.has_pieces(self) -> Bool {
  every piece: u8 {
    (text, tables, id) = (@text_of(piece), @piece_bytes[piece / capital_bit], piece % capital_bit)
    @pieces[piece][max_piece_size] <= max_piece_size
      and (id < silent or text.size == 0)
      and (tables[0][id] == long_piece
        or (text.size <= 4 and every at in 0..4 {
          if at < text.size {
            tables[at][id] == text[at] and text[at] != no_byte
          } else {
            tables[at][id] == no_byte
          }
        }))
  }
}

// The tables say what this rule does.
pub spec fn Page.writes(self, id: u8, rule: Rule) -> Bool {
  id < no_rule
    and (@actions[id] & size_bits) == rule.size
    and ((@actions[id] & owes_capital) != 0) == (rule.capital is :owes)
    and ((@actions[id] & takes_capital) != 0) == (rule.capital is :takes)
    and (@text_sizes[id] & 15) == rule.output.size
    and @text_sizes[id] >> 4 == rule.capitalized.size
    and @text_of(id) == rule.output.bytes
    and @text_of(id + capital_bit) == rule.capitalized.bytes
}

// UTF-8 never has these.
pub const no_byte: u8 = 0xff
pub const long_piece: u8 = 0xfe

pub data Machines {
  pages: List<Page>,
  // The same pages, but taking each missing vowel for a sukun or for a fatha.
  with_sukuns: List<Page>,
  with_fathas: List<Page>,
  // This is 0 for a symbol that has no default on any page.
  has_default: [u8; 64],
}

fn blank_page() -> Page {
  claim result.has_pieces() and result.machines.is_empty()
  claim result.defaults == [no_rule; 64] and result.actions == [0; 128]

  Page {
    machines: [],
    defaults: [no_rule; 64],
    actions: [0; 128],
    text_sizes: [0; 128],
    pieces: [[0; max_piece_size + 1]; 256],
    piece_bytes: [[[no_byte; 128]; 4]; 2],
  }
}

// What a machine tests for one rule, at each offset from `first_offset` on. If that's only part of
// the rule, a match is `unsure`.
data Probe { id: u8, size: Size, first_offset: Offset, tests: List<Test>, is_whole: Bool }

// `allowed` has `missing` if it has any vowel that could be missing.
data Test { allowed: SymbolSet, tells_vowels_apart: Bool }

inline fn Probe.test_at(self, offset: Offset) -> Test {
  @tests.get(offset - @first_offset)
    else Test { allowed: u64.max_value(), tells_vowels_apart: false }
}

pub fn compile(rules: [Rule]) -> Machines {
  proved require model.is_style(rules)
  claim result.are_for(rules)

  pages = compile_pages(rules)
  var has_default = [u8(0); 64]
  for symbol in 0..64 {
    has_default[symbol] = u8(pages.any(page => page.defaults[symbol] != no_rule))
  }

  Machines {
    with_sukuns: assuming(pages, symbols.sukun),
    with_fathas: assuming(pages, symbols.fatha),
    pages,
    has_default,
  }
}

pub spec fn Machines.are_for(self, rules: [Rule]) -> Bool {
  runs.follow(@pages, rules)
    and runs.assume(@with_sukuns, @pages, symbols.sukun)
    and runs.assume(@with_fathas, @pages, symbols.fatha)
}

fn assuming(pages: [Page], vowel: Symbol) -> List<Page> {
  proved require model.is_vowel(vowel)
  claim runs.assume(result, pages, vowel)

  var assumed = List<Page>()
  for page in pages { assumed.push(page.assuming(vowel)) }

  prove every name: List<u8> {
    every at in 0..256 {
      if is_name(name) {
        runs.pick(assumed, name, at) == runs.pick(pages, filled_with(name, vowel), at)
      }
    }
  } by {
    assumed_pages_pick_alike(assumed, pages, vowel, name, at)
  }

  assumed
}

fn Page.assuming(self, vowel: Symbol) -> Page {
  proved require model.is_vowel(vowel)
  claim result.assumes(self, vowel)

  var page = Page { ..self, machines: [] }
  page.defaults[missing] = page.defaults[vowel]
  for machine in @machines { page.machines.push(machine.assuming(vowel)) }

  page
}

fn Machine.assuming(self, vowel: Symbol) -> Machine {
  proved require model.is_vowel(vowel)
  claim result.assumes(self, vowel)

  steps =
    @steps.map(step => if is_on_marks(@parity, step.offset) { step.assuming(vowel) } else { step })
  Machine { ..self, steps, vowel_steps: [] }
}

fn Step.assuming(self, vowel: Symbol) -> Step {
  var keeps = @keeps
  keeps[missing] = @keeps[vowel]
  Step { offset: @offset, keeps }
}

fn is_on_marks(parity: Int, offset: Offset) -> Bool { (offset + parity) % 2 != 0 }

// Returns the number of the rule that has this id on this page.
pub inline fn number_of(page: Int, id: u8, rule_count: Int) -> Int {
  require 0 <= page <= max_pages, 0 <= rule_count <= Size.max_items()

  if id < rules_per_page {
    page * rules_per_page + id
  } else {
    rule_count - built_in_count + id - rules_per_page
  }
}

fn compile_pages(rules: [Rule]) -> List<Page> {
  proved require model.is_style(rules)
  claim runs.follow(result, rules)

  house_count = rules.size - built_in_count
  page_count = max(house_count.ceil_div(rules_per_page), 1)

  // A lane numbers pages in a byte. Past 31,000 rules, it leaves everything to the speller instead.
  if page_count > max_pages {
    unsure_pages: List<Page> = [Page { ..blank_page(), actions: [unsure | 1; 128] }]
    return unsure_pages
  }

  var pages = List<Page>(), hidden: SymbolSet = 0
  spec var hidden_before = List<u64>()
  for number in 0..page_count {
    invariant pages.size == number and hidden_before.size == number
    invariant every k in 0..number { have_defaults(pages, k, hidden_before[k]) }
    invariant have_defaults(pages, number, hidden)

    spec hidden_before = hidden_before + [hidden]
    pages.push(compile_page(rules, number, edit hidden))
  }

  prove every name: List<u8> {
    every at in 0..256 {
      if is_name(name) {
        runs.is_right_pick(runs.pick(pages, name, at), pages, rules, name, at)
      }
    }
  } by {
    compiled_pages_pick_rightly(pages, rules, hidden_before, name, at)
  }

  pages
}

// Returns whether a page has a rule with this id.
pub inline fn has_id(page: Int, id: u8, rule_count: Int) -> Bool {
  require 0 <= page <= max_pages, 0 <= rule_count <= Size.max_items()

  (first, house_count) = (page * rules_per_page, rule_count - built_in_count)
  if id < rules_per_page {
    first + id < house_count
  } else {
    id < no_rule and first + rules_per_page >= house_count
  }
}

// The symbols in `hidden` have a default, which hides any later rule that starts on them.
fn compile_page(rules: [Rule], number: Int, edit hidden: SymbolSet) -> Page {
  proved require model.is_style(rules) and 0 <= number < max_pages
  claim result.is_compiled(rules, number, old hidden)
  claim hides_defaults(hidden, old hidden, result.defaults)

  var page = blank_page(), grouper = Grouper {}
  for id in 0..no_rule {
    invariant page.has_outputs(rules, number, id) and page.actions[no_rule] == 0
    invariant are_defaults(page.defaults, rules, number, id)
      and hides_defaults(hidden, old hidden, page.defaults)
    invariant every (parity, probe) in grouper.added {
      probe.id < id and probe.is_for(parity, page.actions, rules, number)
    }

    invariant are_offered(page.defaults, grouper.added, rules, number, id, old hidden)

    if not has_id(number, id, rules.size) { continue }
    rule = rules[number_of(number, id, rules.size)]
    page.add_output(id, rule)

    starts = add_defaults(edit page.defaults, id, rule, edit hidden)
    if starts == 0 { continue }
    probe = probe_for(rule, id, starts)
    if not probe.is_whole { page.actions[id] = unsure | 1 }
    grouper.add(Int(is_of_marks(rule.pattern[rule.lead])), probe)
  }

  // The places after a name are passed over like its silent marks.
  if has_id(number, silent, rules.size) { page.defaults[symbols.end] = silent }

  page.machines = grouper.finish()

  page
}

// Makes a rule with no context the default for its symbols. Returns those that a machine has to
// look for it on.
fn add_defaults(edit defaults: [u8; 64], id: u8, rule: Rule, edit hidden: SymbolSet) -> SymbolSet {
  claim every symbol in 0..64 {
    is_open = may_hold(rule.pattern[rule.lead], u8(symbol)) and not holds(old hidden, u8(symbol))
    is_default = is_open and rule.pattern.size == 1 and must_hold(rule.pattern[0], u8(symbol))
    defaults[symbol] == (if is_default { id } else { (old defaults)[symbol] })
      and holds(hidden, u8(symbol)) == (is_default or holds(old hidden, u8(symbol)))
      and holds(result, u8(symbol)) == (is_open and not is_default)
  }

  first = rule.pattern[rule.lead]
  starts = with_missing(first) & ~hidden
  if rule.pattern.size > 1 { return starts }

  // It's no default for a missing vowel unless it takes them all.
  sure = if tells_vowels_apart(first) { starts & ~symbols.only(missing) } else { starts }

  for symbol in 0..64 {
    if symbols.has(sure, u8(symbol)) { defaults[symbol] = id }
  }

  hidden |= sure
  starts & ~sure
}

// Gathers probes into machines. It has an open group for each parity.
type Grouper {
  machines: List<Machine> = [],
  groups: [List<Probe>; 2] = [[], []],
  added: ProofOnly<List<(Int, Probe)>> = proof_only([]),
}
  claim every machine in @machines {
    machine.runs_its_probes()
      and every probe in machine.probes { @added.has((machine.parity, probe)) }
  }
  claim every parity in 0..2 {
    is_group(@groups[parity]) and every probe in @groups[parity] { @added.has((parity, probe)) }
  }
  claim every (parity, probe) in @added {
    0 <= parity <= 1
      and (@groups[parity].has(probe)
        or any machine in @machines { machine.parity == parity and machine.probes.has(probe) })
  }

fn Grouper.add(edit self, parity: Int, probe: Probe) {
  proved require 0 <= parity <= 1
    and probe.id < no_rule
    and every (_, earlier) in @added { earlier.id < probe.id }
  claim @added == old @added + [(parity, probe)]

  if @groups[parity].size == 8 or letter_classes(@groups[parity] + [probe]) is none {
    @close(parity)
  }

  @groups[parity].push(probe)
  @added = proof_only(@added + [(parity, probe)])
}

fn Grouper.close(edit self, parity: Int) {
  proved require 0 <= parity <= 1
  claim @added == old @added
    and @groups[parity].is_empty()
    and @groups[1 - parity] == (old @groups)[1 - parity]

  if @groups[parity].is_empty() { return }
  @machines.push(machine_for(parity, @groups[parity]))
  @groups[parity].clear()
}

fn Grouper.finish(take self) -> List<Machine> {
  claim every machine in result {
    machine.runs_its_probes()
      and every probe in machine.probes { @added.has((machine.parity, probe)) }
  }

  claim every (parity, probe) in @added {
    any machine in result { machine.parity == parity and machine.probes.has(probe) }
  }

  var grouper = self
  grouper.close(0)
  grouper.close(1)
  grouper.machines
}

fn with_missing(set: SymbolSet) -> SymbolSet {
  claim every symbol in 0..64 { holds(result, u8(symbol)) == may_hold(set, u8(symbol)) }

  if may_match(set, missing) { set | symbols.only(missing) } else { set & ~symbols.only(missing) }
}

fn Page.add_output(edit self, id: u8, rule: Rule) {
  proved require id < no_rule
    and @has_pieces()
    and (id != silent or (rule.output == "" and rule.capitalized == ""))
  claim @has_pieces() and @defaults == old @defaults
  claim (@actions[id] & unsure) != 0 or @writes(id, rule)
  claim every other in 0..128 { other == id or @has_same_output(old self, u8(other)) }

  if rule.size > size_bits or max(rule.output.size, rule.capitalized.size) > max_piece_size {
    @actions[id] = unsure | 1
    return
  }

  @actions[id] = u8(rule.size) | match rule.capital {
    :leaves => 0
    :takes => takes_capital
    :owes => owes_capital
  }

  @text_sizes[id] = u8(rule.output.size) | (u8(rule.capitalized.size) << 4)
  @set_piece(id, rule.output)
  @set_piece(id + capital_bit, rule.capitalized)
}

fn Page.set_piece(edit self, number: u8, text: Str) {
  require text.size <= max_piece_size
  proved require @has_pieces() and (number % capital_bit < silent or text == "")
  claim @has_pieces() and @text_of(number) == text.bytes
  claim every other: u8 { other == number or @pieces[other] == (old @pieces)[other] }
  claim @defaults == old @defaults and @actions == old @actions and @text_sizes == old @text_sizes

  var piece: Piece = [0; max_piece_size + 1]
  piece[..text.size].copy_from(text.bytes)
  piece[max_piece_size] = u8(text.size)
  @pieces[number] = piece

  // No text has `no_byte`, but one that did would only be copied the slow way.
  is_short = text.size <= 4 and not text.bytes.has(no_byte)
  edit tables = @piece_bytes[number / capital_bit]
  tables[0][number % capital_bit] = if is_short { text.get(0) else no_byte } else { long_piece }
  tables[1][number % capital_bit] = text.get(1) else no_byte
  tables[2][number % capital_bit] = text.get(2) else no_byte
  tables[3][number % capital_bit] = text.get(3) else no_byte
}

fn probe_for(rule: Rule, id: u8, starts: SymbolSet) -> Probe {
  claim result.id == id and result.is_of(rule, starts)

  if rule.pattern.size <= reach {
    whole = probe_within(rule, id, starts, true)
    if letter_classes([whole]) is not none { return whole }
  }

  probe_within(rule, id, starts, false)
}

fn probe_within(rule: Rule, id: u8, starts: SymbolSet, is_whole: Bool) -> Probe {
  proved require not is_whole or rule.pattern.size <= reach
  claim result.id == id and result.is_of(rule, starts)

  // Part of a rule takes in at most four sets of letters, which can't make more than 16 classes.
  distance = if is_whole { reach } else { 3 }
  (first, end) = (max(rule.lead - distance, 0), min(rule.lead + distance + 1, rule.pattern.size))
  tests = List.filled_by(end - first, at => {
    set = rule.pattern[first + at]
    Test {
      allowed: if first + at == rule.lead { starts } else { with_missing(set) },
      tells_vowels_apart: tells_vowels_apart(set),
    }
  })

  Probe { id, size: rule.size, first_offset: first - rule.lead, tests, is_whole }
}

// Returns the sets of letters that the probes can't tell apart, or none if there are over 16.
fn letter_classes(probes: [Probe]) -> List<SymbolSet>? {
  claim if result is some(classes) { classes.size <= 16 and are_classes(classes, probes) }

  var classes: List<SymbolSet> = [~u64(0xffff)]
  for probe in probes {
    for test in probe.tests { classes = split(classes, test.allowed) }
  }

  if classes.size <= 16 { classes } else { none }
}

// Divides each class into what's in the set and what isn't.
fn split(classes: [SymbolSet], set: SymbolSet) -> List<SymbolSet> {
  claim every part in result { is_alike(part, set) }
  claim every other: u64 {
    if (every class in classes { is_alike(class, other) }) {
      every part in result { is_alike(part, other) }
    }
  }

  claim every letter in 16..64 {
    if (any class in classes { holds(class, u8(letter)) }) {
      any part in result { holds(part, u8(letter)) }
    }
  }

  var parts = List<SymbolSet>()
  for class in classes {
    prove every letter in 16..64 {
      if holds(class, u8(letter)) {
        ((class & set) != 0 and holds(class & set, u8(letter)))
          or ((class & ~set) != 0 and holds(class & ~set, u8(letter)))
      }
    }

    if (class & set) != 0 { parts.push(class & set) }
    if (class & ~set) != 0 { parts.push(class & ~set) }
  }

  parts
}

fn machine_for(parity: Int, probes: [Probe]) -> Machine {
  require 0 <= parity <= 1, probes.size <= 8
  claim result.parity == parity and result.probes == probes
  claim if is_group(probes) { result.runs_its_probes() }

  classes = letter_classes(probes) else panic("a group only grows while its classes fit")
  class_of = class_table(classes)

  var steps = List<Step>(), vowel_steps = List<Step>()
  for offset in -reach..reach + 1 {
    invariant are_in_order(steps) and every each in steps {
      each.offset < offset and each.tests(probes, class_of, parity)
    }

    invariant every earlier in -reach..offset { has_step(steps, probes, parity, earlier) }
    invariant every earlier in -reach..offset {
      has_vowel_step(vowel_steps, probes, parity, earlier)
    }

    if probes.all(probe => probe.tests.get(offset - probe.first_offset) is none) { continue }
    step = step_at(offset, parity, probes, classes, proof_only(class_of))
    if step.keeps != [0xff; 16] { steps.push(step) }

    asking = rules_where(probes, probe => probe.test_at(offset).tells_vowels_apart)
    if is_on_marks(parity, offset) and asking != 0 {
      var keeps = [u8(0xff); 16]
      keeps[missing] = ~asking
      vowel_steps.push(Step { offset, keeps })
    }
  }

  var jumps = List<Jump>()
  for size in 1..=reach {
    rules = rules_where(probes, probe => probe.size == size)
    if rules != 0 { jumps.push(Jump { size, rules }) }
  }

  Machine {
    parity,
    letter_classes: class_of,
    first_state: rules_where(probes, _ => true),
    steps,
    vowel_steps,
    low_ids: earliest_ids(probes, 0),
    high_ids: earliest_ids(probes, 4),
    jumps,
    partial_rules: rules_where(probes, probe => not probe.is_whole),
    probes: proof_only(probes),
  }
}

fn class_table(classes: [SymbolSet]) -> [u8; 64] {
  proved require classes.size <= 16 and are_classes(classes, [])
  claim every letter in 16..64 {
    result[letter] < classes.size and holds(classes[result[letter]], u8(letter))
  }

  var table = [u8(0); 64]
  for letter in 16..64 {
    table[letter] = u8(
      classes.find_where(class => symbols.has(class, u8(letter)))
        else panic("every letter has a class")
    )
  }

  table
}

fn step_at(
  offset: Offset,
  parity: Int,
  probes: [Probe],
  classes: [SymbolSet],
  class_of: ProofOnly<[u8; 64]>,
) -> Step {
  proved require probes.size <= 8
    and classes.size <= 16
    and are_classes(classes, probes)
    and 0 <= parity <= 1
  proved require every letter in 16..64 {
    class_of[letter] < classes.size and holds(classes[class_of[letter]], u8(letter))
  }

  claim result.offset == offset and result.tests(probes, class_of, parity)

  var keeps = [u8(0xff); 16]
  if is_on_marks(parity, offset) {
    for mark in 0..symbols.no_mark + 1 {
      keeps[mark] =
        ~rules_where(probes, probe => not symbols.has(probe.test_at(offset).allowed, u8(mark)))
    }

    return Step { offset, keeps }
  }

  for index, class in classes {
    invariant every i in 0..index {
      every bit in 0..probes.size {
        has_bit(keeps[i], bit) == ((classes[i] & probes[bit].test_at(offset).allowed) != 0)
      }
    }

    keeps[index] = ~rules_where(probes, probe => (class & probe.test_at(offset).allowed) == 0)
  }

  Step { offset, keeps }
}

fn rules_where(probes: [Probe], test: pure fn(Probe) -> Bool) -> u8 {
  claim every bit in 0..8 {
    has_bit(result, bit) == (bit < probes.size and test(probes[bit]))
  }

  var rules: u8 = 0
  for bit, probe in probes {
    invariant every i in 0..8 { has_bit(rules, i) == (i < bit and test(probes[i])) }

    rules |= u8(test(probe)) << bit
  }

  rules
}

fn earliest_ids(probes: [Probe], first_bit: Int) -> [u8; 16] {
  claim are_earliest(result, probes, first_bit)

  var ids = [no_rule; 16]
  for bits in 1..16 {
    ids[bits] = probes.get(first_bit + u8(bits).trailing_zeros())?.id else no_rule
  }

  ids
}
