// Shows that the compiled pages pick the first rule that fits.

part of machines

// The rule that has this id on this page, if there is one.
spec fn rule_for(rules: [Rule], page: Int, id: u8) -> Rule? {
  if not (0 <= page < max_pages
      and rules.size <= Size.max_items()
      and has_id(page, id, rules.size)) {
    return none
  }

  rules.get(number_of(page, id, rules.size))
}

spec fn Page.has_same_output(self, other: Page, id: u8) -> Bool {
  id < capital_bit
    and @actions[id] == other.actions[id]
    and @text_sizes[id] == other.text_sizes[id]
    and @pieces[id] == other.pieces[id]
    and @pieces[id + capital_bit] == other.pieces[id + capital_bit]
}

// These next few hold of a page whose ids below `done` have been compiled.

spec fn Page.has_outputs(self, rules: [Rule], page: Int, done: u8) -> Bool {
  @has_pieces() and every id in 0..min(done, no_rule) {
    if rule_for(rules, page, id) is some(rule) { (@actions[id] & unsure) != 0 or @writes(id, rule) }
  }
}

// A default surely fits wherever its symbol is.
spec fn are_defaults(defaults: [u8; 64], rules: [Rule], page: Int, done: u8) -> Bool {
  every symbol in 0..64 { is_default(defaults[symbol], u8(symbol), rules, page, done) }
}

spec fn is_default(id: u8, symbol: u8, rules: [Rule], page: Int, done: u8) -> Bool {
  id == no_rule
    or (id < done
      and rule_for(rules, page, id) is some(rule)
      and rule.pattern.size == 1
      and must_hold(rule.pattern[0], symbol))
}

spec fn hides_defaults(hidden: SymbolSet, before: SymbolSet, defaults: [u8; 64]) -> Bool {
  every symbol in 0..64 {
    symbol == symbols.end
      or holds(hidden, u8(symbol)) == (holds(before, u8(symbol)) or defaults[symbol] != no_rule)
  }
}

// Wherever a rule may start, it has a probe, or else it or an earlier rule is the default.
spec fn are_offered(
  defaults: [u8; 64],
  added: [(Int, Probe)],
  rules: [Rule],
  page: Int,
  done: u8,
  hidden: SymbolSet,
) -> Bool {
  every id in 0..done {
    every symbol in 0..64 {
      if rule_for(rules, page, id) is some(rule) and may_hold(rule.pattern[rule.lead], u8(symbol)) {
        holds(hidden, u8(symbol))
          or defaults[symbol] <= id
          or any (_, probe) in added { probe.id == id and probe.starts_on(u8(symbol)) }
      }
    }
  }
}

spec fn Probe.starts_on(self, symbol: u8) -> Bool { holds(@test_at(0).allowed, symbol) }

spec fn Probe.is_for(self, parity: Int, actions: [u8; 128], rules: [Rule], page: Int) -> Bool {
  @id < no_rule
    and rule_for(rules, page, @id) is some(rule)
    and @is_of(rule, @test_at(0).allowed)
    and (every symbol in 0..64 {
      if @starts_on(u8(symbol)) { may_hold(rule.pattern[rule.lead], u8(symbol)) }
    })
    and parity == Int(is_of_marks(rule.pattern[rule.lead]))
    and (@is_whole or (actions[@id] & unsure) != 0)
}

// `hidden` has the symbols that have a default on an earlier page.
spec fn Page.is_compiled(self, rules: [Rule], page: Int, hidden: SymbolSet) -> Bool {
  @has_outputs(rules, page, no_rule)
    and @actions[no_rule] == 0
    and (every symbol in 0..64 {
      symbol == symbols.end or is_default(@defaults[symbol], u8(symbol), rules, page, no_rule)
    })
    and @defaults[symbols.end]
      == (if rule_for(rules, page, silent) is none { no_rule } else { silent })
    and (every machine in @machines {
      machine.runs_its_probes()
        and every probe in machine.probes { probe.is_for(machine.parity, @actions, rules, page) }
    })
    and every id in 0..no_rule {
      every symbol in 0..64 {
        if rule_for(rules, page, id) is some(rule)
            and may_hold(rule.pattern[rule.lead], u8(symbol)) {
          holds(hidden, u8(symbol)) or @defaults[symbol] <= id or any machine in @machines {
            any probe in machine.probes { probe.id == id and probe.starts_on(u8(symbol)) }
          }
        }
      }
    }
}

// Each hidden symbol has a default on one of the first `count` pages.
spec fn have_defaults(pages: [Page], count: Int, hidden: SymbolSet) -> Bool {
  every symbol in 0..64 {
    if symbol != symbols.end and holds(hidden, u8(symbol)) {
      any k in 0..min(count, pages.size) { pages[k].defaults[symbol] != no_rule }
    }
  }
}

proof fn a_probe_tests_its_rule(probe: Probe, rule: Rule, name: [u8], at: Int) {
  require probe.is_of(rule, probe.test_at(0).allowed), is_name(name)
  require every symbol in 0..64 {
    if probe.starts_on(u8(symbol)) { may_hold(rule.pattern[rule.lead], u8(symbol)) }
  }

  claim if may_fit(rule, name, at) and probe.starts_on(symbol_in(name, at)) {
    probe.passes(name, at)
  }

  claim if probe.passes(name, at) { may_hold(rule.pattern[rule.lead], symbol_in(name, at)) }
  claim if probe.passes(name, at) and probe.is_whole and probe.is_firm(name, at) {
    must_fit(rule, name, at)
  }

  prove if probe.passes(name, at) and probe.is_whole and probe.is_firm(name, at) {
    every step in 0..rule.pattern.size {
      (test, symbol) = (probe.test_at(step - rule.lead), symbol_in(name, at - rule.lead + step))
      holds(test.allowed, symbol)
        and not (test.tells_vowels_apart and symbol == missing)
        and must_hold(rule.pattern[step], symbol)
    }
  }
}

proof fn a_page_has_the_lowest_rank(page: Page, count: Int, name: [u8], at: Int) {
  require 0 <= count <= page.machines.size

  spec rank = runs.rank_after(page, count, name, at)
  spec default = page.defaults[symbol_in(name, at) & 63] <<% 1

  decreases count

  claim rank <= default and every k in 0..count {
    if at % 2 == page.machines[k].parity { rank <= runs.machine_rank(page.machines[k], name, at) }
  }

  claim rank == default or any k in 0..count {
    at % 2 == page.machines[k].parity and rank == runs.machine_rank(page.machines[k], name, at)
  }

  if count > 0 { a_page_has_the_lowest_rank(page, count - 1, name, at) }
}

// No rule that may fit is passed over, unless an earlier page has a default here.
proof fn a_page_misses_nothing(
  page: Page,
  rules: [Rule],
  number: Int,
  hidden: SymbolSet,
  name: [u8],
  at: Int,
  id: u8,
) {
  require model.is_style(rules), page.is_compiled(rules, number, hidden), is_name(name), at >= 0
  require rule_for(rules, number, id) is some(rule) and may_fit(rule, name, at)
  claim holds(hidden, symbol_in(name, at)) or runs.page_rank(page, name, at) >> 1 <= id

  rule = rule_for(rules, number, id) else never
  symbol = symbol_in(name, at)
  a_page_has_the_lowest_rank(page, page.machines.size, name, at)
  prove (at % 2 == 1) == is_of_marks(rule.pattern[rule.lead])
  prove every machine in page.machines {
    every probe in machine.probes {
      if probe.id == id and probe.starts_on(symbol) { runs.page_rank(page, name, at) >> 1 <= id }
    }
  } by {
    a_probe_tests_its_rule(probe, rule, name, at)
    a_machine_finds_its_earliest_probe(machine, name, at)
  }
}

// The rank is that of a rule which starts here, and which fits if neither its rank nor its action
// is in doubt.
spec fn Page.is_rank_of_rule(
  self,
  rank: u8,
  rules: [Rule],
  number: Int,
  name: [u8],
  at: Int,
) -> Bool {
  rule_for(rules, number, rank >> 1) is some(rule)
    and (may_hold(rule.pattern[rule.lead], symbol_in(name, at))
      or (symbol_in(name, at) == symbols.end and rank >> 1 == silent))
    and (symbol_in(name, at) == symbols.end
      or (rank & 1) == 1
      or (@actions[rank >> 1] & unsure) != 0
      or must_fit(rule, name, at))
}

proof fn a_page_invents_nothing(
  page: Page,
  rules: [Rule],
  number: Int,
  hidden: SymbolSet,
  name: [u8],
  at: Int,
) {
  require page.is_compiled(rules, number, hidden), is_name(name), at >= 0

  spec rank = runs.page_rank(page, name, at)
  claim rank == 2 * no_rule or page.is_rank_of_rule(rank, rules, number, name, at)
  claim rank >> 1 <= page.defaults[symbol_in(name, at) & 63] <= no_rule

  a_page_has_the_lowest_rank(page, page.machines.size, name, at)
  prove every machine in page.machines {
    every probe in machine.probes {
      if probe.id == rank >> 1
          and probe.passes(name, at)
          and ((rank & 1) == 1 or probe.is_firm(name, at)) {
        page.is_rank_of_rule(rank, rules, number, name, at)
      }
    }
  } by {
    a_probe_tests_its_rule(probe, rule_for(rules, number, probe.id) else never, name, at)
  }

  prove every machine in page.machines {
    if at % 2 == machine.parity {
      is_rank_among(runs.machine_rank(machine, name, at), machine.probes, name, at)
    }
  } by {
    a_machine_finds_its_earliest_probe(machine, name, at)
  }
}

proof fn the_first_page_with_a_rule_wins(pages: [Page], first: Int, name: [u8], at: Int) {
  require 0 <= first <= pages.size

  spec chosen = runs.pick_from(pages, first, name, at)

  decreases pages.size - first

  claim if chosen.id == no_rule {
    chosen.action == 0
  } else {
    first <= chosen.page < pages.size and chosen == runs.pick_on(pages, chosen.page, name, at)
  }

  claim every k in first..if chosen.id == no_rule { pages.size } else { chosen.page } {
    runs.page_rank(pages[k], name, at) >> 1 == no_rule
  }

  if first < pages.size { the_first_page_with_a_rule_wins(pages, first + 1, name, at) }
}

spec fn are_compiled(pages: [Page], rules: [Rule], hidden: [u64]) -> Bool {
  model.is_style(rules)
    and pages.size == max((rules.size - built_in_count).ceil_div(rules_per_page), 1)
    and pages.size <= max_pages
    and hidden.size == pages.size
    and every k in 0..pages.size {
      pages[k].is_compiled(rules, k, hidden[k]) and have_defaults(pages, k, hidden[k])
    }
}

// If a rule may fit, and no page before this one has a rule here, then it's this page's rule or a
// later one.
proof fn no_earlier_rule_fits(
  pages: [Page],
  rules: [Rule],
  hidden: [u64],
  name: [u8],
  at: Int,
  page: Int,
  n: Int,
) {
  require are_compiled(pages, rules, hidden), is_name(name), at >= 0, 0 <= page <= pages.size
  require every k in 0..page { runs.page_rank(pages[k], name, at) >> 1 == no_rule }
  require 0 <= n < rules.size, may_fit(rules[n], name, at)
  claim page < pages.size
  claim if rule_for(rules, page, runs.page_rank(pages[page], name, at) >> 1) is not none {
    number_of(page, runs.page_rank(pages[page], name, at) >> 1, rules.size) <= n
  }

  house_count = rules.size - built_in_count
  its_page = if n < house_count { n / rules_per_page } else { pages.size - 1 }
  its_id = u8(if n < house_count { n % rules_per_page } else { n - house_count + rules_per_page })
  prove may_hold(rules[n].pattern[rules[n].lead], symbol_in(name, at))
    and symbol_in(name, at) < 64
    and symbol_in(name, at) != symbols.end
  prove every k in 0..page { pages[k].defaults[symbol_in(name, at)] == no_rule } by {
    a_page_invents_nothing(pages[k], rules, k, hidden[k], name, at)
  }

  a_page_misses_nothing(pages[its_page], rules, its_page, hidden[its_page], name, at, its_id)
}

proof fn compiled_pages_pick_rightly(
  pages: [Page],
  rules: [Rule],
  hidden: [u64],
  name: [u8],
  at: Int,
) {
  require are_compiled(pages, rules, hidden), is_name(name), at >= 0
  claim runs.is_right_pick(runs.pick(pages, name, at), pages, rules, name, at)

  chosen = runs.pick(pages, name, at)
  last = pages.size - 1
  the_first_page_with_a_rule_wins(pages, 0, name, at)
  a_page_invents_nothing(pages[last], rules, last, hidden[last], name, at)
  page = if chosen.id == no_rule { pages.size } else { chosen.page }
  prove rule_for(rules, last, silent) == rules[rules.size - 1]
  if chosen.id == no_rule {
    prove every n in 0..rules.size { not may_fit(rules[n], name, at) } by {
      no_earlier_rule_fits(pages, rules, hidden, name, at, page, n)
    }

    prove chosen.action == 0
  } else {
    prove page < pages.size and chosen == runs.pick_on(pages, page, name, at)
    a_page_invents_nothing(pages[page], rules, page, hidden[page], name, at)
    number = number_of(page, chosen.id, rules.size)
    prove every n in 0..number { not may_fit(rules[n], name, at) } by {
      no_earlier_rule_fits(pages, rules, hidden, name, at, page, n)
    }

    prove if (chosen.action & unsure) == 0 {
      (runs.page_rank(pages[page], name, at) & 1) == 0
        and chosen.action == pages[page].actions[chosen.id]
    }
  }
}

// The rest shows that tables which take a missing vowel for another act as if it were that one.

spec fn Machine.assumes(self, original: Machine, vowel: Symbol) -> Bool {
  @parity == original.parity
    and @letter_classes == original.letter_classes
    and @first_state == original.first_state
    and @low_ids == original.low_ids
    and @high_ids == original.high_ids
    and @vowel_steps.is_empty()
    and @steps.size == original.steps.size
    and vowel < 16
    and every k in 0..@steps.size {
      @steps[k].offset == original.steps[k].offset and every class in 0..16 {
        @steps[k].keeps[class]
          == original.steps[k].keeps[
            if class == missing and (@steps[k].offset + @parity) % 2 != 0 {
              Int(vowel)
            } else {
              class
            }
          ]
      }
    }
}

spec fn Page.assumes(self, original: Page, vowel: Symbol) -> Bool {
  @actions == original.actions
    and @text_sizes == original.text_sizes
    and @machines.size == original.machines.size
    and (every symbol in 0..64 {
      @defaults[symbol] == original.defaults[if symbol == missing { Int(vowel) } else { symbol }]
    })
    and every k in 0..@machines.size { @machines[k].assumes(original.machines[k], vowel) }
}

proof fn assumed_machines_step_alike(
  assumed: Machine,
  original: Machine,
  vowel: Symbol,
  name: [u8],
  at: Int,
  count: Int,
) {
  require assumed.assumes(original, vowel),
    is_name(name),
    at >= 0,
    at % 2 == original.parity,
    0 <= count <= original.steps.size
  decreases count
  claim runs.state_after(
    original.first_state, assumed.steps, count, original.letter_classes, name, at,
  )
    == runs.state_after(
      original.first_state,
      original.steps,
      count,
      original.letter_classes,
      filled_with(name, vowel),
      at,
    )

  if count > 0 {
    assumed_machines_step_alike(assumed, original, vowel, name, at, count - 1)
  }
}

proof fn nothing_upsets_a_marked_name(
  first: u8,
  machine: Machine,
  vowel: Symbol,
  name: [u8],
  at: Int,
  count: Int,
) {
  require model.is_vowel(vowel),
    is_name(name),
    at >= 0,
    at % 2 == machine.parity,
    0 <= count <= machine.vowel_steps.size
  decreases count
  claim runs.state_after(
    first,
    machine.vowel_steps,
    count,
    machine.letter_classes,
    filled_with(name, vowel),
    at,
  ) == first

  if count > 0 {
    nothing_upsets_a_marked_name(first, machine, vowel, name, at, count - 1)
  }
}

proof fn assumed_pages_rank_alike(
  assumed: Page,
  original: Page,
  vowel: Symbol,
  name: [u8],
  at: Int,
  count: Int,
) {
  require assumed.assumes(original, vowel),
    model.is_vowel(vowel),
    is_name(name),
    at >= 0,
    0 <= count <= original.machines.size
  decreases count
  claim runs.rank_after(assumed, count, name, at)
    == runs.rank_after(original, count, filled_with(name, vowel), at)

  if count > 0 {
    assumed_pages_rank_alike(assumed, original, vowel, name, at, count - 1)
    machine = original.machines[count - 1]
    if at % 2 == machine.parity {
      assumed_machines_step_alike(
        assumed.machines[count - 1],
        machine,
        vowel,
        name,
        at,
        machine.steps.size,
      )
      nothing_upsets_a_marked_name(
        runs.fitting(machine, filled_with(name, vowel), at),
        machine,
        vowel,
        name,
        at,
        machine.vowel_steps.size,
      )
      prove runs.machine_rank(assumed.machines[count - 1], name, at)
        == runs.machine_rank(machine, filled_with(name, vowel), at)
    }
  }
}

proof fn assumed_pages_pick_alike(
  assumed: [Page],
  pages: [Page],
  vowel: Symbol,
  name: [u8],
  at: Int,
) {
  require assumed.size == pages.size,
    every k in 0..pages.size { assumed[k].assumes(pages[k], vowel) }
  require model.is_vowel(vowel), is_name(name), at >= 0
  claim runs.pick(assumed, name, at) == runs.pick(pages, filled_with(name, vowel), at)

  prove every k in 0..pages.size {
    runs.pick_on(assumed, k, name, at) == runs.pick_on(pages, k, filled_with(name, vowel), at)
  } by {
    assumed_pages_rank_alike(assumed[k], pages[k], vowel, name, at, pages[k].machines.size)
  }
}
