// Shows that a machine finds the earliest of its probes that passes.

part of machines

spec fn has_bit(bits: u8, bit: Int) -> Bool { 0 <= bit < 8 and ((bits >> bit) & 1) == 1 }

// The probe looks for the rule on these symbols. It tests all of the rule if it says so, and never
// more.
spec fn Probe.is_of(self, rule: Rule, starts: SymbolSet) -> Bool {
  first = rule.lead + @first_offset
  0 <= first <= rule.lead < first + @tests.size <= rule.pattern.size
    and @first_offset + @tests.size <= reach + 1
    and (not @is_whole or @tests.size == rule.pattern.size)
    and @tests[-@first_offset].allowed == starts
    and every at in 0..@tests.size {
      set = rule.pattern[first + at]
      @tests[at].tells_vowels_apart == (may_hold(set, missing) and not must_hold(set, missing))
        and (first + at == rule.lead or every symbol in 0..64 {
          holds(@tests[at].allowed, u8(symbol)) == may_hold(set, u8(symbol))
        })
    }
}

spec fn Probe.passes(self, name: [u8], at: Int) -> Bool {
  every offset in -reach..reach + 1 {
    holds(@test_at(offset).allowed, symbol_in(name, at + offset))
  }
}

// It asks about no missing vowel.
spec fn Probe.is_firm(self, name: [u8], at: Int) -> Bool {
  every offset in -reach..reach + 1 {
    not (@test_at(offset).tells_vowels_apart and symbol_in(name, at + offset) == missing)
  }
}

spec fn is_group(probes: [Probe]) -> Bool {
  probes.size <= 8 and every j in 0..probes.size {
    probes[j].id < no_rule and every i in 0..j { probes[i].id < probes[j].id }
  }
}

// The set has all of the class or none of it.
spec fn is_alike(class: SymbolSet, set: SymbolSet) -> Bool {
  (class & set) == 0 or (class & ~set) == 0
}

spec fn are_classes(classes: [SymbolSet], probes: [Probe]) -> Bool {
  (every letter in 16..64 {
    any class in classes { holds(class, u8(letter)) }
  })
    and every probe in probes {
      every test in probe.tests {
        every class in classes { is_alike(class, test.allowed) }
      }
    }
}

// The step keeps just the probes that allow the symbol at its offset.
spec fn Step.tests(self, probes: [Probe], class_of: [u8; 64], parity: Int) -> Bool {
  every bit in 0..probes.size {
    allowed = probes[bit].test_at(@offset).allowed
    if (@offset + parity) % 2 != 0 {
      every mark in 0..symbols.no_mark + 1 {
        has_bit(@keeps[mark], bit) == holds(allowed, u8(mark))
      }
    } else {
      every letter in 16..64 {
        has_bit(@keeps[class_of[letter] & 15], bit) == holds(allowed, u8(letter))
      }
    }
  }
}

// There's a step at this offset, unless every probe allows anything there.
spec fn has_step(steps: [Step], probes: [Probe], parity: Int, offset: Offset) -> Bool {
  (any step in steps { step.offset == offset }) or every bit in 0..probes.size {
    allowed = probes[bit].test_at(offset).allowed
    if (offset + parity) % 2 != 0 {
      every mark in 0..symbols.no_mark + 1 { holds(allowed, u8(mark)) }
    } else {
      every letter in 16..64 { holds(allowed, u8(letter)) }
    }
  }
}

spec fn has_vowel_step(steps: [Step], probes: [Probe], parity: Int, offset: Offset) -> Bool {
  every bit in 0..probes.size {
    if (offset + parity) % 2 != 0 and probes[bit].test_at(offset).tells_vowels_apart {
      any step in steps {
        step.offset == offset and not has_bit(step.keeps[missing], bit)
      }
    }
  }
}

spec fn are_earliest(ids: [u8; 16], probes: [Probe], first_bit: Int) -> Bool {
  ids[0] == no_rule and every bits in 1..16 {
    ids[bits] == (probes.get(first_bit + u8(bits).trailing_zeros())?.id else no_rule)
  }
}

spec fn Machine.runs_its_probes(self) -> Bool {
  is_group(@probes)
    and (every bit in 0..8 { has_bit(@first_state, bit) == (bit < @probes.size) })
    and are_earliest(@low_ids, @probes, 0)
    and are_earliest(@high_ids, @probes, 4)
    and (every step in @steps { step.tests(@probes, @letter_classes, @parity) })
    and every offset in -reach..reach + 1 {
      has_step(@steps, @probes, @parity, offset)
        and has_vowel_step(@vowel_steps, @probes, @parity, offset)
    }
}

proof fn a_bit_survives_every_step(
  first: u8,
  steps: [Step],
  count: Int,
  classes: [u8; 64],
  name: [u8],
  at: Int,
  bit: Int,
) {
  require 0 <= count <= steps.size, 0 <= bit < 8
  decreases count
  claim has_bit(runs.state_after(first, steps, count, classes, name, at), bit)
    == (has_bit(first, bit) and every k in 0..count {
      has_bit(steps[k].keeps[runs.class_at(classes, name, at + steps[k].offset)], bit)
    })

  if count > 0 {
    a_bit_survives_every_step(first, steps, count - 1, classes, name, at, bit)
  }
}

proof fn a_bit_is_a_probe(machine: Machine, name: [u8], at: Int, bit: Int) {
  require machine.runs_its_probes(), is_name(name), at >= 0, at % 2 == machine.parity, 0 <= bit < 8
  claim has_bit(runs.fitting(machine, name, at), bit)
    == (bit < machine.probes.size and machine.probes[bit].passes(name, at))
  claim if has_bit(runs.surely_fitting(machine, name, at), bit) {
    bit < machine.probes.size and machine.probes[bit].is_firm(name, at)
  }

  a_bit_survives_every_step(
    machine.first_state, machine.steps, machine.steps.size, machine.letter_classes, name, at, bit,
  )
  a_bit_survives_every_step(
    runs.fitting(machine, name, at),
    machine.vowel_steps,
    machine.vowel_steps.size,
    machine.letter_classes,
    name,
    at,
    bit,
  )
  if bit < machine.probes.size {
    probe = machine.probes[bit]
    prove every offset in -reach..reach + 1 {
      symbol = symbol_in(name, at + offset)
      ((at + offset) % 2 != 0) == ((offset + machine.parity) % 2 != 0)
        and if (at + offset) % 2 != 0 { symbol <= symbols.no_mark } else { 16 <= symbol < 64 }
    }

    prove every step in machine.steps {
      has_bit(step.keeps[runs.class_at(machine.letter_classes, name, at + step.offset)], bit)
        == holds(probe.test_at(step.offset).allowed, symbol_in(name, at + step.offset))
    }

    prove every offset in -reach..reach + 1 {
      holds(probe.test_at(offset).allowed, symbol_in(name, at + offset))
        or any step in machine.steps { step.offset == offset }
    }
  }
}

// The rank is that of the earliest probe to pass, and says if a missing vowel could upset it.
spec fn is_rank_among(rank: u8, probes: [Probe], name: [u8], at: Int) -> Bool {
  (every probe in probes {
    if probe.passes(name, at) { rank >> 1 <= probe.id }
  })
    and (rank == 2 * no_rule or any probe in probes {
      probe.id == rank >> 1
        and probe.passes(name, at)
        and ((rank & 1) == 1 or probe.is_firm(name, at))
    })
}

proof fn earliest_id_is_of_lowest_bit(machine: Machine, state: u8) {
  require machine.runs_its_probes(), state != 0, state.trailing_zeros() < machine.probes.size
  claim runs.earliest_id(machine, state) == machine.probes[state.trailing_zeros()].id
}

proof fn a_machine_finds_its_earliest_probe(machine: Machine, name: [u8], at: Int) {
  require machine.runs_its_probes(), is_name(name), at >= 0, at % 2 == machine.parity
  claim is_rank_among(runs.machine_rank(machine, name, at), machine.probes, name, at)

  state = runs.fitting(machine, name, at)
  sure = runs.surely_fitting(machine, name, at)
  rank = runs.machine_rank(machine, name, at)
  prove every bit in 0..machine.probes.size {
    has_bit(state, bit) == machine.probes[bit].passes(name, at)
  } by {
    a_bit_is_a_probe(machine, name, at, bit)
  }

  if state == 0 {
    prove rank == 2 * no_rule
  } else {
    first = state.trailing_zeros()
    prove ((state & (0 -% state) & ~sure) == 0) == has_bit(sure, first)
    a_bit_is_a_probe(machine, name, at, first)
    earliest_id_is_of_lowest_bit(machine, state)
    prove rank >> 1 == machine.probes[first].id and ((rank & 1) == 1 or has_bit(sure, first))
  }
}
