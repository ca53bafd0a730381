// What a lane does with the compiled tables, for one name. These words join two proofs: that the
// vector code does this, and that this is what trying the rules one by one gives.

part proofs/walks

import ./machines { Machine, Page, Step, capital_bit, no_rule, silent, size_bits, unsure }
import ./model { filled_with, fills, is_name, may_fit, must_fit }
import ./rules { Rule }
import ./symbols { symbol_in }

// What a machine with these letter classes looks up for a place in the name.
pub spec fn class_at(classes: [u8; 64], name: [u8], place: Int) -> u8 {
  symbol = symbol_in(name, place)
  (if place % 2 == 0 { classes[symbol & 63] } else { symbol }) & 15
}

// A machine's state after the first `count` of these steps.
pub spec fn state_after(
  first: u8,
  steps: [Step],
  count: Int,
  classes: [u8; 64],
  name: [u8],
  at: Int,
) -> u8 {
  if not (0 < count <= steps.size) { return first }
  step = steps[count - 1]
  state_after(first, steps, count - 1, classes, name, at)
    & step.keeps[class_at(classes, name, at + step.offset)]
}

pub spec fn fitting(machine: Machine, name: [u8], at: Int) -> u8 {
  state_after(
    machine.first_state, machine.steps, machine.steps.size, machine.letter_classes, name, at,
  )
}

pub spec fn surely_fitting(machine: Machine, name: [u8], at: Int) -> u8 {
  state_after(
    fitting(machine, name, at),
    machine.vowel_steps,
    machine.vowel_steps.size,
    machine.letter_classes,
    name,
    at,
  )
}

pub spec fn earliest_id(machine: Machine, state: u8) -> u8 {
  min(machine.low_ids[state & 15], machine.high_ids[state >> 4])
}

// The earliest rule's id, and then a bit that's set if a missing vowel could upset that rule.
pub spec fn machine_rank(machine: Machine, name: [u8], at: Int) -> u8 {
  opaque

  state = fitting(machine, name, at)
  is_in_doubt = (state & (0 -% state) & ~surely_fitting(machine, name, at)) != 0
  (earliest_id(machine, state) <<% 1) | if is_in_doubt { 1 } else { 0 }
}

// The lowest rank from a page's defaults and its first `count` machines.
pub spec fn rank_after(page: Page, count: Int, name: [u8], at: Int) -> u8 {
  if not (0 < count <= page.machines.size) { return page.defaults[symbol_in(name, at) & 63] <<% 1 }
  machine = page.machines[count - 1]
  earlier = rank_after(page, count - 1, name, at)
  if at % 2 == machine.parity { min(earlier, machine_rank(machine, name, at)) } else { earlier }
}

pub spec fn page_rank(page: Page, name: [u8], at: Int) -> u8 {
  rank_after(page, page.machines.size, name, at)
}

// The rule that a lane picks at one position.
pub spec data Pick { page: Int, id: u8, action: u8, text_sizes: u8 }

pub spec fn pick_on(pages: [Page], number: Int, name: [u8], at: Int) -> Pick {
  require 0 <= number < pages.size

  rank = page_rank(pages[number], name, at)
  action = pages[number].actions[rank >> 1] | if (rank & 1) != 0 { unsure } else { 0 }
  Pick { page: number, id: rank >> 1, action, text_sizes: pages[number].text_sizes[rank >> 1] }
}

// The pick of the first page, from this one on, that has a rule.
pub spec fn pick_from(pages: [Page], number: Int, name: [u8], at: Int) -> Pick {
  decreases max(pages.size - number, 0)

  if not (0 <= number < pages.size) {
    return Pick { page: 0, id: no_rule, action: 0, text_sizes: 0 }
  }

  here = pick_on(pages, number, name, at)
  if here.id != no_rule { here } else { pick_from(pages, number + 1, name, at) }
}

pub spec fn pick(pages: [Page], name: [u8], at: Int) -> Pick {
  opaque

  if pages.size == 1 { pick_on(pages, 0, name, at) } else { pick_from(pages, 0, name, at) }
}

// Unless it's unsure, the pick is the first rule that fits however the missing vowels are chosen.
// After the name, it's the rule that writes nothing.
pub spec fn is_right_pick(chosen: Pick, pages: [Page], rules: [Rule], name: [u8], at: Int) -> Bool {
  if (chosen.action & unsure) != 0 { return true }
  if chosen.id == no_rule {
    return at < name.size
      and chosen.action == 0
      and every n in 0..rules.size { not may_fit(rules[n], name, at) }
  }

  if not (0 <= chosen.page < min(pages.size, machines.max_pages)
      and rules.size <= Size.max_items()) {
    return false
  }

  page = pages[chosen.page]
  number = machines.number_of(chosen.page, chosen.id, rules.size)
  0 <= number < rules.size
    and page.writes(chosen.id, rules[number])
    and chosen.action == page.actions[chosen.id]
    and chosen.text_sizes == page.text_sizes[chosen.id]
    and (rules[number].line is none) == (chosen.id >= machines.rules_per_page)
    and if at < name.size {
      must_fit(rules[number], name, at) and every n in 0..number { not may_fit(rules[n], name, at) }
    } else {
      chosen.id == silent and model.is_silent(rules[number])
    }
}

// The pages pick rightly at every position that a lane has, in any name.
pub spec fn follow(pages: [Page], rules: [Rule]) -> Bool {
  1 <= pages.size <= machines.max_pages
    and (every page in pages { page.has_pieces() })
    and every name: List<u8> {
      every at in 0..256 {
        if is_name(name) { is_right_pick(pick(pages, name, at), pages, rules, name, at) }
      }
    }
}

// The `assumed` pages pick what the others would if each missing vowel were this one.
pub spec fn assume(assumed: [Page], pages: [Page], vowel: u8) -> Bool {
  assumed.size == pages.size and every name: List<u8> {
    every at in 0..256 {
      if is_name(name) {
        pick(assumed, name, at) == pick(pages, filled_with(name, vowel), at)
      }
    }
  }
}

// What a lane carries along its name. `taken` has the bits of every action that it took.
pub spec data Walker { to_skip: u8, owed: u8, taken: u8, text_size: u16 }

pub spec fn Walker.after(self, chosen: Pick) -> Walker {
  action: u8 = if @to_skip == 0 { chosen.action } else { 0 }
  size = if @owed == 0 { chosen.text_sizes & 15 } else { chosen.text_sizes >> 4 }
  Walker {
    to_skip: (@to_skip | (action & size_bits)) -% 1,
    owed: if (action & machines.owes_capital) != 0 {
      capital_bit
    } else if (action & machines.takes_capital) != 0 {
      0
    } else {
      @owed
    },
    taken: @taken | action,
    text_size: @text_size +% if @to_skip == 0 { u16(size) } else { 0 },
  }
}

pub spec fn Walker.is_unsure(self) -> Bool { (@taken & unsure) != 0 }
pub spec fn Walker.is_stuck(self) -> Bool { @to_skip > size_bits }

// The lane as it comes to this position.
pub spec fn walker_at(pages: [Page], name: [u8], at: Int) -> Walker {
  if at <= 0 {
    return Walker { to_skip: 0, owed: capital_bit, taken: 0, text_size: 0 }
  }

  walker_at(pages, name, at - 1).after(pick(pages, name, at - 1))
}

// The number of the piece that the lane writes there.
pub spec fn piece_at(pages: [Page], name: [u8], at: Int) -> u8 {
  opaque

  walker = walker_at(pages, name, at)
  if walker.to_skip == 0 { pick(pages, name, at).id | walker.owed } else { silent }
}

// What the lane writes for the first `count` positions, and the house's rules that it cites.
pub spec fn text_by(pages: [Page], name: [u8], count: Int) -> [u8] {
  if count <= 0 { return [] }
  text_by(pages, name, count - 1)
    + if pages.get(pick(pages, name, count - 1).page) is some(page) {
      page.text_of(piece_at(pages, name, count - 1))
    } else {
      []
    }
}

pub spec fn rules_by(pages: [Page], name: [u8], count: Int) -> [Int] {
  if count <= 0 { return [] }
  id = piece_at(pages, name, count - 1) % capital_bit
  rules_by(pages, name, count - 1)
    + if id < machines.rules_per_page {
      [pick(pages, name, count - 1).page * machines.rules_per_page + id]
    } else {
      []
    }
}

// How far a lane may walk before a count that has wrapped could pass for a rule's size.
pub const max_walk = 224

// A lane that walks this far, and is neither unsure nor stuck, has the name's spelling.
pub proof fn a_sure_lane_is_right(pages: [Page], rules: [Rule], name: [u8], size: Int) {
  require follow(pages, rules), is_name(name), name.size <= size <= max_walk

  spec walker = walker_at(pages, name, size)

  require not walker.is_unsure(), not walker.is_stuck()

  claim model.always_gives(rules, name, some(text_by(pages, name, name.size)))
  claim model.rules_from(rules, filled_with(name, symbols.sukun), 0)
    == rules_by(pages, name, name.size)
  claim walker.text_size == text_by(pages, name, name.size).size

  prove every marked: List<u8> {
    if fills(marked, name) {
      model.text_of(rules, marked) == text_by(pages, name, name.size)
    }
  } by {
    a_lane_keeps_pace(pages, rules, name, marked, size)
  }

  a_lane_keeps_pace(pages, rules, name, filled_with(name, symbols.sukun), size)
}

// Two walks over one name end so differently that they can't have the same spelling.
pub spec fn surely_differ(a: Walker, b: Walker) -> Bool {
  not a.is_unsure()
    and not b.is_unsure()
    and (a.is_stuck() != b.is_stuck() or (not a.is_stuck() and a.text_size != b.text_size))
}

pub proof fn differing_lanes_need_vowels(
  compiled: machines.Machines,
  rules: [Rule],
  name: [u8],
  size: Int,
) {
  require compiled.are_for(rules), is_name(name), name.size <= size <= max_walk
  require surely_differ(
    walker_at(compiled.with_sukuns, name, size),
    walker_at(compiled.with_fathas, name, size),
  )
  claim model.needs_vowels(rules, name)

  (with_sukuns, with_fathas) = (filled_with(name, symbols.sukun), filled_with(name, symbols.fatha))
  assumed_lanes_walk_alike(compiled.with_sukuns, compiled.pages, name, symbols.sukun, size)
  assumed_lanes_walk_alike(compiled.with_fathas, compiled.pages, name, symbols.fatha, size)
  a_lane_keeps_pace(compiled.pages, rules, with_sukuns, with_sukuns, size)
  a_lane_keeps_pace(compiled.pages, rules, with_fathas, with_fathas, size)
}
