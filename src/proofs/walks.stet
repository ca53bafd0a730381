// Shows that a lane which picks rightly keeps pace with trying the rules one by one.

part of runs

// After `count` positions, what's written and what's left make up the name's whole spelling.
spec fn keeps_pace(pages: [Page], rules: [Rule], name: [u8], marked: [u8], count: Int) -> Bool {
  walker = walker_at(pages, name, count)
  (text, next) = (text_by(pages, name, count), count + walker.to_skip)
  if walker.is_unsure() { return true }
  if walker.is_stuck() {
    return walker.to_skip >= 256 - count and model.text_of(rules, marked) is none
  }

  (walker.owed == 0 or walker.owed == capital_bit)
    and walker.text_size == text.size
    and text.size <= machines.max_piece_size * count
    and model.text_of(rules, marked)
      == model.after(text, model.text_from(rules, marked, next, walker.owed != 0))
    and model.rules_from(rules, marked, 0)
      == rules_by(pages, name, count) + model.rules_from(rules, marked, next)
    and (count <= name.size
      or (text == text_by(pages, name, name.size)
        and rules_by(pages, name, count) == rules_by(pages, name, name.size)))
}

proof fn a_lane_keeps_pace(pages: [Page], rules: [Rule], name: [u8], marked: [u8], count: Int) {
  require follow(pages, rules),
    is_name(name),
    fills(marked, name),
    name.size <= max_walk,
    0 <= count <= max_walk
  decreases count
  claim keeps_pace(pages, rules, name, marked, count)

  if count > 0 {
    at = count - 1
    a_lane_keeps_pace(pages, rules, name, marked, at)
    (before, chosen) = (walker_at(pages, name, at), pick(pages, name, at))
    prove is_right_pick(chosen, pages, rules, name, at)
    prove walker_at(pages, name, count) == before.after(chosen)
    if not walker_at(pages, name, count).is_unsure() {
      prove not before.is_unsure()
      if before.to_skip != 0 {
        skipping_keeps_pace(pages, rules, name, marked, at)
      } else {
        prove (chosen.action & unsure) == 0
        model.fits_are_between(rules, marked, name, at)
        if chosen.id == no_rule {} else { applying_keeps_pace(pages, rules, name, marked, at) }
      }
    }
  }
}

proof fn skipping_keeps_pace(pages: [Page], rules: [Rule], name: [u8], marked: [u8], at: Int) {
  require every page in pages { page.has_pieces() }
  require 0 <= at < max_walk,
    keeps_pace(pages, rules, name, marked, at),
    walker_at(pages, name, at).to_skip != 0
  claim keeps_pace(pages, rules, name, marked, at + 1)

  before = walker_at(pages, name, at)
  prove walker_at(pages, name, at + 1) == Walker { ..before, to_skip: before.to_skip - 1 }
  prove text_by(pages, name, at + 1) == text_by(pages, name, at)
    and rules_by(pages, name, at + 1) == rules_by(pages, name, at)
}

proof fn applying_keeps_pace(pages: [Page], rules: [Rule], name: [u8], marked: [u8], at: Int) {
  spec (before, chosen) = (walker_at(pages, name, at), pick(pages, name, at))

  require fills(marked, name), 0 <= at < max_walk, keeps_pace(pages, rules, name, marked, at)
  require before.to_skip == 0, not before.is_unsure()
  require is_right_pick(chosen, pages, rules, name, at),
    (chosen.action & unsure) == 0,
    chosen.id != no_rule

  claim keeps_pace(pages, rules, name, marked, at + 1)

  number = machines.number_of(chosen.page, chosen.id, rules.size)
  (rule, owes, walker) = (rules[number], before.owed != 0, walker_at(pages, name, at + 1))
  prove walker == before.after(chosen)
  prove piece_at(pages, name, at) == if owes { chosen.id + capital_bit } else { chosen.id }
  prove text_by(pages, name, at + 1) == text_by(pages, name, at) + model.piece(rule, owes)
  prove rules_by(pages, name, at + 1)
    == rules_by(pages, name, at) + if rule.line is none { [] } else { [number] }
  prove walker.to_skip == rule.size - 1 and not walker.is_stuck()
  prove walker.owed == if model.owes_after(rule, owes) { capital_bit } else { 0 }
  prove model.piece(rule, owes).size <= machines.max_piece_size
    and walker.text_size == before.text_size + model.piece(rule, owes).size
  if at < name.size {
    model.fits_are_between(rules, marked, name, at)
    prove model.first_fit(rules, marked, at) == number
    prove model.text_from(rules, marked, at, owes) == model.after(
      model.piece(rule, owes),
      model.text_from(rules, marked, at + rule.size, model.owes_after(rule, owes)),
    )
  }
}

proof fn assumed_lanes_walk_alike(
  assumed: [Page],
  pages: [Page],
  name: [u8],
  vowel: u8,
  count: Int,
) {
  require assume(assumed, pages, vowel),
    is_name(name),
    name.size <= max_walk,
    0 <= count <= max_walk
  decreases count
  claim walker_at(assumed, name, count) == walker_at(pages, filled_with(name, vowel), count)

  if count > 0 {
    assumed_lanes_walk_alike(assumed, pages, name, vowel, count - 1)
  }
}
