import ../tests/helpers { sample }

fn compiled(style: Str) -> Page { compile(rules.parse(style)).pages[0] }

// Every style also has a machine on marks, in which the built-in sukun may fit a missing vowel.
fn letter_machines(style: Str) -> List<Machine> {
  compiled(style).machines.filter(machine => machine.parity == 0)
}

test "rules with no context need no machine" {
  page = compiled(`sh: [lam] -> "sh"`)
  expect letter_machines(`sh: [lam] -> "sh"`).is_empty()
  expect page.defaults[symbols.lam] == 0 and page.actions[0] == (takes_capital | 1)
  expect page.defaults[symbols.waw] == no_rule
  expect page.pieces[capital_bit][..2] == "Sh".bytes
}

test "letters that a machine's rules treat alike share a class" {
  [machine] = letter_machines(`l: [lam] (waw ya) -> "l"`)[..] else panic("there's one machine")
  classes = machine.letter_classes
  expect classes[symbols.waw] == classes[symbols.ya]
    and classes[symbols.waw] != classes[symbols.lam]

  // The mark between the letters can be anything, so it takes no step.
  expect machine.steps.map(step => step.offset) == [0, 2]
}

test "a rule that can never win is left out" {
  expect letter_machines("l: [lam] -> \"l\"\nlate: [lam] waw -> \"x\"").is_empty()
}

test "a rule that's too large for a machine is unsure" {
  rule = each("l: [lam] {"waw ".repeat(16)}-> \"l\"", "l: [lam] waw -> \"{"l".repeat(16)}\"")
  expect (compiled(rule).actions[0] & unsure) != 0
}

test "the sample style fits in a few machines, on one page" {
  [page] = compile(rules.parse(sample)).pages[..] else panic("there's one page")
  expect page.machines.size <= 5
  expect page.actions.all(action => (action & unsure) == 0)
}
