const sample: Str = embed "../demo/house.rules"

fn compiled(style: Str) -> Machines { compile(rules.parse(style)) }

test "rules with no context need no machine" {
  machines = compiled(`sh: [lam] -> "sh"`)
  expect machines.machines.is_empty()
  expect machines.default_actions[symbols.lam] == (takes_capital | 1)
  expect machines.default_actions[symbols.waw] == (unsure | 1)
  expect machines.pieces[2 * symbols.lam + 1].bytes[..2] == "Sh".bytes
}

test "letters that a machine's rules treat alike share a class" {
  [machine] = compiled(`l: [lam] (waw ya) -> "l"`).machines[..] else panic("there's one machine")
  classes = machine.letter_classes
  expect classes[symbols.waw] == classes[symbols.ya]
    and classes[symbols.waw] != classes[symbols.lam]

  // The mark between the letters can be anything, so it takes no step.
  expect machine.steps.map(step => step.offset) == [0, 2]
}

test "a rule that can never win is left out" {
  expect compiled("l: [lam] -> \"l\"\nlate: [lam] waw -> \"x\"").machines.is_empty()
}

test "a rule that's too large for a machine is unsure" {
  rule = each("l: [lam] {"waw ".repeat(16)}-> \"l\"", "l: [lam] waw -> \"{"l".repeat(17)}\"")
  expect (compiled(rule).machines[0].actions[0] & unsure) != 0
}

test "the sample style fits in a few machines" {
  machines = compiled(sample).machines
  expect machines.size <= 5
  expect machines.all(machine => machine.actions.all(action => (action & unsure) == 0))
}
