const pay = Transition { from: "placed", event: "pay", to: "paid" }

test "a transition is found by its state and its event" {
  definition = Definition("v1", "placed", [pay])
  expect definition.transition("placed", "pay")?.to == "paid"
  expect definition.transition("placed", "ship") is none
  expect definition.transition("paid", "pay") is none
}

test "an ambiguous table is refused" {
  rows = [pay, Transition { ..pay, to: "shipped" }]
  expect Definition("v1", "placed", rows) fails :duplicate_transition("placed", "pay")
}

test "a timer may be due at once, but not before it starts" {
  _ = Definition("v1", "placed", [Transition { ..pay, after: 0s }])
  rows = [Transition { ..pay, after: -1us }]
  expect Definition("v1", "placed", rows) fails :negative_delay("placed", "pay")
}

test "a misspelled initial state is refused, but an empty table isn't" {
  expect Definition("v1", "plaecd", [pay]) fails :unknown_initial_state("plaecd")
  expect Definition("v1", "idle", []).initial == "idle"
}
