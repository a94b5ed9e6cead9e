import inflight { DefinitionError, Fault, Mismatch, PastEvent, TimerChange, UpgradeError }

test "a result can be printed" {
  mismatch = Mismatch { action: "charge", performed: 1, required: 2 }
  expect "{mismatch}" == "charge: 1 performed, 2 required"
  expect "{TimerChange.cancel("expire")}" == "cancel the timer for expire"
}

test "a refusal names what's wrong" {
  duplicate = DefinitionError.duplicate_transition("placed", "pay")
  unknown = UpgradeError.unknown_name("v1", "pya")
  illegal = Fault.illegal_history(PastEvent { position: 3, name: "ship" })
  expect "{duplicate}" == "placed has two transitions for pay"
  expect "{unknown}" == "the changes mention pya, which v1 doesn't have"
  expect "{illegal}" == "its own definition refuses ship at 3"
  expect "{Fault.waiver_outside_history(2)}" == "its history has no event at 2 to waive"
}

test "the refusal of an assumed step names what's wrong" {
  unknown = UpgradeError.unknown_step("placed", "screen")
  expect "{unknown}" == "the new definition has no screen in placed to assume"
  expect "{UpgradeError.duplicate_step("paid")}" == "paid has two assumed steps"
}

test "the refusal of an undo names what's wrong" {
  expect "{UpgradeError.nothing_to_undo("depsoit")}"
    == "depsoit has an undo, but no old action ends up with that name"
}
