import inflight { Changes, Instance, PastEvent, Upgrade, plan }
import ./helpers { deferral_of, machine, migration_of, now, renames, run }

// The new version renames a step, drops two events and has orders packed before they're shipped.
fn orders() -> Upgrade {
  source = machine("v1", [
    "placed note placed",
    "placed pay paid",
    "paid review reviewed",
    "reviewed ship shipped",
    "shipped deliver done",
  ])

  target = machine("v2", ["open settle settled", "settled pack packed", "packed ship shipped"])
  changes = Changes { renamed_events: renames("pay=settle"), ignored_events: ["note", "review"] }
  Upgrade(source, target, changes)
}

test "an empty history lands in the new initial state" {
  moved = migration_of(orders(), run(orders(), "")).instance
  expect moved.version == "v2" and moved.state == "open" and moved.history.is_empty()
}

test "events are renamed, and ignored ones are left out" {
  moved = migration_of(orders(), run(orders(), "note note pay review")).instance
  expect moved.state == "settled" and moved.history == ["settle"]
}

test "the first illegal event blocks, and is named by its place in the old history" {
  deferral = deferral_of(orders(), run(orders(), "note pay review ship deliver"))
  expect deferral.blocking_event == PastEvent { position: 3, name: "ship" }
  expect deferral.reason == :illegal_in("settled")
}

test "two names can be swapped, and a second run doesn't swap them back" {
  source = machine("v1", ["a up b", "b down c"])
  target = machine("v2", ["a down b", "b up c"])
  upgrade = Upgrade(source, target, Changes { renamed_events: renames("up=down down=up") })
  moved = migration_of(upgrade, run(upgrade, "up down")).instance
  expect moved.history == ["down", "up"]
  expect plan(upgrade, moved, now) == :already_current
}

test "an instance that contradicts the old definition is invalid" {
  paid = run(orders(), "pay")
  expect plan(orders(), Instance { ..paid, version: "v0" }, now) == :invalid(:other_version("v0"))
  expect plan(orders(), Instance { ..paid, state: "done" }, now) == :invalid(:wrong_state("paid"))

  noted_late = Instance { ..paid, history: ["pay", "note"] }
  note = PastEvent { position: 1, name: "note" }
  expect plan(orders(), noted_late, now) == :invalid(:illegal_history(note))
}
