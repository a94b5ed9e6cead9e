// The record doesn't always show whether a deposit was a dropped detour's, or a real one.
import inflight { Changes, Definition, Instance, Migration, Mismatch, Upgrade }
import ./bookings { bookings, expect_nothing_to_do, expect_only_a_report, repaying, undoing }
import ./helpers { caught_up, deferral_of, machine, migration_of, names, renames, run, waived }

fn waiving_secure(safe_points: Str = "") -> Changes {
  Changes { assumed_steps: [waived("open", "secure")], safe_points: names(safe_points) }
}

// Runs the events under the first definition, and then upgrades to the second.
fn upgraded(events: Str, source: Definition, target: Definition, changes: Changes) -> Migration {
  upgrade = Upgrade(source, target, changes)
  migration_of(upgrade, run(upgrade, events))
}

fn secured_trials() -> Definition {
  machine("v2", [
    "open secure secured deposit",
    "secured try trying",
    "trying quit open",
    "open book booked",
    "booked confirm confirmed",
  ])
}

// It paid after its trial had ended, and a waived step that calls for a deposit is now in the
// trial.
fn paid_after_a_trial() -> Instance {
  source = machine("v1", [
    "open try trying",
    "trying quit open",
    "open book booked deposit",
    "booked confirm confirmed",
  ])

  booking = upgraded("try quit book", source, secured_trials(), waiving_secure()).instance
  expect booking.history == names("secure try quit book")
  booking
}

test "a real deposit isn't taken again because a dropped detour had a waived one" {
  target = machine("v3", ["open book booked", "booked confirm confirmed deposit"])
  upgrade = Upgrade(secured_trials(), target, Changes { safe_points: ["open"] })
  deferral = deferral_of(upgrade, paid_after_a_trial())
  expect deferral.reason == :would_repeat("deposit") and deferral.retry_at == ["confirmed"]
}

test "a real deposit doesn't go unreported because a dropped detour had a waived one" {
  target = machine("v3", ["open book booked", "booked confirm confirmed"])
  upgrade = repaying(secured_trials(), target, safe_points: "open")
  expect_only_a_report(migration_of(upgrade, paid_after_a_trial()), "deposit", 1, 0)
}

// Its only deposit was its trial's, which was given back.
fn after_a_paid_trial(target: Definition, changes: Changes, book: Str = "") -> Migration {
  source = machine("v1", ["open try trying deposit", "trying quit open", "open book booked {book}"])
  upgraded("try quit book", source, target, changes)
}

fn securing(version: Str, secure: Str = "") -> Definition {
  machine(version, ["open secure secured {secure}", "secured book booked"])
}

test "a detour's deposit isn't repaid on account of a waived step" {
  var source = securing("v2", "deposit")
  var instance = after_a_paid_trial(source, waiving_secure("open")).instance
  expect instance.history == names("secure book")
  if each(false, true) {
    copied = migration_of(Upgrade(source, securing("copy", "deposit")), instance)
    expect_nothing_to_do(copied)
    (source, instance) = (securing("copy", "deposit"), copied.instance)
  }

  expect_only_a_report(migration_of(repaying(source, securing("v3")), instance), "deposit", 1, 0)
}

test "a detour's deposit isn't repaid on account of a kept event that never took one" {
  first = after_a_paid_trial(bookings("v2", "deposit"), Changes { safe_points: ["open"] })
  expect first.mismatches == [Mismatch { action: "deposit", performed: 0, required: 1 }]
  second = repaying(bookings("v2", "deposit"), bookings("v3"))
  expect_only_a_report(migration_of(second, first.instance), "deposit", 1, 0)
}

test "nothing is in doubt if a detour and a kept event each took a deposit" {
  first =
    after_a_paid_trial(bookings("v2", "deposit"), Changes { safe_points: ["open"] }, "deposit")
  second = migration_of(repaying(bookings("v2", "deposit"), bookings("v3")), first.instance)
  expect first.mismatches.is_empty() and second.mismatches.is_empty()
  expect second.catch_up == [caught_up("repay", "book", 0)]
}

test "a doubt follows its action through a rename" {
  first = after_a_paid_trial(bookings("v2", "deposit"), Changes { safe_points: ["open"] })
  renaming = Changes { renamed_actions: renames("deposit=prepay") }
  second = Upgrade(bookings("v2", "deposit"), bookings("v3", "prepay"), renaming)
  third = Upgrade(second.target, bookings("v4"), undoing("prepay=repay"))
  migration = migration_of(third, migration_of(second, first.instance).instance)
  expect_only_a_report(migration, "prepay", 1, 0)
}

test "one deposit in doubt holds back the undos of the others too" {
  rows = ["open secure secured deposit", "secured quit open", "open book booked deposit"]
  upgrade = repaying(machine("v2", rows), bookings("v3"), safe_points: "open")
  instance = Instance { ..run(upgrade, "secure quit book"), waived: [0] }
  expect_only_a_report(migration_of(upgrade, instance), "deposit", 2, 0)
}

test "a deposit isn't repaid if either it or the detour's was struck from the record" {
  rows = ["open try trying deposit", "trying quit open", "open book booked deposit"]
  upgrade = repaying(machine("v1", rows), bookings("v2"), safe_points: "open")
  instance = Instance { ..run(upgrade, "try quit book"), performed: ["deposit"] }
  expect_only_a_report(migration_of(upgrade, instance), "deposit", 1, 0)
}
