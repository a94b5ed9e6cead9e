// The record doesn't always show whether a deposit was a dropped detour's, or a real one.
import inflight { Changes, Definition, Instance, Migration, Mismatch, Upgrade }
import ./helpers { caught_up, deferral_of, machine, migration_of, names, renames, run, waived }

fn repaying(safe_points: Str = "") -> Changes {
  Changes { undos: renames("deposit=repay"), safe_points: names(safe_points) }
}

fn waiving_secure(safe_points: Str = "") -> Changes {
  Changes { assumed_steps: [waived("open", "secure")], safe_points: names(safe_points) }
}

// Runs the events under the first definition, and then upgrades to the second.
fn upgraded(events: Str, source: Definition, target: Definition, changes: Changes) -> Migration {
  upgrade = Upgrade(source, target, changes)
  migration_of(upgrade, run(upgrade, events))
}

fn expect_only_a_report(migration: Migration, performed: Int = 1, action: Str = "deposit") {
  expect migration.catch_up.is_empty()
  expect migration.mismatches == [Mismatch { action, performed, required: 0 }]
}

fn secured_trials() -> Definition {
  machine("v2", [
    "open secure secured deposit",
    "secured try trying",
    "trying quit open",
    "open book booked",
    "booked confirm confirmed",
  ])
}

// It paid after its trial had ended, and a waived step that calls for a deposit is now in the
// trial.
fn paid_after_a_trial() -> Instance {
  source = machine("v1", [
    "open try trying",
    "trying quit open",
    "open book booked deposit",
    "booked confirm confirmed",
  ])

  booking = upgraded("try quit book", source, secured_trials(), waiving_secure()).instance
  expect booking.history == names("secure try quit book")
  booking
}

test "a real deposit isn't taken again because a dropped detour had a waived one" {
  target = machine("v3", ["open book booked", "booked confirm confirmed deposit"])
  upgrade = Upgrade(secured_trials(), target, Changes { safe_points: ["open"] })
  deferral = deferral_of(upgrade, paid_after_a_trial())
  expect deferral.reason == :would_repeat("deposit") and deferral.retry_at == ["confirmed"]
}

test "nor does it go unreported" {
  target = machine("v3", ["open book booked", "booked confirm confirmed"])
  upgrade = Upgrade(secured_trials(), target, repaying("open"))
  expect_only_a_report(migration_of(upgrade, paid_after_a_trial()))
}

// Its only deposit was its trial's, which was given back.
fn after_a_paid_trial(target: Definition, changes: Changes, book: Str = "") -> Migration {
  source = machine("v1", ["open try trying deposit", "trying quit open", "open book booked {book}"])
  upgraded("try quit book", source, target, changes)
}

fn securing(version: Str, secure: Str = "") -> Definition {
  machine(version, ["open secure secured {secure}", "secured book booked"])
}

fn booking(version: Str, book: Str = "") -> Definition {
  machine(version, ["open book booked {book}"])
}

test "a detour's deposit isn't repaid on account of a waived step" {
  var source = securing("v2", "deposit")
  var instance = after_a_paid_trial(source, waiving_secure("open")).instance
  expect instance.history == names("secure book")
  if each(false, true) {
    copied = migration_of(Upgrade(source, securing("copy", "deposit")), instance)
    expect copied.catch_up.is_empty() and copied.mismatches.is_empty()
    (source, instance) = (securing("copy", "deposit"), copied.instance)
  }

  expect_only_a_report(migration_of(Upgrade(source, securing("v3"), repaying()), instance))
}

test "nor on account of a kept event that never took one" {
  first = after_a_paid_trial(booking("v2", "deposit"), Changes { safe_points: ["open"] })
  expect first.mismatches == [Mismatch { action: "deposit", performed: 0, required: 1 }]
  second = Upgrade(booking("v2", "deposit"), booking("v3"), repaying())
  expect_only_a_report(migration_of(second, first.instance))
}

test "nothing is in doubt if the detour and the kept event each took one" {
  first = after_a_paid_trial(booking("v2", "deposit"), Changes { safe_points: ["open"] }, "deposit")
  second =
    migration_of(Upgrade(booking("v2", "deposit"), booking("v3"), repaying()), first.instance)
  expect first.mismatches.is_empty() and second.mismatches.is_empty()
  expect second.catch_up == [caught_up("repay", "book", 0)]
}

test "a doubt follows its action through a rename" {
  first = after_a_paid_trial(booking("v2", "deposit"), Changes { safe_points: ["open"] })
  renaming = Changes { renamed_actions: renames("deposit=prepay") }
  second = Upgrade(booking("v2", "deposit"), booking("v3", "prepay"), renaming)
  third = Upgrade(second.target, booking("v4"), Changes { undos: renames("prepay=repay") })
  migration = migration_of(third, migration_of(second, first.instance).instance)
  expect_only_a_report(migration, action: "prepay")
}

test "one deposit in doubt holds back the undos of the others too" {
  rows = ["open secure secured deposit", "secured quit open", "open book booked deposit"]
  upgrade = Upgrade(machine("v2", rows), booking("v3"), repaying("open"))
  instance = Instance { ..run(upgrade, "secure quit book"), waived: [0] }
  expect_only_a_report(migration_of(upgrade, instance), performed: 2)
}

test "a deposit isn't repaid if either it or the detour's was struck from the record" {
  rows = ["open try trying deposit", "trying quit open", "open book booked deposit"]
  upgrade = Upgrade(machine("v1", rows), booking("v2"), repaying("open"))
  instance = Instance { ..run(upgrade, "try quit book"), performed: ["deposit"] }
  expect_only_a_report(migration_of(upgrade, instance))
}
