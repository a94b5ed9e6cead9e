// The record doesn't always show whether a deposit was a dropped detour's, or a real one.
import inflight { Changes, Definition, Instance, Migration, Mismatch, Upgrade }
import ./helpers { deferral_of, machine, migration_of, names, renames, run, waived }

fn repaying(safe_points: Str = "") -> Changes {
  Changes { undos: renames("deposit=repay"), safe_points: names(safe_points) }
}

fn waiving_secure(safe_points: Str = "") -> Changes {
  Changes { assumed_steps: [waived("open", "secure")], safe_points: names(safe_points) }
}

// Runs the events under the first definition, and then upgrades to the second.
fn upgraded(events: Str, source: Definition, target: Definition, changes: Changes) -> Migration {
  upgrade = Upgrade(source, target, changes)
  migration_of(upgrade, run(upgrade, events))
}

fn expect_only_a_report(migration: Migration, performed: Int = 1, action: Str = "deposit") {
  expect migration.catch_up.is_empty()
  expect migration.mismatches == [Mismatch { action, performed, required: 0 }]
}

fn secured_trials() -> Definition {
  machine("v2", [
    "open secure secured deposit",
    "secured try trying",
    "trying quit open",
    "open book booked",
    "booked confirm confirmed",
  ])
}

// It paid after its trial had ended, and a waived step that calls for a deposit is now in the
// trial.
fn paid_after_a_trial() -> Instance {
  source = machine("v1", [
    "open try trying",
    "trying quit open",
    "open book booked deposit",
    "booked confirm confirmed",
  ])

  booking = upgraded("try quit book", source, secured_trials(), waiving_secure()).instance
  expect booking.history == names("secure try quit book")
  booking
}

test "a real deposit isn't taken again because a dropped detour had a waived one" {
  target = machine("v3", ["open book booked", "booked confirm confirmed deposit"])
  upgrade = Upgrade(secured_trials(), target, Changes { safe_points: ["open"] })
  deferral = deferral_of(upgrade, paid_after_a_trial())
  expect deferral.reason == :would_repeat("deposit") and deferral.retry_at == ["confirmed"]
}

test "nor does it go unreported" {
  target = machine("v3", ["open book booked", "booked confirm confirmed"])
  upgrade = Upgrade(secured_trials(), target, repaying("open"))
  expect_only_a_report(migration_of(upgrade, paid_after_a_trial()))
}
