// Answers that could surprise a user, and that README.md therefore warns of.
import inflight { Changes, Deadline, Definition, Instance, Mismatch, Timer, Upgrade }
import ./bookings { expect_nothing_to_do, expect_only_a_report, repaying }
import ./helpers {
  caught_up, machine, migration_of, names, now, renames, retry_states, row, run, waived,
}

// `repay` is renamed to `refund`, and one of those names is listed as the undo of `deposit`.
fn renaming_the_undo(undo: Str) -> Upgrade {
  source = machine("v1", ["open book booked deposit", "booked cancel canceled repay"])
  target = machine("v2", ["open book booked", "booked cancel canceled refund"])
  Upgrade(source, target, Changes {
    renamed_actions: renames("repay=refund"),
    undos: renames("deposit={undo}"),
  })
}

test "an undo that's listed by its name before a rename is issued again" {
  upgrade = renaming_the_undo("repay")
  migration = migration_of(upgrade, run(upgrade, "book cancel"))
  expect migration.catch_up == [caught_up("repay", "book", 0)] and migration.mismatches.is_empty()
  expect migration.instance.performed == names("deposit refund repay")
}

test "an undo that's listed by its name after a rename is found on record" {
  upgrade = renaming_the_undo("refund")
  expect_only_a_report(migration_of(upgrade, run(upgrade, "book cancel")), "deposit", 1, 0)
}

fn trials(version: Str, on_try: Str = "") -> Definition {
  machine(version, ["open try trying {on_try}", "trying quit open", "open book booked"])
}

test "a detour that's still legal is kept, so a deposit that it loses is repaid" {
  upgrade = repaying(trials("v1", "deposit"), trials("v2"), safe_points: "open")
  migration = migration_of(upgrade, run(upgrade, "try quit book"))
  expect migration.dropped.is_empty() and migration.mismatches.is_empty()
  expect migration.catch_up == [caught_up("repay", "try", 0)]
}

test "a detour that's still legal is kept, so a deposit that it gains is taken" {
  upgrade = Upgrade(trials("v1"), trials("v2", "deposit"), Changes { safe_points: ["open"] })
  migration = migration_of(upgrade, run(upgrade, "try quit book"))
  expect migration.dropped.is_empty() and migration.mismatches.is_empty()
  expect migration.catch_up == [caught_up("deposit", "try", 0)]
}

test "a catch-up for a finished detour counts as given back if a later upgrade drops the detour" {
  first = Upgrade(trials("v1"), trials("v2", "deposit"), Changes { safe_points: ["open"] })
  second = repaying(first.target, machine("v3", ["open book booked"]), safe_points: "open")
  migration = migration_of(second, migration_of(first, run(first, "try quit book")).instance)
  expect_nothing_to_do(migration)
  expect migration.instance.spent_on_detours == ["deposit"]
}

test "a charge that a detour refunded, and that's still owed, is reported only once" {
  source = machine("v1", ["cart place placed", "placed pay paid charge", "paid refund cart"])
  rows = ["cart place placed charge"]
  first = Upgrade(source, machine("v2", rows), Changes { safe_points: ["cart"] })
  migration = migration_of(first, run(first, "place pay refund place"))
  expect_only_a_report(migration, "charge", 0, 1)
  expect_nothing_to_do(migration_of(Upgrade(first.target, machine("v3", rows)), migration.instance))
}

test "a waived step's charge excuses an early one, so the instance can be charged again" {
  source = machine("v1", ["paid pack packed charge", "packed ship shipped"])
  target = machine("v2", [
    "paid screen cleared charge",
    "cleared pack packed",
    "packed ship shipped charge",
  ])
  upgrade = Upgrade(source, target, Changes { assumed_steps: [waived("paid", "screen")] })
  migration = migration_of(upgrade, run(upgrade, "pack"))
  expect_nothing_to_do(migration)
  expect migration.instance.state == "packed" and migration.instance.performed == ["charge"]
}

test "an action's rename that wasn't listed looks like a new action" {
  source = machine("v1", ["open pay paid charge"])
  upgrade = Upgrade(source, machine("v2", ["open pay paid take_payment"]))
  migration = migration_of(upgrade, run(upgrade, "pay"))
  expect migration.catch_up == [caught_up("take_payment", "pay", 0)]
  expect migration.mismatches == [Mismatch { action: "charge", performed: 1, required: 0 }]
}

test "a finished order still catches up" {
  cancel = "placed cancel canceled"
  source = machine("v1", ["cart place placed", cancel, "placed ship shipped charge"])
  target = machine("v2", ["cart place placed charge", cancel, "placed ship shipped"])
  upgrade = Upgrade(source, target)
  migration = migration_of(upgrade, run(upgrade, "place cancel"))
  expect migration.instance.state == "canceled" and migration.mismatches.is_empty()
  expect migration.catch_up == [caught_up("charge", "place", 0)]
}

test "an event's rename that wasn't listed looks like a detour" {
  source = machine("v1", ["open pay open charge"])
  target = machine("v2", ["open settle open charge"])
  upgrade = Upgrade(source, target, Changes { safe_points: ["open"] })
  migration = migration_of(upgrade, run(upgrade, "pay pay"))
  expect migration.instance.history.is_empty()
  expect_nothing_to_do(migration)
  expect migration.dropped.map(event => event.position) == [0, 1]
  expect migration.instance.spent_on_detours == names("charge charge")
}

test "a hold is enough to need an assumed step" {
  source = machine("v1", ["paid hold held", "held release paid", "paid pack packed"])
  target = machine("v2", [
    "paid screen cleared",
    "cleared hold held",
    "held release cleared",
    "cleared pack packed",
  ])

  changes = Changes { assumed_steps: [waived("paid", "screen")], safe_points: ["paid"] }
  upgrade = Upgrade(source, target, changes)
  migration = migration_of(upgrade, run(upgrade, "hold release"))
  moved = migration.instance
  expect moved.state == "cleared" and moved.history == names("screen hold release")
  expect moved.waived == [0] and migration.dropped.is_empty() and migration.mismatches.is_empty()
}

const day = 24h

test "a timer survives into another state, where it may be overdue" {
  expire = row("placed expire gone", 48h)
  holds = [row("placed hold held"), row("held expire gone", 30 * day)]
  source = Definition("v1", "placed", [expire] + holds)
  target = Definition("v2", "placed", [expire])
  upgrade = Upgrade(source, target, Changes { ignored_events: ["hold"] })
  started_at = now - 10 * day
  held = Instance { ..run(upgrade, "hold"), timers: [Timer { event: "expire", started_at }] }
  migration = migration_of(upgrade, held)
  deadline = Deadline { event: "expire", started_at, due_at: now - 8 * day, continues: "expire" }
  expect migration.instance.state == "placed" and migration.mismatches.is_empty()
  expect migration.timer_changes == [:schedule(deadline)]
}

test "a timer that's missing is started" {
  rows = [row("open remind open nag", 24h)]
  upgrade = Upgrade(Definition("v1", "open", rows), Definition("v2", "open", rows))
  migration = migration_of(upgrade, run(upgrade, "remind"))
  deadline = Deadline { event: "remind", started_at: now, due_at: now + 24h, continues: none }
  expect migration.timer_changes == [:schedule(deadline)] and migration.mismatches.is_empty()
}

test "an ignored event's timer still survives, and lends its start to one that's merged with it" {
  source = Definition("v1", "open", [row("open remind open", 24h), row("open lapse closed", 48h)])
  target = Definition("v2", "open", [row("open remind closed", 48h)])
  changes = Changes { ignored_events: ["remind"], renamed_events: renames("lapse=remind") }
  upgrade = Upgrade(source, target, changes)
  started_at = now - 20h
  timers = [Timer { event: "remind", started_at }, Timer { event: "lapse", started_at: now - 1h }]
  migration = migration_of(upgrade, Instance { ..run(upgrade, ""), timers })
  deadline = Deadline { event: "remind", started_at, due_at: now + 28h, continues: "remind" }
  expect migration.timer_changes == [:cancel("lapse"), :schedule(deadline)]
  expect migration.mismatches.is_empty()
}

test "ten rows with many routes are enough for a retry state to be missed" {
  cash = ["cart cash one", "one cash two", "two cash three"]
  source = machine(
    "v1",
    [
      "new open cart greet notify log",
      "cart save cart",
      "cart share cart",
      "cart invoice paid bill",
      "cart card paid charge",
      "three cash paid receipt",
      "paid ship shipped",
    ] + cash,
  )

  target = machine(
    "v2",
    [
      "new open cart notify log",
      "cart save cart log",
      "cart share cart notify",
      "cart invoice paid greet",
      "cart card paid greet",
      "three cash paid greet",
      "paid ship shipped receipt",
      "shipped close closed bill charge notify log",
    ] + cash,
  )

  upgrade = Upgrade(source, target)
  _ = migration_of(upgrade, run(upgrade, "open cash cash cash cash ship"))
  expect retry_states(upgrade, "open").is_empty()
}
