// A booking office stops taking deposits.
import inflight { Changes, Definition, Instance, Migration, Mismatch, Upgrade }
import ./bookings { bookings, expect_nothing_to_do, expect_only_a_report, repaying, undoing }
import ./helpers { caught_up, deferral_of, machine, migration_of, names, renames, run }

fn with_deposits() -> Definition { bookings("v1", book: "deposit hold_seat", extend: "deposit") }

fn prepaying(undos: Str) -> Upgrade {
  changes = Changes { ..undoing(undos), renamed_actions: renames("deposit=prepay") }
  Upgrade(with_deposits(), bookings("v2", book: "prepay"), changes)
}

fn after(upgrade: Upgrade, events: Str) -> Migration { migration_of(upgrade, run(upgrade, events)) }

fn having_performed(upgrade: Upgrade, events: Str, performed: Str) -> Migration {
  migration_of(upgrade, Instance { ..run(upgrade, events), performed: names(performed) })
}

fn mismatch(action: Str, performed: Int, required: Int) -> Mismatch {
  Mismatch { action, performed, required }
}

test "an undone action has to be one of the old definition's" {
  target = bookings("v2", confirm: "ticket receipt")
  expect Upgrade(with_deposits(), target, undoing("depsoit=repay")) fails :nothing_to_undo(
    "depsoit"
  )
  expect Upgrade(with_deposits(), target, undoing("receipt=void")) fails :nothing_to_undo("receipt")
}

test "an undone action is listed by its name after any rename" {
  _ = prepaying("prepay=repay")
  expect prepaying("deposit=repay") fails :nothing_to_undo("deposit")
}

test "a deposit that's no longer called for is repaid, and isn't reported" {
  migration = after(repaying(with_deposits(), bookings("v2")), "book")
  expect migration.catch_up == [caught_up("repay", "book", 0)]
  expect migration.instance.performed == names("deposit hold_seat repay")
  expect migration.mismatches == [mismatch("hold_seat", 1, 0)]
}

test "nothing is undone unless it's listed" {
  migration = after(Upgrade(with_deposits(), bookings("v2")), "book")
  expect migration.catch_up.is_empty()
  expect migration.mismatches == [mismatch("deposit", 1, 0), mismatch("hold_seat", 1, 0)]
}

test "only the extra times are undone, and each names the last event" {
  (book, count) = each(("", 3), ("deposit", 2))
  migration = after(repaying(with_deposits(), bookings("v2", book)), "book extend extend confirm")
  expect migration.catch_up == List.filled(count, caught_up("repay", "extend", 2))
  expect migration.mismatches == [mismatch("hold_seat", 1, 0)]
}

test "undos come after the other catch-ups, in the record's order" {
  target = bookings("v2", confirm: "ticket receipt")
  upgrade = Upgrade(with_deposits(), target, undoing("hold_seat=free_seat deposit=repay"))
  receipt = caught_up("receipt", "confirm", 2)
  repay = caught_up("repay", "extend", 1)
  free_seat = caught_up("free_seat", "book", 0)
  migration = after(upgrade, "book extend confirm")
  expect migration.catch_up == [receipt, repay, repay, free_seat]
  expect migration.mismatches.is_empty()

  reordered = having_performed(upgrade, "book extend confirm", "hold_seat deposit deposit ticket")
  expect reordered.catch_up == [receipt, free_seat, repay, repay]
}

test "an action that has only moved still defers the instance" {
  upgrade = repaying(with_deposits(), bookings("v2", confirm: "ticket deposit"))
  deferral = deferral_of(upgrade, run(upgrade, "book"))
  expect deferral.reason == :would_repeat("deposit") and deferral.retry_at == ["confirmed"]
}

test "an action that was performed too seldom isn't undone" {
  upgrade = repaying(with_deposits(), bookings("v2", book: "deposit", confirm: "ticket deposit"))
  migration = after(upgrade, "book confirm")
  expect migration.catch_up.is_empty()
  expect migration.mismatches == [mismatch("deposit", 1, 2), mismatch("hold_seat", 1, 0)]
}

fn ending_trials() -> Upgrade {
  source = machine("v1", [
    "open book booked deposit hold_seat",
    "booked extend booked deposit",
    "booked confirm confirmed ticket",
    "open try trying deposit",
    "trying quit open",
  ])

  repaying(source, bookings("v2"), safe_points: "open")
}

test "a dropped detour's action isn't undone" {
  migration = after(ending_trials(), "try quit")
  expect migration.dropped.map(event => event.name) == names("try quit")
  expect_nothing_to_do(migration)
  expect after(ending_trials(), "try quit book").catch_up == [caught_up("repay", "book", 2)]
}

test "an action that no kept event called for is only reported" {
  migration = each(
    having_performed(repaying(with_deposits(), bookings("v2")), "", "deposit"),
    having_performed(ending_trials(), "try quit", "deposit deposit"),
  )

  expect_only_a_report(migration, "deposit", 1, 0)
}

test "an action that was called for but never performed isn't undone" {
  expect having_performed(repaying(with_deposits(), bookings("v2")), "book", "hold_seat").catch_up
    .is_empty()
}

test "a renamed action is undone under its new name" {
  migration = after(prepaying("prepay=repay"), "book extend")
  expect migration.catch_up == [caught_up("repay", "extend", 1)]
  expect migration.instance.performed == names("prepay hold_seat prepay repay")
}

test "an undoing action isn't renamed" {
  migration = after(prepaying("prepay=deposit"), "book extend")
  expect migration.instance.performed == names("prepay hold_seat prepay deposit")
}

test "an undo may name an ignored event" {
  changes = Changes { ..undoing("deposit=repay"), ignored_events: ["extend"] }
  upgrade = Upgrade(with_deposits(), bookings("v2", book: "deposit"), changes)
  expect after(upgrade, "book extend").catch_up == [caught_up("repay", "extend", 1)]
}

test "a waived event's action is undone only beyond what's optional" {
  upgrade = repaying(with_deposits(), bookings("v2", extend: "deposit"))
  booking = Instance { ..run(upgrade, "book extend confirm"), waived: [1] }
  expect migration_of(upgrade, booking).catch_up == [caught_up("repay", "extend", 1)]
}

test "a deposit that was repaid by hand isn't repaid again" {
  upgrade = Upgrade(with_deposits(), bookings("v2"), undoing("deposit=repay hold_seat=free_seat"))
  migration = having_performed(upgrade, "book extend", "deposit hold_seat deposit repay")
  expect migration.catch_up == [caught_up("free_seat", "book", 0)]
  expect migration.mismatches == [mismatch("deposit", 2, 0), mismatch("repay", 1, 0)]
}

test "a deposit that an earlier upgrade repaid isn't repaid again" {
  first = repaying(with_deposits(), bookings("v2", book: "deposit hold_seat"))
  third = bookings("v3", book: "deposit hold_seat")
  second = repaying(first.target, third)
  migration = migration_of(second, after(first, "book extend").instance)
  expect_nothing_to_do(migration)
}

test "an action that's listed as its own undo isn't repeated" {
  migration = after(Upgrade(with_deposits(), bookings("v2"), undoing("deposit=deposit")), "book")
  expect migration.catch_up.is_empty() and migration.mismatches.has(mismatch("deposit", 1, 0))
}

test "a deposit isn't repaid while the new definition could repay it again" {
  upgrade = repaying(
    with_deposits(),
    machine("v2", [
      "open book booked hold_seat",
      "booked confirm confirmed ticket",
      "booked cancel canceled repay",
    ]),
  )

  expect_only_a_report(after(upgrade, "book"), "deposit", 1, 0)
  confirmed = after(upgrade, "book confirm")
  expect confirmed.catch_up == [caught_up("repay", "book", 0)] and confirmed.mismatches.is_empty()
}

test "an undoing action that lies ahead is issued as far as waived events account for it" {
  target = bookings("v2", book: "repay", confirm: "repay")
  upgrade = Upgrade(with_deposits(), target, undoing("hold_seat=repay deposit=repay"))
  migration = migration_of(upgrade, Instance { ..run(upgrade, "book"), waived: [0] })
  expect migration.catch_up == [caught_up("repay", "book", 0)]
  expect migration.mismatches == [mismatch("hold_seat", 1, 0)]
}

test "one action may undo several, unless it's an ordinary catch-up too" {
  changes = undoing("deposit=repay hold_seat=repay")
  migration = after(Upgrade(with_deposits(), bookings("v2"), changes), "book confirm")
  expect migration.catch_up == List.filled(2, caught_up("repay", "book", 0))
  expect migration.mismatches.is_empty()

  target = bookings("v2", confirm: "ticket repay")
  caught = after(Upgrade(with_deposits(), target, changes), "book confirm")
  expect caught.catch_up == [caught_up("repay", "confirm", 1)]
  expect caught.mismatches == [mismatch("deposit", 1, 0), mismatch("hold_seat", 1, 0)]
}

test "a canceled booking isn't repaid both for canceling and as an undo" {
  source = machine("v1", ["open book booked deposit", "booked cancel canceled"])
  target = machine("v2", ["open book booked", "booked cancel canceled repay"])
  migration = after(repaying(source, target), "book cancel")
  expect migration.catch_up == [caught_up("repay", "cancel", 1)]
  expect migration.mismatches == [mismatch("deposit", 1, 0)]
}
