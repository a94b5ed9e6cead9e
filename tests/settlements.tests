// A booking was repaid for one of its two deposits, and is upgraded again.
import inflight { Changes, Definition, Instance, Upgrade }
import json { Json }
import ./bookings { bookings, expect_nothing_to_do, expect_only_a_report, repaying, undoing }
import ./helpers { advance, caught_up, deferral_of, machine, migration_of, names, renames, run }

fn from_v2(target: Definition, changes: Changes = Changes {}) -> Upgrade {
  Upgrade(bookings("v2", "deposit"), target, changes)
}

fn repaid_once() -> Instance {
  source = bookings("v1", "deposit", "deposit")
  upgrade = repaying(source, bookings("v2", "deposit"))
  migration = migration_of(upgrade, run(upgrade, "book extend"))
  expect migration.catch_up == [caught_up("repay", "extend", 1)]
  migration.instance
}

fn left_with(performed: Str) -> Instance {
  Instance { ..repaid_once(), performed: names(performed) }
}

test "a deposit that was repaid isn't extra, whatever the undo is now" {
  changes = undoing(each("deposit=refund", "deposit=repay", ""))
  expect_nothing_to_do(migration_of(from_v2(bookings("v3", "deposit"), changes), repaid_once()))
}

test "a booking that was repaid for one of two deposits can still have the other undone" {
  migration = migration_of(from_v2(bookings("v3"), undoing("deposit=refund")), repaid_once())
  expect migration.catch_up == [caught_up("refund", "book", 0)] and migration.mismatches.is_empty()
}

test "a second deposit isn't undone by the action that repaid the first" {
  migration = migration_of(from_v2(bookings("v3"), undoing("deposit=repay")), repaid_once())
  expect_only_a_report(migration, "deposit", 1, 0)
}

test "an undo that was issued isn't early" {
  upgrade = from_v2(bookings("v3", "deposit", cancel: "repay"))
  expect_nothing_to_do(migration_of(upgrade, repaid_once()))
}

test "a repaid deposit that's required again is reported, and isn't issued" {
  upgrade = from_v2(bookings("v3", "deposit", "deposit"))
  expect_only_a_report(migration_of(upgrade, repaid_once()), "deposit", 1, 2)
}

test "a settled undo that's now required is reported, and isn't issued" {
  upgrade = from_v2(bookings("v3", "deposit", "repay"))
  expect_only_a_report(migration_of(upgrade, repaid_once()), "repay", 0, 1)
}

test "a deposit stays settled through a rename" {
  renaming = Changes { renamed_actions: renames("deposit=prepay") }
  upgrade = from_v2(bookings("v3", "prepay"), renaming)
  renamed = migration_of(upgrade, repaid_once())
  expect_nothing_to_do(renamed)
  again = Upgrade(upgrade.target, bookings("v4", "prepay"))
  expect_nothing_to_do(migration_of(again, renamed.instance))
}

test "an undo stays settled through a rename, even one that merges it with its deposit" {
  name = each("refund", "deposit")
  source = bookings("v2", "deposit", cancel: "repay")
  target = machine("v3", ["open book booked deposit", "booked extend booked", "x y z {name}"])
  upgrade = Upgrade(source, target, Changes { renamed_actions: renames("repay={name}") })
  renamed = migration_of(upgrade, repaid_once())
  expect_nothing_to_do(renamed)
  expect_nothing_to_do(migration_of(Upgrade(target, bookings("v4", "deposit")), renamed.instance))
}

test "a deposit counts again if its undo is struck from the record" {
  upgrade = from_v2(bookings("v3", "deposit"), undoing("deposit=repay"))
  migration = migration_of(upgrade, left_with("deposit deposit"))
  expect migration.catch_up == [caught_up("repay", "book", 0)] and migration.mismatches.is_empty()
}

test "an undo counts again if every deposit is struck" {
  expect_only_a_report(migration_of(from_v2(bookings("v3")), left_with("repay")), "repay", 1, 0)
  upgrade = from_v2(bookings("v3", cancel: "repay"))
  expect deferral_of(upgrade, left_with("repay")).reason == :would_repeat("repay")
}

test "if just one deposit is struck, the other is the settled one" {
  upgrade = from_v2(bookings("v3"), undoing("deposit=refund"))
  expect_nothing_to_do(migration_of(upgrade, left_with("deposit repay")))
}

test "striking a deposit along with its undo leaves a later one settled" {
  second = from_v2(bookings("v3"), undoing("deposit=refund"))
  booking = migration_of(second, repaid_once()).instance
  third = Upgrade(second.target, bookings("v4", cancel: "deposit"))
  struck = Instance { ..booking, performed: names("deposit refund") }
  expect_nothing_to_do(migration_of(third, struck))
}

test "a retry state isn't given if getting there would pass a settlement to another undo" {
  second = from_v2(bookings("v3", cancel: "repay"), undoing("deposit=refund"))
  booking = migration_of(second, repaid_once()).instance
  target = machine("v4", [
    "open book booked",
    "booked extend booked",
    "booked cancel canceled repay fee",
    "canceled dispute closed refund",
  ])

  upgrade = Upgrade(second.target, target)
  var struck = Instance { ..booking, performed: names("deposit refund fee") }
  expect deferral_of(upgrade, struck).retry_at.is_empty()
  advance(upgrade.source, edit struck, "cancel")
  expect deferral_of(upgrade, struck).reason == :would_repeat("refund")
}

data Saved { booking: Instance }

Saved is Json

test "what's settled can be saved and read back" {
  saved = Saved { booking: repaid_once() }
  expect json.decode<Saved>(json.encode(saved)) == saved
}

test "a record that was saved by an earlier release has nothing settled or in doubt" {
  text = `{"booking":{"version":"v2","state":"booked","history":["book","extend"],`
    + `"performed":["deposit","deposit","repay"],"timers":[],"spent_on_detours":[],"waived":[]}}`

  upgrade = from_v2(bookings("v3", "deposit"), undoing("deposit=refund"))
  migration = migration_of(upgrade, json.decode<Saved>(text).booking)
  expect migration.catch_up == [caught_up("refund", "book", 0)]
}
