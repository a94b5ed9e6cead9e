import inflight { Changes, Instance, Mismatch, Upgrade, migrate }
import json { Json }
import ./helpers { caught_up, deferral_of, machine, migration_of, names, now, renames, run }
import ./shops { packing, screening, shop, unpacking }

// Only the version changes.
fn reissue() -> Upgrade {
  Upgrade(shop("v2", screening + unpacking), shop("v3", screening + unpacking))
}

fn with_waiver(upgrade: Upgrade, events: Str, position: Int, performed: Str) -> Instance {
  Instance { ..run(upgrade, events), performed: names(performed), waived: [position] }
}

fn screened_twice(checks: Int) -> Instance {
  performed = "charge label label" + " fraud_check".repeat(checks)
  with_waiver(reissue(), "pay screen pack unpack screen pack ship", 1, performed)
}

test "a waiver doesn't cover another occurrence of its event" {
  migration = migration_of(reissue(), screened_twice(0))
  expect migration.catch_up == [caught_up("fraud_check", "screen", 4)]
  expect migration.instance.performed == names("charge label label fraud_check")
  expect migration.instance.waived == [1] and migration.mismatches.is_empty()
}

test "a waived event's actions are optional" {
  migration = migration_of(reissue(), screened_twice(each(1, 2)))
  expect migration.catch_up.is_empty() and migration.mismatches.is_empty()
}

test "a count that's too high is compared with what's required with the waived events" {
  expect migration_of(reissue(), screened_twice(3)).mismatches
    == [Mismatch { action: "fraud_check", performed: 3, required: 2 }]
}

test "a count that's too low is compared with what's required without the waived events" {
  order = with_waiver(reissue(), "pay" + " screen pack unpack".repeat(3), 1, "fraud_check")
  expect migration_of(reissue(), order).mismatches
    == [Mismatch { action: "fraud_check", performed: 1, required: 2 }]
}

test "a waiver ends when its event is ignored" {
  target = shop("v3", ["paid pack packed label weigh"])
  upgrade = Upgrade(shop("v2", screening), target, Changes { ignored_events: ["screen"] })
  migration = migration_of(upgrade, with_waiver(upgrade, "pay screen pack", 1, "charge label"))
  expect migration.instance.waived.is_empty()
  expect migration.catch_up == [caught_up("weigh", "pack", 2)]
}

test "a waiver ends when its event is dropped" {
  upgrade = Upgrade(reissue().source, shop("v3", screening), Changes { safe_points: ["paid"] })
  order = with_waiver(upgrade, "pay screen pack unpack screen", 1, "charge label")
  migration = migration_of(upgrade, order)
  expect migration.instance.history == names("pay screen") and migration.instance.waived.is_empty()
  expect migration.catch_up == [caught_up("fraud_check", "screen", 4)]
}

test "a waiver doesn't spread to an event that's merged with its own" {
  source = machine("v1", ["open screen open", "open audit open"])
  changes = Changes { renamed_events: renames("audit=screen") }
  upgrade = Upgrade(source, machine("v2", ["open screen open log"]), changes)
  migration = migration_of(upgrade, with_waiver(upgrade, "screen audit", 0, ""))
  expect migration.catch_up == [caught_up("log", "audit", 1)]
}

test "an action that a waived event accounts for isn't early" {
  order = with_waiver(reissue(), "pay screen pack", 1, "fraud_check")
  _ = migration_of(reissue(), order)
  twice = Instance { ..order, performed: names("fraud_check fraud_check") }
  expect deferral_of(reissue(), twice).reason == :would_repeat("fraud_check")
}

test "a waived event's action isn't spent on its detour, so it can be early" {
  upgrade = Upgrade(reissue().source, shop("v3", screening), Changes { safe_points: ["paid"] })
  order = with_waiver(upgrade, "pay screen pack unpack", 1, "charge fraud_check label")
  expect deferral_of(upgrade, order).reason == :would_repeat("fraud_check")

  unchecked = Instance { ..order, performed: names("charge label") }
  expect migration_of(upgrade, unchecked).instance.spent_on_detours == ["label"]
}

test "a waiver outside the history makes an instance invalid" {
  position = each(2, -1, Int.max_value())
  upgrade = Upgrade(shop("v1", packing), shop("v2", screening))
  order = with_waiver(upgrade, "pay pack", position, "charge label")
  var left = copy order
  expect migrate(upgrade, edit left, now) == :invalid(:waiver_outside_history(position))
  expect left == order
}

test "waivers may be stored in any order, or twice" {
  order = Instance { ..screened_twice(0), waived: [4, 1, 4] }
  migration = migration_of(reissue(), order)
  expect migration.instance.waived == [1, 4] and migration.catch_up.is_empty()
}

data Saved { order: Instance }

Saved is Json

test "a record that was saved before there were waivers has none" {
  text = `{"order":{"version":"v2","state":"paid","history":["pay"],"performed":["charge"],`
    + `"timers":[],"spent_on_detours":[]}}`

  expect json.decode<Saved>(text).order == run(reissue(), "pay")
}
