import inflight { Changes, Instance, Mismatch, PastEvent, Upgrade }
import ./helpers { advance, deferral_of, machine, migration_of, names, run }

// The new version verifies an application before its review, and can't pause one.
pub fn applications(safe_points: Str) -> Upgrade {
  source = machine("v1", [
    "draft edit draft",
    "draft submit submitted acknowledge",
    "submitted withdraw draft",
    "submitted pause paused",
    "paused resume submitted",
    "submitted review reviewing",
    "reviewing send_back draft",
    "reviewing approve approved",
  ])

  target = machine("v2", [
    "draft edit draft",
    "draft submit submitted acknowledge",
    "submitted withdraw draft",
    "submitted verify verified",
    "verified review reviewing",
    "reviewing approve approved",
  ])

  Upgrade(source, target, Changes { safe_points: names(safe_points) })
}

test "a detour is dropped only if it came back to a safe point" {
  upgrade = applications(each("", "submitted", "reviewing"))
  deferral = deferral_of(upgrade, run(upgrade, "submit review send_back"))
  expect deferral.blocking_event == PastEvent { position: 1, name: "review" }
}

test "only the detour with the illegal event is dropped" {
  upgrade = applications("draft")
  migration = migration_of(upgrade, run(upgrade, "edit submit review send_back edit submit"))
  expect migration.instance.history == ["edit", "edit", "submit"]
  expect migration.dropped.map(event => event.position) == [1, 2, 3]
}

test "a detour may hold another" {
  upgrade = applications("draft submitted")
  inner = migration_of(upgrade, run(upgrade, "submit pause resume"))
  outer = migration_of(upgrade, run(upgrade, "submit pause resume review send_back"))
  expect inner.instance.history == ["submit"]
  expect outer.instance.history.is_empty() and outer.dropped.size == 5
}

test "the event that blocks is in the detour that's still open" {
  upgrade = applications("submitted")
  deferral = deferral_of(upgrade, run(upgrade, "submit pause resume pause"))
  expect deferral.blocking_event == PastEvent { position: 3, name: "pause" }
}

test "a detour's actions stay performed, and don't hold up this upgrade or the next" {
  upgrade = applications("draft")
  moved = migration_of(upgrade, run(upgrade, "submit review send_back")).instance
  expect moved.performed == ["acknowledge"] and moved.spent_on_detours == ["acknowledge"]

  next = Upgrade(upgrade.target, machine("v3", ["draft submit submitted acknowledge"]))
  expect migration_of(next, moved).instance.spent_on_detours == ["acknowledge"]
}

test "a charge that failed on a detour doesn't excuse the one that went through" {
  source = machine("v1", ["cart place placed charge", "placed decline cart", "placed ship shipped"])
  target = machine("v2", ["cart place placed", "placed ship shipped charge"])
  upgrade = Upgrade(source, target, Changes { safe_points: ["cart"] })
  charged_once = Instance { ..run(upgrade, "place decline place"), performed: ["charge"] }
  expect deferral_of(upgrade, charged_once).reason == :would_repeat("charge")
}

test "a detour's charge that was later struck from the record no longer counts as spent" {
  source = machine("v2", ["cart place placed", "placed ship shipped"])
  second = Upgrade(source, machine("v3", ["cart place placed charge", "placed ship shipped"]))
  struck = Instance { ..run(second, "place"), spent_on_detours: ["charge"] }
  migration = migration_of(second, struck)

  // Otherwise the catch-up would pass for the detour's charge, and be repeated at shipping.
  third = Upgrade(second.target, machine("v4", ["cart place placed", "placed ship shipped charge"]))
  expect deferral_of(third, migration.instance).reason == :would_repeat("charge")
  expect migration.instance.spent_on_detours.is_empty() and migration.mismatches.is_empty()
}

test "a detour's struck charge doesn't excuse a real one that was made before the next upgrade" {
  rows = ["cart place placed charge", "placed ship shipped"]
  source = machine("v1", ["cart place placed charge", "placed decline cart"])
  first = Upgrade(source, machine("v2", rows), Changes { safe_points: ["cart"] })
  var order = migration_of(first, run(first, "place decline")).instance
  order.performed.clear()
  advance(first.target, edit order, "place")

  next = Upgrade(first.target, machine("v3", ["cart place placed", "placed ship shipped charge"]))
  expect deferral_of(next, order).reason == :would_repeat("charge")
}

test "a charge that a detour refunded isn't issued again, but is reported as owed" {
  source = machine("v1", ["cart place placed", "placed pay paid charge", "paid refund cart"])
  target = machine("v2", ["cart place placed charge"])
  upgrade = Upgrade(source, target, Changes { safe_points: ["cart"] })
  migration = migration_of(upgrade, run(upgrade, "place pay refund place"))
  expect migration.catch_up.is_empty()
  expect migration.mismatches == [Mismatch { action: "charge", performed: 0, required: 1 }]
}
