import inflight { CatchUp, Changes, Instance, Migration, Mismatch, PastEvent, Upgrade }
import ./helpers { machine, migration_of, renames, run }

fn issued(migration: Migration) -> List<Text> { migration.catch_up.map(each => each.action) }

test "each action that was missed is issued in order, with the event that caused it" {
  source = machine("v1", ["open pay open charge", "open note open", "open close closed"])
  target = machine("v2", ["open pay open charge receipt", "open close closed archive"])
  upgrade = Upgrade(source, target, Changes { ignored_events: ["note"] })
  migration = migration_of(upgrade, run(upgrade, "pay note pay close"))
  expect migration.mismatches.is_empty()
  expect migration.catch_up == [
    CatchUp { action: "receipt", cause: PastEvent { position: 0, name: "pay" } },
    CatchUp { action: "receipt", cause: PastEvent { position: 2, name: "pay" } },
    CatchUp { action: "archive", cause: PastEvent { position: 3, name: "close" } },
  ]
}

test "an action that moved earlier is issued only to those who haven't had it" {
  source = machine("v1", ["cart place placed", "placed ship shipped charge"])
  upgrade = Upgrade(source, machine("v2", ["cart place placed charge", "placed ship shipped"]))
  expect issued(migration_of(upgrade, run(upgrade, "place"))) == ["charge"]
  expect issued(migration_of(upgrade, run(upgrade, "place ship"))).is_empty()
}

test "what counts is what was performed, and not what the old table says" {
  source = machine("v1", ["placed pay paid charge"])
  upgrade = Upgrade(source, machine("v2", ["placed pay paid charge receipt"]))
  by_hand = Instance { ..run(upgrade, "pay"), performed: ["receipt"] }
  expect issued(migration_of(upgrade, by_hand)) == ["charge"]
}

test "a renamed action isn't issued under its new name" {
  source = machine("v1", ["placed pay paid charge"])
  target = machine("v2", ["placed pay paid capture"])
  upgrade = Upgrade(source, target, Changes { renamed_actions: renames("charge=capture") })
  migration = migration_of(upgrade, run(upgrade, "pay"))
  expect issued(migration).is_empty() and migration.instance.performed == ["capture"]
}

test "an action that was performed too seldom or too often is reported, and not issued" {
  source = machine("v1", ["cart place placed charge fax", "placed ship shipped"])
  target = machine("v2", ["cart place placed charge", "placed ship shipped charge"])
  upgrade = Upgrade(source, target)
  migration = migration_of(upgrade, run(upgrade, "place ship"))
  expect issued(migration).is_empty()
  expect migration.mismatches == [
    Mismatch { action: "charge", performed: 1, required: 2 },
    Mismatch { action: "fax", performed: 1, required: 0 },
  ]
}

test "the next upgrade doesn't issue a catch-up action again" {
  second = machine("v2", ["placed pay paid receipt"])
  upgrade = Upgrade(machine("v1", ["placed pay paid"]), second)
  migration = migration_of(upgrade, run(upgrade, "pay"))
  expect issued(migration) == ["receipt"]

  next = Upgrade(second, machine("v3", ["placed pay paid receipt points"]))
  expect issued(migration_of(next, migration.instance)) == ["points"]
}
