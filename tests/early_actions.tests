import inflight { Changes, Instance, PastEvent, Upgrade }
import ./helpers { deferral_of, machine, migration_of, renames, run }

// The new version charges at shipping, and no longer when the order is placed.
fn late_charging() -> Upgrade {
  source = machine("v1", ["cart place placed charge", "placed pack packed", "packed ship cart"])
  target = machine("v2", ["cart place placed", "placed pack packed", "packed ship cart capture"])
  Upgrade(source, target, Changes { renamed_actions: renames("charge=capture") })
}

test "an order that was charged isn't moved to where it would be charged again" {
  upgrade = late_charging()
  deferral = deferral_of(upgrade, run(upgrade, each("place", "place pack")))
  expect deferral.reason == :would_repeat("capture")
  expect deferral.blocking_event == PastEvent { position: 0, name: "place" }
  expect migration_of(upgrade, run(upgrade, "place pack ship")).catch_up.is_empty()
}

test "an earlier round's charge doesn't hide this round's" {
  upgrade = late_charging()
  deferral = deferral_of(upgrade, run(upgrade, "place pack ship place"))
  expect deferral.blocking_event == PastEvent { position: 3, name: "place" }
}

test "ignoring an event doesn't forget its action" {
  source = machine("v1", ["placed prepay prepaid charge", "prepaid ship shipped"])
  target = machine("v2", ["placed ship shipped charge"])
  upgrade = Upgrade(source, target, Changes { ignored_events: ["prepay"] })
  expect deferral_of(upgrade, run(upgrade, "prepay")).reason == :would_repeat("charge")
}

test "an action that was performed by hand blocks, with no event to blame" {
  source = machine("v1", ["placed ship shipped"])
  upgrade = Upgrade(source, machine("v2", ["placed ship shipped invoice"]))
  deferral = deferral_of(upgrade, Instance { ..run(upgrade, ""), performed: ["invoice"] })
  expect deferral.reason == :would_repeat("invoice") and deferral.blocking_event is none
}

test "an action that's only on a branch which wasn't taken doesn't block" {
  source = machine("v1", ["open accept accepted letter"])
  upgrade = Upgrade(source, machine("v2", ["open accept accepted", "open reject rejected letter"]))
  expect migration_of(upgrade, run(upgrade, "accept")).instance.state == "accepted"
}
