import inflight { AssumedStep, Changes, Upgrade }
import ./helpers { machine, owed, renames, waived }
import ./shops { packing, screening, shop }

fn upgrade_with(changes: Changes) -> Upgrade {
  source = machine("v1", ["placed pay paid charge", "placed note placed"])
  Upgrade(source, machine("v2", ["placed settle settled capture"]), changes)
}

test "the two versions have to differ" {
  same = machine("v1", ["placed pay paid"])
  expect Upgrade(same, same) fails :same_version("v1")
}

test "an event that its definition doesn't have is refused" {
  misspelled = Changes { renamed_events: renames("pya=settle") }
  to_an_old_name = Changes { renamed_events: renames("pay=note") }
  expect upgrade_with(misspelled) fails :unknown_name("v1", "pya")
  expect upgrade_with(to_an_old_name) fails :unknown_name("v2", "note")
  expect upgrade_with(Changes { ignored_events: ["settle"] }) fails :unknown_name("v1", "settle")
}

test "an event can't be both renamed and ignored" {
  changes = Changes { renamed_events: renames("pay=settle"), ignored_events: ["pay"] }
  expect upgrade_with(changes) fails :renamed_and_ignored("pay")
}

test "an action that its definition doesn't have is refused" {
  misspelled = Changes { renamed_actions: renames("chrage=capture") }
  to_an_event = Changes { renamed_actions: renames("charge=settle") }
  expect upgrade_with(misspelled) fails :unknown_name("v1", "chrage")
  expect upgrade_with(to_an_event) fails :unknown_name("v2", "settle")
}

test "a safe point has to be a state of the old definition" {
  expect upgrade_with(Changes { safe_points: ["settled"] }) fails :unknown_name("v1", "settled")
}

fn assuming(assumed_steps: [AssumedStep]) -> Upgrade {
  Upgrade(shop("v1", packing), shop("v2", screening), Changes { assumed_steps })
}

test "an assumed step has to be a row of the new table" {
  expect assuming([owed("placed", "screen")]) fails :unknown_step("placed", "screen")
  expect assuming([waived("paid", "pack")]) fails :unknown_step("paid", "pack")
}

test "two assumed steps can't share a state" {
  other = each(owed("paid", "cancel"), waived("paid", "screen"), owed("paid", "screen"))
  expect assuming([owed("paid", "screen"), other]) fails :duplicate_step("paid")
}
