import inflight {
  AssumedEvent, AssumedStep, Changes, Deadline, Deferral, Definition, Instance, PastEvent, StepKind,
  Timer, Upgrade,
}
import ./helpers {
  caught_up, deferral_of, machine, migration_of, names, now, owed, renames, row, run, waived,
}
import ./shops { basics, packing, screening, shop, unpacking }

fn redesign(
  old_rows: [Str],
  new_rows: [Str],
  assumed_steps: [AssumedStep],
  safe_points: [Text] = [],
) -> Upgrade {
  Upgrade(shop("v1", old_rows), shop("v2", new_rows), Changes { assumed_steps, safe_points })
}

fn screened() -> Upgrade { redesign(packing, screening, [owed("paid", "screen")]) }

fn assumed(event: Str, kind: StepKind, name: Str, position: Size) -> AssumedEvent {
  AssumedEvent { event, kind, cause: PastEvent { position, name } }
}

test "an order that's past an owed step migrates, and catches up on it" {
  migration = migration_of(screened(), run(screened(), "pay pack"))
  Instance { state, history, .. } = migration.instance
  expect state == "packed" and history == names("pay screen pack")
  expect migration.assumed == [assumed("screen", :owed, "pack", 1)]
  expect migration.catch_up == [caught_up("fraud_check", "pack", 1)]
  expect migration.instance.waived.is_empty()
}

test "nothing is assumed for an order that isn't past the step" {
  (events, state) = each(("pay", "paid"), ("pay cancel", "canceled"))
  migration = migration_of(screened(), run(screened(), events))
  expect migration.instance.state == state
  expect migration.assumed.is_empty() and migration.catch_up.is_empty()
}

test "nothing is assumed for an ignored event" {
  changes = Changes { assumed_steps: [owed("paid", "screen")], ignored_events: ["pack"] }
  upgrade = Upgrade(shop("v1", packing), shop("v2", screening), changes)
  unlabeled = Instance { ..run(upgrade, "pay pack"), performed: ["charge"] }
  expect migration_of(upgrade, unlabeled).instance.history == ["pay"]
}

test "a step goes by its new name, whatever becomes of an old event with that name" {
  var changes =
    each(Changes { ignored_events: ["screen"] }, Changes { renamed_events: renames("screen=note") })
  changes.assumed_steps = [owed("paid", "screen")]
  upgrade = Upgrade(shop("v1", packing + ["placed screen placed"]), shop("v2", screening), changes)
  expect migration_of(upgrade, run(upgrade, "pay pack")).instance.history
    == names("pay screen pack")
}

test "a waived step stays waived, though it's renamed, shifts and gains an action" {
  upgrade = redesign(packing, screening, [waived("paid", "screen")])
  first = migration_of(upgrade, run(upgrade, "note pay pack"))
  expect first.instance.history == names("note pay screen pack") and first.instance.waived == [2]
  expect first.catch_up.is_empty() and first.mismatches.is_empty()
  expect first.instance.performed == names("charge label")

  third = shop("v3", ["paid vet cleared fraud_check log", "cleared pack packed label weigh"])
  changes = Changes { renamed_events: renames("screen=vet"), ignored_events: ["note"] }
  second = migration_of(Upgrade(upgrade.target, third, changes), first.instance)
  expect second.instance.history == names("pay vet pack") and second.instance.waived == [1]
  expect second.assumed.is_empty() and second.catch_up == [caught_up("weigh", "pack", 3)]
}

test "a step that's added before a waived one is still owed" {
  upgrade = redesign(packing, screening, [waived("paid", "screen")])
  order = migration_of(upgrade, run(upgrade, "pay pack")).instance
  third = shop("v3", [
    "paid identify known id_check",
    "known screen cleared fraud_check",
    "cleared pack packed label",
  ])
  changes = Changes { assumed_steps: [owed("paid", "identify")] }
  migration = migration_of(Upgrade(upgrade.target, third, changes), order)
  expect migration.instance.history == names("pay identify screen pack")
  expect migration.instance.waived == [2]
  expect migration.catch_up == [caught_up("id_check", "screen", 1)]
}

const approving: List<Str> = [
  "paid screen cleared fraud_check",
  "cleared approve approved sign",
  "cleared recheck paid",
  "approved pack packed label",
]

test "as many steps are assumed as the event needs" {
  upgrade = redesign(packing, approving, [waived("paid", "screen"), owed("cleared", "approve")])
  migration = migration_of(upgrade, run(upgrade, "pay pack"))
  expect migration.instance.history == names("pay screen approve pack")
  expect migration.catch_up == [caught_up("sign", "pack", 1)]
  expect migration.assumed
    == [assumed("screen", :waived, "pack", 1), assumed("approve", :owed, "pack", 1)]
}

test "assumed steps stop at the first state that accepts the event" {
  steps = [owed("paid", "screen"), owed("cleared", "approve")]
  upgrade = redesign(packing, approving + ["cleared pack packed label"], steps)
  expect migration_of(upgrade, run(upgrade, "pay pack")).instance.history
    == names("pay screen pack")
}

test "no step is assumed if the steps run out or go round in a circle" {
  steps = [waived("paid", "screen"), owed("cleared", "recheck")]
  upgrade = redesign(packing, approving, steps[..each(1, 2)])
  expect deferral_of(upgrade, run(upgrade, "pay pack")) == Deferral {
    reason: :illegal_in("paid"),
    blocking_event: PastEvent { position: 1, name: "pack" },
    retry_at: [],
  }
}

fn charging_at_screening(kind: StepKind) -> Upgrade {
  target = machine("v2", [
    "placed note placed",
    "placed pay paid",
    "paid cancel canceled refund",
    "paid screen cleared charge fraud_check",
    "cleared pack packed label",
    "packed ship shipped",
  ])

  step = AssumedStep { state: "paid", event: "screen", kind }
  Upgrade(shop("v1", packing), target, Changes { assumed_steps: [step] })
}

test "an action that moves onto the step is neither repeated nor a mismatch" {
  kind = each(StepKind.all)
  upgrade = charging_at_screening(kind)
  migration = migration_of(upgrade, run(upgrade, "pay pack"))
  expect migration.mismatches.is_empty()
  match kind {
    :owed => expect migration.catch_up == [caught_up("fraud_check", "pack", 1)]
    :waived => expect migration.catch_up.is_empty()
  }
}

test "an order that performed a step's action early can be retried once it's past the step" {
  upgrade = charging_at_screening(each(StepKind.all))
  deferral = deferral_of(upgrade, run(upgrade, "pay"))
  expect deferral.reason == :would_repeat("charge")
  expect deferral.retry_at == names("canceled packed shipped")
}

fn with_detours(new_rows: [Str]) -> Upgrade {
  redesign(packing + unpacking, new_rows, [owed("paid", "screen")], ["paid"])
}

test "a step that was assumed for a dropped event goes with it" {
  upgrade = with_detours(screening)
  undone = migration_of(upgrade, run(upgrade, "pay pack unpack"))
  expect undone.instance.state == "paid" and undone.instance.history == ["pay"]
  expect undone.dropped.map(event => event.position) == [1, 2]
  expect undone.assumed.is_empty() and undone.catch_up.is_empty()

  redone = migration_of(upgrade, run(upgrade, "pay pack unpack pack"))
  expect redone.dropped == undone.dropped and redone.instance.history == names("pay screen pack")
  expect redone.catch_up == [caught_up("fraud_check", "pack", 3)]
}

test "a detour isn't dropped if assuming a step makes it legal" {
  upgrade = with_detours(screening + unpacking)
  migration = migration_of(upgrade, run(upgrade, "pay pack unpack pack"))
  expect migration.dropped.is_empty()
  expect migration.instance.history == names("pay screen pack unpack screen pack")
  expect migration.catch_up
    == [caught_up("fraud_check", "pack", 1), caught_up("fraud_check", "pack", 3)]
}

test "a state that's only passed through starts no timer" {
  old_rows = (basics + packing).map(line => row(line)) + [row("packed chase packed", 48h)]
  new_rows = (basics + screening).map(line => row(line))
    + [row("packed chase packed", 24h), row("cleared lapse paid", 1h)]

  changes = Changes { assumed_steps: [owed("paid", "screen")] }
  upgrade =
    Upgrade(Definition("v1", "placed", old_rows), Definition("v2", "placed", new_rows), changes)
  started_at = now - 5h
  order = Instance { ..run(upgrade, "pay pack"), timers: [Timer { event: "chase", started_at }] }
  migration = migration_of(upgrade, order)
  deadline = Deadline { event: "chase", started_at, due_at: started_at + 24h, continues: "chase" }
  expect migration.instance.timers == order.timers
  expect migration.timer_changes == [:schedule(deadline)]
}
