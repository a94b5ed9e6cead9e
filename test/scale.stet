// Runs large inputs through a built program, and prints how long each took.
import inflight { AssumedStep, Changes, Definition, Instance, Transition, Upgrade, plan }

fn row(from: Str, event: Str, to: Str, actions: [Text] = []) -> Transition {
  Transition { from, event, to, actions }
}

// A line of steps. In its second half, the new version performs each action one step later.
fn pipeline(size: Int) -> Upgrade {
  old_rows = List.filled_by(size, n => row("s{n}", "e{n}", "s{n + 1}", ["a{n}"]))
  var new_rows = copy old_rows
  for n in reverse size / 2..size - 1 {
    moved = replace(edit new_rows[n].actions, [])
    new_rows[n + 1].actions.append(moved)
  }

  Upgrade(Definition("v1", "s0", old_rows), Definition("v2", "s0", new_rows))
}

fn at_step(step: Int) -> Instance {
  history = List.filled_by(step, n => "e{n}")
  performed = List.filled_by(step, n => "a{n}")
  Instance { version: "v1", state: "s{step}", history, performed, timers: [] }
}

fn many_instances() -> Bool {
  upgrade = pipeline(20)
  instances = List.filled_by(20, step => at_step(step))
  var migrated = 0
  for n in 0..100_000 {
    if plan(upgrade, instances[n % 20], Moment.epoch()) is :migrated(_) { migrated += 1 }
  }

  migrated == 55_000
}

fn large_table() -> Bool {
  plan(pipeline(5000), at_step(2501), Moment.epoch()) is :deferred(deferral)
    and deferral.retry_at == ["s5000"]
}

// The first event is illegal, and none of the safe points ahead leads back before it.
fn many_safe_points() -> Bool {
  changes = Changes { safe_points: List.filled_by(5000, n => "s{n}") }
  upgrade = Upgrade(pipeline(5000).source, Definition("v2", "s0", []), changes)
  plan(upgrade, at_step(1), Moment.epoch()) is :deferred(deferral) and deferral.retry_at.is_empty()
}

// Each detour passes a safe point that doesn't end it.
fn long_history() -> Bool {
  pay = row("open", "pay", "open", ["charge"])
  old_rows = [pay, row("open", "hold", "held"), row("held", "release", "open")]
  changes = Changes { safe_points: ["open", "held"] }
  upgrade = Upgrade(Definition("v1", "open", old_rows), Definition("v2", "open", [pay]), changes)
  var instance = Instance { version: "v1", state: "open", history: [], performed: [], timers: [] }
  for _ in 0..333_334 {
    instance.history.extend(["pay", "hold", "release"])
    instance.performed.push("charge")
  }

  plan(upgrade, instance, Moment.epoch()) is :migrated(migration)
    and migration.instance.history.size == 333_334
}

// Each deposit's fee was early, and the look-ahead uses them up one at a time.
fn long_deferral() -> Bool {
  note = row("open", "note", "open")
  old_rows = [row("open", "deposit", "open", ["fee"]), row("open", "withdraw", "open"), note]
  new_rows = [row("open", "deposit", "open"), row("open", "withdraw", "open", ["fee"])]
  changes = Changes { safe_points: ["open"] }
  upgrade = Upgrade(Definition("v1", "open", old_rows), Definition("v2", "open", new_rows), changes)
  history: List<Text> = List.filled(1_000_000, "deposit")
  performed: List<Text> = List.filled(1_000_000, "fee")
  instance = Instance { version: "v1", state: "open", history, performed, timers: [] }
  plan(upgrade, instance, Moment.epoch()) is :deferred(deferral) and deferral.retry_at == ["open"]
}

// There are 2^100 routes, and each performs a different set of actions early.
fn many_routes() -> Bool {
  var old_rows = List<Transition>()
  for n in 0..100 {
    old_rows.push(row("s{n}", "e{n}", "s{n + 1}", ["a{n}"]))
    old_rows.push(row("s{n}", "f{n}", "s{n + 1}", ["b{n}"]))
  }

  var new_rows = old_rows.map(each => Transition { ..each, actions: [] })
  new_rows.push(row("s100", "finish", "done", old_rows.flat_map(each => each.actions)))
  old_rows.push(row("s100", "finish", "done"))
  upgrade = Upgrade(Definition("v1", "s0", old_rows), Definition("v2", "s0", new_rows))
  plan(upgrade, at_step(1), Moment.epoch()) is :deferred(deferral) and deferral.retry_at == ["done"]
}

// Each event needs a waived step, and the next upgrade carries all of those over.
fn many_waivers() -> Bool {
  rows = [row("open", "screen", "cleared", ["check"]), row("cleared", "pay", "open")]
  changes = Changes {
    assumed_steps: [AssumedStep { state: "open", event: "screen", kind: :waived }],
  }

  source = Definition("v1", "open", [row("open", "pay", "open")])
  first = Upgrade(source, Definition("v2", "open", rows), changes)
  second = Upgrade(first.target, Definition("v3", "open", rows))
  history: List<Text> = List.filled(1_000_000, "pay")
  instance = Instance { version: "v1", state: "open", history, performed: [], timers: [] }
  plan(first, instance, Moment.epoch()) is :migrated(once)
    and plan(second, once.instance, Moment.epoch()) is :migrated(twice)
    and twice.instance.waived.size == 1_000_000
    and twice.catch_up.is_empty()
}

// The first event needs all but one step of a circle, and the second goes all the way round it.
fn many_steps() -> Bool {
  circle = List.filled_by(5000, n => row("s{n}", "step", "s{(n + 1) % 5000}", ["check"]))
  assumed_steps = circle.map(each => AssumedStep { state: each.from, event: "step", kind: :owed })
  target = Definition("v2", "s0", circle + [row("s4999", "e0", "s0")])
  upgrade = Upgrade(pipeline(2).source, target, Changes { assumed_steps })
  plan(upgrade, at_step(1), Moment.epoch()) is :migrated(migration)
    and migration.catch_up.size == 4999
    and plan(upgrade, at_step(2), Moment.epoch()) is :deferred(deferral)
    and deferral.reason == :illegal_in("s0")
}

// The first event called for 5,000 actions, and a million deposits came after it. All are undone,
// and the next upgrade finds them all settled.
fn many_undos() -> Bool {
  holds = List.filled_by(5000, n => "hold{n}")
  old_rows = [row("open", "book", "booked", holds), row("booked", "extend", "booked", ["deposit"])]
  new_rows = old_rows.map(each => Transition { ..each, actions: [] })
  changes = Changes { undos: Map.of(holds + ["deposit"], name => (copy name, "undo_{name}")) }
  upgrade = Upgrade(Definition("v1", "open", old_rows), Definition("v2", "open", new_rows), changes)
  again = Upgrade(upgrade.target, Definition("v3", "open", new_rows))
  var history: List<Text> = ["book"], performed = copy holds
  history.grow_by(1_000_000, "extend")
  performed.grow_by(1_000_000, "deposit")
  instance = Instance { version: "v1", state: "booked", history, performed, timers: [] }
  plan(upgrade, instance, Moment.epoch()) is :migrated(migration)
    and migration.catch_up.size == 1_005_000
    and migration.mismatches.is_empty()
    and plan(again, migration.instance, Moment.epoch()) is :migrated(second)
    and second.instance.settled.size == 1_005_000
    and second.mismatches.is_empty()
}

fn timed<E>(title: Str, is_right: fn() -> Bool fails E) fails E {
  start = Clock.monotonic()
  if not is_right() { panic("the outcome is wrong") }
  Console.print("{title}: {Clock.monotonic() - start}")
}

fn main() {
  timed("100,000 instances", () => many_instances())
  timed("5,000 transitions", () => large_table())
  timed("5,000 safe points", () => many_safe_points())
  timed("a million events", () => long_history())
  timed("a million early actions", () => long_deferral())
  timed("2^100 routes", () => many_routes())
  timed("a million waivers", () => many_waivers())
  timed("5,000 assumed steps", () => many_steps())
  timed("a million undos", () => many_undos())
}
