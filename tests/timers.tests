import inflight { Changes, Deadline, Definition, Instance, Timer, TimerChange, Upgrade, plan }
import ./helpers { deferral_of, machine, migration_of, now, renames, row, run }

// A machine that waits in its initial state for these events, each with its delay.
fn waiting(version: Str, delays: [(Str, Duration)]) -> Definition {
  Definition(version, "open", delays.map(((event, delay)) => row("open {event} closed", delay)))
}

fn timer(event: Str, age: Duration) -> Timer { Timer { event, started_at: now - age } }

fn holding(upgrade: Upgrade, timers: [Timer]) -> Instance {
  Instance { ..run(upgrade, ""), timers }
}

fn scheduled(event: Str, age: Duration, left: Duration, continues: Str? = none) -> TimerChange {
  :schedule(Deadline { event, started_at: now - age, due_at: now + left, continues })
}

test "a timer with the same name and delay is left running" {
  upgrade = Upgrade(waiting("v1", [("expire", 48h)]), waiting("v2", [("expire", 48h)]))
  migration = migration_of(upgrade, holding(upgrade, [timer("expire", 30h)]))
  expect migration.instance.timers == [timer("expire", 30h)]
  expect migration.timer_changes.is_empty()
}

test "a new delay counts from the original start, even if that's overdue" {
  (delay, left) = each((72h, 42h), (24h, -6h))
  upgrade = Upgrade(waiting("v1", [("expire", 48h)]), waiting("v2", [("expire", delay)]))
  migration = migration_of(upgrade, holding(upgrade, [timer("expire", 30h)]))
  expect migration.instance.timers == [timer("expire", 30h)]
  expect migration.timer_changes == [scheduled("expire", 30h, left, "expire")]
}

test "a delay that outlasts the calendar is due at its end, and doesn't wrap into the past" {
  endless = Duration.from_ms(Int.max_value())
  upgrade = Upgrade(waiting("v1", [("expire", 48h)]), waiting("v2", [("expire", endless)]))
  migration = migration_of(upgrade, holding(upgrade, [timer("expire", 30h)]))
  expect migration.timer_changes is [:schedule(deadline)]
    and deadline.due_at > now + 24h * 365 * 10_000
}

test "a removed timer is canceled, and an added one starts now" {
  upgrade = Upgrade(waiting("v1", [("expire", 48h)]), waiting("v2", [("remind", 1h)]))
  migration = migration_of(upgrade, holding(upgrade, [timer("expire", 30h)]))
  expect migration.instance.timers == [timer("remind", 0s)]
  expect migration.timer_changes == [:cancel("expire"), scheduled("remind", 0s, 1h)]
}

test "timers that swap names keep their own starts, and are canceled first" {
  delays = [("a", 5h), ("b", 5h)]
  changes = Changes { renamed_events: renames("a=b b=a") }
  upgrade = Upgrade(waiting("v1", delays), waiting("v2", delays), changes)
  migration = migration_of(upgrade, holding(upgrade, [timer("a", 1h), timer("b", 2h)]))
  expect migration.timer_changes
    == [:cancel("a"), :cancel("b"), scheduled("a", 2h, 3h, "b"), scheduled("b", 1h, 4h, "a")]
}

test "when two timers merge, the older one survives" {
  source = waiting("v1", [("a", 5h), ("b", 5h)])
  upgrade = Upgrade(source, waiting("v2", [("a", 5h)]), Changes { renamed_events: renames("b=a") })
  migration = migration_of(upgrade, holding(upgrade, [timer("a", 1h), timer("b", 2h)]))
  expect migration.instance.timers == [timer("a", 2h)]
  expect migration.timer_changes == [:cancel("a"), :cancel("b"), scheduled("a", 2h, 3h, "b")]

  tied = migration_of(upgrade, holding(upgrade, [timer("a", 1h), timer("b", 1h)]))
  expect tied.instance.timers == [timer("a", 1h)] and tied.timer_changes == [:cancel("b")]
}

test "a deferred instance keeps its timers" {
  source = Definition("v1", "cart", [row("cart place open"), row("open expire closed", 5h)])
  upgrade = Upgrade(source, machine("v2", ["cart buy closed"]))
  placed = Instance { ..run(upgrade, "place"), timers: [timer("expire", 1h)] }
  expect deferral_of(upgrade, placed).reason == :illegal_in("cart")
}

test "a timer that the old state doesn't have, or that's listed twice, is invalid" {
  upgrade = Upgrade(waiting("v1", [("a", 5h)]), waiting("v2", [("a", 5h), ("b", 5h)]))
  stray = holding(upgrade, [timer("b", 1h)])
  doubled = holding(upgrade, [timer("a", 1h), timer("a", 2h)])
  expect plan(upgrade, stray, now) == :invalid(:unknown_timer("b"))
  expect plan(upgrade, doubled, now) == :invalid(:duplicate_timer("a"))
}
