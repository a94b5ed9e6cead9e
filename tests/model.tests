// A slow, plain version of the rules, which works on the raw tables and calls none of the package.
import inflight { CatchUp, Instance, Migration, Mismatch, PastEvent, Timer, Transition, migrate }
import ./helpers { deferral_of, now }
import ./worlds { World }

// Each row that a table takes, with the event that caused it.
data Run {
  taken: List<(PastEvent, Transition)> = [],
  state: Text = "a",
  illegal: PastEvent? = none,
}

fn run_table(rows: [Transition], events: [PastEvent], names: Map<Text, Text>) -> Run {
  var run = Run {}
  for event in events {
    name = names.get(event.name) else event.name
    row = rows.first_where(each => each.from == run.state and each.event == name)
      else return Run { ..run, illegal: event }

    run.taken.push((event, row))
    run.state = row.to
  }

  run
}

fn Run.count(self, action: Str) -> Int {
  @taken.sum(((_, row)) => row.actions.count(each => each == action))
}

fn old_run(world: World, events: [PastEvent]) -> Run { run_table(world.old_rows, events, Map()) }

fn new_run(world: World, events: [PastEvent]) -> Run {
  heeded = events.filter(event => not world.changes.ignored_events.has(event.name))
  run_table(world.new_rows, heeded, world.changes.renamed_events)
}

fn past(instance: Instance) -> List<PastEvent> {
  List.filled_by(instance.history.size, at => PastEvent {
    position: at,
    name: instance.history[at],
  })
}

// Cuts out the first detour to close around the illegal event, and starts again.
fn without_detours(world: World, events: [PastEvent]) -> List<PastEvent> {
  illegal = new_run(world, events).illegal else return events
  at = events.find(illegal) else panic("it's one of them")
  for end in at + 1..=events.size {
    state = old_run(world, events[..end]).state
    if not world.changes.safe_points.has(state) { continue }
    for start in reverse 0..at + 1 {
      if old_run(world, events[..start]).state == state {
        return without_detours(world, events[..start] + events[end..])
      }
    }
  }

  events
}

fn count_as(world: World, old_names: [Text], action: Str) -> Int {
  old_names.count(name => (world.changes.renamed_actions.get(name) else name) == action)
}

fn old_count(world: World, events: [PastEvent], action: Str) -> Int {
  count_as(world, old_run(world, events).taken.flat_map(((_, row)) => row.actions), action)
}

fn lies_ahead(rows: [Transition], state: Str, action: Str, moves: Int = 4) -> Bool {
  moves > 0 and rows.any(row => {
    row.from == state and (row.actions.has(action) or lies_ahead(rows, row.to, action, moves - 1))
  })
}

// How often an action was performed on detours that earlier upgrades dropped.
fn spent_earlier(world: World, instance: Instance, action: Str) -> Int {
  worlds.actions.filter(name => count_as(world, [name], action) > 0).sum(name => {
    min(
      instance.spent_on_detours.count(each => each == name),
      instance.performed.count(each => each == name),
    )
  })
}

// How often an action was performed, other than on dropped detours.
fn standing(world: World, instance: Instance, action: Str) -> Int {
  performed = count_as(world, instance.performed, action)
  on_kept = old_count(world, without_detours(world, past(instance)), action)
  on_detours = old_count(world, past(instance), action) - on_kept
  max(performed - on_detours - spent_earlier(world, instance, action), min(performed, on_kept))
}

fn is_early(world: World, instance: Instance, action: Str) -> Bool {
  run = new_run(world, without_detours(world, past(instance)))
  standing(world, instance, action) > run.count(action)
    and lies_ahead(world.new_rows, run.state, action)
}

fn can_migrate(world: World, instance: Instance) -> Bool {
  new_run(world, without_detours(world, past(instance))).illegal is none
    and not worlds.actions.any(action => is_early(world, instance, action))
}

fn check_actions(world: World, instance: Instance, run: Run, migration: Migration) {
  missed = run.taken
    .flat_map(((cause, row)) => row.actions.map(action => CatchUp { action, cause }))
    .filter(each => count_as(world, instance.performed, each.action) == 0)

  expect migration.catch_up == missed
  expect migration.mismatches.size == Set.of(migration.mismatches.map(each => each.action)).size
  for action in worlds.actions {
    performed = count_as(world, instance.performed, action)
    required = run.count(action)
    counted = standing(world, instance, action)
    is_reported = migration.mismatches.has(Mismatch { action, performed: counted, required })
    recorded = migration.instance.performed.count(each => each == action)
    expect is_reported == (performed > 0 and counted != required)
    expect migration.instance.spent_on_detours.count(each => each == action) == performed - counted
    expect recorded == if performed > 0 { performed } else { required }
  }
}

fn deadlines(rows: [Transition], instance: Instance) -> Map<Text, Moment> {
  Map.of(instance.timers, timer => {
    row = rows.first_where(each => each.from == instance.state and each.event == timer.event)
    (copy timer.event, timer.started_at + (row?.after else panic("it has no such timer")))
  })
}

fn check_timers(world: World, instance: Instance, migration: Migration) {
  moved = migration.instance
  timed = world.new_rows.filter(row => row.from == moved.state and row.after is not none)
  expect moved.timers == timed.map(row => {
    starts = instance.timers
      .filter(each => (world.changes.renamed_events.get(each.event) else each.event) == row.event)
      .map(each => each.started_at)

    Timer { event: row.event, started_at: starts.min() else now }
  })

  // A scheduler that obeys the changes ends up with just the new deadlines.
  var scheduler = deadlines(world.old_rows, instance)
  for change in migration.timer_changes {
    match change {
      :cancel(event) => expect scheduler.swap_remove(event) is not none
      :schedule(deadline) => scheduler[deadline.event] = deadline.due_at
    }
  }

  expect scheduler == deadlines(world.new_rows, moved)

  // A timer that keeps its name, its start and its deadline is left alone.
  before = deadlines(world.old_rows, instance)
  for timer in instance.timers {
    if moved.timers.has(timer)
        and scheduler.get(timer.event) == before.get(timer.event)
        and world.changes.renamed_events.is_empty() {
      expect not migration.timer_changes.any(change => match change {
        :cancel(event) => event == timer.event
        :schedule(deadline) => deadline.event == timer.event
      })
    }
  }
}

// Returns the kind of outcome.
fn check_outcome(generated: (World, Instance)) -> Str {
  (world, instance) = generated
  kept = without_detours(world, past(instance))
  run = new_run(world, kept)
  var edited = copy instance
  match migrate(world.upgrade(), edit edited, now) {
    :migrated(migration) => {
      expect can_migrate(world, instance)
      expect edited.state == run.state and edited.history == run.taken.map(((_, row)) => row.event)
      expect migration.dropped == past(instance).filter(event => not kept.has(event))
      check_actions(world, instance, run, migration)
      check_timers(world, instance, migration)
      if migration.dropped.is_empty() { "whole" } else { "detour" }
    }
    :deferred(deferral) => {
      expect edited == instance
      if deferral.reason is :would_repeat(action) {
        expect run.illegal is none and is_early(world, instance, action)
        causes =
          old_run(world, kept).taken.filter(((_, row)) => count_as(world, row.actions, action) > 0)
        expect deferral.blocking_event == causes.last()?.0
        return "early"
      }

      expect run.illegal is not none and deferral.blocking_event == run.illegal
      expect deferral.reason == :illegal_in(run.state)
      "illegal"
    }
    else => panic("the instance is a valid one of the old version")
  }
}

test "an outcome agrees with the model" (seed: u32) { _ = check_outcome(worlds.generate(seed)) }

test "a second upgrade's outcome agrees with the model" (seed: u32) {
  _ = check_outcome(worlds.generate_second(seed))
}

test "hundreds of each kind of outcome agree with the model" {
  var kinds = Map<Text, Int>()
  for seed in 0..5000 { kinds.increment(check_outcome(worlds.generate(u32(seed)))) }
  expect kinds.size == 4 and kinds.all((_, count) => count >= 200)
}

test "so do dozens of each kind in a second upgrade, with spent actions and without" {
  set_time_limit(120s)
  var kinds = Map<(Text, Bool), Int>()
  for seed in 0..2000 {
    (world, instance) = worlds.generate_second(u32(seed))
    kinds.increment((check_outcome((world, instance)), instance.spent_on_detours.is_empty()))
  }

  expect kinds.size == 8 and kinds.all((_, count) => count >= 24)
}

// Tries every run of up to this many events.
fn retry_states(world: World, instance: Instance, moves: Int) -> Set<Text> {
  var states = Set<Text>()
  if can_migrate(world, instance) { states.add(instance.state) }
  if moves == 0 { return states }
  for row in world.old_rows.filter(each => each.from == instance.state) {
    history = instance.history + [row.event]
    performed = instance.performed + row.actions
    next = Instance { ..instance, state: row.to, history, performed }
    states.add_all(retry_states(world, next, moves - 1))
  }

  states
}

// Returns whether it's deferred.
fn check_retry_states(generated: (World, Instance)) -> Bool {
  (world, instance) = generated
  if can_migrate(world, instance) { return false }
  deferral = deferral_of(world.upgrade(), instance)
  expect Set.of(deferral.retry_at).has_all(retry_states(world, instance, 4))
  true
}

test "the retry states that are up to four events away are all found" {
  set_time_limit(120s)
  for seed in 0..2000 { _ = check_retry_states(worlds.generate(u32(seed))) }
}

test "so are those of an upgrade that only moves actions about" {
  set_time_limit(120s)
  seeds = List.filled_by(1000, seed => u32(seed))
  expect seeds.count(seed => check_retry_states(worlds.generate_reshuffled(seed))) >= 300
}

test "so are those of an instance whose actions have all failed" {
  set_time_limit(120s)
  seeds = List.filled_by(4000, seed => u32(seed))
  expect seeds.count(seed => {
    (world, instance) = worlds.generate(seed)
    check_retry_states((world, Instance { ..instance, performed: [] }))
  }) >= 500
}
