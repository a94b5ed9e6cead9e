// A slow, plain version of the rules, which works on the raw tables and calls none of the package.
import inflight {
  AssumedEvent, CatchUp, Changes, Instance, Migration, Mismatch, PastEvent, Settlement, StepKind,
  Timer, Transition, migrate,
}
import ./helpers { deferral_of, now }
import ./worlds { World }

// A row that a table takes, with the event that caused it. Only an assumed one has a kind.
data Taken { cause: PastEvent, row: Transition, kind: StepKind? = none }

data Run { taken: List<Taken> = [], state: Text = "a", illegal: PastEvent? = none }

fn find_row(rows: [Transition], state: Str, event: Str) -> Transition? {
  rows.first_where(each => each.from == state and each.event == event)
}

// Returns none if the event is illegal.
fn take_event(rows: [Transition], changes: Changes, from: Str, cause: PastEvent) -> List<Taken>? {
  name = changes.renamed_events.get(cause.name) else cause.name
  var taken = List<Taken>(), state: Text = from

  // To take more steps than are listed, they'd have to go round in a circle.
  while taken.size <= changes.assumed_steps.size {
    if find_row(rows, state, name) is some(row) { return taken + [Taken { cause, row }] }
    step = try changes.assumed_steps.first_where(each => each.state == state)
    row = find_row(rows, state, step.event) else panic("each step is a row")
    taken.push(Taken { cause, row, kind: step.kind })
    state = row.to
  }

  none
}

fn run_table(rows: [Transition], events: [PastEvent], changes: Changes) -> Run {
  var run = Run {}
  for event in events {
    taken = take_event(rows, changes, run.state, event) else return Run { ..run, illegal: event }
    run.state = taken[taken.size - 1].row.to
    run.taken.append(taken)
  }

  run
}

fn Run.count(self, action: Str) -> Int {
  @taken.sum(each => each.row.actions.count(name => name == action))
}

fn Taken.is_waived(self, instance: Instance) -> Bool {
  match @kind {
    some(kind) => kind is :waived
    none => instance.waived.has(@cause.position)
  }
}

fn old_run(world: World, events: [PastEvent]) -> Run {
  run_table(world.old_rows, events, Changes {})
}

fn new_run(world: World, events: [PastEvent]) -> Run {
  heeded = events.filter(event => not world.changes.ignored_events.has(event.name))
  run_table(world.new_rows, heeded, world.changes)
}

fn past(instance: Instance) -> List<PastEvent> {
  List.filled_by(instance.history.size, at => PastEvent {
    position: at,
    name: instance.history[at],
  })
}

// Cuts out the first detour to close around the illegal event, and starts again.
fn without_detours(world: World, events: [PastEvent]) -> List<PastEvent> {
  illegal = new_run(world, events).illegal else return events
  at = events.find(illegal) else panic("it's one of them")
  for end in at + 1..=events.size {
    state = old_run(world, events[..end]).state
    if not world.changes.safe_points.has(state) { continue }
    for start in reverse 0..at + 1 {
      if old_run(world, events[..start]).state == state {
        return without_detours(world, events[..start] + events[end..])
      }
    }
  }

  events
}

fn count_as(world: World, old_names: [Text], action: Str) -> Int {
  old_names.count(name => (world.changes.renamed_actions.get(name) else name) == action)
}

fn old_count(world: World, events: [PastEvent], action: Str) -> Int {
  count_as(world, old_run(world, events).taken.flat_map(each => each.row.actions), action)
}

fn lies_ahead(rows: [Transition], state: Str, action: Str, moves: Int = 4) -> Bool {
  moves > 0 and rows.any(row => {
    row.from == state and (row.actions.has(action) or lies_ahead(rows, row.to, action, moves - 1))
  })
}

// Crosses off each stored undo along with its action, if both are still on record. Returns those
// settlements, and what's left.
fn cross_off(instance: Instance) -> (List<Settlement>, List<Text>) {
  var settled = List<Settlement>(), left = copy instance.performed
  for each in instance.settled {
    var rest = copy left
    _ = rest.remove(rest.find(each.action) else continue)
    _ = rest.remove(rest.find(each.undo) else continue)
    settled.push(each)
    left = rest
  }

  (settled, left)
}

fn unsettled(instance: Instance) -> List<Text> { cross_off(instance).1 }

// How often an action was performed on detours that earlier upgrades dropped.
fn spent_earlier(world: World, instance: Instance, action: Str) -> Int {
  worlds.actions.filter(name => count_as(world, [name], action) > 0).sum(name => {
    min(
      instance.spent_on_detours.count(each => each == name),
      unsettled(instance).count(each => each == name),
    )
  })
}

// The rows that the old table took on the events which are dropped.
fn dropped_run(world: World, instance: Instance) -> Run {
  kept = without_detours(world, past(instance))
  Run { taken: old_run(world, past(instance)).taken.filter(each => not kept.has(each.cause)) }
}

fn Run.count_as(self, world: World, action: Str) -> Int {
  @taken.sum(each => count_as(world, each.row.actions, action))
}

// How often an action was performed, other than on dropped detours or in settlements.
fn standing(world: World, instance: Instance, action: Str) -> Int {
  performed = count_as(world, unsettled(instance), action)
  on_kept = old_count(world, without_detours(world, past(instance)), action)
  on_detours = dropped_run(world, instance).without_waived(instance).count_as(world, action)
  max(performed - on_detours - spent_earlier(world, instance, action), min(performed, on_kept))
}

fn is_in_doubt(world: World, instance: Instance, action: Str) -> Bool {
  performed = count_as(world, unsettled(instance), action)
  on_detours = dropped_run(world, instance).count_as(world, action)
  perhaps_given_back = min(performed, on_detours + spent_earlier(world, instance, action))
  count_as(world, instance.in_doubt, action) > 0
    or perhaps_given_back + standing(world, instance, action) > performed
}

fn is_early(world: World, instance: Instance, action: Str) -> Bool {
  run = new_run(world, without_detours(world, past(instance)))
  standing(world, instance, action) > run.count(action)
    and lies_ahead(world.new_rows, run.state, action)
}

fn can_migrate(world: World, instance: Instance) -> Bool {
  new_run(world, without_detours(world, past(instance))).illegal is none
    and not worlds.actions.any(action => is_early(world, instance, action))
}

fn check_history(instance: Instance, run: Run, migration: Migration) {
  moved = migration.instance
  expect moved.state == run.state and moved.history == run.taken.map(each => each.row.event)
  positions = List.filled_by(run.taken.size, at => Int(at))
  expect moved.waived == positions.filter(at => run.taken[at].is_waived(instance))
  expect migration.assumed == run.taken.filter_map(each => {
    each.kind.map(kind => AssumedEvent { event: each.row.event, kind, cause: each.cause })
  })
}

fn Run.without_waived(self, instance: Instance) -> Run {
  Run { ..self, taken: @taken.filter(each => not each.is_waived(instance)) }
}

fn new_names(world: World, old_names: [Text]) -> List<Text> {
  old_names.map(name => world.changes.renamed_actions.get(name) else name)
}

fn last_cause(world: World, instance: Instance, action: Str) -> PastEvent? {
  taken = old_run(world, without_detours(world, past(instance))).taken
  taken.last_where(each => count_as(world, each.row.actions, action) > 0)?.cause
}

// Returns them before any is undone, in the order of the record.
fn all_mismatches(world: World, instance: Instance, run: Run) -> List<Mismatch> {
  var mismatches = List<Mismatch>()
  for action in Set.of(new_names(world, instance.performed)) {
    least = run.without_waived(instance).count(action)
    most = run.count(action)
    performed = standing(world, instance, action)
    if performed < least {
      mismatches.push(Mismatch { action, performed, required: least })
    }

    if performed > most {
      mismatches.push(Mismatch { action, performed, required: most })
    }
  }

  mismatches
}

// Returns the undos of a mismatch, or an empty list if it's to be reported.
fn undos_for(
  world: World,
  instance: Instance,
  run: Run,
  mismatch: Mismatch,
  issued: [CatchUp],
) -> List<CatchUp> {
  if is_in_doubt(world, instance, mismatch.action) { return [] }
  action = world.changes.undos.get(mismatch.action) else return []
  cause = last_cause(world, instance, mismatch.action) else return []
  extra = mismatch.performed - mismatch.required
  would_be_early = lies_ahead(world.new_rows, run.state, action)
    and issued.count(each => each.action == action) + extra > run.count(action)

  is_performed_or_owed = count_as(world, instance.performed, action) > 0
    or run.without_waived(instance).count(action) > 0

  if extra < 0 or would_be_early or is_performed_or_owed { return [] }
  List.filled(extra, CatchUp { action, cause })
}

fn check_actions(world: World, instance: Instance, run: Run, migration: Migration) {
  var issued = run.without_waived(instance).taken
    .flat_map(each => each.row.actions.map(action => CatchUp { action, cause: each.cause }))
    .filter(each => count_as(world, instance.performed, each.action) == 0)

  var settled = cross_off(instance).0.map(each => {
    halves = new_names(world, [each.action, each.undo])
    Settlement { action: halves[0], undo: halves[1] }
  })

  var reported = List<Mismatch>()
  for mismatch in all_mismatches(world, instance, run) {
    undos = undos_for(world, instance, run, mismatch, issued)
    settled.append(undos.map(each => Settlement { action: mismatch.action, undo: each.action }))
    if undos.is_empty() { reported.push(mismatch) } else { issued.append(undos) }
  }

  moved = migration.instance
  expect migration.catch_up == issued
    and migration.mismatches == reported
    and moved.settled == settled
  expect moved.performed == new_names(world, instance.performed) + issued.map(each => each.action)
  for action in worlds.actions {
    expect moved.in_doubt.has(action) == is_in_doubt(world, instance, action)
    expect moved.spent_on_detours.count(each => each == action)
      == count_as(world, unsettled(instance), action) - standing(world, instance, action)
  }
}

fn deadlines(rows: [Transition], instance: Instance) -> Map<Text, Moment> {
  Map.of(instance.timers, timer => {
    row = rows.first_where(each => each.from == instance.state and each.event == timer.event)
    (copy timer.event, timer.started_at + (row?.after else panic("it has no such timer")))
  })
}

fn check_timers(world: World, instance: Instance, migration: Migration) {
  moved = migration.instance
  timed = world.new_rows.filter(row => row.from == moved.state and row.after is not none)
  expect moved.timers == timed.map(row => {
    starts = instance.timers
      .filter(each => (world.changes.renamed_events.get(each.event) else each.event) == row.event)
      .map(each => each.started_at)

    Timer { event: row.event, started_at: starts.min() else now }
  })

  // A scheduler that obeys the changes ends up with just the new deadlines.
  var scheduler = deadlines(world.old_rows, instance)
  for change in migration.timer_changes {
    match change {
      :cancel(event) => expect scheduler.swap_remove(event) is not none
      :schedule(deadline) => scheduler[deadline.event] = deadline.due_at
    }
  }

  expect scheduler == deadlines(world.new_rows, moved)

  // A timer that keeps its name, its start and its deadline is left alone.
  before = deadlines(world.old_rows, instance)
  for timer in instance.timers {
    if moved.timers.has(timer)
        and scheduler.get(timer.event) == before.get(timer.event)
        and world.changes.renamed_events.is_empty() {
      expect not migration.timer_changes.any(change => match change {
        :cancel(event) => event == timer.event
        :schedule(deadline) => deadline.event == timer.event
      })
    }
  }
}

// Returns the kind of outcome.
fn check_outcome(generated: (World, Instance)) -> Str {
  (world, instance) = generated
  kept = without_detours(world, past(instance))
  run = new_run(world, kept)
  var edited = copy instance
  match migrate(world.upgrade(), edit edited, now) {
    :migrated(migration) => {
      expect can_migrate(world, instance)
      expect edited == migration.instance
      expect migration.dropped == past(instance).filter(event => not kept.has(event))
      check_history(instance, run, migration)
      check_actions(world, instance, run, migration)
      check_timers(world, instance, migration)
      if migration.dropped.is_empty() { "whole" } else { "detour" }
    }
    :deferred(deferral) => {
      expect edited == instance
      if deferral.reason is :would_repeat(action) {
        expect run.illegal is none and is_early(world, instance, action)
        expect deferral.blocking_event == last_cause(world, instance, action)
        return "early"
      }

      expect run.illegal is not none and deferral.blocking_event == run.illegal
      expect deferral.reason == :illegal_in(run.state)
      "illegal"
    }
    else => panic("the instance is a valid one of the old version")
  }
}

test "an outcome agrees with the model" (seed: u32) { _ = check_outcome(worlds.generate(seed)) }

test "a second upgrade's outcome agrees with the model" (seed: u32) {
  _ = check_outcome(worlds.generate_second(seed))
}

test "hundreds of each kind of outcome agree with the model" {
  var kinds = Map<Text, Int>()
  for seed in 0..5000 { kinds.increment(check_outcome(worlds.generate(u32(seed)))) }
  expect kinds.size == 4 and kinds.all((_, count) => count >= 200)
}

test "dozens of each kind of second outcome agree with the model, with spent actions and without" {
  set_time_limit(120s)
  var kinds = Map<(Text, Bool), Int>()
  for seed in 0..2000 {
    (world, instance) = worlds.generate_second(u32(seed))
    kinds.increment((check_outcome((world, instance)), instance.spent_on_detours.is_empty()))
  }

  expect kinds.size == 8 and kinds.all((_, count) => count >= 24)
}

test "an outcome with assumed steps or waivers agrees with the model" (seed: u32) {
  _ = check_outcome(worlds.generate_assuming(seed))
  _ = check_outcome(worlds.generate_after_waiving(seed))
}

test "dozens of each kind of outcome, and of each number of steps at once, agree with the model" {
  set_time_limit(120s)
  var kinds = Map<Text, Int>()
  for seed in 0..14_000 {
    (world, instance) = worlds.generate_assuming(u32(seed))
    kind = check_outcome((world, instance))
    kinds.increment(kind)
    if can_migrate(world, instance) {
      taken = new_run(world, without_detours(world, past(instance))).taken
      for passage in taken.chunks_by(each => each.cause.position) {
        kinds.increment("{kind}, with {min(passage.size - 1, 2)} steps")
      }
    }
  }

  expect kinds.size == 10 and kinds.all((_, count) => count >= 24)
}

test "dozens of each kind of outcome agree with the model in the upgrade after a step was waived" {
  set_time_limit(120s)
  var kinds = Map<Text, Int>()
  for seed in 0..1500 {
    kinds.increment(check_outcome(worlds.generate_after_waiving(u32(seed))))
  }

  expect kinds.size == 4 and kinds.all((_, count) => count >= 24)
}

test "an outcome with undos agrees with the model" (seed: u32) {
  _ = check_outcome(worlds.generate_undoing(seed))
}

test "dozens of each kind of outcome with undos agree with the model" {
  set_time_limit(120s)
  var kinds = Map<Text, Int>()
  for seed in 0..4000 {
    kinds.increment(check_outcome(worlds.generate_undoing(u32(seed))))
  }

  expect kinds.size == 4 and kinds.all((_, count) => count >= 24)
}

test "each upgrade of a long life agrees with the model, and dozens have a doubt or a settlement" {
  set_time_limit(120s)
  var in_doubt = 0, settled = 0, struck = 0
  for seed in 0..400 {
    for (world, instance) in worlds.generate_lifetime(u32(seed), seed % 2 == 0) {
      _ = check_outcome((world, instance))
      if not instance.in_doubt.is_empty() { in_doubt += 1 }
      if not instance.settled.is_empty() { settled += 1 }
      if cross_off(instance).0 != instance.settled { struck += 1 }
    }
  }

  expect in_doubt >= 24 and settled >= 24 and struck >= 24
}

// Tries every run of up to this many events.
fn retry_states(world: World, instance: Instance, moves: Int) -> Set<Text> {
  var states = Set<Text>()
  if can_migrate(world, instance) { states.add(instance.state) }
  if moves == 0 { return states }
  for row in world.old_rows.filter(each => each.from == instance.state) {
    history = instance.history + [row.event]
    performed = instance.performed + row.actions
    next = Instance { ..instance, state: row.to, history, performed }
    states.add_all(retry_states(world, next, moves - 1))
  }

  states
}

// Returns whether it's deferred.
fn check_retry_states(generated: (World, Instance)) -> Bool {
  (world, instance) = generated
  if can_migrate(world, instance) { return false }
  deferral = deferral_of(world.upgrade(), instance)
  expect Set.of(deferral.retry_at).has_all(retry_states(world, instance, 4))
  true
}

test "the retry states that are up to four events away are all found" {
  set_time_limit(120s)
  for seed in 0..2000 { _ = check_retry_states(worlds.generate(u32(seed))) }
}

test "the nearby retry states of an upgrade that only moves actions about are all found" {
  set_time_limit(120s)
  seeds = List.filled_by(1000, seed => u32(seed))
  expect seeds.count(seed => check_retry_states(worlds.generate_reshuffled(seed))) >= 300
}

test "the nearby retry states of an instance whose actions have all failed are all found" {
  set_time_limit(120s)
  seeds = List.filled_by(4000, seed => u32(seed))
  expect seeds.count(seed => {
    (world, instance) = worlds.generate(seed)
    check_retry_states((world, Instance { ..instance, performed: [] }))
  }) >= 500
}

test "the nearby retry states of an upgrade with assumed steps are all found" {
  set_time_limit(120s)
  seeds = List.filled_by(2000, seed => u32(seed))
  expect seeds.count(seed => check_retry_states(worlds.generate_assuming(seed))) >= 300
}

test "the nearby retry states of an instance that had a step waived are all found" {
  set_time_limit(120s)
  seeds = List.filled_by(600, seed => u32(seed))
  expect seeds.count(seed => check_retry_states(worlds.generate_after_waiving(seed))) >= 100
}

test "the nearby retry states of an instance that has actions settled or in doubt are all found" {
  set_time_limit(120s)
  var deferred = 0
  for seed in 0..150 {
    for (world, instance) in worlds.generate_lifetime(u32(seed), false) {
      if instance.settled.is_empty() and instance.in_doubt.is_empty() { continue }
      if check_retry_states((world, instance)) { deferred += 1 }
    }
  }

  expect deferred >= 24
}
