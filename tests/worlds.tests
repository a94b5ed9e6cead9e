// Makes small random upgrades, each with an instance. The new table is a damaged copy of the old
// one, since two unrelated tables would block nearly every history at its first event.
import inflight {
  AssumedStep, Changes, Definition, Instance, StepKind, Timer, Transition, Upgrade, migrate,
}
import random
import ./helpers { advance, now, renames, run }

const states: List<Text> = ["a", "b", "c", "d"]
const events: List<Text> = ["x", "y", "z"]
pub const actions: List<Text> = ["p", "q", "r"]

pub data World {
  old_version: Int = 1,
  old_rows: List<Transition>,
  new_rows: List<Transition>,
  changes: Changes,
}

pub fn World.upgrade(self) -> Upgrade {
  source = Definition("v{@old_version}", "a", @old_rows)
  Upgrade(source, Definition("v{@old_version + 1}", "a", @new_rows), @changes)
}

pub fn generate(seed: u32) -> (World, Instance) {
  var rng = random.new(seed)
  world = random_world(edit rng)
  (world, run_on(edit rng, world, run(world.upgrade(), "")))
}

// Returns a second upgrade, with an instance that the first one migrated and that has run on since.
// For every other seed, it has spent actions on a detour, which few would by chance.
pub fn generate_second(seed: u32) -> (World, Instance) {
  var rng = random.new(seed)
  loop {
    first = random_world(edit rng)
    upgrade = first.upgrade()
    var instance = run_on(edit rng, first, run(upgrade, ""))
    if migrate(upgrade, edit instance, now) is not :migrated(_) { continue }
    if seed % 2 == 0 and instance.spent_on_detours.is_empty() { continue }

    second = next_world(edit rng, first)
    return (second, run_on(edit rng, second, instance))
  }
}

// Returns an upgrade with assumed steps. For every other seed, its instance has waivers at random.
pub fn generate_assuming(seed: u32) -> (World, Instance) {
  var rng = random.new(seed)
  var world = random_world(edit rng)
  assume_steps(edit rng, edit world)
  var instance = run_on(edit rng, world, run(world.upgrade(), ""))
  if seed % 2 == 0 {
    size = instance.history.size
    instance.waived = List.filled_by(size / 2, _ => rng.below(size))
  }

  (world, instance)
}

// Returns a second upgrade, with an instance that the first one waived a step for. For every other
// seed, the second has assumed steps too.
pub fn generate_after_waiving(seed: u32) -> (World, Instance) {
  var rng = random.new(seed)
  loop {
    var first = random_world(edit rng)
    assume_steps(edit rng, edit first)
    upgrade = first.upgrade()
    var instance = run_on(edit rng, first, run(upgrade, ""))
    _ = migrate(upgrade, edit instance, now)
    if instance.waived.is_empty() { continue }

    var second = next_world(edit rng, first)
    if seed % 2 == 0 { assume_steps(edit rng, edit second) }
    return (second, run_on(edit rng, second, instance))
  }
}

// Also takes some rows out of the new table, so that more events need a step, and leads most steps
// on to the next state, so that more need several.
fn assume_steps(edit rng: random.Rng, edit world: World) {
  unreached = unreached_rows()
  world.new_rows.retain(row => unreached.has(row) or rng.below(3) > 0)
  for at, state in states {
    if rng.below(5) == 0 { continue }
    event = pick(edit rng, events)
    var step = random_row(edit rng, state, event)
    if rng.below(4) > 0 { step.to = states[(at + 1) % states.size] }
    world.new_rows.retain(row => row.from != state or row.event != event)
    world.new_rows.push(step)
    world.changes.assumed_steps.push(AssumedStep { state, event, kind: StepKind.all[rng.below(2)] })
  }
}

// Returns an upgrade with undos, which is by turns a plain one, one with assumed steps and waivers,
// and a second one.
pub fn generate_undoing(seed: u32) -> (World, Instance) {
  (world, instance) = match seed % 4 {
    0 | 2 => generate_assuming(seed)
    1 => generate(seed)
    else => generate_second(seed / 4)
  }

  // The seed has been used already, and the undos shouldn't depend on the world's choices.
  var rng = random.new(~seed)
  (with_undos(edit rng, world), instance)
}

// Also takes most undone actions out of the new table, since they'd usually lie ahead and defer the
// instance. An undoing action is one of the tables' own, or else `undo`.
fn with_undos(edit rng: random.Rng, take world: World, undo: Text = "undo") -> World {
  unreached = unreached_rows()
  for old_name in actions {
    if rng.below(3) == 0 { continue }
    action: Text = world.changes.renamed_actions.get(old_name) else old_name
    world.changes.undos[action] = pick(edit rng, actions + [undo])
    if rng.below(4) == 0 { continue }
    for edit row in world.new_rows {
      if not unreached.has(row) { row.actions.retain(name => name != action) }
    }
  }

  world
}

// Returns upgrades in turn, each with the instance as it goes into it. One that defers it is given
// up for another. Unless `is_tampered`, the record has just what was called for and issued.
pub fn generate_lifetime(seed: u32, is_tampered: Bool) -> List<(World, Instance)> {
  var rng = random.new(seed)
  var previous = random_world(edit rng), lifetime = List<(World, Instance)>()
  previous.new_rows = previous.old_rows
  previous.old_version = 0
  var instance = run(next_world(edit rng, previous).upgrade(), "")
  for _ in 0..12 {
    var world = next_world(edit rng, previous)
    if rng.below(2) == 0 { assume_steps(edit rng, edit world) }
    if rng.below(2) == 0 {
      world = with_undos(edit rng, world, "undo{world.old_version}")
    }

    for edit row in world.new_rows {
      if rng.below(4) == 0 and not unreached_rows().has(row) {
        row.actions = [pick(edit rng, actions)]
      }
    }

    var next = take_events(edit rng, world, instance)
    if is_tampered and not next.performed.is_empty() and rng.below(3) == 0 {
      _ = next.performed.remove(rng.below(next.performed.size))
    }

    lifetime.push((world, next))
    if migrate(world.upgrade(), edit next, now) is :migrated(_) {
      (previous, instance) = (world, next)
    }
  }

  lifetime
}

// Returns an instance that has taken up to this many events. Both tables allow them, so that it's
// what they performed that holds it up.
pub fn generate_long(seed: u32, size: Int) -> (World, Instance) {
  var rng = random.new(seed)
  world = random_world(edit rng)
  upgrade = world.upgrade()
  var instance = run(upgrade, ""), new_state: Text = "a"
  for _ in 0..size {
    event = pick(edit rng, events)
    if upgrade.source.transition(instance.state, event) is none { continue }
    if not world.changes.ignored_events.has(event) {
      renamed = world.changes.renamed_events.get(event) else event
      new_state = upgrade.target.transition(new_state, renamed)?.to else continue
    }

    advance(upgrade.source, edit instance, event)
  }

  (world, instance)
}

// Returns an upgrade whose rows only move forward, and perform other actions than they did. Routes
// then meet with different actions early or owed, and no loop lets them make up the difference.
pub fn generate_reshuffled(seed: u32) -> (World, Instance) {
  var rng = random.new(seed)
  var world = World { old_rows: unreached_rows(), new_rows: unreached_rows(), changes: Changes {} }
  line = states + ["e", "f"]
  for at in 1..line.size {
    for event in events {
      row = Transition { from: line[at - 1], event, to: line[at] }
      world.old_rows.push(Transition { ..row, actions: random_actions(edit rng) })
      world.new_rows.push(Transition { ..row, actions: random_actions(edit rng) })
    }
  }

  (world, run(world.upgrade(), pick(edit rng, events)))
}

// Returns an upgrade of a line of states, where going back is ignored so that the two tables drift
// apart. The instance has performed an action that the new table has somewhere ahead.
pub fn generate_drifting(seed: u32) -> (World, Instance) {
  var rng = random.new(seed)
  changes = Changes { ignored_events: ["z"] }
  var world = World { old_rows: unreached_rows(), new_rows: unreached_rows(), changes }
  line = states + ["e", "f"]
  for at, from in line {
    world.old_rows.push(Transition { from, event: "z", to: line[rng.below(at + 1)] })
    for event in ["x{at % 2}", "y{at}"] {
      if event == "y{at}" and rng.below(2) == 0 { continue }
      row = Transition { from, event, to: line.get(at + 1 + rng.below(2)) else "end" }
      world.old_rows.push(Transition { ..row, actions: actions.filter(_ => rng.below(12) == 0) })
      world.new_rows.push(Transition { ..row, actions: actions.filter(_ => rng.below(6) == 0) })
    }
  }

  (world, Instance { ..run(world.upgrade(), ""), performed: ["p"] })
}

// Returns an upgrade of a long form, which drifts further apart than the search first allows for.
// The instance has paid early, and one of the rows that jump about the form is where that's due.
pub fn generate_form(seed: u32) -> (World, Instance) {
  var rng = random.new(seed)
  pages: List<Text> = ["a"] + List.filled_by(16 + rng.below(12), at => "page{at}")
  var world = World { old_rows: [], new_rows: [], changes: Changes { ignored_events: ["back"] } }
  for at, from in pages {
    if at > 0 {
      world.old_rows.push(Transition { from, event: "back", to: pages[at - 1] })
    }

    row = Transition { from, event: "next", to: pages.get(at + 1) else break }
    world.old_rows.push(row)
    world.new_rows.push(row)
  }

  submit = Transition { from: pages[pages.size - 1], event: "submit", to: "done" }
  world.old_rows.push(submit)
  world.new_rows.push(Transition { ..submit, actions: ["p"] })
  for at in 0..2 + rng.below(3) {
    from = if at == 0 { 3 + rng.below(5) } else { rng.below(4) }
    to = if at == 3 { rng.below(pages.size) } else { from + 1 + rng.below(9) }
    row = Transition { from: pages[from], event: "jump{at}", to: pages[to] }
    world.old_rows.push(row)
    world.new_rows.push(Transition { ..row, actions: if at == 0 { ["p"] } else { [] } })
  }

  (world, Instance { ..run(world.upgrade(), "next ".repeat(rng.below(3))), performed: ["p"] })
}

// Returns an upgrade with a loop that uses up dozens of one early action, and performs another
// that's owed. The ways out take or add dozens at once, so one may be open for just a few of the
// laps.
pub fn generate_looping(seed: u32) -> (World, Instance) {
  var rng = random.new(seed)
  var world = World { old_rows: [], new_rows: [], changes: Changes {} }
  early = 40 + rng.below(40)
  world.add_repeating("a open b", [early, 0, 0], [0, early, 0])
  world.add_repeating("b lap b", [0, 1 + rng.below(2), 0], [1 + rng.below(2), 0, 0])
  world.add_repeating("b quit c", [0, 0, 1], [early, 0, 0])
  for at in 0..2 + rng.below(4) {
    rows = ["b x{at} c", "b x{at} c", "b x{at} d", "c x{at} d", "d x{at} b"]
    old_counts = [0, rng.below(15), rng.below(4) / 3]
    new_counts = [rng.below(25), 0, 0]
    world.add_repeating(rows[rng.below(rows.size)], old_counts, new_counts)
  }

  for state in ["c", "d"] {
    world.add_repeating("{state} end gone", [0, 0, 0], [1, 1, 1])
  }

  (world, run(world.upgrade(), "open"))
}

// Adds "from event to" to both tables, with each action so many times over in each.
fn World.add_repeating(edit self, text: Str, old_counts: [Int], new_counts: [Int]) {
  @old_rows.push(helpers.row("{text} {repeated(old_counts)}"))
  @new_rows.push(helpers.row("{text} {repeated(new_counts)}"))
}

fn repeated(counts: [Int]) -> Text {
  List.filled_by(actions.size, at => "{actions[at]} ".repeat(counts[at])).join("")
}

fn random_actions(edit rng: random.Rng) -> List<Text> { actions.filter(_ => rng.below(3) == 0) }

fn pick(edit rng: random.Rng, choices: [Text]) -> Text { choices[rng.below(choices.size)] }

fn random_row(edit rng: random.Rng, from: Str, event: Str) -> Transition {
  var row = Transition { from, event, to: pick(edit rng, states) }
  while rng.below(3) == 0 { row.actions.push(pick(edit rng, actions)) }
  if rng.below(2) == 0 { row.after = 1h * rng.below(3) }
  row
}

fn random_changes(edit rng: random.Rng) -> Changes {
  var changes = Changes {}
  changes.renamed_events = renames(pick(edit rng, ["", "x=y y=x", "x=y"]))
  changes.renamed_actions = renames(pick(edit rng, ["", "p=q q=p", "p=q"]))
  if rng.below(3) == 0 { changes.ignored_events = ["z"] }
  for state in states {
    if rng.below(3) == 0 { changes.safe_points.push(state) }
  }

  changes
}

// No instance takes these rows. They give both tables each name that the changes may mention.
fn unreached_rows() -> List<Transition> {
  states.map(to => Transition { from: "unreached", event: to, to, actions })
    + events.map(event => Transition { from: "unreached", event, to: "a" })
    + [Transition { from: "a", event: "quit", to: "gone" }]
}

fn random_world(edit rng: random.Rng) -> World {
  changes = random_changes(edit rng)
  var world = World { old_rows: unreached_rows(), new_rows: unreached_rows(), changes }
  for from in states {
    for event in events {
      if rng.below(3) > 0 {
        add_row(edit rng, edit world, random_row(edit rng, from, event))
      }
    }
  }

  world
}

fn next_world(edit rng: random.Rng, previous: World) -> World {
  unreached = unreached_rows()
  var world = World {
    old_version: previous.old_version + 1,
    old_rows: unreached,
    new_rows: unreached,
    changes: random_changes(edit rng),
  }

  for row in previous.new_rows[unreached.size..] { add_row(edit rng, edit world, row) }
  world
}

// Adds a row to the old table, and usually a revision of it to the new one.
fn add_row(edit rng: random.Rng, edit world: World, row: Transition) {
  Transition { from, event, .. } = row
  world.old_rows.push(row)

  var revised = random_row(edit rng, from, world.changes.renamed_events.get(event) else event)
  if rng.below(8) > 0 { revised.to = row.to }
  if rng.below(3) > 0 { revised.after = row.after }
  if rng.below(3) > 0 {
    revised.actions = row.actions.map(name => world.changes.renamed_actions.get(name) else name)
  }

  is_taken = world.new_rows.any(other => other.from == from and other.event == revised.event)
  if rng.below(8) > 0 and not is_taken { world.new_rows.push(revised) }
}

// Takes some events under the old definition. If there are any, the timers start again.
fn take_events(edit rng: random.Rng, world: World, take instance: Instance) -> Instance {
  upgrade = world.upgrade()
  for _ in 0..rng.below(16) {
    event = pick(edit rng, events)
    if upgrade.source.transition(instance.state, event) is not none {
      advance(upgrade.source, edit instance, event)
      instance.timers = []
    }
  }

  instance
}

fn run_on(edit rng: random.Rng, world: World, start: Instance) -> Instance {
  var instance = take_events(edit rng, world, start)

  // An action may have failed, or have been performed by hand.
  if rng.below(6) == 0 { _ = instance.performed.pop() }
  if rng.below(9) == 0 { instance.performed.push(pick(edit rng, actions)) }

  for row in world.old_rows {
    if instance.timers.any(timer => timer.event == row.event) { continue }
    if row.from == instance.state and row.after is not none and rng.below(6) > 0 {
      instance.timers.push(Timer { event: row.event, started_at: now + 1h * (rng.below(5) - 3) })
    }
  }

  instance
}
