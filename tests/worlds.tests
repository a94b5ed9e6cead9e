// Makes small random upgrades, each with an instance. The new table is a damaged copy of the old
// one, since two unrelated tables would block nearly every history at its first event.
import inflight { Changes, Definition, Instance, Timer, Transition, Upgrade }
import random
import ./helpers { advance, now, renames, run }

const states: List<Text> = ["a", "b", "c", "d"]
const events: List<Text> = ["x", "y", "z"]
pub const actions: List<Text> = ["p", "q", "r"]

pub data World { old_rows: List<Transition>, new_rows: List<Transition>, changes: Changes }

pub fn World.upgrade(self) -> Upgrade {
  Upgrade(Definition("v1", "a", @old_rows), Definition("v2", "a", @new_rows), @changes)
}

pub fn generate(seed: u32) -> (World, Instance) {
  var rng = random.new(seed)
  world = random_world(edit rng)
  (world, random_instance(edit rng, world))
}

fn pick(edit rng: random.Rng, choices: [Text]) -> Text { choices[rng.below(choices.size)] }

fn random_row(edit rng: random.Rng, from: Str, event: Str) -> Transition {
  var row = Transition { from, event, to: pick(edit rng, states) }
  while rng.below(3) == 0 { row.actions.push(pick(edit rng, actions)) }
  if rng.below(2) == 0 { row.after = 1h * rng.below(3) }
  row
}

fn random_world(edit rng: random.Rng) -> World {
  var changes = Changes {}
  changes.renamed_events = renames(pick(edit rng, ["", "x=y y=x", "x=y"]))
  changes.renamed_actions = renames(pick(edit rng, ["", "p=q q=p", "p=q"]))
  if rng.below(3) == 0 { changes.ignored_events = ["z"] }
  for state in states {
    if rng.below(3) == 0 { changes.safe_points.push(state) }
  }

  // No instance reaches these rows. They give both tables each name that the changes may mention.
  unreached = states.map(to => Transition { from: "unreached", event: to, to, actions })
    + events.map(event => Transition { from: "unreached", event, to: "a" })
    + [Transition { from: "a", event: "quit", to: "gone" }]

  var world = World { old_rows: unreached, new_rows: unreached, changes }
  for from in states {
    for event in events {
      if rng.below(3) > 0 { add_row(edit rng, edit world, from, event) }
    }
  }

  world
}

fn add_row(edit rng: random.Rng, edit world: World, from: Str, event: Str) {
  row = random_row(edit rng, from, event)
  world.old_rows.push(row)

  var revised = random_row(edit rng, from, world.changes.renamed_events.get(event) else event)
  if rng.below(8) > 0 { revised.to = row.to }
  if rng.below(3) > 0 { revised.after = row.after }
  if rng.below(3) > 0 {
    revised.actions = row.actions.map(name => world.changes.renamed_actions.get(name) else name)
  }

  is_taken = world.new_rows.any(other => other.from == from and other.event == revised.event)
  if rng.below(8) > 0 and not is_taken { world.new_rows.push(revised) }
}

fn random_instance(edit rng: random.Rng, world: World) -> Instance {
  upgrade = world.upgrade()
  var instance = run(upgrade, "")
  for _ in 0..rng.below(16) {
    event = pick(edit rng, events)
    if upgrade.source.transition(instance.state, event) is not none {
      advance(upgrade.source, edit instance, event)
    }
  }

  // An action may have failed, or have been performed by hand.
  if rng.below(6) == 0 { _ = instance.performed.pop() }
  if rng.below(9) == 0 { instance.performed.push(pick(edit rng, actions)) }

  for row in world.old_rows {
    if row.from == instance.state and row.after is not none and rng.below(6) > 0 {
      instance.timers.push(Timer { event: row.event, started_at: now + 1h * (rng.below(5) - 3) })
    }
  }

  instance
}
