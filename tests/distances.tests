// Works out how far away each retry state is, by trying every run of events. It calls none of the
// package, and is for upgrades whose only changes are ignored events.
import inflight { Instance, Transition }
import ./worlds { World }

// `extra` is how much more often than required each of the worlds' actions has been performed.
data Standing { old_state: Text, new_state: Text, extra: List<Int> }

fn counts(names: [Text]) -> List<Int> {
  worlds.actions.map(action => Int(names.count(name => name == action)))
}

// Returns none if the new table refuses the event.
fn Standing.after(self, world: World, row: Transition, performed: [Text]) -> Standing? {
  var next = Standing { ..self, old_state: row.to }
  for at, count in counts(performed) { next.extra[at] += count }
  if world.changes.ignored_events.has(row.event) { return next }

  taken =
    try world.new_rows.first_where(each => each.from == @new_state and each.event == row.event)
  next.new_state = taken.to
  for at, count in counts(taken.actions) { next.extra[at] -= count }
  next
}

fn states_before(rows: [Transition], action: Str) -> Set<Text> {
  var states = Set<Text>()
  while rows.first_where(row => {
    not states.has(row.from) and (row.actions.has(action) or states.has(row.to))
  }) is some(row) {
    states.add(row.from)
  }

  states
}

fn start(world: World, instance: Instance) -> Standing {
  var standing = Standing { old_state: "a", new_state: "a", extra: counts(instance.performed) }
  for event in instance.history {
    row = world.old_rows.first_where(
      each => each.from == standing.old_state and each.event == event
    )
    standing = standing.after(world, row else panic("it's valid"), []) else panic("it's legal")
  }

  standing
}

// Returns, for each of these states, the fewest events after which the instance can migrate there.
pub fn of(world: World, instance: Instance, states: [Text]) -> List<Int> {
  is_ahead_of = worlds.actions.map(action => states_before(world.new_rows, action))
  var frontier: List<Standing> = [start(world, instance)]
  var seen = Set.of(frontier), nearest = Map<Text, Int>()
  for distance in 0..1000 {
    for standing in replace(edit frontier, []) {
      var is_early = false
      for at, count in standing.extra {
        if count > 0 and is_ahead_of[at].has(standing.new_state) { is_early = true }
      }

      if not is_early { _ = nearest.get_or_insert(standing.old_state, distance) }
      for row in world.old_rows {
        if row.from != standing.old_state { continue }
        next = standing.after(world, row, row.actions) else continue
        if seen.add(next) { frontier.push(next) }
      }
    }

    if states.all(state => nearest.has(state)) { return states.map(state => nearest[state]) }
  }

  panic("a retry state isn't real")
}
