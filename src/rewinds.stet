// Rewinds a route that comes back to a safe point of the instance's own history. The detour that it
// ends is dropped, along with the steps of the history that were part of it.

part of search

// Each costs a replay of the whole history, and a long one may offer as many as it has events.
const max_rewinds_per_safe_point = 16

// An exit that a route took, after an earlier leg or at its start.
data Leg { previous: Size?, exit: Size }

// Returns whether it's worth rewinding a route with this past to a safe point, and if so notes it.
fn Search.admit_rewind(edit self, safe_point: Size, past: Frozen<Past>) -> Bool {
  edit tried = @rewinds.get_or_insert(safe_point, [])
  if tried.any(each => each.rewinds_as_well_as(past.value)) { return false }
  if tried.size >= max_rewinds_per_safe_point {
    @give_up_any_focus()
    return false
  }

  tried.push(past)
  true
}

// Extends a route by an event that ends a detour. How it then stands depends on the whole history,
// so that's replayed.
fn Search.rewind(edit self, replay: Replay, survey: Survey, route: Route, link: Link, past: Past) {
  proved require @is_sound(replay, survey), survey.may_rewind
  proved require @has_route(replay, survey, route.place, route.last_leg)
  proved require @atlas.has_link(replay.upgrade, route.place, link)
  claim @is_sound(replay, survey) and @extends(old self) and has_progressed(old self, self)
  claim never panics except [count_overflowed]

  upgrade = replay.upgrade
  events = @events_of(replay, route.last_leg) + [upgrade.chart.exits[link.exit].row.event]
  proof if route.last_leg is some(at) { path_is_legal(replay, @legs, at) }
  future = run_on(upgrade.source, replay.instance, events)
  replayed = Replay(upgrade, future) catch _ { panic("a route follows the old definition") }
  (place, load) = end_of(replayed, copy past.made_up)
  rewound = Route { place: @atlas.number_of(place), load, last_leg: route.last_leg }
  @offer(replay, survey, rewound, link.exit)
}

// Returns an instance as it would be after some more events, apart from its timers.
fn run_on(source: Definition, instance: Instance, events: [Text]) -> Instance {
  proved require instance.has_run_under(source)
  proved require source.state_after(instance.history + events) is not none
  claim result.has_run_under(source) and result.history == instance.history + events
  claim never panics

  var future = copy instance
  for at, event in events {
    invariant future.has_run_under(source) and future.history == instance.history + events[..at]

    proof starts_legally(source, instance.history + events, instance.history.size + at + 1)
    taken = source.legal_transition(future.state, event)
    future.state = taken.to
    future.history.push(event)
    future.performed.extend(taken.actions)
  }

  future
}

fn Search.events_of(self, replay: Replay, last_leg: Size?) -> List<Text> {
  proved require are_legal(replay, @legs), if last_leg is some(at) { at < @legs.size }
  claim result == path(replay, @legs, number_of(last_leg))
  claim never panics

  var events = List<Text>(), next = last_leg
  while next is some(at) {
    decreases number_of(next) + 1
    invariant path(replay, @legs, number_of(last_leg))
      == path(replay, @legs, number_of(next)) + events.reversed()

    events.push(replay.upgrade.chart.exits[@legs[at].exit].row.event)
    next = @legs[at].previous
  }

  events.reverse()
  events
}
