// Shows that the search can't panic, since each route follows the old definition, and that it ends,
// since each route that it keeps reaches a new place, is a new rival or lowers a count.

part of search

pub spec fn Survey.is_of(self, replay: Replay) -> Bool {
  @leads_back.size == replay.upgrade.chart.states.size and is_start_of(replay, @start)
}

spec fn is_start_of(replay: Replay, place: Place) -> Bool {
  place.is_real(replay.upgrade)
    and replay.upgrade.chart.states.key_at(place.old_state) == replay.instance.state
}

spec fn Search.is_sound(self, replay: Replay, survey: Survey) -> Bool {
  survey.is_of(replay)
    and @atlas.fits(replay.upgrade)
    and @best.size <= @atlas.size()
    and are_legal(replay, @legs)
    and every route in @frontier { @has_route(replay, survey, route.place, route.last_leg) }
}

// Whether that's one of its places, and any legs that it keeps lead there.
spec fn Search.has_route(
  self,
  replay: Replay,
  survey: Survey,
  place: Size,
  last_leg: Size?,
) -> Bool {
  place < @atlas.size()
    and @atlas.place(place).is_real(replay.upgrade)
    and if survey.may_rewind {
      ends_in(
        replay,
        @legs,
        last_leg,
        replay.upgrade.chart.states.key_at(@atlas.place(place).old_state),
      )
    }
}

// Whether a route ends in its place once it has taken the exit, if there is one.
spec fn Search.can_keep(self, replay: Replay, survey: Survey, route: Route, exit: Size?) -> Bool {
  position = exit else return @has_route(replay, survey, route.place, route.last_leg)
  route.place < @atlas.size()
    and replay.upgrade.chart.exits.get(position) is some(taken)
    and taken.to == @atlas.place(route.place).old_state
    and if survey.may_rewind { ends_in(replay, @legs, route.last_leg, taken.row.from) }
}

spec fn ends_in(replay: Replay, legs: [Leg], last_leg: Size?, state: Str) -> Bool {
  at = last_leg else return state == replay.instance.state
  legs.get(at) is some(leg) and replay.upgrade.chart.exits.get(leg.exit)?.row.to == state
}

// Whether each is an exit of the state where an earlier one ends, or where the instance stands.
spec fn are_legal(replay: Replay, legs: [Leg]) -> Bool {
  every at, leg in legs {
    replay.upgrade.chart.exits.get(leg.exit) is some(exit)
      and number_of(leg.previous) < at
      and ends_in(replay, legs, leg.previous, exit.row.from)
  }
}

spec fn number_of(leg: Size?) -> Int {
  if leg is some(at) { Int(at) } else { -1 }
}

// The events that end with a leg.
spec fn path(replay: Replay, legs: [Leg], at: Int) -> [Text] {
  decreases at

  leg = legs.get(at) else return []
  exit = replay.upgrade.chart.exits.get(leg.exit) else return []
  previous = leg.previous else return [exit.row.event]
  if previous < at { path(replay, legs, previous) + [exit.row.event] } else { [] }
}

proof fn path_is_legal(replay: Replay, legs: [Leg], at: Int) {
  require are_legal(replay, legs), 0 <= at < legs.size
  claim replay.upgrade.source.state_after(replay.instance.history + path(replay, legs, at))
    == replay.upgrade.chart.exits[legs[at].exit].row.to
  decreases at

  if legs[at].previous is some(previous) { path_is_legal(replay, legs, previous) }
}

// Whether it still has the places and the legs that it had.
spec fn Search.extends(self, earlier: Search) -> Bool {
  @atlas.extends(earlier.atlas)
    and earlier.legs.size <= @legs.size
    and every at, leg in earlier.legs { @legs[at] == leg }
}

spec fn reached(best: [Best?]) -> Int { best.count(each => each is not none) }

// How much lower its counts could go, and how many more rivals it could take.
spec fn room_at(best: Best?) -> Int {
  claim result >= 0

  known = best else return 0
  known.least.room() + max(max_rivals - known.rivals.size, 0)
}

spec fn room(best: [Best?]) -> Int {
  claim result >= 0

  best.sum(each => room_at(each))
}

spec fn is_nearer_the_end(before: [Best?], after: [Best?]) -> Bool {
  reached(after) > reached(before)
    or (reached(after) == reached(before) and room(after) < room(before))
}

spec fn is_no_further_from_the_end(before: [Best?], after: [Best?]) -> Bool {
  reached(after) > reached(before)
    or (reached(after) == reached(before) and room(after) <= room(before))
}

// Whether it has only kept routes that brought it nearer the end.
spec fn has_progressed(before: Search, after: Search) -> Bool {
  is_no_further_from_the_end(before.best, after.best)
    and (after.frontier.size == before.frontier.size or is_nearer_the_end(before.best, after.best))
}
