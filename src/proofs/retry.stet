// Shows that the search can't panic, since each route follows the old definition, and that it ends,
// since each route that it keeps reaches a new place, is a new rival or lowers a count.

part of retry

// Whether a route is the instance as it stands, or takes a legal event from one of the first
// `count`.
spec fn follows_on(replay: Replay, routes: [Route], count: Int, route: Route) -> Bool {
  if not is_real(replay.upgrade, route.place) { return false }
  (previous, event) = route.last_move else return route.place.old_state == replay.instance.state
  previous < count
    and routes.get(previous) is some(before)
    and replay.upgrade.source.transition(before.place.old_state, event) is some(row)
    and row.to == route.place.old_state
}

spec fn has_its_rivals(search: Search) -> Bool {
  every _, best in search.best {
    every rival in best.rivals { rival < search.routes.size }
  }
}

spec fn are_legal(replay: Replay, routes: [Route]) -> Bool {
  every at, route in routes { follows_on(replay, routes, at, route) }
}

// The events of the route at an index.
spec fn path(routes: [Route], index: Int) -> [Text] {
  decreases index

  route = routes.get(index) else return []
  (previous, event) = route.last_move else return []
  if previous < index { path(routes, previous) + [event] } else { [] }
}

proof fn path_is_legal(replay: Replay, routes: [Route], index: Int) {
  require are_legal(replay, routes), 0 <= index < routes.size
  claim replay.upgrade.source.state_after(replay.instance.history + path(routes, index))
    == routes[index].place.old_state
  decreases index

  if routes[index].last_move is some((previous, _)) { path_is_legal(replay, routes, previous) }
}

spec fn is_real(upgrade: Upgrade, place: Place) -> Bool {
  upgrade.source.arrivals().has(place.old_state)
    and if place.new_state is some(state) { upgrade.target.arrivals().has(state) }
}

spec fn places(upgrade: Upgrade) -> [Place] {
  upgrade.source.arrivals().flat_map(old_state => places_in(upgrade, old_state))
}

spec fn places_in(upgrade: Upgrade, old_state: Text) -> [Place] {
  [Place { old_state, new_state: none }]
    + upgrade.target.arrivals().map(new_state => Place { old_state, new_state })
}

proof fn place_is_listed(replay: Replay, place: Place) {
  require is_real(replay.upgrade, place)
  claim places(replay.upgrade).has(place)

  prove places_in(replay.upgrade, place.old_state).has(place)
}

spec fn unreached(replay: Replay, best: Map<Place, Best>) -> Int {
  places(replay.upgrade).count(place => not best.has(place))
}

spec fn are_counts(counts: Map<Text, Int>) -> Bool {
  every _, count in counts { count >= 0 }
}

// How much lower its counts could go, and how many more rivals it could take.
spec fn Best.room(self) -> Int {
  claim result >= 0

  @total + @by_action.entry_list().sum(entry => entry.value) + max_rivals - @rivals.size
}

spec fn room(best: Map<Place, Best>) -> Int {
  claim result >= 0

  best.entry_list().sum(entry => entry.value.room())
}

spec fn has_progressed(replay: Replay, before: Search, after: Search) -> Bool {
  if unreached(replay, after.best) != unreached(replay, before.best) {
    return unreached(replay, after.best) < unreached(replay, before.best)
  }

  if room(after.best) != room(before.best) { return room(after.best) < room(before.best) }
  after.routes.size == before.routes.size
}
