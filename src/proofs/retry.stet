// Shows that every route follows the old definition, so that the search can't panic.

part of retry

// Whether a route is the instance as it stands, or takes a legal event from one of the first
// `count`.
spec fn follows_on(replay: Replay, routes: [Route], count: Int, route: Route) -> Bool {
  (previous, event) = route.last_move else return route.place.old_state == replay.instance.state
  previous < count
    and routes.get(previous) is some(before)
    and replay.upgrade.source.transition(before.place.old_state, event) is some(row)
    and row.to == route.place.old_state
}

spec fn are_legal(replay: Replay, routes: [Route]) -> Bool {
  every at, route in routes { follows_on(replay, routes, at, route) }
}

// The events of the route at an index.
spec fn path(routes: [Route], index: Int) -> [Text] {
  decreases index

  route = routes.get(index) else return []
  (previous, event) = route.last_move else return []
  if previous < index { path(routes, previous) + [event] } else { [] }
}

proof fn path_is_legal(replay: Replay, routes: [Route], index: Int) {
  require are_legal(replay, routes), 0 <= index < routes.size
  claim replay.upgrade.source.state_after(replay.instance.history + path(routes, index))
    == routes[index].place.old_state
  decreases index

  if routes[index].last_move is some((previous, _)) { path_is_legal(replay, routes, previous) }
}
