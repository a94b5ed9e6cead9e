// Looks ahead through the old definition for the states where a deferred instance could migrate.
//
// That depends on the route as well as the state, and there may be endlessly many routes. So the
// search follows the first few different routes to each pair of an old and a new state, and later
// ones only if they arrive with less performed early. All that it finds is real, but it can miss a
// state.

part proofs/retry

import bitset { BitSet }
import ./actions
import ./assumptions { Passage }
import ./definition { Definition, starts_legally }
import ./instance { Instance }
import ./replay { Replay, ends_in_real_states }
import ./settlements
import ./upgrade { Upgrade }

// Finding every state is NP-hard, since each choice of events can leave other actions early.
const max_rivals = 16

// Each costs a replay of the whole history, and a long one may offer as many as it has events.
const max_rewinds_per_safe_point = 16

// The new state is none while the history is illegal.
data Place { old_state: Text, new_state: Text? }

data Route {
  place: Place,
  // Just of the actions that are early, or could become so.
  surplus: Map<Text, Int>,
  // How many steps of the instance's history it keeps. It's rewound to fewer by ending a detour
  // that began there.
  kept: Size,
  // The safe points that it has been to since those steps, while it was legal.
  passed: BitSet,
  // How often it has performed each action that the instance lacked. Those aren't let off when it's
  // rewound, since they're taken for the ones that were missing.
  made_up: Map<Text, Int>,
  // The route that this one extends, and the event that it adds. The first route has neither.
  last_move: (Size, Text)?,
}

type Best {
  // The least that any route to a place had performed early, of each action and in total.
  by_action: Map<Text, Int>,
  total: Int,
  // The first routes there that no earlier one was as good as.
  rivals: List<Size>,
}
  claim @total >= 0 and are_counts(@by_action) and @rivals.size <= max_rivals

data Search {
  routes: List<Route> = [],
  best: Map<Place, Best> = Map(),
  // The first step of the history that leaves each safe point.
  first_visits: Map<Text, Size>,
  // The actions that the old definition called for more often than the record has them.
  lacking: Set<Text>,
  // For each safe point, the routes that have been rewound to it, as they were before that.
  rewinds: Map<Text, List<Route>> = Map(),
  // Each old state where the instance could migrate, with the route that shows it.
  found: Map<Text, Size> = Map(),
}

// Returns them nearest first.
pub fn states(replay: Replay) -> List<Text> {
  Replay { upgrade, instance, .. } = replay
  settled = settlements.lasting(instance)
  if settled.size == instance.settled.size { return Search(replay).found.keys() }

  // A route only adds up actions, so it wouldn't notice a settlement's ceasing to stand.
  cautious = Instance { ..instance, settled }
  Search(Replay(upgrade, cautious) catch _ { panic("it has the same history") }).found.keys()
}

fn Search.new(replay: Replay) -> Search {
  claim never panics except [count_overflowed]
  claim terminates

  var search = Search { first_visits: first_visits(replay), lacking: actions.lacking(replay) }
  search.offer(replay, route_ending_as(replay, none))
  var next = 0
  while next < search.routes.size {
    decreases (unreached(replay, search.best), room(search.best), search.routes.size - next)
    invariant next >= 0 and are_legal(replay, search.routes) and has_its_rivals(search)

    spec before = search
    spec old_state = search.routes[next].place.old_state
    for event in replay.upgrade.source.events_in(search.routes[next].place.old_state) {
      invariant are_legal(replay, search.routes) and has_its_rivals(search)
      invariant next < search.routes.size and search.routes[next].place.old_state == old_state
      invariant has_progressed(replay, before, search)

      search.follow(replay, next, event)
    }

    next += 1
  }

  search
}

fn first_visits(replay: Replay) -> Map<Text, Size> {
  var visits = Map<Text, Size>()
  for at, step in replay.steps {
    state = replay.old_states[step.position]
    if replay.upgrade.is_safe_point(state) and not visits.has(state) { visits[state] = at }
  }

  visits
}

fn route_ending_as(replay: Replay, take last_move: (Size, Text)?) -> Route {
  claim result.place.old_state == replay.instance.state and result.last_move == old last_move
  claim is_real(replay.upgrade, result.place)

  proof ends_in_real_states(replay)
  var route = Route {
    place: Place { old_state: replay.instance.state, new_state: none },
    surplus: Map(),
    kept: replay.steps.size,
    passed: BitSet(),
    made_up: Map(),
    last_move,
  }

  if not replay.is_blocked {
    route.arrive(replay.upgrade, replay.state, actions.surplus(replay))
  }

  route
}

// Says where a route whose history is legal stands under the new definition.
fn Route.arrive(edit self, upgrade: Upgrade, new_state: Str, surplus: Map<Text, Int>) {
  @place.new_state = new_state
  @surplus = surplus.filter((action, count) => {
    (count > 0 or (count < 0 and upgrade.inherits(action)))
      and upgrade.target_outlook.may_perform(new_state, action)
  })

  if upgrade.safe_point_number(@place.old_state) is some(number) { @passed.add(number) }
}

// Whether it can go on to migrate wherever another route to the same place can.
fn Route.is_as_good_as(self, other: Route) -> Bool {
  @rewinds_as_well_as(other)
    and other.passed.has_all(@passed)
    and is_at_most(@surplus, other.surplus)
}

fn Route.rewinds_as_well_as(self, other: Route) -> Bool {
  @kept == other.kept and is_at_most(@made_up, other.made_up)
}

// An action that isn't listed has a count of zero.
fn is_at_most(counts: Map<Text, Int>, limits: Map<Text, Int>) -> Bool {
  counts.all((action, count) => count <= (limits.get(action) else 0))
    and limits.all((action, limit) => limit >= (counts.get(action) else 0))
}

// Offers the route that adds an event of the old definition to the one at `index`.
fn Search.follow(edit self, replay: Replay, index: Size, event: Str) {
  proved require are_legal(replay, @routes), has_its_rivals(self), index < @routes.size
  proved require replay.upgrade.source.transition(@routes[index].place.old_state, event) is not none
  claim are_legal(replay, @routes) and has_its_rivals(self)
  claim has_progressed(replay, old self, self)
  claim @routes.size >= old @routes.size and @routes[index].place == (old @routes)[index].place
  claim never panics except [count_overflowed]

  route = @extended(replay, index, event)
  Place { old_state, new_state } = route.place
  if new_state is not none { return @offer(replay, route) }

  // A detour that began on this route leads back to one that has been followed already.
  if replay.upgrade.safe_point_number(old_state) is some(number) and route.passed.has(number) {
    return
  }

  ends_detour = @first_visits.get(old_state) is some(step) and step < route.kept
  if not ends_detour { return @offer(replay, route) }

  edit tried = @rewinds.get_or_insert(old_state, [])
  if tried.size >= max_rewinds_per_safe_point { return }
  if tried.any(each => each.rewinds_as_well_as(route)) { return }
  tried.push(route)
  @offer(replay, Route { ..@rewound(replay, index, event), made_up: route.made_up })
}

// Keeps a route if it's worth following.
fn Search.offer(edit self, replay: Replay, take route: Route) {
  proved require are_legal(replay, @routes), follows_on(replay, @routes, @routes.size, route)
  proved require has_its_rivals(self)
  claim are_legal(replay, @routes) and has_its_rivals(self)
  claim has_progressed(replay, old self, self)
  claim identical(@routes, old @routes) or identical(@routes, old @routes + [old route])

  early = route.surplus.filter((_, count) => count > 0)
  proof place_is_listed(replay, route.place)
  if edit @best.get(route.place) is some(best) {
    is_rival = best.rivals.size < max_rivals
      and not best.rivals.any(rival => @routes[rival].is_as_good_as(route))

    if is_rival { best.rivals.push(@routes.size) }
    if not best.improve(early) and not is_rival { return }
  } else {
    @best[route.place] = Best { by_action: early, total: total_of(early), rivals: [@routes.size] }
  }

  Place { old_state, new_state } = route.place
  if new_state is not none and early.is_empty() and not @found.has(old_state) {
    @found[old_state] = @routes.size
  }

  @routes.push(route)
}

// Returns whether anything was lowered. Nothing goes below zero, which is why the search ends.
fn Best.improve(edit self, early: Map<Text, Int>) -> Bool {
  proved require are_counts(early)
  claim @room() <= (old self).room() - if result { 1 } else { 0 }

  total = total_of(early)
  var is_better = total < @total
  @total = min(@total, total)
  for action, edit least in @by_action {
    count = early.get(action) else 0
    if count < least {
      least = count
      is_better = true
    }
  }

  is_better
}

fn total_of(counts: Map<Text, Int>) -> Int {
  claim if are_counts(counts) { result >= 0 }

  var total = 0
  for _, count in counts { total = total.checked_add(count) else count_overflowed() }
  total
}

// A route would have to perform 2^63 actions, which nothing in the types rules out.
pub fn count_overflowed() -> never { panic("a route has too many actions to count") }

// Returns the longer route, which is left blocked even if it ends a detour.
fn Search.extended(self, replay: Replay, index: Size, event: Str) -> Route {
  proved require are_legal(replay, @routes), index < @routes.size
  proved require replay.upgrade.source.transition(@routes[index].place.old_state, event) is not none
  claim follows_on(replay, @routes, @routes.size, result)
  claim never panics except [count_overflowed]

  upgrade = replay.upgrade
  Route { place, surplus, kept, passed, made_up, .. } = @routes[index]
  row = upgrade.source.legal_transition(place.old_state, event)
  var route = Route {
    place: Place { old_state: row.to, new_state: none },
    surplus: Map(),
    kept,
    passed,
    made_up,
    last_move: (index, event),
  }

  performed = upgrade.action_names(row.actions)
  for action in performed {
    if @lacking.has(action) { route.made_up.increment(action) }
  }

  state = place.new_state else return route
  var passage: Passage? = none
  if not upgrade.ignores(event) {
    passage = assumptions.passage(upgrade, state, upgrade.event_name(event)) else return route
  }

  var balance = copy surplus
  for action in performed { balance.increment(action) }
  if passage is some(taken) {
    // In deciding what's early, a waived step counts like any other.
    for step in taken.assumed { deduct(edit balance, step.row.actions) }
    deduct(edit balance, taken.row.actions)
  }

  route.arrive(upgrade, passage?.row.to else state, balance)
  route
}

fn deduct(edit balance: Map<Text, Int>, required: [Text]) {
  for action in required {
    edit count = balance.get_or_insert(action, 0)
    count = count.checked_sub(1) else count_overflowed()
  }
}

// Returns the longer route once it has ended a detour. That depends on the whole history, so that's
// replayed.
fn Search.rewound(self, replay: Replay, index: Size, event: Str) -> Route {
  proved require are_legal(replay, @routes), index < @routes.size
  proved require replay.upgrade.source.transition(@routes[index].place.old_state, event) is not none
  claim follows_on(replay, @routes, @routes.size, result)
  claim never panics

  proof path_is_legal(replay, @routes, index)
  future = run_on(replay.upgrade.source, replay.instance, @events_of(index) + [event])
  replayed = Replay(replay.upgrade, future) catch _ { panic("a route follows the old definition") }
  route_ending_as(replayed, (index, event))
}

// Returns an instance as it would be after some more events, apart from its timers.
fn run_on(source: Definition, instance: Instance, events: [Text]) -> Instance {
  proved require instance.has_run_under(source)
  proved require source.state_after(instance.history + events) is not none
  claim result.has_run_under(source) and result.history == instance.history + events
  claim never panics

  var future = copy instance
  for at, event in events {
    invariant future.has_run_under(source) and future.history == instance.history + events[..at]

    proof starts_legally(source, instance.history + events, instance.history.size + at + 1)
    taken = source.legal_transition(future.state, event)
    future.state = taken.to
    future.history.push(event)
    future.performed.extend(taken.actions)
  }

  future
}

fn Search.events_of(self, index: Size) -> List<Text> {
  proved require index < @routes.size
  proved require every at, route in @routes {
    if route.last_move is some((previous, _)) { previous < at }
  }

  claim result == path(@routes, index)
  claim never panics

  var events = List<Text>(), at = index
  while @routes[at].last_move is some((previous, event)) {
    decreases at
    invariant at < @routes.size and path(@routes, index) == path(@routes, at) + events.reversed()

    events.push(event)
    at = previous
  }

  events.reverse()
  events
}
