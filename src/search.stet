// Follows routes through the old definition, shortest first, and notes where an instance that took
// them could migrate.
//
// That depends on the route as well as the state, and there may be endlessly many routes. So the
// search follows the first few different routes to each pair of an old and a new state, and later
// ones only if they arrive with less performed early. All that it finds is real, but it can miss a
// state. retry.stet decides which searches run, and explains the words that are used here.

part survey, rewinds, laps, proofs/search

import bitset { BitSet }
import ./accounts
import ./atlas { Atlas, Link, Move, Place, all_places, is_finite }
import ./chart { Exit }
import ./counts { Counts }
import ./definition { Definition, starts_legally }
import ./instance { Instance }
import ./outlook { index_of }
import ./replay { Replay, ends_in_real_states }
import ./surplus { Count, Least, Surplus, count_overflowed }
import ./trail { Trail }
import ./upgrade { Upgrade }

// Finding every state is NP-hard, since each choice of events can leave other actions early.
const max_rivals = 16

// A search with a focus is only worth finishing while it's much smaller than one without.
const max_focused_rivals = 4

// What decides where a route could be rewound to, and how it would then stand.
pub data Past {
  // How many steps of the instance's history it keeps. It's rewound to fewer by ending a detour
  // that began there.
  kept: Size,
  // The safe points that it has been to since those steps, while it was legal.
  passed: BitSet = BitSet(),
  // How often it has performed each action that the instance lacked. Those aren't let off when it's
  // rewound, since they're taken for the ones that were missing.
  made_up: Map<Text, Int> = Map(),
}

// What tells apart the routes to one place. Most events leave it as it is, so routes share it.
pub data Load {
  // Just of the actions that are early, or could become so.
  surplus: Surplus,
  past: Frozen<Past>,
}

pub data Route {
  place: Size,
  load: Frozen<Load>,
  // The legs leave out any laps that were skipped.
  last_leg: Size?,
  // The position of the route that it extends, in the frontier that's being looked back to.
  ancestor: Size? = none,
}

// How the routes that were kept have arrived at one place.
data Best {
  least: Least,
  // It's none if no route has been kept here since the last snapshot or leap.
  latest: Frozen<Load>?,
  // The first ones that no earlier one was as good as.
  rivals: List<Frozen<Load>>,
}

// The first route on which an instance could migrate in some old state.
pub data Finding { distance: Int, last_leg: Size? }

// Ways to make a search smaller.
pub data Shortcuts {
  // If this is set, routes are compared by these actions alone.
  focus: BitSet? = none,
  // If this is set, each old state is paired with no more new states than this.
  width: Size? = none,
  laps: Laps = :skip_even,
}

// Which laps of a loop a search may skip.
pub type Laps =
  // It takes every one, as the tests' plain search does.
  | skip_none
  // Those that all go alike, which changes no answer.
  | skip_even
  // Also those that don't, if they end up as if they did.
  | skip_uneven

// Why a search with a focus gave up, since it might otherwise have missed a state.
pub type Setback =
  | too_many_routes
  // These actions are outside the focus, and kept a route from migrating.
  | overlooked(List<Size>)

pub type Search {
  shortcuts: Shortcuts,
  atlas: Atlas = Atlas(),
  // The routes that are still to be extended.
  frontier: List<Route> = [],
  // How many events each of those has taken.
  distance: Int = 0,
  // They're only kept if the survey says that a route may be rewound, since nothing else needs them
  // and they would take most of the memory.
  legs: List<Leg> = [],
  // These are in the order of the atlas's places.
  best: List<Best?> = [],
  has_new_rivals: Bool = false,
  // How the routes' counts have compared since the last snapshot or leap. A leap relies on every
  // such comparison's being noted here, as trail.stet explains.
  trail: Trail = Trail(),
  // How many places have been reached in each old state.
  widths: Map<Size, Size> = Map(),
  // For each safe point, the routes that have been rewound to it, as they were before that.
  rewinds: Map<Size, List<Frozen<Past>>> = Map(),
  // Each old state where the instance could migrate, in the order of their distances.
  pub readonly found: Map<Text, Finding> = Map(),
  pub readonly setback: Setback? = none,
  // How many states had been found when the limit on its width first left out a route, if it has.
  pub readonly found_in_full: Size? = none,
  pub readonly has_skipped_uneven_laps: Bool = false,
}

internal fn Search.new(replay: Replay, survey: Survey, take shortcuts: Shortcuts) -> Search {
  proved require survey.is_of(replay)
  claim never panics except [count_overflowed]
  claim terminates

  var search = Search { shortcuts }, lookback = Lookback {}
  start = search.atlas.number_of(survey.start)
  search.offer(replay, survey, Route { place: start, load: survey.load, last_leg: none }, none)
  proof is_finite(search.atlas, replay.upgrade)
  while not search.frontier.is_empty() and search.setback is none {
    decreases (
      all_places(replay.upgrade).size - reached(search.best),
      room(search.best),
      min(search.frontier.size, 1),
    )

    if search.shortcuts.laps is not :skip_none { search.look_back(replay, survey, edit lookback) }
    search.advance(replay, survey)
  }

  search
}

// Replaces the frontier by the routes that are one event longer.
fn Search.advance(edit self, replay: Replay, survey: Survey) {
  proved require @is_sound(replay, survey)
  claim @is_sound(replay, survey)
  claim is_no_further_from_the_end(old @best, @best)
  claim @frontier.is_empty() or is_nearer_the_end(old @best, @best)
  claim never panics except [count_overflowed]

  routes = replace(edit @frontier, [])
  @frontier.reserve(routes.size)
  @distance = @distance.checked_add(1) else count_overflowed()
  spec emptied = self
  for route in routes {
    invariant @is_sound(replay, survey) and @extends(emptied) and has_progressed(emptied, self)

    links = @atlas.explore(replay.upgrade, route.place)
    spec explored = self
    for link in links.value {
      invariant @is_sound(replay, survey) and @extends(emptied) and has_progressed(emptied, self)
      invariant @extends(explored)

      is_repeat = (link.is_balanced or @shortcuts.overlooks(replay.upgrade, link))
        and @has_just_had(link.to, route.load.value)

      // That compared counts, so a leap has to know how it came out.
      if @trail.noted(is_repeat) { continue }
      match link.move {
        some(move) => @go_on(replay, survey, route, link, move.value)
        none => @go_astray(replay, survey, route, link)
      }
    }
  }
}

// Most routes arrive as the one before them did, and this turns those away cheaply.
fn Search.has_just_had(self, place: Size, load: Load) -> Bool {
  @best.get(place) is some(some(best))
    and best.latest is some(latest)
    and latest.surplus == load.surplus
    and (best.rivals.size >= max_rivals or latest.past.is_as_good_as(load.past.value))
}

// Extends a route by an event that's legal.
fn Search.go_on(edit self, replay: Replay, survey: Survey, route: Route, link: Link, move: Move) {
  proved require @is_sound(replay, survey)
  proved require @has_route(replay, survey, route.place, route.last_leg)
  proved require @atlas.has_link(replay.upgrade, route.place, link)
  claim @is_sound(replay, survey) and @extends(old self) and has_progressed(old self, self)
  claim never panics except [count_overflowed]

  upgrade = replay.upgrade
  exit = upgrade.chart.exits[link.exit]
  var load = copy route.load
  if not link.is_balanced
      or not load.surplus.counts.all(count => matters(upgrade, move.to, count)) {
    load.edit_value(each => {
      for action in exit.performed { each.surplus.add(action, 1) }
      for action in move.required { each.surplus.add(action, -1) }
      each.surplus.retain(count => matters(upgrade, move.to, count))
    })
  }

  // The past only matters to a route that could be rewound. Without a focus it's kept up anyway,
  // since it affects which routes become rivals, and so which states are found.
  if @shortcuts.focus is none or survey.leads_back[exit.to] {
    if not survey.lacking.is_empty() { make_up(upgrade, survey, exit, edit load) }
    if exit.is_to_safe_point and not load.past.passed.has(exit.to) {
      _ = load.edit_value(each => each.past.edit_value(past => past.passed.add(exit.to)))
    }
  }

  longer = Route { place: link.to, load, last_leg: route.last_leg, ancestor: route.ancestor }
  @offer(replay, survey, longer, link.exit)
}

fn make_up(upgrade: Upgrade, survey: Survey, exit: Exit, edit load: Frozen<Load>) {
  for action in exit.row.actions {
    name = upgrade.action_name(action)
    if survey.lacking.has(name) {
      load.edit_value(each => each.past.edit_value(past => past.made_up.increment(name)))
    }
  }
}

// Extends a route by an event that leaves its history illegal, unless that ends a detour.
fn Search.go_astray(edit self, replay: Replay, survey: Survey, route: Route, link: Link) {
  proved require @is_sound(replay, survey)
  proved require @has_route(replay, survey, route.place, route.last_leg)
  proved require @atlas.has_link(replay.upgrade, route.place, link)
  claim @is_sound(replay, survey) and @extends(old self) and has_progressed(old self, self)
  claim never panics except [count_overflowed]

  upgrade = replay.upgrade
  exit = upgrade.chart.exits[link.exit]
  if not survey.may_rewind or not survey.leads_back[exit.to] { return }

  // A detour that began on this route leads back to one that has been followed already.
  if route.load.past.passed.has(exit.to) { return }

  var load = Frozen.of(Load { surplus: Surplus(), past: route.load.past })
  make_up(upgrade, survey, exit, edit load)
  ends_detour = survey.first_visits.get(exit.row.to) is some(step) and step < load.past.kept
  if not ends_detour {
    longer = Route { place: link.to, load, last_leg: route.last_leg }
    @offer(replay, survey, longer, link.exit)
  } else if @admit_rewind(exit.to, load.past) {
    @rewind(replay, survey, route, link, load.past.value)
  }
}

fn Search.give_up_any_focus(edit self) {
  if @shortcuts.focus is not none { @setback = :too_many_routes }
}

fn Shortcuts.heeds(self, action: Size) -> Bool { @focus?.has(action) else true }

// Whether a link is legal, and performs and requires only actions that are outside the focus.
fn Shortcuts.overlooks(self, upgrade: Upgrade, link: Link) -> Bool {
  proved require link.exit < upgrade.chart.exits.size

  @focus is some(focus)
    and link.move is some(move)
    and not move.required.any(action => focus.has(action))
    and not upgrade.chart.exits[link.exit].performed.any(action => focus.has(action))
}

// Whether it can go on to migrate wherever another route to the same place can.
fn Load.is_as_good_as(self, other: Load, shortcuts: Shortcuts) -> Bool {
  @surplus.is_at_most(other.surplus, action => shortcuts.heeds(action))
    and @past.is_as_good_as(other.past.value)
}

fn Past.is_as_good_as(self, other: Past) -> Bool {
  @rewinds_as_well_as(other) and other.passed.has_all(@passed)
}

fn Past.rewinds_as_well_as(self, other: Past) -> Bool {
  @kept == other.kept
    and @made_up.all((action, count) => count <= (other.made_up.get(action) else 0))
}

// Keeps a route if it's worth following. Its legs are still without the exit that it has just
// taken.
fn Search.offer(edit self, replay: Replay, survey: Survey, take route: Route, exit: Size?) {
  proved require @is_sound(replay, survey), @can_keep(replay, survey, route, exit)
  claim @is_sound(replay, survey) and @extends(old self) and has_progressed(old self, self)
  claim never panics except [count_overflowed]

  if not @admit(route.place, route.load) { return }
  if survey.may_rewind and exit is some(taken) {
    @legs.push(Leg { previous: route.last_leg, exit: taken })
    route.last_leg = @legs.size - 1
  }

  Place { old_state, new_state } = @atlas.place(route.place)
  surplus = route.load.surplus
  is_held_up = surplus.counts.any(each => each.times > 0 and @shortcuts.heeds(each.action))
  name = replay.upgrade.chart.states.key_at(old_state)
  if new_state is not none and not is_held_up and not @found.has(name) {
    early = surplus.early_actions()
    if early.is_empty() {
      @found[name] = Finding { distance: @distance, last_leg: route.last_leg }
    } else {
      @setback = :overlooked(early)
    }
  }

  @frontier.push(route)
}

// Returns whether a route is worth following, and if so records how it arrived. Each comparison of
// its counts has to be noted on the trail, or a leap could skip laps in which that came out
// otherwise.
fn Search.admit(edit self, place: Size, load: Frozen<Load>) -> Bool {
  proved require place < @atlas.size(), @best.size <= @atlas.size()
  claim identical(@atlas, old @atlas) and @best.size == @atlas.size()
  claim identical(@frontier, old @frontier) and @legs == old @legs
  claim is_no_further_from_the_end(old @best, @best)
  claim if result { is_nearer_the_end(old @best, @best) }
  claim never panics except [count_overflowed]

  @best.grow_to(@atlas.size(), none)
  edit best = @best[place] else {
    if @shortcuts.width is some(limit) {
      edit width = @widths.get_or_insert(@atlas.place(place).old_state, 0)
      if width >= limit {
        @found_in_full = @found_in_full else @found.size
        return false
      }

      width += 1
    }

    @best[place] = Best { least: Least(load.surplus), latest: load, rivals: [load] }
    @has_new_rivals = true
    return true
  }

  is_better = @shortcuts.focus is none and best.least.improve(load.surplus, edit @trail)
  var is_rival = best.rivals.size < max_rivals
  if is_rival
      and not is_better
      and best.rivals.find_last_where(rival => rival.is_as_good_as(load.value, @shortcuts))
        is some(at) {
    // It matters which rival, since one may stop being as good some laps before another starts.
    @trail.note(at)
    is_rival = false
  }

  if not is_better and not is_rival { return false }
  best.latest = load
  if is_rival {
    best.rivals.push(load)
    @has_new_rivals = true
    if best.rivals.size > max_focused_rivals { @give_up_any_focus() }
  }

  true
}
