// Lets a search leap ahead once its routes are just going round loops, so that using up a million
// early fees takes little longer than using up a hundred.

part of search

// All that changes in a search while no route becomes a rival.
data Snapshot { frontier: List<Route>, distance: Int, leasts: List<Least?> }

// An earlier moment of the search, to compare later ones with.
data Lookback {
  snapshot: Snapshot? = none,
  // How many events ago that was.
  events: Int = 0,
  // How many events to wait for. A lap may be of any length, so this keeps doubling.
  patience: Int = 1,
  // This is halved whenever a leap turns out to be too long.
  max_laps: Int = Int.max_value(),
}

fn Search.snapshot(self) -> Snapshot {
  Snapshot { frontier: @frontier, distance: @distance, leasts: @best.map(best => best?.least) }
}

// Leaps if the search is repeating itself. Call it once for each event.
fn Search.look_back(edit self, replay: Replay, survey: Survey, edit lookback: Lookback) {
  proved require @is_sound(replay, survey)
  claim @is_sound(replay, survey)
  claim is_no_further_from_the_end(old @best, @best)
  claim never panics except [count_overflowed]

  if replace(edit @has_new_rivals, false) {
    // Waiting this long costs about as much as a snapshot does.
    lookback = Lookback { patience: 1 + @best.size / (1 + @frontier.size) }
    return
  }

  lookback.events = lookback.events.checked_add(1) else count_overflowed()
  if lookback.snapshot is some(earlier)
      and @gains_since(replay.upgrade, earlier.frontier) is some(gains)
      and @laps_left(earlier) is some(left)
      and min(left, lookback.max_laps) >= 2 {
    laps = min(left, lookback.max_laps)
    has_leapt = @leap(replay, survey, earlier, gains, lookback.events, laps)
    lookback.max_laps = if has_leapt { laps.saturating_mul(2) } else { laps / 2 }
  } else if lookback.events >= lookback.patience {
    lookback = Lookback { patience: lookback.patience.saturating_mul(2) }
  } else {
    return
  }

  for at, edit route in @frontier { route.ancestor = at }
  lookback.snapshot = @snapshot()
  lookback.events = 0
  @begin_lap()
}

// Forgets each place's latest load too, since two laps can only be compared if they begin alike.
fn Search.begin_lap(edit self) {
  claim identical(self, Search { ..old self, trail: @trail, best: @best })
  claim @best.size == old @best.size and is_no_further_from_the_end(old @best, @best)

  @trail = Trail()
  for edit each in @best {
    if edit each is some(best) { best.latest = none }
  }
}

// Returns how each route's surplus differs from that of the earlier one in its position, if it
// would change by as much again with each further lap. That's so if the two are in the same place,
// and it has gained just what its ancestor's position has: each lap then hands the same gain on to
// it.
fn Search.gains_since(self, upgrade: Upgrade, earlier: [Route]) -> List<Surplus>? {
  proved require every route in @frontier { route.place < @atlas.size() }
  claim never panics except [count_overflowed]
  claim if result is some(gains) { gains.size == @frontier.size }

  if earlier.size != @frontier.size { return none }
  var gains = List<Surplus>()
  for at, route in @frontier {
    if route.place != earlier[at].place { return none }
    var gain = copy route.load.surplus
    gain.add_all(earlier[at].load.surplus, -1)
    gains.push(gain)
  }

  for at, route in @frontier {
    state = @atlas.place(route.place).new_state else continue
    var handed_on = copy try gains.get(try route.ancestor)
    handed_on.retain(count => upgrade.target_outlook.lies_ahead_of(state, count.action))
    if handed_on != gains[at] { return none }
  }

  gains
}

// Returns how many more laps every falling count would stay above zero for, if any is falling. It's
// as they reach zero that states are found.
fn Search.laps_left(self, earlier: Snapshot) -> Int? {
  var laps = List<Int>()
  for at, each in @best {
    if each is some(best) and earlier.leasts.get(at) is some(some(before)) {
      laps.append(best.least.laps_left(before))
    }
  }

  laps.min()
}

// Skips all but the last of some laps, and runs that one. The search is left as it was unless that
// lap goes just as the first did, since it would then have done something new along the way.
fn Search.leap(
  edit self,
  replay: Replay,
  survey: Survey,
  earlier: Snapshot,
  gains: [Surplus],
  events: Int,
  laps: Int,
) -> Bool {
  proved require gains.size == @frontier.size, laps >= 2
  proved require @is_sound(replay, survey)
  claim @is_sound(replay, survey)
  claim is_no_further_from_the_end(old @best, @best)
  claim never panics except [count_overflowed]

  var trial = copy self
  trial.skip(earlier, gains, laps - 1)
  trial.begin_lap()
  for _ in 0..events { trial.advance(replay, survey) }

  var expected = copy self
  expected.skip(earlier, gains, laps)
  if trial.has_new_rivals or trial.found.size != @found.size or not trial.stands_as(expected) {
    return false
  }

  // If a comparison came out otherwise in the last lap than in the first, a way out may have been
  // open for just the middle laps.
  if trial.trail != @trail {
    if @shortcuts.laps is not :skip_uneven { return false }
    trial.has_skipped_uneven_laps = true
  }

  self = trial
  true
}

fn Search.skip(edit self, earlier: Snapshot, gains: [Surplus], laps: Int) {
  proved require gains.size == @frontier.size
  claim identical(self, Search {
    ..old self,
    frontier: @frontier,
    distance: @distance,
    best: @best,
  })

  claim @best.size == old @best.size and is_no_further_from_the_end(old @best, @best)
  claim @frontier.size == old @frontier.size and every at, route in @frontier {
    route.place == (old @frontier)[at].place and route.last_leg == (old @frontier)[at].last_leg
  }

  claim never panics except [count_overflowed]

  skipped = @distance.checked_sub(earlier.distance)?.checked_mul(laps) else count_overflowed()
  @distance = @distance.checked_add(skipped) else count_overflowed()
  for at, edit route in @frontier {
    route.load.edit_value(load => load.surplus.add_all(gains[at], laps))
  }

  for at, edit each in @best {
    if edit each is some(best) and earlier.leasts.get(at) is some(some(before)) {
      best.least.fall_further(before, laps)
    }
  }
}

fn Search.stands_as(self, other: Search) -> Bool {
  @frontier.map(route => (route.place, copy route.load.surplus))
      == other.frontier.map(route => (route.place, copy route.load.surplus))
    and @best.map(best => best?.least) == other.best.map(best => best?.least)
}
