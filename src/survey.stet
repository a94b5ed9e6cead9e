// Works out where a search for retry states starts, and how the instance stands there.

part of search

// What's known of an instance before any route is followed.
pub data Survey {
  start: Place,
  load: Frozen<Load>,
  // The first step of the history that leaves each safe point.
  first_visits: Map<Text, Size>,
  // For each old state, whether it has a path to one of those. No route is rewound unless it has.
  leads_back: List<Bool>,
  // Whether the instance's own state has.
  may_rewind: Bool,
  // The actions that the old definition called for more often than the record has them.
  lacking: Set<Text>,
}

pub fn Survey.new(replay: Replay) -> Survey {
  claim result.is_of(replay)
  claim never panics except [count_overflowed]

  var first_visits = Map<Text, Size>()
  for at, step in replay.steps {
    state = replay.old_states[step.position]
    if replay.upgrade.is_safe_point(state) and not first_visits.has(state) {
      first_visits[state] = at
    }
  }

  (start, load) = end_of(replay, Map())
  leads_back = replay.upgrade.chart.leading_to(first_visits.keys())
  may_rewind = leads_back[start.old_state]
  Survey { start, load, first_visits, leads_back, may_rewind, lacking: lacking_actions(replay) }
}

// Returns the actions that were performed less often than the old definition called for on the
// replay's steps.
fn lacking_actions(replay: Replay) -> Set<Text> {
  performed = accounts.unsettled(replay)
  called_for = Counts(replay.steps.flat_map(step => replay.old_actions(step.position)))
  Set.of(called_for.by_action.filter((action, count) => count > performed.of(action)).keys())
}

// Says how a route stands if its history is this replay's.
fn end_of(replay: Replay, take made_up: Map<Text, Int>) -> (Place, Frozen<Load>) {
  claim is_start_of(replay, result.0)
  claim never panics except [count_overflowed]

  proof ends_in_real_states(replay)
  upgrade = replay.upgrade
  ahead = upgrade.target_outlook
  var place = Place {
    old_state: index_of(upgrade.chart.states, replay.instance.state),
    new_state: none,
  }

  var surplus = Surplus(), past = Past { kept: replay.steps.size, made_up }
  if not replay.is_blocked {
    state = index_of(ahead.states, replay.state)
    place.new_state = state
    for action, times in accounts.balance(replay) {
      if ahead.action_number(action) is some(number) { surplus.add(number, times) }
    }

    surplus.retain(count => matters(upgrade, state, count))
    if upgrade.is_safe_point(replay.instance.state) { past.passed.add(place.old_state) }
  }

  (place, Frozen.of(Load { surplus, past: Frozen.of(past) }))
}

// Whether an action is early in this state of the new definition, or could become so.
fn matters(upgrade: Upgrade, state: Size, count: Count) -> Bool {
  (count.times > 0 or upgrade.inherits(count.action))
    and upgrade.target_outlook.lies_ahead_of(state, count.action)
}
