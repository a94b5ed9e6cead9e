// Says which retry states an instance could have, and how near, without pairing old states with new
// ones. Unless it's rewound, it can't migrate before some event has released its early action, by
// using that up or leaving it behind.

import ./search { Survey }
import ./upgrade { Upgrade }

data Hop { to: Size, may_release: Bool }

// Returns each old state from such an event on, with the fewest events that lead there through one.
// Returns none if it can't tell.
internal fn least_distances(upgrade: Upgrade, survey: Survey) -> Map<Text, Int>? {
  proved require survey.start.old_state < upgrade.chart.states.size
  claim never panics
  claim terminates

  states = upgrade.chart.states
  hops = try hops_by_state(upgrade, try survey.load.surplus.early_actions().first())

  // Each state is visited at most twice: before the action may have been released, and after.
  var visited = List.filled(states.size, [false, false]), least = Map<Text, Int>()
  var frontier: List<(Size, Bool)> = [(survey.start.old_state, false)]
  for distance in 0..2 * states.size {
    invariant every each in frontier { each.0 < states.size }

    for (state, is_released) in replace(edit frontier, []) {
      if replace(edit visited[state][if is_released { 1 } else { 0 }], true) { continue }
      if is_released { least[states.key_at(state)] = distance }
      for hop in hops[state] { frontier.push((hop.to, is_released or hop.may_release)) }
    }
  }

  least
}

// Returns the rows of each old state that could be legal, or none if any might release the action.
fn hops_by_state(upgrade: Upgrade, action: Size) -> List<List<Hop>>? {
  claim if result is some(hops) {
    hops.size == upgrade.chart.states.size and every list in hops {
      every hop in list { hop.to < hops.size }
    }
  }

  var events = Set<Text>(), releasing = Set<Text>()
  for row in upgrade.target.transitions() {
    events.add(row.event)
    if upgrade.target_outlook.is_released_by(row, action) {
      // Any event might need an assumed step.
      if upgrade.assumption_in(row.from)?.row.event == row.event { return none }
      releasing.add(row.event)
    }
  }

  var hops = List.filled(upgrade.chart.states.size, List<Hop>())
  for exit in upgrade.chart.exits {
    event = upgrade.event_name(exit.row.event)
    if upgrade.ignores(exit.row.event) or events.has(event) {
      hops[exit.from].push(Hop { to: exit.to, may_release: releasing.has(event) })
    }
  }

  hops
}
