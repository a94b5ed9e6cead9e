// Looks ahead through the old definition for the states where a deferred instance could migrate.

import bitset { BitSet }
import ./instance { Instance }
import ./outlook { leading_to }
import ./replay { Replay }
import ./search { Search, Shortcuts, Survey }
import ./settlements
import ./upgrade { Upgrade }

// An ignored event can let two tables drift apart, so that any old state pairs with any new one.
const narrow_width = 8

// One may overlook an action, one may have too many routes and one may be too narrow.
const max_small_searches = 3

// Returns them nearest first.
pub fn states(replay: Replay) -> List<Text> {
  Replay { upgrade, instance, .. } = replay
  settled = settlements.lasting(instance)
  if settled.size == instance.settled.size { return smallest_search(replay).found.keys() }

  // A route only adds up actions, so it wouldn't notice a settlement's ceasing to stand.
  cautious = Instance { ..instance, settled }
  replayed = Replay(upgrade, cautious) catch _ { panic("it has the same history") }
  smallest_search(replayed).found.keys()
}

// Most routes differ only in ways that never hold anything up. So this begins with searches that
// disregard those, and gives up a shortcut if it may have cost a state.
fn smallest_search(replay: Replay, width: Size = narrow_width) -> Search {
  survey = Survey(replay)
  var shortcuts = Shortcuts { focus: BitSet.of(survey.load.surplus.early_actions()) }
  if not survey.may_rewind { shortcuts.width = width }
  for _ in 0..max_small_searches {
    search = Search(replay, survey, shortcuts)
    match search.setback {
      some(:too_many_routes) => shortcuts.focus = none
      some(:overlooked(actions)) => {
        if edit shortcuts.focus is some(focus) { focus.add_all(BitSet.of(actions)) }
      }
      none => {
        found_in_full = search.found_in_full else return search

        // Where a search had too many routes, the ones that were left out are often the shortest.
        may_be_out_of_order = shortcuts.focus is none and search.found.size > found_in_full + 1
        if not may_be_out_of_order and not may_have_missed(replay.upgrade, survey, search) {
          return search
        }

        shortcuts.width = none
      }
    }
  }

  Search(replay, survey, Shortcuts {})
}

// Unless it's rewound, an instance can't migrate before some event has used up its early action, or
// left that behind. So nothing was missed if each old state from such an event on has been found.
fn may_have_missed(upgrade: Upgrade, survey: Survey, search: Search) -> Bool {
  proved require survey.start.old_state < upgrade.chart.states.size
  claim never panics

  chart = upgrade.chart
  action = survey.load.surplus.early_actions().first() else return true

  ahead = upgrade.target_outlook
  var events = Set<Text>(), releasing = Set<Text>()
  for row in upgrade.target.transitions() {
    events.add(row.event)
    if ahead.is_released_by(row, action) {
      // Any event might need an assumed step.
      if upgrade.assumption_in(row.from)?.row.event == row.event { return true }
      releasing.add(row.event)
    }
  }

  var successors = List.filled(chart.states.size, List<Int>())
  for exit in chart.exits {
    if upgrade.ignores(exit.row.event) or events.has(upgrade.event_name(exit.row.event)) {
      successors[exit.from].push(exit.to)
    }
  }

  // With each row reversed, this marks the states that can be reached.
  is_in_reach = leading_to([survey.start.old_state], successors)
  var released = List<Int>()
  for exit in chart.exits {
    if is_in_reach[exit.from] and releasing.has(upgrade.event_name(exit.row.event)) {
      released.push(exit.to)
    }
  }

  leading_to(released, successors).count(is_candidate => is_candidate) > search.found.size
}
