// Looks ahead through the old definition for the states where a deferred instance could migrate.

import bitset { BitSet }
import ./bounds
import ./instance { Instance }
import ./replay { Replay }
import ./search { Finding, Search, Shortcuts, Survey }
import ./settlements

// An ignored event can let two tables drift apart, so that any old state pairs with any new one.
const narrow_width = 8

// One may overlook an action, one may have too many routes and one may be too narrow.
const max_small_searches = 3

// Returns them nearest first.
pub fn states(replay: Replay) -> List<Text> {
  Replay { upgrade, instance, .. } = replay
  settled = settlements.lasting(instance)
  if settled.size == instance.settled.size { return ordered_search(replay).found.keys() }

  // A route only adds up actions, so it wouldn't notice a settlement's ceasing to stand.
  cautious = Instance { ..instance, settled }
  replayed = Replay(upgrade, cautious) catch _ { panic("it has the same history") }
  ordered_search(replayed).found.keys()
}

// Skipping uneven laps can pass by a state, and find it too late or never. It can also carry a
// route through laps where it would have been dropped, so the states that it does find are kept.
fn ordered_search(replay: Replay, width: Size = narrow_width) -> Search {
  survey = Survey(replay)
  search = smallest_search(replay, survey, width)
  if not search.has_skipped_uneven_laps { return search }
  Search(replay, survey, Shortcuts {}).including(search.found)
}

// Most routes differ only in ways that never hold anything up. So this begins with searches that
// disregard those, and gives up a shortcut if it may have cost a state, or put one out of order.
fn smallest_search(replay: Replay, survey: Survey, width: Size) -> Search {
  proved require survey.is_of(replay)

  early = BitSet.of(survey.load.surplus.early_actions())
  var shortcuts = Shortcuts { focus: early, laps: :skip_uneven }
  if not survey.may_rewind { shortcuts.width = width }

  // A wider search may have to do without the focus, and could then miss one of these.
  var known = Map<Text, Finding>()
  for _ in 0..max_small_searches {
    search = Search(replay, survey, shortcuts)
    match search.setback {
      some(:too_many_routes) => shortcuts.focus = none
      some(:overlooked(actions)) => {
        if edit shortcuts.focus is some(focus) { focus.add_all(BitSet.of(actions)) }
      }
      none => {
        found_in_full = search.found_in_full else return search.including(known)
        if bounds.least_distances(replay.upgrade, survey) is some(least)
            and least.size <= search.found.size {
          if is_in_order(search.found, found_in_full, least) { return search }
          known = search.found
        }

        shortcuts.width = none
      }
    }
  }

  Search(replay, survey, Shortcuts { laps: :skip_uneven }).including(known)
}

// Once a route has been left out, a state may be nearer than it was found to be, though not nearer
// than that route was long. So the first such state is in its place, and a later one is if it can't
// be nearer than the one before it.
fn is_in_order(found: Map<Text, Finding>, found_in_full: Size, least: Map<Text, Int>) -> Bool {
  for at in found_in_full + 1..found.size {
    distance = least.get(found.key_at(at)) else return false
    if distance < found.value_at(at - 1).distance { return false }
  }

  true
}
