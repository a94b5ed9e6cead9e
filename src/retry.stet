// Looks ahead through the old definition for the states where a deferred instance could migrate.
//
// A search follows routes from the instance's state, shortest first. A full one can be slow, so the
// first takes three shortcuts:
// - A focus. Routes are compared by just the actions that are early now.
// - A width. Each old state is paired with only a few new ones. This isn't taken if a route could
//   be rewound.
// - Uneven laps. A loop's laps are skipped if they end up as if they had all gone alike.
//
// Its answer stands unless `flaw_in` finds one of these, which it looks for in this order. Then
// another search is run, with fewer shortcuts.
//
//   Flaw                  The next search                    The states that this one found
//   overlooked            adds those actions to the focus    are dropped
//   too_many_routes       has no focus                       are dropped
//   may_lack_states       has no limit on its width          are dropped
//   may_be_out_of_order   has no limit on its width          are kept
//   skipped_uneven_laps   takes none of the three            are kept
//
// From the fourth on, a search has neither a focus nor a width, so the fifth can have no flaw. The
// answer is the last search's states, along with any that were kept and that it missed.
//
// The files:
// - search.stet runs one search. Its parts are survey.stet, which works out where it starts,
//   rewinds.stet, which ends detours, and laps.stet, which skips laps.
// - bounds.stet says which states there could be, and how near, to check a narrow search by.
// - chart.stet, atlas.stet, surplus.stet and trail.stet hold the things of those names.
//
// The words:
// - The chart is the old table, with numbers for its names. Its rows are exits.
// - A place is a pair of an old and a new state. The atlas has the places that a search has come
//   to, and the links between them.
// - The survey is what's known before any search: the first place, the first load, and whether a
//   safe point is in reach. Every search of one instance shares it.
// - A route is a run of old events from the instance's state, and a leg is one of those events.
// - A load is what tells apart the routes to one place. It's a surplus, which is how many more
//   times each action was performed than required, and a past, which decides how it would rewind.
// - A rival is a load that's remembered at a place, since no earlier one there was as good.
// - A route is rewound when it ends a detour that began in the instance's own history.
// - A lap is the run of events after which all the routes repeat, and a leap skips many at once.
//   The trail is a digest of one lap's comparisons, which shows whether two laps went alike.

import bitset { BitSet }
import ./bounds
import ./instance { Instance }
import ./replay { Replay }
import ./search { Finding, Search, Setback, Shortcuts, Survey }
import ./settlements

// An ignored event can let two tables drift apart, so that any old state pairs with any new one.
const narrow_width = 8

// One may overlook an action, one may have too many routes and one may be too narrow.
const max_small_searches = 3

// After the small ones, one may skip uneven laps, and the last doesn't.
const max_searches = max_small_searches + 2

// Why a search's answer doesn't stand.
type Flaw =
  // Its focus made it stop early.
  | gave_up(Setback)
  // Its width left out a route, and the bounds allow more states than it found.
  | may_lack_states
  // Its width left out a route, and the bounds don't settle the order.
  | may_be_out_of_order
  // It may have leapt past a state, and found it too late or never.
  | skipped_uneven_laps

data RetryState { name: Text, distance: Int }

data Answer {
  // These are nearest first.
  states: List<RetryState> = [],
  // Whether it stands although the width left out a route. The tests check that this happens.
  is_narrow: Bool = false,
}

// Returns them nearest first.
pub fn states(replay: Replay) -> List<Text> {
  Replay { upgrade, instance, .. } = replay
  settled = settlements.lasting(instance)
  if settled.size == instance.settled.size { return answer_for(replay).names() }

  // A route only adds up actions, so it wouldn't notice a settlement's ceasing to stand.
  cautious = Instance { ..instance, settled }
  replayed = Replay(upgrade, cautious) catch _ { panic("it has the same history") }
  answer_for(replayed).names()
}

fn answer_for(replay: Replay, width: Size = narrow_width) -> Answer {
  survey = Survey(replay)
  var answer = Answer {}
  var shortcuts = Shortcuts {
    focus: BitSet.of(survey.load.surplus.early_actions()),
    width: if survey.may_rewind { none } else { width },
    laps: :skip_uneven,
  }

  for attempt in 1..=max_searches {
    if attempt > max_small_searches { shortcuts = Shortcuts { laps: shortcuts.laps } }
    search = Search(replay, survey, copy shortcuts)
    flaw = flaw_in(search, replay, survey)
    if keeps_its_states(flaw) { answer.update(search) }
    correct(edit shortcuts, flaw else break)
  }

  answer
}

fn flaw_in(search: Search, replay: Replay, survey: Survey) -> Flaw? {
  proved require survey.is_of(replay)

  if search.setback is some(setback) { return :gave_up(setback) }
  if search.found_in_full is some(found_in_full) {
    least = bounds.least_distances(replay.upgrade, survey) else return :may_lack_states
    if search.found.size < least.size { return :may_lack_states }
    if not is_in_order(search.found, found_in_full, least) { return :may_be_out_of_order }
  }

  if search.has_skipped_uneven_laps { :skipped_uneven_laps } else { none }
}

// Every state that a search finds is real, and the next search could miss one. A wider search may
// have to do without the focus, and uneven laps can carry a route past where it would be dropped.
fn keeps_its_states(flaw: Flaw?) -> Bool {
  match flaw else return true {
    :gave_up(_) | :may_lack_states => false
    :may_be_out_of_order | :skipped_uneven_laps => true
  }
}

// Gives up whichever shortcut caused a flaw.
fn correct(edit shortcuts: Shortcuts, flaw: Flaw) {
  match flaw {
    :gave_up(:overlooked(actions)) => {
      if edit shortcuts.focus is some(focus) { focus.add_all(BitSet.of(actions)) }
    }
    :gave_up(:too_many_routes) => shortcuts.focus = none
    :may_lack_states | :may_be_out_of_order => shortcuts.width = none
    :skipped_uneven_laps => shortcuts = Shortcuts { laps: :skip_even }
  }
}

// Takes a later search's states. An earlier one that it missed stays, by the distance at which that
// was found, and after any of the later ones that are equally near.
fn Answer.update(edit self, search: Search) {
  missed = @states.filter(state => not search.found.has(state.name))
  @states = search.found.map((name, finding) => RetryState { name, distance: finding.distance })
  @is_narrow = search.found_in_full is not none
  if not missed.is_empty() {
    @states = (@states + missed).sorted_by(state => state.distance)
  }
}

fn Answer.names(self) -> List<Text> { @states.map(state => state.name) }

// Once a route has been left out, a state may be nearer than it was found to be, though not nearer
// than that route was long. So the first such state is in its place, and a later one is if it can't
// be nearer than the one before it.
fn is_in_order(found: Map<Text, Finding>, found_in_full: Size, least: Map<Text, Int>) -> Bool {
  for at in found_in_full + 1..found.size {
    distance = least.get(found.key_at(at)) else return false
    if distance < found.value_at(at - 1).distance { return false }
  }

  true
}
