// Steps of the new definition that a replay may take as having happened.

part proofs/assumptions

import ./definition { Moves, Transition }
import ./upgrade { Upgrade }

// Whether the actions of an assumed step still have to be performed.
pub type StepKind = owed | waived

// A row of the new table, by its own names. It's taken only when its state refuses an old event.
pub data AssumedStep { state: Text, event: Text, kind: StepKind }

// An assumed step that has been found in the new table.
pub data Assumption { row: Transition, kind: StepKind }

// How the new definition takes an event: first any steps that it needs, and then its own row.
pub data Passage { assumed: List<read Assumption>, row: read Transition }

// The event goes by its new name. Returns none if the steps run out or go round in a circle before
// any state accepts it.
pub fn passage(upgrade: Upgrade, state: Str, event: Str) -> Passage? {
  from upgrade
  claim is_passage(upgrade, state, event, result)

  // Most events need no step, and setting up the search would slow each of them down.
  row = upgrade.target.transition(state, event) else return search(upgrade, state, event)
  proof stops_for_good(upgrade, 0, upgrade.step_count(), state, event)
  Passage { assumed: [], row }
}

fn search(upgrade: Upgrade, state: Str, event: Str) -> Passage? {
  from upgrade
  claim is_passage(upgrade, state, event, result)
  claim never panics
  claim terminates

  // It only gives up if no number of steps would do.
  claim if result is none {
    every moves: Moves { row_within(upgrade, moves.count, state, event) is none }
  }

  var assumed = List<read Assumption>(), passed = Set<Text>(), current = state
  loop {
    decreases upgrade.step_count() - assumed.size
    invariant assumed == tried(upgrade, assumed.size, state, event)
    invariant current == end_of(state, tried(upgrade, assumed.size, state, event))
    invariant assumed.size == passed.size and passed.size <= upgrade.step_count()
    invariant only_lead_to(upgrade, passed, current, event)
    invariant state == current or passed.has(state)

    if upgrade.target.transition(current, event) is some(row) {
      proof stops_for_good(upgrade, assumed.size, upgrade.step_count(), state, event)
      return Passage { assumed, row }
    }

    step = upgrade.assumption_in(current) else {
      proof is_dead_end(upgrade, passed, current, state, event)
      return none
    }

    if not passed.add(current) {
      proof is_dead_end(upgrade, passed, current, state, event)
      return none
    }

    proof pigeonhole(passed.keys(), each => each, upgrade.states_with_steps())
    assumed.push(step)
    current = step.row.to
  }
}

pub spec fn is_passage(upgrade: Upgrade, state: Str, event: Str, found: Passage?) -> Bool {
  taken = found else return row_for(upgrade, state, event) is none
  taken.assumed == steps_for(upgrade, state, event) and row_for(upgrade, state, event) == taken.row
}

// The steps that are taken before an event, if it's legal.
pub spec fn steps_for(upgrade: Upgrade, state: Str, event: Str) -> [Assumption] {
  tried(upgrade, upgrade.step_count(), state, event)
}

// The row that accepts it after those, or none if it's illegal.
pub spec fn row_for(upgrade: Upgrade, state: Str, event: Str) -> Transition? {
  row_within(upgrade, upgrade.step_count(), state, event)
}

spec fn row_within(upgrade: Upgrade, limit: Int, state: Str, event: Str) -> Transition? {
  upgrade.target.row(end_of(state, tried(upgrade, limit, state, event)), event)
}

// Takes each state's step for as long as the event is refused, but no more than `limit` of them.
pub spec fn tried(upgrade: Upgrade, limit: Int, state: Str, event: Str) -> [Assumption] {
  decreases limit

  if limit <= 0 { return [] }
  earlier = tried(upgrade, limit - 1, state, event)
  reached = end_of(state, earlier)
  step = upgrade.step_in(reached) else return earlier
  if upgrade.target.row(reached, event) is none { earlier + [step] } else { earlier }
}

pub spec fn end_of(state: Str, steps: [Assumption]) -> Text { steps.last()?.row.to else state }

pub spec fn events_of(steps: [Assumption]) -> [Text] { steps.map(step => step.row.event) }
