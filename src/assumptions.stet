// Steps of the new definition that a replay may take as having happened.

import ./definition { Transition }
import ./upgrade { Upgrade }

// Whether the actions of an assumed step still have to be performed.
pub type StepKind = owed | waived

// A row of the new table, by its own names. It's taken only when its state refuses an old event.
pub data AssumedStep { state: Text, event: Text, kind: StepKind }

// An assumed step that has been found in the new table.
pub data Assumption { row: Transition, kind: StepKind }

// How the new definition takes an event: first any steps that it needs, and then its own row.
pub data Passage { assumed: List<read Assumption>, row: read Transition }

// The event goes by its new name. Returns none if the steps run out or go round in a circle before
// any state accepts it.
pub fn passage(upgrade: Upgrade, state: Str, event: Str) -> Passage? {
  from upgrade

  // Most events need no step, and setting up the search would slow each of them down.
  row = upgrade.target.transition(state, event) else return search(upgrade, state, event)
  Passage { assumed: [], row }
}

fn search(upgrade: Upgrade, state: Str, event: Str) -> Passage? {
  from upgrade

  var assumed = List<read Assumption>(), passed = Set<Text>(), current = state
  loop {
    if upgrade.target.transition(current, event) is some(row) { return Passage { assumed, row } }
    step = try upgrade.assumption_in(current)
    if not passed.add(current) { return none }
    assumed.push(step)
    current = step.row.to
  }
}
