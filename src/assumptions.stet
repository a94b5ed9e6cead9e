// Steps of the new definition that a replay may take as having happened.

import ./definition { Transition }

// Whether the actions of an assumed step still have to be performed.
pub type StepKind = owed | waived

// A row of the new table, by its own names. It's taken only when its state refuses an old event.
pub data AssumedStep { state: Text, event: Text, kind: StepKind }

// An assumed step that has been found in the new table.
pub data Assumption { row: Transition, kind: StepKind }
