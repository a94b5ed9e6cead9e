// Moves running instances of a state machine onto a revised definition, when their histories allow
// it. The package only decides: saving instances, performing actions and running timers are left to
// its caller.

pub module

import ./src/actions
import ./src/definition
import ./src/instance as instances
import ./src/outcome as outcomes
import ./src/timers
import ./src/upgrade as upgrades

pub type Transition = definition.Transition
pub type Definition = definition.Definition
pub type DefinitionError = definition.DefinitionError

pub type Changes = upgrades.Changes
pub type Upgrade = upgrades.Upgrade
pub type UpgradeError = upgrades.UpgradeError

pub type Instance = instances.Instance
pub type Timer = instances.Timer
pub type PastEvent = instances.PastEvent
pub type Fault = instances.Fault

pub type Outcome = outcomes.Outcome
pub type Migration = outcomes.Migration
pub type CatchUp = actions.CatchUp
pub type Mismatch = actions.Mismatch
pub type TimerChange = timers.TimerChange
pub type Deadline = timers.Deadline
pub type Deferral = outcomes.Deferral
pub type Reason = outcomes.Reason

// Says what `migrate` would do, and changes nothing.
pub fn plan(upgrade: Upgrade, instance: Instance, now: Moment) -> Outcome {
  outcomes.decide(upgrade, instance, now)
}

// Moves an instance onto the new definition if it can, and otherwise leaves it as it is. Timers
// that are new to it start at `now`.
pub fn migrate(upgrade: Upgrade, edit instance: Instance, now: Moment) -> Outcome {
  claim instance == if result is :migrated(migration) { migration.instance } else { old instance }

  outcome = plan(upgrade, instance, now)
  if outcome is :migrated(migration) { instance = migration.instance }
  outcome
}
