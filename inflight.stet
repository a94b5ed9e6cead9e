// Moves running instances of a state machine onto a revised definition, when their histories allow
// it. The package only decides: saving instances, performing actions and running timers are left to
// its caller.

pub module

import ./src/definition
import ./src/upgrade as upgrades

pub type Transition = definition.Transition
pub type Definition = definition.Definition
pub type DefinitionError = definition.DefinitionError

pub type Changes = upgrades.Changes
pub type Upgrade = upgrades.Upgrade
pub type UpgradeError = upgrades.UpgradeError
