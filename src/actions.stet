// Compares the actions that the new definition would have required with those already performed.

import ./instance { Instance, PastEvent }
import ./replay { Replay }
import ./upgrade { Upgrade }

// An action that the new definition would have performed on a past event, and that never was.
pub data CatchUp { action: Text, cause: PastEvent }

// An action that was performed, but not as many times as the new definition would have required.
// It's neither issued again nor undone.
pub data Mismatch { action: Text, performed: Int, required: Int }

// How many times each action occurs in a list.
type Counts { by_action: Map<Text, Int> }

fn Counts.new(actions: [Text]) -> Counts {
  var by_action = Map<Text, Int>()
  for action in actions { by_action.increment(action) }
  Counts { by_action }
}

fn Counts.of(self, action: Str) -> Int { @by_action.get(action) else 0 }

pub fn catch_up(upgrade: Upgrade, instance: Instance, replay: Replay) -> List<CatchUp> {
  performed = Set.of(upgrade.action_names(instance.performed))
  var missed = List<CatchUp>()
  for step in replay.steps {
    for action in upgrade.new_actions(step.from, instance.history[step.position]) {
      if not performed.has(action) {
        missed.push(CatchUp { action, cause: instance.event_at(step.position) })
      }
    }
  }

  missed
}

pub fn mismatches(upgrade: Upgrade, instance: Instance, replay: Replay) -> List<Mismatch> {
  required = Counts(required_actions(upgrade, instance, replay))
  Counts(upgrade.action_names(instance.performed)).by_action
    .map((action, performed) => Mismatch { action, performed, required: required.of(action) })
    .filter(each => each.performed != each.required)
}

// Returns how many more times each action was performed than the replay accounts for, which is
// negative if it was performed fewer times.
pub fn surplus(upgrade: Upgrade, instance: Instance, replay: Replay) -> Map<Text, Int> {
  var balance = Counts(upgrade.action_names(instance.performed)).by_action
  for action in required_actions(upgrade, instance, replay) {
    balance.get_or_insert(action, 0) -= 1
  }

  balance.filter((_, count) => count != 0)
}

// Returns the part of a surplus that the new definition could perform again from this state.
pub fn early(upgrade: Upgrade, balance: Map<Text, Int>, state: Str) -> Map<Text, Int> {
  balance.filter((action, count) => count > 0 and upgrade.target_outlook.may_perform(state, action))
}

fn required_actions(upgrade: Upgrade, instance: Instance, replay: Replay) -> List<Text> {
  replay.steps.flat_map(step => upgrade.new_actions(step.from, instance.history[step.position]))
}
