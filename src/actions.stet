// Compares the actions that the new definition would have required with those already performed.

import ./instance { Instance, PastEvent }
import ./replay { Replay }
import ./upgrade { Upgrade }

// An action that the new definition would have performed on a past event, and that never was.
pub data CatchUp { action: Text, cause: PastEvent }

// An action that was performed, but not as many times as the new definition would have required.
// It's neither issued again nor undone.
pub data Mismatch { action: Text, performed: Int, required: Int }

// How many times each action occurs in a list.
type Counts { by_action: Map<Text, Int> }

fn Counts.new(actions: [Text]) -> Counts {
  var by_action = Map<Text, Int>()
  for action in actions { by_action.increment(action) }
  Counts { by_action }
}

fn Counts.of(self, action: Str) -> Int { @by_action.get(action) else 0 }

pub fn catch_up(upgrade: Upgrade, instance: Instance, replay: Replay) -> List<CatchUp> {
  performed = Set.of(upgrade.action_names(instance.performed))
  var missed = List<CatchUp>()
  for step in replay.steps {
    for action in upgrade.new_actions(step.from, instance.history[step.position]) {
      if not performed.has(action) {
        missed.push(CatchUp { action, cause: instance.event_at(step.position) })
      }
    }
  }

  missed
}

pub fn mismatches(upgrade: Upgrade, instance: Instance, replay: Replay) -> List<Mismatch> {
  required = Counts(required_actions(upgrade, instance, replay))
  Counts(upgrade.action_names(instance.performed)).by_action
    .map((action, performed) => Mismatch { action, performed, required: required.of(action) })
    .filter(each => each.performed != each.required)
}

fn required_actions(upgrade: Upgrade, instance: Instance, replay: Replay) -> List<Text> {
  replay.steps.flat_map(step => upgrade.new_actions(step.from, instance.history[step.position]))
}
