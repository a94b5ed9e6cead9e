// Replays an old history under the new definition.

import ./upgrade { Upgrade }

// An event of the old history, and the state of the new definition in which it arrived.
pub data Step { position: Size, from: Str }

// If it's blocked, the last step is the event that's illegal in `state`.
pub data Replay { steps: List<Step>, state: Str, is_blocked: Bool }

pub fn Replay.new(upgrade: Upgrade, history: [Text]) -> Replay {
  var steps = List<Step>(), state: Str = upgrade.target.initial, is_blocked = false
  for position, event in history {
    if not is_blocked {
      steps.push(Step { position, from: state })
      if upgrade.state_after(state, event) is some(next) { state = next } else { is_blocked = true }
    }
  }

  Replay { steps, state, is_blocked }
}

pub fn Replay.translated(self, upgrade: Upgrade, history: [Text]) -> List<Text> {
  var events = List<Text>()
  for step in @steps {
    event = history[step.position]
    if not upgrade.ignores(event) { events.push(upgrade.event_name(event)) }
  }

  events
}
