// Finds an action that the instance has performed early, and that the new definition would repeat.

import ./accounts
import ./ledger
import ./replay { Replay, drops_only_detours, keeps_its_new_state }

// Returns the first action that the instance has performed early, if there's any.
internal fn first_action(replay: Replay) -> Text? {
  proved require not replay.is_blocked
  claim match result {
    some(action) => ledger.is_early(replay.upgrade, replay.instance, replay.dropped, action)
    none => every action: Text {
      not ledger.is_early(replay.upgrade, replay.instance, replay.dropped, action)
    }
  }

  proof drops_only_detours(replay)
  proof keeps_its_new_state(replay, replay.steps.size)
  ahead = replay.upgrade.target_outlook
  for action, excess in accounts.balance(replay) {
    if excess > 0 and ahead.may_perform(replay.state, action) { return action }
  }

  none
}
