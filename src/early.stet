// Finds an action that the instance has performed early, and that the new definition would repeat.

import ./accounts
import ./ledger
import ./replay { Replay, drops_only_detours, keeps_its_new_state }
import ./upgrade { Upgrade }

// Returns the excesses of a balance that the new definition could perform again from this state.
fn still_ahead(upgrade: Upgrade, balance: Map<Text, Int>, state: Str) -> Map<Text, Int> {
  claim every action: Text {
    result.has(action)
      == ((balance.get(action) else 0) > 0 and upgrade.target.can_perform(state, action))
  }

  balance.filter((action, count) => count > 0 and upgrade.target_outlook.may_perform(state, action))
}

// Returns the first action that the instance has performed early, if there's any.
internal fn first_action(replay: Replay) -> Text? {
  proved require not replay.is_blocked
  claim match result {
    some(action) => ledger.is_early(replay.upgrade, replay.instance, replay.dropped, action)
    none => every action: Text {
      not ledger.is_early(replay.upgrade, replay.instance, replay.dropped, action)
    }
  }

  proof drops_only_detours(replay)
  proof keeps_its_new_state(replay, replay.steps.size)
  found = still_ahead(replay.upgrade, accounts.balance(replay), replay.state)
  if found.is_empty() { none } else { found.key_at(0) }
}
