// Finds the actions that were performed more or less often than the new definition requires.

import ./accounts
import ./counts { Counts }
import ./entries
import ./instance { Instance, PastEvent }
import ./ledger { times }
import ./replay { Replay, drops_only_detours, has_the_new_history }
import ./upgrade { Upgrade }

// An action that was performed, but not as many times as the new definition would have required.
// One that's reported was neither issued again nor undone. The times that were spent on dropped
// detours don't count, and nor do those that are settled. A waived event's actions are optional, so
// `required` is the nearest count that would have done.
pub data Mismatch { action: Text, performed: Int, required: Int }

pub Mismatch is Shown {
  fn text(self) -> Text { "{@action}: {@performed} performed, {@required} required" }
}

// Returns them in the order in which their actions first appear in the record.
internal fn of(replay: Replay) -> List<Mismatch> {
  proved require not replay.is_blocked
  claim are_mismatches(replay.upgrade, replay.instance, replay.dropped, result)

  proof drops_only_detours(replay)
  proof has_the_new_history(replay)
  prove every action: Text {
    times(entries.actions_of(replay.entries), action)
        - times(entries.waived_actions(replay.entries), action)
      == ledger.owed(replay.upgrade, replay.instance, replay.dropped, action)
  } by {
    entries.are_owed_or_waived(replay.entries, action)
  }

  required = Counts(replay.required_actions())
  optional = Counts(replay.waived_actions())
  accounts.standing(replay).by_action
    .map((action, performed) => {
      most = required.of(action)
      Mismatch { action, performed, required: performed.clamp(most - optional.of(action), most) }
    })
    .filter(each => each.performed != each.required)
}

pub spec fn are_mismatches(
  upgrade: Upgrade,
  instance: Instance,
  dropped: [PastEvent],
  listed: [Mismatch],
) -> Bool {
  listed.all_distinct(each => each.action)
    and (every each in listed {
      each.performed == ledger.standing(upgrade, instance, dropped, each.action)
        and each.required == ledger.nearest_allowed(upgrade, instance, dropped, each.action)
    })
    and every action: Text {
      listed.any(each => each.action == action)
        == (upgrade.renamed(instance.performed).has(action)
          and ledger.standing(upgrade, instance, dropped, action)
            != ledger.nearest_allowed(upgrade, instance, dropped, action))
    }
}
