// Finds the actions that the new definition would have required, and that were never performed.

import ./entries
import ./instance { PastEvent }
import ./ledger { times }
import ./replay { Replay, has_the_new_history }

// An action that the new definition would have performed on a past event, and that never was.
// For an assumed step, the cause is the old event that needed it. An undo is a catch-up too, and
// its cause is the last kept event that called for the undone action.
pub data CatchUp { action: Text, cause: PastEvent }

internal fn of(replay: Replay) -> List<CatchUp> {
  proved require not replay.is_blocked
  claim every each in result { not replay.performed().has(each.action) }
  claim result.map(each => each.action) == unperformed(replay, entries.owed_actions(replay.entries))

  // No catch-up takes a count past what's required, or uses up the share of the waived events.
  claim every action: Text {
    record = replay.upgrade.renamed(replay.instance.performed)
    times(record + result.map(each => each.action), action)
        <= max(times(record, action), times(replay.required(replay.steps.size), action))
      and (times(result.map(each => each.action), action) == 0 or times(record, action) == 0)
      and times(result.map(each => each.action), action)
          + times(entries.waived_actions(replay.entries), action)
        <= times(replay.required(replay.steps.size), action)
  } by {
    has_the_new_history(replay)
    entries.are_owed_or_waived(replay.entries, action)
    prove times(unperformed(replay, entries.owed_actions(replay.entries)), action)
      <= times(entries.owed_actions(replay.entries), action)
  }

  // Nothing that was owed is left both unperformed and unissued.
  claim every entry in replay.entries {
    every action in entry.row.actions {
      entry.is_waived or replay.performed().has(action) or any each in result {
        each.action == action and each.cause.position == entry.position
      }
    }
  }

  performed = Set.of(replay.performed())
  var missed = List<CatchUp>()
  for at, entry in replay.entries {
    invariant missed.map(each => each.action)
      == unperformed(replay, entries.owed_actions(replay.entries[..at]))

    if entry.is_waived { continue }
    for next, action in entry.row.actions {
      invariant missed.map(each => each.action)
        == unperformed(replay, entries.owed_actions(replay.entries[..at]))
          + unperformed(replay, entry.row.actions[..next])

      if not performed.has(action) {
        missed.push(CatchUp { action, cause: replay.instance.event_at(entry.position) })
      }
    }
  }

  missed
}

spec fn unperformed(replay: Replay, actions: [Text]) -> [Text] {
  actions.filter(action => not replay.upgrade.renamed(replay.instance.performed).has(action))
}
