// Undoes the actions that were performed more often than the new definition calls for.

import ./actions { CatchUp, Counts, Mismatch }
import ./replay { Replay }

// Takes out each mismatch that can be undone, and adds its undos to the catch-ups.
internal fn issue(replay: Replay, edit catch_up: List<CatchUp>, edit mismatches: List<Mismatch>) {
  Replay { upgrade, instance, state, .. } = replay
  if mismatches.all(each => upgrade.undo_of(each.action) is none) { return }

  causes = last_causes(replay)
  performed = Set.of(replay.performed())

  // How many more times each action that's new to the record could be issued without being early.
  var room = Counts(actions.waived_actions(replay))
  var reported = List<Mismatch>()
  for mismatch in mismatches {
    extra = mismatch.performed - mismatch.required
    if extra > 0
        and upgrade.undo_of(mismatch.action) is some(undo)
        and causes.get(mismatch.action) is some(position)
        // Like any catch-up, it mustn't repeat an action, or be repeated after the move.
        and not performed.has(undo)
        and (extra <= room.of(undo) or not upgrade.target_outlook.may_perform(state, undo)) {
      catch_up.grow_by(extra, CatchUp { action: undo, cause: instance.event_at(position) })
      room.subtract(List.filled(extra, undo))
    } else {
      reported.push(mismatch)
    }
  }

  mismatches = reported
}

// Returns, for each action, the position of the last kept event on which the old definition called
// for it. A search for each action would be slow for a long history with many undos.
fn last_causes(replay: Replay) -> Map<Text, Size> {
  var causes = Map<Text, Size>()
  for step in replay.steps {
    for action in replay.old_actions(step.position) { causes[action] = step.position }
  }

  causes
}
