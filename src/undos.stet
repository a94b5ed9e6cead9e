// Undoes the actions that were performed more often than the new definition calls for.

import ./accounts
import ./catch_ups { CatchUp }
import ./counts { Counts }
import ./detours
import ./entries
import ./instance { Instance, PastEvent }
import ./ledger { times }
import ./mismatches { Mismatch, are_mismatches }
import ./replay { Replay, drops_only_detours, was_called_for }
import ./settlements { Settlement }
import ./upgrade { Upgrade }

// The undos that a migration issues, and what each of them settles.
internal data Undos { catch_up: List<CatchUp> = [], settled: List<Settlement> = [] }

// Takes out each mismatch that can be undone, and returns their undos. The migration's ordinary
// catch-ups are `missed`.
internal fn issue(replay: Replay, missed: [Text], edit mismatches: List<Mismatch>) -> Undos {
  proved require not replay.is_blocked
  proved require are_mismatches(replay.upgrade, replay.instance, replay.dropped, mismatches)

  spec issued = result.catch_up.map(each => each.action)
  claim issued == result.settled.map(each => each.undo)
  claim settle_the_rest(replay.upgrade, replay.instance, replay.dropped, result.settled, mismatches)
  claim every each in mismatches {
    may_be_left(replay.upgrade, replay.instance, replay.dropped, replay.state, missed, each)
  }

  claim are_safe(replay.upgrade, replay.instance, replay.dropped, result.settled)
  claim every each in result.settled {
    not replay.upgrade.renamed(replay.instance.performed).has(each.undo)
      and not missed.has(each.undo)
  }

  claim every each in result.catch_up {
    not replay.performed().has(each.action) and not missed.has(each.action)
  }

  claim every action: Text {
    times(issued, action) == 0
      or times(replay.upgrade.renamed(replay.instance.performed), action) == 0
  }

  claim every action: Text {
    if replay.upgrade.target.can_perform(replay.state, action) {
      times(issued, action) <= times(entries.waived_actions(replay.entries), action)
    }
  }

  Replay { upgrade, instance, state, .. } = replay
  spec var undone = List<Mismatch>()
  listed =
    mismatches.filter(each => upgrade.undo_of(each.action) is not none).map(each => each.action)
  if listed.is_empty() {
    prove are_those_of(upgrade, undone, [])
    return Undos {}
  }

  proof drops_only_detours(replay)
  causes = replay.last_causes(listed)
  in_doubt = accounts.in_doubt(replay)
  performed = Set.of(replay.performed() + missed)

  // How many more times each action that's new to the record could be issued without being early.
  var room = Counts(replay.waived_actions())
  var undos = List<CatchUp>(), settled = List<Settlement>(), reported = List<Mismatch>()
  for at, mismatch in mismatches {
    invariant is_permutation(reported + undone, mismatches[..at])
    invariant are_those_of(upgrade, undone, settled)
    invariant every each in undone { not in_doubt.has(each.action) }
    invariant undos.map(each => each.action) == settled.map(each => each.undo)
    invariant every each in reported {
      may_be_left(upgrade, instance, replay.dropped, state, missed, each)
    }

    invariant every each in undos { not performed.has(each.action) }
    invariant every each in settled { not performed.has(each.undo) }
    invariant every action: Text {
      room.of(action)
          == times(entries.waived_actions(replay.entries), action)
            - times(undos.map(each => each.action), action)
        and if upgrade.target.can_perform(state, action) { room.of(action) >= 0 }
    }

    extra = max(mismatch.performed, mismatch.required) - mismatch.required
    if extra > 0
        and upgrade.undo_of(mismatch.action) is some(undo)
        and causes.get(mismatch.action) is some(cause)
        and not in_doubt.has(mismatch.action)
        // Like any catch-up, it mustn't repeat an action, or be repeated after the move.
        and not performed.has(undo)
        and (extra <= room.of(undo) or not upgrade.target_outlook.may_perform(state, undo)) {
      undos.grow_by(extra, CatchUp { action: undo, cause })
      settled.grow_by(extra, Settlement { action: mismatch.action, undo })
      room.subtract(List.filled(extra, undo))
      spec undone += [mismatch]
    } else {
      reported.push(mismatch)
    }
  }

  proof permutation_distinct(reported + undone, mismatches, each => each.action)
  prove are_mismatches(upgrade, instance, replay.dropped, reported + undone)
  proof are_undone_safely(upgrade, instance, replay.dropped, undone, settled)
  mismatches = reported
  Undos { catch_up: undos, settled }
}

// Whether these settle just those mismatches that aren't reported.
pub spec fn settle_the_rest(
  upgrade: Upgrade,
  instance: Instance,
  dropped: [PastEvent],
  settled: [Settlement],
  reported: [Mismatch],
) -> Bool {
  any undone: List<Mismatch> {
    are_those_of(upgrade, undone, settled)
      and are_mismatches(upgrade, instance, dropped, reported + undone)
  }
}

// Whether each mismatch is an excess of a listed action, and has its undo once for each extra time.
spec fn are_those_of(upgrade: Upgrade, undone: [Mismatch], settled: [Settlement]) -> Bool {
  (every each in undone { is_listed_excess(upgrade, each) })
    and settled == undone.flat_map(each => due_for(upgrade, each))
}

spec fn is_listed_excess(upgrade: Upgrade, mismatch: Mismatch) -> Bool {
  mismatch.performed > mismatch.required and upgrade.undo_of(mismatch.action) is not none
}

spec fn due_for(upgrade: Upgrade, mismatch: Mismatch) -> [Settlement] {
  undo = upgrade.undo_of(mismatch.action) else return []
  range_list(mismatch.required, mismatch.performed)
    .map(_ => Settlement { action: mismatch.action, undo })
}

// Whether no undone action is in doubt, or is undone more often than it counts as performed.
spec fn are_safe(
  upgrade: Upgrade,
  instance: Instance,
  dropped: [PastEvent],
  settled: [Settlement],
) -> Bool {
  every each in settled {
    not ledger.is_in_doubt(upgrade, instance, dropped, each.action)
      and settled.count(other => other.action == each.action)
        <= ledger.standing(upgrade, instance, dropped, each.action)
  }
}

proof fn are_undone_safely(
  upgrade: Upgrade,
  instance: Instance,
  dropped: [PastEvent],
  undone: [Mismatch],
  settled: [Settlement],
) {
  require are_those_of(upgrade, undone, settled), undone.all_distinct(each => each.action)
  require every each in undone {
    not ledger.is_in_doubt(upgrade, instance, dropped, each.action)
      and each.performed == ledger.standing(upgrade, instance, dropped, each.action)
      and each.required >= 0
  }

  claim are_safe(upgrade, instance, dropped, settled)
  claim every each in settled { undone.any(other => other.action == each.action) }

  if undone.last() is some(last) {
    rest = undone[..undone.size - 1]
    earlier = rest.flat_map(each => due_for(upgrade, each))
    added = due_for(upgrade, last)
    are_undone_safely(upgrade, instance, dropped, rest, earlier)
    prove settled == earlier + added
    prove every each in earlier { each.action != last.action }
    prove added.size <= last.performed and every each in added { each.action == last.action }
  }
}

// A listed excess is only left if no kept event called for it, it's in doubt, or its undoing action
// is on record, is an ordinary catch-up or lies ahead of the new state.
pub spec fn may_be_left(
  upgrade: Upgrade,
  instance: Instance,
  dropped: [PastEvent],
  state: Str,
  missed: [Text],
  mismatch: Mismatch,
) -> Bool {
  undo = upgrade.undo_of(mismatch.action) else return true
  mismatch.performed <= mismatch.required
    or not was_called_for(upgrade, detours.without(instance.history, dropped), mismatch.action)
    or ledger.is_in_doubt(upgrade, instance, dropped, mismatch.action)
    or upgrade.renamed(instance.performed).has(undo)
    or missed.has(undo)
    or upgrade.target.can_perform(state, undo)
}
