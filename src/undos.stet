// Undoes the actions that were performed more often than the new definition calls for.

import ./accounts
import ./catch_ups { CatchUp }
import ./counts { Counts }
import ./detours
import ./entries
import ./instance { Instance, PastEvent }
import ./ledger { times }
import ./mismatches { Mismatch, are_mismatches }
import ./replay { Replay, drops_only_detours, was_called_for }
import ./settlements { Settlement }
import ./upgrade { Upgrade }

// How one mismatch is undone: by the same undo, once for each extra time. Its cause is the last
// kept event that called for the undone action.
internal data Undo { settles: Settlement, cause: PastEvent, extra: Size }

// What decides whether a mismatch is undone.
data Facts {
  causes: Map<Text, PastEvent>,
  in_doubt: Set<Text>,
  performed: Set<Text>,
  // The actions of the migration's ordinary catch-ups.
  missed: Set<Text>,
  // How many more times each action that lies ahead could be issued without being early. That's as
  // often as waived events account for it.
  room: Counts,
}

// The rule for when to undo. Returns none if the mismatch is to be reported.
fn undo_for(replay: Replay, facts: Facts, mismatch: Mismatch) -> Undo? {
  Mismatch { action, performed, required } = mismatch
  undo = try replay.upgrade.undo_of(action)

  // There has to be something to give back, which a kept event called for and no detour may have
  // given back already.
  if performed <= required { return none }
  cause = try facts.causes.get(action)
  if facts.in_doubt.has(action) { return none }

  // Like any catch-up, it mustn't repeat an action, or be repeated after the move.
  if facts.performed.has(undo) or facts.missed.has(undo) { return none }
  extra = performed - required
  if lies_ahead(replay, undo) and extra > facts.room.of(undo) { return none }

  Undo { settles: Settlement { action, undo }, cause, extra }
}

fn lies_ahead(replay: Replay, action: Str) -> Bool {
  replay.upgrade.target_outlook.may_perform(replay.state, action)
}

// Takes out each mismatch that can be undone, and returns their undos. The migration's ordinary
// catch-ups are `missed`.
internal fn issue(replay: Replay, missed: [Text], edit mismatches: List<Mismatch>) -> List<Undo> {
  proved require not replay.is_blocked
  proved require are_mismatches(replay.upgrade, replay.instance, replay.dropped, mismatches)

  // Each mismatch is either undone in full, or left for a reason.
  spec settled = all_settled_by(result)
  claim settle_the_rest(replay.upgrade, replay.instance, replay.dropped, settled, mismatches)
  claim every each in mismatches {
    may_be_left(replay.upgrade, replay.instance, replay.dropped, replay.state, missed, each)
  }

  // Nothing is given back twice.
  claim are_safe(replay.upgrade, replay.instance, replay.dropped, settled)

  // No undo is on record, or is an ordinary catch-up.
  claim every each in settled {
    not replay.upgrade.renamed(replay.instance.performed).has(each.undo)
      and not missed.has(each.undo)
  }

  // No undo becomes early.
  claim every action: Text {
    if replay.upgrade.target.can_perform(replay.state, action) {
      times(settled.map(each => each.undo), action)
        <= times(entries.waived_actions(replay.entries), action)
    }
  }

  Replay { upgrade, instance, state, .. } = replay
  spec var undone = List<Mismatch>()
  listed = mismatches.filter(each => upgrade.undo_of(each.action) is not none)
  if listed.is_empty() {
    prove are_those_of(upgrade, undone, [])
    return []
  }

  proof drops_only_detours(replay)
  var facts = Facts {
    causes: replay.last_causes(listed.map(each => each.action)),
    in_doubt: accounts.in_doubt(replay),
    performed: Set.of(replay.performed()),
    missed: Set.of(missed),
    room: Counts(replay.waived_actions()),
  }

  var undos = List<Undo>(), reported = List<Mismatch>()
  for at, mismatch in mismatches {
    invariant is_permutation(reported + undone, mismatches[..at])
    invariant are_those_of(upgrade, undone, all_settled_by(undos))
    invariant every each in undone { not facts.in_doubt.has(each.action) }
    invariant every each in reported {
      may_be_left(upgrade, instance, replay.dropped, state, missed, each)
    }

    invariant every each in all_settled_by(undos) {
      not facts.performed.has(each.undo) and not missed.has(each.undo)
    }

    invariant every action: Text {
      if upgrade.target.can_perform(state, action) {
        facts.room.of(action) >= 0
          and facts.room.of(action)
            == times(entries.waived_actions(replay.entries), action)
              - times(all_settled_by(undos).map(each => each.undo), action)
      }
    }

    if undo_for(replay, facts, mismatch) is some(undo) {
      if lies_ahead(replay, undo.settles.undo) {
        facts.room.subtract(List.filled(undo.extra, undo.settles.undo))
      }

      proof is_issued_each_extra_time(undos, undo)
      undos.push(undo)
      spec undone += [mismatch]
    } else {
      reported.push(mismatch)
    }
  }

  proof permutation_distinct(reported + undone, mismatches, each => each.action)
  prove are_mismatches(upgrade, instance, replay.dropped, reported + undone)
  proof are_undone_safely(upgrade, instance, replay.dropped, undone, all_settled_by(undos))
  mismatches = reported
  undos
}

internal fn catch_ups_of(undos: [Undo]) -> List<CatchUp> {
  claim result.map(each => each.action) == all_settled_by(undos).map(each => each.undo)

  var issued = List<CatchUp>()
  for undo in undos {
    issued.grow_by(undo.extra, CatchUp { action: undo.settles.undo, cause: undo.cause })
  }

  issued
}

internal fn settlements_of(undos: [Undo]) -> List<Settlement> {
  claim result == all_settled_by(undos)

  var settled = List<Settlement>()
  for undo in undos { settled.grow_by(undo.extra, undo.settles) }

  settled
}

spec fn all_settled_by(undos: [Undo]) -> [Settlement] {
  undos.flat_map(undo => range_list(0, undo.extra).map(_ => undo.settles))
}

proof fn is_issued_each_extra_time(earlier: [Undo], undo: Undo) {
  claim every action: Text {
    times(all_settled_by(earlier + [undo]).map(each => each.undo), action)
      == times(all_settled_by(earlier).map(each => each.undo), action)
        + if action == undo.settles.undo { undo.extra } else { 0 }
  }
}

// Whether these settle just those mismatches that aren't reported.
pub spec fn settle_the_rest(
  upgrade: Upgrade,
  instance: Instance,
  dropped: [PastEvent],
  settled: [Settlement],
  reported: [Mismatch],
) -> Bool {
  any undone: List<Mismatch> {
    are_those_of(upgrade, undone, settled)
      and are_mismatches(upgrade, instance, dropped, reported + undone)
  }
}

// Whether each mismatch is an excess of a listed action, and has its undo once for each extra time.
spec fn are_those_of(upgrade: Upgrade, undone: [Mismatch], settled: [Settlement]) -> Bool {
  (every each in undone { is_listed_excess(upgrade, each) })
    and settled == undone.flat_map(each => due_for(upgrade, each))
}

spec fn is_listed_excess(upgrade: Upgrade, mismatch: Mismatch) -> Bool {
  mismatch.performed > mismatch.required and upgrade.undo_of(mismatch.action) is not none
}

spec fn due_for(upgrade: Upgrade, mismatch: Mismatch) -> [Settlement] {
  undo = upgrade.undo_of(mismatch.action) else return []
  range_list(mismatch.required, mismatch.performed)
    .map(_ => Settlement { action: mismatch.action, undo })
}

// Whether no undone action is in doubt, or is undone more often than it counts as performed.
spec fn are_safe(
  upgrade: Upgrade,
  instance: Instance,
  dropped: [PastEvent],
  settled: [Settlement],
) -> Bool {
  every each in settled {
    not ledger.is_in_doubt(upgrade, instance, dropped, each.action)
      and settled.count(other => other.action == each.action)
        <= ledger.standing(upgrade, instance, dropped, each.action)
  }
}

proof fn are_undone_safely(
  upgrade: Upgrade,
  instance: Instance,
  dropped: [PastEvent],
  undone: [Mismatch],
  settled: [Settlement],
) {
  require are_those_of(upgrade, undone, settled), undone.all_distinct(each => each.action)
  require every each in undone {
    not ledger.is_in_doubt(upgrade, instance, dropped, each.action)
      and each.performed == ledger.standing(upgrade, instance, dropped, each.action)
      and each.required >= 0
  }

  claim are_safe(upgrade, instance, dropped, settled)
  claim every each in settled { undone.any(other => other.action == each.action) }

  if undone.last() is some(last) {
    rest = undone[..undone.size - 1]
    earlier = rest.flat_map(each => due_for(upgrade, each))
    added = due_for(upgrade, last)
    are_undone_safely(upgrade, instance, dropped, rest, earlier)
    prove settled == earlier + added
    prove every each in earlier { each.action != last.action }
    prove added.size <= last.performed and every each in added { each.action == last.action }
  }
}

// A listed excess is only left if no kept event called for it, it's in doubt, or its undoing action
// is on record, is an ordinary catch-up or lies ahead of the new state.
pub spec fn may_be_left(
  upgrade: Upgrade,
  instance: Instance,
  dropped: [PastEvent],
  state: Str,
  missed: [Text],
  mismatch: Mismatch,
) -> Bool {
  undo = upgrade.undo_of(mismatch.action) else return true
  mismatch.performed <= mismatch.required
    or not was_called_for(upgrade, detours.without(instance.history, dropped), mismatch.action)
    or ledger.is_in_doubt(upgrade, instance, dropped, mismatch.action)
    or upgrade.renamed(instance.performed).has(undo)
    or missed.has(undo)
    or upgrade.target.can_perform(state, undo)
}
