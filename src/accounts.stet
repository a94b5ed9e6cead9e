// Works out which entries of an instance's `performed` still count. Those that are settled don't,
// and nor do those that a dropped detour gave back. ledger.stet says the same a second way, for the
// claims.

import ./counts { Counts }
import ./instance { Instance }
import ./ledger { times }
import ./replay { Replay, drops_only_detours }
import ./settlements

// Returns the performed actions that belong to dropped detours, including earlier upgrades' ones.
// If an action was performed less often than the old definition called for, it's taken to be the
// detour that went without, since the other guess could let a real charge be repeated.
internal fn spent_on_detours(replay: Replay) -> List<Text> {
  proved require not replay.is_blocked
  claim every action: Text {
    times(result, action) == ledger.spent(replay.upgrade, replay.instance, replay.dropped, action)
  }

  proof drops_only_detours(replay)
  earlier = replay.upgrade.action_names(spent_earlier(replay.instance))
  if earlier.is_empty() and replay.dropped.is_empty() { return [] }

  var spare = unsettled(replay)
  spare.subtract(replay.kept_actions())
  waived = Set.of(replay.instance.waived)
  happened = replay.dropped.filter(event => not waived.has(event.position))
  spare.cover(earlier + replay.called_for(happened))
}

// An entry that's no longer in `performed`, as when a queued action failed, would otherwise excuse
// another action that's renamed to the same name.
fn spent_earlier(instance: Instance) -> List<Text> {
  claim result == ledger.spent_earlier(instance)

  if instance.spent_on_detours.is_empty() { return [] }
  var left = Counts(instance.performed)
  left.subtract(settlements.entries(instance))
  left.cover(instance.spent_on_detours)
}

// Counts what was performed, other than in settlements.
internal fn unsettled(replay: Replay) -> Counts {
  claim every action: Text {
    result.of(action) == ledger.unsettled(replay.upgrade, replay.instance, action)
  }

  claim every action: Text {
    result.by_action.has(action) == replay.upgrade.renamed(replay.instance.performed).has(action)
  }

  var counts = Counts(replay.performed())
  counts.subtract(replay.upgrade.action_names(settlements.entries(replay.instance)))
  counts
}

// Returns the actions that count as real, although a dropped detour may have given one back.
internal fn in_doubt(replay: Replay) -> Set<Text> {
  proved require not replay.is_blocked
  claim every action: Text {
    result.has(action)
      == ledger.is_in_doubt(replay.upgrade, replay.instance, replay.dropped, action)
  }

  Replay { upgrade, instance, dropped, .. } = replay
  earlier = upgrade.action_names(instance.in_doubt)
  possible = upgrade.action_names(spent_earlier(instance)) + replay.called_for(dropped)
  if possible.is_empty() { return Set.of(earlier) }

  var uncredited = Counts(possible)
  uncredited.subtract(spent_on_detours(replay))
  real = standing(replay)
  Set.of(earlier + possible.filter(action => uncredited.of(action) > 0 and real.of(action) > 0))
}

// Counts what was performed, other than on dropped detours or in settlements.
internal fn standing(replay: Replay) -> Counts {
  proved require not replay.is_blocked
  claim every action: Text {
    result.of(action) == ledger.standing(replay.upgrade, replay.instance, replay.dropped, action)
  }

  claim every action: Text {
    result.by_action.has(action) == replay.upgrade.renamed(replay.instance.performed).has(action)
  }

  var counts = unsettled(replay)
  counts.subtract(spent_on_detours(replay))
  counts
}

// Returns how many more times each action was performed than the replay and the detours account
// for, which is negative if it was performed fewer times.
internal fn balance(replay: Replay) -> Map<Text, Int> {
  proved require not replay.is_blocked
  claim every action: Text {
    (result.get(action) else 0)
      == ledger.standing(replay.upgrade, replay.instance, replay.dropped, action)
        - times(replay.required(replay.steps.size), action)
  }

  var counts = standing(replay)
  counts.subtract(replay.required_actions())
  counts.by_action.filter((_, count) => count != 0)
}
