// Compares the actions that the new definition would have required with those already performed.

import ./entries
import ./instance { Instance, PastEvent }
import ./ledger { times }
import ./replay { Replay, drops_only_detours, has_the_new_history, keeps_its_new_state }
import ./settlements
import ./upgrade { Upgrade }

// An action that the new definition would have performed on a past event, and that never was.
// For an assumed step, the cause is the old event that needed it. An undo is a catch-up too, and
// its cause is the last kept event that called for the undone action.
pub data CatchUp { action: Text, cause: PastEvent }

// An action that was performed, but not as many times as the new definition would have required.
// One that's reported was neither issued again nor undone. The times that were spent on dropped
// detours don't count, and nor do those that are settled. A waived event's actions are optional, so
// `required` is the nearest count that would have done.
pub data Mismatch { action: Text, performed: Int, required: Int }

pub Mismatch is Shown {
  fn text(self) -> Text { "{@action}: {@performed} performed, {@required} required" }
}

// How many times each action occurs in a list.
internal type Counts { by_action: Map<Text, Int> }

internal fn Counts.new(actions: [Text]) -> Counts {
  claim every action: Text { result.of(action) == times(actions, action) }
  claim every action: Text { result.by_action.has(action) == actions.has(action) }

  var by_action = Map<Text, Int>()
  for action in actions { by_action.increment(action) }

  Counts { by_action }
}

internal fn Counts.of(self, action: Str) -> Int { @by_action.get(action) else 0 }

internal fn Counts.subtract(edit self, actions: [Text]) {
  proved require every action in actions { @of(action) - actions.size >= Int.min_value() }
  claim never panics
  claim every action: Text {
    @of(action) == (old self).of(action) - times(actions, action)
  }

  claim every action: Text {
    @by_action.has(action) == ((old @by_action).has(action) or actions.has(action))
  }

  for at, action in actions {
    invariant every name: Text {
      @by_action.has(name) == ((old @by_action).has(name) or actions[..at].has(name))
    }

    invariant every name: Text {
      @of(name) == (old self).of(name) - times(actions[..at], name)
    }

    @by_action.get_or_insert(action, 0) -= 1
  }
}

// Returns those of the actions that there's a count left for, using up one for each.
fn Counts.cover(self, actions: [Text]) -> List<Text> {
  claim every action: Text {
    times(result, action) == max(0, min(@of(action), times(actions, action)))
  }

  claim every record: List<Text>, taken: List<Text> {
    if every action: Text { @of(action) == times(record, action) - times(taken, action) } {
      result == ledger.among(actions, record, taken)
    }
  }

  var covered = List<Text>(), left = copy self
  for at, action in actions {
    invariant every name: Text { left.of(name) == @of(name) - times(covered, name) }
    invariant every name: Text {
      times(covered, name) == max(0, min(@of(name), times(actions[..at], name)))
    }

    if left.of(action) > 0 {
      left.subtract([action])
      covered.push(action)
    }
  }

  covered
}

internal fn catch_up(replay: Replay) -> List<CatchUp> {
  proved require not replay.is_blocked
  claim every each in result { not replay.performed().has(each.action) }
  claim result.map(each => each.action) == unperformed(replay, entries.owed_actions(replay.entries))

  // No catch-up takes a count past what's required, or uses up the share of the waived events.
  claim every action: Text {
    record = replay.upgrade.renamed(replay.instance.performed)
    times(record + result.map(each => each.action), action)
        <= max(times(record, action), times(replay.required(replay.steps.size), action))
      and (times(result.map(each => each.action), action) == 0 or times(record, action) == 0)
      and times(result.map(each => each.action), action)
          + times(entries.waived_actions(replay.entries), action)
        <= times(replay.required(replay.steps.size), action)
  } by {
    has_the_new_history(replay)
    entries.are_owed_or_waived(replay.entries, action)
    prove times(unperformed(replay, entries.owed_actions(replay.entries)), action)
      <= times(entries.owed_actions(replay.entries), action)
  }

  // Nothing that was owed is left both unperformed and unissued.
  claim every entry in replay.entries {
    every action in entry.row.actions {
      entry.is_waived or replay.performed().has(action) or any each in result {
        each.action == action and each.cause.position == entry.position
      }
    }
  }

  performed = Set.of(replay.performed())
  var missed = List<CatchUp>()
  for at, entry in replay.entries {
    invariant missed.map(each => each.action)
      == unperformed(replay, entries.owed_actions(replay.entries[..at]))

    if entry.is_waived { continue }
    for next, action in entry.row.actions {
      invariant missed.map(each => each.action)
        == unperformed(replay, entries.owed_actions(replay.entries[..at]))
          + unperformed(replay, entry.row.actions[..next])

      if not performed.has(action) {
        missed.push(CatchUp { action, cause: replay.instance.event_at(entry.position) })
      }
    }
  }

  missed
}

spec fn unperformed(replay: Replay, actions: [Text]) -> [Text] {
  actions.filter(action => not replay.upgrade.renamed(replay.instance.performed).has(action))
}

// Returns them in the order in which their actions first appear in the record.
internal fn mismatches(replay: Replay) -> List<Mismatch> {
  proved require not replay.is_blocked
  claim are_mismatches(replay.upgrade, replay.instance, replay.dropped, result)

  proof drops_only_detours(replay)
  proof has_the_new_history(replay)
  prove every action: Text {
    times(entries.actions_of(replay.entries), action)
        - times(entries.waived_actions(replay.entries), action)
      == ledger.owed(replay.upgrade, replay.instance, replay.dropped, action)
  } by {
    entries.are_owed_or_waived(replay.entries, action)
  }

  required = Counts(required_actions(replay))
  optional = Counts(waived_actions(replay))
  standing(replay).by_action
    .map((action, performed) => {
      most = required.of(action)
      Mismatch { action, performed, required: performed.clamp(most - optional.of(action), most) }
    })
    .filter(each => each.performed != each.required)
}

pub spec fn are_mismatches(
  upgrade: Upgrade,
  instance: Instance,
  dropped: [PastEvent],
  listed: [Mismatch],
) -> Bool {
  listed.all_distinct(each => each.action)
    and (every each in listed {
      each.performed == ledger.standing(upgrade, instance, dropped, each.action)
        and each.required == ledger.nearest_allowed(upgrade, instance, dropped, each.action)
    })
    and every action: Text {
      listed.any(each => each.action == action)
        == (upgrade.renamed(instance.performed).has(action)
          and ledger.standing(upgrade, instance, dropped, action)
            != ledger.nearest_allowed(upgrade, instance, dropped, action))
    }
}

// Returns the performed actions that belong to dropped detours, including earlier upgrades' ones.
// If an action was performed less often than the old definition called for, it's taken to be the
// detour that went without, since the other guess could let a real charge be repeated.
internal fn spent_on_detours(replay: Replay) -> List<Text> {
  proved require not replay.is_blocked
  claim every action: Text {
    times(result, action) == ledger.spent(replay.upgrade, replay.instance, replay.dropped, action)
  }

  proof drops_only_detours(replay)
  earlier = replay.upgrade.action_names(spent_earlier(replay.instance))
  if earlier.is_empty() and replay.dropped.is_empty() { return [] }

  var spare = unsettled(replay)
  spare.subtract(replay.kept_actions())
  waived = Set.of(replay.instance.waived)
  happened = replay.dropped.filter(event => not waived.has(event.position))
  spare.cover(earlier + replay.called_for(happened))
}

// An entry that's no longer in `performed`, as when a queued action failed, would otherwise excuse
// another action that's renamed to the same name.
fn spent_earlier(instance: Instance) -> List<Text> {
  claim result == ledger.spent_earlier(instance)

  if instance.spent_on_detours.is_empty() { return [] }
  var left = Counts(instance.performed)
  left.subtract(settlements.entries(instance))
  left.cover(instance.spent_on_detours)
}

// Counts what was performed, other than in settlements.
fn unsettled(replay: Replay) -> Counts {
  claim every action: Text {
    result.of(action) == ledger.unsettled(replay.upgrade, replay.instance, action)
  }

  claim every action: Text {
    result.by_action.has(action) == replay.upgrade.renamed(replay.instance.performed).has(action)
  }

  var counts = Counts(replay.performed())
  counts.subtract(replay.upgrade.action_names(settlements.entries(replay.instance)))
  counts
}

// Returns the actions that count as real, although a dropped detour may have given one back.
internal fn in_doubt(replay: Replay) -> Set<Text> {
  proved require not replay.is_blocked
  claim every action: Text {
    result.has(action)
      == ledger.is_in_doubt(replay.upgrade, replay.instance, replay.dropped, action)
  }

  Replay { upgrade, instance, dropped, .. } = replay
  earlier = upgrade.action_names(instance.in_doubt)
  possible = upgrade.action_names(spent_earlier(instance)) + replay.called_for(dropped)
  if possible.is_empty() { return Set.of(earlier) }

  var uncredited = Counts(possible)
  uncredited.subtract(spent_on_detours(replay))
  real = standing(replay)
  Set.of(earlier + possible.filter(action => uncredited.of(action) > 0 and real.of(action) > 0))
}

// Counts what was performed, other than on dropped detours or in settlements.
fn standing(replay: Replay) -> Counts {
  proved require not replay.is_blocked
  claim every action: Text {
    result.of(action) == ledger.standing(replay.upgrade, replay.instance, replay.dropped, action)
  }

  claim every action: Text {
    result.by_action.has(action) == replay.upgrade.renamed(replay.instance.performed).has(action)
  }

  var counts = unsettled(replay)
  counts.subtract(spent_on_detours(replay))
  counts
}

// Returns how many more times each action was performed than the replay and the detours account
// for, which is negative if it was performed fewer times.
internal fn surplus(replay: Replay) -> Map<Text, Int> {
  proved require not replay.is_blocked
  claim every action: Text {
    (result.get(action) else 0)
      == ledger.standing(replay.upgrade, replay.instance, replay.dropped, action)
        - times(replay.required(replay.steps.size), action)
  }

  var balance = standing(replay)
  balance.subtract(required_actions(replay))
  balance.by_action.filter((_, count) => count != 0)
}

// Returns the part of a surplus that the new definition could perform again from this state.
fn early(upgrade: Upgrade, balance: Map<Text, Int>, state: Str) -> Map<Text, Int> {
  claim every action: Text {
    result.has(action)
      == ((balance.get(action) else 0) > 0 and upgrade.target.can_perform(state, action))
  }

  balance.filter((action, count) => count > 0 and upgrade.target_outlook.may_perform(state, action))
}

// Returns the first action that the instance has performed early, if there's any.
internal fn first_early(replay: Replay) -> Text? {
  proved require not replay.is_blocked
  claim match result {
    some(action) => ledger.is_early(replay.upgrade, replay.instance, replay.dropped, action)
    none => every action: Text {
      not ledger.is_early(replay.upgrade, replay.instance, replay.dropped, action)
    }
  }

  proof drops_only_detours(replay)
  proof keeps_its_new_state(replay, replay.steps.size)
  found = early(replay.upgrade, surplus(replay), replay.state)
  if found.is_empty() { none } else { found.key_at(0) }
}

// Returns the actions that were performed less often than the old definition called for on the
// replay's steps.
pub fn lacking(replay: Replay) -> Set<Text> {
  performed = unsettled(replay)
  called_for = Counts(replay.steps.flat_map(step => replay.old_actions(step.position)))
  Set.of(called_for.by_action.filter((action, count) => count > performed.of(action)).keys())
}

// Finds the last event on which the old definition called for an action.
pub fn last_cause(replay: Replay, action: Str) -> PastEvent? {
  step = try replay.steps.last_where(each => replay.old_actions(each.position).has(action))
  replay.instance.event_at(step.position)
}

fn required_actions(replay: Replay) -> List<Text> {
  proved require not replay.is_blocked
  claim result == replay.required(replay.steps.size)

  proof has_the_new_history(replay)
  var actions = List<Text>()
  for entry in replay.entries { actions.extend(entry.row.actions) }

  actions
}

internal fn waived_actions(replay: Replay) -> List<Text> {
  claim result == entries.waived_actions(replay.entries)

  replay.entries.filter(entry => entry.is_waived).flat_map(entry => entry.row.actions)
}
