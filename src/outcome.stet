// Decides what becomes of one instance.

import ./accounts
import ./catch_ups { CatchUp }
import ./early
import ./entries { AssumedEvent }
import ./instance { Fault, Instance, PastEvent }
import ./ledger { times }
import ./mismatches { Mismatch }
import ./replay { Replay, drops_only_detours, has_the_new_history }
import ./retry
import ./settlements
import ./timers { TimerChange }
import ./undos
import ./upgrade { Upgrade }

pub type Outcome =
  | migrated(Migration)
  | deferred(Deferral)
  // It already runs under the new definition, so there's nothing to do.
  | already_current
  // Its record can't be trusted, so nothing is concluded from it.
  | invalid(Fault)

pub data Migration {
  // The instance as it is under the new definition. Its `performed` already has the catch-up
  // actions, so save it and queue them in one transaction.
  instance: Instance,
  // What to perform now, in order. Any undos come last.
  catch_up: List<CatchUp>,
  // What to tell the scheduler, in order.
  timer_changes: List<TimerChange>,
  // One that was undone isn't listed.
  mismatches: List<Mismatch>,
  // The events of the detours that were left out of its history.
  dropped: List<PastEvent>,
  // The events that were put into its history, in order.
  assumed: List<AssumedEvent> = [],
}

pub data Deferral {
  reason: Reason,
  // The illegal event, or the last one that called for the action which would be repeated. It's
  // none if no event did, as when the action was performed by hand.
  blocking_event: PastEvent?,
  // States of the old definition, nearest first, where some run of events would let it migrate.
  retry_at: List<Text>,
}

pub type Reason =
  // The replay reached this state of the new definition, which has no transition for the event,
  // and no assumed steps that lead to one.
  | illegal_in(state: Text)
  // This action, by its new name, has been performed, and the new definition still has it ahead.
  | would_repeat(action: Text)

pub Reason is Shown {
  fn text(self) -> Text {
    match self {
      :illegal_in(state) => "its replay gets stuck in {state}"
      :would_repeat(action) => "{action} would be repeated"
    }
  }
}

// Its rules are claimed of `plan`, which is what users call.
pub fn decide(upgrade: Upgrade, instance: Instance, now: Moment) -> Outcome {
  if instance.version == upgrade.target.version { return :already_current }
  replay = Replay(upgrade, instance) catch fault { return :invalid(fault) }
  instance.check_timers(upgrade.source) catch fault { return :invalid(fault) }
  instance.check_waivers() catch fault { return :invalid(fault) }

  if replay.is_blocked {
    blocking_event = instance.event_at(replay.steps[replay.steps.size - 1].position)
    return deferred(replay, :illegal_in(replay.state), blocking_event)
  }

  proof drops_only_detours(replay)
  if early.first_action(replay) is some(action) {
    causes = replay.last_causes([action])
    return deferred(replay, :would_repeat(action), causes.get(action))
  }

  :migrated(migration(replay, now))
}

fn deferred(replay: Replay, take reason: Reason, take blocking_event: PastEvent?) -> Outcome {
  :deferred(Deferral { reason, blocking_event, retry_at: retry.states(replay) })
}

fn migration(replay: Replay, now: Moment) -> Migration {
  proved require not replay.is_blocked
  proved require replay.instance.has_timers_of(replay.upgrade.source)

  Replay { upgrade, instance, state, .. } = replay
  var reported = mismatches.of(replay)
  missed = catch_ups.of(replay)
  undone = undos.issue(replay, missed.map(each => each.action), edit reported)
  catch_up = missed + undos.catch_ups_of(undone)

  // Nothing that's issued is on record. The undos fit in what the other catch-ups leave, so none of
  // it becomes early either.
  spec record = upgrade.renamed(instance.performed)
  spec issued = catch_up.map(each => each.action)
  prove every action in issued { not record.has(action) }
  prove every action: Text {
    (times(issued, action) == 0 or times(record, action) == 0)
      and if upgrade.target.can_perform(state, action) {
        times(issued, action) <= times(replay.required(replay.steps.size), action)
      }
  }

  waived = entries.waived_positions(replay.entries)
  proof has_the_new_history(replay)
  proof entries.run_owes(upgrade.target, replay.entries, waived)
  moved = Instance {
    version: upgrade.target.version,
    state,
    history: replay.translated_history(),
    performed: replay.performed() + catch_up.map(each => each.action),
    timers: timers.translated(upgrade, instance.timers, state, now),
    spent_on_detours: accounts.spent_on_detours(replay),
    waived,
    in_doubt: accounts.in_doubt(replay).keys(),
    settled: settlements.carried_over(upgrade, instance) + undos.settlements_of(undone),
  }

  prove every action: Text {
    moved.in_doubt.has(action) == ledger.is_in_doubt(upgrade, instance, replay.dropped, action)
  }

  timer_changes = timers.changes(upgrade, instance, moved)
  Migration {
    instance: moved,
    catch_up,
    timer_changes,
    mismatches: reported,
    dropped: replay.dropped,
    assumed: entries.assumed_events(instance, replay.entries),
  }
}
