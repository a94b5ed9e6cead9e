// Decides what becomes of one instance.

import ./actions { CatchUp, Mismatch }
import ./instance { Fault, Instance, PastEvent }
import ./replay { Replay }
import ./timers { TimerChange }
import ./upgrade { Upgrade }

pub type Outcome =
  | migrated(Migration)
  | deferred(Deferral)
  // It already runs under the new definition, so there's nothing to do.
  | already_current
  // Its record can't be trusted, so nothing is concluded from it.
  | invalid(Fault)

pub data Migration {
  // The instance as it is under the new definition. Its `performed` already has the catch-up
  // actions, so save it and queue them in one transaction.
  instance: Instance,
  // What to perform now, in order.
  catch_up: List<CatchUp>,
  // What to tell the scheduler, in order.
  timer_changes: List<TimerChange>,
  mismatches: List<Mismatch>,
  // The events of the detours that were left out of its history.
  dropped: List<PastEvent>,
}

pub data Deferral {
  reason: Reason,
  // The illegal event, or the last one that called for the action which would be repeated. It's
  // none if no event did, as when the action was performed by hand.
  blocking_event: PastEvent?,
}

pub type Reason =
  // The replay reached this state of the new definition, which has no transition for the event.
  | illegal_in(state: Text)
  // This action, by its new name, has been performed, and the new definition still has it ahead.
  | would_repeat(action: Text)

pub fn decide(upgrade: Upgrade, instance: Instance, now: Moment) -> Outcome {
  if instance.version == upgrade.target.version { return :already_current }
  old_states = instance.states_under(upgrade.source) catch fault { return :invalid(fault) }
  instance.check_timers(upgrade.source) catch fault { return :invalid(fault) }

  replay = Replay(upgrade, instance.history, old_states)
  if replay.is_blocked {
    blocking_event = instance.event_at(replay.steps[replay.steps.size - 1].position)
    return :deferred(Deferral { reason: :illegal_in(replay.state), blocking_event })
  }

  early =
    actions.early(upgrade, actions.surplus(upgrade, instance, old_states, replay), replay.state)
  if not early.is_empty() {
    action = early.key_at(0)
    blocking_event = last_cause(upgrade, instance, old_states, action)
    return :deferred(Deferral { reason: :would_repeat(action), blocking_event })
  }

  :migrated(migration(upgrade, instance, old_states, replay, now))
}

fn last_cause(upgrade: Upgrade, instance: Instance, old_states: [Str], action: Str) -> PastEvent? {
  for position, event in reverse instance.history {
    if upgrade.old_actions(old_states[position], event).has(action) {
      return instance.event_at(position)
    }
  }

  none
}

fn migration(
  upgrade: Upgrade,
  instance: Instance,
  old_states: [Str],
  replay: Replay,
  now: Moment,
) -> Migration {
  catch_up = actions.catch_up(upgrade, instance, replay)
  moved = Instance {
    version: upgrade.target.version,
    state: replay.state,
    history: replay.translated(upgrade, instance.history),
    performed: upgrade.action_names(instance.performed) + catch_up.map(each => each.action),
    timers: timers.translated(upgrade, instance.timers, replay.state, now),
    spent_on_detours: actions.spent_on_detours(upgrade, instance, old_states, replay),
  }

  Migration {
    instance: moved,
    catch_up,
    timer_changes: timers.changes(upgrade, instance, moved),
    mismatches: actions.mismatches(upgrade, instance, replay),
    dropped: replay.dropped(instance.history.size).map(position => instance.event_at(position)),
  }
}
