// Moves running instances of a state machine onto a revised definition, when their histories allow
// it. The package only decides: saving instances, performing actions and running timers are left to
// its caller.

pub module

import ./src/assumptions
import ./src/catch_ups
import ./src/definition
import ./src/detours
import ./src/entries
import ./src/instance as instances
import ./src/ledger
import ./src/mismatches
import ./src/outcome as outcomes
import ./src/settlements
import ./src/surplus
import ./src/timers
import ./src/undos
import ./src/upgrade as upgrades

pub type Assumption = assumptions.Assumption

pub type Transition = definition.Transition
pub type Definition = definition.Definition
pub type DefinitionError = definition.DefinitionError

pub type Changes = upgrades.Changes
pub type AssumedStep = assumptions.AssumedStep
pub type StepKind = assumptions.StepKind
pub type Upgrade = upgrades.Upgrade
pub type UpgradeError = upgrades.UpgradeError

pub type Instance = instances.Instance
pub type Timer = instances.Timer
pub type PastEvent = instances.PastEvent
pub type Settlement = settlements.Settlement
pub type Fault = instances.Fault

pub type Outcome = outcomes.Outcome
pub type Migration = outcomes.Migration
pub type AssumedEvent = entries.AssumedEvent
pub type CatchUp = catch_ups.CatchUp
pub type Mismatch = mismatches.Mismatch
pub type TimerChange = timers.TimerChange
pub type Deadline = timers.Deadline
pub type Deferral = outcomes.Deferral
pub type Reason = outcomes.Reason

// Says what `migrate` would do, and changes nothing.
//
// Its claims are under the same headings as the rules in README.md's "What's proved", in the same
// order.
pub fn plan(upgrade: Upgrade, instance: Instance, now: Moment) -> Outcome {
  // ---- Who moves ----

  // A migrated instance gets the new version, so a second run leaves it alone.
  claim (result is :already_current) == (instance.version == upgrade.target.version)
  claim if result is :migrated(done) { done.instance.version == upgrade.target.version }

  // Any other instance is invalid if it contradicts the old definition, and only then.
  claim result is :already_current
    or (result is :invalid(_)) == not instance.is_valid_under(upgrade.source)

  // A legal history is never refused as an illegal one. The other reason to defer an instance is
  // under "Early actions".
  claim if result is :deferred(deferral) and deferral.reason is :illegal_in(_) {
    not upgrade.allows(instance.history)
  }

  // ---- Histories ----

  // The new history is legal, and ends in the new state.
  claim if result is :migrated(done) {
    upgrade.target.state_after(done.instance.history) == done.instance.state
  }

  // It's the translation of the events that weren't dropped, with the steps that they need. Only
  // detours are dropped, so the old definition would have taken what's left to the same state.
  claim if result is :migrated(done) {
    kept = detours.without(instance.history, done.dropped)
    done.instance.history == upgrade.translated(kept)
      and detours.may_drop(upgrade, instance.history, done.dropped)
      and upgrade.source.state_after(kept) == instance.state
  }

  // Nothing but ignored events is left out, unless there's a safe point and a need for it.
  claim if result is :migrated(done)
      and (upgrade.allows(instance.history) or upgrade.has_no_safe_points()) {
    done.instance.history == upgrade.translated(instance.history)
  }

  // ---- Assumed steps ----

  // Nobody skips a step that's still ahead of them. Each event of the new history is an old one,
  // with its own waiver and no other, or else a listed step on the way to an old event that needed
  // it. The migration lists just those steps.
  claim if result is :migrated(done) {
    taken = entries.before(upgrade, instance, done.dropped, instance.history.size)
    done.instance.history == entries.events_of(taken)
      and entries.are_a_run_of(upgrade.target, taken)
      and entries.are_justified(upgrade, instance, taken)
      and entries.are_the_assumed(done.assumed, instance, taken)
  }

  // ---- Waivers ----

  // The instance stores the waivers of those same events, and no others.
  claim if result is :migrated(done) {
    taken = entries.before(upgrade, instance, done.dropped, instance.history.size)
    entries.are_the_waived(done.instance.waived, taken)
  }

  // ---- Blocking events ----

  // The event that blocks is one of its own, which the named state refuses. Without safe points,
  // that's the state where the events before it lead, so it's the first illegal one.
  claim if result is :deferred(deferral) and deferral.reason is :illegal_in(state) {
    deferral.blocking_event is some(event)
      and upgrade.is_stuck_at(instance.history, event.position, state)
      and instance.history.get(event.position) == event.name
  }

  // ---- Catch-ups ----

  // No performed action is issued again, and each one stays on record.
  claim if result is :migrated(done) {
    every action in upgrade.renamed(instance.performed) {
      done.instance.performed.has(action) and every each in done.catch_up { each.action != action }
    }
  }

  // The catch-ups are just what its new history calls for, other than on waived events, and it
  // never performed, in order, and then the undos. They're added to its record, and nothing else
  // is.
  claim if result is :migrated(done) {
    performed = upgrade.renamed(instance.performed)
    owed = upgrade.target.owed_actions(done.instance.history, done.instance.waived)
    missed = owed.filter(action => not performed.has(action))
    undone = done.instance.settled[ledger.settled(instance).size..]
    issued = done.catch_up.map(each => each.action)
    issued == missed + undone.map(each => each.undo)
      and done.instance.performed == performed + issued
  }

  // ---- Early actions ----

  // Nobody is moved to where an action that they performed early could be repeated.
  claim if result is :migrated(done) {
    every action: Text { not ledger.is_early(upgrade, instance, done.dropped, action) }
  }

  // Nobody is deferred for an action that isn't early. For a legal history, `dropped` is empty.
  claim if result is :deferred(deferral) and deferral.reason is :would_repeat(action) {
    any dropped: List<PastEvent> {
      detours.may_drop(upgrade, instance.history, dropped)
        and ledger.is_early(upgrade, instance, dropped, action)
    }
  }

  // Nobody is charged twice, going by the stored instance alone. If it can still be charged, it
  // hasn't been charged more often than its history calls for, even with the catch-ups, except for
  // what was spent on detours or is settled.
  claim if result is :migrated(done) {
    Instance { state, history, performed, spent_on_detours, settled, .. } = done.instance
    every action: Text {
      if upgrade.target.can_perform(state, action) {
        ledger.times(performed, action)
            - ledger.times(spent_on_detours + ledger.halves(settled), action)
          <= ledger.times(upgrade.target.actions_of(history), action)
      }
    }
  }

  // That holds whatever is said to be spent on detours. A charge that the old definition made on an
  // event which was kept is a real one, so unless it was undone, it's never still to come.
  claim if result is :migrated(done) {
    kept = detours.without(instance.history, done.dropped)
    every action: Text {
      called_for = ledger.times(upgrade.renamed(upgrade.source.actions_of(kept)), action)
      if upgrade.target.can_perform(done.instance.state, action) {
        min(called_for, ledger.unsettled(upgrade, instance, action))
          <= ledger.times(upgrade.target.actions_of(done.instance.history), action)
      }
    }
  }

  // ---- Mismatches ----

  // The mismatches are just the performed actions whose counts differ from what's required, apart
  // from those whose listed undo is issued once for each extra time. Nothing else is undone.
  claim if result is :migrated(done) {
    undone = done.instance.settled[ledger.settled(instance).size..]
    undos.settle_the_rest(upgrade, instance, done.dropped, undone, done.mismatches)
  }

  // ---- Undos ----

  // The claim above says which undos may be issued. None of those is held back without a reason.
  claim if result is :migrated(done) {
    owed = upgrade.target.owed_actions(done.instance.history, done.instance.waived)
    missed = owed.filter(action => not upgrade.renamed(instance.performed).has(action))
    every each in done.mismatches {
      undos.may_be_left(upgrade, instance, done.dropped, done.instance.state, missed, each)
    }
  }

  // Nothing is given back twice. What's undone now isn't in doubt, its undo isn't owed anyway, and
  // the record has enough of it besides all that was settled or given back.
  claim if result is :migrated(done) {
    Instance { history, waived, spent_on_detours, in_doubt, settled, .. } = done.instance
    earlier = ledger.settled(instance)
    undone = settled[earlier.size..]
    every each in undone {
      not in_doubt.has(each.action)
        and not upgrade.target.owed_actions(history, waived).has(each.undo)
        and undone.count(other => other.action == each.action)
            + ledger.times(spent_on_detours, each.action)
          <= ledger.unsettled(upgrade, instance, each.action)
    }
  }

  // ---- Settlements ----

  // It first stores the earlier settlements that the record still has. The rest are this
  // migration's undos, as "Catch-ups" and "Mismatches" say.
  claim if result is :migrated(done) {
    earlier = ledger.settled(instance)
    ledger.halves(done.instance.settled.first_items(earlier.size))
      == upgrade.renamed(ledger.halves(earlier))
  }

  // ---- Detours and doubts ----

  // It stores just what was spent on dropped detours, for the next upgrade.
  claim if result is :migrated(done) {
    every action: Text {
      ledger.times(done.instance.spent_on_detours, action)
        == ledger.spent(upgrade, instance, done.dropped, action)
    }
  }

  // No real charge is written off on account of a step that never happened. Nothing counts as
  // given back unless it did before, or a dropped event that wasn't waived called for it.
  claim if result is :migrated(done) {
    happened = done.dropped.filter(event => not instance.waived.has(event.position))
    earlier = upgrade.renamed(ledger.spent_earlier(instance))
    every action: Text {
      ledger.times(done.instance.spent_on_detours, action)
        <= ledger.times(earlier + ledger.called_for(upgrade, instance.history, happened), action)
    }
  }

  // What an earlier upgrade counted as given back is still so, or else is in doubt.
  claim if result is :migrated(done) {
    every action: Text {
      earlier = ledger.times(upgrade.renamed(ledger.spent_earlier(instance)), action)
      done.instance.in_doubt.has(action)
        or ledger.times(done.instance.spent_on_detours, action)
          >= min(earlier, ledger.unsettled(upgrade, instance, action))
    }
  }

  // It stores each doubt, new or old, and no others.
  claim if result is :migrated(done) {
    every action: Text {
      done.instance.in_doubt.has(action)
        == ledger.is_in_doubt(upgrade, instance, done.dropped, action)
    }
  }

  // ---- Timers ----

  // It has one timer for each timed event of its new state, and each survivor keeps its start.
  claim if result is :migrated(done) {
    timers.keep_their_starts(upgrade, instance.timers, done.instance.timers, now)
      and timers.are_those_of(upgrade, done.instance.state, done.instance.timers)
  }

  // A scheduler that obeys the changes fires each timer at its start plus its new delay, and fires
  // nothing else.
  claim if result is :migrated(done) {
    timers.reschedule(upgrade, instance, done.instance, done.timer_changes)
      and timers.are_truthful(upgrade, instance, done.instance, done.timer_changes)
  }

  // ---- No call hangs or panics ----

  // One instance can't stop a batch. The exception is a count of actions that passes 2^63.
  claim never panics except [surplus.count_overflowed]
  claim terminates

  outcomes.decide(upgrade, instance, now)
}

// Moves an instance onto the new definition if it can, and otherwise leaves it as it is. Timers
// that are new to it start at `now`.
pub fn migrate(upgrade: Upgrade, edit instance: Instance, now: Moment) -> Outcome {
  // So every claim of `plan` holds here too, and an instance that doesn't migrate is unchanged.
  claim result == plan(upgrade, old instance, now)
  claim instance == if result is :migrated(migration) { migration.instance } else { old instance }
  claim never panics except [surplus.count_overflowed]
  claim terminates

  outcome = plan(upgrade, instance, now)
  if outcome is :migrated(migration) { instance = migration.instance }
  outcome
}
