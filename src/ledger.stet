// Says how the actions that an instance performed are accounted for, once some events have been
// dropped from its history. Only claims use this. Actions go by their new names.

import ./detours
import ./entries
import ./instance { Instance, PastEvent }
import ./settlements { Settlement }
import ./upgrade { Upgrade }

// Whether the action was performed more often than the new definition has required so far, and some
// run from where the history leads would perform it again.
pub spec fn is_early(
  upgrade: Upgrade,
  instance: Instance,
  dropped: [PastEvent],
  action: Str,
) -> Bool {
  history = upgrade.translated(detours.without(instance.history, dropped))
  standing(upgrade, instance, dropped, action) > required(upgrade, instance, dropped, action)
    and upgrade.target.state_after(history) is some(state)
    and upgrade.target.can_perform(state, action)
}

// How often the new definition calls for it on the events that were kept or assumed, waived or not.
pub spec fn required(
  upgrade: Upgrade,
  instance: Instance,
  dropped: [PastEvent],
  action: Str,
) -> Int {
  history = upgrade.translated(detours.without(instance.history, dropped))
  times(upgrade.target.actions_of(history), action)
}

// The same, without the waived events.
pub spec fn owed(upgrade: Upgrade, instance: Instance, dropped: [PastEvent], action: Str) -> Int {
  taken = entries.before(upgrade, instance, dropped, instance.history.size)
  times(entries.owed_actions(taken), action)
}

// Of the counts that are no mismatch, the one that's nearest to how often it was performed.
pub spec fn nearest_allowed(
  upgrade: Upgrade,
  instance: Instance,
  dropped: [PastEvent],
  action: Str,
) -> Int {
  count = standing(upgrade, instance, dropped, action)
  least = owed(upgrade, instance, dropped, action)
  max(least, min(count, required(upgrade, instance, dropped, action)))
}

// How often it was performed, other than on detours or in settlements.
pub spec fn standing(
  upgrade: Upgrade,
  instance: Instance,
  dropped: [PastEvent],
  action: Str,
) -> Int {
  unsettled(upgrade, instance, action) - spent(upgrade, instance, dropped, action)
}

// How often it was performed, leaving out each earlier undo and the one action that it undid.
pub spec fn unsettled(upgrade: Upgrade, instance: Instance, action: Str) -> Int {
  times(upgrade.renamed(instance.performed), action)
    - times(upgrade.renamed(halves(settled(instance))), action)
}

// The stored settlements of which neither half has been struck. They go by the old names.
pub spec fn settled(instance: Instance) -> [Settlement] {
  honored(instance.settled, instance.performed)
}

// Leaves out each settlement that the record can't cover along with the ones before it.
pub spec fn honored(listed: [Settlement], record: [Text]) -> [Settlement] {
  claim every name in halves(result) { record.has(name) }

  last = listed.last() else return []
  earlier = honored(listed[..listed.size - 1], record)
  needed = halves(earlier) + [last.action, last.undo]
  is_covered = times(needed, last.action) <= times(record, last.action)
    and times(needed, last.undo) <= times(record, last.undo)

  if is_covered { earlier + [last] } else { earlier }
}

pub spec fn halves(listed: [Settlement]) -> [Text] {
  listed.flat_map(each => [each.action, each.undo])
}

// How often it was performed on detours. They're only credited with what's left after the kept
// events, and with no more than earlier upgrades stored and the dropped events called for. A waived
// event never happened, so it isn't one of those.
pub spec fn spent(upgrade: Upgrade, instance: Instance, dropped: [PastEvent], action: Str) -> Int {
  performed = unsettled(upgrade, instance, action)
  earlier = times(upgrade.renamed(spent_earlier(instance)), action)
  kept = detours.without(instance.history, dropped)
  on_kept = times(upgrade.renamed(upgrade.source.actions_of(kept)), action)
  happened = dropped.filter(event => not instance.waived.has(event.position))
  on_dropped = times(called_for(upgrade, instance.history, happened), action)
  max(0, min(performed - on_kept, earlier + on_dropped))
}

// What earlier upgrades stored as spent, and the record still has besides what's settled. It goes
// by the old names.
pub spec fn spent_earlier(instance: Instance) -> [Text] {
  among(instance.spent_on_detours, instance.performed, halves(settled(instance)))
}

// Whether the detours could account for more than they're credited with, and some of it counts as
// real. An action that was ever in doubt stays so.
pub spec fn is_in_doubt(
  upgrade: Upgrade,
  instance: Instance,
  dropped: [PastEvent],
  action: Str,
) -> Bool {
  possible =
    upgrade.renamed(spent_earlier(instance)) + called_for(upgrade, instance.history, dropped)
  upgrade.renamed(instance.in_doubt).has(action)
    or (times(possible, action) > spent(upgrade, instance, dropped, action)
      and standing(upgrade, instance, dropped, action) > 0)
}

// What the old definition called for on some of a history's events.
pub spec fn called_for(upgrade: Upgrade, history: [Text], events: [PastEvent]) -> [Text] {
  event = events.last() else return []
  earlier = called_for(upgrade, history, events[..events.size - 1])
  earlier
    + upgrade.renamed(upgrade.source.actions_after(history.first_items(event.position), event.name))
}

// Leaves out each entry that occurs more often than the record has it besides those that are taken.
pub spec fn among(entries: [Text], record: [Text], taken: [Text]) -> [Text] {
  entry = entries.last() else return []
  earlier = among(entries[..entries.size - 1], record, taken)
  is_left = times(earlier, entry) < times(record, entry) - times(taken, entry)
  if is_left { earlier + [entry] } else { earlier }
}

pub spec fn times(actions: [Text], action: Str) -> Int { actions.count(each => each == action) }
