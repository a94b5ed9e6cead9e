// Lemmas that tie a list of entries to the histories and actions that claims speak of.

part of entries

pub proof fn run_ends(definition: Definition, entries: [Entry]) {
  require are_a_run_of(definition, entries)
  claim definition.state_after(events_of(entries)) == end_of(definition, entries)
  claim definition.actions_of(events_of(entries)) == actions_of(entries)

  if entries.size > 0 { run_ends(definition, entries[..entries.size - 1]) }
}

pub proof fn run_owes(definition: Definition, entries: [Entry], waived: [Int]) {
  require are_a_run_of(definition, entries)
  require every position, entry in entries { waived.has(position) == entry.is_waived }
  claim definition.owed_actions(events_of(entries), waived) == owed_actions(entries)

  if entries.size > 0 {
    run_ends(definition, entries[..entries.size - 1])
    run_owes(definition, entries[..entries.size - 1], waived)
  }
}

pub proof fn are_owed_or_waived(entries: [Entry], action: Str) {
  claim times(actions_of(entries), action)
    == times(owed_actions(entries), action) + times(waived_actions(entries), action)

  if entries.size > 0 { are_owed_or_waived(entries[..entries.size - 1], action) }
}

proof fn event_is_a_run(upgrade: Upgrade, instance: Instance, step: Step) {
  require step.position < instance.history.size

  spec added = of_event(upgrade, instance, step.position, step.from)
  claim run_from(upgrade.target, step.from, added)
  claim are_justified(upgrade, instance, added)

  name = upgrade.event_name(instance.history[step.position])
  assumptions.are_needed(upgrade, upgrade.step_count(), step.from, name)
}

pub proof fn event_extends_run(upgrade: Upgrade, instance: Instance, earlier: [Entry], step: Step) {
  require are_a_run_of(upgrade.target, earlier), are_justified(upgrade, instance, earlier)
  require step.position < instance.history.size, end_of(upgrade.target, earlier) == step.from

  spec later = earlier + of_event(upgrade, instance, step.position, step.from)
  claim are_a_run_of(upgrade.target, later)
  claim are_justified(upgrade, instance, later)

  event_is_a_run(upgrade, instance, step)
}
