// The history that an instance would have under the new definition, and where each event came from.

import ./definition { Transition }
import ./instance { Instance }
import ./replay { Step }
import ./upgrade { Upgrade }

// An event of the new history.
pub data Entry {
  row: read Transition,
  // Where its old event is in the old history.
  position: Size,
  is_waived: Bool,
}

// Returns the new history of a replay that isn't blocked.
internal fn of(upgrade: Upgrade, instance: Instance, steps: [Step]) -> List<Entry> {
  from upgrade

  waived = Set.of(instance.waived)
  var entries = List<Entry>()
  entries.reserve(steps.size)
  for step in steps {
    Step { position, from } = step
    event = instance.history[position]
    if upgrade.ignores(event) { continue }
    row = upgrade.target.legal_transition(from, upgrade.event_name(event))
    entries.push(Entry { row, position, is_waived: waived.has(position) })
  }

  entries
}

pub fn waived_positions(entries: [Entry]) -> List<Int> {
  var positions = List<Int>()
  for position, entry in entries {
    if entry.is_waived { positions.push(position) }
  }

  positions
}
