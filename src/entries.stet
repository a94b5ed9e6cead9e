// The history that an instance would have under the new definition, and where each event came from.

import ./definition { Transition }
import ./instance { Instance }
import ./replay { Step }
import ./upgrade { Upgrade }

// An event of the new history.
pub data Entry {
  row: read Transition,
  // Where its old event is in the old history.
  position: Size,
}

// Returns the new history of a replay that isn't blocked.
internal fn of(upgrade: Upgrade, instance: Instance, steps: [Step]) -> List<Entry> {
  from upgrade

  var entries = List<Entry>()
  entries.reserve(steps.size)
  for step in steps {
    Step { position, from } = step
    event = instance.history[position]
    if upgrade.ignores(event) { continue }
    row = upgrade.target.legal_transition(from, upgrade.event_name(event))
    entries.push(Entry { row, position })
  }

  entries
}
