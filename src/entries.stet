// The history that an instance would have under the new definition, and where each event came from.

import ./assumptions { Assumption, StepKind }
import ./definition { Transition }
import ./instance { Instance, PastEvent }
import ./replay { Step }
import ./upgrade { Upgrade }

// An event that this migration took as having happened, since an old one needed it.
pub data AssumedEvent { event: Text, kind: StepKind, cause: PastEvent }

// An event of the new history.
pub data Entry {
  row: read Transition,
  // That of the old event which it translates, or was assumed for.
  position: Size,
  is_assumed: Bool,
  is_waived: Bool,
}

// Returns the new history of a replay that isn't blocked.
internal fn of(upgrade: Upgrade, instance: Instance, steps: [Step]) -> List<Entry> {
  from upgrade

  waived = Set.of(instance.waived)
  var entries = List<Entry>()
  entries.reserve(steps.size)
  for step in steps {
    Step { position, from } = step
    event = instance.history[position]
    if upgrade.ignores(event) { continue }
    passage = assumptions.passage(upgrade, from, upgrade.event_name(event))
      else panic("the replay isn't blocked")

    for assumption in passage.assumed {
      Assumption { row, kind } = assumption
      entries.push(Entry { row, position, is_assumed: true, is_waived: kind is :waived })
    }

    is_waived = waived.has(position)
    entries.push(Entry { row: passage.row, position, is_assumed: false, is_waived })
  }

  entries
}

pub fn waived_positions(entries: [Entry]) -> List<Int> {
  var positions = List<Int>()
  for position, entry in entries {
    if entry.is_waived { positions.push(position) }
  }

  positions
}

internal fn assumed_events(instance: Instance, entries: [Entry]) -> List<AssumedEvent> {
  entries.filter(entry => entry.is_assumed).map(entry => AssumedEvent {
    event: entry.row.event,
    kind: if entry.is_waived { :waived } else { :owed },
    cause: instance.event_at(entry.position),
  })
}
