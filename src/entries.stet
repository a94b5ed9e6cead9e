// The history that an instance would have under the new definition, and where each event came from.

part proofs/entries

import ./assumptions { Assumption, StepKind }
import ./definition { Definition, Transition }
import ./detours
import ./instance { Instance, PastEvent }
import ./ledger { times }
import ./replay { Step }
import ./upgrade { Upgrade }

// An event that this migration took as having happened, since an old one needed it.
pub data AssumedEvent { event: Text, kind: StepKind, cause: PastEvent }

// An event of the new history.
pub data Entry {
  row: read Transition,
  // That of the old event which it translates, or was assumed for.
  position: Size,
  is_assumed: Bool,
  is_waived: Bool,
}

// Returns the new history of a replay that isn't blocked.
internal fn of(upgrade: Upgrade, instance: Instance, steps: [Step]) -> List<Entry> {
  from upgrade
  proved require every step in steps {
    instance.history.get(step.position) is some(event)
      and upgrade.leads_to(step.from, event) is not none
  }

  claim result == of_steps(upgrade, instance, steps)
  claim every entry in result { entry.position < instance.history.size }

  waived = Set.of(instance.waived)
  var entries = List<Entry>()
  entries.reserve(steps.size)
  for at, step in steps {
    invariant entries == of_steps(upgrade, instance, steps[..at])

    Step { position, from } = step
    event = instance.history[position]
    if upgrade.ignores(event) { continue }
    passage = assumptions.passage(upgrade, from, upgrade.event_name(event))
      else panic("the replay isn't blocked")

    spec earlier = entries
    for next, assumption in passage.assumed {
      invariant entries == earlier + of_assumptions(passage.assumed[..next], position)

      Assumption { row, kind } = assumption
      entries.push(Entry { row, position, is_assumed: true, is_waived: kind is :waived })
    }

    is_waived = waived.has(position)
    entries.push(Entry { row: passage.row, position, is_assumed: false, is_waived })
  }

  entries
}

pub fn waived_positions(entries: [Entry]) -> List<Int> {
  claim are_the_waived(result, entries)

  var positions = List<Int>()
  for position, entry in entries {
    if entry.is_waived { positions.push(position) }
  }

  positions
}

internal fn assumed_events(instance: Instance, entries: [Entry]) -> List<AssumedEvent> {
  proved require every entry in entries { entry.position < instance.history.size }
  claim are_the_assumed(result, instance, entries)

  entries.filter(entry => entry.is_assumed).map(entry => AssumedEvent {
    event: entry.row.event,
    kind: if entry.is_waived { :waived } else { :owed },
    cause: instance.event_at(entry.position),
  })
}

// The new history for the old events before `end` that weren't dropped.
pub spec fn before(
  upgrade: Upgrade,
  instance: Instance,
  dropped: [PastEvent],
  end: Int,
) -> [Entry] {
  if not 0 < end <= instance.history.size { return [] }
  earlier = before(upgrade, instance, dropped, end - 1)
  if detours.is_dropped(dropped, end - 1) { return earlier }
  earlier + of_event(upgrade, instance, end - 1, end_of(upgrade.target, earlier))
}

pub spec fn of_steps(upgrade: Upgrade, instance: Instance, steps: [Step]) -> [Entry] {
  step = steps.last() else return []
  earlier = of_steps(upgrade, instance, steps[..steps.size - 1])
  earlier + of_event(upgrade, instance, step.position, step.from)
}

// What one old event becomes, if it's legal in this state.
pub spec fn of_event(upgrade: Upgrade, instance: Instance, position: Size, state: Str) -> [Entry] {
  event = instance.history.get(position) else return []
  if upgrade.ignores(event) { return [] }
  name = upgrade.event_name(event)
  row = assumptions.row_for(upgrade, state, name) else return []
  of_assumptions(assumptions.steps_for(upgrade, state, name), position)
    + [Entry { row, position, is_assumed: false, is_waived: instance.waived.has(position) }]
}

spec fn of_assumptions(steps: [Assumption], position: Size) -> [Entry] {
  steps.map(step => Entry {
    row: step.row,
    position,
    is_assumed: true,
    is_waived: step.kind is :waived,
  })
}

pub spec fn end_of(definition: Definition, entries: [Entry]) -> Text {
  entries.last()?.row.to else definition.initial
}

pub spec fn events_of(entries: [Entry]) -> [Text] { entries.map(entry => entry.row.event) }
pub spec fn actions_of(entries: [Entry]) -> [Text] { entries.flat_map(entry => entry.row.actions) }

pub spec fn owed_actions(entries: [Entry]) -> [Text] {
  actions_of(entries.filter(entry => not entry.is_waived))
}

pub spec fn waived_actions(entries: [Entry]) -> [Text] {
  actions_of(entries.filter(entry => entry.is_waived))
}

pub spec fn are_a_run_of(definition: Definition, entries: [Entry]) -> Bool {
  run_from(definition, definition.initial, entries)
}

// Whether each is a row of the definition, and leaves the state where the one before it ended.
spec fn run_from(definition: Definition, start: Str, entries: [Entry]) -> Bool {
  every at, entry in entries {
    entry.row.from == (entries.get(at - 1)?.row.to else start)
      and definition.row(entry.row.from, entry.row.event) == entry.row
  }
}

// Each assumed entry is followed by another for the same old event, so they end with that event.
pub spec fn are_justified(upgrade: Upgrade, instance: Instance, entries: [Entry]) -> Bool {
  every at, entry in entries {
    entry.is_justified(upgrade, instance)
      and if entry.is_assumed { entries.get(at + 1)?.position == entry.position }
  }
}

// An assumed event was listed, with its kind, for a state that refuses the old event. Any other is
// the old event itself, and is waived just if that one was.
spec fn Entry.is_justified(self, upgrade: Upgrade, instance: Instance) -> Bool {
  event = instance.history.get(@position) else return false
  if upgrade.ignores(event) { return false }
  name = upgrade.event_name(event)
  if not @is_assumed {
    return @row.event == name and @is_waived == instance.waived.has(@position)
  }

  upgrade.step_in(@row.from) is some(step)
    and step.row == @row
    and (step.kind is :waived) == @is_waived
    and upgrade.target.row(@row.from, name) is none
}

pub spec fn are_the_waived(positions: [Int], entries: [Entry]) -> Bool {
  (every position in positions { 0 <= position < entries.size })
    and every position, entry in entries { positions.has(position) == entry.is_waived }
}

pub spec fn are_the_assumed(listed: [AssumedEvent], instance: Instance, entries: [Entry]) -> Bool {
  assumed = entries.filter(entry => entry.is_assumed)
  listed.size == assumed.size and every at, each in listed {
    each.event == assumed[at].row.event
      and (each.kind is :waived) == assumed[at].is_waived
      and each.cause.position == assumed[at].position
      and instance.history.get(each.cause.position) == each.cause.name
  }
}
