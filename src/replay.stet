// Replays an old history under the new definition.

part proofs/replay

import ./assumptions
import ./detours
import ./entries { Entry }
import ./instance { Fault, Instance, PastEvent }
import ./ledger
import ./upgrade { Upgrade }

// An event of the old history, and the state of the new definition in which it arrived.
pub data Step { position: Size, from: Str }

// There's a step for each event, ignored or not, apart from those of dropped detours. If it's
// blocked, the steps end with the event that's illegal in `state`.
pub type Replay {
  pub readonly upgrade: read Upgrade,
  pub readonly instance: read Instance,
  // The old definition's state before each event, and then its present one.
  pub readonly old_states: List<Str>,
  pub readonly steps: List<Step>,
  pub readonly state: Str,
  pub readonly is_blocked: Bool,
  // The events that have no step, unless it's blocked.
  pub readonly dropped: List<PastEvent>,
  // The new history, unless it's blocked.
  pub readonly entries: List<Entry>,
}
  claim @instance.has_run_under(@upgrade.source)
  claim @old_states.size == @instance.history.size + 1
  claim every at, state in @old_states {
    @upgrade.source.state_after(@instance.history[..at]) == state
  }
  claim every step in @steps { step.position < @instance.history.size }
  claim every entry in @entries { entry.position < @instance.history.size }
  claim are_in_order(@steps)
  claim if @is_blocked {
    @steps.last() is some(last) and @upgrade.is_stuck_at(@instance.history, last.position, @state)
  }
  claim @is_blocked or are_the_gaps(@dropped, @instance.history, @steps, @instance.history.size)
  claim @is_blocked or @entries == entries.of_steps(@upgrade, @instance, @steps)
  claim every at, step in @steps {
    follows(@upgrade, @instance.history, @old_states, @steps, at, step.position, step.from)
  }
  claim @is_blocked
    or follows(
      @upgrade, @instance.history, @old_states, @steps, @steps.size, @instance.history.size, @state,
    )

spec fn are_in_order(steps: [Step]) -> Bool {
  every j in 0..steps.size {
    every i in 0..j { steps[i].position < steps[j].position }
  }
}

// Whether the first `count` steps lead on to this position and state. Any events in between have to
// be a detour from a safe point and back.
spec fn follows(
  upgrade: Upgrade,
  history: [Text],
  old_states: [Str],
  steps: [Step],
  count: Int,
  position: Int,
  state: Str,
) -> Bool {
  previous = steps.get(count - 1)
    else return state == upgrade.target.initial and may_skip(upgrade, old_states, 0, position)

  history.get(previous.position) is some(event)
    and upgrade.leads_to(previous.from, event) == state
    and may_skip(upgrade, old_states, previous.position + 1, position)
}

spec fn may_skip(upgrade: Upgrade, old_states: [Str], start: Int, end: Int) -> Bool {
  start == end
    or (0 <= start < end < old_states.size
      and old_states[start] == old_states[end]
      and upgrade.is_safe_point(old_states[end]))
}

pub spec fn Replay.is_whole(self) -> Bool { has_no_gaps(@steps, @instance.history.size) }

spec fn has_no_gaps(steps: [Step], size: Int) -> Bool {
  steps.size == size and every at, step in steps { step.position == at }
}

// The old events of the first `count` steps.
pub spec fn Replay.kept(self, count: Int) -> [Text] {
  step = @steps.get(count - 1) else return []
  @kept(count - 1) + [@instance.history[step.position]]
}

// What the new definition calls for in the first `count` steps.
pub spec fn Replay.required(self, count: Int) -> [Text] {
  @upgrade.target.actions_of(@upgrade.translated(@kept(count)))
}

// Whether these are just the events before `end` that have no step.
spec fn are_the_gaps(events: [PastEvent], history: [Text], steps: [Step], end: Int) -> Bool {
  detours.are_events_of(history, events)
    and (every event in events { event.position < end })
    and every position in 0..end {
      detours.is_dropped(events, position) != has_step(steps, position)
    }
}

spec fn has_step(steps: [Step], position: Int) -> Bool {
  any step in steps { step.position == position }
}

pub fn Replay.new(upgrade: Upgrade, instance: Instance) -> Replay fails Fault {
  claim never panics
  claim succeeds == instance.has_run_under(upgrade.source)
  claim if succeeds {
    identical(result.upgrade, upgrade) and result.instance == instance
  }

  claim if succeeds and upgrade.allows(instance.history) {
    not result.is_blocked and result.is_whole() and result.dropped.is_empty()
  }

  claim if succeeds and upgrade.has_no_safe_points() { result.is_blocked or result.is_whole() }

  old_states = instance.states_under(upgrade.source)
  var steps = List<Step>(), state: Str = upgrade.target.initial, is_blocked = false

  // How many steps leave each safe point. Without it, searches that find nothing would make a long
  // history take quadratic time.
  var visits = Map<Text, Int>()
  for position, event in instance.history {
    invariant if upgrade.allows(instance.history[..position]) {
      not is_blocked
        and has_no_gaps(steps, position)
        and upgrade.target.state_after(upgrade.translated(instance.history[..position])) == state
    }

    invariant if upgrade.has_no_safe_points() {
      is_blocked or upgrade.allows(instance.history[..position])
    }

    invariant if is_blocked {
      steps.last() is some(last) and upgrade.is_stuck_at(instance.history, last.position, state)
    }

    invariant every name, _ in visits { upgrade.is_safe_point(name) }
    invariant every name: Text {
      if upgrade.is_safe_point(name) {
        (visits.get(name) else 0) == departures(old_states, steps, name)
      }
    }

    invariant every step in steps { step.position < position }
    invariant are_in_order(steps)
    invariant every at, step in steps {
      follows(upgrade, instance.history, old_states, steps, at, step.position, step.from)
    }

    invariant is_blocked
      or follows(upgrade, instance.history, old_states, steps, steps.size, position, state)

    proof if upgrade.allows(instance.history[..position]) {
      assumptions.translates_in_turn(upgrade, instance.history[..position], state, event)
    }

    if not is_blocked {
      steps.push(Step { position, from: state })
      if upgrade.is_safe_point(old_states[position]) { visits.increment(old_states[position]) }
      if upgrade.state_after(state, event) is some(next) { state = next } else { is_blocked = true }
    }

    reached = old_states[position + 1]
    if is_blocked and visits.get(reached) is some(count) and count > 0 {
      start = steps.find_last_where(step => old_states[step.position] == reached) else {
        panic("each visit has a step")
      }

      for at in start..steps.size {
        invariant every name: Text {
          if upgrade.is_safe_point(name) {
            (visits.get(name) else 0)
              == departures(old_states, steps[..start], name)
                + departures(old_states, steps[at..], name)
          }
        }

        step = steps[at]
        if edit visits.get(old_states[step.position]) is some(left) { left -= 1 }
      }

      state = steps[start].from
      steps.truncate(start)
      is_blocked = false
    }
  }

  dropped: List<PastEvent> = if is_blocked { [] } else { gaps(instance, steps) }
  taken: List<Entry> = if is_blocked { [] } else { entries.of(upgrade, instance, steps) }
  Replay { upgrade, instance, old_states, steps, state, is_blocked, dropped, entries: taken }
}

// Returns the events that have no step.
fn gaps(instance: Instance, steps: [Step]) -> List<PastEvent> {
  proved require are_in_order(steps), every step in steps { step.position < instance.history.size }
  claim are_the_gaps(result, instance.history, steps, instance.history.size)
  claim if has_no_gaps(steps, instance.history.size) { result.is_empty() }

  var events = List<PastEvent>(), next = 0
  for position in 0..instance.history.size {
    invariant every at, step in steps { (at < next) == (step.position < position) }

    if steps.get(next)?.position == position {
      next += 1
    } else {
      events.push(instance.event_at(position))
    }
  }

  events
}

internal fn Replay.translated_history(self) -> List<Text> {
  proved require not @is_blocked
  claim result == entries.events_of(@entries)
  claim @upgrade.target.state_after(result) == @state
  claim result == @upgrade.translated(@kept(@steps.size))
  claim if @is_whole() { result == @upgrade.translated(@instance.history) }

  proof has_the_new_history(self)
  proof keeps_its_new_state(self, @steps.size)
  proof if @is_whole() { keeps_everything(self, @steps.size) }
  @entries.map(entry => entry.row.event)
}

// These return actions by their new names.
pub fn Replay.performed(self) -> List<Text> { @upgrade.action_names(@instance.performed) }

internal fn Replay.old_actions(self, position: Size) -> List<Text> {
  proved require position < @instance.history.size
  claim result == @upgrade.renamed(
    @upgrade.source.actions_after(@instance.history[..position], @instance.history[position])
  )

  prove @upgrade.source.state_after(@instance.history[..position + 1]) == @old_states[position + 1]
  @upgrade.old_actions(@old_states[position], @instance.history[position])
}

// What the old definition called for on the events that were kept.
internal fn Replay.kept_actions(self) -> List<Text> {
  proved require not @is_blocked
  claim result == @upgrade.renamed(@upgrade.source.actions_of(@kept(@steps.size)))

  var actions = List<Text>()
  for at, step in @steps {
    invariant actions == @upgrade.renamed(@upgrade.source.actions_of(@kept(at)))

    proof keeps_its_old_state(self, at)
    actions.append(@old_actions(step.position))
  }

  actions
}

internal fn Replay.called_for(self, events: [PastEvent]) -> List<Text> {
  proved require every event in events { @instance.history.get(event.position) == event.name }
  claim result == ledger.called_for(@upgrade, @instance.history, events)

  var actions = List<Text>()
  for event in events { actions.append(@old_actions(event.position)) }

  actions
}

// What the new definition calls for, waived or not.
internal fn Replay.required_actions(self) -> List<Text> {
  proved require not @is_blocked
  claim result == @required(@steps.size)

  proof has_the_new_history(self)
  var actions = List<Text>()
  for entry in @entries { actions.extend(entry.row.actions) }

  actions
}

internal fn Replay.waived_actions(self) -> List<Text> {
  claim result == entries.waived_actions(@entries)

  @entries.filter(entry => entry.is_waived).flat_map(entry => entry.row.actions)
}

// Finds, for each of these actions, the last step on which the old definition called for it. They
// share one pass, since a search for each would be slow for a long history with many undos.
internal fn Replay.last_causes(self, actions: [Text]) -> Map<Text, PastEvent> {
  proved require not @is_blocked
  claim every action in actions {
    result.has(action) == was_called_for(@upgrade, @kept(@steps.size), action)
  }

  var causes = Map<Text, PastEvent>(), sought = Set.of(actions)
  for at, step in reverse @steps {
    invariant every name in actions {
      sought.has(name) != causes.has(name)
        and was_called_for(@upgrade, @kept(@steps.size), name)
          == (causes.has(name) or was_called_for(@upgrade, @kept(at), name))
    }

    if sought.is_empty() { break }
    proof keeps_its_old_state(self, at)
    called_for = @old_actions(step.position)
    prove every name: Text {
      was_called_for(@upgrade, @kept(at + 1), name)
        == (was_called_for(@upgrade, @kept(at), name) or called_for.has(name))
    }

    spec found_later = causes
    for next, action in called_for {
      invariant every name in actions {
        sought.has(name) != causes.has(name)
          and causes.has(name) == (found_later.has(name) or called_for[..next].has(name))
      }

      if sought.swap_remove(action) { causes[action] = @instance.event_at(step.position) }
    }
  }

  causes
}

pub spec fn was_called_for(upgrade: Upgrade, history: [Text], action: Str) -> Bool {
  upgrade.renamed(upgrade.source.actions_of(history)).has(action)
}
