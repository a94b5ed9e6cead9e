// A running instance, as its owner stores it.

import ./definition { Definition, starts_legally }
import ./settlements { Settlement }

pub data Instance {
  // The version of the definition that it runs under.
  version: Text,
  state: Text,
  // Its events, oldest first.
  history: List<Text>,
  // An entry for each time that an action was performed, or was queued to be.
  performed: List<Text>,
  timers: List<Timer>,
  // The entries of `performed` that belong to detours which a migration dropped. Store this for the
  // next upgrade, which would otherwise think that they were performed early.
  spent_on_detours: List<Text> = [],
  // The positions in `history` of the events that were waived, counting from 0. Store this for
  // later upgrades, which would otherwise issue those events' actions.
  waived: List<Int> = [],
  // The actions that count as real, although a dropped detour may have given one back. Store this
  // for later upgrades, which would otherwise undo them.
  in_doubt: List<Text> = [],
  // Each undo that was issued, with the action that it undid. Store this for later upgrades, which
  // would otherwise count both, and might undo the action again.
  settled: List<Settlement> = [],
}

// A running timer, named by the event that it will fire. Its delay is in the definition.
pub data Timer { event: Text, started_at: Moment }

// An event of the history that was passed in, under its old name. Positions count from 0.
pub data PastEvent { position: Size, name: Text }

// A way in which an instance contradicts the old definition.
pub type Fault =
  | other_version(Text)
  | illegal_history(PastEvent)
  | wrong_state(history_ends_in: Text)
  | unknown_timer(event: Text)
  | duplicate_timer(event: Text)
  | waiver_outside_history(position: Int)

pub Fault is Shown {
  fn text(self) -> Text {
    match self {
      :other_version(version) => "it runs under another version, {version}"
      :illegal_history(event) => "its own definition refuses {event.name} at {event.position}"
      :wrong_state(state) => "its history ends in another state, {state}"
      :unknown_timer(event) => "its state has no timer for {event}"
      :duplicate_timer(event) => "it has two timers for {event}"
      :waiver_outside_history(position) => "its history has no event at {position} to waive"
    }
  }
}

internal fn Instance.event_at(self, position: Size) -> PastEvent {
  proved require position < @history.size

  PastEvent { position, name: @history[position] }
}

// Returns the state before each event, and then the present one.
internal fn Instance.states_under(self, definition: Definition) -> List<Str> fails Fault {
  claim succeeds == @has_run_under(definition)
  claim if succeeds { result.size == @history.size + 1 }
  claim if succeeds {
    every at, state in result { definition.state_after(@history[..at]) == state }
  }

  if @version != definition.version { fail :other_version(@version) }

  var states: List<Str> = [definition.initial]
  for position, event in @history {
    proof if @has_run_under(definition) { starts_legally(definition, @history, position + 1) }
    row = definition.transition(states[position], event)
      else fail :illegal_history(@event_at(position))

    states.push(row.to)
  }

  if states[@history.size] != @state { fail :wrong_state(states[@history.size]) }
  states
}

// A timer that the old definition doesn't know may matter to its owner, so it isn't just canceled.
internal fn Instance.check_timers(self, definition: Definition) fails Fault {
  claim succeeds == @has_timers_of(definition)

  var seen = Set<Text>()
  for at, timer in @timers {
    invariant every event: Text {
      seen.has(event) == @timers[..at].any(each => each.event == event)
    }

    if definition.delay(@state, timer.event) is none { fail :unknown_timer(timer.event) }
    if not seen.add(timer.event) { fail :duplicate_timer(timer.event) }
  }
}

internal fn Instance.check_waivers(self) fails Fault {
  claim succeeds == @waives_its_own_events()

  for position in @waived {
    if not 0 <= position < @history.size { fail :waiver_outside_history(position) }
  }
}

pub spec fn Instance.is_valid_under(self, definition: Definition) -> Bool {
  @has_run_under(definition) and @has_timers_of(definition) and @waives_its_own_events()
}

pub spec fn Instance.has_run_under(self, definition: Definition) -> Bool {
  @version == definition.version and definition.state_after(@history) == @state
}

// Each of its timers is one that its state runs, and is listed once. It may have lost some.
pub spec fn Instance.has_timers_of(self, definition: Definition) -> Bool {
  @timers.all_distinct(timer => timer.event)
    and every timer in @timers { definition.delay(@state, timer.event) is not none }
}

pub spec fn Instance.waives_its_own_events(self) -> Bool {
  every position in @waived { 0 <= position < @history.size }
}
