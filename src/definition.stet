// One version of a state machine, checked and indexed.

// A row of a transition table.
pub data Transition {
  from: Text,
  event: Text,
  to: Text,
  // What's performed when the transition is taken, in order.
  actions: List<Text> = [],
  // If this is set, a timer runs in `from`, and fires the event this long after it started.
  after: Duration? = none,
}

pub type Definition {
  pub readonly version: Text,
  pub readonly initial: Text,
  // The rows by their `from`, and then by their event.
  rows: Map<Text, Map<Text, Transition>>,
}
  claim every state, exits in @rows {
    every event, row in exits { row.from == state and row.event == event }
  }

pub type DefinitionError =
  | duplicate_transition(state: Text, event: Text)
  | negative_delay(state: Text, event: Text)
  | unknown_initial_state(Text)

pub DefinitionError is Shown {
  fn text(self) -> Text {
    match self {
      :duplicate_transition(state, event) => "{state} has two transitions for {event}"
      :negative_delay(state, event) => "the timer for {event} in {state} has a negative delay"
      :unknown_initial_state(state) => "no transition leaves the initial state, {state}"
    }
  }
}

pub fn Definition.new(version: Str, initial: Str, transitions: [Transition]) -> Definition
    fails DefinitionError {
  claim never panics
  claim terminates
  claim if succeeds { result.version == version and result.initial == initial }

  // It has the rows that it was given, and no others.
  claim if succeeds {
    every row in transitions { result.transition(row.from, row.event) == row }
  }

  claim if succeeds {
    every state: Text, event: Text {
      if result.transition(state, event) is some(row) {
        transitions.has(row) and row.from == state and row.event == event
      }
    }
  }

  var rows = Map<Text, Map<Text, Transition>>()
  for row in transitions {
    if row.after is some(delay) and delay < 0s {
      fail DefinitionError.negative_delay(row.from, row.event)
    }

    edit exits = rows.get_or_insert(row.from, Map())
    if exits.has(row.event) {
      fail DefinitionError.duplicate_transition(row.from, row.event)
    }

    exits[row.event] = row
  }

  if not rows.is_empty() and not rows.has(initial) {
    fail DefinitionError.unknown_initial_state(initial)
  }

  Definition { version, initial, rows }
}

// Returns none if the event isn't legal in that state.
pub fn Definition.transition(self, state: Str, event: Str) -> read Transition? {
  from self

  (try @rows.get(state)).get(event)
}

internal fn Definition.legal_transition(self, state: Str, event: Str) -> read Transition {
  from self
  proved require @transition(state, event) is not none

  @transition(state, event) else panic("the event should have been found legal")
}

internal fn Definition.transitions(self) -> List<Transition> {
  claim @has_just(result)

  @rows.values().flat_map(exits => exits.values())
}

internal fn Definition.states(self) -> Set<Text> {
  claim result.has(@initial)
  claim every state: Text, event: Text {
    if @transition(state, event) is some(row) { result.has(row.from) and result.has(row.to) }
  }

  Set.of([@initial] + @transitions().flat_map(row => [row.from, row.to]))
}

internal fn Definition.events(self) -> Set<Text> { Set.of(@transitions().map(row => row.event)) }

internal fn Definition.actions(self) -> Set<Text> {
  Set.of(@transitions().flat_map(row => row.actions))
}

// Returns none unless a timer fires this event in this state.
internal fn Definition.delay(self, state: Str, event: Str) -> Duration? {
  (try @transition(state, event)).after
}

internal fn Definition.events_in(self, state: Str) -> List<Text> {
  exits = @rows.get(state) else return []
  exits.keys()
}

internal fn Definition.timed_events(self, state: Str) -> List<Text> {
  @events_in(state).filter(event => @delay(state, event) is not none)
}

// This is `transition` for a proof's names, which have no limit on their length.
pub spec fn Definition.row(self, state: Str, event: Str) -> Transition? {
  (try @rows.get(state)).get(event)
}

// Where a history ends, or none if it's illegal.
pub spec fn Definition.state_after(self, history: [Text]) -> Text? {
  event = history.last() else return @initial
  state = try @state_after(history[..history.size - 1])
  (try @transition(state, event)).to
}

// What a legal history calls for, in order.
pub spec fn Definition.actions_of(self, history: [Text]) -> [Text] {
  event = history.last() else return []
  earlier = history[..history.size - 1]
  @actions_of(earlier) + @actions_after(earlier, event)
}

// The same, apart from the events at these positions.
pub spec fn Definition.owed_actions(self, history: [Text], waived: [Int]) -> [Text] {
  event = history.last() else return []
  earlier = history[..history.size - 1]
  if waived.has(earlier.size) { return @owed_actions(earlier, waived) }
  @owed_actions(earlier, waived) + @actions_after(earlier, event)
}

pub spec fn Definition.actions_after(self, history: [Text], event: Str) -> [Text] {
  state = @state_after(history) else return []
  row = @transition(state, event) else return []
  row.actions
}

// A number of events, with no upper limit.
pub spec data Moves { count: Int }

// Whether some run of events from this state would perform the action.
pub spec fn Definition.can_perform(self, state: Str, action: Str) -> Bool {
  any moves: Moves { @performs_within(moves.count, state, action) }
}

pub spec fn Definition.performs_within(self, moves: Int, state: Str, action: Str) -> Bool {
  decreases moves

  moves > 0 and any event: Text {
    @transition(state, event) is some(row)
      and (row.actions.has(action) or @performs_within(moves - 1, row.to, action))
  }
}

// Whether these are all of its rows, and no others.
pub spec fn Definition.has_just(self, rows: [Transition]) -> Bool {
  (every row in rows { @transition(row.from, row.event) == row })
    and every state: Text, event: Text {
      if @transition(state, event) is some(row) { rows.has(row) and row.from == state }
    }
}

// An illegal history stays illegal, whatever comes after it.
pub proof fn starts_legally(definition: Definition, history: [Text], size: Int) {
  require 0 <= size <= history.size, definition.state_after(history) is not none
  claim definition.state_after(history[..size]) is not none
}
