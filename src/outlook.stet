// Which actions still lie ahead of each state of a definition.

part proofs/outlook

import ./definition { Definition, Moves, Transition }

// Each action has a flag for every state, in the order of `states`.
pub type Outlook { pub readonly states: Set<Text>, lies_ahead: Map<Text, List<Bool>> }
  claim every _, flags in @lies_ahead { flags.size == @states.size }

pub fn Outlook.new(definition: Definition) -> Outlook {
  claim result.describes(definition) and has_arrivals_of(result.states, definition)

  states = definition.states()
  rows = definition.transitions()
  predecessors = predecessors_of(states, rows)
  var lies_ahead = Map<Text, List<Bool>>()
  performed_in = sources_by_action(states, rows)
  for action, starts in performed_in {
    invariant every _, flags in lies_ahead { flags.size == states.size }
    invariant every name: Text {
      lies_ahead.has(name) == (performed_in.has(name) and not _rest.has(name))
    }

    invariant every name, flags in lies_ahead { are_right(definition, states, name, flags) }

    flags = leading_to(starts, predecessors)
    proof marks_are_right(definition, states, rows, predecessors, action, starts, flags)
    lies_ahead[action] = flags
  }

  prove every state: Text, action: Text {
    if not lies_ahead.has(action) { not definition.can_perform(state, action) }
  } by {
    nothing_performs(definition, rows, state, action)
  }

  Outlook { states, lies_ahead }
}

// Whether any run of events from this state would perform the action.
pub fn Outlook.may_perform(self, state: Str, action: Str) -> Bool {
  @lies_ahead.get(action) is some(flags) and @states.position(state) is some(at) and flags[at]
}

// Returns none unless the definition has the action.
pub fn Outlook.action_number(self, action: Str) -> Size? { @lies_ahead.position(action) }

// This is `may_perform` for the numbers of a state and an action.
pub fn Outlook.lies_ahead_of(self, state: Size, action: Size) -> Bool {
  action < @lies_ahead.size and @lies_ahead.value_at(action).get(state) == true
}

// Whether a row performs an action, or leaves it behind for good.
pub fn Outlook.is_released_by(self, row: Transition, action: Size) -> Bool {
  is_ahead_of_start = @states.position(row.from) is some(from) and @lies_ahead_of(from, action)
  is_ahead_of_end = @states.position(row.to) is some(to) and @lies_ahead_of(to, action)
  row.actions.any(name => @action_number(name) == action)
    or (is_ahead_of_start and not is_ahead_of_end)
}

pub spec fn has_arrivals_of(states: Set<Text>, definition: Definition) -> Bool {
  states.has(definition.initial) and every state: Text, event: Text {
    if definition.transition(state, event) is some(row) { states.has(row.to) }
  }
}

pub spec fn Outlook.describes(self, definition: Definition) -> Bool {
  every state: Text, action: Text {
    @may_perform(state, action) == definition.can_perform(state, action)
  }
}

// Returns, for each state, those that have a row to it.
fn predecessors_of(states: Set<Text>, rows: [Transition]) -> List<List<Int>> {
  proved require has_states_of(states, rows)
  claim lists_predecessors(states, rows, result)

  var predecessors = List.filled(states.size, List<Int>())
  for row in rows {
    predecessors[index_of(states, row.to)].push(index_of(states, row.from))
  }

  predecessors
}

// Returns, for each action, the states that have a row which performs it.
fn sources_by_action(states: Set<Text>, rows: [Transition]) -> Map<Text, List<Int>> {
  proved require has_states_of(states, rows)
  claim every action, starts in result { lists_sources(states, rows, action, starts) }
  claim every row in rows {
    every action in row.actions { result.has(action) }
  }

  var sources = Map<Text, List<Int>>()
  for at, row in rows {
    invariant every action, starts in sources { are_sources(states, rows, action, starts) }
    invariant every each in rows[..at] {
      every action in each.actions { is_listed(states, sources, each, action) }
    }

    from = index_of(states, row.from)
    for next, action in row.actions {
      invariant every name, starts in sources { are_sources(states, rows, name, starts) }
      invariant every each in rows[..at] {
        every name in each.actions { is_listed(states, sources, each, name) }
      }

      invariant every name in row.actions[..next] { is_listed(states, sources, row, name) }

      sources.get_or_insert(action, []).push(from)
    }
  }

  sources
}

// Marks the goals, and each state that has a path to one.
internal fn leading_to(goals: [Int], predecessors: [List<Int>]) -> List<Bool> {
  proved require every goal in goals { 0 <= goal < predecessors.size }
  proved require every list in predecessors {
    every from in list { 0 <= from < predecessors.size }
  }

  claim is_closed(goals, predecessors, result)
  claim every other: List<Bool> {
    if is_closed(goals, predecessors, other) {
      every at, is_set in result { not is_set or other[at] }
    }
  }

  var is_marked = List.filled(predecessors.size, false), pending: List<Int> = goals
  while pending.pop() is some(state) {
    decreases (is_marked.count(each => not each), pending.size)
    invariant every goal in goals { is_marked[goal] or pending.has(goal) }
    invariant every at, is_set in is_marked {
      if is_set {
        every from in predecessors[at] { is_marked[from] or pending.has(from) }
      }
    }

    // Nothing is marked that could do without it.
    invariant every other: List<Bool> {
      if is_closed(goals, predecessors, other) {
        (every at, is_set in is_marked { not is_set or other[at] })
          and every each in pending { other[each] }
      }
    }

    if is_marked[state] { continue }
    is_marked[state] = true
    pending.extend(predecessors[state])
  }

  is_marked
}

pub fn index_of(states: Set<Text>, state: Str) -> Size {
  states.position(state) else panic("the state should be one of the definition's")
}
