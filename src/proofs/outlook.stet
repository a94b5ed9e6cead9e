// Shows that searching backward from an action's rows marks just the states that can perform it.

part of outlook

spec fn has_states_of(states: Set<Text>, rows: [Transition]) -> Bool {
  every row in rows { states.has(row.from) and states.has(row.to) }
}

spec fn lists_predecessors(
  states: Set<Text>,
  rows: [Transition],
  predecessors: [List<Int>],
) -> Bool {
  predecessors.size == states.size
    and (every row in rows {
      states.position(row.from) is some(from)
        and states.position(row.to) is some(to)
        and predecessors[to].has(from)
    })
    and every to, list in predecessors {
      every from in list {
        any row in rows {
          states.position(row.from) == from and states.position(row.to) == to
        }
      }
    }
}

spec fn lists_sources(states: Set<Text>, rows: [Transition], action: Str, starts: [Int]) -> Bool {
  (every row in rows {
    if row.actions.has(action) { states.position(row.from) is some(from) and starts.has(from) }
  }) and are_sources(states, rows, action, starts)
}

spec fn are_sources(states: Set<Text>, rows: [Transition], action: Str, starts: [Int]) -> Bool {
  every from in starts {
    any row in rows {
      row.actions.has(action) and states.position(row.from) == from
    }
  }
}

spec fn is_listed(
  states: Set<Text>,
  sources: Map<Text, List<Int>>,
  row: Transition,
  action: Str,
) -> Bool {
  states.position(row.from) is some(from)
    and sources.get(action) is some(starts)
    and starts.has(from)
}

// Whether the flags cover the goals, and the predecessors of all that they cover.
spec fn is_closed(goals: [Int], predecessors: [List<Int>], flags: [Bool]) -> Bool {
  flags.size == predecessors.size
    and (every goal in goals { flags.get(goal) == true })
    and every at, is_set in flags {
      if is_set {
        every from in predecessors[at] { flags.get(from) == true }
      }
    }
}

spec fn is_flagged(states: Set<Text>, flags: [Bool], state: Str) -> Bool {
  states.position(state) is some(at) and flags.get(at) == true
}

spec fn are_right(definition: Definition, states: Set<Text>, action: Str, flags: [Bool]) -> Bool {
  every state: Text {
    is_flagged(states, flags, state) == definition.can_perform(state, action)
  }
}

proof fn flags_cover_a_run(
  definition: Definition,
  states: Set<Text>,
  rows: [Transition],
  predecessors: [List<Int>],
  action: Str,
  starts: [Int],
  flags: [Bool],
  state: Str,
  moves: Int,
) {
  require definition.has_just(rows), lists_predecessors(states, rows, predecessors)
  require lists_sources(states, rows, action, starts), is_closed(starts, predecessors, flags)
  require definition.performs_within(moves, state, action)
  claim is_flagged(states, flags, state)
  decreases moves

  prove every row in rows {
    if definition.performs_within(moves - 1, row.to, action) { is_flagged(states, flags, row.to) }
  } by {
    flags_cover_a_run(
      definition,
      states,
      rows,
      predecessors,
      action,
      starts,
      flags,
      row.to,
      moves - 1,
    )
  }
}

proof fn row_performs(definition: Definition, row: Transition, action: Str) {
  require definition.transition(row.from, row.event) == row
  require row.actions.has(action) or definition.can_perform(row.to, action)
  claim definition.can_perform(row.from, action)

  if row.actions.has(action) {
    prove definition.performs_within(Moves { count: 1 }.count, row.from, action)
  } else {
    prove every moves: Moves {
      if definition.performs_within(moves.count, row.to, action) {
        definition.can_perform(row.from, action)
      }
    } by {
      prove definition.performs_within(Moves { count: moves.count + 1 }.count, row.from, action)
    }
  }
}

proof fn marks_are_right(
  definition: Definition,
  states: Set<Text>,
  rows: [Transition],
  predecessors: [List<Int>],
  action: Str,
  starts: [Int],
  flags: [Bool],
) {
  require definition.has_just(rows), lists_predecessors(states, rows, predecessors)
  require lists_sources(states, rows, action, starts), is_closed(starts, predecessors, flags)
  require every other: List<Bool> {
    if is_closed(starts, predecessors, other) {
      every at, is_set in flags { not is_set or other[at] }
    }
  }

  claim are_right(definition, states, action, flags)

  prove every state: Text, moves: Moves {
    if definition.performs_within(moves.count, state, action) { is_flagged(states, flags, state) }
  } by {
    flags_cover_a_run(
      definition, states, rows, predecessors, action, starts, flags, state, moves.count,
    )
  }

  prove every row in rows {
    if row.actions.has(action) or definition.can_perform(row.to, action) {
      definition.can_perform(row.from, action)
    }
  } by {
    row_performs(definition, row, action)
  }

  truth = states.items().map(entry => definition.can_perform(entry.key, action))
  prove every state: Text {
    if states.position(state) is some(at) { truth[at] == definition.can_perform(state, action) }
  }

  prove is_closed(starts, predecessors, truth)
  prove every at, is_set in flags { not is_set or truth[at] }
}

proof fn nothing_performs(definition: Definition, rows: [Transition], state: Str, action: Str) {
  require definition.has_just(rows), every row in rows { not row.actions.has(action) }
  claim not definition.can_perform(state, action)

  prove every moves: Moves { not definition.performs_within(moves.count, state, action) } by {
    no_run_performs(definition, rows, state, moves.count, action)
  }
}

proof fn no_run_performs(
  definition: Definition,
  rows: [Transition],
  state: Str,
  moves: Int,
  action: Str,
) {
  require definition.has_just(rows), every row in rows { not row.actions.has(action) }
  claim not definition.performs_within(moves, state, action)
  decreases moves

  if moves > 0 {
    prove every row in rows { not definition.performs_within(moves - 1, row.to, action) } by {
      no_run_performs(definition, rows, row.to, moves - 1, action)
    }
  }
}
