// The old definition with numbers for its names, since the search for retry states takes each row
// many times over.

import ./definition { Definition, Transition }
import ./outlook { Outlook, has_arrivals_of, index_of, leading_to }
import ./renames { Renames }

pub data Exit {
  row: Transition,
  from: Size,
  to: Size,
  is_to_safe_point: Bool,
  // Rows share this number if they have the same event.
  event: Size,
  // Those of its actions that the new definition has too, by their numbers there.
  performed: List<Size>,
}

pub type Chart {
  pub readonly states: Set<Text>,
  pub readonly exits: List<Exit>,
  // For each state, the positions of its exits, in the table's order.
  pub readonly leaving: List<List<Size>>,
  predecessors: List<List<Int>>,
}
  claim @leaving.size == @states.size and @predecessors.size == @states.size
  claim every exit in @exits {
    exit.from < @states.size
      and exit.to < @states.size
      and @states.key_at(exit.from) == exit.row.from
      and @states.key_at(exit.to) == exit.row.to
  }
  claim every state, positions in @leaving {
    every at in positions { at < @exits.size and @exits[at].from == state }
  }
  claim every list in @predecessors {
    every state in list { 0 <= state < @states.size }
  }

pub fn Chart.new(
  source: Definition,
  safe_points: Set<Text>,
  renamed_actions: Renames,
  target: Outlook,
) -> Chart {
  claim result.describes(source)

  states = source.states()
  var exits = List<Exit>(), events = Set<Text>()
  var leaving = List.filled(states.size, List<Size>())
  var predecessors = List.filled(states.size, List<Int>())
  for row in source.transitions() {
    from = index_of(states, row.from)
    to = index_of(states, row.to)
    leaving[from].push(exits.size)
    predecessors[to].push(from)
    events.add(row.event)
    performed = row.actions.filter_map(action => target.action_number(renamed_actions.of(action)))
    exits.push(Exit {
      row,
      from,
      to,
      is_to_safe_point: safe_points.has(row.to),
      event: index_of(events, row.event),
      performed,
    })
  }

  Chart { states, exits, leaving, predecessors }
}

pub spec fn Chart.describes(self, source: Definition) -> Bool {
  has_arrivals_of(@states, source)
    and every exit in @exits { source.transition(exit.row.from, exit.row.event) == exit.row }
}

// Marks these states, and each one that has a path to them.
pub fn Chart.leading_to(self, goals: [Text]) -> List<Bool> {
  claim result.size == @states.size

  leading_to(goals.filter_map(state => @states.position(state)), @predecessors)
}
