// Which actions still lie ahead of each state of a definition.

import graph { Graph }
import ./definition { Definition }

// Each action has a flag for every state, in the order of `states`.
pub type Outlook { states: Set<Text>, lies_ahead: Map<Text, List<Bool>> }

pub fn Outlook.new(definition: Definition) -> Outlook {
  states = definition.states()
  var predecessors = List.filled(states.size, List<Int>()), performed_in = Map<Text, List<Int>>()
  for row in definition.transitions() {
    from = index_of(states, row.from)
    predecessors[index_of(states, row.to)].push(from)
    for action in row.actions { performed_in.get_or_insert(action, []).push(from) }
  }

  backward = Graph.of_lists(predecessors)

  // allow(slow-guard): checking the starts costs less than searching from them.
  flags = performed_in.map((action, starts) => (copy action, backward.reached(starts)))
  Outlook { states, lies_ahead: Map.of_pairs(flags) }
}

// Whether any run of events from this state would perform the action.
pub fn Outlook.may_perform(self, state: Str, action: Str) -> Bool {
  @lies_ahead.get(action) is some(flags) and flags[index_of(@states, state)]
}

fn index_of(states: Set<Text>, state: Str) -> Int {
  states.position(state) else panic("the state should be one of the definition's")
}
