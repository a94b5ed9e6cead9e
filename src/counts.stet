// Tallies of actions, by their names.

import ./ledger { times }

// How many times each action occurs in a list.
internal type Counts { internal readonly by_action: Map<Text, Int> }

internal fn Counts.new(actions: [Text]) -> Counts {
  claim every action: Text { result.of(action) == times(actions, action) }
  claim every action: Text { result.by_action.has(action) == actions.has(action) }

  var by_action = Map<Text, Int>()
  for action in actions { by_action.increment(action) }

  Counts { by_action }
}

internal fn Counts.of(self, action: Str) -> Int { @by_action.get(action) else 0 }

internal fn Counts.subtract(edit self, actions: [Text]) {
  proved require every action in actions { @of(action) - actions.size >= Int.min_value() }
  claim never panics
  claim every action: Text {
    @of(action) == (old self).of(action) - times(actions, action)
  }

  claim every action: Text {
    @by_action.has(action) == ((old @by_action).has(action) or actions.has(action))
  }

  for at, action in actions {
    invariant every name: Text {
      @by_action.has(name) == ((old @by_action).has(name) or actions[..at].has(name))
    }

    invariant every name: Text {
      @of(name) == (old self).of(name) - times(actions[..at], name)
    }

    @by_action.get_or_insert(action, 0) -= 1
  }
}

// Returns those of the actions that there's a count left for, using up one for each.
internal fn Counts.cover(self, actions: [Text]) -> List<Text> {
  claim every action: Text {
    times(result, action) == max(0, min(@of(action), times(actions, action)))
  }

  claim every record: List<Text>, taken: List<Text> {
    if every action: Text { @of(action) == times(record, action) - times(taken, action) } {
      result == ledger.among(actions, record, taken)
    }
  }

  var covered = List<Text>(), left = copy self
  for at, action in actions {
    invariant every name: Text { left.of(name) == @of(name) - times(covered, name) }
    invariant every name: Text {
      times(covered, name) == max(0, min(@of(name), times(actions[..at], name)))
    }

    if left.of(action) > 0 {
      left.subtract([action])
      covered.push(action)
    }
  }

  covered
}
