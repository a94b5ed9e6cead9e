// Lemmas about where assumed steps lead.

part of assumptions

// Whether each of these states refuses the event, and has a step to another of them or to `next`.
spec fn only_lead_to(upgrade: Upgrade, states: Set<Text>, next: Str, event: Str) -> Bool {
  every state in states {
    upgrade.target.transition(state, event) is none
      and upgrade.assumption_in(state) is some(step)
      and (states.has(step.row.to) or step.row.to == next)
  }
}

proof fn stops_for_good(upgrade: Upgrade, count: Int, limit: Int, state: Str, event: Str) {
  require 0 <= count <= limit, row_within(upgrade, count, state, event) is not none
  claim tried(upgrade, limit, state, event) == tried(upgrade, count, state, event)

  if count < limit { stops_for_good(upgrade, count, limit - 1, state, event) }
}

proof fn stays_among(
  upgrade: Upgrade,
  passed: Set<Text>,
  last: Str,
  limit: Int,
  state: Str,
  event: Str,
) {
  require only_lead_to(upgrade, passed, last, event), state == last or passed.has(state)
  require passed.has(last) or upgrade.assumption_in(last) is none

  spec reached = end_of(state, tried(upgrade, limit, state, event))
  claim reached == last or passed.has(reached)

  if limit > 0 { stays_among(upgrade, passed, last, limit - 1, state, event) }
}

proof fn is_dead_end(upgrade: Upgrade, passed: Set<Text>, last: Str, state: Str, event: Str) {
  require only_lead_to(upgrade, passed, last, event), state == last or passed.has(state)
  require passed.has(last) or upgrade.assumption_in(last) is none
  require upgrade.target.transition(last, event) is none
  claim row_for(upgrade, state, event) is none
  claim every moves: Moves { row_within(upgrade, moves.count, state, event) is none } by {
    stays_among(upgrade, passed, last, moves.count, state, event)
  }

  stays_among(upgrade, passed, last, upgrade.step_count(), state, event)
}

proof fn are_legal(upgrade: Upgrade, history: [Text], limit: Int, state: Str, event: Str) {
  require upgrade.target.state_after(history) == state

  spec steps = tried(upgrade, limit, state, event)
  claim upgrade.target.state_after(history + events_of(steps)) == end_of(state, steps)

  if limit > 0 { are_legal(upgrade, history, limit - 1, state, event) }
}

// An old event takes a translated history just where it takes that history's state.
pub proof fn translates_in_turn(upgrade: Upgrade, history: [Text], state: Str, event: Text) {
  require upgrade.target.state_after(upgrade.translated(history)) == state
  claim upgrade.target.state_after(upgrade.translated(history + [event]))
    == upgrade.leads_to(state, event)

  are_legal(
    upgrade,
    upgrade.translated(history),
    upgrade.step_count(),
    state,
    upgrade.event_name(event),
  )
}

pub proof fn are_needed(upgrade: Upgrade, limit: Int, state: Str, event: Str) {
  spec steps = tried(upgrade, limit, state, event)
  claim every at, step in steps {
    step.row.from == (steps.get(at - 1)?.row.to else state)
      and upgrade.assumption_in(step.row.from) == step
      and upgrade.target.transition(step.row.from, event) is none
  }

  if limit > 0 { are_needed(upgrade, limit - 1, state, event) }
}
