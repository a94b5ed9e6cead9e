// Two versions of a state machine, and how the old one's names translate to the new one's.

import bitset { BitSet }
import ./assumptions { AssumedStep, Assumption }
import ./chart { Chart }
import ./definition { Definition }
import ./outlook { Outlook, has_arrivals_of }
import ./renames { Renames }

// What the two tables can't say for themselves. Renames go from an old name to a new one, and lists
// of names hold old ones. A name that isn't mentioned stays as it is.
pub data Changes {
  // A timer is named by the event that it fires, so this renames timers too.
  renamed_events: Map<Text, Text> = Map(),
  // These are left out of a translated history.
  ignored_events: List<Text> = [],
  // A renamed action that isn't listed here looks like a new one, and would be issued.
  renamed_actions: Map<Text, Text> = Map(),
  // States where coming back undoes all that has happened since the instance was last there. Such a
  // detour is left out of a translated history if it has an illegal event.
  safe_points: List<Text> = [],
  // New steps that an instance which is already past them is taken to have gone through.
  assumed_steps: List<AssumedStep> = [],
  // For an old action, by its name after any rename, the action that undoes it. That may have any
  // name, and isn't renamed.
  undos: Map<Text, Text> = Map(),
}

pub type Upgrade {
  pub readonly source: Definition,
  pub readonly target: Definition,
  internal readonly target_outlook: Outlook,
  internal readonly chart: Chart,
  renamed_events: Renames,
  ignored_events: Set<Text>,
  renamed_actions: Renames,
  safe_points: Set<Text>,
  // The assumed steps, by their states.
  assumptions: Map<Text, Assumption>,
  // The old definition's actions, by their numbers in the new one's outlook.
  inherited_actions: BitSet,
  undos: Map<Text, Text>,
}
  claim @target_outlook.describes(@target)
  claim has_arrivals_of(@target_outlook.states, @target)
  claim @chart.describes(@source)
  claim are_rows_of(@target, @assumptions)

spec fn are_rows_of(target: Definition, steps: Map<Text, Assumption>) -> Bool {
  every state, step in steps {
    step.row.from == state and target.transition(state, step.row.event) == step.row
  }
}

pub type UpgradeError =
  | same_version(Text)
  | unknown_name(version: Text, name: Text)
  | renamed_and_ignored(event: Text)
  | unknown_step(state: Text, event: Text)
  | duplicate_step(state: Text)
  | nothing_to_undo(action: Text)

pub UpgradeError is Shown {
  fn text(self) -> Text {
    match self {
      :same_version(version) => "both definitions have the version {version}"
      :unknown_name(version, name) => "the changes mention {name}, which {version} doesn't have"
      :renamed_and_ignored(event) => "{event} is both renamed and ignored"
      :unknown_step(state, event) => "the new definition has no {event} in {state} to assume"
      :duplicate_step(state) => "{state} has two assumed steps"
      :nothing_to_undo(action) => "{action} has an undo, but no old action ends up with that name"
    }
  }
}

pub fn Upgrade.new(
  take source: Definition,
  take target: Definition,
  changes: Changes = Changes {},
) -> Upgrade fails UpgradeError {
  claim never panics
  claim terminates

  // The other claims are written in terms of these methods, so this ties them to what was passed
  // in.
  claim if succeeds {
    identical(result.source, old source) and identical(result.target, old target)
  }

  claim if succeeds {
    every name: Text {
      result.event_name(name) == (changes.renamed_events.get(name) else name)
        and result.action_name(name) == (changes.renamed_actions.get(name) else name)
        and result.ignores(name) == changes.ignored_events.has(name)
        and result.is_safe_point(name) == changes.safe_points.has(name)
        and result.undo_of(name) == changes.undos.get(name)
    }
  }

  claim if succeeds {
    every listed: AssumedStep {
      changes.assumed_steps.has(listed) == is_listed_as(result.assumption_in(listed.state), listed)
    }
  }

  // An instance's version is all that keeps it from being translated twice.
  if source.version == target.version { fail :same_version(source.version) }

  old_events = changes.renamed_events.keys() + changes.ignored_events
  check_names(old_events, source.events(), source.version)
  check_names(changes.renamed_events.values(), target.events(), target.version)
  check_names(changes.renamed_actions.keys(), source.actions(), source.version)
  check_names(changes.renamed_actions.values(), target.actions(), target.version)
  check_names(changes.safe_points, source.states(), source.version)
  for event in changes.ignored_events {
    if changes.renamed_events.has(event) { fail :renamed_and_ignored(event) }
  }

  steps_by_state = index_steps(target, changes.assumed_steps)
  renamed_actions = Renames(changes.renamed_actions)
  inherited: List<Text> = source.actions().keys().map(name => renamed_actions.of(name))
  inherited_actions = Set.of(inherited)
  for action, _ in changes.undos {
    if not inherited_actions.has(action) { fail :nothing_to_undo(action) }
  }

  target_outlook = Outlook(target)
  safe_points = Set.of(changes.safe_points)
  chart = Chart(source, safe_points, renamed_actions, target_outlook)
  numbers = inherited.filter_map(action => target_outlook.action_number(action))
  Upgrade {
    source,
    target,
    target_outlook,
    chart,
    renamed_events: Renames(changes.renamed_events),
    ignored_events: Set.of(changes.ignored_events),
    renamed_actions,
    safe_points,
    assumptions: steps_by_state,
    inherited_actions: BitSet.of(numbers),
    undos: changes.undos,
  }
}

// A misspelled name would otherwise have no effect, and nobody would be told.
fn check_names(names: [Text], known: Set<Text>, version: Str) {
  for name in names {
    if not known.has(name) { fail UpgradeError.unknown_name(version, name) }
  }
}

fn index_steps(target: Definition, steps: [AssumedStep]) -> Map<Text, Assumption> {
  claim if succeeds { are_rows_of(target, result) }
  claim if succeeds {
    every listed: AssumedStep {
      steps.has(listed) == is_listed_as(result.get(listed.state), listed)
    }
  }

  var by_state = Map<Text, Assumption>()
  for step in steps {
    AssumedStep { state, event, kind } = step
    row = target.transition(state, event) else fail UpgradeError.unknown_step(state, event)
    if by_state.has(state) { fail UpgradeError.duplicate_step(state) }
    by_state[state] = Assumption { row, kind }
  }

  by_state
}

pub spec fn is_listed_as(found: Assumption?, listed: AssumedStep) -> Bool {
  found is some(step) and step.row.event == listed.event and step.kind == listed.kind
}

internal fn Upgrade.is_safe_point(self, state: Str) -> Bool { @safe_points.has(state) }
internal fn Upgrade.inherits(self, action: Size) -> Bool { @inherited_actions.has(action) }
internal fn Upgrade.ignores(self, event: Str) -> Bool { @ignored_events.has(event) }
internal fn Upgrade.event_name(self, event: Str) -> Str { @renamed_events.of(event) }
internal fn Upgrade.action_name(self, action: Str) -> Str { @renamed_actions.of(action) }

internal fn Upgrade.action_names(self, actions: [Text]) -> List<Text> {
  actions.map(action => @action_name(action))
}

internal fn Upgrade.undo_of(self, action: Str) -> read Text? {
  from self

  @undos.get(action)
}

internal fn Upgrade.assumption_in(self, state: Str) -> read Assumption? {
  from self

  @assumptions.get(state)
}

// Returns where an old event takes the new definition, or none if it's illegal there even with the
// assumed steps.
internal fn Upgrade.state_after(self, state: Str, event: Str) -> Str? {
  from self, state
  claim result == @leads_to(state, event)

  if @ignores(event) { return state }
  (try assumptions.passage(self, state, @event_name(event))).row.to
}

// Returns the new names of what the old definition performs on an event that's legal in its state.
internal fn Upgrade.old_actions(self, state: Str, event: Str) -> List<Text> {
  proved require @source.transition(state, event) is not none

  @action_names(@source.legal_transition(state, event).actions)
}

// This is `assumption_in` for a proof's names, which have no limit on their length.
pub spec fn Upgrade.step_in(self, state: Str) -> Assumption? { @assumptions.get(state) }

pub spec fn Upgrade.states_with_steps(self) -> [Text] {
  @assumptions.entry_list().map(each => each.key)
}

pub spec fn Upgrade.step_count(self) -> Int { @assumptions.size }

pub spec fn Upgrade.leads_to(self, state: Str, event: Str) -> Text? {
  if @ignores(event) { return state }
  (try assumptions.row_for(self, state, @event_name(event))).to
}

// A whole history's translation, with the steps that its events need and no detour dropped.
pub spec fn Upgrade.translated(self, history: [Text]) -> [Text] {
  event = history.last() else return []
  earlier = @translated(history[..history.size - 1])
  if @ignores(event) { return earlier }
  name = @event_name(event)
  state = @target.state_after(earlier) else return earlier + [name]
  earlier + assumptions.events_of(assumptions.steps_for(self, state, name)) + [name]
}

pub spec fn Upgrade.renamed(self, actions: [Text]) -> [Text] {
  actions.map(action => @action_name(action))
}

pub spec fn Upgrade.allows(self, history: [Text]) -> Bool {
  @target.state_after(@translated(history)) is not none
}

pub spec fn Upgrade.has_no_safe_points(self) -> Bool {
  every state: Text { not @is_safe_point(state) }
}

pub spec fn Upgrade.is_stuck_at(self, history: [Text], position: Int, state: Str) -> Bool {
  history.get(position) is some(event)
    and @leads_to(state, event) is none
    and if @has_no_safe_points() {
      @target.state_after(@translated(history[..position])) == state
    }
}
