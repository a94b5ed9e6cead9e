// The pairs of an old and a new state that a search has come to, and the events that link them.
// There may be too many to work out in advance.

import ./assumptions
import ./outlook { index_of }
import ./upgrade { Upgrade }

// The states go by their numbers. The new one is none while the history is illegal.
pub data Place { old_state: Size, new_state: Size? }

// How the new definition takes an old event, with any assumed steps.
pub data Move { to: Size, required: List<Size> }

pub data Link {
  // These are positions among the chart's exits and the atlas's places.
  exit: Size,
  to: Size,
  // It's none if the history is illegal after this event.
  move: Frozen<Move>?,
  // Whether it's legal, and the old definition performs just what the new one requires.
  is_balanced: Bool,
}

pub type Atlas {
  // Each has its links once it has been explored.
  places: Map<Place, Frozen<List<Link>>?> = Map(),
  // By the numbers of the new state and the old event.
  moves: Map<(Size, Size), Frozen<Move>?> = Map(),
}

pub fn Atlas.new() -> Atlas { Atlas {} }
pub fn Atlas.size(self) -> Size { @places.size }
pub fn Atlas.place(self, number: Size) -> Place { @places.key_at(number) }
pub fn Atlas.number_of(edit self, place: Place) -> Size { @places.position_or_insert(place, none) }

// Returns a place's links, in the order of the old table.
pub fn Atlas.explore(edit self, upgrade: Upgrade, number: Size) -> Frozen<List<Link>> {
  if @places.value_at(number) is some(known) { return known }
  Place { old_state, new_state } = @place(number)
  var links = List<Link>()
  links.reserve(upgrade.chart.leaving[old_state].size)
  for position in upgrade.chart.leaving[old_state] {
    exit = upgrade.chart.exits[position]
    var move: Frozen<Move>? = none
    if new_state is some(state) {
      move =
        @moves.get_or_insert_by((state, exit.event), () => move_for(upgrade, state, exit.row.event))
    }

    to = @number_of(Place { old_state: exit.to, new_state: move?.to })
    is_balanced = move is some(legal) and legal.required == exit.performed
    links.push(Link { exit: position, to, move, is_balanced })
  }

  explored = Frozen.of(links)
  @places.value_at(number) = explored
  explored
}

// Returns none if the event is illegal in that state of the new definition.
fn move_for(upgrade: Upgrade, state: Size, event: Str) -> Frozen<Move>? {
  if upgrade.ignores(event) { return Frozen.of(Move { to: state, required: [] }) }
  ahead = upgrade.target_outlook
  passage = try assumptions.passage(upgrade, ahead.states.key_at(state), upgrade.event_name(event))

  // In deciding what's early, a waived step counts like any other.
  required = passage.assumed.flat_map(step => step.row.actions) + passage.row.actions
  Frozen.of(Move {
    to: index_of(ahead.states, passage.row.to),
    required: required.filter_map(action => ahead.action_number(action)),
  })
}
