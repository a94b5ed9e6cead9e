// The pairs of an old and a new state that a search has come to, and the events that link them.
// There may be too many to work out in advance.

import ./assumptions
import ./outlook { index_of }
import ./upgrade { Upgrade }

// The states go by their numbers. The new one is none while the history is illegal.
pub data Place { old_state: Size, new_state: Size? }

// How the new definition takes an old event, with any assumed steps.
pub data Move { to: Size, required: List<Size> }

pub data Link {
  // These are positions among the chart's exits and the atlas's places.
  exit: Size,
  to: Size,
  // It's none if the history is illegal after this event.
  move: Frozen<Move>?,
  // Whether it's legal, and the old definition performs just what the new one requires.
  is_balanced: Bool,
}

pub type Atlas {
  // Each has its links once it has been explored.
  places: Map<Place, Frozen<List<Link>>?> = Map(),
  // By the numbers of the new state and the old event.
  moves: Map<(Size, Size), Frozen<Move>?> = Map(),
}

pub fn Atlas.new() -> Atlas { Atlas {} }
pub fn Atlas.size(self) -> Size { @places.size }

internal fn Atlas.place(self, number: Size) -> Place {
  proved require number < @size()

  @places.key_at(number)
}

pub fn Atlas.number_of(edit self, place: Place) -> Size {
  claim @extends(old self) and identical(@moves, old @moves)
  claim @size() == (old self).size()
    or (@size() == (old self).size() + 1
      and result == (old self).size()
      and @places.value_at(result) is none)
  claim every at in 0..(old self).size() {
    identical(@places.value_at(at), (old @places).value_at(at))
  }

  claim result < @size() and @place(result) == place

  @places.position_or_insert(place, none)
}

// Returns a place's links, in the order of the old table.
internal fn Atlas.explore(edit self, upgrade: Upgrade, number: Size) -> Frozen<List<Link>> {
  proved require @fits(upgrade), number < @size()
  claim @fits(upgrade) and @extends(old self)
  claim every link in result.value { @has_link(upgrade, number, link) }

  if @places.value_at(number) is some(known) { return known }
  Place { old_state, new_state } = @place(number)
  var links = List<Link>()
  links.reserve(upgrade.chart.leaving[old_state].size)
  for position in upgrade.chart.leaving[old_state] {
    invariant @fits(upgrade) and @extends(old self)
    invariant every link in links { @has_link(upgrade, number, link) }

    exit = upgrade.chart.exits[position]
    var move: Frozen<Move>? = none
    if new_state is some(state) {
      move =
        @moves.get_or_insert_by((state, exit.event), () => move_for(upgrade, state, exit.row.event))
    }

    to = @number_of(Place { old_state: exit.to, new_state: move?.to })
    is_balanced = move is some(legal) and legal.required == exit.performed
    links.push(Link { exit: position, to, move, is_balanced })
  }

  explored = Frozen.of(links)
  @places.value_at(number) = explored
  explored
}

// Returns none if the event is illegal in that state of the new definition.
fn move_for(upgrade: Upgrade, state: Size, event: Str) -> Frozen<Move>? {
  proved require state < upgrade.target_outlook.states.size
  claim if result is some(move) { move.to < upgrade.target_outlook.states.size }
  claim never panics

  if upgrade.ignores(event) { return Frozen.of(Move { to: state, required: [] }) }
  ahead = upgrade.target_outlook
  passage = try assumptions.passage(upgrade, ahead.states.key_at(state), upgrade.event_name(event))

  prove upgrade.target.transition(passage.row.from, passage.row.event) == passage.row

  // In deciding what's early, a waived step counts like any other.
  required = passage.assumed.flat_map(step => step.row.actions) + passage.row.actions
  Frozen.of(Move {
    to: index_of(ahead.states, passage.row.to),
    required: required.filter_map(action => ahead.action_number(action)),
  })
}

pub spec fn Place.is_real(self, upgrade: Upgrade) -> Bool {
  @old_state < upgrade.chart.states.size
    and if @new_state is some(state) { state < upgrade.target_outlook.states.size }
}

pub spec fn Atlas.fits(self, upgrade: Upgrade) -> Bool {
  (every at in 0..@places.size { @places.key_at(at).is_real(upgrade) })
    and (every at in 0..@places.size {
      if @places.value_at(at) is some(links) {
        every link in links.value { @has_link(upgrade, at, link) }
      }
    })
    and every _, move in @moves {
      if move is some(legal) { legal.to < upgrade.target_outlook.states.size }
    }
}

// Whether a link takes an exit of this place's old state, to a place where that exit leads.
pub spec fn Atlas.has_link(self, upgrade: Upgrade, from: Int, link: Link) -> Bool {
  0 <= from < @places.size
    and link.to < @places.size
    and upgrade.chart.exits.get(link.exit) is some(exit)
    and exit.from == @places.key_at(from).old_state
    and exit.to == @places.key_at(link.to).old_state
}

pub spec fn Atlas.extends(self, earlier: Atlas) -> Bool {
  earlier.places.size <= @places.size
    and every at in 0..earlier.places.size { @places.key_at(at) == earlier.places.key_at(at) }
}

pub spec fn all_places(upgrade: Upgrade) -> [(Int, Int)] {
  range_list(0, upgrade.chart.states.size).flat_map(old_state => places_in(upgrade, old_state))
}

spec fn places_in(upgrade: Upgrade, old_state: Int) -> [(Int, Int)] {
  range_list(-1, upgrade.target_outlook.states.size).map(new_state => (old_state, new_state))
}

spec fn Place.pair(self) -> (Int, Int) {
  (@old_state, if @new_state is some(state) { Int(state) } else { -1 })
}

proof fn place_is_listed(upgrade: Upgrade, place: Place) {
  require place.is_real(upgrade)
  claim all_places(upgrade).has(place.pair())

  prove range_list(0, upgrade.chart.states.size).has(place.old_state) by {
    prove range_list(0, upgrade.chart.states.size)[place.old_state] == place.old_state
  }

  prove places_in(upgrade, place.old_state)[place.pair().1 + 1] == place.pair()
}

pub proof fn is_finite(atlas: Atlas, upgrade: Upgrade) {
  require atlas.fits(upgrade)
  claim atlas.size() <= all_places(upgrade).size

  prove every place in atlas.places.keys() { all_places(upgrade).has(place.pair()) } by {
    place_is_listed(upgrade, place)
  }

  pigeonhole(atlas.places.keys(), place => place.pair(), all_places(upgrade))
}
