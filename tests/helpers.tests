// Short ways to write tables and instances.
import inflight {
  AssumedStep, CatchUp, Deferral, Definition, Instance, Migration, PastEvent, Transition, Upgrade,
}

pub const now = Moment.from_seconds(1_800_000_000)

pub fn names(text: Str) -> List<Text> { text.words().map(word => "{word}") }

// Reads pairs such as "pay=settle ship=send".
pub fn renames(text: Str) -> Map<Text, Text> {
  Map.of(names(text), pair => {
    (from, to) = pair.cut('=')
    ("{from}", "{to else panic("a rename needs an =")}")
  })
}

// Reads "from event to action action …".
pub fn row(text: Str, after: Duration? = none) -> Transition {
  words = names(text)
  Transition { from: words[0], event: words[1], to: words[2], actions: words[3..], after }
}

// The first row leaves the initial state.
pub fn machine(version: Str, lines: [Str]) -> Definition {
  rows = lines.map(line => row(line))
  Definition(version, rows[0].from, rows)
}

pub fn owed(state: Str, event: Str) -> AssumedStep { AssumedStep { state, event, kind: :owed } }
pub fn waived(state: Str, event: Str) -> AssumedStep { AssumedStep { state, event, kind: :waived } }

// Returns an instance that has run these events under the old definition.
pub fn run(upgrade: Upgrade, events: Str) -> Instance {
  source = upgrade.source
  var instance = Instance {
    version: source.version,
    state: source.initial,
    history: [],
    performed: [],
    timers: [],
  }

  for event in names(events) { advance(source, edit instance, event) }
  instance
}

pub fn advance(definition: Definition, edit instance: Instance, event: Str) {
  taken = definition.transition(instance.state, event) else panic("the test's event is illegal")
  instance.state = taken.to
  instance.history.push(event)
  instance.performed.extend(taken.actions)
}

pub fn caught_up(action: Str, name: Str, position: Size) -> CatchUp {
  CatchUp { action, cause: PastEvent { position, name } }
}

pub fn migration_of(upgrade: Upgrade, instance: Instance) -> Migration {
  var moved = copy instance
  :migrated(migration) = inflight.migrate(upgrade, edit moved, now) else panic("it didn't migrate")
  expect moved == migration.instance
  migration
}

pub fn deferral_of(upgrade: Upgrade, instance: Instance) -> Deferral {
  var left = copy instance
  :deferred(deferral) = inflight.migrate(upgrade, edit left, now) else panic("it wasn't deferred")
  expect left == instance
  deferral
}

pub fn retry_states(upgrade: Upgrade, events: Str) -> List<Text> {
  deferral_of(upgrade, run(upgrade, events)).retry_at
}
