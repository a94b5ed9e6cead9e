import ./search_helpers { cautious, thorough_survey }
import ../tests/helpers { advance, migration_of }
import ../tests/worlds { World }

fn check_routes(generated: (World, Instance)) {
  (world, instance) = generated
  upgrade = world.upgrade()
  searched = cautious(instance)
  replay = Replay(upgrade, searched)
  survey = thorough_survey(replay)
  narrow = Shortcuts { focus: BitSet.of(survey.load.surplus.early_actions()), width: 1 }
  for shortcuts in [Shortcuts { laps: :skip_none }, narrow] {
    search = Search(replay, survey, shortcuts)
    expect search.found.values().map(finding => finding.distance).is_sorted()
    for state, finding in search.found {
      events = search.events_of(replay, finding.last_leg)
      expect events.size == finding.distance
      var future = copy instance
      for event in events { advance(upgrade.source, edit future, event) }

      future.timers = []
      expect future.state == state
      _ = migration_of(upgrade, future)
    }
  }
}

test "an instance that takes the route to a retry state does migrate there" {
  set_time_limit(120s)
  for seed in 0..3000 { check_routes(worlds.generate(u32(seed))) }
}

test "an instance that an earlier upgrade migrated can migrate again at each retry state" {
  set_time_limit(120s)
  for seed in 0..1000 { check_routes(worlds.generate_second(u32(seed))) }
}

test "an instance with assumed steps on its route, or waivers, migrates at each retry state" {
  set_time_limit(120s)
  for seed in 0..3000 { check_routes(worlds.generate_assuming(u32(seed))) }
  for seed in 0..1000 { check_routes(worlds.generate_after_waiving(u32(seed))) }
}

test "an instance that has actions settled, in doubt or struck migrates at each retry state" {
  set_time_limit(120s)
  for seed in 0..300 {
    for generated in worlds.generate_lifetime(u32(seed), true) { check_routes(generated) }
  }
}

fn Search.distances(self) -> List<(Text, Int)> {
  @found.map((state, finding) => (copy state, finding.distance))
}

// Returns whether any lap was skipped.
fn check_leaps(generated: (World, Instance)) -> Bool {
  (world, instance) = generated
  upgrade = world.upgrade()
  replay = Replay(upgrade, instance)
  leaping = Search(replay, thorough_survey(replay), Shortcuts {})
  plodding = Search(replay, thorough_survey(replay), Shortcuts { laps: :skip_none })
  expect leaping.distances() == plodding.distances() and leaping.stands_as(plodding)
  leaping.legs.size < plodding.legs.size
}

test "skipping laps changes neither the states nor their order, in dozens of long histories" {
  set_time_limit(120s)
  seeds = List.filled_by(600, seed => u32(seed))
  expect seeds.count(seed => check_leaps(worlds.generate_long(seed, 400))) >= 24
}

test "skipping laps changes no retry states when a count dips to zero partway through a lap" {
  expect check_leaps(worlds.generate_long(30_786, 300))
}

test "skipping laps changes no retry states where a loop's ways out open and close as laps go by" {
  set_time_limit(120s)
  seeds = List.filled_by(1000, seed => u32(seed))
  expect seeds.count(seed => check_leaps(worlds.generate_looping(seed))) >= 200
}
