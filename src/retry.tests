import ../inflight { plan }
import ../tests/helpers { advance, migration_of, now }
import ../tests/worlds

fn check_routes(generated: (worlds.World, Instance)) {
  (world, instance) = generated
  upgrade = world.upgrade()
  cautious = Instance { ..instance, settled: settlements.lasting(instance) }
  search = Search(Replay(upgrade, cautious))
  if plan(upgrade, instance, now) is :deferred(deferral) {
    expect deferral.retry_at == search.found.keys()
  }

  distances = search.found.values().map(index => search.events_of(index).size)
  expect distances.is_sorted()
  for state, index in search.found {
    var future = copy instance
    for event in search.events_of(index) { advance(upgrade.source, edit future, event) }
    future.timers = []
    expect future.state == state
    _ = migration_of(upgrade, future)
  }
}

test "an instance that takes the route to a retry state does migrate there" {
  for seed in 0..3000 { check_routes(worlds.generate(u32(seed))) }
}

test "so does one that an earlier upgrade migrated" {
  set_time_limit(120s)
  for seed in 0..1000 { check_routes(worlds.generate_second(u32(seed))) }
}

test "so does one whose route has assumed steps, or whose history has waivers" {
  set_time_limit(120s)
  for seed in 0..3000 { check_routes(worlds.generate_assuming(u32(seed))) }
  for seed in 0..1000 { check_routes(worlds.generate_after_waiving(u32(seed))) }
}

test "so does one that has actions settled, in doubt or struck" {
  set_time_limit(120s)
  for seed in 0..300 {
    for generated in worlds.generate_lifetime(u32(seed), true) { check_routes(generated) }
  }
}
