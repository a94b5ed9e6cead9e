import ../tests/helpers { advance, migration_of }
import ../tests/worlds

test "an instance that takes the route to a retry state does migrate there" {
  for seed in 0..3000 {
    (world, instance) = worlds.generate(u32(seed))
    upgrade = world.upgrade()
    search = Search(Replay(upgrade, instance))
    for state, index in search.found {
      var future = copy instance
      for event in search.events_of(index) { advance(upgrade.source, edit future, event) }
      future.timers = []
      expect future.state == state
      _ = migration_of(upgrade, future)
    }
  }
}
