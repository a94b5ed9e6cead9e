import ./search_helpers { cautious, thorough_survey }
import ../inflight { plan }
import ../tests/distances
import ../tests/helpers { now }
import ../tests/worlds { World }

// Returns whether a search that's too narrow for the tables left out a route, and was accepted.
fn check_shortcuts(generated: (World, Instance)) -> Bool {
  (world, instance) = generated
  upgrade = world.upgrade()
  :deferred(deferral) = plan(upgrade, instance, now) else return false
  searched = cautious(instance)
  replay = Replay(upgrade, searched)
  plain = Search(replay, thorough_survey(replay), Shortcuts { laps: :skip_none }).found.keys()
  expect deferral.retry_at == plain

  narrow = answer_for(replay, width: 1)
  expect Set.of(narrow.names()) == Set.of(plain)
  narrow.is_narrow
}

test "the shortcuts give the retry states that a plain search does" {
  set_time_limit(120s)
  seeds = List.filled_by(3000, seed => u32(seed))
  for seed in seeds { _ = check_shortcuts(worlds.generate(seed)) }
  for seed in seeds[..1000] { _ = check_shortcuts(worlds.generate_reshuffled(seed)) }
}

test "the shortcuts change no retry states where tables drift, and a narrow search often suffices" {
  set_time_limit(120s)
  seeds = List.filled_by(2000, seed => u32(seed))
  expect seeds.count(seed => check_shortcuts(worlds.generate_drifting(seed))) >= 48
}

test "the shortcuts change no retry states with assumed steps, waivers and earlier upgrades" {
  set_time_limit(120s)
  for seed in 0..3000 { _ = check_shortcuts(worlds.generate_assuming(u32(seed))) }
  for seed in 0..1000 {
    _ = check_shortcuts(worlds.generate_second(u32(seed)))
    _ = check_shortcuts(worlds.generate_after_waiving(u32(seed)))
  }
}

test "the shortcuts change no retry states in a long life, or for a long history" {
  set_time_limit(120s)
  for seed in 0..300 {
    for generated in worlds.generate_lifetime(u32(seed), true) { _ = check_shortcuts(generated) }
    _ = check_shortcuts(worlds.generate_long(u32(seed), 400))
  }
}

test "the shortcuts change no retry states where a loop's ways out open and close as laps go by" {
  set_time_limit(120s)
  for seed in 0..1000 { _ = check_shortcuts(worlds.generate_looping(u32(seed))) }
}

test "however narrow the first search is, the states come nearest first" {
  set_time_limit(120s)
  for seed in 0..1000 {
    (world, instance) = worlds.generate_form(u32(seed))
    narrow = answer_for(Replay(world.upgrade(), instance), width: 1 + seed % 12)
    expect distances.of(world, instance, narrow.names()).is_sorted()
  }
}
