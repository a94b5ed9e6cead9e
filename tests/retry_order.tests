// Retry states come nearest first.
import inflight { Changes, Upgrade }
import ./distances
import ./helpers { deferral_of, machine, run }
import ./worlds

// The fee moves from `start` to `submit`, and `back` is ignored. Both tables have the extra rows,
// but only the new one has their actions.
fn form(last: Size, extra: [Str]) -> Upgrade {
  backs: List<Text> = List.filled_by(last, at => "p{at + 1} back p{at}")
  nexts: List<Text> = List.filled_by(last, at => "p{at} next p{at + 1}")
  old_rows = ["new start p0 fee"]
    + backs
    + nexts
    + ["p{last} submit done"]
    + extra.map(line => line.words().list()[..3].join(" "))

  new_rows = ["new start p0"] + nexts + ["p{last} submit done fee"] + extra.map(line => "{line}")
  Upgrade(machine("v1", old_rows), machine("v2", new_rows), Changes { ignored_events: ["back"] })
}

// Each of 21 pages is one event further for each page that it's away from the nearest.
fn page_distances(nearest: Int, distance: Int, done: Int) -> Map<Text, Int> {
  var distances = Map<Text, Int>()
  for page in 0..=20 { distances["p{page}"] = distance + (page - nearest).abs() }
  distances["done"] = done
  distances
}

fn expect_nearest_first(states: [Text], distances: Map<Text, Int>) {
  expect states.sorted() == distances.keys().sorted()
  expect states.map(state => distances[state]) == distances.values().sorted()
}

fn retry_states(upgrade: Upgrade, events: Str) -> List<Text> {
  deferral_of(upgrade, run(upgrade, events)).retry_at
}

fn two_shortcuts() -> Upgrade { form(20, ["p5 express p8 fee", "p1 skip p10"]) }

test "the pages of a form with two shortcuts come nearest first" {
  expect_nearest_first(retry_states(two_shortcuts(), "start"), page_distances(8, 6, done: 13))
}

test "so they do with a shortcut and a way round again" {
  upgrade = form(20, ["p4 express p9 fee", "p15 redo p7"])
  expect_nearest_first(retry_states(upgrade, "start"), page_distances(9, 5, done: 17))
}

test "so they do for an instance that's past one of the shortcuts" {
  states = retry_states(two_shortcuts(), "start next next")
  expect_nearest_first(states, page_distances(8, 4, done: 17))
}

test "a step after submitting comes after the submission" {
  expect retry_states(form(50, ["done approve approved"]), "start") == ["done", "approved"]
}

test "the retry states of random forms come nearest first" {
  set_time_limit(120s)
  for seed in 0..1000 {
    (world, instance) = worlds.generate_form(u32(seed))
    states = deferral_of(world.upgrade(), instance).retry_at
    expect distances.of(world, instance, states).is_sorted()
  }
}
