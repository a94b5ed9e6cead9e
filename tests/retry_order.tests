// Retry states come nearest first.
import inflight { Changes, Upgrade }
import ./distances
import ./helpers { deferral_of, machine, migration_of, retry_states, run }
import ./worlds

// The fee moves from `start` to `submit`, and `back` is ignored. Each table has its extra rows
// last.
fn form(last: Size, old_extra: [Text], new_extra: [Text]) -> Upgrade {
  backs: List<Text> = List.filled_by(last, at => "p{at + 1} back p{at}")
  nexts: List<Text> = List.filled_by(last, at => "p{at} next p{at + 1}")
  old_rows = ["new start p0 fee"] + backs + nexts + ["p{last} submit done"] + old_extra
  new_rows = ["new start p0"] + nexts + ["p{last} submit done fee"] + new_extra
  Upgrade(machine("v1", old_rows), machine("v2", new_rows), Changes { ignored_events: ["back"] })
}

// Each of 21 pages is one event further for each page that it's away from the nearest.
fn page_distances(nearest: Int, distance: Int, done: Int) -> Map<Text, Int> {
  var distances = Map<Text, Int>()
  for page in 0..=20 { distances["p{page}"] = distance + (page - nearest).abs() }
  distances["done"] = done
  distances
}

fn expect_nearest_first(states: [Text], expected: Map<Text, Int>) {
  expect states.sorted() == expected.keys().sorted()
  expect states.map(state => expected[state]) == expected.values().sorted()
}

fn two_shortcuts(old_extra: [Text] = [], new_extra: [Text] = []) -> Upgrade {
  old_rows = ["p5 express p8", "p1 skip p10"] + old_extra
  form(20, old_rows, ["p5 express p8 fee", "p1 skip p10"] + new_extra)
}

test "the pages of a form with two shortcuts come nearest first" {
  expect_nearest_first(retry_states(two_shortcuts(), "start"), page_distances(8, 6, done: 13))
}

test "the pages of a form with a shortcut and a way round again come nearest first" {
  upgrade = form(20, ["p4 express p9", "p15 redo p7"], ["p4 express p9 fee", "p15 redo p7"])
  expect_nearest_first(retry_states(upgrade, "start"), page_distances(9, 5, done: 17))
}

test "a form's pages come nearest first for an instance that's past one of two shortcuts" {
  states = retry_states(two_shortcuts(), "start next next")
  expect_nearest_first(states, page_distances(8, 4, done: 17))
}

test "a step after submitting comes after the submission" {
  upgrade = form(50, ["done approve approved"], ["done approve approved"])
  expect retry_states(upgrade, "start") == ["done", "approved"]
}

// Only a route that is owed a second fee can `ship`. A search that tells routes apart by their
// gifts has no room for it, and `tip` gives a wide search too many routes to do otherwise.
test "no retry state is lost when a wider search puts the states in order" {
  gifts: List<Text> = List.filled_by(16, at => "gift{at}")
  renew = "expired renew expired fee {gifts.join(" ")}"
  old_rows =
    gifts.map(gift => "done pick_{gift} packed") + ["p0 tip p0", "packed ship shipped fee", renew]

  new_rows = gifts.map(gift => "done pick_{gift} packed {gift}")
    + ["p20 tip p20 fee", "packed ship shipped", "shipped end expired", renew]

  var expected = page_distances(8, 6, done: 13)
  expected["packed"] = 14
  expected["shipped"] = 21
  expect_nearest_first(retry_states(two_shortcuts(old_rows, new_rows), "start"), expected)
}

// Each ride uses up one of 50 early fees, and performs one of 60 stamps that are owed. So `leave`
// has nothing early only after 40 to 45 rides. `quit` always has, and gets there first.
fn season_ticket(extra: [Text]) -> Upgrade {
  old_rows: List<Text> = [
    "new buy riding {"fee ".repeat(50)}",
    "riding ride riding stamp",
    "riding leave left {"stamp ".repeat(15)}",
    "riding quit left letter",
  ]

  new_rows: List<Text> = [
    "new buy riding {"stamp ".repeat(60)}",
    "riding ride riding fee",
    "riding leave left {"fee ".repeat(10)}",
    "riding quit left {"fee ".repeat(50)}",
    "left renew left fee stamp letter",
  ]

  Upgrade(machine("v1", old_rows + extra), machine("v2", new_rows + extra))
}

test "a state that's in reach for just some laps of a loop comes before one that takes them all" {
  upgrade = season_ticket(["riding lapse left"])
  _ = migration_of(upgrade, run(upgrade, "buy {"ride ".repeat(40)} leave"))
  _ = deferral_of(upgrade, run(upgrade, "buy {"ride ".repeat(49)}"))
  expect retry_states(upgrade, "buy") == ["left", "riding"]
}

test "a state that's in reach for just some laps of a loop is found with no later way there" {
  expect retry_states(season_ticket([]), "buy") == ["left", "riding"]
}

// A search that takes every lap misses both of these, and one that skips uneven laps finds them.
test "no retry state is lost when the laps that were skipped are searched after all" {
  old_rows: List<Text> = [
    "new buy riding {"fee ".repeat(56)} {"tax ".repeat(62)}",
    "riding ride riding stamp stamp",
    "riding quit left {"stamp ".repeat(25)} letter",
    "left rejoin riding {"stamp ".repeat(20)} {"fee ".repeat(5)}",
    "riding leave left {"stamp ".repeat(9)}",
  ]

  new_rows: List<Text> = [
    "new buy riding {"stamp ".repeat(46)}",
    "riding ride riding fee fee tax",
    "riding quit left",
    "left rejoin riding {"stamp ".repeat(80)} {"fee ".repeat(26)}",
    "riding leave left",
    "left close closed fee stamp letter tax",
  ]

  upgrade = Upgrade(machine("v1", old_rows), machine("v2", new_rows))
  expect retry_states(upgrade, "buy") == ["riding", "left"]
}

test "the retry states of random forms come nearest first" {
  set_time_limit(120s)
  for seed in 0..1000 {
    (world, instance) = worlds.generate_form(u32(seed))
    states = deferral_of(world.upgrade(), instance).retry_at
    expect distances.of(world, instance, states).is_sorted()
  }
}
