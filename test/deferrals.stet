// Defers large batches and large instances in a built program, and fails if a run takes ten seconds
// of processor time or brings the program's peak memory to 500 MB.
import inflight { Changes, Definition, Instance, Transition, Upgrade, plan }
import io
import unix { Process }

// Time on the clock would depend on how busy the machine is.
const time_limit = 10s
const megabyte_limit = 500

data Usage { title: Text, took: Duration, megabytes: Int }

Usage is Shown {
  fn text(self) -> Text {
    "{@title}: {@took} of processor time, and {@megabytes} MB so far"
  }
}

type OverLimit { usage: Usage }

OverLimit is Shown {
  fn text(self) -> Text {
    "{@usage}, where the limits are {time_limit} and {megabyte_limit} MB"
  }
}

data Tables {
  old_rows: List<Transition>,
  new_rows: List<Transition>,
  changes: Changes = Changes {},
}

// Reads "from event to action action …".
fn row(text: Str) -> Transition {
  words: List<Text> = text.words().map(word => "{word}")
  Transition { from: words[0], event: words[1], to: words[2], actions: words[3..] }
}

// Adds a row to both tables, with these actions in each.
fn Tables.add(edit self, text: Str, old_actions: Str = "", new_actions: Str = "") {
  @old_rows.push(row("{text} {old_actions}"))
  @new_rows.push(row("{text} {new_actions}"))
}

fn ring(size: Size, strides: Size = 5) -> Tables {
  var tables = Tables { old_rows: [], new_rows: [] }
  for at in 0..size {
    for stride in 1..=strides { tables.add("s{at} go{stride} s{(at + stride) % size}") }
  }

  tables
}

fn ring_states(size: Size) -> List<Text> { List.filled_by(size, at => "s{at}") }

fn moved_fee(size: Size, strides: Size = 5) -> Tables {
  var tables = ring(size, strides)
  tables.add("s0 deposit s0", "fee")
  tables.add("s0 withdraw s0", "", "fee")
  tables
}

fn lost_note() -> Tables {
  var tables = ring(1000)
  tables.old_rows.push(row("s0 note s0"))
  tables
}

fn form(last: Size, has_saves: Bool = true) -> Tables {
  var tables = Tables { old_rows: [], new_rows: [], changes: Changes { ignored_events: ["back"] } }
  tables.add("new start p0", "fee")
  for at in 0..=last {
    if at < last { tables.add("p{at} next p{at + 1}") }
    if has_saves { tables.add("p{at} save p{at}", "", "notify") }
    if at > 0 { tables.old_rows.push(row("p{at} back p{at - 1}")) }
  }

  notice = if has_saves { "notify" } else { "" }
  tables.add("p{last} submit done", notice, "{notice} fee")
  tables
}

fn processor_time() -> Duration {
  :ok(user, system, _) = Process.resource_usage() else panic("the system doesn't give the time")
  1us * user + 1us * system
}

// /proc comes first, since on Linux `resource_usage` also counts the program that started this one.
fn peak_megabytes() -> Int {
  status = io.read_text("/proc/self/status") catch _ { "" }
  line = status.lines().first_where(each => each.starts_with("VmHWM:"))
  if line?.words().get(1)?.to_int() is some(kilobytes) { return kilobytes / 1024 }

  :ok(_, _, bytes) = Process.resource_usage() else panic("the system doesn't give the memory")
  bytes >> 20
}

// Defers `count` instances that have all had these events.
fn defer(title: Str, tables: Tables, events: Str, count: Int, retry_at: [Text]) {
  start = processor_time()
  initial = tables.old_rows[0].from
  source = Definition("v1", initial, tables.old_rows)
  upgrade = Upgrade(source, Definition("v2", initial, tables.new_rows), tables.changes)
  var instance = Instance { version: "v1", state: initial, history: [], performed: [], timers: [] }
  for event in events.words() {
    taken = source.transition(instance.state, event) else panic("the event is illegal")
    instance.state = taken.to
    instance.history.push(event)
    instance.performed.extend(taken.actions)
  }

  for _ in 0..count {
    :deferred(deferral) = plan(upgrade, instance, Moment.epoch()) else panic("it wasn't deferred")
    if deferral.retry_at != retry_at { panic("{title}: it can retry at {deferral.retry_at}") }
  }

  usage = Usage { title, took: processor_time() - start, megabytes: peak_megabytes() }
  if usage.took >= time_limit or usage.megabytes >= megabyte_limit { fail OverLimit { usage } }
  Console.print("{usage}")
}

fn deposits(count: Size) -> Text { "deposit ".repeat(count) }

// A loop uses up the early actions, in each of the ways that it might.
fn accounts() {
  defer("10,000 accounts", moved_fee(50), deposits(100), 10_000, ring_states(50))
  defer("100,000 deposits", moved_fee(50), deposits(100_000), 1, ring_states(50))
  defer("25 rows from each state", moved_fee(200, 25), deposits(50_000), 1, ring_states(200))
  defer("a million deposits", moved_fee(1000), deposits(1_000_000), 1, ring_states(1000))

  var whole_lap = ring(50)
  whole_lap.add("s0 deposit s0", "fee")
  whole_lap.add("s45 withdraw s0", "", "fee")

  var two_loops = moved_fee(50)
  two_loops.add("s0 buy s0", "tax")
  two_loops.add("s0 sell s0", "", "tax")

  var noisy = moved_fee(50)
  noisy.add("s0 call s0", "notify", "notify notify")

  var with_detours = moved_fee(50)
  with_detours.old_rows.push(row("s3 reset s0"))
  with_detours.changes.safe_points = ["s0"]

  for (count, size) in [(2000, 100), (1, 200_000)] {
    title = "{count} of {size} events"
    defer("a loop round the ring, {title}", whole_lap, deposits(size), count, ring_states(50))
    defer("two loops, {title}", two_loops, "deposit buy ".repeat(size / 2), count, ring_states(50))
    defer("a second action, {title}", noisy, deposits(size), count, ring_states(50))
    defer("a safe point, {title}", with_detours, deposits(size), count, ring_states(50))
  }
}

// An ignored event lets the two tables drift apart.
fn forms() {
  defer("10,000 forms", form(50), "start", 10_000, ["done"])
  defer("1,000 pages", form(1000), "start", 1, ["done"])
  defer("10,000 pages", form(10_000), "start", 1, ["done"])
  for (count, last) in [(2000, 50), (1, 1000)] {
    title = "{count} of {last} pages"
    var reviewed = form(last)
    reviewed.add("p3 abandon gone")
    reviewed.add("done approve approved")
    defer("other endings, {title}", reviewed, "start", count, ["gone", "done", "approved"])

    var reusable = form(last)
    reusable.add("done restart new")
    defer("a restart, {title}", reusable, "start", count, ["done", "new"])

    var with_detours = form(last)
    with_detours.changes.safe_points = ["p0"]
    defer("a safe point, {title}", with_detours, "start next", count, ["done"])
    defer("a step back, {title}", form(last), "start next back", count, [])
  }
}

// There are two retry states, so their order has to be settled as well.
fn approvals() {
  for (count, last) in [(10_000, 50), (1, 1000)] {
    var tables = form(last, has_saves: false)
    tables.add("done approve approved")
    defer("an approval, {count} of {last} pages", tables, "start", count, ["done", "approved"])
  }
}

// The history is illegal, and no detour can end.
fn notes() {
  defer("100,000 notes", lost_note(), "note", 100_000, [])

  var left_behind = lost_note()
  left_behind.old_rows.insert(0, row("new enter s0"))
  left_behind.new_rows.insert(0, row("new enter s0"))
  left_behind.changes.safe_points = ["new", "s5"]
  defer("safe points that don't help", left_behind, "enter note", 100_000, [])
}

fn main() {
  accounts()
  forms()
  approvals()
  notes()
}
