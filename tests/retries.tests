import inflight { Changes, Instance, Upgrade, plan }
import ./helpers { deferral_of, machine, migration_of, now, retry_states, run }
import ./safe_points { applications }
import ./worlds

test "an illegal history can be retried from a safe point on, nearest first" {
  upgrade = applications("draft submitted")
  expect retry_states(upgrade, "submit review") == ["draft", "submitted"]
  expect retry_states(upgrade, "submit pause") == ["submitted", "draft"]
}

test "an illegal history with no way back to a safe point has no retry states" {
  expect retry_states(applications(""), "submit review").is_empty()
  expect retry_states(applications("draft"), "submit review approve").is_empty()
}

test "a safe point that was first reached after the illegal event doesn't help" {
  expect retry_states(applications("reviewing"), "submit review").is_empty()
}

test "an early action can be retried once it's due, or can no longer be" {
  rest = ["placed pack packed", "placed cancel canceled"]
  source = machine("v1", ["cart place placed charge", "packed ship shipped"] + rest)
  target = machine("v2", ["cart place placed", "packed ship shipped charge"] + rest)
  expect retry_states(Upgrade(source, target), "place") == ["canceled", "shipped"]
}

test "a loop is followed for as long as it uses up early actions" {
  source = machine("v1", ["new buy active charge charge charge", "active ride active"])
  upgrade = Upgrade(source, machine("v2", ["new buy active", "active ride active charge"]))
  expect retry_states(upgrade, "buy") == ["active"]
  _ = migration_of(upgrade, run(upgrade, "buy ride ride ride"))
}

test "a state is found although the first route to it would be deferred" {
  source = machine("v1", [
    "new open cart greet",
    "cart invoice paid bill",
    "cart card paid charge",
    "paid ship shipped",
    "shipped close closed",
  ])

  target = machine("v2", [
    "new open cart",
    "cart invoice paid greet",
    "cart card paid greet",
    "paid ship shipped charge",
    "shipped close closed bill",
  ])

  expect retry_states(Upgrade(source, target), "open") == ["shipped", "closed"]
}

test "a retry state is found that only the third of three ways to pay leads to" {
  source = machine("v1", [
    "new open cart greet",
    "cart invoice paid bill",
    "cart card paid charge",
    "cart cash paid receipt",
    "paid ship shipped",
  ])

  target = machine("v2", [
    "new open cart",
    "cart invoice paid greet",
    "cart card paid greet",
    "cart cash paid greet",
    "paid ship shipped receipt",
    "shipped close closed bill charge",
  ])

  upgrade = Upgrade(source, target)
  _ = migration_of(upgrade, run(upgrade, "open cash ship"))
  expect retry_states(upgrade, "open") == ["shipped"]
}

test "a retry state is found whose route is owed an action, and then performs it" {
  source = machine("v1", [
    "new open cart greet",
    "cart card paid",
    "cart account paid",
    "paid ship shipped invoice",
  ])

  target = machine("v2", [
    "new open cart",
    "cart card paid greet",
    "cart account paid greet invoice",
    "paid ship shipped",
    "shipped remind shipped invoice",
  ])

  upgrade = Upgrade(source, target)
  _ = migration_of(upgrade, run(upgrade, "open account ship"))
  expect retry_states(upgrade, "open") == ["paid", "shipped"]
}

test "a retry state is found behind a hold, although the first route there left the safe point" {
  rows = ["placed cancel cart", "placed pack packed", "packed ship shipped"]
  holds = ["cart hold held", "packed hold held", "held reset cart"]
  source = machine("v1", ["cart place placed charge"] + rows + holds)
  target = machine("v2", ["cart place placed", "cart buy shipped charge"] + rows)
  upgrade = Upgrade(source, target, Changes { safe_points: ["cart"] })
  _ = migration_of(upgrade, run(upgrade, "place pack hold reset"))
  expect retry_states(upgrade, "place").has("cart")
}

test "a retry state is found that a detour only reaches without making up for a failed charge" {
  holds = ["placed hold held", "held pay_up placed charge", "held release placed"]
  source = machine("v1", ["cart place placed charge"] + holds)
  target = machine("v2", ["cart place placed", "placed ship shipped charge"])
  upgrade = Upgrade(source, target, Changes { safe_points: ["placed"] })
  _ = migration_of(upgrade, Instance { ..run(upgrade, "place hold release"), performed: [] })
  unpaid = Instance { ..run(upgrade, "place hold"), performed: [] }
  expect deferral_of(upgrade, unpaid).retry_at == ["placed"]
}

// Each `back` is illegal, and undoes one `go` and its early fee.
fn shuttle() -> Upgrade {
  source = machine("v1", ["a go b fee", "b go a fee", "a back b", "b back a", "a close closed"])
  target = machine("v2", ["a go b", "b go a", "a close closed fee"])
  Upgrade(source, target, Changes { safe_points: ["a", "b"] })
}

test "a retry state is found that takes 16 detours to each safe point" {
  _ = migration_of(shuttle(), run(shuttle(), "go ".repeat(32) + "back ".repeat(32)))
  expect retry_states(shuttle(), "go ".repeat(32)) == ["closed", "a"]
}

test "a history that could be undone an event at a time doesn't stall its batch" {
  expect retry_states(shuttle(), "go ".repeat(20_000)).first() == "closed"
}

test "an account with thousands of early fees doesn't stall its batch" {
  source = machine("v1", ["open deposit open fee", "open withdraw open", "open note open"])
  target = machine("v2", ["open deposit open", "open withdraw open fee"])
  upgrade = Upgrade(source, target, Changes { safe_points: ["open"] })
  expect retry_states(upgrade, "deposit ".repeat(20_000)) == ["open"]
}

// This takes seconds, and many minutes if any upgrade needs time in the square of its history.
test "a long history under a random upgrade doesn't stall its batch" {
  set_time_limit(120s)
  seeds = List.filled_by(200, seed => u32(seed)).filter(seed => is_deferred(seed, 100))
  expect seeds.count(seed => is_deferred(seed, 20_000)) >= 30
}

fn is_deferred(seed: u32, size: Int) -> Bool {
  (world, instance) = worlds.generate_long(seed, size)
  plan(world.upgrade(), instance, now) is :deferred(_)
}
