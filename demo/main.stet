// A shop redesigns its orders while four of them are under way. It renames `pay`, sends receipts,
// halves the time to pay, stops putting orders on hold, and invoices at shipping instead of
// packing.
import inflight { Changes, Definition, Instance, Outcome, Timer, Transition, Upgrade }

fn redesign() -> Upgrade {
  first = Definition("v1", "placed", [
    Transition { from: "placed", event: "note", to: "placed" },
    Transition { from: "placed", event: "expire", to: "expired", after: 48h },
    Transition { from: "placed", event: "hold", to: "held" },
    Transition { from: "held", event: "release", to: "placed" },
    Transition { from: "placed", event: "pay", to: "paid", actions: ["charge"] },
    Transition { from: "paid", event: "pack", to: "packed", actions: ["invoice"] },
    Transition { from: "packed", event: "ship", to: "shipped" },
  ])

  second = Definition("v2", "placed", [
    Transition { from: "placed", event: "expire", to: "expired", after: 24h },
    Transition { from: "placed", event: "settle", to: "settled", actions: ["charge", "receipt"] },
    Transition { from: "settled", event: "pack", to: "packed" },
    Transition { from: "packed", event: "ship", to: "shipped", actions: ["invoice"] },
  ])

  Upgrade(first, second, Changes {
    renamed_events: Map.of_pairs([("pay", "settle")]),
    ignored_events: ["note"],
    safe_points: ["placed"],
  })
}

fn order(state: Str, history: [Text], performed: [Text], timers: [Timer] = []) -> Instance {
  Instance { version: "v1", state, history, performed, timers }
}

fn report(outcome: Outcome) {
  match outcome {
    // A real program would save the instance, the actions and the timers in one transaction.
    :migrated(migration) => {
      Console.print("  migrated to {migration.instance.state}")
      for missed in migration.catch_up {
        Console.print("  perform {missed.action}, which was due on {missed.cause.name}")
      }

      for change in migration.timer_changes { Console.print("  {change}") }
      for mismatch in migration.mismatches { Console.print("  have someone review {mismatch}") }
    }
    :deferred(deferral) => {
      Console.print("  deferred, as {deferral.reason}")
      if deferral.blocking_event is some(event) { Console.print("  blocked by {event.name}") }
      Console.print("  retry at {deferral.retry_at}")
    }
    :already_current => Console.print("  already migrated")
    :invalid(fault) => Console.print("  needs repair, as {fault}")
  }
}

fn main() {
  upgrade = redesign()
  now = Moment.from_seconds(1_800_000_000)  // A real program would use Clock.now().
  var orders = [
    order("placed", ["note"], [], [Timer { event: "expire", started_at: now - 20h }]),
    order("paid", ["pay"], ["charge"]),
    order("held", ["note", "hold"], []),
    order("packed", ["pay", "pack"], ["charge", "invoice"]),
  ]

  for edit each in orders {
    Console.print("An order that's {each.state}:")
    report(inflight.migrate(upgrade, edit each, now))
  }
}
