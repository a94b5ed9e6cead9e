# inflight

A Stet package that moves running instances of a state machine onto a revised definition. It replays each history under the new transition table, and returns the migrated instance with its catch-up actions and timer changes, or else the blocking event and the states where you could retry. It only decides, and uses no files, network or clock.

Add it with `stet add PATH/TO/THIS/FOLDER local/inflight`.

```stet
import local/inflight { Changes, Definition, Instance, Transition, Upgrade }

fn main() {
  first = Definition("v1", "placed", [
    Transition { from: "placed", event: "pay", to: "paid", actions: ["charge"] },
  ])

  second = Definition("v2", "placed", [
    Transition { from: "placed", event: "settle", to: "settled", actions: ["charge", "receipt"] },
    Transition { from: "settled", event: "escalate", to: "late", after: 48h },
  ])

  upgrade = Upgrade(first, second, Changes { renamed_events: Map.of_pairs([("pay", "settle")]) })
  var order = Instance {
    version: "v1",
    state: "paid",
    history: ["pay"],
    performed: ["charge"],
    timers: [],
  }

  match inflight.migrate(upgrade, edit order, Clock.now()) {
    :migrated(migration) => {
      // Save the order, and queue these, in one transaction.
      for each in migration.catch_up { Console.print("perform {each.action}") }  // Just "receipt".
      for change in migration.timer_changes { Console.print("{change}") }
      for mismatch in migration.mismatches { Console.print("review {mismatch}") }
    }
    :deferred(deferral) => Console.print("retry at {deferral.retry_at}")
    :already_current => {}
    :invalid(fault) => Console.print("can't be trusted: {fault}")
  }
}
```

Make one `Upgrade`, and call `migrate` for each instance, or `plan` for a dry run. Don't let an instance take an event between reading it and saving it. demo/main.stet is a longer example.

## What you supply
- **Two definitions,** with different versions. A row with `after` is fired by a timer, which runs in the row's `from` state and is named by its event.
- **Each instance's** history, running timers, and the actions that it has performed or queued.
- **The changes.** States need no renaming, since the replay finds the new one.

| Change | What it means |
|-|-|
| `renamed_events` | Old names to new ones, for histories and timers. |
| `ignored_events` | Always left out of a history. If you ignore `hold`, held orders are released. |
| `renamed_actions` | Old names to new ones. **A renamed action that you don't list looks new, and is issued.** |
| `safe_points` | Old states where coming back undoes all that happened since the instance was last there, actions included. Such a detour is dropped if it has an illegal event. With `placed` as one, a held order is deferred until it's released. |

## What you get
| Outcome | Field | What it holds |
|-|-|-|
| `:migrated` | `instance` | The instance under the new definition. Store all its fields. Its `performed` already has the catch-up actions. |
| | `catch_up` | The required actions that were never performed, in order, each with its event. |
| | `timer_changes` | Timers to cancel, and then to schedule. A deadline may already have passed. |
| | `mismatches` | Actions that were performed, but more or less often than required. They're neither repeated nor undone. |
| | `dropped` | The events of dropped detours. |
| `:deferred` | `reason` | `:illegal_in(state)`, or `:would_repeat(action)` if the new definition still has ahead of it an action that the instance performed early. |
| | `blocking_event` | Its old name and position, or none if no event called for the early action. |
| | `retry_at` | Old states where some run of events would let it migrate, nearest first. Another route to one may still be deferred, and a state that takes a roundabout route may be missed. If it's empty, expect to finish on the old definition. |

An instance that's already on the new version is `:already_current`, so a batch is safe to run twice. One that contradicts the old definition is `:invalid`.

## What's proved
- A migrated instance's history is legal under the new table, and ends in the state that it's given.
- That history is the old one, renamed and without its ignored events, whenever that's legal or there are no safe points. Otherwise the replay skips only detours from a safe point and back. A legal history is never called illegal.
- No performed action is issued as a catch-up. Each stays on record, as does each one that's issued.
- A surviving timer keeps its start in the migrated instance (the oldest, if several merge), a new one starts at `now`, and the instance has timers for just the timed events of its new state.
- An instance that doesn't migrate is left entirely unchanged.

## What's only tested
The rest is compared with a plain model on thousands of random upgrades: that every missed action is issued, that an early action defers, that all other legal instances migrate, which detours are dropped, which illegal event blocks, the mismatches, and the timer changes with their deadlines. Each retry state is tested by taking its route and migrating there. Refusing bad tables, changes and instances is tested by examples, and it isn't proved that no call panics.

test/scale.stet runs 100,000 instances, a history of a million events and a table of 5,000 rows, each in under a second. An `Upgrade` keeps a byte for each pair of a new state and a new action.
