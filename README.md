# inflight

A Stet package that moves running instances of a state machine onto a revised definition. It replays each history under the new transition table, and returns the migrated instance with its catch-up actions and timer changes, or else the blocking event and the states where you could retry. It only decides, and uses no files, network or clock.

Add it with `stet add PATH/TO/THIS/FOLDER local/inflight`.

```stet
import local/inflight { Changes, Definition, Instance, Transition, Upgrade }

fn main() {
  first = Definition("v1", "placed", [
    Transition { from: "placed", event: "pay", to: "paid", actions: ["charge"] },
  ])

  second = Definition("v2", "placed", [
    Transition { from: "placed", event: "settle", to: "settled", actions: ["charge", "receipt"] },
    Transition { from: "settled", event: "escalate", to: "late", after: 48h },
  ])

  upgrade = Upgrade(first, second, Changes { renamed_events: Map.of_pairs([("pay", "settle")]) })
  var order = Instance {
    version: "v1",
    state: "paid",
    history: ["pay"],
    performed: ["charge"],
    timers: [],
  }

  match inflight.migrate(upgrade, edit order, Clock.now()) {
    :migrated(migration) => {
      // Save the order, and queue these, in one transaction.
      for each in migration.catch_up { Console.print("perform {each.action}") }  // Just "receipt".
      for change in migration.timer_changes { Console.print("{change}") }
      for mismatch in migration.mismatches { Console.print("review {mismatch}") }
    }
    :deferred(deferral) => Console.print("retry at {deferral.retry_at}")
    :already_current => {}
    :invalid(fault) => Console.print("can't be trusted: {fault}")
  }
}
```

Make one `Upgrade`, and call `migrate` for each instance, or `plan` for a dry run. Don't let an instance take an event between reading it and saving it. demo/main.stet is a longer example.

## Adding a step that instances are already past
If orders now have to be screened before they're packed, a packed order's history is illegal. List `screen` as an *assumed step*, and it's taken as having happened wherever a later event needs it.

```stet
import local/inflight { AssumedStep, Changes, Definition, Instance, Transition, Upgrade }

fn main() {
  first = Definition("v1", "paid", [Transition { from: "paid", event: "pack", to: "packed" }])
  second = Definition("v2", "paid", [
    Transition { from: "paid", event: "screen", to: "cleared", actions: ["fraud_check"] },
    Transition { from: "cleared", event: "pack", to: "packed" },
  ])

  screen = AssumedStep { state: "paid", event: "screen", kind: :owed }
  upgrade = Upgrade(first, second, Changes { assumed_steps: [screen] })
  order = Instance { version: "v1", state: "packed", history: ["pack"], performed: [], timers: [] }
  if inflight.plan(upgrade, order, Clock.now()) is :migrated(migration) {
    Console.print(migration.instance.history.join(" "))  // "screen pack"
    for each in migration.catch_up {
      Console.print("{each.action} for {each.cause.name}")  // "fraud_check for pack"
    }
  }
}
```

An `:owed` step's actions are required like any others. With `kind: :waived`, there's no `fraud_check` to catch up on, now or in any later upgrade. The instance's `waived` is then `[0]`, the position of that one event, **so store it with the instance.** An order that isn't packed yet has nothing assumed, and is screened for real.

## Undoing what's no longer called for
If you stop taking deposits, each booking migrates with a mismatch on `deposit`. List `repay` as its *undo*, and the migration issues that instead.

```stet
import local/inflight { Changes, Definition, Instance, Transition, Upgrade }

fn main() {
  book = Transition { from: "open", event: "book", to: "booked" }
  first = Definition("v1", "open", [Transition { ..book, actions: ["deposit"] }])
  second = Definition("v2", "open", [book])
  upgrade = Upgrade(first, second, Changes { undos: Map.of_pairs([("deposit", "repay")]) })
  booking = Instance {
    version: "v1",
    state: "booked",
    history: ["book"],
    performed: ["deposit"],
    timers: [],
  }

  if inflight.plan(upgrade, booking, Clock.now()) is :migrated(migration) {
    Console.print(migration.instance.performed.join(" "))  // "deposit repay"
    for each in migration.catch_up {
      Console.print("{each.action} for {each.cause.name}")  // "repay for book"
    }
  }
}
```

An undo is issued once for each time that its action was performed beyond what's required, and that mismatch is no longer reported. Undos come after the other catch-ups, in the order in which the undone actions first appear in `performed`. Each names the last old event that called for the undone action and wasn't dropped. They don't change who migrates, or any retry states.

**Keep reviewing mismatches.** Nothing is undone, and the mismatch is reported in full, if:
- no event that was kept called for the action.
- the instance has already performed the undoing action, even once. So nobody who was repaid by hand is repaid again.
- the undoing action is one of the migration's ordinary catch-ups.
- the undoing action would be early, as when the new definition could still `repay` on a later `cancel`.
- the action is in doubt.

**An undo and the one action that it undid are *settled*.** Both stay in `performed`, so neither is issued as a catch-up. Later upgrades leave both out of the counts, through any renames, so neither is extra, early or undone again. If you strike either from `performed`, the other counts again.

**An action is *in doubt* if the record can't show whether a dropped detour gave it back:** only a waived event accounts for its being the detour's, or a kept event could account for it instead. It counts as real, so it can be early. But it's never undone for that instance, in this upgrade or any later one.

The instance carries these in `settled` and `in_doubt`, **so store those too.** One that was stored without them has nothing settled and no earlier doubt.

**The record may not show a doubt at all,** since a detour is credited with what the old table calls for on its events. If an earlier upgrade moved `deposit` onto a detour that it kept, or a deposit was taken by hand where the detour's never was, dropping that detour counts a real deposit as given back, and it may be taken again. If one moved `deposit` off such a detour, the deposit that the detour gave back counts as real, and may be repaid.

## What you supply
- **Two definitions,** with different versions. A row with `after` is fired by a timer, which runs in the row's `from` state and is named by its event.
- **Each instance's** history, running timers, and the actions that it has performed or queued.
- **The changes.** States need no renaming, since the replay finds the new one.

| Change | What it means |
|-|-|
| `renamed_events` | Old names to new ones, for histories and timers. |
| `ignored_events` | Always left out of a history. If you ignore `hold`, held orders are released. |
| `renamed_actions` | Old names to new ones. **A renamed action that you don't list looks new, and is issued.** To rename one that's only in instances' records, give the old table an unreachable row with it. |
| `safe_points` | Old states where coming back undoes all that happened since the instance was last there, actions included. Such a detour is dropped if it has an illegal event. With `placed` as one, a held order is deferred until it's released. |
| `assumed_steps` | Rows of the new table, at most one for each state, each `:owed` or `:waived`. When a state refuses an event, its step is taken, and so on up to the first state that accepts it. If none does, none is taken. This is tried before a detour is dropped. |
| `undos` | For an action of the old table, by its name after any rename, the action that undoes it. That may have any name, and isn't renamed. |

## What you get
| Outcome | Field | What it holds |
|-|-|-|
| `:migrated` | `instance` | The instance under the new definition. Store all its fields. Its `performed` already has the catch-up actions. |
| | `catch_up` | The required actions that were never performed, in order, each with its old event, or the one that needed its step. A waived event's own actions are left out. Then come any undos. |
| | `timer_changes` | Timers to cancel, and then to schedule. A deadline may already have passed. |
| | `mismatches` | Actions that were performed, but more or less often than required. Those that were undone aren't listed, and none is repeated. What's settled or was spent on dropped detours isn't counted. A waived event's actions are optional, so `required` is the nearest count that would have done. |
| | `dropped` | The events of dropped detours. |
| | `assumed` | The events that this upgrade assumed, in order, each with its kind and the old event that needed it. |
| `:deferred` | `reason` | `:illegal_in(state)`, or `:would_repeat(action)` if the new definition still has ahead of it an action that the instance performed early. |
| | `blocking_event` | Its old name and position, or none if no event called for the early action. |
| | `retry_at` | Old states where some run of events would let it migrate, nearest first. Another route to one may still be deferred, and in a large or tangled table a state or its shortest route may be missed (NOTES.md has the limits). If it's empty, expect to finish on the old definition. |

An instance that's already on the new version is `:already_current`, so a batch is safe to run twice. One that contradicts the old definition is `:invalid`.

## What's proved
These rules are proved of `plan`, for the tables and changes that you pass in, and `migrate` is proved to give the same answer. The claims are in inflight.stet. A history counts as legal if the assumed steps make it so. Actions go by their names after any rename, so once `repay` is renamed to `refund`, an undo named `repay` looks new, and is issued.

- **Who moves.** A valid instance whose history is legal migrates, unless it performed an action early. It gets the new version, so a second run leaves it alone. An instance is `:invalid` just when it isn't current and contradicts the old definition. One that doesn't migrate is left entirely unchanged.
- **Histories.** A migrated history is legal under the new table, and ends in the instance's new state. It's the old one, renamed, with the assumed events added, and the ignored and dropped ones left out. Only detours from a safe point and back are dropped, and none from a legal history.
- **Assumed steps.** A step is assumed only if you listed it, and only on the way to an old event that its state refuses and that stays in the history. `assumed` lists just those steps, with their kinds and old events.
- **Waivers.** An event of the new history is waived just if it was assumed as waived, or is an old event that was waived.
- **Blocking events.** An event that's called illegal is refused by the state that's named, and no number of assumed steps would help. Without safe points, it's the first illegal one.
- **Catch-ups** are just the actions that the new history calls for and that were never performed, in order, and then the undos. A waived event's own actions are left out. No catch-up, not even an undo, was already in `performed`. The new `performed` is the old one, renamed, and then the catch-ups.
- **Mismatches.** An action that was performed, but more or less often than required, is reported, with both counts, unless its undos were issued. A waived event's actions are optional.
- **Undos.** Only an action that you listed is undone, by the action that you gave, once for each time that it was performed beyond what's required. It's always undone if the old table called for it on an event that wasn't dropped, it isn't in doubt, and the undoing action isn't in `performed`, an ordinary catch-up or still ahead. No undo is also an ordinary catch-up.
- **Settlements.** The new `settled` is the old one, renamed and without any that lost a half from `performed`, and then each undo with its action. An action is undone no more often than `performed` has it besides what's settled and what's counted as given back.
- **Doubts.** An action in doubt is never undone, and stays in doubt. What's in `spent_on_detours` stays there or is put in doubt, so long as `performed` still has it besides what's settled. Nothing is added there unless a dropped event that wasn't waived called for it.
- **Early actions.** An action is early if it was performed more often than the new history calls for, and some run from the instance's new state would perform it again. Nobody migrates with one, even counting catch-ups and undos, and a `:would_repeat` names one. Here a waived event's actions count as called for, so a waived `charge` lets an instance that was charged once move to where it's charged again.
- **Timers.** A migrated instance has one for each timed event of its state. A survivor keeps its start (the oldest, if several merge), and a new one starts at `now`. A scheduler that had the old deadlines, and obeys `timer_changes` in order, is left with just the new ones: each start plus its new delay. Each `Deadline` has its timer's real start and old name.
- **No call hangs or panics,** including those that make a `Definition` or an `Upgrade`. The exceptions are running out of memory, and a route in the retry search with 2^63 actions or events. How long a call takes isn't proved.

**The counts** for mismatches, undos and early actions leave out what's settled, and what was spent on dropped detours in this upgrade or an earlier one. It's proved that no more is left out than those account for. An entry of `performed` is matched first to any kept event that called for its action in the old table, which is how a detour's action comes to be real and in doubt.

`stet add` still counts the package's panics, guards and loops, since it doesn't look at these claims. `stet prove deps` checks them in your project. A claim of your own can't build on them yet: the prover then loses the limit on a name's length, and stops.

## What's only tested
- **Which detours are dropped.** The proofs would allow a history with an illegal event to lose a needless detour too, or to be deferred where dropping one would do. So with safe points, which event blocks and in which state are only tested, and an early action is only proved early for some choice of detours.
- **Retry states.** Nothing is proved of `retry_at`. Each is tested by taking its route and migrating there. Those up to four events away are compared with brute force, and so is their order on forms of up to 28 pages. The search's shortcuts are compared with a search that takes none.
- **Several upgrades in turn.** Each claim is about one upgrade. That nothing comes back twice over an instance's life is tested on runs of a dozen, and so is the next upgrade's finding each new settlement on record.
- **The rest of the rules for undos:** that an action isn't undone unless an event that wasn't dropped called for it; that an undo which lies ahead is still issued if waived events account for it; the order of the undos; and that listing them changes no deferral.
- **Smaller things:** the event that's named for a catch-up, an undo or an early action, and that an unchanged timer gets no instruction.
- **Refusals.** Which tables and changes are refused, and which fault an invalid instance gets, are tested by examples.

All but the refusals are tested on thousands of random upgrades, mostly against a plain model. That includes later upgrades, of instances that have migrated and run on, with assumed steps and waivers and without. test/importer.sh runs the examples above from a new project.

## Time and memory
test/scale.stet runs 100,000 instances, a history of a million events, a million waivers, a million undos, a table of 5,000 rows and a circle of 5,000 assumed steps, each in about a second or two. An `Upgrade` keeps a byte for each pair of a new state and a new action. Each refused event takes time for every assumed step that it tries, even if it stays illegal.

A deferral has to search for its retry states. test/deferrals.stet fails, and names the run, if one of its runs takes ten seconds of processor time or brings the program's peak memory to 500 MB. It checks each run once that has ended, and time spent waiting for a busy machine doesn't count. test/scale.stet only prints its times. With 50 states, 10,000 instances take two or three seconds. One instance with a million early fees, or on a form of 10,000 pages, takes under a second. An illegal history that can't get back to a safe point needs no search.

These shapes are slower:
- **A large batch on a large table.** Nothing is shared between instances. If a loop uses up an early action, each goes over every row about 30 times, and once more for each event that it takes to cross the table. A second loop with its own action takes two or three times as long.
- **Loops whose ways out open or close as the laps go by,** since one count falls or another rises past what those rows need. The search is then run a second time, with every pair of states, and skips fewer laps.
- **Loops that never fall into step,** such as several of different lengths in separate parts of a table. Laps are skipped only once all the routes repeat together, and until then time grows with the early count times the table's size.
- **Tables that drift apart,** as when `back` is ignored, if the instance can also get back to a safe point, or if some state beyond its early action's new row isn't a retry state. Time and memory then grow with the pairs of an old and a new state. On a form, 10,000 instances of 50 pages take about seven seconds, and one of 1,000 pages takes half a second and 200 MB. If a loop on each page also builds up an action that's needed later, a drifting table takes up to 16 times as long as it otherwise would.
- **Tables that drift apart and have several retry states,** unless the old table alone settles their order. It does for a step after `submit`, but may not if a shortcut also uses up the early action, or there's more than one early action. These then cost as much as the shape above, so a form of 2,000 pages with two shortcuts takes a second and 600 MB.
- **Many safe points and a long history.** A search may replay the history 16 times for each safe point, and is begun again up to four times.
- **Many different early actions.** Each route keeps a count for each. Postponing 5,000 actions to the end of a table takes 700 MB.
