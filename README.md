# inflight

Orders and applications are often halfway through when their process is redesigned. This Stet package moves such running instances of a state machine onto the new definition.

It replays each instance's history under the new transition table. If the history is legal there, and no action would be repeated, the instance *migrates*, and you're told which actions to catch up on and which timers to change. Otherwise it's *deferred*: it stays as it is, and you're told what blocks it and where to try again. The package only decides, and uses no files, network or clock.

## Upgrading a batch
Add the package with `stet add PATH/TO/THIS/FOLDER local/inflight`. You supply three things:
- **Two definitions,** with different versions. A row with `after` is fired by a timer, which runs in the row's `from` state and is named by its event.
- **The changes** that the tables can't show, such as renamed events. States need no renaming.
- **Each instance's** history, its running timers, and the actions that it has performed or queued.

This shop renames `pay`, starts to send receipts, halves the time to pay, and invoices at shipping instead of packing.

```stet
import local/inflight { Changes, Definition, Instance, Timer, Transition, Upgrade }

fn order(state: Str, history: [Text], performed: [Text], timers: [Timer] = []) -> Instance {
  Instance { version: "v1", state, history, performed, timers }
}

fn main() {
  first = Definition("v1", "placed", [
    Transition { from: "placed", event: "expire", to: "expired", after: 48h },
    Transition { from: "placed", event: "pay", to: "paid", actions: ["charge"] },
    Transition { from: "paid", event: "pack", to: "packed", actions: ["invoice"] },
    Transition { from: "packed", event: "ship", to: "shipped" },
  ])

  second = Definition("v2", "placed", [
    Transition { from: "placed", event: "expire", to: "expired", after: 24h },
    Transition { from: "placed", event: "settle", to: "paid", actions: ["charge", "receipt"] },
    Transition { from: "paid", event: "pack", to: "packed" },
    Transition { from: "packed", event: "ship", to: "shipped", actions: ["invoice"] },
  ])

  upgrade = Upgrade(first, second, Changes { renamed_events: Map.of_pairs([("pay", "settle")]) })
  now = Moment.from_seconds(1_800_000_000)  // A real program would use Clock.now().
  var orders = [
    order("placed", [], [], [Timer { event: "expire", started_at: now - 20h }]),
    order("paid", ["pay"], ["charge"]),
    order("packed", ["pay", "pack"], ["charge", "invoice"]),
  ]

  for edit each in orders {
    match inflight.migrate(upgrade, edit each, now) {
      :migrated(migration) => {
        // Save the order, and queue all of this, in one transaction.
        Console.print("{each.state}: migrated")
        for missed in migration.catch_up { Console.print("  perform {missed.action}") }
        for change in migration.timer_changes { Console.print("  {change}") }
        for mismatch in migration.mismatches { Console.print("  review {mismatch}") }
      }
      :deferred(deferral) => {
        Console.print("{each.state}: deferred, as {deferral.reason}")
        Console.print("  retry at {deferral.retry_at}")
      }
      :already_current => {}
      :invalid(fault) => Console.print("{each.state}: needs repair, as {fault}")
    }
  }
}
```

It prints:

```text
placed: migrated
  fire expire at 2027-01-15T12:00:00.000Z
paid: migrated
  perform receipt
packed: deferred, as invoice would be repeated
  retry at ["shipped"]
```

The packed order was invoiced *early*, and the new table would invoice it again, so it has to wait. A *mismatch* is an action that was performed, but more or less often than required.

Before a real upgrade, go through [What to check](#what-to-check-before-an-upgrade), and call `plan` in place of `migrate` for a dry run. demo/main.stet is a longer example.

## What's proved
These rules are proved of `plan`, for any tables and changes, and `migrate` is proved to give the same answer. The claims are in inflight.stet, under the same headings. Actions go by their new names, and [Fine points](#fine-points) explains assumed steps, detours and undos.

- **Who moves.** A valid instance whose history is legal, with any assumed steps, migrates unless it performed an action early. It gets the new version, so a second run leaves it alone. An instance is `:invalid` just when it isn't current and contradicts the old definition. One that doesn't migrate is left unchanged.
- **Histories.** A migrated history is legal under the new table, and ends in the instance's new state. It's the old one, renamed, with assumed events added, and ignored and dropped ones left out. Only detours are dropped, and none from a legal history.
- **Assumed steps.** A step is assumed only if you listed it, and only on the way to a kept event that its state refuses. `assumed` lists just those steps.
- **Waivers.** An event is waived just if it was assumed as waived, or was waived already.
- **Blocking events.** An event that's called illegal is refused by the named state, and no assumed steps would help. Without safe points, it's the first illegal one.
- **Catch-ups.** These are just the actions that were never performed and that the new history calls for, other than on waived events, in order, and then the undos. None was already in `performed`, and just these are added to it.
- **Early actions.** An action is early if it was performed more often than the new history calls for, waived events included, and some run from the new state would perform it again. Nobody migrates with one, even counting catch-ups, and a `:would_repeat` names one.
- **Mismatches.** Each is reported, with both counts, unless its undos were issued. A waived event's actions are optional.
- **Undos.** Only an action that you listed is undone, by the action that you gave, once for each extra time. It's always undone if a kept event called for it, it isn't in doubt, and its undo isn't in `performed`, an ordinary catch-up or still ahead. No undo is also an ordinary catch-up, and nothing is undone more often than `performed` has it besides what's settled or given back.
- **Settlements.** `settled` keeps each earlier settlement whose halves are both still in `performed`, and gains each new undo with its action.
- **Detours and doubts.** The counts above leave out no more than what's settled or was spent on dropped detours. Nothing is added to `spent_on_detours` unless a dropped event that wasn't waived called for it. What's there stays, or is put in doubt, while `performed` has it unsettled. An action in doubt stays so, and is never undone.
- **Timers.** A migrated instance has one for each timed event of its state. A survivor keeps its start (the oldest, if several merge), and a new one starts at `now`. A scheduler that obeys `timer_changes` in order is left with just the new deadlines, and each `Deadline` has its timer's real start and old name.
- **No call hangs or panics,** including those that make a `Definition` or an `Upgrade`, unless memory runs out or a route to a retry state has 2^63 actions or events. How long a call takes isn't proved.

## What's only tested
- **Which detours are dropped.** The proofs would let an illegal history lose a needless detour, or be deferred where dropping one would do. So with safe points, which event blocks, and where, is only tested, and an early action is only proved early for some choice of detours.
- **Retry states.** Nothing is proved of `retry_at`. The tests migrate an instance at each one, and use brute force to check those up to four events away, and their order on forms. They also compare the search with one that takes no shortcuts.
- **Several upgrades in turn.** Each claim is about one upgrade. That settlements last, and nothing comes back twice, is tested on runs of a dozen.
- **The other rules for undos.** The tests check their order, that each needs a kept event, that waived events can account for one that lies ahead, and that listing them changes no deferral.
- **Smaller things.** The tests check which event is named for a catch-up or an early action, and that an unchanged timer gets no instruction.
- **Refusals.** Which tables and changes are refused, and which fault an invalid instance gets, are tested by examples.

All but the refusals are tested on thousands of random upgrades, mostly against a plain model. test/importer.sh checks that this page's examples print what it shows.

## What to check before an upgrade
Most of these can cost money or a deadline without any mismatch being reported.

**Your program**
- Store every field of a migrated instance. Without `waived`, `spent_on_detours`, `in_doubt` and `settled`, a later upgrade may issue or undo the wrong actions.
- Don't let an instance take an event between reading it and saving it.
- Have someone review the mismatches, even if you list undos.

**Names**
- List every renamed action. If `charge` becomes `take_payment` and you don't, everyone is charged again.
- List every renamed event. One that you forget is illegal, so with a safe point it may be dropped as a detour, and its payments counted as given back. Look at `dropped`.
- List an undo by its new name. If `repay` is renamed to `refund`, an undo named `repay` looks new, and repays those who were already repaid.
- An ignored event is always left out, so ignoring `hold` releases every held order.

**Steps and actions**
- Finished instances catch up too. If `charge` moves from `ship` to `place`, canceled orders are charged.
- Any later event can need an assumed step. If only screened orders may be held, one that was held and released skips a waived screening, even with a safe point.
- A waived step's actions excuse early ones. If it has `charge`, an instance that was charged once can move to where it's charged again.
- An undo isn't issued while the new table could still perform it. If `cancel` has `repay`, no open booking is repaid, and each gets a mismatch.

**Detours**
- A detour that's still legal is kept, with its actions. If it loses a deposit that it had given back, that may be repaid again. If it gains one, that's taken now.
- A dropped detour is credited with what the old table calls for on its events, whatever really happened. So a real deposit counts as given back, and may be taken again, if an earlier upgrade added it to that detour or moved it there, or it was taken by hand instead. If one moved it off the detour, it counts as real, and may be repaid.
- A charge that a detour refunded, and that's still owed, is reported only once. The next upgrade counts it as paid.

**Timers**
- A timer keeps its start even in another state or with a shorter delay, so its deadline may have passed. An order that's released after ten days on hold can expire at once.
- A timer that's missing is started with its full delay, even if it has already fired.
- An ignored event's timer still survives. If you rename another event to that name, the older start wins, which can bring its deadline forward.

**Retry states**
- An empty `retry_at` usually means finishing on the old definition. But the search has limits, which NOTES.md gives, and ten rows with many routes are enough for it to miss a state or put one out of order.
- An instance that reaches a retry state by another route may be deferred again.
- Some tables are [slow to defer](#time-and-memory), so time a dry run.

## Fine points
### Changes
| Change | What it means |
|-|-|
| `renamed_events` | It maps old names to new ones, for histories and timers. |
| `ignored_events` | These are left out of every history. |
| `renamed_actions` | It maps old names to new ones. To rename one that's only in instances' records, give the old table an unreachable row with it. |
| `assumed_steps` | These rows of the new table, at most one for each state, are taken as having happened wherever a later event needs them. An `:owed` step's actions are caught up on, and a `:waived` step's never are. |
| `safe_points` | Coming back to one of these old states undoes all that happened since the instance was last there, actions included. That's a *detour*, and it's dropped if it has an event that's illegal even with the assumed steps. |
| `undos` | It maps an old action, by its name after any rename, to the action that undoes it. That may have any name, and isn't renamed. |

This shop adds a screening that a packed order is already past, and stops taking deposits.

```stet
import local/inflight { AssumedStep, Changes, Definition, Instance, Transition, Upgrade }

fn main() {
  pack = Transition { from: "paid", event: "pack", to: "packed" }
  first = Definition("v1", "paid", [Transition { ..pack, actions: ["deposit"] }])
  second = Definition("v2", "paid", [
    Transition { from: "paid", event: "screen", to: "cleared", actions: ["fraud_check"] },
    Transition { ..pack, from: "cleared" },
  ])

  upgrade = Upgrade(first, second, Changes {
    assumed_steps: [AssumedStep { state: "paid", event: "screen", kind: :owed }],
    undos: Map.of_pairs([("deposit", "repay")]),
  })

  performed: List<Text> = ["deposit"]
  order = Instance { version: "v1", state: "packed", history: ["pack"], performed, timers: [] }
  if inflight.plan(upgrade, order, Clock.now()) is :migrated(migration) {
    Console.print("history: {migration.instance.history.join(" ")}")
    Console.print("performed: {migration.instance.performed.join(" ")}")
    for each in migration.catch_up { Console.print("{each.action} for {each.cause.name}") }
  }
}
```

```text
history: screen pack
performed: deposit fraud_check repay
fraud_check for pack
repay for pack
```

### Answers
| Outcome | Field | What it holds |
|-|-|-|
| `:migrated` | `instance` | Its `performed` already has the catch-ups. |
| | `catch_up` | Each action comes with the old event that caused it, or that needed its step. |
| | `timer_changes` | The cancellations come first. |
| | `mismatches` | Each has how often its action was performed, and the nearest count that would have done. |
| | `dropped`, `assumed` | These are the events that this upgrade took out of the history, and put in. |
| `:deferred` | `reason` | It's `:illegal_in(state)` or `:would_repeat(action)`. |
| | `blocking_event` | It has the event's old name and position, or is none if no event called for the early action. |
| | `retry_at` | These are old states, nearest first, where some run of events would let it migrate. |

### Undos, settlements and doubts
An undo replaces a mismatch just when the conditions under **Undos** above are met. So nobody who was repaid by hand, even once, is repaid again.

An undo and the one action that it undid are then *settled*. Both stay in `performed`, but later upgrades count neither as extra or early. If you strike either from `performed`, the other counts again.

An action is *in doubt* if the record can't show whether a dropped detour gave it back: only a waived event accounts for its being the detour's, or a kept event could account for it instead. It counts as real, so it can be early, but it's never undone.

### Using the proofs
`stet add` still counts the package's panics, guards and loops, since it doesn't look at the claims. `stet prove deps` checks them in your project. Your own claims can't build on them yet, since the prover then loses the limit on a name's length.

## Time and memory
test/scale.stet runs 100,000 instances, a history of a million events, a million waivers, a million undos, a table of 5,000 rows and a circle of 5,000 assumed steps, each in about a second or two. An `Upgrade` keeps a byte for each pair of a new state and a new action. Each refused event takes time for every assumed step that it tries.

A deferral has to search for its retry states, as src/retry.stet explains. With 50 states, 10,000 instances take two or three seconds. One instance with a million early fees, or on a form of 10,000 pages, takes under a second. An illegal history that can't get back to a safe point needs no search. test/deferrals.stet fails if one of its runs took ten seconds of processor time or 500 MB.

These shapes are slower:
- **A large batch on a large table.** Nothing is shared between instances. If a loop uses up an early action, each goes over every row about 30 times, and once more for each event that it takes to cross the table. A second loop with its own action takes two or three times as long.
- **Loops whose ways out open or close as the laps go by,** since one count falls or another rises past what those rows need. The search is then run a second time, with every pair of states, and skips fewer laps.
- **Loops that never fall into step,** such as several of different lengths in separate parts of a table. Laps are skipped only once all the routes repeat together, and until then time grows with the early count times the table's size.
- **Tables that drift apart,** as when `back` is ignored, if the instance can also get back to a safe point, or if some state beyond its early action's new row isn't a retry state. Time and memory then grow with the pairs of an old and a new state. On a form, 10,000 instances of 50 pages take about seven seconds, and one of 1,000 pages takes half a second and 200 MB. If a loop on each page also builds up an action that's needed later, a drifting table takes up to 16 times as long as it otherwise would.
- **Tables that drift apart and have several retry states,** unless the old table alone settles their order. It does for a step after `submit`, but may not if a shortcut also uses up the early action, or there's more than one early action. These then cost as much as the shape above, so a form of 2,000 pages with two shortcuts takes a second and 600 MB.
- **Many safe points and a long history.** A search may replay the history 16 times for each safe point, and is begun again up to four times.
- **Many different early actions.** Each route keeps a count for each. Postponing 5,000 actions to the end of a table takes 700 MB.
