# Reviews

## 2027-01-08, at 9341a21
I read the code and the claims, and called `plan` from tests and programs that aren't committed. I tried undos with detours, waivers, renames, ignored events and struck actions, in one upgrade and in two running. I also tried empty and accented names, huge delays, long histories, tables with many loops, and batches. On 30,000 new random upgrades, undos changed no deferral, named no dropped event, and matched the mismatches that they replaced.

Rows are written `from event to [actions]`, and the first row leaves the initial state. Unless it says otherwise, an instance has performed just what its table called for.

### Bug 1: a later upgrade repays a deposit that a dropped detour had already given back
- v1 is `open try trying [deposit]`, `trying quit open` and `open book booked`.
- v2 is `open secure secured [deposit]` and `secured book booked`.
- v3 is v2 with no actions.

Upgrade `try quit book` to v2, with `open` as a safe point and `secure` assumed and waived. It rightly becomes `secure book`, with `waived: [0]`, and with its one `deposit` in `spent_on_detours`. Upgrade that instance, untouched, to v3, with `repay` listed as the undo of `deposit`.

**Right answer:** no catch-up. Its only deposit was the detour's, which coming back to the safe point undid (README.md, and case 5 of the ticket). `secure` was waived and took none, and a waived event never causes a catch-up (NOTES.md, rule 11). Going straight from v1 to v3 issues nothing, and nor does `book` alone through the same two upgrades.

**What it did:** it issued `repay`, for the waived `secure` at 0, emptied `spent_on_detours` and reported no mismatch. The customer gets one deposit back twice, with no warning. NOTES.md lets a waived event count in deciding what's spent, and lets an undo name one, but doesn't say that money is then paid out.

The same `repay` is issued in two other ways:
- The detour comes after the waiver. v1 is just `open book booked`, and v2 also has `booked try trying [deposit]` and `trying quit booked`. `book` migrates with `secure` waived, and then takes `try quit`. The upgrade to v3 has `booked` as a safe point.
- Nothing is waived. v2 is just `open book booked [deposit]`, and v3 is `open book booked`. The first upgrade of `try quit book` reports `deposit` as 0 performed and 1 required. The second repays it, for `book` at 0.

### Bug 2: deferring an ordinary batch takes minutes, and one long history takes gigabytes
Both tables have the states `s0` to `s49` in a ring, where `go1` to `go5` move that many states on, with no actions. v1 also has `s0 deposit s0 [fee]` and `s0 withdraw s0`. v2 moves `[fee]` from `deposit` to `withdraw`. There are no changes, and each instance's history is all deposits.

**Right answer:** each is deferred with every state in `retry_at`, in seconds and in modest memory. README.md gives about a second each for 100,000 instances, a million events and 5,000 rows. None of the costs that it warns of applies, since there's one action, no safe point and no assumed step.

**What it did:** it deferred them with that many retry states, at the cost below. The 30,000 migrate in 0.6 s if the fee doesn't move. Memory grows with deposits times states, so one instance can use it all up and stop its batch (rule 9).

| Instances | Deposits each | States | `go` rows from each | Time | Memory |
|-|-|-|-|-|-|
| 10,000 | 100 | 50 | 5 | 58 s | 13 MB |
| 30,000 | 100 | 50 | 5 | 171 s | not measured |
| 1 | 100,000 | 50 | 5 | 6 s | 1.6 GB |
| 1 | 10,000 | 1,000 | 5 | 13 s | 3.2 GB |
| 1 | 50,000 | 200 | 25 | 56 s | 3.2 GB |
| 1 | 1,000,000 | 20 | 2 | 11 s | 6.6 GB |

### For the owner to decide
README.md or NOTES.md allows each of these, and each could hurt a user. I ran them all. Unless it says otherwise, v1 has `open book booked [deposit]`, v2 takes no deposit, and `repay` undoes `deposit`.

Too much is paid, or taken:
1. **An undo comes on top of the same ordinary catch-up.** v1 has `booked cancel canceled`, and v2 adds `[repay]` to it. `book cancel` gets two `repay`s for one deposit, and no mismatch.
2. **A renamed undoing action isn't recognized.** v1's `cancel` has `[repay]`, which v2 renames to `refund`, and the undo is still listed as `repay`. `book cancel` has already been repaid, and gets `repay` again, with no mismatch. Should such changes be refused?
3. **A later upgrade undoes the same deposit again, under another name.** v1 also has `booked extend booked [deposit]`. v2 drops just that deposit, so `book extend` gets one `repay`. v3 drops the other, and lists `refund`. It gets two, which makes three repayments of two deposits.
4. **A deposit that failed is repaid.** v1 also has bug 1's detour, and `open` is a safe point. `try quit book`, with the second deposit struck from `performed`, gets a `repay`. Taking a doubtful charge as real is safe for charging, but not for repaying.
5. **A safe point only undoes a detour that's dropped.** If v2 keeps `try` and `quit`, without the deposit, then `try quit` gets a `repay`. If it loses those rows, there's none.
6. **A waived step excuses an early charge.** v1 is `paid pack packed [charge]` and `packed ship shipped`. v2 charges on a waived `screen` before `pack`, and on `ship`, but not on `pack`. `pack` migrates with no mismatch, and `ship` then charges it again.

Too little is paid, or taken, though a mismatch is reported:

7. **Any `repay` on record stops every undo,** which the ticket doesn't ask for. If `quit` has `[repay]`, then `try quit book` isn't repaid for `book`, although that `repay` is known to be the dropped detour's. In 3, listing `repay` again issues nothing, and reports `deposit` as 2 performed and 0 required, when only one is left to repay.
8. **So does a `repay` that lies ahead.** With `[repay]` on v2's `cancel`, `book` isn't repaid, so no open booking is.
9. **A repaid deposit still counts as taken.** After 3's first upgrade, go back to v1's table under a new version. The missing deposit is neither issued nor reported. The only mismatch is on `repay`.

## 2027-01-08, again, at ccd1a29
The code is the same, so bugs 1 and 2 still stand, and the numbers here go on from those above. I looked at timers, retry states, detours that only a later upgrade drops, tables whose states no longer line up, and use from another project, through callers that aren't committed. Rows are written as above.

I found nothing wrong with deadlines at the ends of the calendar, 5,000 timers in one state, 20,000 distinct actions, saving an instance as JSON, or an importer's `stet prove deps`. On 20,000 new random upgrades, many with struck, extra or falsely spent actions, every retry state was real. Random walks of up to 30 events, from 5,020 deferred instances, found just one state that `retry_at` had missed.

### Bug 3: a real deposit is taken for a dropped detour's, and is charged again
- v1 is `open try trying`, `trying quit open`, `open book booked [deposit]` and `booked confirm confirmed`.
- v2 is `open secure secured [deposit]`, `secured try trying`, `trying quit open`, `open book booked` and `booked confirm confirmed`.
- v3 is `open book booked` and `booked confirm confirmed [deposit]`.

Upgrade `try quit book` to v2, with `secure` assumed and waived. It becomes `secure try quit book`, with `waived: [0]`, the one `deposit` that `book` took, and no mismatch. Upgrade that instance, untouched, to v3, with `open` as a safe point.

**Right answer:** deferred, since `deposit` would be repeated, with the retry state `confirmed`. That's what going straight from v1 to v3 gives. The deposit was taken after the detour had ended, and was never given back, so it's early (NOTES.md, rule 3). The detour took none, and the instance's own `waived` says so.

**What it did:** it migrated the booking, with the deposit in `spent_on_detours` and no mismatch. `confirm` then took a second deposit. Neither upgrade gave any warning. This is the reverse of bug 1, and README.md only warns of that direction. NOTES.md lets a waived event count in deciding what's spent, but doesn't say that a real charge is then repeated.

The deposit is lost in the same way in these cases:
- v3 takes no deposit at all, and `repay` is listed as its undo. There's no `repay` and no mismatch, against rule 13. Going straight from v1 issues the `repay`.
- Nothing is waived. v2 is v1 with `[deposit]` moved from `book` to `try`.
- v1 takes no deposit, and one is taken by hand while the booking is on v2.

### Bug 4: with one ignored event, deferring 10,000 one-event histories takes four minutes
Both tables are a form with the pages `p0` to `p50`. They have `new start p0`, a `next` from each page to the one after, a `save` from each page to itself, and `p50 submit done [notify]`. v1 also has a `back` from each page to the one before, and `[fee]` on `start`. v2 moves `[fee]` to `submit`, and adds `[notify]` to each `save`. The one change is that `back` is ignored. Each instance's history is just `start`.

**Right answer:** each is deferred with the retry state `done`, in seconds and in modest memory. README.md gives about a second each for 100,000 instances and for 5,000 rows. None of the costs that it warns of applies, and nor does bug 2's: there's no safe point or assumed step, one fee is early, and no loop uses it up.

**What it did:** it gave that answer, at the cost below. The 10,000 migrate in 5 ms if the fee doesn't move. Memory grows with the square of the table's size, so one instance can use it all up and stop its batch (rule 9).

| Instances | Last page | Rows in v1 | Time | Memory |
|-|-|-|-|-|
| 10,000 | `p20` | 63 | 35 s | 2 MB |
| 10,000 | `p50` | 153 | 233 s | 11 MB |
| 1 | `p500` | 1,503 | 5 s | 0.8 GB |
| 1 | `p1000` | 3,003 | 24 s | 3.2 GB |
| 1 | `p1600` | 4,803 | 62 s | 8.2 GB |

A deferral that can have no retry state is slow too. Take bug 2's ring with 1,000 states and no `deposit` or `withdraw`, and give just v1 `s0 note s0`. With no safe points, 100,000 instances whose history is `note` take 44 s. They migrate in 33 ms if v2 keeps the row.

### For the owner to decide
README.md or NOTES.md allows each of these, and each could hurt a user. I ran them all, and none reports a mismatch unless it says so.

Money and steps:

10. **A finished detour is charged for afterwards.** v1 has `open try trying`, `trying quit open` and `open book booked`, `open` is a safe point, and v2 adds `[deposit]` to `try`. `try quit book` gets a `deposit` catch-up. If v3 drops `try`, that deposit counts as given back, although it was taken after `quit`. So it isn't repaid, and may be taken again.
11. **A canceled order is charged.** v2 moves `[charge]` from `ship` to `place`. `place cancel` gets a `charge` catch-up, although it's in a state that no row leaves.
12. **A forgotten event rename erases payments, if there's a safe point.** v1's `open pay open [charge]` is `settle` in v2, and `open` is a safe point. `pay pay` migrates with an empty history, and both charges count as given back. Only `dropped` shows it.
13. **A forgotten action rename charges everyone again.** If v2 calls `charge` `take_payment`, that's issued. The mismatch on `charge` comes in the same answer, when the catch-up is already on record. Should such an upgrade need confirming?
14. **An unpaid charge is reported only once.** v1 is `cart place placed`, `placed pay paid [charge]` and `paid refund cart`, with `cart` as a safe point. v2 is `cart place placed [charge]`. `place pay refund place` isn't charged, and has a mismatch. The next upgrade, even to the same table, counts it as paid.
15. **A hold gets an order out of screening.** v1 has `paid hold held` and `held release paid`. v2 allows holds only in `cleared`, after a waived `screen`. `hold release` lands in `cleared`, unpacked and never to be screened, even if `paid` is a safe point and dropping the hold would do.

Timers:

16. **A released order expires at once.** In v1, `expire` fires after 48 hours in `placed`, and after 30 days in `held`. v2 has no holds, and ignores them. An order that's been held for 10 days gets a deadline that passed 8 days ago.
17. **A timer that has fired is started again.** With `open remind open [nag]` after 24 hours, an instance that has had its reminder, and has no timer left, gets another, though the tables are the same. One that has lost its `expire` timer gets the full delay afresh.
18. **An ignored timer lends its start to another.** If `remind` is ignored and `lapse` is renamed to `remind`, a `lapse` that's 1 hour old takes the start of a `remind` that's 20 hours old, and closes the order 19 hours early.

Retry states:

19. **Ten rows are enough for a wrongly empty `retry_at`.** Both tables have `new open cart`, `cart save cart`, `cart share cart`, `cart invoice paid`, `cart card paid`, a chain of four `cash` rows from `cart` to `paid`, and `paid ship shipped`. v2 also has `shipped close closed`. With the actions below, `open` is deferred with no retry state, which README.md says means finishing on the old definition. But it migrates five events later, after `cash cash cash cash ship`. With three `cash` rows, `shipped` is found.

| | `open` | `save` | `share` | `invoice` | `card` | Last `cash` | `ship` | `close` |
|-|-|-|-|-|-|-|-|-|
| v1 | greet, notify, log | | | bill | charge | receipt | | |
| v2 | notify, log | log | notify | greet | greet | greet | receipt | bill, charge, notify, log |
