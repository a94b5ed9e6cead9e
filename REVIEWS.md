# Reviews

## 2027-01-08, at 9341a21
I read the code and the claims, and called `plan` from tests and programs that aren't committed. I tried undos with detours, waivers, renames, ignored events and struck actions, in one upgrade and in two running. I also tried empty and accented names, huge delays, long histories, tables with many loops, and batches. On 30,000 new random upgrades, undos changed no deferral, named no dropped event, and matched the mismatches that they replaced.

Rows are written `from event to [actions]`, and the first row leaves the initial state. Unless it says otherwise, an instance has performed just what its table called for.

### Bug 1: a later upgrade repays a deposit that a dropped detour had already given back
- v1 is `open try trying [deposit]`, `trying quit open` and `open book booked`.
- v2 is `open secure secured [deposit]` and `secured book booked`.
- v3 is v2 with no actions.

Upgrade `try quit book` to v2, with `open` as a safe point and `secure` assumed and waived. It rightly becomes `secure book`, with `waived: [0]`, and with its one `deposit` in `spent_on_detours`. Upgrade that instance, untouched, to v3, with `repay` listed as the undo of `deposit`.

**Right answer:** no catch-up. Its only deposit was the detour's, which coming back to the safe point undid (README.md, and case 5 of the ticket). `secure` was waived and took none, and a waived event never causes a catch-up (NOTES.md, rule 11). Going straight from v1 to v3 issues nothing, and nor does `book` alone through the same two upgrades.

**What it did:** it issued `repay`, for the waived `secure` at 0, emptied `spent_on_detours` and reported no mismatch. The customer gets one deposit back twice, with no warning. NOTES.md lets a waived event count in deciding what's spent, and lets an undo name one, but doesn't say that money is then paid out.

The same `repay` is issued in two other ways:
- The detour comes after the waiver. v1 is just `open book booked`, and v2 also has `booked try trying [deposit]` and `trying quit booked`. `book` migrates with `secure` waived, and then takes `try quit`. The upgrade to v3 has `booked` as a safe point.
- Nothing is waived. v2 is just `open book booked [deposit]`, and v3 is `open book booked`. The first upgrade of `try quit book` reports `deposit` as 0 performed and 1 required. The second repays it, for `book` at 0.

### Bug 2: deferring an ordinary batch takes minutes, and one long history takes gigabytes
Both tables have the states `s0` to `s49` in a ring, where `go1` to `go5` move that many states on, with no actions. v1 also has `s0 deposit s0 [fee]` and `s0 withdraw s0`. v2 moves `[fee]` from `deposit` to `withdraw`. There are no changes, and each instance's history is all deposits.

**Right answer:** each is deferred with every state in `retry_at`, in seconds and in modest memory. README.md gives about a second each for 100,000 instances, a million events and 5,000 rows. None of the costs that it warns of applies, since there's one action, no safe point and no assumed step.

**What it did:** it deferred them with that many retry states, at the cost below. The 30,000 migrate in 0.6 s if the fee doesn't move. Memory grows with deposits times states, so one instance can use it all up and stop its batch (rule 9).

| Instances | Deposits each | States | `go` rows from each | Time | Memory |
|-|-|-|-|-|-|
| 10,000 | 100 | 50 | 5 | 58 s | 13 MB |
| 30,000 | 100 | 50 | 5 | 171 s | not measured |
| 1 | 100,000 | 50 | 5 | 6 s | 1.6 GB |
| 1 | 10,000 | 1,000 | 5 | 13 s | 3.2 GB |
| 1 | 50,000 | 200 | 25 | 56 s | 3.2 GB |
| 1 | 1,000,000 | 20 | 2 | 11 s | 6.6 GB |

### For the owner to decide
README.md or NOTES.md allows each of these, and each could hurt a user. I ran them all. Unless it says otherwise, v1 has `open book booked [deposit]`, v2 takes no deposit, and `repay` undoes `deposit`.

Too much is paid, or taken:
1. **An undo comes on top of the same ordinary catch-up.** v1 has `booked cancel canceled`, and v2 adds `[repay]` to it. `book cancel` gets two `repay`s for one deposit, and no mismatch.
2. **A renamed undoing action isn't recognized.** v1's `cancel` has `[repay]`, which v2 renames to `refund`, and the undo is still listed as `repay`. `book cancel` has already been repaid, and gets `repay` again, with no mismatch. Should such changes be refused?
3. **A later upgrade undoes the same deposit again, under another name.** v1 also has `booked extend booked [deposit]`. v2 drops just that deposit, so `book extend` gets one `repay`. v3 drops the other, and lists `refund`. It gets two, which makes three repayments of two deposits.
4. **A deposit that failed is repaid.** v1 also has bug 1's detour, and `open` is a safe point. `try quit book`, with the second deposit struck from `performed`, gets a `repay`. Taking a doubtful charge as real is safe for charging, but not for repaying.
5. **A safe point only undoes a detour that's dropped.** If v2 keeps `try` and `quit`, without the deposit, then `try quit` gets a `repay`. If it loses those rows, there's none.
6. **A waived step excuses an early charge.** v1 is `paid pack packed [charge]` and `packed ship shipped`. v2 charges on a waived `screen` before `pack`, and on `ship`, but not on `pack`. `pack` migrates with no mismatch, and `ship` then charges it again.

Too little is paid, or taken, though a mismatch is reported:

7. **Any `repay` on record stops every undo,** which the ticket doesn't ask for. If `quit` has `[repay]`, then `try quit book` isn't repaid for `book`, although that `repay` is known to be the dropped detour's. In 3, listing `repay` again issues nothing, and reports `deposit` as 2 performed and 0 required, when only one is left to repay.
8. **So does a `repay` that lies ahead.** With `[repay]` on v2's `cancel`, `book` isn't repaid, so no open booking is.
9. **A repaid deposit still counts as taken.** After 3's first upgrade, go back to v1's table under a new version. The missing deposit is neither issued nor reported. The only mismatch is on `repay`.
