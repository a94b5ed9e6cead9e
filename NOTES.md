# Notes

## Open questions about the spec
None.

## Rules that must always hold
1. An instance migrates only if its translated history is legal under the new definition, and it lands in the state where that history ends.
2. An action that was already performed is never issued as a catch-up, and one that the new definition required and nobody performed always is, unless only waived events call for it.
3. An instance isn't moved to where the new definition would repeat an action that it performed early.
4. A surviving timer keeps its original start, and a migrated instance has just the timers of its new state.
5. An instance that can't migrate is left entirely unchanged.
6. Each retry state is real: the instance can get there under the old definition, and then migrate. They come nearest first.
7. A migrated instance has the new version, so a batch is safe to run twice.
8. A scheduler that obeys the timer changes ends up with just the migrated instance's deadlines.
9. No instance makes a call panic or hang, since that would stop its whole batch.
10. No instance skips a step that's still ahead of it: an event is assumed only if the changes list it, and a later event of the instance's own history needed it.
11. A waived event never causes a catch-up, in this upgrade or any later one. A waiver covers only that event's own actions.
12. Only a listed action is undone, and no more often than it was performed beyond what's required.
13. A mismatch goes unreported only if its undos were issued.
14. Dropping a waived event never makes an action count as given back.
15. No upgrade undoes what an earlier one counted as given back by a detour, or what an earlier one undid, unless that undo was struck from the record.

## Other rules
- No state is a safe point unless the user says so. Without any, an illegal history has no retry states, and finishes on the old definition.
- An action is "already performed" by its name. If the new definition would have charged twice and the instance was charged once, no charge is issued, and the difference is reported.
- "Never issued again" covers what happens after the move, so an instance that performed an action early is deferred, although its history is legal.
- An action may be struck from `performed`. If the record then can't show whether a charge is a detour's or a later, real one, it's real. So a charge which a detour refunded, and which is still owed, is a mismatch in one upgrade only.
- An action that was never performed, and was required several times, is issued once for each.
- An action is early if it was performed more often than the replay requires, and any run from the new state could perform it. So a name that many transitions share, such as `notify`, defers instances when one of those transitions loses it.
- An action of a dropped detour isn't early, so the new definition may perform it on a later event, as the old one could have. If the record has fewer than the old table called for, the detour is taken to have gone without.
- An entry of `spent_on_detours` is forgotten unless `performed` still has it. If it isn't over and above what the old table called for on the kept events, it's real and in doubt.
- A doubt is about an action's name, so it holds back the undos of all its entries. It follows renames, spreads to an action that's merged with its own, and outlasts the entry's being struck.
- A detour ends at the first return to a safe point that was visited before the illegal event, and begins at the last such visit.
- The search for retry states follows 16 different routes to each pair of an old and a new state, and more only if they have less performed early. It rewinds the history to each safe point in at most 16 different ways. A route that takes more of either may be missed, and its state with it unless a longer route leads there.
- The search doesn't count on a struck half of a settlement being performed again, nor on a later settlement that this would displace. A state that needs either may be missed.
- Retry states that are equally near come in no particular order, but it's the same from run to run.
- A rename is applied once, and isn't chained, so two names can be swapped or merged.
- Ignoring an event doesn't affect its timer, which survives if the new state has a timer for that event.
- A timer that's new to an instance starts at the migration.
- A renamed timer is canceled, and scheduled under its new name with its original start.
- A deadline that would fall past the last `Moment` is due at that one.
- A timer that the new state calls for is started even if the old state had it and the instance had lost it.
- A table is refused if two rows share a state and an event, a delay is negative, or it has rows and none leaves the initial state.
- Changes are refused if they mention a name that its definition lacks, or both rename and ignore an event. That includes a rename of an action that's only in instances' records.
- An instance is invalid if it has a third version, a history that its own table refuses or that ends in another state, a timer that's listed twice or isn't its state's, or a waived position outside its history. Waived positions may come in any order, and one that's listed twice counts once.
- Changes are refused if an assumed step isn't a row of the new table, or two share a state, even if they're the same step.
- Steps are assumed only when the replay's state refuses a translated event, and up to the first state that accepts it. If they run out or go round in a circle, none is taken, and the event is illegal where it first arrived.
- An assumed step goes by the new table's names, so the upgrade that lists it neither renames nor ignores it.
- A detour is dropped only for an event that's still illegal with the assumed steps. Steps that were assumed for a dropped event go with it.
- A count is no mismatch if it's anywhere from what's required without the waived events to what's required with them. Otherwise the nearer end is reported as required.
- In deciding what's early, a waived event that's kept counts like any other.
- A waiver follows its one event through every later upgrade, and ends when that event is ignored or dropped.
- An event that was waived may itself need an assumed step, and an owed step's catch-ups then name it.
- The event that an undo names may be an ignored or a waived one, since neither is dropped.
- A settlement stands while `performed` has both of its names, whichever entries those are. So a struck entry is taken to be an unsettled one if it can be, and if settlements share a name that's short, the earlier ones stand. One that doesn't stand is forgotten when the instance migrates.
- A mismatch gets all of its undos or none.
- One migration may issue the same undoing action for several undone actions.
- An undoing action that lies ahead isn't early so long as waived events account for it. If they can't account for every mismatch's undos, the earlier mismatches come first.
