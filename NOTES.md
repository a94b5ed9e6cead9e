# Notes

## Open questions about the spec
None.

## Rules that must always hold
1. An instance migrates only if its translated history is legal under the new definition. It lands in the state where that history ends, and has the new version, so a batch is safe to run twice.
2. An instance that can't migrate is left entirely unchanged.
3. An action that was already performed is never issued as a catch-up, and an instance isn't moved to where the new definition would repeat one that it performed early.
4. An action that the new definition required and nobody performed is always issued, except that a waived event never causes a catch-up, in this upgrade or any later one. A waiver covers only that event's own actions.
5. No instance skips a step that's still ahead of it: an event is assumed only if the changes list it, and a later event of the instance's own history needed it.
6. A mismatch goes unreported only if its undos were issued.
7. Only a listed action is undone, and no more often than it was performed beyond what's required. No upgrade undoes what an earlier one counted as given back by a detour, or what an earlier one undid, unless that undo was struck from the record.
8. Dropping a waived event never makes an action count as given back.
9. A surviving timer keeps its original start. A migrated instance has just the timers of its new state, and a scheduler that obeys the timer changes ends up with just their deadlines.
10. Each retry state is real: the instance can get there under the old definition, and then migrate. They come nearest first.
11. No instance makes a call panic or hang, since that would stop its whole batch.

## Other rules
### Refusals and stored instances
- A table is refused if two rows share a state and an event, a delay is negative, or it has rows and none leaves the initial state.
- Changes are refused if they mention a name that its definition lacks, even an action that's in instances' records, or both rename and ignore an event. They're also refused if an assumed step isn't a row of the new table, or two share a state, even if they're the same step.
- An instance is invalid if it has a third version, a history that its own table refuses or that ends in another state, a timer that's listed twice or isn't its state's, or a waived position outside its history. Waived positions may come in any order, and one that's listed twice counts once.
- An instance that was stored without `waived`, `settled` or `in_doubt` has none of those.

### Histories
- A rename is applied once, and isn't chained, so two names can be swapped or merged.
- When a state refuses a translated event, its step is assumed, and so on up to the first state that accepts the event. If the steps run out or go round in a circle, none is taken, and the event is illegal where it first arrived.
- An assumed step goes by the new table's names, so the upgrade that lists it neither renames nor ignores it.
- A waiver is stored as its event's position in the history. It follows that one event through every later upgrade, and ends when that event is ignored or dropped. A waived event may itself need an assumed step, and an owed step's catch-ups then name it.
- A detour ends at the first return to a safe point that was visited before the illegal event, and begins at the last such visit. Steps that were assumed for a dropped event go with it.

### Actions
- An action is "already performed" by its name. One that was never performed is issued once for each time that it was required. If the new definition would have charged twice and the instance was charged once, no charge is issued, and the difference is reported.
- A name that many transitions share, such as `notify`, is early, and so defers instances, when one of those transitions loses it.
- A count is no mismatch if it's anywhere from what's required without the waived events to what's required with them. Otherwise the nearer end is reported as required.
- An action of a dropped detour isn't early, so the new definition may perform it on a later event, as the old one could have.
- An action may be struck from `performed`. The kept events then have the first call on what's left, and a detour is taken to have gone without. So an entry of `spent_on_detours` is forgotten unless `performed` still has it, and is real and in doubt unless it's over and above what the old table called for on the kept events.

### Undos
- A mismatch gets all of its undos or none, and one migration may issue the same undoing action for several undone actions.
- Undos come in the order in which the undone actions first appear in `performed`. Each names the last old event that called for the undone action and wasn't dropped, which may be an ignored or a waived one.
- An undoing action that lies ahead isn't early so long as waived events account for it. If they can't account for every mismatch's undos, the earlier mismatches come first.
- A doubt is about an action's name, so it holds back the undos of all its entries. It follows renames, spreads to an action that's merged with its own, and outlasts the entry's being struck.
- A settlement follows renames, and stands while `performed` has both of its names, whichever entries those are. So a struck entry is taken to be an unsettled one if it can be, and if settlements share a name that's short, the earlier ones stand. One that doesn't stand is forgotten when the instance migrates.

### Timers
- A renamed timer is canceled, and scheduled under its new name with its original start.
- A deadline that would fall past the last `Moment` is due at that one.

### Retry states
- No state is a safe point unless the user says so. Without any, an illegal history has no retry states, and finishes on the old definition.
- The search follows 16 different routes to each pair of an old and a new state, and more only if they have less performed early. It rewinds the history to each safe point in at most 16 different ways. A route that takes more of either may be missed, and its state with it unless a longer route leads there.
- The search doesn't count on a struck half of a settlement being performed again, nor on a later settlement that this would displace. A state that needs either may be missed.
- Retry states that are equally near come in no particular order, but it's the same from run to run.
