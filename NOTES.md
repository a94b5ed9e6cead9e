# Notes

## Open questions about the spec
- **How can a retry ever succeed?** A history only grows, so an event that's illegal today is still in it tomorrow. Here the user may name *safe points*: old states where coming back undoes the detour since the instance was last there. A detour with an illegal event is then left out of the translated history. No state is a safe point unless the user says so, so without any, an illegal history has no retry states and finishes on the old definition.
- **Is an action "already performed" by its name, or by each occurrence?** By its name, which is the safer reading. If the new definition would have charged twice and the instance was charged once, no charge is issued, and the difference is reported.
- **Does "never issued again" cover what happens after the move?** Here it does. If an action was moved later in the process, an instance that has already performed it is deferred, although its history is legal.
- **May an action be struck from `performed`, as when it fails?** Here it may. The record then can't show whether a charge is a detour's or a later, real one, so in doubt it's real. The price is that a charge which a detour refunded, and which is still owed, is a mismatch in one upgrade only. If records only ever grow, `spent_on_detours` could be trusted as it stands.
- **May a rename name an action that the old table lacks?** Here it's refused, to catch misspellings. But an instance may have performed `fax` by hand, or under a still older version, and if the new table calls that `send_fax`, it's issued again. The way around is an old row that no instance reaches. The alternative is to accept any old name, and let a misspelled one repeat its action.
- **Must `retry_at` have every state?** Here it may miss some, within the limits below. A complete search can take exponential time.
- **When does a timer that's new to an instance start?** At the migration. Backdating it could expire orders by a deadline that they never had.

## Rules that must always hold
1. An instance migrates only if its translated history is legal under the new definition, and it lands in the state where that history ends.
2. An action that was already performed is never issued as a catch-up, and one that the new definition required and nobody performed always is.
3. An instance isn't moved to where the new definition would repeat an action that it performed early.
4. A surviving timer keeps its original start, and a migrated instance has just the timers of its new state.
5. An instance that can't migrate is left entirely unchanged.
6. Each retry state is real: the instance can get there under the old definition, and then migrate.
7. A migrated instance has the new version, so a batch is safe to run twice.
8. A scheduler that obeys the timer changes ends up with just the migrated instance's deadlines.
9. No instance makes a call panic or hang, since that would stop its whole batch.

## Other rules
- An action that was never performed, and was required several times, is issued once for each.
- An action is early if it was performed more often than the replay requires, and any run from the new state could perform it. So a name that many transitions share, such as `notify`, defers instances when one of those transitions loses it.
- An action of a dropped detour isn't early, so the new definition may perform it on a later event, as the old one could have. If the record has fewer than the old table called for, the detour is taken to have gone without.
- An entry of `spent_on_detours` is forgotten unless `performed` still has it, over and above what the old table called for on the kept events.
- A detour ends at the first return to a safe point that was visited before the illegal event, and begins at the last such visit.
- The search for retry states follows 16 different routes to each pair of an old and a new state, and more only if they have less performed early. It rewinds the history to each safe point in at most 16 different ways. A state that takes more of either may be missed.
- A rename is applied once, and isn't chained, so two names can be swapped or merged.
- Ignoring an event doesn't affect its timer, which survives if the new state has a timer for that event.
- A renamed timer is canceled, and scheduled under its new name with its original start.
- A deadline that would fall past the last `Moment` is due at that one.
- A timer that the new state calls for is started even if the old state had it and the instance had lost it.
- A table is refused if two rows share a state and an event, a delay is negative, or it has rows and none leaves the initial state.
- Changes are refused if they mention a name that its definition lacks, or both rename and ignore an event.
- An instance is invalid if it has a third version, a history that its own table refuses or that ends in another state, or a timer that's listed twice or isn't its state's.
