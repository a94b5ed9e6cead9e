# Notes

## Open questions about the spec
- **How can a retry ever succeed?** A history only grows, so an event that's illegal today is still in it tomorrow. Here the user may name *safe points*: old states where coming back undoes the detour since the instance was last there. A detour with an illegal event is then left out of the translated history. No state is a safe point unless the user says so, so without any, an illegal history has no retry states and finishes on the old definition.
- **Is an action "already performed" by its name, or by each occurrence?** By its name, which is the safer reading. If the new definition would have charged twice and the instance was charged once, no charge is issued, and the difference is reported.
- **Does "never issued again" cover what happens after the move?** Here it does. If an action was moved later in the process, an instance that has already performed it is deferred, although its history is legal.
- **When does a timer that's new to an instance start?** At the migration. Backdating it could expire orders by a deadline that they never had.

## Rules that must always hold
1. An instance migrates only if its translated history is legal under the new definition, and it lands in the state where that history ends.
2. An action that was already performed is never issued as a catch-up, and one that the new definition required and nobody performed always is.
3. An instance isn't moved to where the new definition would repeat an action that it performed early.
4. A surviving timer keeps its original start, and a migrated instance has just the timers of its new state.
5. An instance that can't migrate is left entirely unchanged.
6. Each retry state is real: the instance can get there under the old definition, and then migrate.
