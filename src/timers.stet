// Carries an instance's timers over to its new state.

import ./instance { Instance, Timer }
import ./upgrade { Upgrade }

// An instruction for the caller's scheduler. A timer that keeps its name and its delay needs none.
pub type TimerChange =
  | cancel(event: Text)
  // This replaces any timer that the instance has for the same event.
  | schedule(Deadline)

pub data Deadline {
  event: Text,
  started_at: Moment,
  // If the delay was shortened, this may have passed, and the event should be fired at once.
  due_at: Moment,
  // The old name of the timer that survives as this one, or none if this one is new.
  continues: Text?,
}

// Returns the timers that run in a state of the new definition.
pub fn translated(upgrade: Upgrade, running: [Timer], state: Str, now: Moment) -> List<Timer> {
  upgrade.target.timed_events(state).map(event => {
    Timer { event, started_at: survivor(upgrade, running, event)?.started_at else now }
  })
}

// Finds the timer that lives on under this new name. If a rename merges several, it's the oldest,
// so that nobody's wait starts again.
fn survivor(upgrade: Upgrade, running: [Timer], event: Str) -> Timer? {
  running
    .filter(timer => upgrade.event_name(timer.event) == event)
    .min_by(timer => timer.started_at)
}

// The cancellations come first, since one timer's new name may be another's old one.
pub fn changes(upgrade: Upgrade, before: Instance, moved: Instance) -> List<TimerChange> {
  var schedules = List<TimerChange>(), kept_names = Set<Text>()
  for timer in moved.timers {
    Timer { event, started_at } = timer
    delay = upgrade.target.delay(moved.state, event) else panic("its timers are its state's")
    continues: Text? = survivor(upgrade, before.timers, event)?.event
    if continues == event {
      kept_names.add(event)
      if upgrade.source.delay(before.state, event) == delay { continue }
    }

    schedules.push(:schedule(Deadline { event, started_at, due_at: started_at + delay, continues }))
  }

  canceled = before.timers.filter(timer => not kept_names.has(timer.event))
  canceled.map(timer => TimerChange.cancel(timer.event)) + schedules
}
