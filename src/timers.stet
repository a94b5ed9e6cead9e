// Carries an instance's timers over to its new state.

import ./instance { Instance, Timer }
import ./upgrade { Upgrade }

// An instruction for the caller's scheduler. A timer that keeps its name and its delay needs none.
pub type TimerChange =
  | cancel(event: Text)
  // This replaces any timer that the instance has for the same event.
  | schedule(Deadline)

pub data Deadline {
  event: Text,
  started_at: Moment,
  // If the delay was shortened, this may have passed, and the event should be fired at once.
  due_at: Moment,
  // The old name of the timer that survives as this one, or none if this one is new.
  continues: Text?,
}

pub TimerChange is Shown {
  fn text(self) -> Text {
    match self {
      :cancel(event) => "cancel the timer for {event}"
      :schedule(deadline) => "fire {deadline.event} at {deadline.due_at}"
    }
  }
}

// Returns the timers that run in a state of the new definition.
pub fn translated(upgrade: Upgrade, running: [Timer], state: Str, now: Moment) -> List<Timer> {
  claim keep_their_starts(upgrade, running, result, now)
  claim are_those_of(upgrade, state, result)

  upgrade.target.timed_events(state).map(event => {
    Timer { event, started_at: survivor(upgrade, running, event)?.started_at else now }
  })
}

// Finds the timer that lives on under this new name. If a rename merges several, it's the oldest,
// so that nobody's wait starts again.
fn survivor(upgrade: Upgrade, running: [Timer], event: Str) -> Timer? {
  running
    .filter(timer => upgrade.event_name(timer.event) == event)
    .min_by(timer => timer.started_at)
}

// The cancellations come first, since one timer's new name may be another's old one.
pub fn changes(upgrade: Upgrade, before: Instance, moved: Instance) -> List<TimerChange> {
  var schedules = List<TimerChange>(), kept_names = Set<Text>()
  for timer in moved.timers {
    Timer { event, started_at } = timer
    delay = upgrade.target.delay(moved.state, event) else panic("its timers are its state's")
    continues: Text? = survivor(upgrade, before.timers, event)?.event
    if continues == event {
      kept_names.add(event)
      if upgrade.source.delay(before.state, event) == delay { continue }
    }

    schedules.push(:schedule(Deadline { event, started_at, due_at: started_at + delay, continues }))
  }

  canceled = before.timers.filter(timer => not kept_names.has(timer.event))
  canceled.map(timer => TimerChange.cancel(timer.event)) + schedules
}

// A timer that continues any old ones has the start of the oldest, and any other starts now.
pub spec fn keep_their_starts(
  upgrade: Upgrade,
  before: [Timer],
  after: [Timer],
  now: Moment,
) -> Bool {
  every timer in after {
    continued = before.filter(each => upgrade.event_name(each.event) == timer.event)
    if continued.is_empty() {
      timer.started_at == now
    } else {
      continued.any(each => each.started_at == timer.started_at)
        and continued.all(each => each.started_at >= timer.started_at)
    }
  }
}

// Whether these are just the timers that a state of the new definition runs.
pub spec fn are_those_of(upgrade: Upgrade, state: Str, timers: [Timer]) -> Bool {
  every event: Text {
    timers.any(timer => timer.event == event) == (upgrade.target.delay(state, event) is not none)
  }
}
