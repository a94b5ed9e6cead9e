// Carries an instance's timers over to its new state.

import ./definition { Definition }
import ./instance { Instance, Timer }
import ./upgrade { Upgrade }

// An instruction for the caller's scheduler. A timer that keeps its name and its delay needs none.
pub type TimerChange =
  | cancel(event: Text)
  // This replaces any timer that the instance has for the same event.
  | schedule(Deadline)

pub data Deadline {
  event: Text,
  started_at: Moment,
  // If the delay was shortened, this may have passed, and the event should be fired at once.
  due_at: Moment,
  // The old name of the timer that survives as this one, or none if this one is new.
  continues: Text?,
}

pub TimerChange is Shown {
  fn text(self) -> Text {
    match self {
      :cancel(event) => "cancel the timer for {event}"
      :schedule(deadline) => "fire {deadline.event} at {deadline.due_at}"
    }
  }
}

// Returns the timers that run in a state of the new definition.
pub fn translated(upgrade: Upgrade, running: [Timer], state: Str, now: Moment) -> List<Timer> {
  claim keep_their_starts(upgrade, running, result, now)
  claim are_those_of(upgrade, state, result)

  upgrade.target.timed_events(state).map(event => {
    Timer { event, started_at: survivor(upgrade, running, event)?.started_at else now }
  })
}

// Finds the timer that lives on under this new name. If a rename merges several, it's the oldest,
// so that nobody's wait starts again.
fn survivor(upgrade: Upgrade, running: [Timer], event: Str) -> Timer? {
  running
    .filter(timer => upgrade.event_name(timer.event) == event)
    .min_by(timer => timer.started_at)
}

// The cancellations come first, since one timer's new name may be another's old one.
internal fn changes(upgrade: Upgrade, before: Instance, moved: Instance) -> List<TimerChange> {
  proved require before.has_timers_of(upgrade.source)
  proved require are_those_of(upgrade, moved.state, moved.timers)
  proved require every timer in moved.timers {
    if survivor(upgrade, before.timers, timer.event) is some(kept) {
      kept.started_at == timer.started_at
    }
  }

  claim reschedule(upgrade, before, moved, result)
  claim are_truthful(upgrade, before, moved, result)

  var schedules = List<TimerChange>(), kept_names = Set<Text>()
  for at, timer in moved.timers {
    invariant every event: Text {
      was_due = if kept_names.has(event) { due(upgrade.source, before, event) } else { none }
      if moved.timers[..at].any(each => each.event == event) {
        due_after(schedules, event, was_due) == due(upgrade.target, moved, event)
      } else {
        not kept_names.has(event) and not any change in schedules { change.is_about(event) }
      }
    }

    Timer { event, started_at } = timer
    delay = upgrade.target.delay(moved.state, event) else panic("its timers are its state's")
    continues: Text? = survivor(upgrade, before.timers, event)?.event
    if continues == event {
      kept_names.add(event)
      if upgrade.source.delay(before.state, event) == delay { continue }
    }

    schedules.push(:schedule(Deadline { event, started_at, due_at: started_at + delay, continues }))
  }

  canceled = before.timers.filter(timer => not kept_names.has(timer.event))
  cancels = canceled.map(timer => TimerChange.cancel(timer.event))
  prove every event: Text {
    due_after(cancels + schedules, event, due(upgrade.source, before, event))
      == due(upgrade.target, moved, event)
  } by {
    spec was_due = due(upgrade.source, before, event)
    obeyed_in_turn(cancels, schedules, event, was_due)
    cancels_clear(canceled, event, was_due)
    prove due_after(cancels, event, was_due) == if kept_names.has(event) { was_due } else { none }
  }

  cancels + schedules
}

// A timer that continues any old ones has the start of the oldest, and any other starts now.
pub spec fn keep_their_starts(
  upgrade: Upgrade,
  before: [Timer],
  after: [Timer],
  now: Moment,
) -> Bool {
  every timer in after {
    continued = before.filter(each => upgrade.event_name(each.event) == timer.event)
    if continued.is_empty() {
      timer.started_at == now
    } else {
      continued.any(each => each.started_at == timer.started_at)
        and continued.all(each => each.started_at >= timer.started_at)
    }
  }
}

// Whether these are just the timers that a state of the new definition runs, each listed once.
pub spec fn are_those_of(upgrade: Upgrade, state: Str, timers: [Timer]) -> Bool {
  timers.all_distinct(timer => timer.event) and every event: Text {
    timers.any(timer => timer.event == event) == (upgrade.target.delay(state, event) is not none)
  }
}

// Whether the changes take a scheduler from the old instance's deadlines to just the new one's.
pub spec fn reschedule(
  upgrade: Upgrade,
  before: Instance,
  moved: Instance,
  changes: [TimerChange],
) -> Bool {
  every event: Text {
    due_after(changes, event, due(upgrade.source, before, event))
      == due(upgrade.target, moved, event)
  }
}

// When an instance's timer fires this event, or none if it has no such timer.
spec fn due(definition: Definition, instance: Instance, event: Str) -> Moment? {
  timer = try instance.timers.first_where(each => each.event == event)
  timer.started_at + (try definition.delay(instance.state, event))
}

// When a scheduler fires this event, once it has obeyed the changes in order.
spec fn due_after(changes: [TimerChange], event: Str, was_due: Moment?) -> Moment? {
  claim result == was_due or any change in changes { change.is_about(event) }

  last = changes.last() else return was_due
  if not last.is_about(event) {
    return due_after(changes[..changes.size - 1], event, was_due)
  }

  if last is :schedule(deadline) { deadline.due_at } else { none }
}

spec fn TimerChange.is_about(self, event: Str) -> Bool {
  match self {
    :cancel(canceled) => canceled == event
    :schedule(deadline) => deadline.event == event
  }
}

// Only running timers are canceled, and each deadline gives its timer's real start and old name.
pub spec fn are_truthful(
  upgrade: Upgrade,
  before: Instance,
  moved: Instance,
  changes: [TimerChange],
) -> Bool {
  every change in changes {
    match change {
      :cancel(event) => before.timers.any(timer => timer.event == event)
      :schedule(deadline) => describes(upgrade, before, moved, deadline)
    }
  }
}

spec fn describes(upgrade: Upgrade, before: Instance, moved: Instance, deadline: Deadline) -> Bool {
  Deadline { event, started_at, continues, .. } = deadline
  moved.timers.any(timer => timer.event == event and timer.started_at == started_at)
    and match continues {
      some(name) => upgrade.event_name(name) == event
        and before.timers.any(timer => timer.event == name and timer.started_at == started_at)
      none => before.timers.all(timer => upgrade.event_name(timer.event) != event)
    }
}

proof fn obeyed_in_turn(first: [TimerChange], second: [TimerChange], event: Str, was_due: Moment?) {
  claim due_after(first + second, event, was_due)
    == due_after(second, event, due_after(first, event, was_due))
}

proof fn cancels_clear(timers: [Timer], event: Str, was_due: Moment?) {
  claim due_after(timers.map(timer => TimerChange.cancel(timer.event)), event, was_due)
    == if timers.any(timer => timer.event == event) { none } else { was_due }
}
