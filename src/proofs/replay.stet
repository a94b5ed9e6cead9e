// Lemmas that tie a replay's steps to the histories that claims speak of.

part of replay

// The position of the step that comes after `count` others, or else the end of the history.
spec fn Replay.position_after(self, count: Int) -> Int {
  @steps.get(count)?.position else @instance.history.size
}

// How many of the steps leave this state of the old definition.
spec fn departures(old_states: [Str], steps: [Step], state: Str) -> Int {
  steps.count(step => old_states.get(step.position) == state)
}

proof fn skips_a_gap(history: [Text], dropped: [PastEvent], start: Int, end: Int) {
  require 0 <= start <= end <= history.size
  require every position in start..end { detours.is_dropped(dropped, position) }
  claim detours.without(history[..end], dropped) == detours.without(history[..start], dropped)

  if start < end { skips_a_gap(history, dropped, start, end - 1) }
}

proof fn keeps_its_steps(replay: Replay, count: Int) {
  require not replay.is_blocked, 0 <= count <= replay.steps.size
  claim detours.without(replay.instance.history[..replay.position_after(count)], replay.dropped)
    == replay.kept(count)

  start = if count == 0 { 0 } else { replay.steps[count - 1].position + 1 }
  end = replay.position_after(count)

  skips_a_gap(replay.instance.history, replay.dropped, start, end)
  if count > 0 { keeps_its_steps(replay, count - 1) }
}

pub proof fn keeps_its_old_state(replay: Replay, count: Int) {
  require not replay.is_blocked, 0 <= count <= replay.steps.size
  claim replay.upgrade.source.state_after(replay.kept(count))
    == replay.old_states[replay.position_after(count)]

  if count > 0 { keeps_its_old_state(replay, count - 1) }
}

pub proof fn keeps_its_new_state(replay: Replay, count: Int) {
  require not replay.is_blocked, 0 <= count <= replay.steps.size
  claim replay.upgrade.target.state_after(replay.upgrade.translated(replay.kept(count)))
    == (replay.steps.get(count)?.from else replay.state)

  if replay.steps.get(count - 1) is some(step) {
    keeps_its_new_state(replay, count - 1)
    event = replay.instance.history[step.position]
    assumptions.translates_in_turn(replay.upgrade, replay.kept(count - 1), step.from, event)
  }
}

proof fn keeps_everything(replay: Replay, count: Int) {
  require replay.is_whole(), 0 <= count <= replay.steps.size
  claim replay.kept(count) == replay.instance.history[..count]

  if count > 0 { keeps_everything(replay, count - 1) }
}

proof fn entries_are_a_run(replay: Replay, count: Int) {
  require not replay.is_blocked, 0 <= count <= replay.steps.size

  spec taken = entries.of_steps(replay.upgrade, replay.instance, replay.steps[..count])
  claim entries.are_a_run_of(replay.upgrade.target, taken)
  claim entries.are_justified(replay.upgrade, replay.instance, taken)

  if replay.steps.get(count - 1) is some(step) {
    entries_are_a_run(replay, count - 1)
    entries_end(replay, count - 1)
    earlier = entries.of_steps(replay.upgrade, replay.instance, replay.steps[..count - 1])
    entries.event_extends_run(replay.upgrade, replay.instance, earlier, step)
  }
}

proof fn entries_end(replay: Replay, count: Int) {
  require not replay.is_blocked, 0 <= count <= replay.steps.size

  spec taken = entries.of_steps(replay.upgrade, replay.instance, replay.steps[..count])
  claim entries.end_of(replay.upgrade.target, taken)
    == (replay.steps.get(count)?.from else replay.state)

  if count > 0 { entries_end(replay, count - 1) }
}

proof fn entries_translate(replay: Replay, count: Int) {
  require not replay.is_blocked, 0 <= count <= replay.steps.size

  spec taken = entries.of_steps(replay.upgrade, replay.instance, replay.steps[..count])
  claim entries.events_of(taken) == replay.upgrade.translated(replay.kept(count))

  if count > 0 {
    entries_translate(replay, count - 1)
    keeps_its_new_state(replay, count - 1)
  }
}

proof fn entries_skip_a_gap(replay: Replay, start: Int, end: Int) {
  require 0 <= start <= end <= replay.instance.history.size
  require every position in start..end { detours.is_dropped(replay.dropped, position) }
  claim entries.before(replay.upgrade, replay.instance, replay.dropped, end)
    == entries.before(replay.upgrade, replay.instance, replay.dropped, start)

  if start < end { entries_skip_a_gap(replay, start, end - 1) }
}

proof fn entries_are_kept(replay: Replay, count: Int) {
  require not replay.is_blocked, 0 <= count <= replay.steps.size
  claim entries.of_steps(replay.upgrade, replay.instance, replay.steps[..count])
    == entries.before(replay.upgrade, replay.instance, replay.dropped, replay.position_after(count))

  start = if count == 0 { 0 } else { replay.steps[count - 1].position + 1 }
  entries_skip_a_gap(replay, start, replay.position_after(count))
  if count > 0 {
    entries_are_kept(replay, count - 1)
    entries_end(replay, count - 1)
  }
}

pub proof fn has_the_new_history(replay: Replay) {
  require not replay.is_blocked
  claim replay.entries
    == entries.before(replay.upgrade, replay.instance, replay.dropped, replay.instance.history.size)
  claim entries.events_of(replay.entries)
    == replay.upgrade.translated(replay.kept(replay.steps.size))
  claim entries.actions_of(replay.entries) == replay.required(replay.steps.size)
  claim entries.are_a_run_of(replay.upgrade.target, replay.entries)
  claim entries.are_justified(replay.upgrade, replay.instance, replay.entries)

  entries_are_kept(replay, replay.steps.size)
  entries_translate(replay, replay.steps.size)
  entries_are_a_run(replay, replay.steps.size)
  entries.run_ends(replay.upgrade.target, replay.entries)
}

// Each gap lies between two steps, which is where `follows` allows only a detour.
proof fn gap_is_detour(replay: Replay, start: Int, end: Int) {
  require not replay.is_blocked
  require 0 <= start < end <= replay.instance.history.size,
    detours.is_gap(replay.dropped, start, end)
  claim detours.is_detour(replay.upgrade, replay.instance.history, start, end)

  count = replay.steps.find_where(step => step.position >= end) else replay.steps.size
  prove replay.position_after(count) == end
  previous_end = if count == 0 { 0 } else { replay.steps[count - 1].position + 1 }
  prove previous_end <= start by {
    prove count == 0 or not detours.is_dropped(replay.dropped, previous_end - 1)
  }
}

pub proof fn drops_only_detours(replay: Replay) {
  require not replay.is_blocked
  claim detours.are_detours(replay.upgrade, replay.instance.history, replay.dropped)
  claim detours.without(replay.instance.history, replay.dropped) == replay.kept(replay.steps.size)
  claim replay.upgrade.source.state_after(replay.kept(replay.steps.size)) == replay.instance.state

  keeps_its_steps(replay, replay.steps.size)
  keeps_its_old_state(replay, replay.steps.size)
  prove every end in 0..=replay.instance.history.size {
    every start in 0..end {
      if detours.is_gap(replay.dropped, start, end) {
        detours.is_detour(replay.upgrade, replay.instance.history, start, end)
      }
    }
  } by {
    gap_is_detour(replay, start, end)
  }
}

pub proof fn ends_in_real_states(replay: Replay) {
  claim replay.upgrade.chart.states.has(replay.instance.state)
  claim replay.is_blocked or replay.upgrade.target_outlook.states.has(replay.state)

  if not replay.is_blocked { keeps_its_new_state(replay, replay.steps.size) }
}
