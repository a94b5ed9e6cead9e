// Lemmas that tie a replay's steps to the histories that claims speak of.

part of replay

// The position of the step that comes after `count` others, or else the end of the history.
spec fn Replay.position_after(self, count: Int) -> Int {
  @steps.get(count)?.position else @instance.history.size
}

// How many of the steps leave this state of the old definition.
spec fn departures(old_states: [Str], steps: [Step], state: Str) -> Int {
  steps.count(step => old_states.get(step.position) == state)
}

proof fn skips_a_gap(history: [Text], dropped: [PastEvent], start: Int, end: Int) {
  require 0 <= start <= end <= history.size
  require every position in start..end { detours.is_dropped(dropped, position) }
  claim detours.without(history[..end], dropped) == detours.without(history[..start], dropped)

  if start < end { skips_a_gap(history, dropped, start, end - 1) }
}

proof fn keeps_its_steps(replay: Replay, count: Int) {
  require not replay.is_blocked, 0 <= count <= replay.steps.size
  claim detours.without(replay.instance.history[..replay.position_after(count)], replay.dropped)
    == replay.kept(count)

  start = if count == 0 { 0 } else { replay.steps[count - 1].position + 1 }
  end = replay.position_after(count)

  skips_a_gap(replay.instance.history, replay.dropped, start, end)
  if count > 0 { keeps_its_steps(replay, count - 1) }
}

proof fn keeps_its_old_state(replay: Replay, count: Int) {
  require not replay.is_blocked, 0 <= count <= replay.steps.size
  claim replay.upgrade.source.state_after(replay.kept(count))
    == replay.old_states[replay.position_after(count)]

  if count > 0 { keeps_its_old_state(replay, count - 1) }
}

pub proof fn keeps_its_new_state(replay: Replay, count: Int) {
  require not replay.is_blocked, 0 <= count <= replay.steps.size
  claim replay.upgrade.target.state_after(replay.upgrade.translated(replay.kept(count)))
    == (replay.steps.get(count)?.from else replay.state)

  if count > 0 { keeps_its_new_state(replay, count - 1) }
}

// Each gap lies between two steps, which is where `follows` allows only a detour.
proof fn gap_is_detour(replay: Replay, start: Int, end: Int) {
  require not replay.is_blocked
  require 0 <= start < end <= replay.instance.history.size,
    detours.is_gap(replay.dropped, start, end)
  claim detours.is_detour(replay.upgrade, replay.instance.history, start, end)

  count = replay.steps.find_where(step => step.position >= end) else replay.steps.size
  prove replay.position_after(count) == end
  previous_end = if count == 0 { 0 } else { replay.steps[count - 1].position + 1 }
  prove previous_end <= start by {
    prove count == 0 or not detours.is_dropped(replay.dropped, previous_end - 1)
  }
}

pub proof fn drops_only_detours(replay: Replay) {
  require not replay.is_blocked
  claim detours.are_detours(replay.upgrade, replay.instance.history, replay.dropped)
  claim detours.without(replay.instance.history, replay.dropped) == replay.kept(replay.steps.size)
  claim replay.upgrade.source.state_after(replay.kept(replay.steps.size)) == replay.instance.state

  keeps_its_steps(replay, replay.steps.size)
  keeps_its_old_state(replay, replay.steps.size)
  prove every end in 0..=replay.instance.history.size {
    every start in 0..end {
      if detours.is_gap(replay.dropped, start, end) {
        detours.is_detour(replay.upgrade, replay.instance.history, start, end)
      }
    }
  } by {
    gap_is_detour(replay, start, end)
  }
}

pub proof fn ends_in_real_states(replay: Replay) {
  claim replay.upgrade.source.arrivals().has(replay.instance.state)
  claim replay.is_blocked or replay.upgrade.target.arrivals().has(replay.state)

  if not replay.is_blocked { keeps_its_new_state(replay, replay.steps.size) }
}
