// Says what it means to drop detours from a history. Only claims use this.

import ./instance { PastEvent }
import ./upgrade { Upgrade }

// What's left of a history without these events.
pub spec fn without(history: [Text], dropped: [PastEvent]) -> [Text] {
  event = history.last() else return []
  earlier = without(history[..history.size - 1], dropped)
  if is_dropped(dropped, history.size - 1) { earlier } else { earlier + [event] }
}

pub spec fn is_dropped(dropped: [PastEvent], position: Int) -> Bool {
  any event in dropped { event.position == position }
}

// Whether a migration may leave these events out. They have to be the history's own, in order, and
// make up detours from a safe point and back. A legal history may lose none.
pub spec fn may_drop(upgrade: Upgrade, history: [Text], dropped: [PastEvent]) -> Bool {
  are_events_of(history, dropped)
    and are_detours(upgrade, history, dropped)
    and (dropped.is_empty() or not upgrade.allows(history))
}

pub spec fn are_events_of(history: [Text], events: [PastEvent]) -> Bool {
  every at, event in events {
    history.get(event.position) == event.name
      and (at == 0 or events[at - 1].position < event.position)
  }
}

pub spec fn are_detours(upgrade: Upgrade, history: [Text], dropped: [PastEvent]) -> Bool {
  every end in 0..=history.size {
    every start in 0..end {
      if is_gap(dropped, start, end) { is_detour(upgrade, history, start, end) }
    }
  }
}

// Whether all of these positions are dropped, and neither of their neighbors is.
pub spec fn is_gap(dropped: [PastEvent], start: Int, end: Int) -> Bool {
  not is_dropped(dropped, start - 1)
    and not is_dropped(dropped, end)
    and every position in start..end { is_dropped(dropped, position) }
}

pub spec fn is_detour(upgrade: Upgrade, history: [Text], start: Int, end: Int) -> Bool {
  0 <= start < end <= history.size
    and upgrade.source.state_after(history[..start]) is some(state)
    and upgrade.is_safe_point(state)
    and upgrade.source.state_after(history[..end]) == state
}
