// How many more times a route has performed each action than the new definition has required.

import ./trail { Trail }

// Actions go by their numbers in the new definition's outlook.
pub data Count { action: Size, times: Int }

// They're in the order of their actions. One that isn't listed has a count of zero.
pub type Surplus { pub readonly counts: List<Count> = [] }

pub Surplus is Equal

pub fn Surplus.new() -> Surplus { Surplus {} }

fn Surplus.position_for(self, action: Size) -> Size {
  @counts.partition_point(each => each.action < action)
}

pub fn Surplus.of(self, action: Size) -> Int {
  count = @counts.get(@position_for(action)) else return 0
  if count.action == action { count.times } else { 0 }
}

pub fn Surplus.add(edit self, action: Size, times: Int) {
  at = @position_for(action)
  if edit @counts.get(at) is some(count) and count.action == action {
    count.times = count.times.checked_add(times) else count_overflowed()
  } else {
    @counts.insert(at, Count { action, times })
  }
}

pub fn Surplus.add_all(edit self, other: Surplus, factor: Int) {
  for each in other.counts {
    @add(each.action, each.times.checked_mul(factor) else count_overflowed())
  }

  @retain(_ => true)
}

// Also leaves out the zeros, so that equal counts make equal surpluses.
pub fn Surplus.retain(edit self, is_kept: fn(Count) -> Bool) {
  @counts.retain(each => each.times != 0 and is_kept(each))
}

pub fn Surplus.is_at_most(self, other: Surplus, is_heeded: fn(Size) -> Bool) -> Bool {
  @counts.all(each => each.times <= other.of(each.action) or not is_heeded(each.action))
    and other.counts.all(each => each.times >= @of(each.action) or not is_heeded(each.action))
}

pub fn Surplus.early_actions(self) -> List<Size> {
  @counts.filter(each => each.times > 0).map(each => each.action)
}

fn Surplus.total_early(self) -> Int {
  claim result >= 0

  var total = 0
  for each in @counts {
    total = total.checked_add(max(each.times, 0)) else count_overflowed()
  }

  total
}

// The least that any of some surpluses had early, of each action and in total.
pub type Least { by_action: List<Count>, total: Int }
  claim @total >= 0 and every each in @by_action { each.times >= 0 }

pub Least is Equal

pub fn Least.new(first: Surplus) -> Least {
  Least { by_action: first.counts.filter(each => each.times > 0), total: first.total_early() }
}

// Returns whether anything was lowered. Nothing goes below zero, which is why the search ends.
// Each comparison has to be noted on the trail, which is how a search tells that two laps went
// alike.
pub fn Least.improve(edit self, surplus: Surplus, edit trail: Trail) -> Bool {
  claim @room() <= (old self).room() - if result { 1 } else { 0 }

  // Which counts are above zero decides what's early.
  for each in surplus.counts {
    if each.times > 0 { trail.note(each.action) }
  }

  total = surplus.total_early()
  var is_better = trail.noted(total < @total)
  @total = min(@total, total)
  for edit least in @by_action {
    times = max(surplus.of(least.action), 0)
    if trail.noted(times < least.times) {
      least.times = times
      is_better = true
    }
  }

  is_better
}

// Returns, for each count that has fallen since `earlier`, how many more such falls would leave it
// above zero.
pub fn Least.laps_left(self, earlier: Least) -> List<Int> {
  var laps = List<Int>()
  if @total < earlier.total { laps.push((@total - 1) / (earlier.total - @total)) }
  for at, least in @by_action {
    if earlier.by_action.get(at) is some(before) and least.times < before.times {
      laps.push((least.times - 1) / (before.times - least.times))
    }
  }

  laps
}

// Lowers each count by as much as it has fallen since `earlier`, so many times over.
pub fn Least.fall_further(edit self, earlier: Least, laps: Int) {
  claim @room() <= (old self).room()

  @total = lowered(@total, earlier.total, laps)
  for at, edit least in @by_action {
    if earlier.by_action.get(at) is some(before) {
      least.times = lowered(least.times, before.times, laps)
    }
  }
}

fn lowered(now: Int, before: Int, laps: Int) -> Int {
  proved require now >= 0, before >= 0
  claim 0 <= result <= now

  fall = (before - now).checked_mul(laps) else count_overflowed()
  now - fall.clamp(0, now)
}

// How much lower its counts could go.
pub spec fn Least.room(self) -> Int {
  claim result >= 0

  @total + @by_action.sum(each => each.times)
}

// A route would have to perform 2^63 actions, which nothing in the types rules out.
pub fn count_overflowed() -> never { panic("a route has too many actions to count") }
