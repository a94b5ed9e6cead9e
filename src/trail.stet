// A digest of how a series of comparisons came out, which is too long to keep.
//
// A search may only skip the laps of a loop if they would all go alike. Each count changes steadily
// from lap to lap, so a comparison that comes out the same in the first lap and the last does in
// all of them. The search therefore notes each outcome on a trail, and `Search.leap` compares the
// trails of those two laps.
//
// So any new comparison of a route's counts that decides whether it's kept has to be noted too.
// Otherwise a leap could pass a state that's in reach for just the middle laps, and no proof would
// notice. Today's are in `Search.advance`, `Search.admit` and `Least.improve`.

import splitmix

pub type Trail { digest: u64 = 0 }

pub Trail is Equal

pub fn Trail.new() -> Trail { Trail {} }

pub fn Trail.note(edit self, outcome: Int) {
  @digest = splitmix.mix(@digest +% splitmix.increment +% u64.wrap(outcome))
}

// Notes a test's outcome, and returns it.
pub fn Trail.noted(edit self, outcome: Bool) -> Bool {
  claim result == outcome

  @note(if outcome { -1 } else { -2 })
  outcome
}
