// A digest of how a series of comparisons came out, which is too long to keep.

import splitmix

pub type Trail { digest: u64 = 0 }

pub Trail is Equal

pub fn Trail.new() -> Trail { Trail {} }

pub fn Trail.note(edit self, outcome: Int) {
  @digest = splitmix.mix(@digest +% splitmix.increment +% u64.wrap(outcome))
}

// Notes a test's outcome, and returns it.
pub fn Trail.noted(edit self, outcome: Bool) -> Bool {
  claim result == outcome

  @note(if outcome { -1 } else { -2 })
  outcome
}
