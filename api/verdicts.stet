// What a check says of a condition on some logs.
part of snapshots

import ../findings { Findings, avoids, is_impossible }

// The number of one state of each process, in the order that the processes were given.
pub type Snapshot = List<Int>

// The process that takes each step, by its position. It leads from the first states to the last.
pub type Ordering = List<Int>

pub type Verdict =
  // The condition holds in no snapshot, so this ordering avoids it, like every other.
  | impossible(Ordering)
  // It holds in this snapshot, and this ordering avoids it.
  | possible(Snapshot, Ordering)
  // Every ordering passes through it. This is one of the snapshots in which it holds.
  | unavoidable(Snapshot)
  // The budget ended first. A snapshot rules out `impossible`, and an ordering `unavoidable`.
  | undecided(Snapshot?, Ordering?)

// A snapshot in which the condition holds, if one was found.
pub fn Verdict.witness(self) -> Snapshot? {
  claim (result is none) == (self is :impossible(_) | :undecided(none, _))
  claim if self is :possible(cut, _) | :unavoidable(cut) | :undecided(some(cut), _) {
    result == cut
  }

  match self {
    :impossible(_) => none
    :possible(cut, _) | :unavoidable(cut) => cut
    :undecided(cut, _) => cut
  }
}

// An ordering that never passes through the condition, if one was found.
pub fn Verdict.avoiding(self) -> Ordering? {
  claim (result is none) == (self is :unavoidable(_) | :undecided(_, none))
  claim if self is :impossible(steps) | :possible(_, steps) | :undecided(_, some(steps)) {
    result == steps
  }

  match self {
    :impossible(steps) | :possible(_, steps) => steps
    :unavoidable(_) => none
    :undecided(_, steps) => steps
  }
}

// Spending all of this can take several seconds, and about 700 MB at most beyond the size of the
// logs.
pub const default_budget = 100_000_000

// `is_settled` says that a method ran to its end, so that whatever it didn't find isn't there.
fn Logs.verdict(self, take found: Findings, is_settled: Bool) -> Verdict {
  match (take found.witness, take found.avoiding) {
    (some(witness), some(avoiding)) => :possible(witness, avoiding)
    (witness, avoiding) if not is_settled => :undecided(witness, avoiding)
    (some(witness), none) => :unavoidable(witness)
    (none, _) => :impossible(@ordering)
  }
}
