// What has been found out about a condition, and what it means to have found it. In each of these,
// `holds` says whether the condition holds in a cut.
import ./history { History }
import ./orderings { after, is_ordering }

// A method adds to this as it goes, so that what it found outlasts the budget.
pub data Findings {
  // A snapshot in which the condition holds.
  witness: List<Int>? = none,
  // An ordering that never passes through the condition.
  avoiding: List<Int>? = none,
}

pub spec fn avoids(history: History, steps: [Int], holds: pure fn([Int]) -> Bool) -> Bool {
  every taken in 0..=steps.size { not holds(after(history, steps[..taken])) }
}

pub spec fn are_true(found: Findings, history: History, holds: pure fn([Int]) -> Bool) -> Bool {
  (if found.witness is some(cut) { history.is_snapshot(cut) and holds(cut) })
    and if found.avoiding is some(steps) {
      is_ordering(history, steps) and avoids(history, steps, holds)
    }
}

pub spec fn is_impossible(history: History, holds: pure fn([Int]) -> Bool) -> Bool {
  every cut: List<Int> {
    if history.is_snapshot(cut) { not holds(cut) }
  }
}

pub spec fn is_unavoidable(history: History, holds: pure fn([Int]) -> Bool) -> Bool {
  every steps: List<Int> {
    if is_ordering(history, steps) { not avoids(history, steps, holds) }
  }
}
