// What has been found out about a condition, and what it means to have found it.
import ./formula { Formula }
import ./history { History }
import ./orderings { after, is_ordering }

// A method adds to this as it goes, so that what it found outlasts the budget.
internal data Findings {
  // A snapshot in which the condition holds.
  witness: List<Int>? = none,
  // An ordering that never passes through the condition.
  avoiding: List<Int>? = none,
}

internal spec fn avoids<State>(history: History, steps: [Int], formula: Formula<State>) -> Bool {
  every taken in 0..=steps.size { not formula.holds(after(history, steps[..taken])) }
}

internal spec fn Findings.are_true<State>(self, history: History, formula: Formula<State>) -> Bool {
  (if @witness is some(cut) { history.is_snapshot(cut) and formula.holds(cut) })
    and if @avoiding is some(steps) {
      is_ordering(history, steps) and avoids(history, steps, formula)
    }
}

// Whatever hasn't been found isn't there.
internal spec fn Findings.are_complete<State>(
  self,
  history: History,
  formula: Formula<State>,
) -> Bool {
  (if @witness is none { is_impossible(history, formula) })
    and if @witness is not none and @avoiding is none { is_unavoidable(history, formula) }
}

internal spec fn is_impossible<State>(history: History, formula: Formula<State>) -> Bool {
  every cut: List<Int> {
    if history.is_snapshot(cut) { not formula.holds(cut) }
  }
}

internal spec fn is_unavoidable<State>(history: History, formula: Formula<State>) -> Bool {
  every steps: List<Int> {
    if is_ordering(history, steps) { not avoids(history, steps, formula) }
  }
}
