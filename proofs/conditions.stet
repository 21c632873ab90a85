// Why a formula can stand for the condition that it was made from.
part of snapshots

spec fn Logs.means(
  self,
  formula: Formula<State>,
  condition: Condition<State>,
  wanted: Bool,
) -> Bool {
  opaque

  formula.fits(@history.end) and every cut: List<Int> {
    if @history.is_snapshot(cut) { formula.holds(cut) == (@holds(condition, cut) == wanted) }
  }
}

proof fn same_orderings_avoid<State: Owned>(
  logs: Logs<State>,
  formula: Formula<State>,
  condition: Condition<State>,
) {
  require logs.means(formula, condition, true)
  claim every steps: List<Int> {
    if is_ordering(logs.history, steps) {
      logs.passes_through(steps, condition) == not avoids(logs.history, steps, formula)
    }
  }

  claim if is_impossible(logs.history, formula) {
    every steps: List<Int> {
      if is_ordering(logs.history, steps) { avoids(logs.history, steps, formula) }
    }
  }

  prove every steps: List<Int> {
    every taken in 0..=steps.size {
      after(logs.history, steps[..taken]) == states_after(logs.processes.size, steps[..taken])
    }
  }
}

proof fn ends_cannot_be_avoided<State: Owned>(
  logs: Logs<State>,
  formula: Formula<State>,
  condition: Condition<State>,
) {
  spec start = zeros(logs.processes.size)

  require logs.means(formula, condition, true)

  claim formula.holds(start) == logs.holds(condition, start)
  claim formula.holds(logs.history.end) == logs.holds(condition, logs.history.end)
  claim if formula.holds(start) or formula.holds(logs.history.end) {
    every steps: List<Int> {
      if is_ordering(logs.history, steps) { not avoids(logs.history, steps, formula) }
    }
  }
}
