// Why a formula can stand for the condition that it was made from.
part of snapshots

spec fn Logs.means(
  self,
  formula: Formula<State>,
  condition: Condition<State>,
  wanted: Bool,
) -> Bool {
  formula.fits(@history.end) and every cut: List<Int> {
    if @history.is_cut(cut) { formula.holds(cut) == (@holds(condition, cut) == wanted) }
  }
}

proof fn counts_agree<State: Owned>(
  logs: Logs<State>,
  formulas: [Formula<State>],
  conditions: [Condition<State>],
  wanted: Bool,
  cut: [Int],
) {
  spec met = conditions.count(each => logs.holds(each, cut))

  require formulas.size == conditions.size
  require every i in 0..formulas.size {
    formulas[i].holds(cut) == (logs.holds(conditions[i], cut) == wanted)
  }

  claim formulas.count(each => each.holds(cut)) == if wanted { met } else { conditions.size - met }

  if formulas.size > 0 {
    counts_agree(logs, formulas[..formulas.size - 1], conditions[..formulas.size - 1], wanted, cut)
  }
}

proof fn same_orderings_avoid<State: Owned>(
  logs: Logs<State>,
  formula: Formula<State>,
  condition: Condition<State>,
) {
  require logs.means(formula, condition, true)
  claim every steps: List<Int> {
    if is_ordering(logs.history, steps) {
      logs.passes_through(steps, condition) == not avoids(logs.history, steps, formula)
    }
  }

  claim if is_impossible(logs.history, formula) { avoids(logs.history, logs.ordering, formula) }
}
