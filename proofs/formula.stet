// Why quiet steps can't change whether a formula holds.
part of formula

internal proof fn quiet_steps_change_nothing<State>(
  formula: Formula<State>,
  history: History,
  quiet: [List<Bool>],
  later: [Int],
  cut: [Int],
) {
  require formula.fits(history.end) and formula.ignores(quiet)
  require history.is_cut(cut) and history.is_cut(later) and is_ahead(quiet, later, cut)
  claim formula.holds(later) == formula.holds(cut)

  if formula is :local(part) {
    stays_the_same(part.holds, cut[part.process], later[part.process])
  }

  if formula is :joint(joint) {
    prove every each in joint.watched { later[each.process] == cut[each.process] } by {
      prove not is_quiet(quiet, each.process, later[each.process])
    }
  }

  if formula is :at_least(_, formulas) {
    prove every inner in formulas { inner.holds(later) == inner.holds(cut) } by {
      quiet_steps_change_nothing(inner, history, quiet, later, cut)
    }
  }
}

proof fn stays_the_same(holds: [Bool], first: Int, last: Int) {
  require 0 <= first <= last < holds.size
  require every state in first + 1..=last { holds[state] == holds[state - 1] }
  claim holds[last] == holds[first]

  if first < last { stays_the_same(holds, first, last - 1) }
}

spec fn is_never_quiet(quiet: [List<Bool>], process: Int) -> Bool {
  0 <= process < quiet.size and every step in quiet[process] { not step }
}

// Whether `quiet` has the same shape as `before`, and no more quiet steps.
spec fn is_stricter(quiet: [List<Bool>], before: [List<Bool>]) -> Bool {
  quiet.size == before.size and every process, steps in quiet {
    steps.size == before[process].size and every state, step in steps {
      if step { before[process][state] }
    }
  }
}

proof fn still_ignores<State>(formula: Formula<State>, before: [List<Bool>], quiet: [List<Bool>]) {
  require formula.ignores(before) and is_stricter(quiet, before)
  claim formula.ignores(quiet)

  if formula is :at_least(_, formulas) {
    prove every inner in formulas { inner.ignores(quiet) } by {
      still_ignores(inner, before, quiet)
    }
  }
}
