// Why a formula can be evaluated on any cut, and why quiet steps can't change whether it holds.
part of formula

internal proof fn quiet_steps_change_nothing<State>(
  formula: Formula<State>,
  history: History,
  quiet: [List<Bool>],
  later: [Int],
  cut: [Int],
) {
  require formula.fits(history.end) and formula.ignores(quiet)
  require history.is_cut(cut) and history.is_cut(later) and is_ahead(quiet, later, cut)
  claim formula.holds(later) == formula.holds(cut)

  match formula {
    :term(:local(_)) | :joint(_) => {}
    :term(:bound(bound)) => {
      prove every channel in bound.channels {
        bound.load(channel, later) == bound.load(channel, cut)
      }
    }
    :joint_in_flight(joint) => {
      prove every each in joint.watched { later[each.process] == cut[each.process] }
      prove every flight in joint.flights {
        has_happened(flight.sent, later) == has_happened(flight.sent, cut)
          and has_happened(flight.received, later) == has_happened(flight.received, cut)
      }

      prove under_way(joint.flights, later) == under_way(joint.flights, cut)
    }
    :at_least(_, formulas) => {
      prove every inner in formulas { inner.holds(later) == inner.holds(cut) } by {
        quiet_steps_change_nothing(inner, history, quiet, later, cut)
      }
    }
  }
}

internal proof fn can_read_cuts<State>(formula: Formula<State>, history: History) {
  require formula.fits(history.end)
  claim every cut: List<Int> {
    if history.is_cut(cut) { formula.can_read(cut) }
  }

  if formula is :at_least(_, formulas) {
    prove every inner in formulas {
      every cut: List<Int> {
        if history.is_cut(cut) { inner.can_read(cut) }
      }
    } by {
      can_read_cuts(inner, history)
    }
  }
}

spec fn is_never_quiet(quiet: [List<Bool>], process: Int) -> Bool {
  0 <= process < quiet.size and every step in quiet[process] { not step }
}

spec fn are_watches_marked(quiet: [List<Bool>]) -> Bool {
  every process, steps in quiet {
    steps.size > 0 and (steps[0] or is_never_quiet(quiet, process))
  }
}

// Whether `quiet` has the same shape as `before`, and no more quiet steps.
spec fn is_stricter(quiet: [List<Bool>], before: [List<Bool>]) -> Bool {
  quiet.size == before.size and every process, steps in quiet {
    steps.size == before[process].size and every state, step in steps {
      if step { before[process][state] }
    }
  }
}

proof fn still_ignores<State>(formula: Formula<State>, before: [List<Bool>], quiet: [List<Bool>]) {
  require formula.ignores(before) and is_stricter(quiet, before)
  claim formula.ignores(quiet)

  if formula is :at_least(_, formulas) {
    prove every inner in formulas { inner.ignores(quiet) } by {
      still_ignores(inner, before, quiet)
    }
  }
}
