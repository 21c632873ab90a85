// The fast method's one job, which is to try some simple terms that all have to hold at once.
import ./bounds { Bound }
import ./budget { Budget, Exhausted }
import ./conjunction { all_hold, earliest, has_solution, is_solution }
import ./conjuncts { are_met }
import ./formula { Formula, Part, Term, can_read_cuts }
import ./history { History }
import ./sweep { propose }
import ./ties { ties_for }

// Simple terms, by how each is dealt with.
internal data Terms {
  parts: List<read Part> = [],
  // These are made into ties.
  unsigned: List<read Bound> = [],
  // These are swept, one at a time.
  signed: List<read Bound> = [],
}

internal fn Terms.of(list: [read Term]) -> Terms {
  claim every cut: List<Int> { result.hold(cut) == are_met(list, cut) }
  claim every end: List<Int> {
    if every term in list { term.fits(end) and term.is_simple() } { result.fit(end) }
  }

  var parts = List<read Part>(), unsigned = List<read Bound>(), signed = List<read Bound>()
  for term in list {
    match term {
      :local(part) => parts.push(part)
      :bound(bound) => if bound.is_signed { signed.push(bound) } else { unsigned.push(bound) }
    }
  }

  Terms { parts, unsigned, signed }
}

internal fn Terms.are_all_local(self) -> Bool { @unsigned.is_empty() and @signed.is_empty() }

internal type Outcome =
  // No snapshot meets all of the terms.
  | impossible
  // The whole formula holds in this snapshot.
  | witness(List<Int>)
  | unknown

// `whole` is a formula that the terms are enough to make true. Without one there's no witness to
// look for, and the only question is whether the terms are impossible.
internal fn try_terms<State>(
  history: History,
  terms: Terms,
  whole: read Formula<State>?,
  edit budget: Budget,
) -> Outcome fails Exhausted {
  proved require terms.fit(history.end)
  proved require if whole is some(formula) {
    formula.fits(history.end) and every cut: List<Int> {
      if terms.hold(cut) { formula.holds(cut) }
    }
  }

  claim budget.left <= old budget.left
  claim if succeeds and result is :impossible {
    every cut: List<Int> {
      if history.is_snapshot(cut) { not terms.hold(cut) }
    }
  }

  claim if succeeds and result is :witness(cut) {
    history.is_snapshot(cut) and whole is some(formula) and formula.holds(cut)
  }

  claim if earliest returned some(_) or Formula.is_met returned true {
    succeeds and result is :witness(_)
  }

  ties = ties_for(history, terms.unsigned, edit budget) else return :impossible
  if terms.signed.is_empty() {
    if whole is not none {
      return :witness(earliest(history, terms.parts, ties, edit budget) else return :impossible)
    }

    return if has_solution(history, terms.parts, ties, edit budget) {
      :unknown
    } else {
      :impossible
    }
  }

  // Any of these may have to be swept. Of several on the same messages, the one that asks for most
  // is the likeliest to be impossible, or to propose a snapshot that suits the others.
  for bound in terms.signed.sorted_by(each => -each.lead()) {
    proposed = propose(history, terms.parts, ties, bound, edit budget) else return :impossible
    formula = whole else continue
    proof can_read_cuts(formula, history)
    if formula.is_met(proposed, edit budget) { return :witness(proposed) }
  }

  // Only the search can make several signed bounds hold together.
  :unknown
}

// The claims are written in terms of these definitions, which are never compiled.

internal spec fn Terms.hold(self, cut: [Int]) -> Bool {
  all_hold(@parts, cut)
    and (every bound in @unsigned { bound.holds(cut) })
    and every bound in @signed { bound.holds(cut) }
}

internal spec fn Terms.fit(self, end: [Int]) -> Bool {
  (every part in @parts { part.fits(end) })
    and (every bound in @unsigned {
      bound.can_read(end) and bound.is_simple() and not bound.is_signed
    })
    and every bound in @signed {
      bound.can_read(end) and bound.is_simple() and bound.is_signed
    }
}
