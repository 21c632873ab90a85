// Takes an "all of" apart, along with any that are inside it. Any other formula is its own only
// conjunct.
import ./formula { Formula, Term }

internal data Conjuncts<State> {
  // The local parts and the simple bounds.
  terms: List<read Term> = [],
  // These have alternatives of their own, or need a search.
  others: List<read Formula<State>> = [],
}

internal fn Conjuncts.of(formula: Formula<State>) -> Conjuncts<State> {
  claim every cut: List<Int> { result.hold(cut) == formula.holds(cut) }
  claim every end: List<Int> {
    if formula.fits(end) { result.fit(end) }
  }

  var conjuncts = Conjuncts<State> {}
  conjuncts.add(formula)
  conjuncts
}

fn Conjuncts.add(edit self, formula: Formula<State>) {
  from formula
  claim every cut: List<Int> { @hold(cut) == ((old self).hold(cut) and formula.holds(cut)) }
  claim every end: List<Int> {
    if formula.fits(end) and (old self).fit(end) { @fit(end) }
  }

  match formula {
    :at_least(needed, formulas) if needed == formulas.size => for done, inner in formulas {
      invariant every cut: List<Int> {
        @hold(cut)
          == ((old self).hold(cut) and formulas[..done].count(each => each.holds(cut)) == done)
      }

      @add(inner)
    }
    :term(term) if term.is_simple() => @terms.push(term)
    else => @others.push(formula)
  }
}

// The claims are written in terms of these definitions, which are never compiled.

internal spec fn Conjuncts.hold(self, cut: [Int]) -> Bool {
  are_met(@terms, cut) and all_are_true(@others, cut)
}

internal spec fn Conjuncts.fit(self, end: [Int]) -> Bool {
  (every term in @terms { term.fits(end) and term.is_simple() })
    and every other in @others { other.fits(end) }
}

internal spec fn are_met(terms: [read Term], cut: [Int]) -> Bool {
  every term in terms { term.holds(cut) }
}

internal spec fn all_are_true<State>(formulas: [read Formula<State>], cut: [Int]) -> Bool {
  every formula in formulas { formula.holds(cut) }
}
