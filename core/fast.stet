// The fast method, for a formula that's made of local parts. It takes the formula's alternatives
// one at a time.
import ./alternatives { alternatives, any_holds }
import ./budget { Budget, Exhausted }
import ./conjunction { earliest }
import ./findings { Findings }
import ./formula { Formula }
import ./history { History }

// Returns whether the question is settled.
pub fn try_to_settle<State>(
  history: History,
  formula: Formula<State>,
  edit found: Findings,
  edit budget: Budget,
) -> Bool fails Exhausted {
  proved require formula.fits(history.end) and found.are_true(history, formula)
  claim found.are_true(history, formula)
  claim if succeeds and result { found.are_complete(history, formula) }

  ways = alternatives(formula, edit budget) else return false
  for done, parts in ways {
    invariant found.are_true(history, formula)
    invariant if found.witness is none {
      every cut: List<Int> {
        if history.is_snapshot(cut) { not any_holds(ways[..done], cut) }
      }
    }

    cut = earliest(history, parts, edit budget) else continue
    prove any_holds(ways, cut)
    found.witness = cut
    return false
  }

  found.witness is none
}
