// The fast method, for a formula that's made of local parts and simple bounds. It tries the
// formula's relaxations, which can only rule it out, and then its alternatives, one at a time. Each
// of either comes down to a list of terms.
import ./alternatives { alternatives, any_holds }
import ./budget { Budget, Exhausted }
import ./conjunction { all_hold, earliest }
import ./conjuncts { are_met }
import ./findings { Findings, avoids, is_impossible, is_unavoidable }
import ./formula { Formula, Part, Term, can_read_cuts, is_ahead, quiet_steps_change_nothing }
import ./history { History }
import ./orderings {
  after, cycle_has_no_ordering, is_ordering, is_walk, ordering_through, step_count, step_taken,
}
import ./overlap { escape, meets }
import ./relaxations { is_ruled_out }
import ./terms { Terms, try_terms }

// Returns whether the question is settled.
internal fn try_to_settle<State>(
  history: History,
  formula: Formula<State>,
  edit found: Findings,
  edit budget: Budget,
) -> Bool fails Exhausted {
  proved require formula.fits(history.end) and found.are_true(history, formula)
  proved require any steps: List<Int> { is_ordering(history, steps) }
  claim found.are_true(history, formula)
  claim budget.left <= old budget.left
  claim if succeeds and result { found.are_complete(history, formula) }
  claim (succeeds and result) or found.avoiding == old found.avoiding
  claim if earliest returned some(_) or Formula.is_met returned true { found.witness is not none }
  claim if is_avoiding returned true { found.avoiding is not none }

  if is_ruled_out(history, formula, edit budget) { return true }
  ways = alternatives(formula, edit budget) else return false
  quiet = formula.quiet_steps(history)
  for done, way in ways {
    invariant if found.witness is none {
      every cut: List<Int> {
        if history.is_snapshot(cut) { not any_holds(ways[..done], cut) }
      }
    }

    // Only the search can tell whether a bound can be avoided, so all that it can give here is a
    // witness.
    terms = Terms.of(way)
    if not terms.are_all_local() and found.witness is not none { continue }
    match try_terms<State>(history, terms, formula, edit budget) {
      :impossible => continue
      :unknown => return false
      :witness(cut) => if found.witness is none { found.witness = cut }
    }

    if not terms.are_all_local() { continue }
    exits = escape(history, terms.parts, edit budget) else {
      proof one_alternative_is_enough(history, formula, ways, done, terms.parts)
      return true
    }

    // This avoids one alternative, but may pass through another.
    budget.spend(step_count(history) + history.links.size)
    steps = ordering_through(history, exits) catch cycle {
      proof cycle_has_no_ordering(history, cycle.links)
      never
    }

    if is_avoiding(history, formula, quiet, steps, edit budget) {
      found.avoiding = steps
      return true
    }
  }

  found.witness is none
}

fn is_avoiding<State>(
  history: History,
  formula: Formula<State>,
  quiet: [List<Bool>],
  steps: [Int],
  edit budget: Budget,
) -> Bool fails Exhausted {
  proved require formula.fits(history.end) and formula.ignores(quiet) and is_walk(history, steps)
  claim budget.left <= old budget.left
  claim if succeeds { result == avoids(history, steps, formula) }

  proof can_read_cuts(formula, history)
  var cut = history.start()
  prove cut == after(history, steps[..0])
  if formula.is_met(cut, edit budget) { return false }
  for done, process in steps {
    invariant cut == after(history, steps[..done])

    spec before = cut
    proof step_taken(history, steps, done + 1)
    cut[process] += 1
    if quiet[process][cut[process]] {
      proof quiet_steps_change_nothing(formula, history, quiet, cut, before)
    } else if formula.is_met(cut, edit budget) {
      return false
    }
  }

  true
}

proof fn one_alternative_is_enough<State>(
  history: History,
  formula: Formula<State>,
  ways: [List<read Term>],
  at: Int,
  parts: [read Part],
) {
  require 0 <= at < ways.size
    and every cut: List<Int> { any_holds(ways, cut) == formula.holds(cut) }
  require every cut: List<Int> { are_met(ways[at], cut) == all_hold(parts, cut) }
  require every steps: List<Int> {
    if is_ordering(history, steps) { meets(history, parts, steps) }
  }

  claim is_unavoidable(history, formula)
}
