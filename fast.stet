// The fast method, for a formula that's made of local parts and simple bounds. It takes
// the formula's alternatives one at a time.
import ./alternatives { add_conjuncts, alternatives, any_holds, are_met }
import ./budget { Budget, Exhausted }
import ./conjunction { all_hold, earliest }
import ./findings { Findings, avoids, is_impossible, is_unavoidable }
import ./formula { Formula, Part, Term, can_read_cuts, is_ahead, quiet_steps_change_nothing }
import ./history { History }
import ./orderings {
  after, cycle_has_no_ordering, is_ordering, is_walk, ordering_through, step_count, step_taken,
}
import ./overlap { escape, meets }
import ./terms { Terms, try_terms }

// Returns whether the question is settled.
internal fn try_to_settle<State>(
  history: History,
  formula: Formula<State>,
  edit found: Findings,
  edit budget: Budget,
) -> Bool fails Exhausted {
  proved require formula.fits(history.end) and found.are_true(history, formula)
  proved require any steps: List<Int> { is_ordering(history, steps) }
  claim found.are_true(history, formula)
  claim budget.left <= old budget.left
  claim if succeeds and result { found.are_complete(history, formula) }
  claim (succeeds and result) or found.avoiding == old found.avoiding
  claim if earliest returned some(_) or Formula.is_met returned true { found.witness is not none }
  claim if is_avoiding returned true { found.avoiding is not none }

  if is_ruled_out(history, formula, edit budget) { return true }
  ways = alternatives(formula, edit budget) else return false
  quiet = formula.quiet_steps(history)
  for done, way in ways {
    invariant if found.witness is none {
      every cut: List<Int> {
        if history.is_snapshot(cut) { not any_holds(ways[..done], cut) }
      }
    }

    // Only the search can tell whether a bound can be avoided, so all that it can give here is a
    // witness.
    terms = Terms.of(way)
    if not terms.are_all_local() and found.witness is not none { continue }
    match try_terms<State>(history, terms, formula, edit budget) {
      :impossible => continue
      :unknown => return false
      :witness(cut) => if found.witness is none { found.witness = cut }
    }

    if not terms.are_all_local() { continue }
    exits = escape(history, terms.parts, edit budget) else {
      proof one_alternative_is_enough(history, formula, ways, done, terms.parts)
      return true
    }

    // This avoids one alternative, but may pass through another.
    budget.spend(step_count(history) + history.links.size)
    steps = ordering_through(history, exits) catch cycle {
      proof cycle_has_no_ordering(history, cycle.links)
      never
    }

    if is_avoiding(history, formula, quiet, steps, edit budget) {
      found.avoiding = steps
      return true
    }
  }

  found.witness is none
}

// Whether the formula is an "all of" that one of its bounds makes impossible, along with
// its other simple terms. That leaves out any part that needs a search or has many alternatives, so
// such a part can't hide the answer.
fn is_ruled_out<State>(history: History, formula: Formula<State>, edit budget: Budget) -> Bool
    fails Exhausted {
  proved require formula.fits(history.end)
  claim budget.left <= old budget.left
  claim if succeeds and result { is_impossible(history, formula) }

  var conjuncts = List<read Formula<State>>()
  add_conjuncts(formula, edit conjuncts)
  var terms = List<read Term>(), others = List<read Formula<State>>()
  for conjunct in conjuncts {
    invariant every cut: List<Int> {
      if formula.holds(cut) {
        are_met(terms, cut) and every other in others { other.holds(cut) }
      }
    }

    if conjunct is :term(term) and term.is_simple() {
      terms.push(term)
    } else {
      others.push(conjunct)
    }
  }

  // With no other part, the terms are the one alternative, and needn't be tried twice.
  if others.is_empty() { return false }
  if terms.any(term => term is :bound(_)) and not may_hold<State>(history, terms, edit budget) {
    return true
  }

  // The same goes for a bound that's split by channel, if it's the only other part.
  if others.size == 1 { return false }
  for other in others {
    if other is :at_least(1, splits) and not may_any_hold(history, terms, splits, edit budget) {
      return true
    }
  }

  false
}

// Returns false only if the formulas are simple bounds, none of which can hold with the terms.
fn may_any_hold<State>(
  history: History,
  terms: [read Term],
  formulas: [Formula<State>],
  edit budget: Budget,
) -> Bool fails Exhausted {
  proved require every term in terms { term.fits(history.end) and term.is_simple() }
  proved require every each in formulas { each.fits(history.end) }
  claim budget.left <= old budget.left
  claim if succeeds and not result {
    every cut: List<Int> {
      if history.is_snapshot(cut) and are_met(terms, cut) {
        every each in formulas { not each.holds(cut) }
      }
    }
  }

  for formula in formulas {
    :term(term) = formula else return true
    if term is not :bound(_) or not term.is_simple() { return true }
    if may_hold<State>(history, terms + [term], edit budget) { return true }
  }

  false
}

// Returns false only if no snapshot meets all of the terms.
fn may_hold<State>(history: History, terms: [read Term], edit budget: Budget) -> Bool
    fails Exhausted {
  proved require every term in terms { term.fits(history.end) and term.is_simple() }
  claim budget.left <= old budget.left
  claim if succeeds and not result {
    every cut: List<Int> {
      if history.is_snapshot(cut) { not are_met(terms, cut) }
    }
  }

  budget.spend(terms.size + history.end.size)
  try_terms<State>(history, Terms.of(terms), whole: none, edit budget) is not :impossible
}

fn is_avoiding<State>(
  history: History,
  formula: Formula<State>,
  quiet: [List<Bool>],
  steps: [Int],
  edit budget: Budget,
) -> Bool fails Exhausted {
  proved require formula.fits(history.end) and formula.ignores(quiet) and is_walk(history, steps)
  claim budget.left <= old budget.left
  claim if succeeds { result == avoids(history, steps, formula) }

  proof can_read_cuts(formula, history)
  var cut = history.start()
  prove cut == after(history, steps[..0])
  if formula.is_met(cut, edit budget) { return false }
  for done, process in steps {
    invariant cut == after(history, steps[..done])

    spec before = cut
    proof step_taken(history, steps, done + 1)
    cut[process] += 1
    if quiet[process][cut[process]] {
      proof quiet_steps_change_nothing(formula, history, quiet, cut, before)
    } else if formula.is_met(cut, edit budget) {
      return false
    }
  }

  true
}

proof fn one_alternative_is_enough<State>(
  history: History,
  formula: Formula<State>,
  ways: [List<read Term>],
  at: Int,
  parts: [read Part],
) {
  require 0 <= at < ways.size
    and every cut: List<Int> { any_holds(ways, cut) == formula.holds(cut) }
  require every cut: List<Int> { are_met(ways[at], cut) == all_hold(parts, cut) }
  require every steps: List<Int> {
    if is_ordering(history, steps) { meets(history, parts, steps) }
  }

  claim is_unavoidable(history, formula)
}
