// Rewrites a formula as a list of alternatives, each a list of terms that must all hold. "Two of a,
// b and c" becomes "a and b, a and c, or b and c". The list can be huge, so each item is paid for.
import ./budget { Budget, Exhausted }
import ./conjuncts { Conjuncts, all_are_true, are_met }
import ./formula { Formula, Term }

// Returns none if the formula depends on a joint test, or on a bound that isn't simple.
internal fn alternatives<State>(
  formula: Formula<State>,
  edit budget: Budget,
) -> List<List<read Term>>? fails Exhausted {
  decreases (budget.left, 0)
  claim terminates
  claim budget.left <= old budget.left
  claim if succeeds and result is some(ways) {
    every cut: List<Int> { any_holds(ways, cut) == formula.holds(cut) }
  }

  claim if succeeds and result is some(ways) {
    every end: List<Int> {
      if formula.fits(end) { all_fit(ways, end) }
    }
  }

  budget.spend(1)
  match formula {
    :term(term) => if term.is_simple() { [[term]] } else { none }
    :joint(_) | :joint_in_flight(_) => none
    :at_least(needed, formulas) => {
      if needed <= 0 { return [[]] }
      if needed > formulas.size { return [] }

      // allow(deep-input): it goes no deeper than the condition is nested
      if needed == formulas.size { return join_conjuncts(formula, edit budget) }

      // For each count, the ways in which at least that many of the formulas so far can hold. A
      // count is left behind once the formulas that remain couldn't bring it up to `needed`.
      var ways = List.filled(needed + 1, List<List<read Term>>())
      ways[0].push([])
      for done, inner in formulas {
        spec lowest = max(0, needed - (formulas.size - done))

        invariant every count in lowest..=needed { are_ways(ways[count], formulas[..done], count) }
        invariant every end: List<Int> {
          if formula.fits(end) {
            every each in ways { all_fit(each, end) }
          }
        }

        own = try alternatives(inner, edit budget)
        remaining = formulas.size - done - 1
        for count in reverse max(1, needed - remaining)..min(needed, done + 1) + 1 {
          invariant every each in count..=needed {
            are_ways(ways[each], formulas[..done + 1], each)
          }

          more = product(ways[count - 1], own, edit budget)

          // Either enough of the earlier formulas hold, or one fewer do and this one does too.
          proof one_more_formula(formulas, done, count, ways[count], ways[count - 1], own, more)
          ways[count].append(more)
        }
      }

      ways.swap_remove(needed)
    }
  }
}

// Returns the alternatives of an "all of". Its terms are set aside and added to each alternative at
// the end, since joining them one at a time would cost the square of their number.
fn join_conjuncts<State>(formula: Formula<State>, edit budget: Budget) -> List<List<read Term>>?
    fails Exhausted {
  decreases (budget.left, 1)
  claim budget.left <= old budget.left
  claim if succeeds and result is some(ways) {
    every cut: List<Int> { any_holds(ways, cut) == formula.holds(cut) }
  }

  claim if succeeds and result is some(ways) {
    every end: List<Int> {
      if formula.fits(end) { all_fit(ways, end) }
    }
  }

  conjuncts = Conjuncts.of(formula)
  budget.spend(conjuncts.terms.size + conjuncts.others.size)
  var ways: List<List<read Term>> = [[]]
  for done, other in conjuncts.others {
    invariant every cut: List<Int> {
      any_holds(ways, cut) == all_are_true(conjuncts.others[..done], cut)
    }

    ways = product(ways, try alternatives(other, edit budget), edit budget)
  }

  if conjuncts.terms.is_empty() { ways } else { product(ways, [take conjuncts.terms], edit budget) }
}

// Joins each alternative of one list to each of another.
fn product(
  firsts: [List<read Term>],
  seconds: [List<read Term>],
  edit budget: Budget,
) -> List<List<read Term>> fails Exhausted {
  claim budget.left <= old budget.left
  claim if succeeds {
    every cut: List<Int> {
      any_holds(result, cut) == (any_holds(firsts, cut) and any_holds(seconds, cut))
    }
  }

  claim if succeeds {
    every end: List<Int> {
      if all_fit(firsts, end) and all_fit(seconds, end) { all_fit(result, end) }
    }
  }

  budget.spend(1 + firsts.size)
  var joined = List<List<read Term>>()
  for done, first in firsts {
    // What has been joined stands for the alternatives so far and the whole of the other list.
    invariant every cut: List<Int> {
      any_holds(joined, cut) == (any_holds(firsts[..done], cut) and any_holds(seconds, cut))
    }

    spec before = joined
    for paired, second in seconds {
      invariant every cut: List<Int> {
        any_holds(joined, cut)
          == (any_holds(before, cut) or (are_met(first, cut) and any_holds(seconds[..paired], cut)))
      }

      budget.spend_on_list(first.size + second.size)

      // `first + second` could leave twice the room that was paid for.
      var both = List<read Term>()
      both.reserve(first.size + second.size)
      both.extend(first)
      both.extend(second)
      joined.push(both)
    }
  }

  joined
}

// The claims are written in terms of these definitions, which are never compiled.

internal spec fn any_holds(ways: [List<read Term>], cut: [Int]) -> Bool {
  ways.count(terms => are_met(terms, cut)) > 0
}

internal spec fn all_fit(ways: [List<read Term>], end: [Int]) -> Bool {
  every terms in ways {
    every term in terms { term.fits(end) and term.is_simple() }
  }
}

spec fn are_ways<State>(ways: [List<read Term>], formulas: [Formula<State>], count: Int) -> Bool {
  every cut: List<Int> {
    any_holds(ways, cut) == (formulas.count(each => each.holds(cut)) >= count)
  }
}

proof fn one_more_formula<State>(
  formulas: [Formula<State>],
  done: Int,
  count: Int,
  without: [List<read Term>],
  one_short: [List<read Term>],
  own: [List<read Term>],
  more: [List<read Term>],
) {
  require 0 <= done < formulas.size
  require are_ways(without, formulas[..done], count)
    and are_ways(one_short, formulas[..done], count - 1)
  require every cut: List<Int> { any_holds(own, cut) == formulas[done].holds(cut) }
  require every cut: List<Int> {
    any_holds(more, cut) == (any_holds(one_short, cut) and any_holds(own, cut))
  }

  claim are_ways(without + more, formulas[..done + 1], count)
}
