// Rules out an "all of" by a few of its parts, so that one which needs a search, or has many
// alternatives, can't hide the verdict. A *relaxation* keeps the simple terms and at most one other
// part. It holds wherever the whole does, so if it's impossible, so is the whole.
import ./budget { Budget, Exhausted }
import ./conjuncts { Conjuncts, are_met }
import ./findings { is_impossible }
import ./formula { Formula, Term }
import ./history { History }
import ./terms { Terms, try_terms }

type Relaxation<State> =
  | terms_alone
  // The terms and an "any of" with these choices. It makes no difference whether the tester wrote
  // that, or it's a bound that was split by channel.
  | terms_and_any_of([Formula<State>])

internal fn is_ruled_out<State>(
  history: History,
  formula: Formula<State>,
  edit budget: Budget,
) -> Bool fails Exhausted {
  proved require formula.fits(history.end)
  claim budget.left <= old budget.left
  claim if succeeds and result { is_impossible(history, formula) }

  conjuncts = Conjuncts.of(formula)
  for relaxation in relaxations_of(conjuncts) {
    may_be_true = match relaxation {
      :terms_alone => may_hold<State>(history, conjuncts.terms, edit budget)
      :terms_and_any_of(choices) => may_any_hold(history, conjuncts.terms, choices, edit budget)
    }

    if not may_be_true { return true }
  }

  false
}

fn relaxations_of<State>(conjuncts: Conjuncts<State>) -> List<Relaxation<State>> {
  claim every relaxation in result {
    if relaxation is :terms_and_any_of(choices) {
      (every cut: List<Int> {
        if conjuncts.hold(cut) {
          any choice in choices { choice.holds(cut) }
        }
      })
        and every end: List<Int> {
          if conjuncts.fit(end) {
            every choice in choices { choice.fits(end) }
          }
        }
    }
  }

  var relaxations = List<Relaxation<State>>()
  if conjuncts.terms.any(term => term is :bound(_)) { relaxations.push(:terms_alone) }
  for other in conjuncts.others {
    if other.choices() is some(choices) { relaxations.push(:terms_and_any_of(choices)) }
  }

  // One that leaves nothing out is the formula itself, whose alternatives are about to be tried.
  relaxations.retain(relaxation => relaxation.others_kept() < conjuncts.others.size)
  relaxations
}

fn Relaxation.others_kept(self) -> Int {
  match self {
    :terms_alone => 0
    :terms_and_any_of(_) => 1
  }
}

// Returns false only if the choices are simple bounds, none of which can hold with the terms.
fn may_any_hold<State>(
  history: History,
  terms: [read Term],
  choices: [Formula<State>],
  edit budget: Budget,
) -> Bool fails Exhausted {
  proved require every term in terms { term.fits(history.end) and term.is_simple() }
  proved require every each in choices { each.fits(history.end) }
  claim budget.left <= old budget.left
  claim if succeeds and not result {
    every cut: List<Int> {
      if history.is_snapshot(cut) and are_met(terms, cut) {
        every each in choices { not each.holds(cut) }
      }
    }
  }

  for choice in choices {
    :term(term) = choice else return true
    if term is not :bound(_) or not term.is_simple() { return true }
    if may_hold<State>(history, terms + [term], edit budget) { return true }
  }

  false
}

// Returns false only if no snapshot meets all of the terms.
fn may_hold<State>(history: History, terms: [read Term], edit budget: Budget) -> Bool
    fails Exhausted {
  proved require every term in terms { term.fits(history.end) and term.is_simple() }
  claim budget.left <= old budget.left
  claim if succeeds and not result {
    every cut: List<Int> {
      if history.is_snapshot(cut) { not are_met(terms, cut) }
    }
  }

  budget.spend(terms.size + history.end.size)
  try_terms<State>(history, Terms.of(terms), whole: none, edit budget) is not :impossible
}
