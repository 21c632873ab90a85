// The general method, which works for any condition. It goes depth first through the snapshots that
// can be reached without meeting the condition.
//
// A step is *quiet* if it can't change whether the condition holds. Taking such a step early never
// closes off a route, so the search takes each as soon as it can, and only branches on the others.
part proofs/costs, proofs/search

import ./budget { Budget, Exhausted, units_per_list }
import ./findings { Findings, avoids, is_impossible, is_unavoidable }
import ./formula { Formula, can_read_cuts, covers_events, is_ahead, quiet_steps_change_nothing }
import ./history { History, stepped, zeros }
import ./orderings { after, is_ordering, is_walk, one_step_further, step_taken, steps_add_up }

// A snapshot on the current route, which its first `depth` steps lead to. The processes before
// `tried` have had their turn to step from it.
data Fork { cut: List<Int>, depth: Int, tried: Int = 0 }

// Searches until it has both a witness and an avoiding ordering, or has seen all that it can reach.
internal fn explore<State>(
  history: History,
  formula: Formula<State>,
  edit found: Findings,
  edit budget: Budget,
) fails Exhausted {
  proved require formula.fits(history.end) and found.are_true(history, formula)
  claim found.are_true(history, formula)
  claim if succeeds and (any steps: List<Int> { is_ordering(history, steps) }) {
    found.are_complete(history, formula)
  }

  claim if fails and old found.avoiding is none { found.witness is none or found.avoiding is none }

  claim if fails { outruns(history, formula.price(), old budget.left) }
  claim if fails and old budget.left >= 2 * formula.price() {
    not formula.holds(zeros(history.end.size)) and not formula.holds(history.end)
  }

  // Nothing that has been found is lost, even if the budget ends.
  claim if old found.witness is not none or Formula.is_met returned true {
    found.witness is not none
  }

  claim if old found.avoiding is not none or has_reached(history.end) { found.avoiding is not none }

  quiet = formula.quiet_steps(history)
  var steps = List<Int>(), start = history.start()
  proof can_read_cuts(formula, history)
  proof start_is_paid_for(history, formula.price(), budget.left)

  // Every ordering has the first and last snapshots, so there's no way round either to look for.
  proof ends_are_unavoidable(history, formula)
  if formula.is_met(start, edit budget) {
    found.witness = start
    return
  }

  if formula.is_met(history.end, edit budget) {
    if found.witness is none { found.witness = history.end }
    return
  }

  take_quiet_steps(history, quiet, edit start, edit steps, edit budget)
  proof quiet_steps_still_avoid(history, formula, quiet, [], steps)
  var seen = Set.of([start]), route: List<Fork> = [Fork { cut: start, depth: steps.size }]
  proof first_is_clear(history, formula, route[0].cut, seen)
  proof unfold is_explored(history, formula, quiet, seen, route, found.witness is not none)
  while edit route.last() is some(fork) {
    invariant found.are_true(history, formula)
    invariant is_walk(history, steps) and avoids(history, steps, formula)
    invariant is_route(history, route, steps)
    invariant covers(quiet, seen, zeros(history.end.size))
    invariant are_clear(history, formula, seen)
    invariant is_explored(history, formula, quiet, seen, route, found.witness is not none)
    invariant if seen.has(history.end) {
      found.avoiding is not none
        or (route.last() is some(top) and top.cut == history.end and top.tried == 0)
    }

    invariant if has_reached(history.end) { seen.has(history.end) }
    invariant if old found.witness is not none or Formula.is_met returned true {
      found.witness is not none
    }

    invariant if old found.avoiding is not none { found.avoiding is not none }
    invariant is_on_budget(
      history,
      formula.price(),
      turns_taken(history, seen.size, route),
      old budget.left - budget.left,
    )

    decreases (budget.left, route.size)

    spec old_route = route
    spec old_seen = seen
    spec had_witness = found.witness is not none
    proof shorter_route(history, formula, route, steps)
    steps.truncate(fork.depth)

    // Comparing the whole snapshot is paid for once, and not for each process's turn.
    if fork.tried == 0 and found.avoiding is none and fork.cut == history.end {
      found.avoiding = steps
    }

    if found.avoiding is not none and found.witness is not none { return }
    if fork.tried == fork.cut.size {
      route.pop()
      proof fork_is_done(history, formula, quiet, seen, old_route, had_witness)
      continue
    }

    spec kept = steps
    proof turn_is_paid_for(history, formula, seen, old_route, old budget.left, budget.left)
    next = try_step(history, formula, quiet, fork, edit steps, edit found, edit budget)
    fork.tried += 1
    proof longer_route(history, route, kept, steps)
    if next is some(cut) and seen.add(cut) { route.push(Fork { cut, depth: steps.size }) }
    proof still_clear(history, formula, old_seen, next, seen)
    prove turns_taken(history, seen.size, route)
      == turns_taken(history, old_seen.size, old_route) + 1
    proof turn_is_taken(
      history,
      formula,
      quiet,
      old_seen,
      old_route,
      had_witness,
      seen,
      route,
      found.witness is not none,
    )
  }

  proof nothing_was_missed(history, formula, quiet, seen, found)
}

// Takes the step of the process whose turn it is at a fork, and the quiet steps that follow.
// Returns none if that step can't be taken, or if it meets the condition.
fn try_step<State>(
  history: History,
  formula: Formula<State>,
  quiet: [List<Bool>],
  fork: Fork,
  edit steps: List<Int>,
  edit found: Findings,
  edit budget: Budget,
) -> List<Int>? {
  spec first = stepped(fork.cut, fork.tried)
  proved require formula.fits(history.end)
    and formula.ignores(quiet)
    and covers_events(quiet, history.end)
  proved require is_walk(history, steps) and avoids(history, steps, formula)
  proved require fork.cut == after(history, steps) and 0 <= fork.tried < fork.cut.size
  proved require found.are_true(history, formula)
  claim budget.costs_at_most(old budget, turn_price(history, formula.price()), fails)
  claim found.are_true(history, formula) and found.avoiding == old found.avoiding
  claim if succeeds { budget.left < old budget.left }
  claim if old found.witness is not none or Formula.is_met returned true {
    found.witness is not none
  }

  claim if fails { found.witness == old found.witness }
  claim if has_reached(history.end) { succeeds and result == history.end }
  claim if succeeds {
    is_walk(history, steps) and avoids(history, steps, formula) and (old steps).is_prefix_of(steps)
  }

  claim if succeeds and result is some(cut) {
    cut == after(history, steps)
      and history.is_snapshot(cut)
      and not formula.holds(cut)
      and is_ahead(quiet, cut, first)
  }

  claim if succeeds and result is none and history.is_snapshot(first) {
    formula.holds(first) and found.witness is not none
  }

  if not can_step(history, fork.cut, fork.tried, edit budget) { return none }
  budget.spend(fork.cut.size)
  var cut = copy fork.cut
  cut[fork.tried] += 1
  proof can_read_cuts(formula, history)
  if formula.is_met(cut, edit budget) {
    if found.witness is none { found.witness = cut }
    return none
  }

  budget.spend_on_list(cut.size)
  steps.push(fork.tried)
  spec before = steps
  take_quiet_steps(history, quiet, edit cut, edit steps, edit budget)
  proof quiet_steps_still_avoid(history, formula, quiet, before, steps)
  cut
}

fn can_step(history: History, cut: [Int], process: Int, edit budget: Budget) -> Bool {
  proved require history.is_snapshot(cut) and 0 <= process < cut.size
  claim budget.costs_at_most(old budget, 1 + history.links.size, fails)
  claim if succeeds { result == history.is_snapshot(stepped(cut, process)) }

  budget.spend(1)
  if cut[process] == history.end[process] { return false }
  budget.spend(history.arrivals_at(process, cut[process] + 1).size)
  var passed = 0
  history.awaited(cut, process, edit passed) is none
}

// Takes quiet steps until none can be taken.
fn take_quiet_steps(
  history: History,
  quiet: [List<Bool>],
  edit cut: List<Int>,
  edit steps: List<Int>,
  edit budget: Budget,
) {
  proved require covers_events(quiet, history.end)
  proved require is_walk(history, steps) and cut == after(history, steps)
  claim budget.costs_at_most(old budget, quiet_price(history), fails)
  claim is_walk(history, steps) and cut == after(history, steps)
  claim adds_quiet_steps(history, quiet, old steps, steps)
  claim is_ahead(quiet, cut, old cut)
  claim budget.left <= old budget.left

  loop {
    invariant is_walk(history, steps) and cut == after(history, steps)
    invariant adds_quiet_steps(history, quiet, old steps, steps) and is_ahead(quiet, cut, old cut)
    invariant old budget.left - budget.left <= (steps.size - old steps.size) * pass_price(history)
    decreases budget.left

    proof passes_are_paid_for(history, steps, steps.size - old steps.size)
    budget.spend(cut.size)
    taken = steps.size
    for process in 0..cut.size {
      invariant is_walk(history, steps) and cut == after(history, steps)
      invariant adds_quiet_steps(history, quiet, old steps, steps) and is_ahead(quiet, cut, old cut)
      invariant steps.size >= taken
        and is_pass_on_budget(
          history,
          old budget.left - budget.left,
          steps.size - old steps.size,
          steps.size == taken,
          process,
        )

      proof passes_are_paid_for(history, steps, steps.size - old steps.size)
      while quiet[process].get(cut[process] + 1) == true
          and can_step(history, cut, process, edit budget) {
        invariant is_walk(history, steps) and cut == after(history, steps)
        invariant adds_quiet_steps(history, quiet, old steps, steps)
          and is_ahead(quiet, cut, old cut)
        invariant steps.size >= taken
          and is_pass_on_budget(
            history,
            old budget.left - budget.left,
            steps.size - old steps.size,
            steps.size == taken,
            process,
          )
        invariant (steps.size - old steps.size + 1) * pass_price(history) <= quiet_price(history)
        decreases budget.left

        proof one_step_further(history, steps, process)
        proof one_more_quiet_step(history, quiet, old steps, steps, process)
        steps.push(process)
        cut[process] += 1
        proof passes_are_paid_for(history, steps, steps.size - old steps.size)
      }
    }

    if steps.size == taken { return }
  }
}

// The claims are written in terms of these definitions, which are never compiled.

// Whether the search has come to this snapshot, by a route that avoids the condition.
internal spec fn has_reached(target: [Int]) -> Bool {
  any take_quiet_steps(cut: cut) returned _ { cut == target }
}

// The most that a pass over the processes costs, with one quiet step.
spec fn pass_price(history: History) -> Int {
  claim result >= 0

  history.end.size + (history.end.size + 1) * (1 + history.links.size)
}

// Each pass but the last takes a step.
spec fn quiet_price(history: History) -> Int {
  claim result >= 0

  (history.end.sum() + 1) * pass_price(history)
}

// The most that it costs to try one step from a snapshot. That pays for can_step, for copying the
// cut, for keeping it, for the formula and for the quiet steps. The formula is counted twice, so
// that the same price covers the search's first looks at both ends of the logs.
spec fn turn_price(history: History, formula_price: Int) -> Int {
  opaque

  (1 + history.links.size)
    + history.end.size
    + (history.end.size + units_per_list)
    + 2 * formula_price
    + quiet_price(history)
}

// Whether there are so many snapshots that the units couldn't pay for trying every step from each.
internal spec fn outruns(history: History, formula_price: Int, units: Int) -> Bool {
  opaque

  any cuts: Set<List<Int>> {
    (every cut in cuts { history.is_snapshot(cut) })
      and units < (cuts.size * history.end.size + 1) * turn_price(history, formula_price)
  }
}
