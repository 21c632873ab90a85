// Why a search that runs to its end has missed nothing. Each snapshot that can be reached without
// meeting the condition is *covered*: the search has seen it, or one that's only quiet steps ahead.
part of search

spec fn covers(quiet: [List<Bool>], seen: Set<List<Int>>, cut: [Int]) -> Bool {
  any later in seen { is_ahead(quiet, later, cut) }
}

// The search only goes on from snapshots that don't meet the condition.
spec fn are_clear<State>(history: History, formula: Formula<State>, seen: Set<List<Int>>) -> Bool {
  opaque

  every cut in seen { history.is_snapshot(cut) and not formula.holds(cut) }
}

proof fn first_is_clear<State>(
  history: History,
  formula: Formula<State>,
  start: [Int],
  seen: Set<List<Int>>,
) {
  require history.is_snapshot(start)
    and not formula.holds(start)
    and every cut in seen { cut == start }
  claim are_clear(history, formula, seen)
}

proof fn still_clear<State>(
  history: History,
  formula: Formula<State>,
  old_seen: Set<List<Int>>,
  next: List<Int>?,
  seen: Set<List<Int>>,
) {
  require are_clear(history, formula, old_seen)
    and every cut in seen { old_seen.has(cut) or next == cut }
  require if next is some(cut) { history.is_snapshot(cut) and not formula.holds(cut) }
  claim are_clear(history, formula, seen)
}

// The step of a process from a cut can't be taken, or leads to a witness or to a covered snapshot.
spec fn is_tried<State>(
  history: History,
  formula: Formula<State>,
  quiet: [List<Bool>],
  seen: Set<List<Int>>,
  has_witness: Bool,
  next: [Int],
) -> Bool {
  not history.is_snapshot(next)
    or (has_witness and formula.holds(next))
    or covers(quiet, seen, next)
}

// Each step from a snapshot that has been seen has been tried, or will be.
spec fn is_explored<State>(
  history: History,
  formula: Formula<State>,
  quiet: [List<Bool>],
  seen: Set<List<Int>>,
  route: [Fork],
  has_witness: Bool,
) -> Bool {
  opaque

  every cut in seen {
    every process in 0..cut.size {
      is_tried(history, formula, quiet, seen, has_witness, stepped(cut, process))
        or any fork in route { fork.cut == cut and fork.tried <= process }
    }
  }
}

spec fn is_route(history: History, route: [Fork], steps: [Int]) -> Bool {
  (every fork in route {
    0 <= fork.depth <= steps.size
      and fork.cut == after(history, steps[..fork.depth])
      and 0 <= fork.tried <= fork.cut.size
  })
    and every i in 0..route.size {
      every j in 0..i { route[j].depth <= route[i].depth }
    }
}

spec fn adds_quiet_steps(
  history: History,
  quiet: [List<Bool>],
  before: [Int],
  steps: [Int],
) -> Bool {
  before.size <= steps.size
    and steps[..before.size] == before
    and every taken in before.size..=steps.size {
      is_ahead(quiet, after(history, steps[..taken]), after(history, before))
    }
}

proof fn one_more_quiet_step(
  history: History,
  quiet: [List<Bool>],
  before: [Int],
  steps: [Int],
  process: Int,
) {
  require adds_quiet_steps(history, quiet, before, steps)
  require is_ahead(quiet, stepped(after(history, steps), process), after(history, before))
  claim adds_quiet_steps(history, quiet, before, steps + [process])
}

proof fn ends_are_unavoidable<State>(history: History, formula: Formula<State>) {
  claim if formula.holds(zeros(history.end.size)) or formula.holds(history.end) {
    is_unavoidable(history, formula)
  }
}

proof fn quiet_steps_still_avoid<State>(
  history: History,
  formula: Formula<State>,
  quiet: [List<Bool>],
  before: [Int],
  steps: [Int],
) {
  require formula.fits(history.end) and formula.ignores(quiet)
  require is_walk(history, steps) and adds_quiet_steps(history, quiet, before, steps)
  require avoids(history, before, formula)
  claim avoids(history, steps, formula) and not formula.holds(after(history, steps))

  prove every taken in 0..=before.size { steps[..taken] == before[..taken] }
  prove every taken in before.size..=steps.size {
    not formula.holds(after(history, steps[..taken]))
  } by {
    quiet_steps_change_nothing(
      formula,
      history,
      quiet,
      after(history, steps[..taken]),
      after(history, before),
    )
  }
}

proof fn shorter_route<State>(
  history: History,
  formula: Formula<State>,
  route: [Fork],
  steps: [Int],
) {
  require is_walk(history, steps) and avoids(history, steps, formula)
  require route.size > 0 and is_route(history, route, steps)

  spec kept = steps[..route[route.size - 1].depth]
  claim is_walk(history, kept) and avoids(history, kept, formula) and is_route(history, route, kept)
}

proof fn longer_route(history: History, route: [Fork], before: [Int], steps: [Int]) {
  require is_route(history, route, before) and before.is_prefix_of(steps)
  claim is_route(history, route, steps)
}

proof fn fork_is_done<State>(
  history: History,
  formula: Formula<State>,
  quiet: [List<Bool>],
  seen: Set<List<Int>>,
  route: [Fork],
  has_witness: Bool,
) {
  require is_explored(history, formula, quiet, seen, route, has_witness)
  require route.last() is some(fork) and fork.tried == fork.cut.size
  claim is_explored(history, formula, quiet, seen, route[..route.size - 1], has_witness)
}

proof fn turn_is_taken<State>(
  history: History,
  formula: Formula<State>,
  quiet: [List<Bool>],
  old_seen: Set<List<Int>>,
  old_route: [Fork],
  had_witness: Bool,
  seen: Set<List<Int>>,
  route: [Fork],
  has_witness: Bool,
) {
  spec top = old_route.size - 1

  require is_explored(history, formula, quiet, old_seen, old_route, had_witness)
  require 0 <= top < route.size and every i in 0..top { route[i] == old_route[i] }
  require route[top].cut == old_route[top].cut and route[top].tried == old_route[top].tried + 1
  require is_tried(
    history,
    formula,
    quiet,
    seen,
    has_witness,
    stepped(old_route[top].cut, old_route[top].tried),
  )
  require (has_witness or not had_witness) and every cut in old_seen { seen.has(cut) }
  require every cut in seen {
    old_seen.has(cut) or (route[route.size - 1].cut == cut and route[route.size - 1].tried == 0)
  }

  claim is_explored(history, formula, quiet, seen, route, has_witness)
}

spec fn is_closed<State>(
  history: History,
  formula: Formula<State>,
  quiet: [List<Bool>],
  seen: Set<List<Int>>,
  has_witness: Bool,
) -> Bool {
  formula.fits(history.end)
    and formula.ignores(quiet)
    and covers(quiet, seen, zeros(history.end.size))
    and are_clear(history, formula, seen)
    and is_explored(history, formula, quiet, seen, [], has_witness)
}

// If the snapshot that covers this one hasn't taken the step yet, it can, and the search tried
// that.
proof fn next_is_covered<State>(
  history: History,
  formula: Formula<State>,
  quiet: [List<Bool>],
  seen: Set<List<Int>>,
  has_witness: Bool,
  cut: [Int],
  process: Int,
) {
  spec next = stepped(cut, process)

  require is_closed(history, formula, quiet, seen, has_witness) and covers(quiet, seen, cut)
  require history.is_snapshot(cut) and 0 <= process < cut.size and history.is_snapshot(next)

  claim covers(quiet, seen, next) or (has_witness and formula.holds(next))

  prove every later in seen {
    if is_ahead(quiet, later, cut) {
      covers(quiet, seen, next) or (has_witness and formula.holds(next))
    }
  } by {
    if later[process] > cut[process] {
      // It has taken the step, so it covers the next snapshot too.
      prove is_ahead(quiet, later, next)
    } else {
      beyond = stepped(later, process)
      prove history.is_snapshot(beyond) and is_ahead(quiet, beyond, next)
      prove is_tried(history, formula, quiet, seen, has_witness, beyond)
      quiet_steps_change_nothing(formula, history, quiet, beyond, next)
      prove every other in seen {
        if is_ahead(quiet, other, beyond) { is_ahead(quiet, other, next) }
      }
    }
  }
}

proof fn avoiding_walk_is_covered<State>(
  history: History,
  formula: Formula<State>,
  quiet: [List<Bool>],
  seen: Set<List<Int>>,
  has_witness: Bool,
  steps: [Int],
  taken: Int,
) {
  require is_closed(history, formula, quiet, seen, has_witness)
  require is_walk(history, steps) and avoids(history, steps, formula) and 0 <= taken <= steps.size
  claim covers(quiet, seen, after(history, steps[..taken]))
  decreases taken

  if taken > 0 {
    avoiding_walk_is_covered(history, formula, quiet, seen, has_witness, steps, taken - 1)
    step_taken(history, steps, taken)
    next_is_covered(
      history,
      formula,
      quiet,
      seen,
      has_witness,
      after(history, steps[..taken - 1]),
      steps[taken - 1],
    )
  }
}

// Leaving out of an ordering the steps that go past a snapshot gives a walk to that snapshot.
proof fn snapshot_is_covered<State>(
  history: History,
  formula: Formula<State>,
  quiet: [List<Bool>],
  seen: Set<List<Int>>,
  steps: [Int],
  taken: Int,
  target: [Int],
) {
  require is_closed(history, formula, quiet, seen, false)
  require is_walk(history, steps) and history.is_snapshot(target) and 0 <= taken <= steps.size
  claim covers(quiet, seen, capped(after(history, steps[..taken]), target))
  decreases taken

  cut = capped(after(history, steps[..taken]), target)
  if taken > 0 {
    snapshot_is_covered(history, formula, quiet, seen, steps, taken - 1, target)
    before = capped(after(history, steps[..taken - 1]), target)
    process = steps[taken - 1]
    if before[process] < target[process] {
      prove cut == stepped(before, process)
      capped_is_snapshot(history, after(history, steps[..taken - 1]), target)
      next_is_covered(history, formula, quiet, seen, false, before, process)
    }
  }
}

spec fn capped(cut: [Int], limit: [Int]) -> [Int] {
  require cut.size == limit.size
  claim result.size == cut.size
  claim every process, state in result { state == min(cut[process], limit[process]) }

  range_list(0, cut.size).map(process => min(cut[process], limit[process]))
}

proof fn capped_is_snapshot(history: History, cut: [Int], limit: [Int]) {
  require history.is_snapshot(cut) and history.is_snapshot(limit)
  claim history.is_snapshot(capped(cut, limit))
}

proof fn nothing_was_missed<State>(
  history: History,
  formula: Formula<State>,
  quiet: [List<Bool>],
  seen: Set<List<Int>>,
  found: Findings,
) {
  spec has_witness = found.witness is not none

  require is_closed(history, formula, quiet, seen, has_witness)
  require if seen.has(history.end) { found.avoiding is not none }

  claim if (any steps: List<Int> { is_ordering(history, steps) }) {
    found.are_complete(history, formula)
  }

  if found.avoiding is none {
    prove every steps: List<Int> {
      if is_ordering(history, steps) { not avoids(history, steps, formula) }
    } by {
      avoiding_walk_is_covered(history, formula, quiet, seen, has_witness, steps, steps.size)
    }
  }

  if not has_witness {
    prove every steps: List<Int> {
      if is_ordering(history, steps) { is_impossible(history, formula) }
    } by {
      prove every cut: List<Int> {
        if history.is_snapshot(cut) { not formula.holds(cut) }
      } by {
        snapshot_is_covered(history, formula, quiet, seen, steps, steps.size, cut)
        prove every later in seen {
          if is_ahead(quiet, later, cut) { not formula.holds(cut) }
        } by {
          quiet_steps_change_nothing(formula, history, quiet, later, cut)
        }
      }
    }
  }
}
