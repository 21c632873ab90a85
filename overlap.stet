// The fast method for whether every ordering passes through a snapshot in which several parts hold.
//
// A *span* is a run of states in which a part holds. If each part has a span, and none of those can
// end before all have begun, they overlap in every ordering (Garg and Waldecker). A span that can
// end before another begins can also end before that part's later spans, so it's dropped for good.
part proofs/overlap

import ./budget { Budget, Exhausted }
import ./conjunction { advance, all_hold, is_within, next_state }
import ./formula { Part }
import ./history { Event, History, includes, stepped }
import ./orderings { after, is_ordering, is_walk, step_taken }
import ./ties { no_ties }

data Span {
  first: Int,
  // The state that ends the span, or the number of states if it lasts to the end of the log.
  exit: Int,
  // The earliest snapshot that includes the exit, if there's one.
  past: List<Int>,
}

// Returns none if no ordering avoids the parts' all holding. Otherwise it returns the exits of the
// spans that were dropped, and an ordering that reaches those in turn, with no needless steps,
// avoids it: on the way to each exit some other part stays false, and after the last, its own part
// does.
internal fn escape(history: History, parts: [read Part], edit budget: Budget) -> List<Event>?
    fails Exhausted {
  proved require every part in parts { part.fits(history.end) }
  claim budget.left <= old budget.left
  claim if succeeds and result is some(exits) {
    every exit in exits { includes(history.end, exit) }
  }

  claim if succeeds and result is none {
    every steps: List<Int> {
      if is_ordering(history, steps) { meets(history, parts, steps) }
    }
  }

  var spans = List<Span>(), exits = List<Event>()
  for done, part in parts {
    invariant spans.size == done and every i in 0..done { is_span(history, parts[i], spans[i]) }

    budget.spend_on_list(history.end.size)
    var span = Span { first: 0, exit: 0, past: history.start() }
    if not span.move_on(history, part, edit budget) { return exits }
    spans.push(span)
  }

  // Only a span in this list may still end too early, or begin too late, for another.
  var unchecked = List.filled_by(parts.size, at => at)
  while unchecked.last() is some(at) {
    invariant spans.size == parts.size
      and every i in 0..parts.size { is_span(history, parts[i], spans[i]) }
    invariant every i in unchecked { 0 <= i < parts.size }
    invariant every i in 0..parts.size {
      every j in 0..parts.size {
        unchecked.has(i) or unchecked.has(j) or must_overlap(parts, spans, i, j)
      }
    }

    decreases budget.left

    budget.spend(parts.size)
    early = find_early(parts, spans, at) else {
      unchecked.pop()
      continue
    }

    exits.push(Event { process: parts[early].process, state: spans[early].exit })
    if not spans[early].move_on(history, parts[early], edit budget) { return exits }
    if early != at { unchecked.push(early) }
  }

  prove every steps: List<Int> {
    if is_ordering(history, steps) { meets(history, parts, steps) }
  } by {
    spans_overlap(history, parts, spans, steps)
  }

  none
}

// Compares one span with each of the others, and returns whichever can end before the other begins.
fn find_early(parts: [read Part], spans: [Span], at: Int) -> Int? {
  claim if result is some(early) {
    0 <= early < parts.size and spans[early].exit != parts[early].holds.size
  }

  claim if result is none {
    every other in 0..parts.size { must_overlap(parts, spans, at, other) }
  }

  for other in 0..parts.size {
    if can_end_before(parts[at], spans[at], parts[other], spans[other]) { return at }
    if can_end_before(parts[other], spans[other], parts[at], spans[at]) { return other }
  }

  none
}

// Whether a span can take the step that ends it when the other span hasn't begun.
fn can_end_before(part: Part, span: Span, other_part: Part, other: Span) -> Bool {
  if span.exit == part.holds.size { return false }
  if part.process == other_part.process { return span.exit <= other.first }
  span.past[other_part.process] < other.first
}

// Moves to the part's next span, or returns false if it has no more.
fn Span.move_on(edit self, history: History, part: Part, edit budget: Budget) -> Bool
    fails Exhausted {
  proved require part.fits(history.end)
    and 0 <= @exit < part.holds.size
    and is_past(history, part, self)
  claim if succeeds and result { is_span(history, part, self) }

  @first = next_state(part, @exit, true, edit budget)
  if @first == part.holds.size { return false }
  @exit = next_state(part, @first, false, edit budget)
  if @exit < part.holds.size {
    _ = advance(
      history,
      no_ties,
      edit @past,
      Event { process: part.process, state: @exit },
      edit budget,
    )
  }

  true
}

// Whether some steps pass through a cut in which every part holds.
internal spec fn meets(history: History, parts: [read Part], steps: [Int]) -> Bool {
  any taken in 0..=steps.size { all_hold(parts, after(history, steps[..taken])) }
}
