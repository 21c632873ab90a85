// Why spans that can't end before one another begin overlap in every ordering. They all hold just
// before the first of them ends, or at the end of the logs if none does.
part of overlap

spec fn is_past(history: History, part: Part, span: Span) -> Bool {
  history.is_snapshot(span.past) and every cut: List<Int> {
    if history.is_snapshot(cut) and part.fits(history.end) and cut[part.process] >= span.exit {
      is_within(span.past, cut)
    }
  }
}

spec fn is_span(history: History, part: Part, span: Span) -> Bool {
  0 <= span.first < span.exit <= part.holds.size
    and (every state in span.first..span.exit { part.holds[state] })
    and is_past(history, part, span)
}

// Neither span can end before the other begins.
spec fn must_overlap(parts: [read Part], spans: [Span], i: Int, j: Int) -> Bool {
  0 <= i < min(parts.size, spans.size)
    and 0 <= j < min(parts.size, spans.size)
    and not can_end_before(parts[i], spans[i], parts[j], spans[j])
    and not can_end_before(parts[j], spans[j], parts[i], spans[i])
}

spec fn are_locked(history: History, parts: [read Part], spans: [Span]) -> Bool {
  spans.size == parts.size
    and (every i in 0..parts.size {
      parts[i].fits(history.end) and is_span(history, parts[i], spans[i])
    })
    and every i in 0..parts.size {
      every j in 0..parts.size { must_overlap(parts, spans, i, j) }
    }
}

spec fn none_has_ended(parts: [read Part], spans: [Span], cut: [Int]) -> Bool {
  spans.size == parts.size and every i in 0..parts.size {
    0 <= parts[i].process < cut.size and cut[parts[i].process] < spans[i].exit
  }
}

proof fn all_hold_before_an_exit(
  history: History,
  parts: [read Part],
  spans: [Span],
  cut: [Int],
  process: Int,
) {
  spec next = stepped(cut, process)

  require are_locked(history, parts, spans)
    and history.is_snapshot(cut)
    and history.is_snapshot(next)
  require none_has_ended(parts, spans, cut)

  claim none_has_ended(parts, spans, next) or all_hold(parts, cut)

  // The step that ends a span comes after every span has begun.
  prove every i in 0..parts.size {
    if next[parts[i].process] >= spans[i].exit { all_hold(parts, cut) }
  } by {
    // Its exit is this very step, whose past has each other span's beginning.
    prove parts[i].process == process and is_within(spans[i].past, next)
    prove every j in 0..parts.size { spans[j].first <= cut[parts[j].process] }
  }
}

proof fn no_exit_is_missed(
  history: History,
  parts: [read Part],
  spans: [Span],
  steps: [Int],
  taken: Int,
) {
  require are_locked(history, parts, spans) and is_walk(history, steps) and 0 <= taken <= steps.size
  claim none_has_ended(parts, spans, after(history, steps[..taken])) or meets(history, parts, steps)
  decreases taken

  if taken > 0 {
    no_exit_is_missed(history, parts, spans, steps, taken - 1)
    cut = after(history, steps[..taken - 1])
    if none_has_ended(parts, spans, cut) {
      // This is the first step that could end a span.
      all_hold_before_an_exit(history, parts, spans, cut, steps[taken - 1])
    }
  }
}

proof fn spans_overlap(history: History, parts: [read Part], spans: [Span], steps: [Int]) {
  require are_locked(history, parts, spans) and is_ordering(history, steps)
  claim meets(history, parts, steps)

  no_exit_is_missed(history, parts, spans, steps, steps.size)

  // Spans that never end overlap in the last snapshot.
  prove if none_has_ended(parts, spans, history.end) { all_hold(parts, history.end) }
}
