// Rewrites simple bounds as *ties*, each of which says that a snapshot with one step must also have
// another. "None in flight" ties each sending to a receipt, and "at least 2 in flight" ties the
// fifth receipt to the seventh sending. "At least 200 bytes" ties each receipt to the first sending
// by which 200 more have been sent. The fast method follows a tie as it does a message.
import ./budget { Budget, Exhausted }
import ./bounds { Channel, Bound, Tally }
import ./history { Event, History, includes }

// The ties that have been gathered so far. A step that's needed may be beyond the end of its log,
// and then no snapshot has it.
type Draft {
  // The steps that are needed from the start.
  first: List<Event> = [],
  // The steps that each other step needs.
  later: Map<Event, List<Event>> = Map(),
}
  claim every step, _ in @later { step.state > 0 }

// A finished draft, which never changes.
internal type Ties {
  pub readonly first: List<Event> = [],
  pub readonly later: Map<Event, List<Event>> = Map(),
  // The keys of `later` in order, for next_tied. A sweep was a quarter slower when that searched
  // the Map's own keys, which lie further apart.
  index: List<Event> = [],
}
  claim every step, _ in @later { step.state > 0 and @index.has(step) }
  claim @index.is_sorted_by(step => (step.process, step.state))

internal const no_ties = Ties {}

// Adding a tie and looking one up both go through a Map, which takes longer than other looks.
const units_per_tie = 8
internal const units_per_lookup = 4

// Returns none if one of the bounds is always false.
internal fn ties_for(history: History, bounds: [read Bound], edit budget: Budget) -> Ties?
    fails Exhausted {
  proved require every bound in bounds {
    bound.can_read(history.end) and bound.is_simple() and not bound.is_signed
  }

  claim budget.left <= old budget.left
  claim if succeeds and result is some(ties) { ties.fit(history) }
  claim if succeeds {
    every cut: List<Int> {
      if history.is_cut(cut) {
        (result is some(ties) and ties.allow(cut)) == every bound in bounds { bound.holds(cut) }
      }
    }
  }

  var draft = Draft {}
  for done, bound in bounds {
    invariant draft.need_steps_of(history)

    // The ties so far allow just the cuts in which the bounds so far hold.
    invariant every cut: List<Int> {
      if history.is_cut(cut) {
        draft.allow(cut) == every at in 0..done { bounds[at].holds(cut) }
      }
    }

    spec before = draft
    if bound.channels.is_empty() and (bound.needed <= 0) != bound.wanted { return none }
    for taken, channel in bound.channels {
      invariant every cut: List<Int> {
        if history.is_cut(cut) {
          draft.allow(cut)
            == (before.allow(cut)
              and every at in 0..taken { is_within_limit(bound, bound.channels[at], cut) })
        }
      }

      budget.spend(units_per_tie * (1 + channel.sent.states.size))
      (ahead, behind, lead) = bound.as_lead(channel)
      draft.keep_ahead(history, ahead, behind, lead)
    }

    // This is where it matters that the bound is simple.
    prove every cut: List<Int> {
      bound.holds(cut) == every channel in bound.channels { is_within_limit(bound, channel, cut) }
    }
  }

  draft.finish()
}

fn Draft.finish(take self) -> Ties {
  claim identical(result.draft(), old self)

  var index = @later.keys()
  index.sort_by(step => (step.process, step.state))
  Draft { first, later } = take self
  Ties { first, later, index }
}

// Returns the next state of the process whose step needs another, or the limit if that comes first.
internal fn Ties.next_tied(self, process: Int, state: Int, limit: Int) -> Int {
  proved require state < limit
  claim state < result <= limit
  claim every step, _ in @later {
    if step.process == process { not (state < step.state < result) }
  }

  if limit - 1 == state { return limit }
  passed = @index.partition_point(step => (step.process, step.state) <= (process, state))
  if @index.get(passed) is some(step) and step.process == process {
    min(step.state, limit)
  } else {
    limit
  }
}

// Adds the ties that keep one tally at least `lead` ahead of another. The lead may be negative.
fn Draft.keep_ahead(edit self, history: History, ahead: Tally, behind: Tally, lead: i128) {
  proved require 0 <= ahead.process < history.end.size and 0 <= behind.process < history.end.size
  proved require @need_steps_of(history) and -(1 << 64) <= lead <= 1 << 64
  proved require ahead.only_rises() and behind.only_rises()
  claim @need_steps_of(history)
  claim every cut: List<Int> {
    if history.is_cut(cut) {
      @allow(cut) == ((old self).allow(cut) and ahead.sum_at(cut) >= behind.sum_at(cut) + lead)
    }
  }

  // How many messages `ahead` needs for its lead, or one more than it has if they aren't enough.
  var enough = 0
  for passed in 0..behind.states.size + 1 {
    invariant enough == 0
      or (passed > 0
        and ahead.weight_of_first(enough - 1) < behind.weight_of_first(passed - 1) + lead)
    invariant every cut: List<Int> {
      if history.is_cut(cut) {
        @allow(cut)
          == ((old self).allow(cut)
            and (passed == 0
              or ahead.sum_at(cut)
                >= behind.weight_of_first(min(passed - 1, behind.passed(cut))) + lead))
      }
    }

    needed = behind.weight_of_first(passed) + lead
    while enough <= ahead.states.size and ahead.weight_of_first(enough) < needed { enough += 1 }
    @add(behind.step_to(passed, history), ahead.step_to(enough, history))
  }
}

fn Draft.add(edit self, step: Event, needed: Event) {
  proved require step.state >= 0
  claim every cut: List<Int> {
    if includes(cut, Event { process: step.process, state: 0 }) {
      @allow(cut) == ((old self).allow(cut) and (not includes(cut, step) or includes(cut, needed)))
    }
  }

  claim every history: History {
    if (old self).need_steps_of(history) and history.has_process_of(needed) {
      @need_steps_of(history)
    }
  }

  if step.state == 0 { @first.push(needed) } else { @later.get_or_insert(step, []).push(needed) }
}

// The claims are written in terms of these definitions, which are never compiled.

internal spec fn Ties.allow(self, cut: [Int]) -> Bool { @draft().allow(cut) }

internal spec fn Ties.are_followed(self, cut: [Int]) -> Bool { @draft().are_followed(cut) }

internal spec fn Ties.fit(self, history: History) -> Bool { @draft().need_steps_of(history) }

spec fn Ties.draft(self) -> Draft { Draft { first: @first, later: @later } }

spec fn Draft.allow(self, cut: [Int]) -> Bool {
  (every needed in @first { includes(cut, needed) }) and @are_followed(cut)
}

spec fn Draft.are_followed(self, cut: [Int]) -> Bool {
  every step, events in @later {
    if includes(cut, step) {
      every needed in events { includes(cut, needed) }
    }
  }
}

spec fn Draft.need_steps_of(self, history: History) -> Bool {
  (every needed in @first { history.has_process_of(needed) }) and every _, events in @later {
    every needed in events { history.has_process_of(needed) }
  }
}

spec fn is_within_limit(bound: Bound, channel: Channel, cut: [Int]) -> Bool {
  (bound.load(channel, cut) >= bound.needed) == bound.wanted
}
