// Rewrites simple counts as *ties*, each of which says that a snapshot with one step must also have
// another. "None in flight" ties each sending to a receipt, and "at least 2 in flight" ties the
// fifth receipt to the seventh sending. The fast method follows a tie as it does a message.
import ./budget { Budget, Exhausted }
import ./counts { Count, Tally }
import ./history { Event, History, includes }

// A step that's needed may be beyond the end of its log, and then no snapshot has it.
internal type Ties {
  // The steps that are needed from the start.
  pub readonly first: List<Event> = [],
  // The steps that each other step needs.
  pub readonly later: Map<Event, List<Event>> = Map(),
}
  claim every step, _ in @later { step.state > 0 }

internal const no_ties = Ties {}

// Adding a tie and looking one up both go through a Map, which takes longer than other looks.
const units_per_tie = 8
internal const units_per_lookup = 4

// Returns none if one of the counts is always false.
internal fn ties_for(history: History, counts: [read Count], edit budget: Budget) -> Ties?
    fails Exhausted {
  proved require every count in counts { count.can_read(history.end) and count.is_simple() }
  claim budget.left <= old budget.left
  claim if succeeds and result is some(ties) { ties.fit(history) }
  claim if succeeds {
    every cut: List<Int> {
      if history.is_cut(cut) {
        (result is some(ties) and ties.allow(cut)) == every count in counts { count.holds(cut) }
      }
    }
  }

  var ties = Ties {}
  for count in counts {
    if count.channels.is_empty() and (count.needed == 0) != count.wanted { return none }
    for channel in count.channels {
      budget.spend(units_per_tie * (1 + channel.sent.states.size))
      if count.wanted {
        ties.keep_ahead(history, channel.sent, channel.received, count.needed)
      } else {
        ties.keep_ahead(history, channel.received, channel.sent, 1 - count.needed)
      }
    }
  }

  ties
}

// Adds the ties that keep one tally at least `lead` ahead of another. The lead may be negative.
fn Ties.keep_ahead(edit self, history: History, ahead: Tally, behind: Tally, lead: Int) {
  for total in 0..behind.states.size + 1 {
    @add(behind.step_to(total, history), ahead.step_to(total + lead, history))
  }
}

fn Ties.add(edit self, step: Event, needed: Event) {
  if step.state == 0 { @first.push(needed) } else { @later.get_or_insert(step, []).push(needed) }
}

// The claims are written in terms of these definitions, which are never compiled.

internal spec fn Ties.allow(self, cut: [Int]) -> Bool {
  (every needed in @first { includes(cut, needed) }) and @are_followed(cut)
}

internal spec fn Ties.are_followed(self, cut: [Int]) -> Bool {
  every step, events in @later {
    if includes(cut, step) {
      every needed in events { includes(cut, needed) }
    }
  }
}

internal spec fn Ties.fit(self, history: History) -> Bool {
  (every needed in @first { history.has_process_of(needed) }) and every _, events in @later {
    every needed in events { history.has_process_of(needed) }
  }
}
