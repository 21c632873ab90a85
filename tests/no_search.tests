// Helpers for testing what the fast method finds by itself.
import snapshots { Condition, Logs, Process, Verdict, on_each }
import ./levels { Levels }
import ./model { Run }

pub fn is_odd(state: Int) -> Bool { state % 2 == 1 }

// No search could get through the 10^13 snapshots that the busy processes add.
pub fn check_with_no_search(run: Run, parts: [Condition<Int>]) -> Verdict {
  busy = List.filled_by(10, number => Process {
    name: "busy{number}",
    states: List.filled_by(21, at => at),
  })

  all_odd = on_each(busy.map(process => process.name), is_odd)
  Logs.new(run.processes + busy, run.messages).check(:all_of(parts + all_odd), 100_000)
}

// Returns whether the parts are impossible.
pub fn expect_no_search(run: Run, parts: [Condition<Int>]) -> Bool {
  verdict = check_with_no_search(run, parts)
  if Levels.new(run).verdict_name(:all_of(parts)) == "impossible" {
    expect verdict is :impossible(_)
    return true
  }

  expect verdict.witness() is some(cut)
    and cut[run.processes.size..].all(is_odd)
    and run.is_consistent(cut[..run.processes.size])
    and run.holds(:all_of(parts), cut)
  false
}

// Whether README.md promises that the part needs no search.
pub fn is_simple(condition: Condition<Int>) -> Bool {
  match condition {
    :in_flight(needed, pick) | :none_of([:in_flight(needed, pick)]) =>
      needed <= 1 or (pick.sender is not none and pick.receiver is not none)
    :total_in_flight(_, pick) | :none_of([:total_in_flight(_, pick)]) =>
      pick.sender is not none and pick.receiver is not none
    else => true
  }
}
