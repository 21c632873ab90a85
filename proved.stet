// This file is only here for its proofs, and the package's users can't import it.
import ./snapshots { Condition, Logs, Message, Process, Verdict }

// A generic function is proved for the types and the stored functions that the package gives it.
// These tests look their states up in a list, so between them they stand for any test on Ints.
fn is_listed(state: Int, passing: [Int]) -> Bool { passing.has(state) }

fn are_listed(states: [read Int], passing: [List<Int>]) -> Bool {
  passing.any(row => row.size == states.size and every i in 0..row.size { row[i] == states[i] })
}

pub fn any_local(name: Str, passing: [Int]) -> Condition<Int> {
  :local(name, is_listed(_, passing))
}

pub fn any_joint(names: [Text], passing: [List<Int>]) -> Condition<Int> {
  :joint(names, are_listed(_, passing))
}

pub fn load(take processes: List<Process<Int>>, messages: [Message]) -> Logs<Int> {
  Logs.new(processes, messages)
}

// This can't be claimed of Logs.check itself, since an importer's tests may panic. These can't.
pub fn check(logs: Logs<Int>, condition: Condition<Int>, budget: Size) -> Verdict {
  claim never panics except ["deep recursion"]

  logs.check(condition, budget)
}
