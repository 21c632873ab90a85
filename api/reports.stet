// Turns a verdict's numbers back into the tester's names and states. Each of these needs a snapshot
// or a verdict that came from the same logs.
part of snapshots

// The state of each process in a snapshot, in the order that the processes were given.
pub fn Logs.states_in(self, snapshot: [Int]) -> List<read State> {
  require snapshot.size == @processes.size
  claim result.size == snapshot.size
  claim every number, state in result {
    identical(state, @processes[number].states[snapshot[number]])
  }

  List.filled_by(snapshot.size, number => @processes[number].states[snapshot[number]])
}

// Says what a verdict found, for a person to read. `a[2]` is state 2 of the process named a.
pub fn Logs.describe(self, verdict: Verdict) -> Text {
  var lines = "{verdict}"
  if verdict.witness() is some(snapshot) { lines.add("\n  holds at: {@snapshot_text(snapshot)}") }

  // Any ordering avoids what's impossible, so there's nothing to learn from one.
  if verdict is not :impossible(_) and verdict.avoiding() is some(ordering) {
    lines.add("\n  avoided by: {@ordering_text(ordering)}")
  }

  lines
}

Verdict is Shown {
  fn text(self) -> Text {
    match self {
      :impossible(_) => "impossible"
      :possible(_, _) => "possible"
      :unavoidable(_) => "unavoidable"
      :undecided(_, _) => "undecided"
    }
  }
}

fn Logs.snapshot_text(self, snapshot: [Int]) -> Text {
  require snapshot.size == @processes.size

  List
    .filled_by(snapshot.size, number => "{@processes[number].name}[{snapshot[number]}]")
    .join(", ")
}

// Lists the state that each process runs to before another takes over.
fn Logs.ordering_text(self, ordering: [Int]) -> Text {
  if ordering.is_empty() { return "no steps" }
  var cut = @history.start(), turns = List<Text>()
  for at, number in ordering {
    cut[number] += 1
    if ordering.get(at + 1) != number { turns.push("{@processes[number].name} to [{cut[number]}]") }
  }

  turns.join(", ")
}
