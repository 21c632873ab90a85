// Turns a verdict's numbers back into the tester's names and states. Each of these needs a snapshot
// or a verdict that came from the same logs.
part of snapshots

// The state of each process in a snapshot, in the order that the processes were given.
pub fn Logs.states_in(self, snapshot: [Int]) -> List<read State> {
  require snapshot.size == @processes.size
  claim result.size == snapshot.size
  claim every number, state in result {
    identical(state, @processes[number].states[snapshot[number]])
  }

  List.filled_by(snapshot.size, number => @processes[number].states[snapshot[number]])
}

// Says what a verdict found, for a person to read. `a[2]` is state 2 of the process named a.
pub fn Logs.describe(self, verdict: Verdict) -> Text {
  claim result == match verdict {
    :impossible(_) => "impossible"
    :possible(cut, steps) => "possible\n  holds at: {@snapshot_text(cut)}{@flights_line(cut)}\n  avoided by: {@ordering_text(steps)}"
    :unavoidable(cut) => "unavoidable\n  holds at: {@snapshot_text(cut)}{@flights_line(cut)}"
    :undecided(none, none) => "undecided"
    :undecided(some(cut), none) =>
      "undecided\n  holds at: {@snapshot_text(cut)}{@flights_line(cut)}"
    :undecided(none, some(steps)) => "undecided\n  avoided by: {@ordering_text(steps)}"
    :undecided(some(cut), some(steps)) => "undecided\n  holds at: {@snapshot_text(cut)}{@flights_line(cut)}\n  avoided by: {@ordering_text(steps)}"
  }

  var lines = "{verdict}"
  if verdict.witness() is some(snapshot) {
    lines.add("\n  holds at: {@snapshot_text(snapshot)}{@flights_line(snapshot)}")
  }

  // Any ordering avoids what's impossible, so there's nothing to learn from one.
  if verdict is not :impossible(_) and verdict.avoiding() is some(ordering) {
    lines.add("\n  avoided by: {@ordering_text(ordering)}")
  }

  lines
}

Verdict is Shown {
  fn text(self) -> Text {
    match self {
      :impossible(_) => "impossible"
      :possible(_, _) => "possible"
      :unavoidable(_) => "unavoidable"
      :undecided(_, _) => "undecided"
    }
  }
}

fn Logs.snapshot_text(self, snapshot: [Int]) -> Text {
  require snapshot.size == @processes.size
  claim result.bytes
    == range_list(0, snapshot.size).map(number => @label(number, "[", snapshot[number])).join(", ")

  List
    .filled_by(snapshot.size, number => "{@processes[number].name}[{snapshot[number]}]")
    .join(", ")
}

fn Logs.flights_line(self, snapshot: [Int]) -> Text {
  spec shown = @in_flight(snapshot)

  claim if shown.size == 0 {
    result == ""
  } else {
    result.bytes == "\n  in flight: " + shown.map(message => message.flight_label()).join(", ")
  }

  messages = @in_flight(snapshot)
  if messages.is_empty() { return "" }
  "\n  in flight: {messages.map(message => message.flight_text()).join(", ")}"
}

fn Message.flight_text(self) -> Text {
  claim result.bytes == @flight_label()

  var text = "{@sender}[{@sent}] to {@receiver}[{@arrival_text()}]"
  if not @kind.is_empty() { text.add(" {@kind}") }
  if @value != 0 { text.add(" {@value}") }
  text
}

fn Logs.ordering_text(self, ordering: [Int]) -> Text {
  claim if ordering.size == 0 {
    result == "no steps"
  } else {
    result.bytes
      == @turns(ordering).map(turn => @label(turn.process, " to [", turn.state)).join(", ")
  }

  if ordering.is_empty() { return "no steps" }
  turns = @turns(ordering)

  // So looking up the names can't panic.
  prove every turn in turns { 0 <= turn.process < @processes.size }
  turns.map(turn => "{@processes[turn.process].name} to [{turn.state}]").join(", ")
}

// Lists the state that each process runs to before another takes over.
fn Logs.turns(self, ordering: [Int]) -> List<Event> {
  claim replayed(result) == ordering
  claim every turn in result { 0 <= turn.process < @processes.size }

  var cut = @history.start(), turns = List<Event>()
  spec var done = 0
  for at, number in ordering {
    invariant cut == states_after(@processes.size, ordering[..at])

    // The turns so far give the first `done` steps, and the steps since are all by one process.
    invariant 0 <= done <= at
      and replayed(turns) == ordering[..done]
      and (done == at
        or (at < ordering.size and every i in done..at { ordering[i] == ordering[at] }))

    cut[number] += 1
    if ordering.get(at + 1) != number {
      proof turn_is_replayed(
        turns,
        Event { process: number, state: cut[number] },
        ordering[..=at],
        done,
      )
      turns.push(Event { process: number, state: cut[number] })
      spec done = at + 1
    }
  }

  turns
}

// The claims are written in terms of these definitions, which are never compiled.

spec fn Logs.label(self, number: Int, opening: [u8], state: Int) -> [u8] {
  if 0 <= number < @processes.size {
    @processes[number].name.bytes + opening + signed_decimal(state) + "]"
  } else {
    []
  }
}

spec fn Message.flight_label(self) -> [u8] {
  @sender.bytes
    + "["
    + signed_decimal(@sent)
    + "] to "
    + @receiver.bytes
    + "["
    + (if @has_arrived { signed_decimal(@received) } else { "never".bytes })
    + "]"
    + (if @kind.size > 0 { " ".bytes + @kind.bytes } else { [] })
    + if @value != 0 { " ".bytes + signed_decimal(@value) } else { [] }
}

// The steps that a reader takes by running each process in turn up to the state that's given.
spec fn replayed(turns: [Event]) -> [Int] {
  last = turns.last() else return []
  before = replayed(turns[..turns.size - 1])
  before + range_list(before.count_of(last.process), last.state).map(_ => last.process)
}
