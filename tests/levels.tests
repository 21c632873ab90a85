// A second plain reading of the spec, for logs that have too many orderings to list. It lists every
// snapshot, in levels by the number of steps taken (Cooper and Marzullo), and calls nothing of the
// package's.
import random
import snapshots { Condition, Message, Process, Verdict }
import ./model { Run }

// Plays out a run, so that its messages have no cycle. Most steps keep their state, and a message
// may be long delayed or overtaken. The messages are listed in no order.
pub fn played_run(edit rng: random.Rng, count: Int, steps: Int) -> Run {
  var processes =
    List.filled_by(count, number => Process { name: "p{number}", states: [rng.below(3)] })

  var past = processes.map(process => (process.name, 0)), messages = List<Message>()
  chattiness = 1 + rng.below(3)
  restlessness = 1 + rng.below(4)
  for _ in 0..steps {
    edit process = processes[rng.below(count)]
    received = process.states.size
    process.states.push(
      if rng.below(4) < restlessness { rng.below(3) } else { process.states[received - 1] }
    )

    past.push((process.name, received))
    for _ in 0..rng.below(chattiness + 1) {
      delay = rng.below(if rng.below(8) == 0 { past.size } else { min(past.size, 6) })
      (sender, sent) = past[past.size - 1 - delay]
      messages.push(Message { sender, sent, receiver: process.name, received })
    }
  }

  rng.shuffle(edit messages)
  Run { processes, messages }
}

// The snapshots that each number of steps can lead to.
pub data Levels { run: Run, snapshots: List<Set<List<Int>>> }

pub fn Levels.new(run: Run) -> Levels {
  links = run.messages.filter(message => message.has_arrived).map(message => {
    (run.number_of(message.sender), message.sent, run.number_of(message.receiver), message.received)
  })

  var snapshots: List<Set<List<Int>>> = [Set.of([run.processes.map(_ => 0)])]
  for taken in 0..run.processes.sum(process => process.states.size - 1) {
    var level = successors(snapshots[taken])
    level.retain(cut => {
      (every number, state in cut { state < run.processes[number].states.size })
        and not links.any(((sender, sent, receiver, received)) => {
          cut[receiver] >= received and cut[sender] < sent
        })
    })

    snapshots.push(level)
  }

  Levels { run, snapshots }
}

fn successors(cuts: Set<List<Int>>) -> Set<List<Int>> {
  var found = Set<List<Int>>()
  for cut in cuts {
    for number in 0..cut.size {
      var next = copy cut
      next[number] += 1
      found.add(next)
    }
  }

  found
}

pub fn Levels.has_ordering(self) -> Bool { @snapshots.all(level => not level.is_empty()) }

// The name of the verdict that an endless budget has to give.
pub fn Levels.verdict_name(self, condition: Condition<Int>) -> Text {
  if not @snapshots.any(level => level.any(cut => @run.holds(condition, cut))) {
    return "impossible"
  }

  // These are the cuts that can be reached without meeting the condition on the way.
  var reached = copy @snapshots[0]
  for level in @snapshots {
    reached.retain(cut => level.has(cut) and not @run.holds(condition, cut))
    if reached.is_empty() { return "unavoidable" }
    reached = successors(reached)
  }

  "possible"
}

// Expects that the snapshot and the ordering in a verdict are what it says they are.
pub fn Levels.expect_evidence(self, verdict: Verdict, condition: Condition<Int>) {
  if verdict is :possible(cut, _) | :unavoidable(cut) | :undecided(some(cut), _) {
    expect @run.is_consistent(cut) and @run.holds(condition, cut)
  }

  if verdict is :impossible(steps) | :possible(_, steps) | :undecided(_, some(steps)) {
    expect steps.size == @snapshots.size - 1
    for taken, cut in @run.path_of(steps) {
      expect @snapshots[taken].has(cut) and not @run.holds(condition, cut)
    }
  }
}
