// Why the turns of an ordering lose nothing of it.
part of snapshots

proof fn turn_is_replayed(turns: [Event], turn: Event, steps: [Int], done: Int) {
  require 0 <= done <= steps.size and replayed(turns) == steps[..done]
  require turn.state == steps.count_of(turn.process)
    and every at in done..steps.size { steps[at] == turn.process }
  claim replayed(turns + [turn]) == steps

  prove steps[done..].count_of(turn.process) == steps.size - done
}
