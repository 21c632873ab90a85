import random
import ./history { Link }
import ./links { link }
import ./search { explore }

// Plays out a run, so that its links have no cycle. Most messages arrive soon after they're sent.
fn random_history(edit rng: random.Rng) -> History {
  var end = List.filled(2 + rng.below(4), 0), links = List<Link>(), past = List<(Int, Int)>()
  chattiness = rng.below(5)
  for _ in 0..rng.below(40) {
    process = rng.below(end.size)
    end[process] += 1
    past.push((process, end[process]))
    for _ in 0..rng.below(chattiness + 1) {
      (sender, sent) = past[past.size - 1 - rng.below(min(past.size, 5))]
      links.push(link(sender, sent, process, end[process]))
    }
  }

  History.new(end, links)
}

// Several parts may be on one process. Most are false at both ends, where a true one is easy.
fn random_part(edit rng: random.Rng, history: History) -> Formula<Int> {
  process = rng.below(history.end.size)
  last = history.end[process]
  holds = List.filled_by(last + 1, state => rng.below(8) < if 0 < state < last { 5 } else { 1 })
  :term(:local(Part { process, holds }))
}

// The proofs show that the fast method is never wrong, and this that it never needs the search.
test "the fast method settles every list of parts, as the search does" {
  var rng = random.new(3), kinds = Map<(Bool, Bool), Int>()
  for _ in 0..20_000 {
    history = random_history(edit rng)
    parts = List.filled_by(2 + rng.below(4), _ => random_part(edit rng, history))
    formula: Formula<Int> = :at_least(parts.size, parts)
    var fast = Findings {}, searched = Findings {}, budget = Budget.new(10_000_000)
    expect try_to_settle(history, formula, edit fast, edit budget)
    explore(history, formula, edit searched, edit budget)
    expect (fast.witness is none) == (searched.witness is none)
    expect fast.witness is none or (fast.avoiding is none) == (searched.avoiding is none)
    kinds.increment((searched.witness is none, searched.avoiding is none))
  }

  expect kinds.size == 3 and kinds.all((_, count) => count > 2000)
}
