import ./links { link }
import ./ties { no_ties }

// Each word is a process, with an L for each state in which its part holds.
fn parts_of(words: [Str]) -> List<Part> {
  List.filled_by(words.size, process => Part {
    process,
    holds: words[process].char_list().map(state => state == 'L'),
  })
}

fn earliest_in(words: [Str], links: [history.Link]) -> List<Int>? {
  parts = parts_of(words)
  var budget = Budget.new(1000)
  earliest(
    History.new(words.map(word => word.size - 1), links),
    parts.map(part => part),
    no_ties,
    edit budget,
  )
}

test "with no messages, each part takes its first true state" {
  expect earliest_in(["..LL", "L.L"], []) == [2, 0]
  expect earliest_in(["..LL", "..."], []) is none
}

test "a receipt pulls its sender forward, and through it other processes" {
  links = [link(1, 1, 0, 1), link(2, 1, 1, 1)]
  expect earliest_in([".L", "LL", "L.L"], links) == [1, 1, 2]
  expect earliest_in([".L", "LL", "L.."], links) is none
}
