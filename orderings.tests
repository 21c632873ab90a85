import ./links { link }

test "an ordering sends each message before it's received" {
  history = History.new([2, 2], [link(1, 1, 0, 1), link(0, 2, 1, 2)])
  expect ordering_through(history, []) == [1, 0, 0, 1]
}

test "a milestone comes before the steps that it doesn't depend on" {
  history = History.new([2, 1, 1], [link(0, 1, 2, 1)])
  expect ordering_through(history, [Event { process: 2, state: 1 }]) == [0, 2, 0, 1]
}

test "a cycle is reported without the links that only lead to it" {
  links = [link(1, 1, 0, 1), link(1, 2, 2, 1), link(2, 2, 3, 1), link(3, 1, 1, 1)]
  for idle in 0..5 {
    history = History.new([1, 2, 2, 1].list() + List.filled(idle, 0), links.list())
    _ = ordering_through(history, []) catch cycle {
      expect [[1, 2, 3], [2, 3, 1], [3, 1, 2]].any(rotation => cycle.links == rotation)
      continue
    }

    expect false
  }
}

test "a message from a process's own future is a cycle" {
  expect ordering_through(History.new([2], [link(0, 2, 0, 1)]), []) fails Cycle { links: [0] }
}
