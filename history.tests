import ./links { link }

test "a step waits until its message has been sent" {
  history = History.new([2, 1], [link(0, 2, 1, 1)])
  expect history.start() == [0, 0]
  expect history.awaited([0, 0], 0) is none
  expect history.awaited([1, 0], 1) == 0
  expect history.awaited([2, 0], 1) is none
}

test "a step that receives a batch waits for the latest of it" {
  history = History.new([3, 1], [link(0, 1, 1, 1), link(0, 3, 1, 1), link(0, 2, 1, 1)])
  expect history.awaited([0, 0], 1) == 1
}

test "a step may receive what it sends itself, but not what it sends later" {
  expect History.new([2], [link(0, 1, 0, 1)]).awaited([0], 0) is none
  expect History.new([2], [link(0, 2, 0, 1)]).awaited([0], 0) == 0
}
