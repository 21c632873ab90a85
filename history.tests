import ./links { link }

fn History.first_awaited(self, cut: [Int], process: Int) -> Int? {
  var passed = 0
  @awaited(cut, process, edit passed)
}

test "a step waits until its message has been sent" {
  history = History.new([2, 1], [link(0, 2, 1, 1)])
  expect history.start() == [0, 0]
  expect history.first_awaited([0, 0], 0) is none
  expect history.first_awaited([1, 0], 1) == 0
  expect history.first_awaited([2, 0], 1) is none
}

test "a step that receives a batch waits for each of it in turn, and keeps its place" {
  history = History.new([3, 1], [link(0, 1, 1, 1), link(0, 3, 1, 1), link(0, 2, 1, 1)])
  var passed = 0
  expect history.awaited([0, 0], 1, edit passed) == 0 and passed == 0
  expect history.awaited([2, 0], 1, edit passed) == 1 and passed == 1
  expect history.awaited([3, 0], 1, edit passed) is none and passed == 3
}

test "a step may receive what it sends itself, but not what it sends later" {
  expect History.new([2], [link(0, 1, 0, 1)]).first_awaited([0], 0) is none
  expect History.new([2], [link(0, 2, 0, 1)]).first_awaited([0], 0) == 0
}
