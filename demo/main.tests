import system { FakeLog, FakeStdout }

test "the demo shows each kind of verdict" {
  var stdout = FakeStdout.new()
  code = with Console = edit stdout, Log = FakeLog.new() { main() }
  expect code == 0
  expect stdout.out.utf8_lossy().lines() == [
    "Two leaders, if east hands over as it steps down: impossible",
    "Two leaders, if west takes over after a timeout: possible",
    "  holds at: east[0], west[1]",
    "  avoided by: east to [2], west to [2]",
    "Two leaders, if east steps down on hearing from west: unavoidable",
    "  holds at: east[0], west[1]",
    "  in flight: west[1] to east[2]",
    "The books are short during a transfer: unavoidable",
    "  holds at: payer[1], payee[0]",
    "  in flight: payer[1] to payee[1] pay 500",
    "  balances there: [400, 100]",
    "The books are off, counting the money in flight: impossible",
    "More than 1500 bytes are outstanding: impossible",
    "More than 1400 bytes are outstanding: possible",
    "  holds at: client[2], server[0]",
    "  in flight: client[1] to server[1] 1000, client[2] to server[2] 500",
    "  avoided by: client to [1], server to [1], client to [3], server to [3]",
  ]
}
