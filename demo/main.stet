// Asks whether two nodes could both have believed that they were in charge, in three versions of
// one failover, whether money could have gone missing between two accounts, and whether a sender
// keeps within a window of bytes.
import snapshots { Condition, Logs, Message, Pick, Process, on_each }

type Role = follower | leader

fn is_leader(role: Role) -> Bool { role == :leader }

fn check_failover(title: Str, messages: [Message]) {
  logs = Logs<Role>.new(
    [
      Process { name: "east", states: [:leader, :leader, :follower] },
      Process { name: "west", states: [:follower, :leader, :leader] },
    ],
    messages,
  )

  two_leaders: Condition<Role> = :at_least(2, on_each(logs.names(), is_leader))
  Console.print("{title}: {logs.describe(logs.check(two_leaders))}")
}

data Account { cents: Int }

fn total_is_below(accounts: [read Account], cents: Int) -> Bool {
  accounts.sum(account => account.cents) < cents
}

fn books_are_off(accounts: [read Account], payments: [read Message], cents: Int) -> Bool {
  accounts.sum(account => account.cents) + payments.sum(payment => payment.value) != cents
}

// No part of this condition can be judged from one log, so it's a joint test.
fn check_transfer() {
  logs = Logs.new(
    [
      Process { name: "payer", states: [Account { cents: 900 }, Account { cents: 400 }] },
      Process { name: "payee", states: [Account { cents: 100 }, Account { cents: 600 }] },
    ],
    [Message { sender: "payer", sent: 1, receiver: "payee", received: 1, kind: "pay", value: 500 }],
  )

  verdict = logs.check(:joint(["payer", "payee"], total_is_below(_, 1000)))
  Console.print("The books are short during a transfer: {logs.describe(verdict)}")
  if verdict.witness() is some(snapshot) {
    Console.print("  balances there: {logs.states_in(snapshot).map(account => account.cents)}")
  }

  // That's a false alarm, since the rest of the money is on its way. Money that never arrived
  // would be missing, so it isn't picked.
  payments = Pick { kind: "pay", has_arrived: true }
  audit = logs.check(:joint_in_flight(["payer", "payee"], payments, books_are_off(_, _, 1000)))
  Console.print("The books are off, counting the money in flight: {logs.describe(audit)}")
}

// The client sends three packets, and waits for the first to be acked before it sends the third.
fn check_window(window: Int) {
  logs = Logs<Int>.new(
    [
      Process { name: "client", states: [0, 1, 2, 3] },
      Process { name: "server", states: [0, 1, 2, 3] },
    ],
    [
      Message { sender: "client", sent: 1, receiver: "server", received: 1, value: 1000 },
      Message { sender: "client", sent: 2, receiver: "server", received: 2, value: 500 },
      Message { sender: "server", sent: 1, receiver: "client", received: 3, kind: "ack" },
      Message { sender: "client", sent: 3, receiver: "server", received: 3, value: 800 },
    ],
  )

  verdict = logs.check(:total_in_flight(window + 1, Pick { sender: "client", receiver: "server" }))
  Console.print("More than {window} bytes are outstanding: {logs.describe(verdict)}")
}

fn main() {
  check_failover("Two leaders, if east hands over as it steps down", [
    Message { sender: "east", sent: 2, receiver: "west", received: 1 },
  ])

  check_failover("Two leaders, if west takes over after a timeout", [])
  check_failover("Two leaders, if east steps down on hearing from west", [
    Message { sender: "west", sent: 1, receiver: "east", received: 2 },
  ])

  check_transfer()
  check_window(1500)
  check_window(1400)
}
