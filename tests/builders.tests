import snapshots { Condition, Logs, Message, Pick, Process }

pub fn message(
  sender: Str,
  sent: Int,
  receiver: Str,
  received: Int,
  kind: Str = "",
  value: Int = 0,
) -> Message {
  Message { sender, sent, receiver, received, kind, value }
}

// Each log is a word, with a letter for each state. The processes are named a, b, c and so on.
pub fn logs_of(words: [Str], messages: [Message] = []) -> Logs<Char> {
  processes = List.filled_by(words.size, number => Process {
    name: "{Char(u8('a' + number))}",
    states: words[number].char_list(),
  })

  Logs.new(processes, messages)
}

pub const a_to_b = Pick { sender: "a", receiver: "b" }

pub fn total(needed: Int, pick: Pick = a_to_b) -> Condition<Char> { :total_in_flight(needed, pick) }

pub fn is_leader(state: Char) -> Bool { state == 'L' }

pub fn spell(states: [read Char], word: Str) -> Bool {
  states.map(state => "{state}").join("") == word
}

pub fn add_up_to(states: [read Int], total: Int) -> Bool { states.sum(state => state) == total }

pub fn always_passes(_states: [read Char], _messages: [read Message]) -> Bool { true }

pub fn is_down(state: Text) -> Bool { state == "down" }

// Whether the balances and the payments fail to add up to 1,000.
pub fn is_off(balances: [read Int], payments: [read Message]) -> Bool {
  balances.sum(balance => balance) + payments.sum(payment => payment.value) != 1000
}
