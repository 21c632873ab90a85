import ./history { Event, Link }

internal fn link(sender: Int, sent: Int, receiver: Int, received: Int) -> Link {
  Link {
    sent: Event { process: sender, state: sent },
    received: Event { process: receiver, state: received },
  }
}
