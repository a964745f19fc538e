// The terms that the claims about a peer use. None of this runs. What a packet shows about a path
// is in evidence.stet.
part of peer

// The round that `before` was in, as it is now or as it ended.
pub spec fn Peer.outcome(self, before: Peer) -> Round {
  if @round.number == before.round.number { @round } else { @past_rounds.last() else @round }
}

pub spec fn Round.own_offer(self) -> Offer? {
  match @stage {
    :asking(_) => none
    :swapping(swapping) => swapping.own.value
    :checking(checking) => checking.offers.made_by(checking.checklist.role)
  }
}

pub spec fn Round.their_offer(self) -> Offer? {
  match @stage {
    :asking(_) => none
    :swapping(swapping) => swapping.theirs?.value
    :checking(checking) => checking.offers.made_by(checking.checklist.role.other())
  }
}

pub spec fn Round.trial(self, path: Path) -> Trial {
  if @stage is :checking(checking) { checking.checklist.trial(path) } else { Trial { path } }
}

pub spec fn Round.schedule(self, path: Path) -> Schedule { @trial(path).schedule }

pub spec fn Round.choice(self) -> Path? {
  if @stage is :checking(checking) { checking.checklist.choice() } else { none }
}

pub spec fn Round.is_open(self, path: Path) -> Bool {
  @stage is :checking(checking) and checking.checklist.is_open(path)
}

pub spec fn Round.checks_began(self) -> Duration? {
  if @stage is :checking(checking) { checking.checklist.began } else { none }
}

pub spec fn Round.is_impatient(self) -> Bool {
  @stage is :checking(checking) and checking.checklist.is_impatient
}

pub spec fn Round.has_waited_enough(self, now: Duration) -> Bool {
  @stage is :checking(checking) and checking.checklist.has_waited_enough(now)
}

// It's checking, and the chosen path has failed, or every path has.
pub spec fn Round.is_lost(self) -> Bool {
  @stage is :checking(checking) and not checking.checklist.has_open_path()
}

pub spec fn Round.bears_out(self, path: Path, standing: Standing) -> Bool {
  @stage is :checking(checking) and checking.checklist.bears_out(path, standing)
}

// The partner sent it to us in this round, and a relayed one really came from its relay.
pub spec fn Peer.is_current(self, source: Endpoint, packet: Packet) -> Bool {
  packet.sender == @setup.partner
    and packet.recipient == @setup.id
    and packet.round == @round.number
    and if packet.relay is some(relay) { @setup.neighbors.get(relay) == source } else { true }
}

// It's for the partner, in this round, and it leaves by `path`.
pub spec fn Peer.sends_along(self, path: Path, sent: Datagram) -> Bool {
  sent.packet.sender == @setup.id
    and sent.packet.recipient == @setup.partner
    and sent.packet.round == @round.number
    and @setup.far_end(path) == sent.destination
    and if path is :relay(relay) { sent.packet.relay == relay } else { sent.packet.relay is none }
}

// The path that the first of these packets checks, if it's a check.
spec fn checked_path(datagrams: [Datagram]) -> Path? {
  if datagrams is [first, ..] and first.packet.body is :check(check) { check.path } else { none }
}

// A keepalive of a direct path, or its check after a silence, is followed by a question to the best
// relay. `was` is the path's schedule before that check.
spec fn Peer.relay_to_ask(self, path: Path, was: Schedule) -> NodeId? {
  :checking(checking) = @round.stage else return none
  is_asked = path is :direct(_) and @round.choice() == path and was is :resting(_) | :resumed(_)
  if is_asked { checking.checklist.best_relay() } else { none }
}

// It asks that neighbor for our address, in this round.
pub spec fn Peer.asks(self, neighbor: NodeId, sent: Datagram) -> Bool {
  @setup.neighbors.get(neighbor) == sent.destination
    and sent.packet
      == Packet { sender: @setup.id, recipient: neighbor, round: @round.number, body: :where_am_i }
}

// No path has been dropped, and no choice changed.
spec fn continues(checklist: Checklist, before: Checklist) -> Bool {
  keeps_paths = every known in before.trials {
    checklist.trials.any(trial => trial.path == known.path)
  }

  keeps_paths
    and if before.chosen is some(at) {
      checklist.chosen == at and checklist.trials[at].path == before.trials[at].path
    } else {
      true
    }
}

// What the spec asks of a path that carries data, applied to this round's checks.
pub spec fn Peer.allows_data(self, path: Path) -> Bool {
  @round.stage is :checking(checking) and checking.checklist.allows_data(path)
}

// Where this peer's packets on `path` go to, and its partner's come from.
pub spec fn Setup.far_end(self, path: Path) -> Endpoint? {
  match path {
    :direct(pair) => if @role == :caller { pair.callee.endpoint } else { pair.caller.endpoint }
    :relay(neighbor) => @neighbors.get(neighbor)
  }
}
