// Proves the rules that involve both peers. The command doesn't use this module. A LoggedPeer is a
// real Peer with a log of its packets, and the lemmas at the end compare two such logs. Packets may
// be lost, repeated, delayed, reordered, or arrive from any address.
import addr { Endpoint }
import ./candidates { Offer, Path }
import ./evidence { Arrival, stated_standing }
import ./messages { Packet }
import ./peer { Peer, Round, Setup }

pub type LoggedPeer {
  pub readonly peer: Peer,
  pub readonly sent: List<Packet> = [],
  pub readonly heard: List<Arrival> = [],
  pub readonly accepted: List<Packet> = [],

  // How far the rounds and the logs had got when the peer last moved.
  pub readonly rounds_before_move: Int = 0,
  pub readonly sent_before_move: Size = 0,
  pub readonly accepted_before_move: Size = 0,
}
  claim every arrival in @heard { arrival.role == @peer.setup.role }
  claim every packet in @sent { packet.round <= @peer.round.number }
  claim every round in @peer.past_rounds { round.number < @peer.round.number }
  claim every round in @peer.past_rounds {
    if round.stage is :checking(checking) { checking.checklist.role == @peer.setup.role }
  }
  claim @explains_offers(@peer.round)
  claim every round in @peer.past_rounds { @explains_offers(round) }

  // All that it believes of a path, it has heard in this round.
  claim every path: Path {
    trial = @peer.round.trial(path)
    number = @peer.round.number
    (not trial.is_answered or @heard_answer(number, path))
      and (not trial.is_peer_answered or @heard_success(number, path))
      and (not trial.is_peer_choice or @heard_choice(number, path))
  }

  // All that it has said of a path was true when it said it.
  claim every packet in @sent {
    every path: Path { @had_grounds(packet, path) }
  }

  // It shows one choice in each round.
  claim every packet in @sent {
    if packet.round == @peer.round.number and choice_shown(packet) is some(path) {
      @peer.round.choice() == path
    }
  }
  claim every first in @sent {
    every second in @sent {
      if first.round == second.round
          and choice_shown(first) is some(one)
          and choice_shown(second) is some(other) {
        one == other
      }
    }
  }

  claim every packet in @accepted {
    if packet.body is :application_data(path) {
      @heard_answer(packet.round, path) and @heard_success(packet.round, path)
    }
  }

  // No round has packets from both before and after a move.
  claim @rounds_before_move < @peer.round.number
  claim @sent_before_move <= @sent.size and @accepted_before_move <= @accepted.size
  claim every at, packet in @sent {
    (at < @sent_before_move) == (packet.round <= @rounds_before_move)
  }
  claim every at, packet in @accepted {
    if at >= @accepted_before_move { packet.round > @rounds_before_move }
  }

pub spec fn LoggedPeer.sent_since_move(self, packet: Packet) -> Bool {
  @sent[@sent_before_move..].has(packet)
}

pub spec fn LoggedPeer.accepted_since_move(self, packet: Packet) -> Bool {
  @accepted[@accepted_before_move..].has(packet)
}

pub spec fn LoggedPeer.heard_check(self, round: Int, path: Path) -> Bool {
  @heard.any(arrival => arrival.packet.round == round and arrival.is_check_of(path))
}

pub spec fn LoggedPeer.heard_answer(self, round: Int, path: Path) -> Bool {
  @heard.any(arrival => arrival.packet.round == round and arrival.is_answer_on(path))
}

spec fn LoggedPeer.heard_success(self, round: Int, path: Path) -> Bool {
  @heard.any(
    arrival => arrival.packet.round == round and arrival.word_on(path) is some(:answered | :chosen)
  )
}

spec fn LoggedPeer.heard_choice(self, round: Int, path: Path) -> Bool {
  @heard.any(arrival => arrival.packet.round == round and arrival.word_on(path) == :chosen)
}

spec fn choice_shown(packet: Packet) -> Path? {
  match packet.body {
    :check(check) if check.standing == :chosen => check.path
    :answer(answer) if answer.standing == :chosen => answer.path
    :application_data(path) => path
    else => none
  }
}

spec fn LoggedPeer.had_grounds(self, packet: Packet, path: Path) -> Bool {
  round = packet.round
  says_it_arrived =
    packet.body is :answer(answer) and answer.path == path and answer.arrived_by == path
  says_it_succeeded = stated_standing(packet.body, path) is some(:answered | :chosen)
  (not says_it_arrived or @heard_check(round, path))
    and (not says_it_succeeded or @heard_answer(round, path))
    and (packet.body != :application_data(path)
      or (@heard_answer(round, path)
        and @heard_success(round, path)
        and @heard_choice(round, path)))
}

// The round's offers are the ones that were sent and heard in it.
spec fn LoggedPeer.explains_offers(self, round: Round) -> Bool {
  is_own_sent = every packet in @sent {
    if packet.round == round.number and packet.body is :offer(offer) {
      round.own_offer() == offer.value
    }
  }

  is_own_sent
    and if round.their_offer() is some(theirs) { @heard_offer(round.number, theirs) } else { true }
}

spec fn LoggedPeer.heard_offer(self, round: Int, theirs: Offer) -> Bool {
  @heard.any(
    arrival => arrival.packet.round == round
      and arrival.packet.body is :offer(offer)
      and offer.value == theirs
  )
}

pub fn LoggedPeer.new(take setup: Setup) -> LoggedPeer { LoggedPeer { peer: Peer(setup) } }

pub fn LoggedPeer.tick(edit self, now: Duration) {
  datagrams = @peer.tick(now)
  @sent.append(datagrams.map(datagram => datagram.packet))
}

pub fn LoggedPeer.receive(edit self, now: Duration, source: Endpoint, packet: Packet) {
  reaction = @peer.receive(now, source, packet)
  @heard.push(Arrival { role: @peer.setup.role, now, source, packet })
  if reaction is not :ignored(_) { @accepted.push(packet) }
  if reaction is :send(datagram) { @sent.push(datagram.packet) }
}

pub fn LoggedPeer.resume(edit self, now: Duration) { @peer.resume(now) }

pub fn LoggedPeer.move(edit self, now: Duration, local: Endpoint) {
  @rounds_before_move = @peer.round.number
  @sent_before_move = @sent.size
  @accepted_before_move = @accepted.size
  @peer.move(now, local)
}

pub fn LoggedPeer.send_data(edit self) {
  if @peer.send_data() is some(datagram) { @sent.push(datagram.packet) }
}

// All that's assumed of the network and the neighbors: they make up nothing but news of an address.
pub spec fn LoggedPeer.hears_only(self, partner: LoggedPeer) -> Bool {
  every arrival in @heard {
    arrival.packet.body is :you_are_at(_) or partner.sent.has(arrival.packet)
  }
}

pub spec fn are_partners(a: LoggedPeer, b: LoggedPeer) -> Bool {
  a.peer.setup.role != b.peer.setup.role and a.hears_only(b) and b.hears_only(a)
}

// Wherever both got as far as checking, they're ranking the paths of the same two offers.
pub proof fn peers_hold_the_same_offers(a: LoggedPeer, b: LoggedPeer) {
  require are_partners(a, b)

  claim every ours in a.peer.past_rounds + [a.peer.round] {
    every theirs in b.peer.past_rounds + [b.peer.round] {
      if ours.number == theirs.number
          and ours.stage is :checking(first)
          and theirs.stage is :checking(second) {
        first.offers == second.offers
      }
    }
  }
}

// Data is only sent or accepted on a path if, in that round, each peer's check arrived over that
// path and its answer came back over it.
pub proof fn data_needs_checks_both_ways(a: LoggedPeer, b: LoggedPeer, packet: Packet, path: Path) {
  require are_partners(a, b)
  require a.sent.has(packet) or a.accepted.has(packet), packet.body == :application_data(path)

  claim b.heard_check(packet.round, path) and a.heard_answer(packet.round, path)
  claim a.heard_check(packet.round, path) and b.heard_answer(packet.round, path)
}

// If a peer has sent or accepted data since it last moved, then the partner has had both its check
// of that path and its answer to the partner's check, and it sent both from its new place.
pub proof fn a_move_needs_new_checks(a: LoggedPeer, b: LoggedPeer, packet: Packet, path: Path) {
  require are_partners(a, b)
  require a.sent_since_move(packet) or a.accepted_since_move(packet)
  require packet.body == :application_data(path)

  claim b.heard.any(arrival => arrival.is_check_of(path) and a.sent_since_move(arrival.packet))
  claim b.heard.any(arrival => arrival.is_answer_on(path) and a.sent_since_move(arrival.packet))

  // The partner's answer to that check came back, and can't be one from an earlier place.
  claim a.heard_answer(packet.round, path)
  claim a.sent[..a.sent_before_move].all(earlier => earlier.round < packet.round)

  data_needs_checks_both_ways(a, b, packet, path)
}

// All of a round's data takes one path, whichever peer sends it.
pub proof fn peers_use_the_same_path(a: LoggedPeer, b: LoggedPeer, first: Packet, second: Packet) {
  require are_partners(a, b)
  require a.sent.has(first), a.sent.has(second) or b.sent.has(second), first.round == second.round

  claim if first.body is :application_data(one) and second.body is :application_data(other) {
    one == other
  }
}
