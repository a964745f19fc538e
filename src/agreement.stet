// Proves the rules that involve both peers. The command doesn't use this module. A LoggedPeer is a
// real Peer with a log of its packets, and the lemmas at the end compare two such logs. Packets may
// be lost, repeated, delayed, reordered, or arrive from any address.
import addr { Endpoint }
import ./candidates { Offer, Path }
import ./evidence { Arrival }
import ./messages { Packet }
import ./peer { Peer, Round, Setup }

pub type LoggedPeer {
  pub readonly peer: Peer,
  pub readonly sent: List<Packet> = [],
  pub readonly heard: List<Arrival> = [],
}
  claim every packet in @sent { packet.round <= @peer.round.number }
  claim every round in @peer.past_rounds { round.number < @peer.round.number }
  claim every round in @peer.past_rounds {
    if round.stage is :checking(checking) { checking.checklist.role == @peer.setup.role }
  }
  claim @explains_offers(@peer.round)
  claim every round in @peer.past_rounds { @explains_offers(round) }

// The round's offers are the ones that were sent and heard in it.
spec fn LoggedPeer.explains_offers(self, round: Round) -> Bool {
  is_own_sent = every packet in @sent {
    if packet.round == round.number and packet.body is :offer(offer) {
      round.own_offer() == offer.value
    }
  }

  is_own_sent
    and if round.their_offer() is some(theirs) { @heard_offer(round.number, theirs) } else { true }
}

spec fn LoggedPeer.heard_offer(self, round: Int, theirs: Offer) -> Bool {
  @heard.any(
    arrival => arrival.packet.round == round
      and arrival.packet.body is :offer(offer)
      and offer.value == theirs
  )
}

pub fn LoggedPeer.new(take setup: Setup) -> LoggedPeer { LoggedPeer { peer: Peer(setup) } }

pub fn LoggedPeer.tick(edit self, now: Duration) {
  datagrams = @peer.tick(now)
  @sent.append(datagrams.map(datagram => datagram.packet))
}

pub fn LoggedPeer.receive(edit self, now: Duration, source: Endpoint, packet: Packet) {
  reaction = @peer.receive(now, source, packet)
  @heard.push(Arrival { role: @peer.setup.role, now, source, packet })
  if reaction is :send(datagram) { @sent.push(datagram.packet) }
}

pub fn LoggedPeer.send_data(edit self) {
  if @peer.send_data() is some(datagram) { @sent.push(datagram.packet) }
}

// All that's assumed of the network and the neighbors: they make up nothing but news of an address.
pub spec fn LoggedPeer.hears_only(self, partner: LoggedPeer) -> Bool {
  every arrival in @heard {
    arrival.packet.body is :you_are_at(_) or partner.sent.has(arrival.packet)
  }
}

pub spec fn are_partners(a: LoggedPeer, b: LoggedPeer) -> Bool {
  a.peer.setup.role != b.peer.setup.role and a.hears_only(b) and b.hears_only(a)
}

// Wherever both got as far as checking, they're ranking the paths of the same two offers.
pub proof fn peers_hold_the_same_offers(a: LoggedPeer, b: LoggedPeer) {
  require are_partners(a, b)

  claim every ours in a.peer.past_rounds + [a.peer.round] {
    every theirs in b.peer.past_rounds + [b.peer.round] {
      if ours.number == theirs.number
          and ours.stage is :checking(first)
          and theirs.stage is :checking(second) {
        first.offers == second.offers
      }
    }
  }
}
