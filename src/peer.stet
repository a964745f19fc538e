// The rules of a peer. It works in rounds, each of which asks the neighbors for its addresses,
// swaps offers with its partner, and checks the paths that those make. It has no clock or socket of
// its own: it's given the time and each packet, and returns what to send.
import addr { Endpoint }
import ./candidates { NodeId, Offer, Offers, Role }
import ./checklist { Checklist, Timing }
import ./messages { Body, Datagram, Packet, Reaction }

pub data Setup {
  id: NodeId,
  role: Role,
  local: Endpoint,
  partner: NodeId,
  neighbors: Map<NodeId, Endpoint>,
  timing: Timing,
}

pub data Asking { seen_by: Map<NodeId, Endpoint> = Map(), tries: Int = 0, due: Duration = 0s }

pub data Swapping {
  own: Offer,
  theirs: Offer? = none,
  is_acknowledged: Bool = false,
  due: Duration = 0s,
}

pub data Checking { offers: Offers, checklist: Checklist }

pub type Stage = asking(Asking) | swapping(Swapping) | checking(Checking)

pub data Round { number: Int, began: Duration, stage: Stage = :asking(Asking {}) }

pub type Peer {
  pub readonly setup: Setup,
  pub readonly round: Round = Round { number: 1, began: 0s },
}

pub fn Peer.new(take setup: Setup) -> Peer { Peer { setup } }

// When `tick` next has something to do. It may be in the past.
pub fn Peer.next_deadline(self) -> Duration? {
  match @round.stage {
    :asking(asking) => asking.due
    :swapping(swapping) => swapping.due
    :checking(_) => none
  }
}

// Returns the packets that are due.
pub fn Peer.tick(edit self, now: Duration) -> List<Datagram> {
  @advance(now)
  number = @round.number
  match edit @round.stage {
    :asking(asking) => asking.ask(now, @setup, number)
    :swapping(swapping) => swapping.offer(now, @setup, number)
    :checking(_) => []
  }
}

pub fn Peer.receive(edit self, now: Duration, source: Endpoint, packet: Packet) -> Reaction {
  if not @setup.is_addressed(source, packet) { return :ignored(:wrong_node) }
  if packet.round != @round.number { return :ignored(:other_round) }
  reaction: Reaction = match edit @round.stage {
    :asking(asking) => asking.receive(packet)
    :swapping(swapping) => swapping.receive(source, packet)
    :checking(_) => if packet.body is :offer(_) {
      reply(source, packet, :got_offer)
    } else {
      :accepted
    }
  }

  @advance(now)
  reaction
}

// Moves to the next stage if this one is finished.
fn Peer.advance(edit self, now: Duration) {
  match @round.stage {
    :asking(asking) => if asking.is_finished(now, @setup) {
      @round.stage = :swapping(Swapping { own: asking.make_offer(@setup) })
    }
    // Waiting for the acknowledgment too makes both peers start their checks at about the same
    // time.
    :swapping(swapping) => if swapping.is_acknowledged and swapping.theirs is some(theirs) {
      offers = Offers.held_by(@setup.role, swapping.own, theirs)
      @round.stage = :checking(Checking { checklist: Checklist(@setup.role, offers), offers })
    }
    :checking(_) => {}
  }
}

// A packet for a relay can land here if this peer has the same private address as that relay.
fn Setup.is_addressed(self, source: Endpoint, packet: Packet) -> Bool {
  if packet.relay is some(relay) and @neighbors.get(relay) != source { return false }
  is_expected = if packet.body is :you_are_at(_) {
    @neighbors.has(packet.sender)
  } else {
    packet.sender == @partner
  }

  packet.recipient == @id and is_expected
}

// A reply goes back the way that its packet came.
fn reply(source: Endpoint, to: Packet, take body: Body) -> Reaction {
  packet = Packet {
    sender: to.recipient,
    recipient: to.sender,
    relay: to.relay,
    round: to.round,
    body,
  }

  :send(Datagram { destination: source, packet })
}

fn Asking.ask(edit self, now: Duration, setup: Setup, round: Int) -> List<Datagram> {
  if now < @due { return [] }
  @tries += 1
  @due = now + setup.timing.retry
  var questions = List<Datagram>()
  for neighbor, destination in setup.neighbors {
    if @seen_by.has(neighbor) { continue }
    packet = Packet { sender: setup.id, recipient: neighbor, round, body: :where_am_i }
    questions.push(Datagram { destination, packet })
  }

  questions
}

fn Asking.receive(edit self, packet: Packet) -> Reaction {
  :you_are_at(endpoint) = packet.body else return :ignored(:too_early)
  @seen_by[packet.sender] = endpoint
  :accepted
}

fn Asking.is_finished(self, now: Duration, setup: Setup) -> Bool {
  @seen_by.size == setup.neighbors.size or (@tries >= setup.timing.tries and @due <= now)
}

fn Asking.make_offer(self, setup: Setup) -> Offer {
  neighbors = setup.neighbors.keys().filter(neighbor => @seen_by.has(neighbor))
  observed = Set.of(neighbors.filter_map(neighbor => @seen_by.get(neighbor))).keys()
  Offer { local: setup.local, observed, neighbors }
}

// A peer doesn't know which neighbors its partner has, so the offer goes through all of its own.
// It's repeated even once acknowledged, to keep the openings that the partner's offer has to come
// by.
fn Swapping.offer(edit self, now: Duration, setup: Setup, round: Int) -> List<Datagram> {
  if now < @due { return [] }
  @due = now + setup.timing.retry
  var offers = List<Datagram>()
  for relay, destination in setup.neighbors {
    packet = Packet { sender: setup.id, recipient: setup.partner, relay, round, body: :offer(@own) }
    offers.push(Datagram { destination, packet })
  }

  offers
}

fn Swapping.receive(edit self, source: Endpoint, packet: Packet) -> Reaction {
  match packet.body {
    :offer(offer) => {
      @theirs = offer
      reply(source, packet, :got_offer)
    }
    :got_offer => {
      @is_acknowledged = true
      :accepted
    }
    :where_am_i | :you_are_at(_) => :accepted
    :check(_) | :answer(_) | :application_data(_) => :ignored(:too_early)
  }
}
