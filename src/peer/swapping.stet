// A round's second stage, in which the peers send each other their offers.
part of peer

pub data Swapping {
  own: Frozen<Offer>,
  theirs: Frozen<Offer>? = none,
  is_acknowledged: Bool = false,
  due: Duration = 0s,
}

// A peer doesn't know which neighbors its partner has, so the offer goes through all of its own.
// It's repeated even once acknowledged, to keep the openings that the partner's offer has to come
// by.
fn Swapping.offer(edit self, now: Duration, setup: Setup, round: Int) -> List<Datagram> {
  claim every sent in result {
    sent.packet.body == :offer(@own) and sent.packet.round == round
  }

  if now < @due { return [] }
  @due = now + setup.timing.retry
  var offers = List<Datagram>()
  for relay, destination in setup.neighbors {
    packet = Packet { sender: setup.id, recipient: setup.partner, relay, round, body: :offer(@own) }
    offers.push(Datagram { destination, packet })
  }

  offers
}

fn Swapping.receive(edit self, source: Endpoint, packet: Packet) -> Reaction {
  match packet.body {
    :offer(offer) => {
      @theirs = offer
      reply(source, packet, :got_offer)
    }
    :got_offer => {
      @is_acknowledged = true
      :accepted
    }
    :where_am_i | :you_are_at(_) => :accepted
    :check(_) | :answer(_) | :application_data(_) => :ignored(:too_early)
  }
}
