// What a peer is told before the call, and how it addresses its packets.
part of peer

pub data Setup {
  id: NodeId,
  role: Role,
  local: Endpoint,
  partner: NodeId,
  neighbors: Map<NodeId, Endpoint>,
  timing: Timing,
}

// A packet for a relay can land here if this peer has the same private address as that relay.
fn Setup.is_addressed(self, source: Endpoint, packet: Packet) -> Bool {
  if packet.relay is some(relay) and @neighbors.get(relay) != source { return false }
  is_expected = if packet.body is :you_are_at(_) {
    @neighbors.has(packet.sender)
  } else {
    packet.sender == @partner
  }

  packet.recipient == @id and is_expected
}

fn Setup.send_on(self, path: Path, round: Int, take body: Body) -> Datagram {
  packet = Packet { sender: @id, recipient: @partner, round, body }
  match path {
    :direct(pair) => Datagram { destination: pair.end(@role.other()).endpoint, packet }
    :relay(relay) => {
      destination = @neighbors.get(relay) else panic("a relay is a neighbor of both peers")
      Datagram { destination, packet: Packet { ..packet, relay } }
    }
  }
}

fn Setup.question(self, neighbor: NodeId, round: Int) -> Datagram {
  destination = @neighbors.get(neighbor) else panic("only a known neighbor is asked")
  packet = Packet { sender: @id, recipient: neighbor, round, body: :where_am_i }
  Datagram { destination, packet }
}

// A reply goes back the way that its packet came.
fn reply(source: Endpoint, to: Packet, take body: Body) -> Reaction {
  packet = Packet {
    sender: to.recipient,
    recipient: to.sender,
    relay: to.relay,
    round: to.round,
    body,
  }

  :send(Datagram { destination: source, packet })
}
