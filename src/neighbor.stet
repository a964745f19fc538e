// The rules of a neighbor. It tells a peer what address it appears to have, and passes packets
// between peers that it has heard from.
import addr { Endpoint }
import ./candidates { NodeId }
import ./messages { Datagram, Packet, Reaction }

pub type Neighbor { id: NodeId, last_seen: Map<NodeId, Endpoint> = Map() }

pub fn Neighbor.new(id: NodeId) -> Neighbor { Neighbor { id } }

pub fn Neighbor.receive(edit self, source: Endpoint, packet: Packet) -> Reaction {
  // A neighbor never alters what it relays, and makes up nothing but an answer about an address.
  claim if result is :send(datagram) {
    datagram.packet == packet
      or (packet.body is :where_am_i and datagram.packet.body == :you_are_at(source))
  }

  // It does answer a question, and does relay to wherever it last heard from the recipient.
  spec is_asked = packet.recipient == old @id and packet.body is :where_am_i
  claim if is_asked {
    result is :send(datagram)
      and datagram.destination == source
      and datagram.packet.body == :you_are_at(source)
  } else if packet.relay == @id and @last_seen.get(packet.recipient) is some(destination) {
    result == :send(Datagram { destination, packet })
  } else {
    result is :ignored(_)
  }

  claim every node: NodeId {
    is_heard = node == packet.sender and (is_asked or packet.relay == @id)
    if is_heard {
      @last_seen.get(node) == source
    } else {
      @last_seen.get(node) == (old @last_seen).get(node)
    }
  }

  is_question = packet.recipient == @id and packet.body is :where_am_i
  if not is_question and packet.relay != @id { return :ignored(:wrong_node) }

  // Any packet updates the address, so a relayed path survives a change of opening.
  @last_seen[packet.sender] = source
  if is_question {
    body = messages.Body.you_are_at(source)
    answer = Packet { sender: @id, recipient: packet.sender, round: packet.round, body }
    return :send(Datagram { destination: source, packet: answer })
  }

  destination = @last_seen.get(packet.recipient) else return :ignored(:unknown_recipient)
  :send(Datagram { destination, packet })
}
