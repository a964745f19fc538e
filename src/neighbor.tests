import ./samples { ann, ann_public, at, bob, bob_public, sam, tom }

fn question(sender: NodeId, recipient: NodeId = sam) -> Packet {
  Packet { sender, recipient, round: 3, body: :where_am_i }
}

fn relayed(sender: NodeId, recipient: NodeId, relay: NodeId = sam) -> Packet {
  Packet { sender, recipient, relay, round: 3, body: :got_offer }
}

test "a neighbor tells a peer the address that it saw" {
  var neighbor = Neighbor(sam)
  packet = Packet { sender: sam, recipient: ann, round: 3, body: :you_are_at(at(ann_public)) }
  expect neighbor.receive(at(ann_public), question(ann))
    == :send(Datagram { destination: at(ann_public), packet })
}

test "a neighbor relays to wherever it last heard from the recipient" {
  var neighbor = Neighbor(sam)
  expect neighbor.receive(at(ann_public), relayed(ann, bob)) == :ignored(:unknown_recipient)
  _ = neighbor.receive(at(bob_public), question(bob))
  expect neighbor.receive(at("203.0.113.1:40001"), relayed(ann, bob))
    == :send(Datagram { destination: at(bob_public), packet: relayed(ann, bob) })
  expect neighbor.receive(at(bob_public), relayed(bob, ann))
    == :send(Datagram { destination: at("203.0.113.1:40001"), packet: relayed(bob, ann) })
}

test "a neighbor ignores what was meant for another node" {
  var neighbor = Neighbor(sam)
  expect neighbor.receive(at(ann_public), question(ann, tom)) == :ignored(:wrong_node)
  expect neighbor.receive(at(ann_public), relayed(ann, bob, tom)) == :ignored(:wrong_node)
}
