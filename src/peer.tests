import ./samples { ann, ann_local, ann_public, at, bob, home_offers, sam, tom }

const timing = Timing { pace: 50ms, retry: 250ms, tries: 2, keepalive: 15s }
const sam_public = "192.0.2.1:3478"
const tom_public = "192.0.2.2:3478"

fn new_ann() -> Peer {
  neighbors = Map.of_pairs([(sam, at(sam_public)), (tom, at(tom_public))])
  Peer(Setup { id: ann, role: :caller, local: at(ann_local), partner: bob, neighbors, timing })
}

fn Peer.hear_address(edit self, now: Duration, neighbor: NodeId) {
  source = @setup.neighbors.get(neighbor) else panic("not a neighbor")
  packet = Packet { sender: neighbor, recipient: ann, round: 1, body: :you_are_at(at(ann_public)) }
  expect @receive(now, source, packet) == :accepted
}

fn through_sam(take body: Body, round: Int = 1) -> Packet {
  Packet { sender: bob, recipient: ann, relay: sam, round, body }
}

fn swapping_ann() -> Peer {
  var peer = new_ann()
  for neighbor in [tom, sam] { peer.hear_address(0s, neighbor) }
  peer
}

test "a silent neighbor is asked again, and then left out of the offer" {
  var peer = new_ann()
  expect peer.tick(0s).map(sent => sent.packet.recipient) == [sam, tom]
  peer.hear_address(40ms, tom)
  expect peer.next_deadline() == 250ms
  expect peer.tick(250ms).map(sent => sent.packet.recipient) == [sam]

  offer = Offer { local: at(ann_local), observed: [at(ann_public)], neighbors: [tom] }
  sent = peer.tick(500ms)
  expect sent.map(datagram => datagram.destination) == [at(sam_public), at(tom_public)]
  expect sent.all(datagram => datagram.packet.body == :offer(offer))
}

test "an offer is repeated until the swap is complete" {
  var peer = swapping_ann()
  expect peer.tick(0s).size == 2 and peer.tick(249ms).is_empty() and peer.tick(250ms).size == 2
  _ = peer.receive(300ms, at(sam_public), through_sam(:got_offer))
  expect peer.tick(500ms).size == 2 and peer.round.stage is :swapping(_)
}

test "checks begin once each peer has the other's offer" {
  var peer = swapping_ann()
  bobs = through_sam(:offer(home_offers().callee))
  thanks = Packet { sender: ann, recipient: bob, relay: sam, round: 1, body: :got_offer }
  acknowledgment = Reaction.send(Datagram { destination: at(sam_public), packet: thanks })
  expect peer.receive(0s, at(sam_public), bobs) == acknowledgment
  expect peer.round.stage is :swapping(_)
  _ = peer.receive(0s, at(sam_public), through_sam(:got_offer))
  expect peer.round.stage is :checking(checking) and checking.offers == home_offers()

  // The first acknowledgment may have been lost.
  expect peer.receive(1s, at(sam_public), bobs) == acknowledgment
}

test "a packet is ignored if it's for someone else, or skipped its relay" {
  var peer = swapping_ann()
  packet = through_sam(:got_offer)
  expect peer.receive(0s, at(sam_public), Packet { ..packet, recipient: tom })
    == :ignored(:wrong_node)
  expect peer.receive(0s, at("192.168.1.11:5000"), packet) == :ignored(:wrong_node)
}
