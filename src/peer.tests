import ./samples {
  ann, ann_local, ann_public, at, best, between, bob, bob_local, bob_public, home_offers, sam,
  sam_public, timing, tom, tom_public,
}

fn new_ann() -> Peer {
  neighbors = Map.of_pairs([(sam, at(sam_public)), (tom, at(tom_public))])
  Peer(Setup { id: ann, role: :caller, local: at(ann_local), partner: bob, neighbors, timing })
}

fn Peer.hear_address(edit self, now: Duration, neighbor: NodeId, seen: Str = ann_public) {
  source = @setup.neighbors.get(neighbor) else panic("not a neighbor")
  body = Body.you_are_at(at(seen))
  packet = Packet { sender: neighbor, recipient: ann, round: @round.number, body }
  expect @receive(now, source, packet) == :accepted
}

fn through_sam(take body: Body, round: Int = 1) -> Packet {
  Packet { sender: bob, recipient: ann, relay: sam, round, body }
}

fn bobs_offer() -> Body { :offer(Frozen.of(home_offers().callee)) }

fn swapping_ann() -> Peer {
  var peer = new_ann()
  for neighbor in [tom, sam] { peer.hear_address(0s, neighbor) }
  peer
}

test "a silent neighbor is asked again, and then left out of the offer" {
  var peer = new_ann()
  expect peer.tick(0s).map(sent => sent.packet.recipient) == [sam, tom]
  peer.hear_address(40ms, tom)
  expect peer.next_deadline() == 250ms
  expect peer.tick(250ms).map(sent => sent.packet.recipient) == [sam]

  offer = Offer { local: at(ann_local), observed: [at(ann_public)], neighbors: [tom] }
  sent = peer.tick(500ms)
  expect sent.map(datagram => datagram.destination) == [at(sam_public), at(tom_public)]
  expect sent.all(datagram => datagram.packet.body == :offer(Frozen.of(offer)))
}

fn Peer.observed(self) -> List<Endpoint> {
  :swapping(swapping) = @round.stage else panic("it isn't swapping")
  swapping.own.observed
}

test "the first neighbor's port is offered for each IP address, whoever answers first" {
  sams = "203.0.113.1:40007"
  toms = each(ann_public, "100.64.0.1:40007")
  offered: List<Endpoint> = if toms == ann_public { [at(sams)] } else { [at(sams), at(toms)] }
  var peer = new_ann(), answers = [(sam, sams), (tom, toms)]
  if each(false, true) { answers.reverse() }
  for (neighbor, seen) in answers { peer.hear_address(0s, neighbor, seen) }
  expect peer.observed() == offered
  expect peer.round.stage is :swapping(swapping) and swapping.own.neighbors == [sam, tom]
}

test "every answer that comes on the deadline is in time, and not just the first" {
  var peer = new_ann()
  expect peer.tick(0s).size == 2 and peer.tick(250ms).size == 2

  peer.hear_address(500ms, tom)
  peer.hear_address(500ms, sam, "100.64.0.1:40000")
  expect peer.observed() == [at("100.64.0.1:40000"), at(ann_public)]
}

test "the partner's packet on the deadline ends the wait for the neighbors" {
  var peer = new_ann()
  expect peer.tick(0s).size == 2 and peer.tick(250ms).size == 2
  bobs = through_sam(bobs_offer())
  expect peer.receive(500ms, at(sam_public), bobs) == :ignored(:too_early)
  expect peer.receive(500ms, at(sam_public), bobs) is :send(_)
}

test "each round makes its own offer" {
  var peer = swapping_ann()
  _ = peer.receive(1s, at(sam_public), through_sam(bobs_offer(), round: 2))
  peer.hear_address(1s, tom)
  peer.hear_address(1s, sam, "203.0.113.1:40007")
  expect peer.observed() == [at("203.0.113.1:40007")]
}

test "an offer is repeated until the swap is complete" {
  var peer = swapping_ann()
  expect peer.tick(0s).size == 2 and peer.tick(249ms).is_empty() and peer.tick(250ms).size == 2
  _ = peer.receive(300ms, at(sam_public), through_sam(:got_offer))
  expect peer.tick(500ms).size == 2 and peer.round.stage is :swapping(_)
}

test "checks begin once each peer has the other's offer" {
  var peer = swapping_ann()
  bobs = through_sam(bobs_offer())
  thanks = Packet { sender: ann, recipient: bob, relay: sam, round: 1, body: :got_offer }
  acknowledgment = Reaction.send(Datagram { destination: at(sam_public), packet: thanks })
  expect peer.receive(0s, at(sam_public), bobs) == acknowledgment
  expect peer.round.stage is :swapping(_)
  _ = peer.receive(0s, at(sam_public), through_sam(:got_offer))
  expect peer.round.stage is :checking(checking) and checking.offers == home_offers()

  // The first acknowledgment may have been lost.
  expect peer.receive(1s, at(sam_public), bobs) == acknowledgment
}

test "a packet is ignored if it's for someone else, or skipped its relay" {
  var peer = swapping_ann()
  packet = through_sam(:got_offer)
  expect peer.receive(0s, at(sam_public), Packet { ..packet, recipient: tom })
    == :ignored(:wrong_node)
  expect peer.receive(0s, at("192.168.1.11:5000"), packet) == :ignored(:wrong_node)
}

fn checking_ann(round: Int = 1) -> Peer {
  var peer = new_ann()
  _ = peer.receive(0s, at(sam_public), through_sam(bobs_offer(), round))
  for neighbor in [tom, sam] { peer.hear_address(0s, neighbor) }
  _ = peer.receive(0s, at(sam_public), through_sam(bobs_offer(), round))
  _ = peer.receive(0s, at(sam_public), through_sam(:got_offer, round))
  expect peer.round.number == round and peer.round.stage is :checking(_)
  peer
}

fn from_bob(take body: Body, round: Int = 1) -> Packet {
  Packet { sender: bob, recipient: ann, round, body }
}

fn connected_ann() -> Peer {
  var peer = checking_ann()
  answer = Answer { path: best(), arrived_by: best(), standing: :chosen }
  _ = peer.receive(0s, at(bob_local), from_bob(:answer(answer)))
  peer
}

fn Peer.standing(self, path: Path) -> Standing {
  :checking(checking) = @round.stage else panic("it isn't checking")
  checking.checklist.standing(path)
}

test "checks go out one at a time, a pace apart" {
  var peer = checking_ann()
  expect peer.tick(0s).map(sent => sent.destination) == [at(bob_local)]
  expect peer.next_deadline() == 50ms and peer.tick(49ms).is_empty()
  expect peer.tick(50ms).map(sent => sent.destination) == [at(bob_public)]
}

test "a check from a new address reveals a pair, and its answer says so" {
  var peer = checking_ann()
  meant = between(ann_public, bob_public)
  taken = between(ann_public, "198.51.100.1:40001")
  expect peer.standing(taken) == :abandoned
  check = from_bob(:check(Check { path: meant, standing: :checking }))
  :send(sent) = peer.receive(0s, at("198.51.100.1:40001"), check) else panic("there's no answer")
  expect sent.destination == at("198.51.100.1:40001")
  expect sent.packet.body == :answer(Answer { path: meant, arrived_by: taken, standing: :checking })
  expect peer.standing(taken) == :checking
}

test "a check fails if it or its answer took another pair" {
  var peer = checking_ann()
  meant = between(ann_public, bob_public)
  (anns, bobs) = each(("203.0.113.1:40001", bob_public), (ann_public, "198.51.100.1:40001"))
  answer = Answer { path: meant, arrived_by: between(anns, bob_public), standing: :answered }
  _ = peer.receive(0s, at(bobs), from_bob(:answer(answer)))
  expect peer.standing(meant) == :abandoned and peer.standing(between(anns, bobs)) == :checking
}

test "data is sent and accepted only on the chosen path" {
  packet = from_bob(:application_data(best()))
  var waiting = checking_ann(), peer = connected_ann()
  expect waiting.send_data() is none
  expect waiting.receive(0s, at(bob_local), packet) == :ignored(:unchecked_path)
  expect peer.send_data()?.destination == at(bob_local)
  expect peer.receive(0s, at(bob_local), packet) == :accepted
  expect peer.receive(0s, at(bob_public), packet) == :ignored(:unchecked_path)
}

test "a new round begins when the path in use stops answering" {
  var peer = connected_ann()
  expect peer.tick(15s).size == 2 and peer.tick(15.25s).size == 1 and peer.path_in_use() == best()
  expect peer.tick(15.5s).map(sent => sent.packet.body) == [Body.where_am_i, :where_am_i]
  expect peer.round.number == 2 and peer.send_data() is none
  expect peer.past_rounds.map(round => round.number) == [1]
}

fn Peer.hear_answer(edit self, now: Duration) {
  answer = Answer { path: best(), arrived_by: best(), standing: :chosen }
  expect @receive(now, at(bob_local), from_bob(:answer(answer))) == :accepted
}

test "the check after a silence has the usual tries, and data doesn't wait for it" {
  var peer = connected_ann()
  peer.resume(5s)
  check = Body.check(Check { path: best(), standing: :chosen })
  expect peer.tick(5s).map(sent => sent.packet.body) == [check, :where_am_i]
  expect peer.send_data() is not none

  // More silences neither hurry its tries nor start them again.
  peer.resume(5.1s)
  expect peer.next_deadline() == 5.25s and peer.tick(5.25s).size == 1
  peer.resume(5.4s)
  expect peer.tick(5.499s).is_empty() and peer.path_in_use() == best()
  _ = peer.tick(5.5s)
  expect peer.round.number == 2
}

test "the check after a silence waits for the pace, and a late answer doesn't call it off" {
  var peer = connected_ann()
  expect peer.tick(15s).size == 2 and peer.tick(15.25s).size == 1
  peer.hear_answer(15.26s)
  peer.resume(15.27s)
  expect peer.tick(15.27s).is_empty()
  if each(false, true) { peer.hear_answer(15.28s) }
  expect peer.next_deadline() == 15.3s and peer.tick(15.3s).size == 2
  peer.hear_answer(15.34s)
  expect peer.next_deadline() == 30.34s
}

fn Peer.recipients(edit self, now: Duration) -> List<NodeId> {
  @tick(now).map(sent => sent.packet.recipient)
}

test "each keepalive is followed by a question to the best relay, even one that has failed" {
  var peer = checking_ann()
  if each(false, true) {
    refusal = Check { path: :relay(sam), standing: :abandoned }
    _ = peer.receive(0s, at(sam_public), through_sam(:check(refusal)))
    expect peer.standing(:relay(sam)) == :abandoned
  }

  peer.hear_answer(0s)
  expect peer.recipients(15s) == [bob, sam] and peer.recipients(15.25s) == [bob]

  // Sam never answered, and Tom still isn't asked in his place.
  peer.hear_answer(15.3s)
  expect peer.next_deadline() == 30.3s and peer.recipients(30.3s) == [bob, sam]
}

test "the answer to that question changes nothing, even if it shows a new address" {
  var peer = connected_ann()
  _ = peer.tick(15s)
  before = copy peer
  peer.hear_address(15.04s, sam, "203.0.113.1:40007")
  expect peer == before
}

test "the checks that settle a path aren't keepalives, and a late answer doesn't undo one" {
  var peer = checking_ann()
  early = from_bob(:answer(Answer { path: best(), arrived_by: best(), standing: :answered }))
  _ = peer.receive(0s, at(bob_local), early)
  _ = peer.receive(0s, at(bob_local), from_bob(:check(Check { path: best(), standing: :chosen })))
  expect peer.path_in_use() == best() and peer.recipients(0s) == [bob]
  peer.hear_answer(40ms)
  _ = peer.receive(50ms, at(bob_local), early)
  expect peer.next_deadline() == 15.04s and peer.recipients(15.04s) == [bob, sam]
}

test "no question is asked if no neighbor answered both peers" {
  var peer = swapping_ann()
  offer = Offer { ..home_offers().callee, neighbors: [] }
  for body in [Body.offer(Frozen.of(offer)), :got_offer] {
    _ = peer.receive(0s, at(sam_public), through_sam(body))
  }

  peer.hear_answer(0s)
  expect peer.recipients(15s) == [bob]
}

test "the end of a silence changes nothing for a peer with no path in use" {
  var unconfirmed = checking_ann()
  answer = from_bob(:answer(Answer { path: best(), arrived_by: best(), standing: :answered }))
  _ = unconfirmed.receive(0s, at(bob_local), answer)
  _ = unconfirmed.tick(0s)
  _ = unconfirmed.receive(40ms, at(bob_local), answer)
  for before in [new_ann(), swapping_ann(), checking_ann(), unconfirmed] {
    var peer = copy before
    peer.resume(100ms)
    expect peer == before
  }
}

test "a peer follows its partner into a new round, and never back" {
  var peer = connected_ann()
  _ = peer.receive(1s, at(sam_public), through_sam(bobs_offer(), round: 2))
  expect peer.round == Round { number: 2, began: 1s }
  expect peer.receive(1s, at(sam_public), through_sam(bobs_offer())) == :ignored(:other_round)
  expect peer.round.number == 2
}

test "a check is answered even if the offer's acknowledgment was lost" {
  var peer = swapping_ann()
  _ = peer.receive(0s, at(sam_public), through_sam(bobs_offer()))
  check = through_sam(:check(Check { path: :relay(sam), standing: :checking }))
  expect peer.receive(1s, at(sam_public), check) is :send(sent) and sent.packet.body is :answer(_)
}

test "a packet from another round changes nothing" {
  answer = Answer { path: best(), arrived_by: best(), standing: :chosen }
  check = Check { path: best(), standing: :chosen }
  body = each(Body.answer(answer), :check(check), :application_data(best()))
  var peer = checking_ann(round: 2)
  before = copy peer.round
  expect peer.receive(1s, at(bob_local), from_bob(body, each(1, 3))) == :ignored(:other_round)
  expect peer.round == before
}

test "a pair that the last direct pair's answer reveals holds off the relay" {
  var peer = checking_ann()
  meant = between(ann_public, bob_public)
  taken = between("203.0.113.1:40001", bob_public)
  relayed = Answer { path: :relay(sam), arrived_by: :relay(sam), standing: :answered }
  _ = peer.receive(0s, at(sam_public), through_sam(:answer(relayed)))
  for path in home_offers().paths() {
    if path is :direct(pair) and path != meant {
      refusal = Answer { path, arrived_by: path, standing: :abandoned }
      _ = peer.receive(0s, pair.callee.endpoint, from_bob(:answer(refusal)))
    }
  }

  diverted = Answer { path: meant, arrived_by: taken, standing: :checking }
  _ = peer.receive(0s, at(bob_public), from_bob(:answer(diverted)))
  expect peer.standing(:relay(sam)) == :answered and peer.standing(taken) == :checking

  refusal = Answer { path: taken, arrived_by: taken, standing: :abandoned }
  _ = peer.receive(0s, at(bob_public), from_bob(:answer(refusal)))
  expect peer.standing(:relay(sam)) == :chosen
}

test "the partner's word counts only if its check came by the path that it speaks of" {
  var peer = checking_ann()
  answer = Answer { path: best(), arrived_by: best(), standing: :checking }
  _ = peer.receive(0s, at(bob_local), from_bob(:answer(answer)))
  body = Body.check(Check { path: best(), standing: each(:answered, :chosen, :abandoned) })
  _ = peer.receive(0s, at(bob_public), from_bob(body))
  _ = peer.receive(0s, at(sam_public), through_sam(body))
  expect peer.standing(best()) == :answered
}

test "a peer that moves starts over at any stage, and offers its new address" {
  var peer = each(new_ann(), swapping_ann(), checking_ann(), connected_ann())
  peer.move(1s, at("10.64.0.5:5000"))
  expect peer.send_data() is none
  expect peer.receive(1s, at(bob_local), from_bob(:application_data(best()), each(1, 2)))
    is :ignored(_)
  expect peer.tick(1s).map(sent => (sent.packet.round, sent.packet.body))
    == [(2, Body.where_am_i), (2, :where_am_i)]

  for neighbor in [tom, sam] { peer.hear_address(1s, neighbor) }
  expect peer.round.stage is :swapping(swapping) and swapping.own.local == at("10.64.0.5:5000")
}

test "the pace holds across a move" {
  var peer = checking_ann()
  expect peer.tick(0s).size == 1
  peer.move(1ms, at(ann_local))
  for neighbor in [tom, sam] { peer.hear_address(1ms, neighbor) }
  for body in [bobs_offer(), :got_offer] {
    _ = peer.receive(1ms, at(sam_public), through_sam(body, round: 2))
  }

  expect peer.tick(49ms).is_empty() and peer.tick(50ms).size == 1
}
