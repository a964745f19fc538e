import ./samples { ann, ann_local, at, bob, sam, sam_public }

const carrier = RouterId(0)
const ann_home = RouterId(1)
const bob_home = RouterId(2)
const steady = Link { latency: 20ms, jitter: 0s, loss_percent: 0 }

// Ann and Bob have the same private address, in two homes behind one carrier's router.
fn town(has_hairpin: Bool = false, link: Link = steady) -> Network {
  behavior = Behavior { mapping: :shared, filtering: :anyone, opening_lasts: 30s, has_hairpin }
  routers: List<RouterSite> = [
    RouterSite { name: "carrier", address: at("203.0.113.1:0").address, behind: none, behavior },
    RouterSite { name: "ann-home", address: at("100.64.0.1:0").address, behind: carrier, behavior },
    RouterSite { name: "bob-home", address: at("100.64.0.2:0").address, behind: carrier, behavior },
  ]
  nodes: List<NodeSite> = [
    NodeSite { name: "ann", endpoint: at(ann_local), behind: ann_home },
    NodeSite { name: "bob", endpoint: at(ann_local), behind: bob_home },
    NodeSite { name: "sam", endpoint: at(sam_public), behind: none },
  ]
  Network(Layout { routers, nodes }, link, 1)
}

// Returns who got the packet, and where it seemed to come from.
fn Network.carry(edit self, now: Duration, sender: NodeId, to: Str) -> (NodeId, Endpoint) {
  var expired = List<ExpiredOpening>()
  delivery = @arrive(@depart(now, sender, at(to), edit expired))
  (delivery.node, delivery.source)
}

test "an answer finds its way back through two routers" {
  var network = town()
  expect network.carry(0s, ann, sam_public) == (sam, at("203.0.113.1:40000"))
  expect network.carry(0s, bob, sam_public) == (sam, at("203.0.113.1:40001"))
  expect network.carry(1s, sam, "203.0.113.1:40001") == (bob, at(sam_public))
}

test "a private address means nothing outside its home" {
  var network = town()
  expect network.carry(0s, sam, ann_local) fails :nobody_at(_)
  expect network.carry(0s, ann, ann_local) == (ann, at(ann_local))
  expect network.carry(0s, ann, "192.0.2.1:9") fails :nobody_at(_)
}

test "homes behind one carrier meet at its outside address only by hairpinning" {
  var without = town(), looping = town(has_hairpin: true)
  _ = without.carry(0s, bob, sam_public)
  _ = looping.carry(0s, bob, sam_public)
  expect without.carry(1s, ann, "203.0.113.1:40000") fails :refused(_, :no_hairpin)
  expect looping.carry(1s, ann, "203.0.113.1:40000") == (bob, at("203.0.113.1:40001"))
}

test "an opening that expires while a packet is on its way stops it" {
  var network = town(), expired = List<ExpiredOpening>()
  _ = network.carry(0s, ann, sam_public)
  expect network.carry(29.979s, sam, "203.0.113.1:40000").0 == ann
  expect network.carry(29.98s, sam, "203.0.113.1:40000") fails :refused(_, :expired(_))
  _ = network.depart(31s, ann, at(sam_public), edit expired)

  // The home's new port is a new sender to the carrier, so the packet never meets its old opening.
  expect expired.map(opening => opening.router) == [ann_home]
}

test "a delivery lists every opening that the packet passed, out and in" {
  var network = town(has_hairpin: true), expired = List<ExpiredOpening>()
  _ = network.carry(0s, bob, sam_public)
  delivery = network.arrive(network.depart(1s, ann, at("203.0.113.1:40000"), edit expired))
  expect delivery.openings.map(opening => (opening.router, Int(opening.serial)))
    == [(ann_home, 0), (carrier, 1), (carrier, 0), (bob_home, 0)]
}

test "loss and jitter are as the link says" {
  var network = town(link: Link { latency: 20ms, jitter: 10ms, loss_percent: 25 })
  var expired = List<ExpiredOpening>(), delays = List<Duration>()
  for _ in 0..1000 {
    flight = network.depart(0s, ann, at(sam_public), edit expired) catch :lost { continue }
    delays.push(flight.arrives)
  }

  expect 700 < delays.size < 800
  expect delays.all(delay => 20ms <= delay <= 30ms)
  expect delays.any(delay => delay < 21ms) and delays.any(delay => delay > 29ms)
}

test "a router that's down stops packets both ways, and comes back with no openings" {
  var network = town()
  _ = network.carry(0s, ann, sam_public)
  device = Device.router(each(carrier, ann_home))
  network.take_down(device, until: 5s)
  expect network.carry(4.999s, ann, sam_public) fails :down(culprit) and culprit == device
  expect network.carry(4.979s, sam, "203.0.113.1:40000") fails :down(stopper) and stopper == device
  expect network.carry(4.98s, sam, "203.0.113.1:40000") fails :refused(_, :no_opening)
  expect network.carry(5s, ann, sam_public) == (sam, at("203.0.113.1:40001"))
}

test "devices behind a router that's down still reach each other, but not by hairpinning" {
  var network = town(has_hairpin: each(false, true))
  _ = network.carry(0s, bob, sam_public)
  network.take_down(:router(carrier), until: 5s)
  expect network.carry(1s, ann, "100.64.0.2:40000") == (bob, at("100.64.0.1:40000"))
  expect network.carry(1s, ann, "203.0.113.1:40000") fails :down(_)
}

test "overlapping outages last until the later end" {
  var network = town()
  for until in each([5s, 9s], [9s, 5s]) { network.take_down(:node(sam), until) }
  expect network.carry(8.979s, ann, each(sam_public, "192.0.2.1:9")) fails :down(:node(_))
  expect network.carry(8.98s, ann, sam_public).0 == sam
}

test "a packet on its way finds nobody at the old address, even if the new one looks the same" {
  var network = town(), expired = List<ExpiredOpening>()
  _ = network.carry(0s, ann, sam_public)
  inbound = network.depart(1s, sam, at("203.0.113.1:40000"), edit expired)
  local = network.depart(1s, ann, at(ann_local), edit expired)
  outbound = network.depart(1s, ann, at(sam_public), edit expired)
  network.move(ann, at(ann_local), carrier)
  expect network.arrive(each(inbound, local)) fails :nobody_at(address) and address == at(ann_local)
  expect network.arrive(outbound).node == sam
  expect network.carry(2s, ann, sam_public) == (sam, at("203.0.113.1:40001"))

  // The routers have kept her openings.
  network.move(ann, at(ann_local), ann_home)
  expect network.carry(3s, sam, "203.0.113.1:40000").0 == ann
}
