import random
import ./messages { Check, Datagram }
import ./network { RouterId }
import ./router { Expiry, Serial }
import ./samples { ann, ann_local, ann_public, at, between, bob, bob_local, bob_public, sam }
import ./scenario { Scenario, Silence }
import ./simulation

const two_homes: Str = embed "../examples/two-homes.json"

fn journal_of(plan: Scenario) -> Journal {
  var journal = Journal {}
  _ = simulation.run(plan, (now, event) => journal.record(now, event))
  journal
}

fn Journal.anns_setbacks(self, path: Path) -> Map<Setback, Int> {
  @setbacks.get(Exchange { asker: ann, round: 1, topic: :check(path) }) else Map()
}

test "setbacks are kept for a path that failed, and forgotten for one that got through" {
  journal = journal_of(scenario.parse(two_homes))
  setback = Setback { is_reply: false, fate: :dropped(:nobody_at(at(bob_local))) }
  expect journal.anns_setbacks(between(ann_local, bob_local)) == Map.of_pairs([(setback, 7)])
  expect journal.anns_setbacks(between(ann_public, bob_public)).is_empty()
}

test "each packet of data is counted once, even if it's relayed" {
  var plan = scenario.parse(two_homes)
  plan.layout.routers[0].behavior.mapping = each(:shared, :per_endpoint)
  plan.link.loss_percent = each(0, 10)
  journal = journal_of(plan)
  expect journal.connected_at(1) is some(time) and 1s < time < 5s
  for tally in journal.tallies {
    expect tally.sent + tally.held_back == 600 and tally.delivered + tally.lost == tally.sent
    expect (tally.lost > 0) == (plan.link.loss_percent > 0)
  }
}

test "an expiry counts as a lapse only once a peer is using the path" {
  expiry = Expiry { opening: at(ann_public), serial: Serial(0), at: 1s }
  check = Check { path: :relay(sam), standing: :checking }
  packet = Packet { sender: ann, recipient: bob, relay: sam, round: 1, body: :check(check) }
  event = Event.found_expired(ExpiredOpening { router: RouterId(0), expiry }, packet)
  var journal = Journal {}
  journal.record(2s, event)
  expect journal.lapses.is_empty()
  journal.record(3s, :connected(each(Role.all), 1))
  journal.record(4s, event)
  expect journal.lapses.keys() == [(1, Path.relay(sam))]
}

test "an opening has worked once the relay accepts its packet, even after the expiry was met" {
  expiry = Expiry { opening: at(ann_public), serial: Serial(0), at: 1s }
  expired = ExpiredOpening { router: RouterId(0), expiry }
  body = messages.Body.application_data(:relay(sam))
  packet = Packet { sender: ann, recipient: bob, relay: sam, round: 1, body }
  var journal = Journal {}
  journal.record(0s, :connected(:caller, 1))
  journal.record(1s, :found_expired(expired, packet))

  round = each(1, 2)
  datagram =
    Frozen.of(Datagram { destination: at("192.0.2.1:3478"), packet: Packet { ..packet, round } })
  hop = Hop { from: ann, datagram, set_out: 0s, number: 0, openings: [expired.id()] }
  fate = each(Fate.handled(sam, at(ann_public)), :ignored(sam, :unknown_recipient))
  journal.record(2s, :ended(hop, fate))
  has_worked = round == 1 and fate is :handled(_, _)
  expect journal.breaks(1, :relay(sam)).size == if has_worked { 1 } else { 0 }
}

test "the last packet is the last that was sent, whichever ends first" {
  body = messages.Body.application_data(between(ann_public, bob_public))
  packet = Packet { sender: ann, recipient: bob, round: 1, body }
  datagram = Frozen.of(Datagram { destination: at(bob_public), packet })
  accepted = Fate.handled(bob, at(ann_public))
  stopped = Fate.dropped(:down(:router(RouterId(0))))
  fates = each([accepted, stopped], [stopped, accepted])
  var journal = Journal {}
  for number in each([0, 1], [1, 0]) {
    journal.record(6s, :ended(Hop { from: ann, datagram, set_out: 5s, number }, fates[number]))
  }

  expect journal.is_path_broken() == (fates[1] == stopped)
}

// When both peers had got one of `deliveries`, counting only those after `since`.
fn both_reached(deliveries: [(Duration, Packet)], since: Duration) -> Duration? {
  firsts = [ann, bob].filter_map(
    peer => deliveries.first_where(((time, packet)) => time > since and packet.recipient == peer)?.0
  )
  if firsts is [anns, bobs] { max(anns, bobs) } else { none }
}

test "a relay has recovered once data flows both ways, and not while a peer is cut off" (
  seed: Int,
) {
  var rng = random.new(seed), plan = scenario.parse(two_homes)
  plan.seed = seed
  plan.link.jitter = rng.below(30) * 1ms
  plan.link.loss_percent = rng.below(2) * 5
  plan.call.data_every = 500ms
  plan.call.silences =
    [10s, 35s].map(from => Silence { from, until: from + rng.between(6, 20) * 1s })
  keepalive = rng.between(6, 70) * 1s
  for index in 0..2 {
    plan.layout.routers[index].behavior.mapping = :per_endpoint
    plan.layout.routers[index].behavior.opening_lasts = rng.between(3, 15) * 1s
    plan.peers[index].timing.keepalive = keepalive
  }

  var journal = Journal {}, deliveries = List<(Duration, Packet)>()
  _ = simulation.run(plan, (now, event) => {
    journal.record(now, event)
    :ended(hop, :handled(by, _)) = event else return
    packet = hop.datagram.packet
    if by == packet.recipient and packet.round == 1 { deliveries.push((now, packet)) }
  })

  flowing = deliveries.filter(((_, packet)) => packet.body is :application_data(_))
  lapses = journal.lapses.get((1, :relay(sam))) else return
  for lapse in lapses {
    since = lapse.opening.expiry.at
    if both_reached(flowing, since) is some(resumed) {
      expect lapse.healed is some(healed) and healed <= resumed
    }

    if lapse.healed is some(healed) {
      expect both_reached(deliveries, since) is some(reached) and reached <= healed
    }
  }
}
