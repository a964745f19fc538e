import random
import ./candidates { Role }
import ./journal { Journal }
import ./messages { Check, Datagram }
import ./network { RouterId }
import ./router { Expiry, Serial }
import ./samples { ann, ann_public, at, bob, sam, sam_public, two_homes_file }
import ./scenario { Silence }
import ./simulation { Event, Fate, Hop, Origin }

test "an expiry counts as a lapse only once a peer is using the path" {
  expiry = Expiry { opening: at(ann_public), serial: Serial(0), at: 1s }
  check = Check { path: :relay(sam), standing: :checking }
  packet = Packet { sender: ann, recipient: bob, relay: sam, round: 1, body: :check(check) }
  event = Event.found_expired(ExpiredOpening { router: RouterId(0), expiry }, packet)
  var journal = Journal {}
  journal.record(2s, event)
  expect journal.expiries.histories.is_empty()
  journal.record(3s, :connected(each(Role.all), 1))
  journal.record(4s, event)
  expect journal.expiries.histories.keys() == [(1, Path.relay(sam))]
  expect journal.expiries.histories[(1, :relay(sam))].lapses.size == 1
}

test "an opening has worked once the relay accepts its packet, even after the expiry was met" {
  expiry = Expiry { opening: at(ann_public), serial: Serial(0), at: 1s }
  expired = ExpiredOpening { router: RouterId(0), expiry }
  body = messages.Body.application_data(:relay(sam))
  packet = Packet { sender: ann, recipient: bob, relay: sam, round: 1, body }
  var journal = Journal {}
  journal.record(0s, :connected(:caller, 1))
  journal.record(1s, :found_expired(expired, packet))

  round = each(1, 2)
  datagram = Frozen.of(Datagram { destination: at(sam_public), packet: Packet { ..packet, round } })
  hop = Hop { from: ann, datagram, origin: Origin { peer: :caller, at: 0s, number: 0 } }
  fate = each(Fate.handled(sam, at(ann_public), [expired.id()]), :ignored(sam, :unknown_recipient))
  journal.record(2s, :ended(hop, fate))
  has_worked = round == 1 and fate is :handled(_, _, _)
  expect journal.expiries.breaks(1, :relay(sam)).size == if has_worked { 1 } else { 0 }
}

// When both peers had got one of `deliveries`, counting only those after `since`.
fn both_reached(deliveries: [(Duration, Packet)], since: Duration) -> Duration? {
  firsts = [ann, bob].filter_map(
    peer => deliveries.first_where(((time, packet)) => time > since and packet.recipient == peer)?.0
  )
  if firsts is [anns, bobs] { max(anns, bobs) } else { none }
}

test "a relay has recovered once data flows both ways, and not while a peer is cut off" (
  seed: Int,
) {
  var rng = random.new(seed), plan = scenario.parse(two_homes_file)
  plan.seed = seed
  plan.link.jitter = rng.below(30) * 1ms
  plan.link.loss_percent = rng.below(2) * 5
  plan.call.data_every = 500ms
  plan.call.silences =
    [10s, 35s].map(from => Silence { from, until: from + rng.between(6, 20) * 1s })
  keepalive = rng.between(6, 70) * 1s
  for index in 0..2 {
    plan.layout.routers[index].behavior.mapping = :per_endpoint
    plan.layout.routers[index].behavior.opening_lasts = rng.between(3, 15) * 1s
    plan.peers[index].timing.keepalive = keepalive
  }

  var journal = Journal {}, deliveries = List<(Duration, Packet)>()
  _ = simulation.run(plan, (now, event) => {
    journal.record(now, event)
    :ended(hop, :handled(by, _, _)) = event else return
    packet = hop.datagram.packet
    if by == packet.recipient and packet.round == 1 { deliveries.push((now, packet)) }
  })

  flowing = deliveries.filter(((_, packet)) => packet.body is :application_data(_))
  history = journal.expiries.histories.get((1, :relay(sam))) else return
  for lapse in history.lapses {
    since = lapse.opening.expiry.at
    if both_reached(flowing, since) is some(resumed) {
      expect lapse.healed is some(healed) and healed <= resumed
    }

    if lapse.healed is some(healed) {
      expect both_reached(deliveries, since) is some(reached) and reached <= healed
    }
  }
}
