import ./messages { Datagram }
import ./network { RouterId }
import ./samples { ann, ann_public, at, best, bob, bob_local, bob_public, punched, two_homes_file }
import ./scenario { Scenario }
import ./simulation { Origin }

fn journal_of(plan: Scenario) -> Journal {
  var journal = Journal {}
  _ = simulation.run(plan, (now, event) => journal.record(now, event))
  journal
}

fn Journal.anns_setbacks(self, path: Path) -> Map<Setback, Int> {
  @setbacks.get(Exchange { asker: ann, round: 1, topic: :check(path) }) else Map()
}

test "setbacks are kept for a path that failed, and forgotten for one that got through" {
  journal = journal_of(scenario.parse(two_homes_file))
  setback = Setback { is_reply: false, fate: :dropped(:nobody_at(at(bob_local))) }
  expect journal.anns_setbacks(best()) == Map.of_pairs([(setback, 7)])
  expect journal.anns_setbacks(punched()).is_empty()
}

test "each packet of data is counted once, even if it's relayed" {
  var plan = scenario.parse(two_homes_file)
  plan.layout.routers[0].behavior.mapping = each(:shared, :per_endpoint)
  plan.link.loss_percent = each(0, 10)
  journal = journal_of(plan)
  expect journal.connected_at(1) is some(time) and 1s < time < 5s
  for tally in journal.tallies {
    expect tally.sent + tally.held_back == 600 and tally.delivered + tally.lost == tally.sent
    expect (tally.lost > 0) == (plan.link.loss_percent > 0)
  }
}

test "the last packet is the last that was sent, whichever ends first" {
  body = messages.Body.application_data(punched())
  packet = Packet { sender: ann, recipient: bob, round: 1, body }
  datagram = Frozen.of(Datagram { destination: at(bob_public), packet })
  accepted = Fate.handled(bob, at(ann_public), [])
  stopped = Fate.dropped(:down(:router(RouterId(0))))
  fates = each([accepted, stopped], [stopped, accepted])
  var journal = Journal {}
  for number in each([0, 1], [1, 0]) {
    hop = Hop { from: ann, datagram, origin: Origin { peer: :caller, at: 5s, number } }
    journal.record(6s, :ended(hop, fates[number]))
  }

  expect journal.is_path_broken() == (fates[1] == stopped)
}
