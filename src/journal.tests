import ./samples { ann, ann_local, ann_public, at, between, bob_local, bob_public }
import ./scenario { Scenario }
import ./simulation

const two_homes: Str = embed "../examples/two-homes.json"

fn journal_of(plan: Scenario) -> Journal {
  var journal = Journal {}
  _ = simulation.run(plan, (now, event) => journal.record(now, event))
  journal
}

fn Journal.anns_setbacks(self, path: Path) -> Map<Setback, Int> {
  @setbacks.get(Exchange { asker: ann, round: 1, topic: :check(path) }) else Map()
}

test "setbacks are kept for a path that failed, and forgotten for one that got through" {
  journal = journal_of(scenario.parse(two_homes))
  setback = Setback { is_reply: false, fate: :dropped(:nobody_at(at(bob_local))) }
  expect journal.anns_setbacks(between(ann_local, bob_local)) == Map.of_pairs([(setback, 7)])
  expect journal.anns_setbacks(between(ann_public, bob_public)).is_empty()
}

test "each packet of data is counted once, even if it's relayed" {
  var plan = scenario.parse(two_homes)
  plan.layout.routers[0].behavior.mapping = each(:shared, :per_endpoint)
  plan.link.loss_percent = each(0, 10)
  journal = journal_of(plan)
  expect journal.connected_at(1) is some(time) and 1s < time < 5s
  for tally in journal.tallies {
    expect tally.sent + tally.held_back == 600 and tally.delivered + tally.lost == tally.sent
    expect (tally.lost > 0) == (plan.link.loss_percent > 0)
  }
}
