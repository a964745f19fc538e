// Whole calls, in which the peers have to get over a silence, an outage or a move.
import random
import ./audit { audited }
import ./candidates { NodeId, Path, Role }
import ./generators {
  add_changes, add_patience, call_with_late_move, halting_call, layout_at, pick, random_town,
}
import ./messages { Packet }
import ./runs { final_path, first_connection, report_of }
import ./scenario { Change, Outage, Scenario, Silence }
import ./simulation { run }

// Whether the applications have data at `now`, and skipped the packet before it.
fn is_resumption(call: scenario.Call, now: Duration) -> Bool {
  [now - call.data_every, now].map(time => call.silences.any(gap => gap.from <= time < gap.until))
    == [true, false]
}

// One peer's checks of one path, as the wire shows them.
data Checks { is_answered: Bool = false, owed_by: Duration? = none }

test "data that resumes has a check ahead of it, or one as soon as the pace allows" (seed: Int) {
  var rng = random.new(seed), watched = Map<(NodeId, Int, Path), Checks>(), slots = [0s, 0s]
  plan = halting_call(edit rng)
  _ = run(plan, (now, event) => {
    expect watched.all((_, checks) => now <= (checks.owed_by else now))
    if event is :sent(hop) and hop.from == hop.datagram.packet.sender and Int(hop.from) < 2 {
      Packet { sender, round, body, .. } = hop.datagram.packet
      watched.retain(((peer, number, _), _) => peer != sender or number >= round)
      if body is :check(check) {
        watched[(sender, round, check.path)] = Checks {}
        slots[Int(sender)] = now + plan.peers[0].timing.pace
      }

      if body is :application_data(path) and is_resumption(plan.call, now) {
        edit checks = watched[(sender, round, path)]
        if checks.is_answered {
          expect now < slots[Int(sender)]
          checks.owed_by = slots[Int(sender)]
        }
      }
    }

    if event is :ended(hop, :handled(by, _, _))
        and hop.datagram.packet.body is :answer(answer)
        and edit watched.get((by, hop.datagram.packet.round, answer.path)) is some(checks) {
      checks.is_answered = true
    }
  })

  // This tests the pace, and that each timeout had all of its tries.
  _ = audited(plan)
}

// In the call's last ten seconds, no data is held back or lost.
fn expect_data_flows_at_end(plan: Scenario) {
  var accepted = 0
  _ = run(plan, (now, event) => {
    if now < plan.call.lasts - 10s { return }
    expect event is not :held_back(_)
    if event is :ended(hop, fate) and hop.datagram.packet.body is :application_data(_) {
      expect fate is :handled(_, _, _)
      accepted += 1
    }
  })

  // Each peer's last packet may still be on its way.
  sent_by_each = 10s.ms() / plan.call.data_every.ms()
  expect accepted >= 2 * (sent_by_each - 1)
}

test "data flows again after any silence, on a network that loses nothing" (seed: Int) {
  var rng = random.new(seed)
  for _ in 0..5 {
    var plan = random_town(edit rng, [3s, 10s, 1m])
    plan.link.jitter = pick(edit rng, [0s, 30ms])
    until = 20s + rng.below(40_000) * 1ms
    plan.call.silences = [Silence { from: 15s, until }]
    plan.call.lasts = until + 50s

    // By 40s after the silence, a keepalive has come round and a new round has had time to finish.
    expect_data_flows_at_end(plan)
    expect final_path(plan) is not none

    // Only an expiry can break a path here, and the report has to name one for each that broke.
    rounds = report_of(plan).split_text("\nRound ").list()[1..]
    for at, round in rounds {
      if at > 0 {
        expect rounds[at - 1].contains("expired after") and round.contains("Recovered at")
      }
    }
  }
}

// A call that begins on the network as the changes have left it.
fn new_call_after(plan: Scenario) -> Scenario {
  var fresh = Scenario { ..plan, layout: layout_at(plan, plan.call.lasts) }
  for index in 0..2 {
    fresh.peers[index].local = fresh.layout.nodes[index].endpoint
  }

  fresh.call.changes = plan.call.changes.filter_map(change => {
    :outage(outage) = change else return none
    if outage.until is none { Change.outage(Outage { ..outage, from: 0s }) } else { none }
  })

  fresh
}

fn expect_recovery(seed: Int, has_patience: Bool) {
  var rng = random.new(seed)
  for _ in 0..5 {
    var plan = random_town(edit rng, [30s, 2m])
    plan.link.jitter = pick(edit rng, [0s, 30ms])
    plan.call.lasts = 100s
    add_changes(edit rng, edit plan, 24s)
    if rng.chance(0.3) { plan.call.silences = [Silence { from: 5s, until: 60s }] }
    if has_patience { add_patience(edit rng, edit plan) }
    if first_connection(new_call_after(plan)) is none { continue }

    // By 40s after the last change, a keepalive has come round and two rounds have had time.
    expect_data_flows_at_end(plan)
  }
}

test "once the changes are over, data flows again if it would in a new call" (seed: Int) {
  expect_recovery(seed, has_patience: false)
}

test "a caller with little patience recovers from the changes too" (seed: Int) {
  expect_recovery(seed, has_patience: true)
}

test "however long a path has been used, the best relay can pass on a new offer" (seed: Int) {
  var rng = random.new(seed), passed_on = 0
  for _ in 0..10 {
    mover = pick(edit rng, Role.all)
    plan = call_with_late_move(edit rng, mover)
    var answered = [List<NodeId>(), List<NodeId>()]
    _ = run(plan, (_, event) => {
      :ended(hop, fate) = event else return
      Packet { sender, recipient, relay, round, body } = hop.datagram.packet
      :offer(offer) = body else return
      if round == 1 { answered[Int(sender)] = offer.neighbors }
      best = answered[0].filter(id => answered[1].has(id)).min_by(id => Int(id))
      if round == 1 or Int(sender) != Int(mover) or relay != best { return }

      expect fate is not :ignored(_, :unknown_recipient)
      if hop.from == best {
        expect fate is :handled(by, _, _) | :ignored(by, :too_early) and by == recipient
        passed_on += 1
      }
    })
  }

  expect passed_on > 0
}
