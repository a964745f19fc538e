// Whole calls, judged by their events. There are more in connecting.tests, recovery.tests and
// report.tests.
import random
import time
import ./audit { audited }
import ./generators { add_patience, changing_call, harsh_call, layout_at, random_town, two_homes }
import ./network { Device, Layout, RouterId }
import ./peer { Round }
import ./runs { events_before, report_of }
import ./samples { changed, sam }
import ./scenario { Outage }

// The order of events.

test "with no jitter, packets arrive in the order that they were sent" (seed: Int) {
  var rng = random.new(seed), sent = List<Hop>(), next = 0
  _ = run(random_town(edit rng, [30s]), (_, event) => {
    if event is :sent(hop) { sent.push(hop) }
    if event is :ended(hop, :handled(_, _, _)) {
      next += 1 + (sent[next..].find(hop) else panic("it overtook an earlier packet"))
    }
  })

  expect next > 0
}

test "silences may overlap, and come in any order" {
  var plan = two_homes(), times = List<Duration>()
  plan.call.data_every = 1s
  plan.call.silences = [
    Silence { from: 8s, until: 9s },
    Silence { from: 2s, until: 6s },
    Silence { from: 3s, until: 4s },
  ]
  _ = run(plan, (now, event) => {
    if event is :sent(hop) and hop.datagram.packet.body is :application_data(_) {
      times.push_unique(now)
    }
  })

  expect times == [6s, 7s, 9s]
}

// Outages.

test "a neighbor that has been down has to hear from the peers again" {
  var plan = two_homes(), fates = List<Fate>()
  plan.layout.routers[0].behavior.mapping = :per_endpoint
  plan.call.changes = [:outage(Outage { device: :node(sam), from: 5.02s, until: 5.12s })]
  _ = run(plan, (now, event) => {
    if 5s < now <= 5.12s and event is :ended(_, fate) { fates.push(fate) }
  })

  stopped = Fate.dropped(:down(:node(sam)))
  expect fates is [first, second, third, :handled(_, _, _)]
    and [first, second, third] == [stopped, stopped, :ignored(sam, :unknown_recipient)]
}

// Whether the device was down at any time from `first` to `last`.
fn was_down(plan: Scenario, device: Device, first: Duration, last: Duration) -> Bool {
  plan.call.changes.any(change => {
    :outage(outage) = change else return false
    outage.device == device
      and outage.from <= last
      and (outage.until is none or outage.until is some(until) and first < until)
  })
}

// The routers between a node and the internet, innermost first.
fn routers_above(layout: Layout, node: NodeId) -> List<RouterId> {
  var routers = List<RouterId>(), behind = layout.node(node).behind
  while behind is some(id) {
    routers.push(id)
    behind = layout.router(id).behind
  }

  routers
}

test "nothing gets through a device that's down, or by what it knew before" (seed: Int) {
  var rng = random.new(seed)
  for _ in 0..5 {
    var plan = changing_call(edit rng)
    plan.link.jitter = 0s  // So a packet's arrival tells when it was sent.

    // When each node was last heard by each other, and last sent anything from behind each router.
    var heard = Map<(NodeId, NodeId), Duration>(), opened = Map<(RouterId, NodeId), Duration>()
    _ = run(plan, (now, event) => {
      if event is :sent(hop) {
        for id in routers_above(layout_at(plan, now), hop.from) { opened[(id, hop.from)] = now }
        packet = hop.datagram.packet
        expect not was_down(plan, :node(hop.from), now, now)
        if packet.sender != hop.from {
          expect not was_down(plan, :node(hop.from), heard[(hop.from, packet.recipient)], now)
        }
      }

      :ended(hop, fate) = event else return
      if fate is :dropped(:down(device)) { expect was_down(plan, device, now, now) }
      (:handled(by, _, _) | :ignored(by, _)) = fate else return
      heard[(by, hop.datagram.packet.sender)] = now
      expect not was_down(plan, :node(by), now, now)

      sent = now - plan.link.latency
      outward = routers_above(layout_at(plan, sent), hop.from)
      inward = routers_above(layout_at(plan, now), by)
      for id in outward {
        if not inward.has(id) { expect not was_down(plan, :router(id), sent, sent) }
      }

      for id in inward {
        if not outward.has(id) {
          expect not was_down(plan, :router(id), opened[(id, by)], now)
        }
      }
    })
  }
}

// The peers' rules, as the audit sees them.

test "the rules hold on any network, however slow, lossy or forgetful" (seed: Int) {
  var rng = random.new(seed)
  for _ in 0..5 {
    plan = harsh_call(edit rng)
    _ = audited(plan)
    expect report_of(plan) == report_of(plan)
  }
}

test "the rules hold whatever changes, and a move needs new checks" (seed: Int) {
  var rng = random.new(seed)
  for _ in 0..5 { _ = audited(changing_call(edit rng)) }
}

const last_try_file: Str = embed "../test/cases/chosen-on-last-try.json"

// The chosen path timed out less than a retry after the choice, so its last try was sent before it.
fn was_chosen_during_last_try(round: Round) -> Bool {
  :checking(checking) = round.stage else return false
  checklist = checking.checklist
  failed = checklist.trials[checklist.chosen else return false].failed else return false
  failed.reason == :timed_out and failed.at < checklist.chosen_at + checklist.timing.retry
}

test "a path that's chosen during its last or only try isn't given up early" {
  file = changed(last_try_file, each("", `"timing/tries": 1, "network/seed": 1`))
  peers = audited(scenario.parse(file))
  expect peers.any(peer => peer.past_rounds.any(round => was_chosen_during_last_try(round)))
}

// Patience.

test "the rules hold with any patience, and the choice is neither early nor late" (seed: Int) {
  var rng = random.new(seed)
  for _ in 0..5 {
    var plan = changing_call(edit rng)
    add_patience(edit rng, edit plan)
    _ = audited(plan)
  }
}

test "patience changes nothing until the report says that a path was passed over" (seed: Int) {
  var rng = random.new(seed)
  for _ in 0..3 {
    plain = changing_call(edit rng)
    var plan = copy plain
    add_patience(edit rng, edit plan)
    if report_of(plan).cut_text("ann passed it over at ").1 is some(rest) {
      word = rest.words().first() else panic("a time follows")
      first = time.parse_duration(word.trim_suffix(":").trim_suffix(".")) else panic("it's a time")
      expect events_before(plan, first) == events_before(plain, first)
    } else {
      expect events_before(plan, plan.call.lasts) == events_before(plain, plan.call.lasts)
      expect report_of(plan) == report_of(plain)
    }
  }
}
