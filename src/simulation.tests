import random
import time
import ./audit { audited }
import ./candidates { Path }
import ./generators {
  add_changes, add_inner_routers, add_neighbors, add_patience, call_with_late_move, changing_call,
  halting_call, harsh_call, pick, random_town, shuffle_neighbors, two_homes,
}
import ./network { Device, Layout, Link, RouterId }
import ./peer { Round }
import ./router { Behavior, Filtering, Mapping }
import ./runs { events_before, first_connection, report_of }
import ./samples { ann_local, ann_public, between, bob_local, bob_public, changed, sam }
import ./scenario { Outage }

// The path that both peers are using when the call ends.
fn final_path(plan: Scenario) -> Path? {
  peers = audited(plan)
  expect peers[0].path_in_use() == peers[1].path_in_use()
  peers[0].path_in_use()
}

test "two ordinary homes punch through to each other" {
  expect final_path(two_homes()) == between(ann_public, bob_public)
}

data Home { mapping: Mapping, filtering: Filtering }

// Worked out by hand from the routers' behavior, and not from the peers' rules.
fn can_meet_directly(a: Home, b: Home) -> Bool {
  if a.mapping == :shared and b.mapping == :shared { return true }

  // One router uses a port that nobody has seen, so the other has to accept an unknown port.
  if a.mapping == :shared { return a.filtering != :known_endpoint }
  if b.mapping == :shared { return b.filtering != :known_endpoint }

  // Both do. One has to let a stranger in, the other has to accept the reply from an unknown port,
  // and at least one port has to stay put afterwards.
  filters = [a.filtering, b.filtering]
  filters.has(:anyone)
    and not filters.has(:known_endpoint)
    and (a.mapping == :per_address or b.mapping == :per_address)
}

test "every two kinds of router get a direct path if there is one, and otherwise the relay" {
  anns = Home { mapping: each(Mapping.all), filtering: each(Filtering.all) }
  bobs = Home { mapping: each(Mapping.all), filtering: each(Filtering.all) }
  var plan = two_homes()
  for index, home in [anns, bobs] {
    plan.layout.routers[index].behavior.mapping = home.mapping
    plan.layout.routers[index].behavior.filtering = home.filtering
  }

  // The port that a peer offers needn't be the one that the relay saw.
  (more_neighbors, reversed) = each((0, 0), (3, 0), (3, 1), (3, 2))
  add_neighbors(edit plan, more_neighbors)
  for edit setup in plan.peers[..reversed] {
    setup.neighbors = Map.of_pairs(setup.neighbors.into_list().reversed())
  }

  path = final_path(plan)
  if can_meet_directly(anns, bobs) {
    expect path is some(:direct(_))
  } else {
    expect path == :relay(sam)
  }
}

test "the relay is still there when slow checks have outlasted its openings" {
  var plan = two_homes()
  plan.call.lasts = 1m
  for index in 0..2 {
    plan.layout.routers[index].behavior.mapping = :per_endpoint
    plan.layout.routers[index].behavior.opening_lasts = 3s
    plan.peers[index].timing.pace = 1s
  }

  expect final_path(plan) == :relay(sam)
}

// Each peer offers several addresses, so one try of every pair outlasts an opening.
fn crowded_homes(
  anns: Home,
  bobs: Home,
  opening_lasts: Duration,
  pace: Duration,
  inner_routers: [Int; 2] = [2, 2],
) -> Scenario {
  var plan = two_homes()
  plan.call.lasts = 11m
  plan.call.data_every = 1s
  add_neighbors(edit plan, 2)
  add_inner_routers(edit plan, inner_routers)
  for index, home in [anns, bobs] {
    plan.layout.routers[index].behavior = Behavior {
      mapping: home.mapping,
      filtering: home.filtering,
      opening_lasts,
      has_hairpin: false,
    }

    plan.peers[index].timing.pace = pace
  }

  plan
}

test "a pair that works is still open when the many better ones have failed" {
  anns = Home { mapping: :per_address, filtering: :known_address }
  bobs = Home { mapping: :per_endpoint, filtering: :anyone }
  expect final_path(crowded_homes(anns, bobs, 10s, pace: 1s)) is some(:direct(_))
}

test "the relay is still open when one peer has more pairs to fail than the other" {
  anns = Home { mapping: :per_address, filtering: :known_endpoint }
  bobs = Home { mapping: :per_address, filtering: :anyone }
  expect final_path(crowded_homes(anns, bobs, 3s, pace: 1s)) == :relay(sam)

  // These two would never connect if the relay had to wait for its turn.
  wary = Home { mapping: :per_address, filtering: :known_address }
  expect final_path(crowded_homes(bobs, wary, 3s, pace: 1s, inner_routers: [1, 0])) == :relay(sam)
}

test "peers in one home use their local addresses" {
  var plan = two_homes()
  plan.layout.nodes[1].behind = plan.layout.nodes[0].behind
  expect final_path(plan) == between(ann_local, bob_local)
}

test "peers with no mutual neighbor never meet" {
  var plan = two_homes()
  plan.peers[each(0, 1)].neighbors = Map()
  expect final_path(plan) is none
}

test "silences may overlap, and come in any order" {
  var plan = two_homes(), times = List<Duration>()
  plan.call.data_every = 1s
  plan.call.silences = [
    Silence { from: 8s, until: 9s },
    Silence { from: 2s, until: 6s },
    Silence { from: 3s, until: 4s },
  ]
  _ = run(plan, (now, event) => {
    if event is :sent(hop) and hop.datagram.packet.body is :application_data(_) {
      times.push_unique(now)
    }
  })

  expect times == [6s, 7s, 9s]
}

test "a neighbor that has been down has to hear from the peers again" {
  var plan = two_homes(), fates = List<Fate>()
  plan.layout.routers[0].behavior.mapping = :per_endpoint
  plan.call.changes = [:outage(Outage { device: :node(sam), from: 5.02s, until: 5.12s })]
  _ = run(plan, (now, event) => {
    if 5s < now <= 5.12s and event is :ended(_, fate) { fates.push(fate) }
  })

  stopped = Fate.dropped(:down(:node(sam)))
  expect fates is [first, second, third, :handled(_, _, _)]
    and [first, second, third] == [stopped, stopped, :ignored(sam, :unknown_recipient)]
}

test "with no jitter, packets arrive in the order that they were sent" (seed: Int) {
  var rng = random.new(seed), sent = List<Hop>(), next = 0
  _ = run(random_town(edit rng, [30s]), (_, event) => {
    if event is :sent(hop) { sent.push(hop) }
    if event is :ended(hop, :handled(_, _, _)) {
      next += 1 + (sent[next..].find(hop) else panic("it overtook an earlier packet"))
    }
  })

  expect next > 0
}

test "the rules hold on any network, however slow, lossy or forgetful" (seed: Int) {
  var rng = random.new(seed)
  for _ in 0..5 {
    plan = harsh_call(edit rng)
    _ = audited(plan)
    expect report_of(plan) == report_of(plan)
  }
}

const last_try_file: Str = embed "../test/cases/chosen-on-last-try.json"

// The chosen path timed out less than a retry after the choice, so its last try was sent before it.
fn was_chosen_during_last_try(round: Round) -> Bool {
  :checking(checking) = round.stage else return false
  checklist = checking.checklist
  failed = checklist.trials[checklist.chosen else return false].failed else return false
  failed.reason == :timed_out and failed.at < checklist.chosen_at + checklist.timing.retry
}

test "a path that's chosen during its last or only try isn't given up early" {
  file = changed(last_try_file, each("", `"timing/tries": 1, "network/seed": 1`))
  peers = audited(scenario.parse(file))
  expect peers.any(peer => peer.past_rounds.any(round => was_chosen_during_last_try(round)))
}

test "data flows again after any silence, on a network that loses nothing" (seed: Int) {
  var rng = random.new(seed)
  for _ in 0..5 {
    var plan = random_town(edit rng, [3s, 10s, 1m])
    plan.link.jitter = pick(edit rng, [0s, 30ms])
    until = 20s + rng.below(40_000) * 1ms
    plan.call.silences = [Silence { from: 15s, until }]
    plan.call.lasts = until + 50s

    // By 40s after the silence, a keepalive has come round and a new round has had time to finish.
    var delivered = 0
    _ = run(plan, (now, event) => {
      if now < until + 40s { return }
      expect event is not :held_back(_)
      if event is :ended(hop, fate) and hop.datagram.packet.body is :application_data(_) {
        expect fate is :handled(_, _, _)
        delivered += 1
      }
    })

    expect delivered >= 38
    expect final_path(plan) is not none

    // Only an expiry can break a path here, and the report has to name one for each that broke.
    rounds = report_of(plan).split_text("\nRound ").list()[1..]
    for at, round in rounds {
      if at > 0 {
        expect rounds[at - 1].contains("expired after") and round.contains("Recovered at")
      }
    }
  }
}

test "with a mutual neighbor and no loss, one round is enough, however long it takes" (seed: Int) {
  var rng = random.new(seed)
  for _ in 0..5 {
    var plan = random_town(edit rng, [3s, 3s, 10s])
    add_neighbors(edit plan, rng.below(4))
    add_inner_routers(edit plan, [rng.below(4), rng.below(4)])
    plan.call.lasts = 1h
    plan.link.jitter = pick(edit rng, [0s, 30ms])
    pace = pick(edit rng, [50ms, 250ms, 1s])
    tries = rng.between(1, 7)
    for edit setup in plan.peers {
      setup.timing.pace = pace
      setup.timing.tries = tries
    }

    expect first_connection(plan) == 1
    add_patience(edit rng, edit plan)
    expect first_connection(plan) == 1
  }
}

// Whether the applications have data at `now`, and skipped the packet before it.
fn is_resumption(call: scenario.Call, now: Duration) -> Bool {
  [now - call.data_every, now].map(time => call.silences.any(gap => gap.from <= time < gap.until))
    == [true, false]
}

// One peer's checks of one path, as the wire shows them.
data Checks { is_answered: Bool = false, owed_by: Duration? = none }

test "data that resumes has a check ahead of it, or one as soon as the pace allows" (seed: Int) {
  var rng = random.new(seed), watched = Map<(NodeId, Int, Path), Checks>(), slots = [0s, 0s]
  plan = halting_call(edit rng)
  _ = run(plan, (now, event) => {
    expect watched.all((_, checks) => now <= (checks.owed_by else now))
    if event is :sent(hop) and hop.from == hop.datagram.packet.sender and Int(hop.from) < 2 {
      Packet { sender, round, body, .. } = hop.datagram.packet
      watched.retain(((peer, number, _), _) => peer != sender or number >= round)
      if body is :check(check) {
        watched[(sender, round, check.path)] = Checks {}
        slots[Int(sender)] = now + plan.peers[0].timing.pace
      }

      if body is :application_data(path) and is_resumption(plan.call, now) {
        edit checks = watched[(sender, round, path)]
        if checks.is_answered {
          expect now < slots[Int(sender)]
          checks.owed_by = slots[Int(sender)]
        }
      }
    }

    if event is :ended(hop, :handled(by, _, _))
        and hop.datagram.packet.body is :answer(answer)
        and edit watched.get((by, hop.datagram.packet.round, answer.path)) is some(checks) {
      checks.is_answered = true
    }
  })

  // This tests the pace, and that each timeout had all of its tries.
  _ = audited(plan)
}

test "an offer has the first neighbor's report of each IP address, and no other" (seed: Int) {
  var rng = random.new(seed), plan = random_town(edit rng, [400ms, 30s])
  add_neighbors(edit plan, rng.below(4))
  add_inner_routers(edit plan, [rng.below(3), rng.below(3)])
  plan.link = Link {
    latency: pick(edit rng, [20ms, 125ms, 250ms]),
    jitter: pick(edit rng, [0s, 200ms]),
    loss_percent: rng.below(3) * 10,
  }

  shuffle_neighbors(edit rng, edit plan)
  for edit setup in plan.peers { setup.timing.tries = 2 }

  var reports = Map<(NodeId, Int, NodeId), Endpoint>(), offered = Set<(NodeId, Int)>()
  var deadlines = Map<(NodeId, Int), Duration>(), closed = Set<(NodeId, Int)>()
  _ = run(plan, (now, event) => {
    if event is :ended(hop, :ignored(by, :too_early))
        and deadlines.get((by, hop.datagram.packet.round)) == now {
      closed.add((by, hop.datagram.packet.round))
    }

    if event is :ended(hop, :handled(by, _, _))
        and hop.datagram.packet.body is :you_are_at(seen)
        and not closed.has((by, hop.datagram.packet.round)) {
      reports[(by, hop.datagram.packet.round, hop.from)] = seen
    }

    :sent(hop) = event else return
    Packet { sender, round, body, .. } = hop.datagram.packet
    if body is :where_am_i { _ = deadlines.get_or_insert((sender, round), now + 500ms) }
    :offer(offer) = body else return
    if not offered.add((sender, round)) { return }
    known = plan.peers[Int(sender)].neighbors.keys()
    heard = known.filter_map(neighbor => reports.get((sender, round, neighbor)))
    var firsts = List<Endpoint>()
    for index, seen in heard {
      if heard[..index].all(earlier => earlier.address != seen.address) { firsts.push(seen) }
    }

    expect offer.observed == firsts
    expect offer.neighbors == known.filter(neighbor => reports.has((sender, round, neighbor)))
  })

  expect offered.size >= 2
}

test "the rules hold whatever changes, and a move needs new checks" (seed: Int) {
  var rng = random.new(seed)
  for _ in 0..5 { _ = audited(changing_call(edit rng)) }
}

// Where everything is at that time, by the scenario alone.
fn layout_at(plan: Scenario, now: Duration) -> Layout {
  var layout = copy plan.layout
  for change in plan.call.changes.sorted_by(change => change.at()) {
    :move(move) = change else continue
    if move.at > now { break }
    layout.nodes[Int(move.role)].endpoint = move.endpoint
    layout.nodes[Int(move.role)].behind = move.behind
  }

  layout
}

// Whether the device was down at any time from `first` to `last`.
fn was_down(plan: Scenario, device: Device, first: Duration, last: Duration) -> Bool {
  plan.call.changes.any(change => {
    :outage(outage) = change else return false
    outage.device == device
      and outage.from <= last
      and (outage.until is none or outage.until is some(until) and first < until)
  })
}

// The routers between a node and the internet, innermost first.
fn routers_above(layout: Layout, node: NodeId) -> List<RouterId> {
  var routers = List<RouterId>(), behind = layout.node(node).behind
  while behind is some(id) {
    routers.push(id)
    behind = layout.router(id).behind
  }

  routers
}

test "nothing gets through a device that's down, or by what it knew before" (seed: Int) {
  var rng = random.new(seed)
  for _ in 0..5 {
    var plan = changing_call(edit rng)
    plan.link.jitter = 0s  // So a packet's arrival tells when it was sent.

    // When each node was last heard by each other, and last sent anything from behind each router.
    var heard = Map<(NodeId, NodeId), Duration>(), opened = Map<(RouterId, NodeId), Duration>()
    _ = run(plan, (now, event) => {
      if event is :sent(hop) {
        for id in routers_above(layout_at(plan, now), hop.from) { opened[(id, hop.from)] = now }
        packet = hop.datagram.packet
        expect not was_down(plan, :node(hop.from), now, now)
        if packet.sender != hop.from {
          expect not was_down(plan, :node(hop.from), heard[(hop.from, packet.recipient)], now)
        }
      }

      :ended(hop, fate) = event else return
      if fate is :dropped(:down(device)) { expect was_down(plan, device, now, now) }
      (:handled(by, _, _) | :ignored(by, _)) = fate else return
      heard[(by, hop.datagram.packet.sender)] = now
      expect not was_down(plan, :node(by), now, now)

      sent = now - plan.link.latency
      outward = routers_above(layout_at(plan, sent), hop.from)
      inward = routers_above(layout_at(plan, now), by)
      for id in outward {
        if not inward.has(id) { expect not was_down(plan, :router(id), sent, sent) }
      }

      for id in inward {
        if not outward.has(id) {
          expect not was_down(plan, :router(id), opened[(id, by)], now)
        }
      }
    })
  }
}

// A call that begins on the network as the changes have left it.
fn new_call_after(plan: Scenario) -> Scenario {
  var fresh = Scenario { ..plan, layout: layout_at(plan, plan.call.lasts) }
  for index in 0..2 {
    fresh.peers[index].local = fresh.layout.nodes[index].endpoint
  }

  fresh.call.changes = plan.call.changes.filter_map(change => {
    :outage(outage) = change else return none
    if outage.until is none { Change.outage(Outage { ..outage, from: 0s }) } else { none }
  })

  fresh
}

fn expect_recovery(seed: Int, has_patience: Bool) {
  var rng = random.new(seed)
  for _ in 0..5 {
    var plan = random_town(edit rng, [30s, 2m])
    plan.link.jitter = pick(edit rng, [0s, 30ms])
    plan.call.lasts = 100s
    add_changes(edit rng, edit plan, 24s)
    if rng.chance(0.3) { plan.call.silences = [Silence { from: 5s, until: 60s }] }
    if has_patience { add_patience(edit rng, edit plan) }
    if first_connection(new_call_after(plan)) is none { continue }

    // By 40s after the last change, a keepalive has come round and two rounds have had time.
    var delivered = 0
    _ = run(plan, (now, event) => {
      if now < 90s { return }
      expect event is not :held_back(_)
      if event is :ended(hop, fate) and hop.datagram.packet.body is :application_data(_) {
        expect fate is :handled(_, _, _)
        delivered += 1
      }
    })

    expect delivered >= 38
  }
}

test "once the changes are over, data flows again if it would in a new call" (seed: Int) {
  expect_recovery(seed, has_patience: false)
}

test "a caller with little patience recovers from the changes too" (seed: Int) {
  expect_recovery(seed, has_patience: true)
}

test "the rules hold with any patience, and the choice is neither early nor late" (seed: Int) {
  var rng = random.new(seed)
  for _ in 0..5 {
    var plan = changing_call(edit rng)
    add_patience(edit rng, edit plan)
    _ = audited(plan)
  }
}

test "patience changes nothing until the report says that a path was passed over" (seed: Int) {
  var rng = random.new(seed)
  for _ in 0..3 {
    plain = changing_call(edit rng)
    var plan = copy plain
    add_patience(edit rng, edit plan)
    if report_of(plan).cut_text("ann passed it over at ").1 is some(rest) {
      word = rest.words().first() else panic("a time follows")
      first = time.parse_duration(word.trim_suffix(":").trim_suffix(".")) else panic("it's a time")
      expect events_before(plan, first) == events_before(plain, first)
    } else {
      expect events_before(plan, plan.call.lasts) == events_before(plain, plan.call.lasts)
      expect report_of(plan) == report_of(plain)
    }
  }
}

test "however long a path has been used, the best relay can pass on a new offer" (seed: Int) {
  var rng = random.new(seed), passed_on = 0
  for _ in 0..10 {
    mover = pick(edit rng, Role.all)
    plan = call_with_late_move(edit rng, mover)
    var answered = [List<NodeId>(), List<NodeId>()]
    _ = run(plan, (_, event) => {
      :ended(hop, fate) = event else return
      Packet { sender, recipient, relay, round, body } = hop.datagram.packet
      :offer(offer) = body else return
      if round == 1 { answered[Int(sender)] = offer.neighbors }
      best = answered[0].filter(id => answered[1].has(id)).min_by(id => Int(id))
      if round == 1 or Int(sender) != Int(mover) or relay != best { return }

      expect fate is not :ignored(_, :unknown_recipient)
      if hop.from == best {
        expect fate is :handled(by, _, _) | :ignored(by, :too_early) and by == recipient
        passed_on += 1
      }
    })
  }

  expect passed_on > 0
}
