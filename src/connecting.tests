// Whole calls, in which the peers have to find the right path.
import addr { Endpoint }
import random
import ./candidates { NodeId }
import ./generators {
  add_inner_routers, add_neighbors, add_patience, pick, random_town, shuffle_neighbors, two_homes,
}
import ./messages { Packet }
import ./network { Link }
import ./router { Behavior, Filtering, Mapping }
import ./runs { final_path, first_connection }
import ./samples { ann_local, ann_public, between, bob_local, bob_public, sam }
import ./scenario { Scenario }
import ./simulation { run }

test "two ordinary homes punch through to each other" {
  expect final_path(two_homes()) == between(ann_public, bob_public)
}

test "peers in one home use their local addresses" {
  var plan = two_homes()
  plan.layout.nodes[1].behind = plan.layout.nodes[0].behind
  expect final_path(plan) == between(ann_local, bob_local)
}

test "peers with no mutual neighbor never meet" {
  var plan = two_homes()
  plan.peers[each(0, 1)].neighbors = Map()
  expect final_path(plan) is none
}

test "an offer has the first neighbor's report of each IP address, and no other" (seed: Int) {
  var rng = random.new(seed), plan = random_town(edit rng, [400ms, 30s])
  add_neighbors(edit plan, rng.below(4))
  add_inner_routers(edit plan, [rng.below(3), rng.below(3)])
  plan.link = Link {
    latency: pick(edit rng, [20ms, 125ms, 250ms]),
    jitter: pick(edit rng, [0s, 200ms]),
    loss_percent: rng.below(3) * 10,
  }

  shuffle_neighbors(edit rng, edit plan)
  for edit setup in plan.peers { setup.timing.tries = 2 }

  var reports = Map<(NodeId, Int, NodeId), Endpoint>(), offered = Set<(NodeId, Int)>()
  var deadlines = Map<(NodeId, Int), Duration>(), closed = Set<(NodeId, Int)>()
  _ = run(plan, (now, event) => {
    if event is :ended(hop, :ignored(by, :too_early))
        and deadlines.get((by, hop.datagram.packet.round)) == now {
      closed.add((by, hop.datagram.packet.round))
    }

    if event is :ended(hop, :handled(by, _, _))
        and hop.datagram.packet.body is :you_are_at(seen)
        and not closed.has((by, hop.datagram.packet.round)) {
      reports[(by, hop.datagram.packet.round, hop.from)] = seen
    }

    :sent(hop) = event else return
    Packet { sender, round, body, .. } = hop.datagram.packet
    if body is :where_am_i { _ = deadlines.get_or_insert((sender, round), now + 500ms) }
    :offer(offer) = body else return
    if not offered.add((sender, round)) { return }
    known = plan.peers[Int(sender)].neighbors.keys()
    heard = known.filter_map(neighbor => reports.get((sender, round, neighbor)))
    var firsts = List<Endpoint>()
    for index, seen in heard {
      if heard[..index].all(earlier => earlier.address != seen.address) { firsts.push(seen) }
    }

    expect offer.observed == firsts
    expect offer.neighbors == known.filter(neighbor => reports.has((sender, round, neighbor)))
  })

  expect offered.size >= 2
}

data Home { mapping: Mapping, filtering: Filtering }

// Worked out by hand from the routers' behavior, and not from the peers' rules.
fn can_meet_directly(a: Home, b: Home) -> Bool {
  if a.mapping == :shared and b.mapping == :shared { return true }

  // One router uses a port that nobody has seen, so the other has to accept an unknown port.
  if a.mapping == :shared { return a.filtering != :known_endpoint }
  if b.mapping == :shared { return b.filtering != :known_endpoint }

  // Both do. One has to let a stranger in, the other has to accept the reply from an unknown port,
  // and at least one port has to stay put afterwards.
  filters = [a.filtering, b.filtering]
  filters.has(:anyone)
    and not filters.has(:known_endpoint)
    and (a.mapping == :per_address or b.mapping == :per_address)
}

test "every two kinds of router get a direct path if there is one, and otherwise the relay" {
  anns = Home { mapping: each(Mapping.all), filtering: each(Filtering.all) }
  bobs = Home { mapping: each(Mapping.all), filtering: each(Filtering.all) }
  var plan = two_homes()
  for index, home in [anns, bobs] {
    plan.layout.routers[index].behavior.mapping = home.mapping
    plan.layout.routers[index].behavior.filtering = home.filtering
  }

  // The port that a peer offers needn't be the one that the relay saw.
  (more_neighbors, reversed) = each((0, 0), (3, 0), (3, 1), (3, 2))
  add_neighbors(edit plan, more_neighbors)
  for edit setup in plan.peers[..reversed] {
    setup.neighbors = Map.of_pairs(setup.neighbors.into_list().reversed())
  }

  path = final_path(plan)
  if can_meet_directly(anns, bobs) {
    expect path is some(:direct(_))
  } else {
    expect path == :relay(sam)
  }
}

test "the relay is still there when slow checks have outlasted its openings" {
  var plan = two_homes()
  plan.call.lasts = 1m
  for index in 0..2 {
    plan.layout.routers[index].behavior.mapping = :per_endpoint
    plan.layout.routers[index].behavior.opening_lasts = 3s
    plan.peers[index].timing.pace = 1s
  }

  expect final_path(plan) == :relay(sam)
}

// Each peer offers several addresses, so one try of every pair outlasts an opening.
fn crowded_homes(
  anns: Home,
  bobs: Home,
  opening_lasts: Duration,
  pace: Duration,
  inner_routers: [Int; 2] = [2, 2],
) -> Scenario {
  var plan = two_homes()
  plan.call.lasts = 11m
  plan.call.data_every = 1s
  add_neighbors(edit plan, 2)
  add_inner_routers(edit plan, inner_routers)
  for index, home in [anns, bobs] {
    plan.layout.routers[index].behavior = Behavior {
      mapping: home.mapping,
      filtering: home.filtering,
      opening_lasts,
      has_hairpin: false,
    }

    plan.peers[index].timing.pace = pace
  }

  plan
}

test "a pair that works is still open when the many better ones have failed" {
  anns = Home { mapping: :per_address, filtering: :known_address }
  bobs = Home { mapping: :per_endpoint, filtering: :anyone }
  expect final_path(crowded_homes(anns, bobs, 10s, pace: 1s)) is some(:direct(_))
}

test "the relay is still open when one peer has more pairs to fail than the other" {
  anns = Home { mapping: :per_address, filtering: :known_endpoint }
  bobs = Home { mapping: :per_address, filtering: :anyone }
  expect final_path(crowded_homes(anns, bobs, 3s, pace: 1s)) == :relay(sam)

  // These two would never connect if the relay had to wait for its turn.
  wary = Home { mapping: :per_address, filtering: :known_address }
  expect final_path(crowded_homes(bobs, wary, 3s, pace: 1s, inner_routers: [1, 0])) == :relay(sam)
}

test "with a mutual neighbor and no loss, one round is enough, however long it takes" (seed: Int) {
  var rng = random.new(seed)
  for _ in 0..5 {
    var plan = random_town(edit rng, [3s, 3s, 10s])
    add_neighbors(edit plan, rng.below(4))
    add_inner_routers(edit plan, [rng.below(4), rng.below(4)])
    plan.call.lasts = 1h
    plan.link.jitter = pick(edit rng, [0s, 30ms])
    pace = pick(edit rng, [50ms, 250ms, 1s])
    tries = rng.between(1, 7)
    for edit setup in plan.peers {
      setup.timing.pace = pace
      setup.timing.tries = tries
    }

    expect first_connection(plan) == 1
    add_patience(edit rng, edit plan)
    expect first_connection(plan) == 1
  }
}
