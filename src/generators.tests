// Builds the scenarios that the tests of whole calls run, mostly from random numbers.
import random
import ./candidates { NodeId, Role }
import ./network { Device, Layout, Link, NodeSite, RouterId, RouterSite }
import ./router { Behavior, Filtering, Mapping }
import ./samples { at, sam, two_homes_file }
import ./scenario { Move, Outage, Scenario, Silence }

// Where a node may be in a `random_town`: on the internet, or behind one of its three routers.
const places: List<RouterId?> = [none, RouterId(0), RouterId(1), RouterId(2)]

pub fn pick<T: Copy>(edit rng: random.Rng, choices: [T]) -> T {
  rng.choice(choices) else panic("there are no choices")
}

// Networks to start from.

pub fn two_homes() -> Scenario {
  var plan = scenario.parse(two_homes_file)
  plan.call.lasts = 10s
  plan
}

// Two homes, which may be behind a carrier's router, with each peer in any of those or in the open.
// Sam is a mutual neighbor, and there are up to two more, which may be out of reach.
pub fn random_town(edit rng: random.Rng, lifetimes: [Duration]) -> Scenario {
  var plan = two_homes()
  plan.seed = rng.below(1000)
  plan.call.data_every = 500ms
  plan.layout.routers = []
  for index, address in ["203.0.113.1:0", "100.64.0.1:0", "100.64.0.2:0"] {
    behavior = Behavior {
      mapping: pick(edit rng, Mapping.all),
      filtering: pick(edit rng, Filtering.all),
      opening_lasts: pick(edit rng, lifetimes),
      has_hairpin: rng.chance(0.5),
    }

    behind: RouterId? = if index > 0 and rng.chance(0.5) { RouterId(0) } else { none }
    plan.layout.routers.push(RouterSite {
      name: "router",
      address: at(address).address,
      behind,
      behavior,
    })
  }

  for index in 0..2 { plan.layout.nodes[index].behind = pick(edit rng, places) }
  if plan.layout.nodes[0].behind != plan.layout.nodes[1].behind
      and plan.layout.nodes[..2].all(node => node.behind is not none)
      and rng.chance(0.3) {
    plan.layout.nodes[1].endpoint = plan.peers[0].local
    plan.peers[1].local = plan.peers[0].local
  }

  for index in 3..3 + rng.below(3) {
    endpoint = at("192.0.2.{index}:3478")
    behind = if rng.chance(0.5) { none } else { pick(edit rng, places) }
    plan.layout.nodes.push(NodeSite { name: "neighbor", endpoint, behind })
    for edit setup in plan.peers {
      if rng.chance(0.7) { setup.neighbors[NodeId(index)] = endpoint }
    }
  }

  plan
}

// Things to add to them.

// Both peers come to know `count` more neighbors, which are on the internet.
pub fn add_neighbors(edit plan: Scenario, count: Int) {
  for _ in 0..count {
    index = plan.layout.nodes.size
    endpoint = at("192.0.2.{index}:3478")
    plan.layout.nodes.push(NodeSite { name: "neighbor", endpoint, behind: none })
    for edit setup in plan.peers { setup.neighbors[NodeId(index)] = endpoint }
  }
}

// Moves each peer behind more routers, which let anything through. A neighbor beside each
// sees another IP address, so the peer has that many more to offer.
pub fn add_inner_routers(edit plan: Scenario, counts: [Int; 2]) {
  behavior = Behavior {
    mapping: :shared,
    filtering: :anyone,
    opening_lasts: 24h,
    has_hairpin: false,
  }

  for index, count in counts {
    for _ in 0..count {
      id = plan.layout.routers.size
      behind = plan.layout.nodes[index].behind
      address = at("240.0.{id}.1:0").address
      plan.layout.routers.push(RouterSite { name: "router", address, behind, behavior })
      plan.layout.nodes[index].behind = RouterId(id)

      endpoint = at("240.0.{id}.2:3478")
      plan.peers[index].neighbors[NodeId(plan.layout.nodes.size)] = endpoint
      plan.layout.nodes.push(NodeSite { name: "neighbor", endpoint, behind })
    }
  }
}

// Each peer's own list decides which neighbor's port it offers.
pub fn shuffle_neighbors(edit rng: random.Rng, edit plan: Scenario) {
  for edit setup in plan.peers {
    var neighbors = setup.neighbors.into_list()
    rng.shuffle(edit neighbors)
    setup.neighbors = Map.of_pairs(neighbors)
  }
}

// It's often a multiple of the latency or the pace, and so runs out as something else happens.
pub fn add_patience(edit rng: random.Rng, edit plan: Scenario) {
  patience = rng.below(12) * pick(edit rng, [0s, 10ms, 50ms, 200ms])
  for edit setup in plan.peers { setup.timing.patience = patience }
}

// Adds outages and moves that all begin within `span`, often at one moment or just apart. Outages
// that end do so within another `span`.
pub fn add_changes(edit rng: random.Rng, edit plan: Scenario, span: Duration) {
  routers = List.filled_by(plan.layout.routers.size, id => Device.router(RouterId(id)))
  devices = routers + List.filled_by(plan.layout.nodes.size - 2, id => Device.node(NodeId(id + 2)))
  var time = 0s, moves = Set<(Role, Duration)>()
  for _ in 0..rng.between(1, 8) {
    time = if rng.chance(0.5) { time + rng.below(10) * 10ms } else { rng.below(span.ms()) * 1ms }
    if time >= span { continue }
    role = pick(edit rng, Role.all)
    if rng.chance(0.5) {
      length = pick(edit rng, [1ms, 300ms, span / 4, span])
      until: Duration? = if rng.chance(0.15) { none } else { time + length }
      plan.call.changes.push(:outage(Outage { device: pick(edit rng, devices), from: time, until }))
    } else if time > 0s and moves.add((role, time)) {
      site = plan.layout.nodes[Int(role)]
      endpoint = at("10.9.{Int(role)}.{rng.below(2)}:{5000 + rng.below(2)}")
      plan.call.changes.push(
        :move(
          if rng.chance(0.2) {
            Move { role, at: time, endpoint: site.endpoint, behind: site.behind }
          } else {
            Move { role, at: time, endpoint, behind: pick(edit rng, places) }
          }
        )
      )
    }
  }
}

// Where everything is at that time, by the scenario alone.
pub fn layout_at(plan: Scenario, now: Duration) -> Layout {
  var layout = copy plan.layout
  for change in plan.call.changes.sorted_by(change => change.at()) {
    :move(move) = change else continue
    if move.at > now { break }
    layout.nodes[Int(move.role)].endpoint = move.endpoint
    layout.nodes[Int(move.role)].behind = move.behind
  }

  layout
}

// Whole calls.

// A call on a network that may be very slow, lossy or forgetful.
pub fn harsh_call(edit rng: random.Rng) -> Scenario {
  var plan = random_town(edit rng, [100ms, 400ms, 2s, 30s])
  plan.call.lasts = 30s
  plan.call.silences = [Silence { from: 10s, until: 15s }]
  plan.link = Link {
    latency: pick(edit rng, [0s, 20ms, 200ms]),
    jitter: pick(edit rng, [0s, 30ms, 600ms]),
    loss_percent: rng.between(0, 4) * 10,
  }

  tries = rng.between(1, 7)
  keepalive = pick(edit rng, [100ms, 3s])
  for edit setup in plan.peers {
    setup.timing.tries = tries
    setup.timing.keepalive = keepalive
  }

  plan
}

// A short call on a bad line, which may end at any stage.
pub fn call_on_bad_line(edit rng: random.Rng) -> Scenario {
  var plan = random_town(edit rng, [2s, 30s])
  plan.call.lasts = rng.between(1, 8000) * 1ms
  plan.call.data_every = 100ms
  plan.link.latency = pick(edit rng, [20ms, 100ms, 200ms])
  plan.link.loss_percent = rng.below(4) * 10
  tries = rng.between(1, 3)
  for edit setup in plan.peers { setup.timing.tries = tries }
  plan
}

// A short call on a line that may reorder packets, with many silences that may overlap or be empty.
pub fn halting_call(edit rng: random.Rng) -> Scenario {
  var plan = random_town(edit rng, [400ms, 30s, 30s])
  plan.call.lasts = 20s
  plan.call.data_every = pick(edit rng, [10ms, 70ms])
  plan.call.silences = List.filled_by(100, _ => {
    from = rng.below(20_000) * 1ms
    Silence { from, until: from + pick(edit rng, [5ms, 20ms, 20ms, 500ms]) }
  })

  plan.link = Link {
    latency: pick(edit rng, [0s, 20ms, 100ms]),
    jitter: pick(edit rng, [0s, 300ms]),
    loss_percent: rng.below(2) * 10,
  }

  pace = pick(edit rng, [50ms, 200ms])
  for edit setup in plan.peers { setup.timing.pace = pace }
  plan
}

// A call whose network changes, on a line that may be slow or lossy.
pub fn changing_call(edit rng: random.Rng) -> Scenario {
  var plan = random_town(edit rng, [400ms, 30s, 30s])
  plan.call.lasts = 20s
  plan.call.data_every = 200ms
  plan.link = Link {
    latency: pick(edit rng, [0s, 20ms, 200ms]),
    jitter: pick(edit rng, [0s, 0s, 300ms]),
    loss_percent: rng.below(2) * 10,
  }

  tries = rng.between(1, 7)
  for edit setup in plan.peers {
    setup.timing.tries = tries
    setup.timing.keepalive = 2s
  }

  add_changes(edit rng, edit plan, 12s)
  plan
}

// A long call with one move, on a network that loses nothing and keeps openings for two keepalives.
pub fn call_with_late_move(edit rng: random.Rng, mover: Role) -> Scenario {
  keepalive = pick(edit rng, [5s, 15s])
  var plan = random_town(edit rng, [keepalive * 2])
  add_neighbors(edit plan, rng.between(1, 2))
  if rng.chance(0.3) { _ = plan.peers[rng.below(2)].neighbors.swap_remove(sam) }
  shuffle_neighbors(edit rng, edit plan)
  for edit setup in plan.peers { setup.timing.keepalive = keepalive }
  if rng.chance(0.3) { add_patience(edit rng, edit plan) }
  plan.link.jitter = pick(edit rng, [0s, 30ms])

  // Frequent silences leave no time for a keepalive.
  gap = pick(edit rng, [3s, 20s, 1h])
  plan.call.silences =
    List.filled_by(40, n => Silence { from: gap * (n + 1), until: gap * (n + 1) + 1s })
  time = 5s + rng.below(100_000) * 1ms
  move = Move {
    role: mover,
    at: time,
    endpoint: at("10.9.0.1:5000"),
    behind: pick(edit rng, places),
  }

  plan.call.changes = [:move(move)]
  plan.call.lasts = time + 3s
  plan
}
