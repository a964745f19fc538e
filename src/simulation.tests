import ./candidates { Path }
import ./router { Filtering, Mapping }
import ./samples { ann_public, between, bob_public, sam }

const two_homes_file: Str = embed "../examples/two-homes.json"

fn two_homes() -> Scenario {
  var plan = scenario.parse(two_homes_file)
  plan.call.lasts = 10s
  plan
}

// The path that both peers are using when the call ends.
fn final_path(plan: Scenario) -> Path? {
  peers = run(plan, (_, _) => {})
  expect peers[0].path_in_use() == peers[1].path_in_use()
  peers[0].path_in_use()
}

test "two ordinary homes punch through to each other" {
  expect final_path(two_homes()) == between(ann_public, bob_public)
}

data Home { mapping: Mapping, filtering: Filtering }

// Worked out by hand from the routers' behavior, and not from the peers' rules.
fn can_meet_directly(a: Home, b: Home) -> Bool {
  if a.mapping == :shared and b.mapping == :shared { return true }

  // One router uses a port that nobody has seen, so the other has to accept an unknown port.
  if a.mapping == :shared { return a.filtering != :known_endpoint }
  if b.mapping == :shared { return b.filtering != :known_endpoint }

  // Both do. One has to let a stranger in, the other has to accept the reply from an unknown port,
  // and at least one port has to stay put afterwards.
  filters = [a.filtering, b.filtering]
  filters.has(:anyone)
    and not filters.has(:known_endpoint)
    and (a.mapping == :per_address or b.mapping == :per_address)
}

test "every two kinds of router get a direct path if there is one, and otherwise the relay" {
  anns = Home { mapping: each(Mapping.all), filtering: each(Filtering.all) }
  bobs = Home { mapping: each(Mapping.all), filtering: each(Filtering.all) }
  var plan = two_homes()
  for at, home in [anns, bobs] {
    plan.layout.routers[at].behavior.mapping = home.mapping
    plan.layout.routers[at].behavior.filtering = home.filtering
  }

  path = final_path(plan)
  if can_meet_directly(anns, bobs) {
    expect path is some(:direct(_))
  } else {
    expect path == :relay(sam)
  }
}

test "peers in one home use their local addresses" {
  var plan = two_homes()
  plan.layout.nodes[1].behind = plan.layout.nodes[0].behind
  expect final_path(plan) == between(samples.ann_local, samples.bob_local)
}

test "peers with no mutual neighbor never meet" {
  var plan = two_homes()
  plan.peers[each(0, 1)].neighbors = Map()
  expect final_path(plan) is none
}

test "silences may overlap, and come in any order" {
  var plan = two_homes(), times = List<Duration>()
  plan.call.data_every = 1s
  plan.call.silences = [
    Silence { from: 8s, until: 9s },
    Silence { from: 2s, until: 6s },
    Silence { from: 3s, until: 4s },
  ]
  _ = run(plan, (now, event) => {
    if event is :sent(hop) and hop.datagram.packet.body is :application_data(_) {
      times.push_unique(now)
    }
  })

  expect times == [6s, 7s, 9s]
}
