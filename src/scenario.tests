import ./samples { ann, at, bob, changed, sam, sam_public, two_homes_file }

test "a scenario takes the defaults for what it leaves out" {
  scenario = parse(two_homes_file)
  expect scenario.name(:caller) == "ann" and scenario.name(:callee) == "bob"
  expect [ann, bob, sam].map(id => scenario.role_of(id)) == [some(Role.caller), some(:callee), none]
  expect scenario.layout.nodes.map(node => node.behind)
    == [some(RouterId(0)), some(RouterId(1)), none]
  expect scenario.layout.routers[0].behavior == Behavior {
    mapping: :shared,
    filtering: :known_endpoint,
    opening_lasts: 30s,
    has_hairpin: false,
  }

  expect scenario.peers[1].neighbors == Map.of_pairs([(sam, at(sam_public))])
  expect scenario.peers[1].timing == Timing { pace: 50ms, retry: 250ms, tries: 7, keepalive: 15s }
  expect scenario.link == Link { latency: 20ms, jitter: 0s, loss_percent: 0 }
  expect scenario.call == Call { lasts: 1m, data_every: 100ms, silences: [] }
}

fn complaint(changes: Str) -> Text {
  file = changed(two_homes_file, changes)
  _ = parse(file) catch e { return e.message }
  "accepted"
}

test complaint {
  `"callee/name": "sam"`                  => "the name sam is used twice"
  `"callee/name": "b\nb"`                 => `"callee.name": must be printable, and not blank`
  `"callee/name": "Bob Lée"`              => "accepted"
  `"callee/behind": "sam"`                => "bob is behind sam, but no such router is listed before it"
  `"routers/0/behind": "ann-home"`        => "ann-home is behind ann-home, but no such router is listed before it"
  `"routers/1/address": "192.0.2.1"`      => "bob-home and sam both have 192.0.2.1, on the same network"
  `"callee/address": "192.168.1.10:5000"` => "accepted"
  `"caller/neighbors": ["bob"]`           => "ann knows bob, who isn't listed under neighbors"
}

test "a value that's out of range is refused, with its place in the file" {
  expect complaint(`"routers/0/opening_lasts": "0s"`)
    == `"routers[0].opening_lasts": must be longer than 0s`
  expect complaint(`"routers/0/opening_lasts": "-1s"`).contains("must be a length of time")
  expect complaint(`"call": {"last": "1m"}`).contains("Did you mean lasts?")
  expect complaint(`"call/silences": [{"from": "2s", "until": "2s"}]`)
    == `"call.silences[0]": must end after it begins`
  expect complaint(`"timing/tries": 0`) == `"timing.tries": must be at least 1`
  expect complaint(`"network/loss_percent": 101`) == `"network.loss_percent": must be 0 to 100`
}

fn outage_complaint(outage: Str) -> Text { complaint(`"call/outages": [{` + outage + `}]`) }

test outage_complaint {
  `"name": "sam", "from": "0s"`                     => "accepted"
  `"name": "ann-home", "from": "1s", "until": "2h"` => "accepted"
  `"name": "ann", "from": "1s"`                     => "ann has an outage, but isn't a router or a neighbor"
  `"name": "tom", "from": "2h"`                     => "tom has an outage, but isn't a router or a neighbor"
  `"name": "sam", "from": "2s", "until": "2s"`      => "sam's outage from 2s must end after it begins"
  `"name": "sam", "from": "2s", "until": "1s"`      => "sam's outage from 2s must end after it begins"
}

// Bob goes out on the internet after the call's end, and then there's one more move.
fn move_complaint(name: Str, time: Str, address: Str, behind: Str) -> Text {
  place = if behind.is_empty() { "" } else { ", \"behind\": \"{behind}\"" }
  move = "\{\"name\": \"{name}\", \"at\": \"{time}\", \"address\": \"{address}\"{place}}"
  complaint(`"call/moves": [{"name": "bob", "at": "2m", "address": "1.1.1.1:1"}, ` + move + "]")
}

test move_complaint {
  "ann", "2m", "10.0.0.7:1", "ann-home" => "accepted"
  "bob", "1s", "10.0.0.7:1", "bob-home" => "accepted"
  "bob", "1s", "1.1.1.1:1", ""          => "accepted"
  "sam", "1s", "2.2.2.2:1", ""          => "sam moves, but isn't the caller or the callee"
  "ann-home", "1s", "2.2.2.2:1", ""     => "ann-home moves, but isn't the caller or the callee"
  "ann", "0s", "2.2.2.2:1", ""          => "ann moves at 0s, but a move must come later"
  "ann", "1s", "2.2.2.2:1", "sam"       => "ann moves behind sam, but no such router is listed"
  "bob", "120s", "1.1.1.1:1", ""        => "bob moves twice at 120s"
  "ann", "1s", "1.1.1.1:2", ""          => "bob and ann both have 1.1.1.1, on the same network"
  "ann", "3m", "10.0.0.7:1", "bob-home" => "bob and ann both have 10.0.0.7, on the same network"
  "ann", "1s", "192.0.2.1:1", ""        => "sam and ann both have 192.0.2.1, on the same network"
  "ann", "1s", "203.0.113.1:1", ""      => "ann-home and ann both have 203.0.113.1, on the same network"
}
