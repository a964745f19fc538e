import ./samples {
  ann_local, ann_public, at, between, bob_local, bob_public, home_offers, sam, tom,
}

test "local pairs come first, then observed ones, then discovered ones, and relays last" {
  discovered = between("203.0.113.1:40001", bob_public)
  var paths = home_offers().paths()
  paths.push(discovered)
  paths.sort_with((a, b) => is_better(a, b))
  expected: List<Path> = [
    between(ann_local, bob_local),
    between(ann_local, bob_public),
    between(ann_public, bob_local),
    between(ann_public, bob_public),
    discovered,
    :relay(sam),
    :relay(tom),
  ]
  expect paths == expected
}

test "a pair is judged by its worse end first, even where the addresses say otherwise" {
  kinds: List<(Kind, Kind)> = [
    (:local, :local),
    (:local, :observed),
    (:observed, :local),
    (:observed, :observed),
    (:local, :discovered),
    (:discovered, :local),
    (:observed, :discovered),
    (:discovered, :observed),
    (:discovered, :discovered),
  ]
  var paths = List<Path>()
  for index, both in kinds {
    endpoint = at("10.0.0.{100 - index}:5000")
    caller = Candidate { kind: both.0, endpoint }
    paths.push(:direct(Pair { caller, callee: Candidate { kind: both.1, endpoint } }))
  }

  for index in 1..paths.size { expect is_better(paths[index - 1], paths[index]) }
}

test "an address is one candidate, however many neighbors saw it" {
  observed: List<Endpoint> = [at(ann_public), at(ann_local), at(ann_public)]
  offer = Offer { local: at(ann_local), observed, neighbors: [] }
  expect offer.candidates().map(candidate => candidate.kind) == [Kind.local, :observed]
}

test "only a neighbor of both peers can be a relay" {
  var offers = home_offers()
  offers.callee.neighbors = [tom, NodeId(9)]
  expect offers.paths().filter(path => path is :relay(_)) == [Path.relay(tom)]
}
