// The addresses that a peer may be reached at, the paths that they make, and the order of those.
import addr { Addr, Endpoint }

pub type NodeId = distinct Int

pub type Role = caller | callee

pub table Role.other(self) -> Role {
  :caller => :callee
  :callee => :caller
}

// How an address was learned, from the most preferred to the least.
pub type Kind =
  | local       // It's the peer's own.
  | observed    // A neighbor saw it.
  | discovered  // It was in no offer, and a check revealed it.

pub data Candidate { kind: Kind, endpoint: Endpoint }

// The ends are named by role, and not as "mine" and "theirs", so a pair is the same value at both
// peers.
pub data Pair { caller: Candidate, callee: Candidate }

pub type Path = direct(Pair) | relay(NodeId)

pub fn Pair.end(self, role: Role) -> Candidate {
  match role {
    :caller => @caller
    :callee => @callee
  }
}

// What a peer tells the other at the start of a round. `neighbors` are those that answered it.
pub data Offer { local: Endpoint, observed: List<Endpoint>, neighbors: List<NodeId> }

// An address's kind depends only on its owner's offer, which both peers hold, so they agree on it.
pub fn Offer.classify(self, endpoint: Endpoint) -> Candidate {
  claim result.endpoint == endpoint
  claim if endpoint == @local or @observed.has(endpoint) {
    @includes(result)
  } else {
    result.kind == :discovered
  }

  if endpoint == @local { return Candidate { kind: :local, endpoint } }
  Candidate { kind: if @observed.has(endpoint) { :observed } else { :discovered }, endpoint }
}

pub spec fn Offer.includes(self, candidate: Candidate) -> Bool {
  match candidate.kind {
    :local => candidate.endpoint == @local
    :observed => candidate.endpoint != @local and @observed.has(candidate.endpoint)
    :discovered => false
  }
}

pub fn Offer.candidates(self) -> List<Candidate> {
  claim result.has(@classify(@local))
  claim every endpoint in @observed { result.has(@classify(endpoint)) }
  claim every candidate: Candidate {
    if @includes(candidate) { result.has(candidate) }
  }

  claim every candidate in result { candidate == @classify(candidate.endpoint) }

  var found: List<Candidate> = [@classify(@local)]
  for endpoint in @observed { found.push_unique(@classify(endpoint)) }
  found
}

pub data Offers { caller: Offer, callee: Offer }

pub fn Offers.held_by(role: Role, take own: Offer, take theirs: Offer) -> Offers {
  match role {
    :caller => Offers { caller: own, callee: theirs }
    :callee => Offers { caller: theirs, callee: own }
  }
}

pub spec fn Offers.made_by(self, role: Role) -> Offer {
  if role == :caller { @caller } else { @callee }
}

pub spec fn Offers.includes(self, pair: Pair) -> Bool {
  @caller.includes(pair.caller) and @callee.includes(pair.callee)
}

// Every pair of candidates, and a relay through each mutual neighbor, in no particular order.
pub fn Offers.paths(self) -> List<Path> {
  claim every caller in @caller.candidates() {
    every callee in @callee.candidates() { result.has(:direct(Pair { caller, callee })) }
  }

  claim every pair: Pair {
    if @includes(pair) { result.has(:direct(pair)) }
  }

  claim every path in result {
    if path is :direct(pair) {
      pair.caller == @caller.classify(pair.caller.endpoint)
        and pair.callee == @callee.classify(pair.callee.endpoint)
    }
  }

  claim every path in result {
    if path is :relay(neighbor) {
      @caller.neighbors.has(neighbor) and @callee.neighbors.has(neighbor)
    }
  }

  var paths = List<Path>()
  for at, caller in @caller.candidates() {
    // The proof is slow and unsteady if it has to find this for itself.
    invariant every done in @caller.candidates()[..at] {
      every callee in @callee.candidates() { paths.has(:direct(Pair { caller: done, callee })) }
    }

    for callee in @callee.candidates() { paths.push(:direct(Pair { caller, callee })) }
  }

  for neighbor in @caller.neighbors {
    if @callee.neighbors.has(neighbor) { paths.push(:relay(neighbor)) }
  }

  paths
}

// Returns `pair` with `endpoint` as the end that belongs to `role`.
pub fn Offers.replace_end(self, pair: Pair, role: Role, endpoint: Endpoint) -> Pair {
  claim result.end(role).endpoint == endpoint
  claim result.end(role.other()) == pair.end(role.other())

  match role {
    :caller => Pair { ..pair, caller: @caller.classify(endpoint) }
    :callee => Pair { ..pair, callee: @callee.classify(endpoint) }
  }
}

// The ranking. It isn't told who is asking, so it can't favor either peer's view.
pub fn is_better(a: Path, b: Path) -> Bool {
  match (a, b) {
    (:direct(first), :direct(second)) => is_better_pair(first, second)
    (:direct(_), :relay(_)) => true
    (:relay(_), :direct(_)) => false
    (:relay(first), :relay(second)) => Int(first) < Int(second)
  }
}

fn is_better_pair(a: Pair, b: Pair) -> Bool {
  if a.grade() != b.grade() { return a.grade() < b.grade() }
  if a.caller != b.caller { return is_lower(a.caller.endpoint, b.caller.endpoint) }
  is_lower(a.callee.endpoint, b.callee.endpoint)
}

// As in ICE, a pair is judged by its worse end, then by its better end, and then by the caller's.
fn Pair.grade(self) -> (Int, Int, Int) {
  caller = Int(@caller.kind)
  callee = Int(@callee.kind)
  (max(caller, callee), min(caller, callee), caller)
}

fn is_lower(a: Endpoint, b: Endpoint) -> Bool {
  if a.address == b.address { a.port < b.port } else { a.address.is_before(b.address) }
}

// No two paths tie, so their order never depends on which one a peer heard of first.
pub proof fn ranking_has_no_ties(a: Path, b: Path) {
  claim if a == b { not is_better(a, b) } else { is_better(a, b) != is_better(b, a) }
}

pub proof fn ranking_is_transitive(a: Path, b: Path, c: Path) {
  require is_better(a, b), is_better(b, c)
  claim is_better(a, c)
}

// The kinds of a pair's ends decide its rank, and addresses only break ties.
pub proof fn kinds_outrank_addresses(a: Pair, b: Pair) {
  claim if a.worse_kind() < b.worse_kind() { is_better(:direct(a), :direct(b)) }
  claim if a.worse_kind() == b.worse_kind() and a.better_kind() < b.better_kind() {
    is_better(:direct(a), :direct(b))
  }
}

pub proof fn relays_come_last(pair: Pair, neighbor: NodeId) {
  claim is_better(:direct(pair), :relay(neighbor))
}

spec fn Pair.worse_kind(self) -> Int { max(Int(@caller.kind), Int(@callee.kind)) }
spec fn Pair.better_kind(self) -> Int { min(Int(@caller.kind), Int(@callee.kind)) }

pub proof fn peers_start_from_the_same_paths(callers: Offer, callees: Offer) {
  claim Offers.held_by(:caller, callers, callees).paths()
    == Offers.held_by(:callee, callees, callers).paths()
}
