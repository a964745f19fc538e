// Judges a call by the packets on the wire, without looking at the peers' state or using their
// code.
import addr { Endpoint }
import ./candidates { NodeId, Offer, Path }
import ./checklist { Timing }
import ./messages { Body }
import ./simulation { Event, Hop }

// A path as the network sees it. A direct one is the caller's address and then the callee's.
type Route = direct(Endpoint, Endpoint) | relay(NodeId)

// One peer's checks of one route, in one round. Peer 0 is the caller, and peer 1 the callee.
data Attempt { peer: Int, round: Int, route: Route }

pub type Audit {
  timing: Timing,
  offers: Map<(Int, Int), Offer> = Map(),
  last_check: Map<Int, Duration> = Map(),
  unanswered: Map<Attempt, Int> = Map(),
  arrived: Set<Attempt> = Set(),
  succeeded: Set<Attempt> = Set(),
  failed: Set<Attempt> = Set(),
  used: Map<Int, Route> = Map(),
}

pub fn Audit.new(timing: Timing) -> Audit { Audit { timing } }

fn route_of(path: Path) -> Route {
  match path {
    :direct(pair) => :direct(pair.caller.endpoint, pair.callee.endpoint)
    :relay(neighbor) => :relay(neighbor)
  }
}

fn route_taken(hop: Hop, source: Endpoint) -> Route {
  match Int(hop.from) {
    0 => :direct(source, hop.datagram.destination)
    1 => :direct(hop.datagram.destination, source)
    else => :relay(hop.from)
  }
}

pub fn Audit.observe(edit self, now: Duration, event: Event) {
  if event is :sent(hop) and Int(hop.from) < 2 {
    @on_sent(now, Int(hop.from), hop.datagram.packet.round, hop.datagram.packet.body)
  }

  if event is :ended(hop, :handled(by, source)) and Int(by) < 2 {
    packet = hop.datagram.packet
    @on_received(Int(by), packet.round, packet.body, route_taken(hop, source))
  }
}

fn Audit.on_sent(edit self, now: Duration, peer: Int, round: Int, body: Body) {
  if body is :offer(offer) {
    expect @offers.get_or_insert((peer, round), offer.value) == offer.value
  }

  if body is :check(check) {
    if @last_check.get(peer) is some(last) { expect now - last >= @timing.pace }
    @last_check[peer] = now

    attempt = Attempt { peer, round, route: route_of(check.path) }
    @unanswered.increment(attempt)
    if @unanswered.get(attempt) == @timing.tries { @failed.add(attempt) }
  }

  if body is :application_data(path) {
    route = route_of(path)
    @expect_checked_both_ways(round, route)
    expect @used.get_or_insert(round, route) == route
    if route is :relay(_) { @expect_no_direct_pair_left(peer, round) }
  }
}

fn Audit.on_received(edit self, peer: Int, round: Int, body: Body, taken: Route) {
  if body is :check(check) and route_of(check.path) == taken {
    @arrived.add(Attempt { peer: 1 - peer, round, route: taken })
  }

  if body is :answer(answer) {
    attempt = Attempt { peer, round, route: route_of(answer.path) }
    if attempt.route == taken and @arrived.has(attempt) {
      @succeeded.add(attempt)
      @unanswered[attempt] = 0
    }

    is_diverted = attempt.route != taken or answer.arrived_by != answer.path
    if is_diverted or answer.standing == :abandoned { @failed.add(attempt) }
  }

  if body is :application_data(_) { @expect_checked_both_ways(round, taken) }
}

fn Audit.expect_checked_both_ways(self, round: Int, route: Route) {
  for peer in 0..2 { expect @succeeded.has(Attempt { peer, round, route }) }
}

// A peer knows the pairs that the two offers make, and any other that it has checked.
fn Audit.expect_no_direct_pair_left(self, peer: Int, round: Int) {
  for callers in @addresses_offered(0, round) {
    for callees in @addresses_offered(1, round) {
      expect @failed.has(Attempt { peer, round, route: :direct(callers, callees) })
    }
  }

  for attempt, _ in @unanswered {
    if attempt.peer == peer and attempt.round == round and attempt.route is :direct(_, _) {
      expect @failed.has(attempt)
    }
  }
}

fn Audit.addresses_offered(self, peer: Int, round: Int) -> List<Endpoint> {
  offer = @offers.get((peer, round)) else panic("data was sent before an offer")
  offer.observed + [offer.local]
}
