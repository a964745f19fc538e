// Judges a call by the packets on the wire. An Audit doesn't look at the peers' state or use their
// code, and `audited` then compares what the peers recorded with it.
import addr { Endpoint }
import ./candidates { NodeId, Offer, Path }
import ./checklist { Checklist, Failed }
import ./messages { Body }
import ./peer { Peer, Round }
import ./scenario { Scenario }
import ./schedule { Timing }
import ./simulation { Event, Hop, run }

// A path as the network sees it. A direct one is the caller's address and then the callee's.
type Route = direct(Endpoint, Endpoint) | relay(NodeId)

// One peer's checks of one route, in one round. Peer 0 is the caller, and peer 1 the callee.
data Attempt { peer: Int, round: Int, route: Route }

type News = offer | acknowledgment | own_success(Route) | partners_success(Route)

pub type Audit {
  timing: Timing,
  offers: Map<(Int, Int), Offer> = Map(),
  last_check: Map<Int, Duration> = Map(),
  asked: Map<Attempt, Duration> = Map(),  // when the first check was sent
  unanswered: Map<Attempt, Int> = Map(),
  arrived: Set<Attempt> = Set(),
  revealed: Set<Attempt> = Set(),
  timeouts: Map<Attempt, Duration> = Map(),  // when the last try is no longer awaited
  refusals: Map<Attempt, Duration> = Map(),  // when an answer first showed that it can't work
  used: Map<Int, Route> = Map(),
  connected: Set<(Int, Int)> = Set(),  // by peer and round
  moved: [Duration; 2] = [0s, 0s],     // when each peer took its present place

  // For each peer, its own and its partner's attempts that were begun and answered since it moved.
  succeeded: [Set<Attempt>; 2] = [Set(), Set()],

  // When the caller first heard each thing, by round.
  news: Map<(Int, News), Duration> = Map(),
}

pub fn Audit.new(timing: Timing) -> Audit { Audit { timing } }

// Runs the call under audit, and returns the peers as its end left them.
pub fn audited(plan: Scenario) -> [Peer; 2] {
  var audit = Audit(plan.peers[0].timing)
  peers = run(plan, (now, event) => audit.observe(now, event))
  rounds = peers.map(peer => peer.past_rounds + [peer.round])
  expect_same_offers(rounds[0], rounds[1])
  for peer in 0..2 { expect_real_failures(audit, peer, rounds[peer]) }
  for index, round in rounds[0] {
    :checking(checking) = round.stage else continue
    ended = rounds[0].get(index + 1)?.began else plan.call.lasts
    expect_no_haste(audit, round.number, checking.checklist)
    expect_no_delay(audit, round.number, checking.checklist, ended)
  }

  peers
}

// Wherever both peers got as far as checking, they were ranking the same offers' paths.
fn expect_same_offers(callers: [Round], callees: [Round]) {
  for ours in callers {
    for theirs in callees {
      if ours.number != theirs.number { continue }
      if (ours.stage, theirs.stage) is (:checking(a), :checking(b)) { expect a.offers == b.offers }
    }
  }
}

// Each failure that the report may name really happened, and at that time.
fn expect_real_failures(audit: Audit, peer: Int, rounds: [Round]) {
  for round in rounds {
    :checking(checking) = round.stage else continue
    for trial in checking.checklist.trials {
      failed = trial.failed else continue
      expect audit.shows_failure(peer, round.number, trial.path, failed)
    }
  }
}

// The caller passed over no path that hadn't failed, unless its patience had run out and it
// couldn't use that path yet.
fn expect_no_haste(audit: Audit, round: Int, checklist: Checklist) {
  chosen = checklist.chosen else return
  for trial in checklist.trials[..chosen] {
    if trial.failed is some(failed) {
      expect failed.at <= checklist.chosen_at
    } else {
      expect audit.patience_end(round) is some(end) and end <= checklist.chosen_at
      if audit.checked_at(round, trial.path) is some(time) { expect time >= checklist.chosen_at }
    }
  }
}

// Once its patience had run out, the caller chose as soon as it could use any path.
fn expect_no_delay(audit: Audit, round: Int, checklist: Checklist, ended: Duration) {
  end = audit.patience_end(round) else return
  pairs_failed = checklist.trials
    .filter(trial => trial.path is :direct(_))
    .map(trial => trial.failed?.at else ended)
  for trial in checklist.trials {
    var usable = max(end, audit.checked_at(round, trial.path) else continue)
    if trial.path is :relay(_) { usable = max(usable, pairs_failed.max() else usable) }
    if usable < (trial.failed?.at else ended) {
      expect checklist.chosen is not none and checklist.chosen_at <= usable
    }
  }
}

fn route_of(path: Path) -> Route {
  match path {
    :direct(pair) => :direct(pair.caller.endpoint, pair.callee.endpoint)
    :relay(neighbor) => :relay(neighbor)
  }
}

fn route_taken(hop: Hop, source: Endpoint) -> Route {
  match Int(hop.from) {
    0 => :direct(source, hop.datagram.destination)
    1 => :direct(hop.datagram.destination, source)
    else => :relay(hop.from)
  }
}

pub fn Audit.observe(edit self, now: Duration, event: Event) {
  if event is :connected(role, round) { @connected.add((Int(role), round)) }
  if event is :changed(:move(move)) {
    @moved[Int(move.role)] = now
    @succeeded[Int(move.role)] = Set()
  }

  if event is :sent(hop) and Int(hop.from) < 2 {
    @on_sent(now, Int(hop.from), hop.datagram.packet.round, hop.datagram.packet.body)
  }

  if event is :ended(hop, :handled(by, source, _)) and Int(by) < 2 {
    packet = hop.datagram.packet
    @on_received(now, Int(by), packet.round, packet.body, route_taken(hop, source))
  }
}

fn Audit.on_sent(edit self, now: Duration, peer: Int, round: Int, body: Body) {
  if body is :offer(offer) {
    expect @offers.get_or_insert((peer, round), offer.value) == offer.value
  }

  if body is :check(check) {
    if @last_check.get(peer) is some(last) { expect now - last >= @timing.pace }
    @last_check[peer] = now

    attempt = Attempt { peer, round, route: route_of(check.path) }
    _ = @asked.get_or_insert(attempt, now)
    @unanswered.increment(attempt)
    if @unanswered.get(attempt) == @timing.tries {
      _ = @timeouts.get_or_insert(attempt, now + @timing.retry)
    }
  }

  // The report says from when a peer used its path, so no data may come before that.
  if body is :application_data(_) { expect @connected.has((peer, round)) }

  route = route_of(chosen_path(body) else return)
  @expect_checked_both_ways(peer, round, route)
  expect @used.get_or_insert(round, route) == route
  if route is :relay(_) { expect not @has_direct_pair_left(now, peer, round) }
}

// A peer shows its choice by saying so, or by sending data.
fn chosen_path(body: Body) -> Path? {
  match body {
    :check(check) if check.standing == :chosen => check.path
    :answer(answer) if answer.standing == :chosen => answer.path
    :application_data(path) => path
    else => none
  }
}

fn Audit.on_received(edit self, now: Duration, peer: Int, round: Int, body: Body, taken: Route) {
  if peer == 0 {
    for news in news_in(body, taken) { _ = @news.get_or_insert((round, news), now) }
  }

  if body is :check(check) {
    meant = route_of(check.path)
    @note_revealed(now, Attempt { peer, round, route: taken }, meant)
    if meant == taken {
      @arrived.add(Attempt { peer: 1 - peer, round, route: taken })
    }
  }

  if body is :answer(answer) {
    attempt = Attempt { peer, round, route: route_of(answer.path) }
    @note_revealed(now, Attempt { peer, round, route: taken }, attempt.route)
    if attempt.route == taken and @arrived.has(attempt) {
      for side in 0..2 {
        if @asked[attempt] >= @moved[side] { @succeeded[side].add(attempt) }
      }

      @unanswered[attempt] = 0
      if @timeouts.get(attempt) is some(end) and now <= end { _ = @timeouts.swap_remove(attempt) }
    }

    if attempt.route != taken or answer.standing == :abandoned {
      _ = @refusals.get_or_insert(attempt, now)
    }
  }

  if body is :application_data(_) { @expect_checked_both_ways(peer, round, taken) }
}

fn news_in(body: Body, taken: Route) -> List<News> {
  var news = List<News>()
  if body is :offer(_) { news.push(:offer) }
  if body is :got_offer | :check(_) { news.push(:acknowledgment) }
  if body is :check(check) and route_of(check.path) == taken and check.standing == :answered {
    news.push(:partners_success(taken))
  }

  if body is :answer(answer)
      and route_of(answer.path) == taken
      and answer.arrived_by == answer.path {
    news.push(:own_success(taken))
    if answer.standing == :answered { news.push(:partners_success(taken)) }
  }

  news
}

fn Audit.heard_both(self, round: Int, one: News, other: News) -> Duration? {
  max(try @news.get((round, one)), try @news.get((round, other)))
}

// When the caller's patience ran out in that round, or would have.
fn Audit.patience_end(self, round: Int) -> Duration? {
  (try @heard_both(round, :offer, :acknowledgment)) + (try @timing.patience)
}

// When the caller knew that both peers' checks of the path had been answered.
fn Audit.checked_at(self, round: Int, path: Path) -> Duration? {
  @heard_both(round, :own_success(route_of(path)), :partners_success(route_of(path)))
}

// The wire doesn't show the moment of a choice. But while a direct pair is left, the relay can't
// have been chosen yet, so a pair that's revealed then has to be tried first.
fn Audit.note_revealed(edit self, now: Duration, taken: Attempt, meant: Route) {
  is_new = @unoffered_ends(taken.round, taken.route) > @unoffered_ends(taken.round, meant)
  if (is_new or taken.route == meant) and @has_direct_pair_left(now, taken.peer, taken.round) {
    @revealed.add(taken)
  }
}

fn Audit.unoffered_ends(self, round: Int, route: Route) -> Int {
  :direct(callers, callees) = route else return 0
  [(0, callers), (1, callees)].count(((peer, end)) => not @addresses_offered(peer, round).has(end))
}

fn Audit.expect_checked_both_ways(self, user: Int, round: Int, route: Route) {
  for peer in 0..2 { expect @succeeded[user].has(Attempt { peer, round, route }) }
}

fn Audit.has_failed(self, now: Duration, attempt: Attempt) -> Bool {
  [@timeouts.get(attempt), @refusals.get(attempt)].any(end => end is some(at) and at <= now)
}

// Whether the wire bears out a peer's own record of a failure.
fn Audit.shows_failure(self, peer: Int, round: Int, path: Path, failed: Failed) -> Bool {
  attempt = Attempt { peer, round, route: route_of(path) }
  end = if failed.reason is :timed_out { @timeouts.get(attempt) } else { @refusals.get(attempt) }

  // A spare relay's tries don't count, so it may outlast the timeout that the audit works out.
  if path is :relay(_) { end is some(at) and at <= failed.at } else { end == failed.at }
}

// A peer knows the pairs that the two offers make, and any other that it has checked or been shown.
fn Audit.has_direct_pair_left(self, now: Duration, peer: Int, round: Int) -> Bool {
  var known = @unanswered.keys() + @revealed.keys()
  for callers in @addresses_offered(0, round) {
    for callees in @addresses_offered(1, round) {
      known.push(Attempt { peer, round, route: :direct(callers, callees) })
    }
  }

  known.any(attempt => {
    is_ours = attempt.peer == peer and attempt.round == round
    is_ours and attempt.route is :direct(_, _) and not @has_failed(now, attempt)
  })
}

fn Audit.addresses_offered(self, peer: Int, round: Int) -> List<Endpoint> {
  offer = @offers.get((peer, round)) else panic("a check was sent before an offer")
  offer.observed + [offer.local]
}
