// The rules of a peer. It works in rounds, each of which asks the neighbors for its addresses,
// swaps offers with its partner, and checks the paths that those make. It has no clock or socket of
// its own: it's given the time and each packet, and returns what to send.
// Each stage has a file in peer/, and peer/terms.stet defines the words that the claims use.
import addr { Addr, Endpoint }
import ./candidates { NodeId, Offer, Offers, Pair, Path, Role }
import ./checklist { Checklist, Standing, Trial }
import ./evidence { Arrival, is_ranked_as_offered }
import ./messages { Answer, Body, Check, Datagram, Packet, Reaction }
import ./schedule { Schedule, Timing }

part peer/setup, peer/asking, peer/swapping, peer/checking, peer/terms

pub type Stage = asking(Asking) | swapping(Swapping) | checking(Checking)

pub data Round {
  number: Int,
  began: Duration,
  began_on_moving: Bool = false,
  stage: Stage = :asking(Asking {}),
}

pub type Peer {
  pub readonly setup: Setup,
  pub readonly round: Round = Round { number: 1, began: 0s },
  pub readonly past_rounds: List<Round> = [],  // each as it was when it ended
  pub readonly next_slot: Duration = 0s,       // No check may be sent before this, in any round.
}
  claim if @round.stage is :checking(checking) {
    checking.checklist.role == @setup.role and checking.checklist.timing == @setup.timing
  }
  claim every method except [move] { identical(@setup, old @setup) }
  claim every method except [tick] { @next_slot == old @next_slot }
  claim every method { @round.number >= old @round.number }
  claim every method {
    if @round.number == old @round.number and (old @round.stage) is :checking(before) {
      @round.stage is :checking(checking) and continues(checking.checklist, before.checklist)
    }
  }

  // A new round starts with nothing checked, and the one that it ends is kept.
  claim every method {
    if @round.number == old @round.number {
      identical(@past_rounds, old @past_rounds)
    } else {
      @round.stage is not :checking(_)
        and identical(@past_rounds, old @past_rounds + [@outcome(old self)])
        and @outcome(old self).number == old @round.number
    }
  }

  // Nothing that has been found out about a path is taken back.
  claim every method {
    every path: Path {
      @outcome(old self).trial(path).builds_on((old @round).trial(path))
    }
  }

  // Only a packet or the clock changes what's known of a path. `resume` only moves a check.
  claim every method except [receive, resume, tick] {
    every path: Path { @outcome(old self).trial(path) == (old @round).trial(path) }
  }

  // Only the clock ends patience, and it counts from one moment in each round.
  claim every method except [tick] {
    @outcome(old self).is_impatient() == (old @round).is_impatient()
  }
  claim every method {
    if (old @round).checks_began() is some(began) { @outcome(old self).checks_began() == began }
  }

  // A peer makes one offer in a round, and only a packet can give it the partner's.
  claim every method {
    if (old @round).own_offer() is some(own) { @outcome(old self).own_offer() == own }
  }
  claim every method except [receive] {
    @outcome(old self).their_offer() == (old @round).their_offer()
  }
  claim every method {
    if @round.number != old @round.number { @round.their_offer() is none }
  }

pub fn Peer.new(take setup: Setup) -> Peer {
  claim identical(result.setup, setup) and result.round.stage is :asking(_)

  Peer { setup }
}

// When `tick` next has something to do. It may be in the past.
pub fn Peer.next_deadline(self) -> Duration? {
  claim if @round.choice() is some(path) and @round.is_open(path) {
    result is some(deadline) and deadline <= max(@round.schedule(path).deadline(), @next_slot)
  }

  claim every now: Duration {
    if not @round.is_impatient() and @round.has_waited_enough(now) {
      result is some(deadline) and deadline <= now
    }
  }

  match @round.stage {
    :asking(asking) => asking.due
    :swapping(swapping) => swapping.due
    :checking(checking) => checking.checklist.next_deadline(@next_slot)
  }
}

// Returns the packets that are due. The claims say what it sends, then what that and the time do to
// each path, and then what they do to the round.
pub fn Peer.tick(edit self, now: Duration) -> List<Datagram> {
  spec checked = checked_path(result)
  spec before = old @round

  // An offer is the one that we'll check from. A check goes along the path that it names, its
  // standing is true, and only the first packet can be one.
  claim every at, sent in result {
    sent.packet.round == @round.number and match sent.packet.body {
      :where_am_i => true
      :offer(offer) => @round.own_offer() == offer.value
      :check(check) =>
        at == 0 and @sends_along(check.path, sent) and @round.bears_out(check.path, check.standing)
      else => false
    }
  }

  // A check waits for its slot, and puts off the next by a pace.
  claim if checked is none {
    @next_slot == old @next_slot
  } else {
    now >= old @next_slot and @next_slot == now + @setup.timing.pace
  }

  // Once the checks have begun, the only other packet is the question that follows some of them.
  claim if @round.stage is :checking(_) {
    if checked is some(path) and @relay_to_ask(path, before.schedule(path)) is some(relay) {
      result is [_, question] and @asks(relay, question)
    } else {
      result.all(sent => sent.packet.body is :check(_))
    }
  }

  // A try is counted and awaited just when it's really sent. Time proves nothing about a path,
  // except that its last try has gone unanswered.
  claim every path: Path {
    was = before.trial(path)
    trial = @outcome(old self).trial(path)
    if checked == path {
      trial.has_tried_once_more(was, now, @setup.timing)
    } else {
      trial.schedule.has_state_of(was.schedule)
        and trial.schedule.is_no_nearer_timeout(was.schedule, @setup.timing)
        and (trial.has_same_findings(was)
          or (was.schedule.is_overdue(now, @setup.timing) and trial.has_timed_out(was, now)))
    }
  }

  // The chosen path is checked whenever that's due, and is left once its tries have run out.
  claim if before.choice() is some(path) and before.is_open(path) {
    was = before.trial(path)
    if was.schedule.is_overdue(now, @setup.timing) {
      @round.number != before.number
    } else if was.schedule.deadline() <= now and old @next_slot <= now {
      checked == path and @round.schedule(path).unanswered() == was.schedule.unanswered() + 1
    } else {
      @round.trial(path) == was
    }
  }

  // Patience counts from when the checks begin, and runs out just when its time is up.
  claim if @outcome(old self).checks_began() is some(began) {
    began == (before.checks_began() else now)
  }

  claim @outcome(old self).is_impatient()
    == (before.is_impatient() or before.has_waited_enough(now))

  // A new round begins just when this one is lost.
  claim (@round.number != before.number) == @outcome(old self).is_lost()

  if edit @round.stage is :asking(asking) { asking.time_out(now, @setup.timing) }
  if edit @round.stage is :checking(checking) { checking.checklist.time_out(now) }
  @advance(now)

  // A step for the prover: unless the chosen path has just timed out, it's as it was.
  prove if (old @round).choice() is some(path)
      and (old @round).is_open(path)
      and not (old @round).schedule(path).is_overdue(now, @setup.timing) {
    @round.number == old @round.number
      and @round.choice() == path
      and @round.is_open(path)
      and @round.trial(path) == (old @round).trial(path)
  }

  number = @round.number
  match edit @round.stage {
    :asking(asking) => asking.ask(now, @setup, number)
    :swapping(swapping) => swapping.offer(now, @setup, number)
    :checking(checking) => checking.check(now, @setup, number, edit @next_slot)
  }
}

// The claims say what it accepts and replies, then what the packet does to each path, and then what
// it does to the round.
pub fn Peer.receive(edit self, now: Duration, source: Endpoint, packet: Packet) -> Reaction {
  spec arrival = Arrival { role: (old @setup).role, now, source, packet }
  spec is_current = (old self).is_current(source, packet)
  spec before = old @round

  // Data is accepted only in its own round, over the path that it names, once that's been checked.
  claim if packet.body is :application_data(path) and result is not :ignored(_) {
    is_current and arrival.came_by(path) and before.choice() == path
  }

  claim if packet.body is :application_data(path) and result == :accepted {
    (old self).allows_data(path) and @setup.far_end(path) == source
  }

  // A reply goes back the way that its packet came, and an answer is true.
  claim if result is :send(sent) {
    is_current and arrival.is_returned_by(sent) and sent.packet.body is :got_offer | :answer(_)
  }

  claim if result is :send(sent) and sent.packet.body is :answer(answer) {
    arrival.is_answered_by(answer) and @outcome(old self).bears_out(answer.path, answer.standing)
  }

  // A packet from another round, or from anyone but the partner, says nothing about any path.
  claim if not is_current {
    every path: Path { @outcome(old self).trial(path) == before.trial(path) }
  }

  // A path succeeds or fails only on the evidence of this packet.
  claim every path: Path {
    arrival.accounts_for(@outcome(old self).trial(path), before.trial(path))
  }

  // A good answer counts, and starts the tries again.
  claim every path: Path {
    if is_current and arrival.is_answer_on(path) and before.is_open(path) {
      trial = @outcome(old self).trial(path)
      trial.is_answered and trial.schedule.unanswered() == 0
    }
  }

  // Nothing else puts off a path's next check, and an answer only does so by one keepalive.
  claim every path: Path {
    was = before.schedule(path)
    next = @outcome(old self).schedule(path)
    next.is_still_waiting(was, now)
      or (arrival.is_answer_on(path) and next.is_renewed(was, now, @setup.timing))
  }

  // No packet brings a timeout any nearer.
  claim every path: Path {
    @outcome(old self).schedule(path).is_no_nearer_timeout(before.schedule(path), @setup.timing)
  }

  // No packet calls off the check after a silence, and it takes a good answer to end a wait.
  claim every path: Path {
    got_answer = is_current and arrival.is_answer_on(path) and before.is_open(path)
    @outcome(old self).schedule(path).follows_packet(before.schedule(path), now, got_answer)
  }

  // A pair that it reveals is listed before any choice is made, so no relay can get ahead of it.
  claim if is_current
      and before.choice() is none
      and @outcome(old self).stage is :checking(checking)
      and (before.stage is :checking(_) or packet.body is :check(_)) {
    every pair: Pair {
      if arrival.reveals(checking.offers, pair) { checking.checklist.lists(:direct(pair)) }
    }
  }

  // The partner's offer is the one that it sent in this round.
  claim if @outcome(old self).their_offer() != before.their_offer() {
    is_current and packet.body is :offer(offer) and @outcome(old self).their_offer() == offer.value
  }

  // Once the checks have begun, a neighbor's answer changes nothing, and gets no reply.
  claim if packet.body is :you_are_at(_) and before.stage is :checking(_) {
    identical(@outcome(old self), before) and result is not :send(_)
  }

  // Patience counts from the packet that completes the swap.
  claim if @outcome(old self).checks_began() is some(began) {
    began == (before.checks_began() else now)
  }

  // A round ends only once it's lost, or the partner has begun a later one.
  claim if @round.number != before.number {
    @outcome(old self).is_lost()
      or (packet.body is :offer(_)
        and packet.sender == @setup.partner
        and packet.round == @round.number)
  }

  if not @setup.is_addressed(source, packet) { return :ignored(:wrong_node) }

  // The partner has lost the path or moved, and started over, perhaps several times.
  if packet.round > @round.number and packet.body is :offer(_) { @begin_round(now, packet.round) }

  if packet.round != @round.number { return :ignored(:other_round) }

  // The partner only checks once it has our offer, so a check stands in for a lost acknowledgment.
  if packet.body is :check(_) and edit @round.stage is :swapping(swapping) {
    swapping.is_acknowledged = true
    @advance(now)
  }

  reaction: Reaction = match edit @round.stage {
    :asking(asking) => asking.receive(packet)
    :swapping(swapping) => swapping.receive(source, packet)
    :checking(checking) => checking.receive(now, source, packet)
  }

  // An answer on the deadline doesn't end the wait, since others may come at the same moment.
  if packet.body is not :you_are_at(_) and edit @round.stage is :asking(asking) {
    asking.time_out(now, @setup.timing)
  }

  @advance(now)
  reaction
}

pub fn Peer.path_in_use(self) -> Path? {
  :checking(checking) = @round.stage else return none
  checking.checklist.path_in_use()
}

// The application has data again after a silence, in which an opening may have expired. The next
// tick that the pace allows will check the path.
pub fn Peer.resume(edit self, now: Duration) {
  claim if (old self).path_in_use() is some(path)
      and (old @round).schedule(path) is not :awaiting(_, _) {
    @path_in_use() == path
      and @round.choice() == path
      and @round.is_open(path)
      and @round.schedule(path) == :resumed(now)
  } else {
    identical(self, old self)
  }

  claim @round.number == old @round.number
  claim every path: Path {
    was = (old @round).trial(path)
    @round.trial(path) == was
      or (@path_in_use() == path and @round.trial(path) == Trial { ..was, schedule: :resumed(now) })
  }

  if edit @round.stage is :checking(checking) { checking.checklist.resume(now) }
}

// The peer has a new local address, where nothing that it has checked holds any more.
pub fn Peer.move(edit self, now: Duration, local: Endpoint) {
  claim identical(@setup, Setup { ..old @setup, local })
  claim @round == Round { number: old @round.number + 1, began: now, began_on_moving: true }

  @setup.local = local
  @begin_round(now, @round.number + 1)
  @round.began_on_moving = true
}

// Returns a packet of application data, or none if there's no path for it yet.
pub fn Peer.send_data(self) -> Datagram? {
  claim if result is some(sent) {
    sent.packet.body is :application_data(path)
      and @allows_data(path)
      and @setup.far_end(path) == sent.destination
  }

  // It takes the path that we chose, and that the partner has said it chose.
  claim if result is some(sent) and sent.packet.body is :application_data(path) {
    @sends_along(path, sent) and @round.choice() == path and @round.trial(path).is_peer_choice
  }

  path = try @path_in_use()
  @setup.send_on(path, @round.number, :application_data(path))
}

// Moves to the next stage if this one is finished.
fn Peer.advance(edit self, now: Duration) {
  claim if (old @round.stage) is :checking(_) {
    identical(@outcome(old self), old @round)
      and (@round.number != old @round.number) == (old @round).is_lost()
  } else {
    @round.number == old @round.number and @round.choice() is none and not @round.is_lost()
  }

  match @round.stage {
    :asking(asking) => if asking.is_finished(@setup) {
      @round.stage = :swapping(Swapping { own: Frozen.of(asking.make_offer(@setup)) })
    }
    // Waiting for the acknowledgment too makes both peers start their checks at about the same
    // time.
    :swapping(swapping) => if swapping.is_acknowledged and swapping.theirs is some(theirs) {
      offers = Offers.held_by(@setup.role, swapping.own.value, theirs.value)
      checklist = Checklist(@setup.role, offers, @setup.timing, now)
      @round.stage = :checking(Checking { checklist, offers })
    }
    :checking(checking) => if checking.checklist.is_exhausted() {
      @begin_round(now, @round.number + 1)
    }
  }
}

// Nothing is carried over, since any of the old openings may have expired.
fn Peer.begin_round(edit self, now: Duration, number: Int) {
  require number > @round.number

  @past_rounds.push(replace(edit @round, Round { number, began: now }))
}
