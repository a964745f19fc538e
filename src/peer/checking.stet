// A round's last stage, in which the peer checks the paths, and then keeps the one that's chosen.
part of peer

pub type Checking { pub readonly offers: Offers, pub readonly checklist: Checklist }
  // Every pair of offered addresses is on the list.
  claim every pair: Pair {
    if @offers.includes(pair) { @checklist.lists(:direct(pair)) }
  }

  // An address of the partner's is never listed at any rank but the one that its offer gives it.
  claim every trial in @checklist.trials {
    is_ranked_as_offered(@checklist.role, @offers, trial.path)
  }

  // Once its patience has run out, the caller has chosen if there's any path that it can use.
  claim not @checklist.is_kept_waiting()

// Sends the check that's due, if the pace allows one, and any question that goes with it.
fn Checking.check(
  edit self,
  now: Duration,
  setup: Setup,
  round: Int,
  edit next_slot: Duration,
) -> List<Datagram> {
  if now < next_slot { return [] }
  was = @checklist.chosen_schedule()
  path = @checklist.start_check(now) else return []
  next_slot = now + setup.timing.pace
  check = setup.send_on(path, round, :check(Check { path, standing: @checklist.standing(path) }))

  // A direct path doesn't renew the opening that the partner's next offer would come by. So a
  // question follows its keepalive, and its check after a silence, but no further try.
  wants_question = path is :direct(_) and was is some(:resting(_) | :resumed(_))
  if wants_question and @checklist.best_relay() is some(relay) {
    [check, setup.question(relay, round)]
  } else {
    [check]
  }
}

// These claims are here to help the prover, which doesn't find Peer.receive's without them.
fn Checking.receive(edit self, now: Duration, source: Endpoint, packet: Packet) -> Reaction {
  claim @offers == old @offers

  spec arrival = Arrival { role: (old @checklist).role, now, source, packet }

  // A path succeeds or fails only on the evidence of this packet.
  claim every path: Path {
    arrival.accounts_for(@checklist.trial(path), (old @checklist).trial(path))
  }

  // Only a good answer puts off a path's next check.
  claim every path: Path {
    was = (old @checklist).schedule(path)
    next = @checklist.schedule(path)
    next.is_still_waiting(was, now)
      or (arrival.is_answer_on(path) and next.is_renewed(was, now, @checklist.timing))
  }

  claim every path: Path {
    got_answer = arrival.is_answer_on(path) and (old @checklist).is_open(path)
    @checklist.schedule(path).follows_packet((old @checklist).schedule(path), now, got_answer)
  }

  // A pair that it reveals is listed before any choice is made.
  claim every pair: Pair {
    if (old @checklist).chosen is none and arrival.reveals(@offers, pair) {
      @checklist.lists(:direct(pair))
    }
  }

  // An answer says truly which path its check took, and how far we've got with the one it meant.
  claim if result is :send(sent) and sent.packet.body is :answer(answer) {
    arrival.is_answered_by(answer) and @checklist.bears_out(answer.path, answer.standing)
  }

  match packet.body {
    :offer(_) => reply(source, packet, :got_offer)
    :where_am_i | :you_are_at(_) | :got_offer => :accepted
    :check(check) => {
      arrived_by = @path_taken(check.path, source, packet.relay) else return :ignored(:wrong_node)
      if is_worth_trying(arrived_by, check.path) { @checklist.learn(arrived_by) }
      if arrived_by == check.path { @checklist.on_check(now, check.path, check.standing) }
      standing = @checklist.standing(check.path)
      reply(source, packet, :answer(Answer { path: check.path, arrived_by, standing }))
    }
    :answer(answer) => {
      taken = @path_taken(answer.arrived_by, source, packet.relay) else return :ignored(:wrong_node)
      if answer.arrived_by == answer.path and taken == answer.path {
        @checklist.on_answer(now, answer.path, answer.standing)
      } else if taken is :direct(pair) {
        // The new pair is listed first, or the failure might let a relay be chosen ahead of it.
        if is_worth_trying(taken, answer.path) { @checklist.learn(taken) }
        @checklist.give_up(now, answer.path, :diverted(pair))
      }

      :accepted
    }
    :application_data(path) => {
      is_checked =
        @path_taken(path, source, packet.relay) == path and @checklist.standing(path) == :chosen
      if is_checked { :accepted } else { :ignored(:unchecked_path) }
    }
  }
}

// The path that a packet really came by, given the one that its sender meant. A sender knows where
// it sent the packet, but only the receiver sees where it came from.
fn Checking.path_taken(self, meant: Path, source: Endpoint, relay: NodeId?) -> Path? {
  claim if result is some(:relay(neighbor)) { relay == neighbor }
  claim if result is some(:direct(pair)) {
    far_end = if @checklist.role == :caller { pair.callee } else { pair.caller }
    relay is none and far_end.endpoint == source
  }

  if relay is some(neighbor) { return :relay(neighbor) }
  :direct(pair) = meant else return none
  :direct(@offers.replace_end(pair, @checklist.role.other(), source))
}

// A check may correct each end of a pair once. Without that limit, two routers that give every
// destination a new port would reveal new pairs for ever, and the relay would never be reached.
fn is_worth_trying(taken: Path, meant: Path) -> Bool {
  taken == meant or discovered_ends(taken) > discovered_ends(meant)
}

fn discovered_ends(path: Path) -> Int {
  :direct(pair) = path else return 0
  [pair.caller, pair.callee].count(end => end.kind == :discovered)
}
