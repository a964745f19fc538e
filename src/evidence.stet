// What a packet shows about a path, for the claims about a peer. None of this runs, and it mustn't
// call the peer's code, or one slip would change both.
import addr { Endpoint }
import ./candidates { Offers, Pair, Path, Role }
import ./checklist { Failure, Standing, Trial }
import ./messages { Answer, Body, Datagram, Packet }

// A packet that has reached the peer in `role`.
pub data Arrival { role: Role, now: Duration, source: Endpoint, packet: Packet }

pub spec fn near_end(role: Role, pair: Pair) -> candidates.Candidate {
  if role == :caller { pair.caller } else { pair.callee }
}

pub spec fn far_end(role: Role, pair: Pair) -> candidates.Candidate {
  if role == :caller { pair.callee } else { pair.caller }
}

pub spec fn Arrival.came_by(self, path: Path) -> Bool {
  match path {
    :direct(pair) => @packet.relay is none and @source == far_end(@role, pair).endpoint
    :relay(neighbor) => @packet.relay == neighbor
  }
}

// Whether `taken` is the path that it really took, if its sender addressed it along `meant`.
pub spec fn Arrival.took(self, taken: Path, meant: Path) -> Bool {
  :direct(pair) = taken else return @came_by(taken)
  @came_by(taken) and meant is :direct(aim) and near_end(@role, pair) == near_end(@role, aim)
}

// It's the partner's check of `path`, and it came by that path.
pub spec fn Arrival.is_check_of(self, path: Path) -> Bool {
  @packet.body is :check(check) and check.path == path and @came_by(path)
}

// It answers our check of `path`, and both the check and the answer took that path.
pub spec fn Arrival.is_answer_on(self, path: Path) -> Bool {
  @packet.body is :answer(answer)
    and answer.path == path
    and answer.arrived_by == path
    and @came_by(path)
}

// The standing that a check or an answer reports for `path`.
pub spec fn stated_standing(body: Body, path: Path) -> Standing? {
  match body {
    :check(check) if check.path == path => check.standing
    :answer(answer) if answer.path == path => answer.standing
    else => none
  }
}

// The partner's word on a path counts only if it came by that path.
pub spec fn Arrival.word_on(self, path: Path) -> Standing? {
  if @is_check_of(path) or @is_answer_on(path) { stated_standing(@packet.body, path) } else { none }
}

pub spec fn Arrival.shows_failure(self, path: Path, reason: Failure) -> Bool {
  match reason {
    :timed_out => false
    :abandoned_by_peer => @word_on(path) == :abandoned
    :diverted(pair) => @packet.body is :answer(answer)
      and answer.path == path
      and not @is_answer_on(path)
      and @took(:direct(pair), answer.arrived_by)
  }
}

// Whatever `trial` has found out since `was`, this packet showed.
pub spec fn Arrival.accounts_for(self, trial: Trial, was: Trial) -> Bool {
  word = @word_on(trial.path)
  (trial.is_answered == was.is_answered or @is_answer_on(trial.path))
    and (trial.is_peer_answered == was.is_peer_answered or word is some(:answered | :chosen))
    and (trial.is_peer_choice == was.is_peer_choice or word == :chosen)
    and (trial.failed == was.failed
      or (trial.failed is some(failed)
        and failed.at == @now
        and @shows_failure(trial.path, failed.reason)))
}

// Whether `reply` goes back to its sender, in its round, by the way that it came.
pub spec fn Arrival.is_returned_by(self, reply: Datagram) -> Bool {
  reply.destination == @source
    and reply.packet.relay == @packet.relay
    and reply.packet.round == @packet.round
    and reply.packet.sender == @packet.recipient
    and reply.packet.recipient == @packet.sender
}

// It's a check, and `answer` says truly which path it took.
pub spec fn Arrival.is_answered_by(self, answer: Answer) -> Bool {
  @packet.body is :check(check)
    and answer.path == check.path
    and @took(answer.arrived_by, check.path)
}

// Whether it shows a direct pair that has to be tried: the one that the partner is checking, or one
// that corrects an offered end of the pair that was being checked.
pub spec fn Arrival.reveals(self, offers: Offers, pair: Pair) -> Bool {
  is_ranked_as_offered(@role, offers, :direct(pair)) and match @packet.body {
    :check(check) => @took(:direct(pair), check.path)
      and (check.path == :direct(pair) or corrects(pair, check.path))
    :answer(answer) => @took(:direct(pair), answer.arrived_by) and corrects(pair, answer.path)
    else => false
  }
}

spec fn corrects(taken: Pair, meant: Path) -> Bool {
  meant is :direct(pair) and unoffered_ends(taken) > unoffered_ends(pair)
}

spec fn unoffered_ends(pair: Pair) -> Int {
  (if pair.caller.kind == :discovered { 1 } else { 0 })
    + (if pair.callee.kind == :discovered { 1 } else { 0 })
}

// The partner's end of the path has the kind that the partner's offer gives it.
pub spec fn is_ranked_as_offered(role: Role, offers: Offers, path: Path) -> Bool {
  :direct(pair) = path else return true
  offer = if role == :caller { offers.callee } else { offers.caller }
  far_end(role, pair) == offer.classify(far_end(role, pair).endpoint)
}
