// When a peer next checks a path, or gives up on it. Times are measured from the start of the call.

pub type Tries = Int where it >= 1

pub data Timing {
  pace: Duration,       // the least time between two checks from one peer
  retry: Duration,      // how long to wait for an answer
  tries: Tries,         // how many checks in a row may go unanswered
  keepalive: Duration,  // the time between checks of the path in use

  // How long the caller waits for better paths, if not until they've all failed.
  patience: Duration? = none,
}

// A trial begins idle, and only these five functions move it. A dash means that it stays as it is.
//
//                | idle          | awaiting                         | resting  | resumed
//   on_sent      | awaiting      | awaiting                         | awaiting | awaiting
//   on_answer    | -             | idle                             | -        | -
//   on_choice    | idle, due now | retry now, unless no try is left | -        | -
//   on_settled   | resting       | -                                | resting  | -
//   on_resume    | resumed       | -                                | resumed  | resumed
pub type Schedule =
  // No check is under way. A path that works is still checked once in each retry, which keeps its
  // openings alive while better paths are tried.
  | idle(check_at: Duration)

  // A check has been sent since the last answer, and `tries` of those have counted. When the wait
  // ends, there's another try, or a timeout if none is left.
  | awaiting(until: Duration, tries: Size)

  // Both peers have settled on the path, and its next check is a keepalive.
  | resting(keepalive_at: Duration)

  // Data has resumed after a silence, and a check has to go as soon as the pace allows.
  | resumed(at: Duration)

// What happens to a path next, and when, unless a packet comes first.
pub type Step = check(at: Duration) | time_out(at: Duration)

pub fn Schedule.next_step(self, timing: Timing) -> Step {
  match self {
    :awaiting(until, tries) => if tries < timing.tries { :check(until) } else { :time_out(until) }
    :idle(at) | :resting(at) | :resumed(at) => :check(at)
  }
}

// We've sent a check of the path.
pub fn Schedule.on_sent(edit self, now: Duration, timing: Timing, counts_as_try: Bool) {
  earlier = if self is :awaiting(_, tries) { tries } else { 0 }
  self = :awaiting(now + timing.retry, if counts_as_try { earlier + 1 } else { earlier })
}

// An answer has come by the path. It doesn't say which try it's for, so it ends any wait.
pub fn Schedule.on_answer(edit self) {
  if self is :awaiting(until, _) { self = :idle(until) }
}

// We've chosen the path, and the next check tells the partner. A last try keeps its whole wait, or
// the choice would time the path out early.
pub fn Schedule.on_choice(edit self, now: Duration, timing: Timing) {
  match self {
    :idle(_) => self = :idle(now)
    :awaiting(_, tries) => if tries < timing.tries { self = :awaiting(now, tries) }
    :resting(_) | :resumed(_) => {}  // These only come after the choice.
  }
}

// The answer that has just come says that the partner has chosen the path too. It may be for an
// earlier check, so it mustn't call off the one after a silence.
pub fn Schedule.on_settled(edit self, now: Duration, timing: Timing) {
  if self is :idle(_) | :resting(_) { self = :resting(now + timing.keepalive) }
}

// Data has resumed on the path after a silence. A check that's under way will do.
pub fn Schedule.on_resume(edit self, now: Duration) {
  if self is not :awaiting(_, _) { self = :resumed(now) }
}

// The rest of this file defines terms for claims. It mustn't call the code above, or one slip would
// change both.

// How many tries have counted since the last answer.
pub spec fn Schedule.unanswered(self) -> Int {
  if self is :awaiting(_, tries) { tries } else { 0 }
}

// When the next check is due, or the timeout if no try is left.
pub spec fn Schedule.deadline(self) -> Duration {
  match self {
    :idle(at) | :awaiting(at, _) | :resting(at) | :resumed(at) => at
  }
}

pub spec fn Schedule.has_state_of(self, was: Schedule) -> Bool {
  match was {
    :idle(_) => self is :idle(_)
    :awaiting(_, _) => self is :awaiting(_, _)
    :resting(_) => self is :resting(_)
    :resumed(_) => self is :resumed(_)
  }
}

// All its tries have been sent, and the wait for the last one is over.
pub spec fn Schedule.is_overdue(self, now: Duration, timing: Timing) -> Bool {
  @unanswered() >= timing.tries and @deadline() <= now
}

// No try has been counted, and the wait for the last one hasn't been changed.
pub spec fn Schedule.is_no_nearer_timeout(self, was: Schedule, timing: Timing) -> Bool {
  @unanswered() == 0
    or (@unanswered() == was.unanswered()
      and (@unanswered() < timing.tries or @deadline() == was.deadline()))
}

// Its tries haven't been started again, and its next check hasn't been put off.
pub spec fn Schedule.is_still_waiting(self, was: Schedule, now: Duration) -> Bool {
  @unanswered() == was.unanswered() and (@deadline() == was.deadline() or @deadline() == now)
}

// Its tries start again, and its next check is only put off to make it the keepalive.
pub spec fn Schedule.is_renewed(self, was: Schedule, now: Duration, timing: Timing) -> Bool {
  is_resting = self is :resting(at) and at == now + timing.keepalive
  @unanswered() == 0 and (@deadline() == was.deadline() or @deadline() == now or is_resting)
}

// What one packet may do to the state. Only an answer ends a wait or sets a keepalive, nothing
// makes a keepalive another kind of check, and nothing calls off or delays the check after a
// silence.
pub spec fn Schedule.follows_packet(self, was: Schedule, now: Duration, got_answer: Bool) -> Bool {
  match was {
    :idle(_) | :awaiting(_, _) => if got_answer {
      self is :idle(_) | :resting(_)
    } else {
      @has_state_of(was)
    }
    :resting(_) => self is :resting(_)
    :resumed(_) => self is :resumed(_) and @is_still_waiting(was, now)
  }
}
