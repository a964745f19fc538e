// One peer's view of one round's paths: which have been checked, which have failed, and which one
// to use. Times are measured from the start of the call.
import ./candidates { NodeId, Offers, Pair, Path, Role, is_better }
import ./schedule { Schedule, Timing }

// How far a peer has got with a path. Every check and every answer carries its sender's.
pub type Standing =
  | checking
  | answered   // Its own check has been answered.
  | chosen     // That too, and it has settled on this path.
  | abandoned  // It won't use this path in this round.

pub type Failure =
  | timed_out
  | diverted(Pair)  // A router changed an address, so the check or its answer took this other pair.
  | abandoned_by_peer

pub data Failed { at: Duration, reason: Failure }

pub data Trial {
  path: Path,
  is_answered: Bool = false,
  is_peer_answered: Bool = false,
  is_peer_choice: Bool = false,
  schedule: Schedule = :idle(0s),
  failed: Failed? = none,  // A failure is final for the round.
}

pub fn Trial.is_live(self) -> Bool { @failed is none }

fn Trial.works(self) -> Bool { @is_live() and @is_answered and @is_peer_answered }

// When its next check fell due, if it has.
fn Trial.due_since(self, now: Duration, timing: Timing) -> Duration? {
  if @is_live() and @schedule.next_step(timing) is :check(at) and at <= now { at } else { none }
}

fn Trial.give_up(edit self, now: Duration, reason: Failure) {
  if @is_live() { @failed = Failed { at: now, reason } }
}

fn Trial.hear(edit self, now: Duration, peer: Standing) {
  match peer {
    :checking => {}
    :answered => @is_peer_answered = true
    :chosen => {
      @is_peer_answered = true
      @is_peer_choice = true
    }
    :abandoned => @give_up(now, :abandoned_by_peer)
  }
}

pub type Checklist {
  pub readonly role: Role,
  pub readonly timing: Timing,
  pub readonly began: Duration,
  pub readonly trials: List<Trial> = [],  // best first
  pub readonly chosen: Size? = none,      // No trial is added once this is set.
  pub readonly chosen_at: Duration = 0s,

  // The caller's patience ran out before it had chosen. The time alone can't tell, since that
  // moment's packets and timeouts come first.
  pub readonly is_impatient: Bool = false,

  // How much of the pace other paths have had since the fallback was last checked.
  fallback_wait: Duration = 0s,
}
  claim every i in 0..@trials.size {
    every j in i + 1..@trials.size { is_better(@trials[i].path, @trials[j].path) }
  }

  // The chosen path has been checked in both directions.
  claim if @chosen is some(at) {
    at < @trials.size and @trials[at].is_answered and @trials[at].is_peer_answered
  }

  // A relay is chosen only when every known direct pair has failed.
  claim if @chosen is some(at) and @trials[at].path is :relay(_) {
    every trial in @trials {
      if trial.path is :direct(_) { trial.failed is not none }
    }
  }

  // While it has patience, the caller passes over a path only if it has failed.
  claim if @role == :caller and not @is_impatient and @chosen is some(at) {
    every i in 0..at { @trials[i].failed is not none }
  }

  // Even out of patience, it passes over none that works.
  claim if @role == :caller and @chosen is some(at) {
    every i in 0..at { not @trials[i].is_working() }
  }

  // Out of patience, it chooses in the very call that gives it a path to use.
  claim every method {
    if not (old self).is_kept_waiting() { not @is_kept_waiting() }
  }

  // Only a caller that was given a patience can run out of it, and no packet makes it.
  claim if @is_impatient { @role == :caller and @timing.patience is not none }
  claim every method except [time_out] { @is_impatient == old @is_impatient }

  // The callee only chooses what the caller has chosen.
  claim if @role == :callee and @chosen is some(at) { @trials[at].is_peer_choice }

  // Only a packet from the peer can make a check succeed.
  claim every method except [on_answer] {
    every path: Path {
      @trial(path).is_answered == (old self).trial(path).is_answered
    }
  }
  claim every method except [on_answer, on_check] {
    every path: Path {
      @trial(path).is_peer_answered == (old self).trial(path).is_peer_answered
    }
  }

  // No path is forgotten.
  claim every method {
    every known in old @trials { @trials.any(trial => trial.path == known.path) }
  }

  // A choice is final.
  claim every method {
    if (old @chosen) is some(at) { @chosen == at and @trials[at].path == (old @trials)[at].path }
  }

  claim every method {
    @role == old @role and @timing == old @timing and @began == old @began
  }

  // Nothing that has been found out about a path is ever taken back.
  claim every method {
    every path: Path { @trial(path).builds_on((old self).trial(path)) }
  }

  // A path fails only in these four, each of which says when.
  claim every method except [on_answer, on_check, give_up, time_out] {
    every path: Path { @trial(path).failed == (old self).trial(path).failed }
  }

  // Only an answer, the end of a silence or sending a check changes a schedule's state.
  claim every method except [on_answer, resume, start_check] {
    every path: Path { @schedule(path).has_state_of((old self).schedule(path)) }
  }

  // Only sending a check brings a timeout any nearer.
  claim every method except [start_check] {
    every path: Path {
      @schedule(path).is_no_nearer_timeout((old self).schedule(path), @timing)
    }
  }

pub spec fn Checklist.lists(self, path: Path) -> Bool { @trials.any(trial => trial.path == path) }

// What's known of a path, which is nothing if it isn't listed.
pub spec fn Checklist.trial(self, path: Path) -> Trial {
  @trials.first_where(trial => trial.path == path) else Trial { path }
}

pub spec fn Checklist.schedule(self, path: Path) -> Schedule { @trial(path).schedule }

// No path is listed twice, so a claim about `trial` covers the whole list.
pub proof fn each_path_has_one_trial(checklist: Checklist) {
  claim every trial in checklist.trials { checklist.trial(trial.path) == trial }
}

pub spec fn Trial.builds_on(self, was: Trial) -> Bool {
  (@is_answered or not was.is_answered)
    and (@is_peer_answered or not was.is_peer_answered)
    and (@is_peer_choice or not was.is_peer_choice)
    and (@failed == was.failed or was.failed is none)
}

// Whether two trials differ in nothing but their schedule.
pub spec fn Trial.has_same_findings(self, was: Trial) -> Bool {
  self == Trial { ..was, schedule: @schedule }
}

pub spec fn Trial.has_tried_once_more(self, was: Trial, now: Duration, timing: Timing) -> Bool {
  @has_same_findings(was)
    and @schedule is :awaiting(until, tries)
    and tries <= was.schedule.unanswered() + 1
    and until == now + timing.retry
}

spec fn Trial.needs_check(self, now: Duration, timing: Timing) -> Bool {
  @failed is none and @schedule.unanswered() < timing.tries and @schedule.deadline() <= now
}

pub spec fn Trial.has_timed_out(self, was: Trial, now: Duration) -> Bool {
  @has_same_findings(Trial { ..was, failed: Failed { at: now, reason: :timed_out } })
}

// The findings are those of `was`, with the peer's word added and nothing else.
pub spec fn Trial.adds_word(self, was: Trial, now: Duration, word: Standing) -> Bool {
  refusal = Failed { at: now, reason: :abandoned_by_peer }
  @is_peer_answered == (was.is_peer_answered or word is :answered | :chosen)
    and @is_peer_choice == (was.is_peer_choice or word == :chosen)
    and if word == :abandoned { @failed == refusal } else { @failed == was.failed }
}

// Whether news of this path can still affect the round.
pub spec fn Checklist.is_open(self, path: Path) -> Bool {
  @lists(path) and @trial(path).failed is none and (@choice() is none or @choice() == path)
}

pub spec fn Checklist.has_open_path(self) -> Bool {
  if @chosen is some(at) {
    @trials[at].failed is none
  } else {
    @trials.any(trial => trial.failed is none)
  }
}

pub spec fn Checklist.choice(self) -> Path? { @trials[try @chosen].path }

// It hasn't failed, and both peers' checks of it have been answered.
pub spec fn Trial.is_working(self) -> Bool {
  @failed is none and @is_answered and @is_peer_answered
}

// The caller is out of patience and could use some path, yet it hasn't chosen.
pub spec fn Checklist.is_kept_waiting(self) -> Bool {
  is_direct_left = @trials.any(trial => trial.path is :direct(_) and trial.failed is none)
  @is_impatient
    and @chosen is none
    and @trials.any(
      trial => trial.is_working() and (trial.path is :direct(_) or not is_direct_left)
    )
}

// The caller has yet to choose, and has been checking for all of its patience.
pub spec fn Checklist.has_waited_enough(self, now: Duration) -> Bool {
  @role == :caller and @chosen is none and @timing.patience is some(wait) and @began + wait <= now
}

// The findings on every path but `changed` are as they were.
spec fn Checklist.changes_only(self, before: Checklist, changed: Path) -> Bool {
  every path: Path {
    if path != changed or not before.is_open(path) {
      @trial(path).has_same_findings(before.trial(path))
    }
  }
}

// Any two paths that two peers both know are in the same order in their lists.
pub proof fn peers_rank_alike(
  ours: Checklist,
  theirs: Checklist,
  a: Size,
  b: Size,
  c: Size,
  d: Size,
) {
  require a < b < ours.trials.size, c < theirs.trials.size, d < theirs.trials.size
  require ours.trials[a].path == theirs.trials[c].path, ours.trials[b].path == theirs.trials[d].path
  claim c < d
}

pub fn Checklist.new(role: Role, offers: Offers, timing: Timing, now: Duration) -> Checklist {
  claim result.role == role and result.timing == timing and result.chosen is none
  claim result.began == now and not result.is_impatient
  claim every path in offers.paths() { result.trials.any(trial => trial.path == path) }
  claim every trial in result.trials { trial == Trial { path: trial.path } }
  claim every trial in result.trials { offers.paths().has(trial.path) }

  var checklist = Checklist { role, timing, began: now }
  for path in offers.paths() { checklist.learn(path) }
  checklist
}

// Adds a path at its rank, unless it's known already or the choice has been made.
pub fn Checklist.learn(edit self, path: Path) {
  claim if @chosen is none { @trials.any(trial => trial.path == path) }
  claim every other: Path { @trial(other) == (old self).trial(other) }
  claim every trial in old @trials { @trials.has(trial) }
  claim every trial in @trials { (old @trials).has(trial) or trial == Trial { path } }

  if @chosen is not none or @find(path) is not none { return }
  @trials.insert(@rank(path), Trial { path })
}

fn Checklist.rank(self, path: Path) -> Size {
  @trials.partition_point(trial => is_better(trial.path, path))
}

pub fn Checklist.find(self, path: Path) -> Size? {
  at = @rank(path)
  if at < @trials.size and @trials[at].path == path { at } else { none }
}

pub fn Checklist.standing(self, path: Path) -> Standing {
  claim @bears_out(path, result)

  at = @find(path) else return :abandoned
  if not @trials[at].is_live() { return :abandoned }
  if @chosen is some(chosen) {
    return if chosen == at { :chosen } else { :abandoned }
  }

  if @trials[at].is_answered { :answered } else { :checking }
}

// Whether it's true to tell the peer that this is our standing on `path`.
pub spec fn Checklist.bears_out(self, path: Path, standing: Standing) -> Bool {
  match standing {
    :checking => @is_open(path) and not @trial(path).is_answered
    :answered => @is_open(path) and @trial(path).is_answered and @choice() is none
    :chosen => @is_open(path) and @choice() == path
    :abandoned => not @is_open(path)
  }
}

// What the spec asks of a path that carries data.
pub spec fn Checklist.allows_data(self, path: Path) -> Bool {
  is_checked = @trials.any(
    trial => trial.path == path
      and trial.is_answered
      and trial.is_peer_answered
      and trial.failed is none
  )
  is_direct_left = @trials.any(trial => trial.path is :direct(_) and trial.failed is none)
  is_checked and not (path is :relay(_) and is_direct_left)
}

// The path that data may take: both peers have checked it and chosen it, and it hasn't failed
// since.
pub fn Checklist.path_in_use(self) -> Path? {
  claim if result is some(path) { @allows_data(path) }

  trial = @trials[try @chosen]
  if trial.is_live() and trial.is_peer_choice { trial.path } else { none }
}

// Whether this round has nothing more to offer.
pub fn Checklist.is_exhausted(self) -> Bool {
  claim result == not @has_open_path()

  if @chosen is some(at) { return not @trials[at].is_live() }
  @trials.all(trial => not trial.is_live())
}

// The peer's check has arrived over `path`.
pub fn Checklist.on_check(edit self, now: Duration, path: Path, peer: Standing) {
  claim @changes_only(old self, path)
  claim every each: Path {
    @schedule(each).is_still_waiting((old self).schedule(each), now)
  }

  claim if (old self).is_open(path) { @trial(path).adds_word((old self).trial(path), now, peer) }

  at = @find_open(path) else return
  @trials[at].hear(now, peer)
  @choose(now)
}

// Our check went out over `path`, and its answer has come back over the same path.
pub fn Checklist.on_answer(edit self, now: Duration, path: Path, peer: Standing) {
  claim every each: Path {
    @schedule(each).is_still_waiting((old self).schedule(each), now)
      or (each == path and @schedule(path).is_renewed((old self).schedule(path), now, @timing))
  }

  claim every each: Path {
    got_answer = each == path and (old self).is_open(path)
    @schedule(each).follows_packet((old self).schedule(each), now, got_answer)
  }

  claim @changes_only(old self, path)
  claim if (old self).is_open(path) {
    @trial(path).adds_word((old self).trial(path), now, peer)
      and @trial(path).is_answered
      and @schedule(path).unanswered() == 0
  }

  at = @find_open(path) else return
  @trials[at].is_answered = true
  @trials[at].schedule.on_answer()
  @trials[at].hear(now, peer)
  @choose(now)
  if peer == :chosen and @chosen == at { @trials[at].schedule.on_settled(now, @timing) }
}

pub fn Checklist.chosen_schedule(self) -> Schedule? {
  claim result == @choice().map(path => @schedule(path))

  @trials[try @chosen].schedule
}

// The relay that ranks highest, even if it has failed.
pub fn Checklist.best_relay(self) -> NodeId? {
  claim every id: NodeId {
    if @lists(:relay(id)) { result is some(best) and Int(best) <= Int(id) }
  }

  claim if result is some(best) { @lists(:relay(best)) }

  for trial in @trials {
    if trial.path is :relay(id) { return id }
  }

  none
}

// The application has data again after a silence.
pub fn Checklist.resume(edit self, now: Duration) {
  if @path_in_use() is none { return }
  @trials[@chosen else panic("the path in use was chosen")].schedule.on_resume(now)
}

pub fn Checklist.give_up(edit self, now: Duration, path: Path, reason: Failure) {
  claim @changes_only(old self, path)
  claim every each: Path {
    @schedule(each).is_still_waiting((old self).schedule(each), now)
  }

  claim if (old self).is_open(path) {
    @trial(path)
      .has_same_findings(Trial { ..(old self).trial(path), failed: Failed { at: now, reason } })
  }

  at = @find_open(path) else return
  @trials[at].give_up(now, reason)
  @choose(now)
}

// Finds a trial that can still affect the round.
fn Checklist.find_open(self, path: Path) -> Size? {
  at = try @find(path)
  if @trials[at].is_live() and (@chosen is none or @chosen == at) { at } else { none }
}

// The caller takes the best path that's left once it works, or the best that works once it's out of
// patience. The callee follows. Both hold off a relay while they have a direct pair left.
fn Checklist.choose(edit self, now: Duration) {
  if @chosen is not none { return }
  best = @trials.find_where(trial => trial.is_live()) else return
  at = match @role {
    :caller if @is_impatient => @trials.find_where(trial => trial.works()) else return
    :caller => best
    :callee => @trials.find_where(trial => trial.is_peer_choice) else return
  }

  if not @trials[at].works() { return }
  if @trials[at].path is :relay(_) and @trials[best].path is :direct(_) { return }
  @chosen = at
  @chosen_at = now
  @trials[at].schedule.on_choice(now, @timing)
}

// The trials that are being checked, of which some may have failed. Before the choice, those are
// the direct pairs and the best relay that's left, so that spare relays don't use up the pace.
fn Checklist.active(self) -> (Size, Size) {
  if @chosen is some(at) { return (at, at + 1) }
  pair_count = @trials.partition_point(trial => trial.path is :direct(_))
  relay = @trials[pair_count..].find_where(trial => trial.is_live()) else return (0, @trials.size)
  (0, pair_count + relay + 1)
}

// When the caller's patience runs out, if that's still to come and could affect its choice.
fn Checklist.patience_ends(self) -> Duration? {
  if @role == :callee or @is_impatient or @chosen is not none { return none }
  @began + try @timing.patience
}

// Gives up on each path whose last try has gone unanswered, and then lets patience run out.
pub fn Checklist.time_out(edit self, now: Duration) {
  claim @is_impatient == (old @is_impatient or (old self).has_waited_enough(now))

  // No path is given up early.
  claim every at, was in old @trials {
    if not was.schedule.is_overdue(now, @timing) { @trials[at].failed == was.failed }
  }

  claim every path: Path {
    was = (old self).trial(path)
    @trial(path).has_same_findings(was)
      or (was.schedule.is_overdue(now, @timing) and @trial(path).has_timed_out(was, now))
  }

  claim if (old self).choice() is some(path)
      and (old self).schedule(path).is_overdue(now, @timing) {
    not @has_open_path()
  }

  claim if (old self).choice() is some(path) { @schedule(path) == (old self).schedule(path) }

  (from, to) = @active()
  for at in from..to {
    if @trials[at].schedule.next_step(@timing) is :time_out(end) and end <= now {
      @trials[at].give_up(now, :timed_out)
    }
  }

  if @patience_ends() is some(end) and end <= now { @is_impatient = true }
  @choose(now)
}

// Picks the path to check now, if one is due, and counts that check as sent. The one that has
// waited longest goes first, so both peers keep trying every pair over the same period, as two
// routers that each wait for the other's packets require. Only the fallback may jump that queue.
pub fn Checklist.start_check(edit self, now: Duration) -> Path? {
  claim if result is some(path) { @is_open(path) }

  // It counts one try at most, of the path that it returns, and waits a whole retry for it.
  claim every path: Path {
    was = (old self).trial(path)
    if result == path {
      @trial(path).has_tried_once_more(was, now, @timing)
    } else {
      @trial(path) == was
    }
  }

  // The chosen path is checked whenever it's due, and every try counts.
  claim if (old self).choice() is some(path) and (old self).is_open(path) {
    was = (old self).trial(path)
    if was.needs_check(now, @timing) {
      result == path and @schedule(path).unanswered() == was.schedule.unanswered() + 1
    } else {
      result is none
    }
  }

  (from, to) = @active()
  var next: Size? = none, earliest = now
  for at in from..to {
    invariant if next is some(found) {
      from <= found < at and @trials[found].needs_check(now, @timing)
    } else {
      every passed in from..at { not @trials[passed].needs_check(now, @timing) }
    }

    since = @trials[at].due_since(now, @timing) else continue
    if next is not none and earliest <= since { continue }
    earliest = since
    next = at
  }

  at = @take_turn(now, try next)

  // A relay's tries count only once it's needed, so that it can't be lost for the round while the
  // direct pairs are being tried.
  is_spare = @chosen is none
    and @trials[at].path is :relay(_)
    and @trials[..at].any(trial => trial.is_live())
  @trials[at].schedule.on_sent(now, @timing, counts_as_try: not is_spare)
  @trials[at].path
}

// The path that we'll be left with if no other is answered.
fn Checklist.fallback(self) -> Size? {
  if @chosen is not none { return @chosen }
  @trials.find_where(trial => trial.is_live() and (trial.is_answered or trial.path is :relay(_)))
}

// Returns `next`, or the fallback in its place. One try of every pair may outlast an opening, so
// the fallback is checked once in each retry however long the queue is, but never jumps it twice
// running.
fn Checklist.take_turn(edit self, now: Duration, next: Size) -> Size {
  fallback = @fallback() else return next
  has_waited = @fallback_wait > 0s and @fallback_wait + @timing.pace >= @timing.retry
  if next == fallback or (has_waited and @trials[fallback].due_since(now, @timing) is not none) {
    @fallback_wait = 0s
    return fallback
  }

  @fallback_wait += @timing.pace
  next
}

// When the next check, timeout or end of patience is due, given that no check may be sent before
// `next_slot`.
pub fn Checklist.next_deadline(self, next_slot: Duration) -> Duration? {
  claim if @choice() is some(path) and @is_open(path) {
    result is some(deadline) and deadline <= max(@schedule(path).deadline(), next_slot)
  }

  claim every now: Duration {
    if not @is_impatient and @has_waited_enough(now) {
      result is some(deadline) and deadline <= now
    }
  }

  (from, to) = @active()
  var earliest = @patience_ends()
  for trial in @trials[from..to] {
    if not trial.is_live() { continue }
    due = match trial.schedule.next_step(@timing) {
      :check(at) => max(at, next_slot)
      :time_out(at) => at
    }

    earliest = min(due, earliest else due)
  }

  earliest
}
