import ./samples { ann_local, best, between, bob_public, home_offers, punched, sam, timing }

fn Checklist.fail_direct_pairs(edit self, except: Path? = none) {
  for path in home_offers().paths() {
    if path is :direct(_) and path != except { @give_up(1s, path, :timed_out) }
  }
}

test "one direction isn't enough" {
  var only_ours = Checklist(:caller, home_offers(), timing, 0s)
  var only_theirs = Checklist(:caller, home_offers(), timing, 0s)
  only_ours.on_answer(1s, best(), :checking)
  only_theirs.on_check(1s, best(), :chosen)
  expect only_ours.standing(best()) == :answered and only_ours.path_in_use() is none
  expect only_theirs.standing(best()) == :checking and only_theirs.path_in_use() is none
}

test "the caller uses its choice once the callee has followed" {
  var checklist = Checklist(:caller, home_offers(), timing, 0s)
  checklist.on_answer(1s, best(), :answered)
  expect checklist.standing(best()) == :chosen and checklist.path_in_use() is none
  expect checklist.standing(punched()) == :abandoned
  checklist.on_answer(2s, best(), :chosen)
  expect checklist.path_in_use() == best()
}

test "the caller waits for better pairs to fail" {
  var checklist = Checklist(:caller, home_offers(), timing, 0s)
  checklist.on_answer(1s, punched(), :answered)
  expect checklist.standing(punched()) == :answered
  checklist.fail_direct_pairs(except: punched())
  expect checklist.standing(punched()) == :chosen
}

test "the callee never chooses first" {
  var checklist = Checklist(:callee, home_offers(), timing, 0s)
  checklist.on_answer(1s, best(), :answered)
  expect checklist.standing(best()) == :answered
  checklist.on_check(2s, best(), :chosen)
  expect checklist.path_in_use() == best()
}

test "a discovered pair holds off the relay, at either peer" {
  discovered = between("203.0.113.1:40001", bob_public)
  var checklist = Checklist(each(Role.all), home_offers(), timing, 0s)
  checklist.learn(discovered)
  checklist.on_answer(1s, :relay(sam), :chosen)
  checklist.fail_direct_pairs()
  expect checklist.chosen is none
  checklist.on_answer(2s, discovered, :abandoned)
  expect checklist.path_in_use() == :relay(sam)
}

test "a late answer doesn't revive a failed pair" {
  var checklist = Checklist(:caller, home_offers(), timing, 0s)
  checklist.give_up(1s, best(), :timed_out)
  checklist.on_answer(2s, best(), :answered)
  expect checklist.standing(best()) == :abandoned and checklist.chosen is none
}

test "the round is over when the chosen path fails" {
  var checklist = Checklist(:caller, home_offers(), timing, 0s)
  checklist.on_answer(1s, best(), :chosen)
  expect not checklist.is_exhausted()
  checklist.give_up(2s, best(), :timed_out)
  expect checklist.is_exhausted() and checklist.path_in_use() is none
}

fn Checklist.checks_due(edit self, now: Duration) -> List<Path> {
  @time_out(now)
  var paths = List<Path>()
  while @start_check(now) is some(path) { paths.push(path) }
  paths
}

test "checks go out in order of rank, and only the best relay gets one" {
  var checklist = Checklist(:caller, home_offers(), timing, 0s)
  expect checklist.checks_due(0s) == checklist.trials[..5].map(trial => trial.path)
  expect checklist.checks_due(249ms).is_empty()
  checklist.give_up(249ms, :relay(sam), :abandoned_by_peer)
  expect checklist.checks_due(249ms) == [Path.relay(samples.tom)]
}

// The places in the list of the next checks, if one is sent in each slot.
fn Checklist.places_checked(edit self, count: Int) -> List<Int> {
  var places = List<Int>()
  for slot in 0..count {
    path = @start_check(slot * @timing.pace) else panic("no check is due")
    places.push(1 + (@find(path) else panic("it isn't listed")))
  }

  places
}

test "the fallback is checked once in each retry, but takes at most every other slot" {
  var offers = home_offers()
  offers.caller.observed.extend([samples.at("203.0.113.1:40001"), samples.at("203.0.113.1:40002")])
  var quick = Checklist(:caller, offers, Timing { ..timing, tries: 7 }, 0s)
  expect quick.places_checked(11) == [1, 2, 3, 4, 9, 5, 6, 7, 8, 9, 1]

  // A pair that has been answered takes over from the relay.
  var slow = Checklist(:caller, offers, Timing { ..timing, tries: 7, pace: 1s }, 0s)
  slow.on_answer(0s, slow.trials[7].path, :checking)
  expect slow.places_checked(6) == [1, 8, 2, 8, 3, 8]
}

test "a path times out one retry after its last try" {
  var checklist = Checklist(:caller, home_offers(), timing, 0s)
  expect checklist.checks_due(0s).has(best()) and checklist.checks_due(250ms).has(best())
  expect checklist.next_deadline(9s) == 500ms
  expect checklist.checks_due(499ms).is_empty() and checklist.trials[0].is_live()
  _ = checklist.checks_due(500ms)
  expect checklist.trials[0].failed == Failed { at: 500ms, reason: :timed_out }
}

test "choosing a path doesn't cut short the wait for its last try" {
  var checklist = Checklist(:caller, home_offers(), timing, 0s)
  checklist.on_answer(0s, punched(), :answered)
  expect checklist.checks_due(0s).has(punched()) and checklist.checks_due(250ms).has(punched())
  for path in home_offers().paths() {
    if path != punched() { checklist.give_up(300ms, path, :abandoned_by_peer) }
  }

  expect checklist.checks_due(499ms).is_empty() and checklist.standing(punched()) == :chosen
  expect checklist.checks_due(500ms).is_empty() and checklist.is_exhausted()
}

test "the path in use is checked once in each keepalive, and no other is" {
  var checklist = Checklist(:caller, home_offers(), timing, 0s)
  checklist.on_answer(1s, best(), :chosen)
  expect checklist.next_deadline(0s) == 16s
  expect checklist.checks_due(15s).is_empty() and checklist.checks_due(16s) == [best()]
}

test "a spare relay's check is under way, though it wasn't counted as a try" {
  var checklist = Checklist(:callee, home_offers(), timing, 0s)
  checklist.on_answer(0s, :relay(sam), :chosen)
  expect checklist.checks_due(0s).has(:relay(sam))
  checklist.fail_direct_pairs()
  before = copy checklist
  checklist.resume(1.01s)
  expect checklist.path_in_use() == :relay(sam) and checklist == before
}

// Its checks begin at 1s, so its patience runs out at 1.5s.
fn with_patience(role: Role = :caller) -> Checklist {
  Checklist(role, home_offers(), Timing { ..timing, patience: 500ms }, 1s)
}

test "the caller takes the best path that works when its patience runs out" {
  var checklist = with_patience()
  second = between(ann_local, bob_public)
  checklist.on_answer(1.1s, punched(), :answered)
  checklist.time_out(1.499s)
  expect checklist.chosen is none and checklist.next_deadline(9s) == 1.5s

  // The packets of that very moment still count.
  checklist.on_answer(1.5s, punched(), :answered)
  checklist.on_answer(1.5s, second, :answered)
  expect checklist.chosen is none
  checklist.time_out(1.5s)
  expect checklist.standing(second) == :chosen and checklist.trials[0].is_live()

  checklist.on_answer(1.5s, best(), :answered)
  expect checklist.standing(second) == :chosen and checklist.standing(best()) == :abandoned
}

test "out of patience, the caller takes the first path that's checked both ways" {
  var checklist = with_patience()
  checklist.on_answer(1.1s, punched(), :checking)
  checklist.on_check(1.1s, best(), :answered)
  checklist.time_out(1.5s)
  expect checklist.chosen is none and checklist.next_deadline(9s) == 9s
  checklist.on_check(1.6s, punched(), :answered)
  expect checklist.standing(punched()) == :chosen
}

test "a path that times out as patience runs out isn't chosen" {
  var checklist = with_patience()
  checklist.on_answer(1s, punched(), :answered)
  expect checklist.checks_due(1s).has(punched()) and checklist.checks_due(1.25s).has(punched())
  checklist.time_out(1.5s)
  expect checklist.is_impatient and checklist.chosen is none
}

test "a relay waits for the direct pairs, even once patience has run out" {
  var checklist = with_patience()
  checklist.on_answer(1.1s, :relay(sam), :answered)
  checklist.time_out(1.5s)
  checklist.fail_direct_pairs(except: punched())
  expect checklist.chosen is none
  checklist.give_up(2s, punched(), :timed_out)
  expect checklist.standing(:relay(sam)) == :chosen
}

test "the callee has no patience to run out" {
  var checklist = with_patience(:callee)
  checklist.on_answer(1.1s, punched(), :answered)
  expect checklist.next_deadline(9s) == 9s
  checklist.time_out(2s)
  expect checklist.chosen is none
}
