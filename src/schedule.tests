import ./samples { timing }

test "a path times out after its last try, and a check that doesn't count isn't one" {
  var schedule = Schedule.idle(0s)
  schedule.on_sent(0s, timing, counts_as_try: false)
  schedule.on_sent(1s, timing, counts_as_try: true)
  expect schedule.next_step(timing) == :check(1.25s)
  schedule.on_sent(2s, timing, counts_as_try: true)
  schedule.on_choice(2.1s, timing)
  schedule.on_resume(2.2s)
  expect schedule.next_step(timing) == :time_out(2.25s)
  schedule.on_answer()
  expect schedule.next_step(timing) == :check(2.25s)
}

test "a settled path rests until its keepalive, or until data resumes" {
  var schedule = Schedule.idle(1s)
  schedule.on_choice(0s, timing)
  expect schedule == :idle(0s)
  schedule.on_settled(1s, timing)
  expect schedule == :resting(16s)
  schedule.on_resume(5s)
  schedule.on_answer()
  schedule.on_settled(5.01s, timing)
  expect schedule == :resumed(5s)
}
