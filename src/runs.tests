// Ways to run a whole call, which several files of tests share.
import ./audit { Audit, audited }
import ./candidates { Path }
import ./journal { Journal }
import ./report { Report }
import ./scenario { Scenario }
import ./simulation { Event, run }

pub fn report_of(plan: Scenario) -> Text {
  var journal = Journal {}
  peers = run(plan, (now, event) => journal.record(now, event))
  Report { scenario: plan, peers, journal }.text()
}

pub fn events_before(plan: Scenario, end: Duration) -> List<(Duration, Event)> {
  var events = List<(Duration, Event)>()
  _ = run(plan, (now, event) => if now < end { events.push((now, event)) })
  events
}

data Connected { round: Int }

// The first round in which both peers use a path. The call is audited, and stopped there.
pub fn first_connection(plan: Scenario) -> Int? {
  var audit = Audit(plan.peers[0].timing), rounds = [0, 0]
  _ = run(plan, (now, event) => {
    audit.observe(now, event)
    :connected(role, round) = event else return
    rounds[Int(role)] = round
    if rounds[0] == rounds[1] { fail Connected { round } }
  }) catch connected {
    return connected.round
  }

  none
}

// The path that both peers are using when the call ends.
pub fn final_path(plan: Scenario) -> Path? {
  peers = audited(plan)
  expect peers[0].path_in_use() == peers[1].path_in_use()
  peers[0].path_in_use()
}
