// Compares what the report says with the packets, on generated networks.
import addr { Endpoint }
import random
import ./candidates { NodeId }
import ./generators { call_on_bad_line, changing_call, pick }
import ./messages { Packet }
import ./network { ExpiredOpening }
import ./runs { events_before, report_of }
import ./samples { ann, bob }
import ./scenario { Silence }
import ./simulation { Event, Fate, run }

test "a report says that no path was found just when nobody used one" (seed: Int) {
  var rng = random.new(seed)
  for _ in 0..20 {
    report = report_of(call_on_bad_line(edit rng))
    has_no_path = report.contains("No path was found")
    expect has_no_path != report.contains("used it from")
    if has_no_path { expect report.count(": 0 delivered, 0 lost, ") == 2 }
  }
}

// A peer leaves a round after its failures in it, so its leaving can't be their cause.
test "a peer's failure is never put down to its own next round" (seed: Int) {
  var rng = random.new(seed)
  for _ in 0..20 {
    for line in report_of(call_on_bad_line(edit rng)).lines() {
      peer = line.words().first() else continue
      expect not line.contains("reached {peer}, who was in another round")
    }
  }
}

test "each change's time is that of the first data after it, both ways" (seed: Int) {
  var rng = random.new(seed), plan = changing_call(edit rng), journal = Journal {}
  var accepted = List<(NodeId, Duration, Duration)>(), sent = Set<(NodeId, Duration)>()
  peers = run(plan, (now, event) => {
    journal.record(now, event)
    if event is :sent(hop) and hop.from == hop.datagram.packet.sender { sent.add((hop.from, now)) }
    :ended(hop, :handled(by, _, _)) = event else return
    packet = hop.datagram.packet
    if packet.body is :application_data(_) and by == packet.recipient {
      expect sent.has((packet.sender, hop.origin.at))
      accepted.push((by, hop.origin.at, now))
    }
  })

  expected = plan.call.changes.map(change => change.at()).sorted().map(time => {
    firsts = [ann, bob].filter_map(
      peer => accepted.first_where(((by, set_out, _)) => by == peer and set_out >= time)?.2
    )
    [anns, bobs] = firsts else return "never crossed both ways after that."
    "had crossed both ways {max(anns, bobs).round_down(1ms) - time} later."
  })

  lines = Report { scenario: plan, peers, journal }.text().lines()
  expect lines.filter_map(line => line.cut_text(". Data ").1).map(end => "{end}") == expected
}

fn path_named(packet: Packet) -> Path? {
  match packet.body {
    :check(check) => check.path
    :answer(answer) => answer.path
    :application_data(path) => path
    else => none
  }
}

// A packet that a peer sent. It has no fate while it's on its way, even if a relay has passed it
// on.
data Sending { packet: Packet, at: Duration, fate: Fate? = none }

// What became of each packet that the peers sent, in the order that they sent them.
fn sendings(events: [(Duration, Event)]) -> List<Sending> {
  var all = List<Sending>()
  for (now, event) in events {
    if event is :sent(hop) and Int(hop.from) < 2 {
      all.push(Sending { packet: hop.datagram.packet, at: now })
    }

    :ended(hop, fate) = event else continue
    packet = hop.datagram.packet
    if packet.sender != ann and packet.sender != bob { continue }
    if fate is :handled(by, _, _) and by == packet.relay { continue }
    index = all.find_last_where(sent => sent == Sending { packet, at: hop.origin.at })
    all[index else panic("it was never sent")].fate = fate
  }

  all
}

test "a path is called broken just when a peer's last packet on it wasn't accepted" (seed: Int) {
  var rng = random.new(seed)
  for _ in 0..10 {
    // The call often ends before the peers have noticed a change.
    var plan = changing_call(edit rng)
    change = rng.choice(plan.call.changes) else continue
    plan.call.lasts = change.at() + rng.between(1, pick(edit rng, [500, 3000])) * 1ms
    plan.call.silences = [Silence { from: plan.call.lasts - rng.below(3) * 500ms, until: 1h }]
    report = report_of(plan)
    events = events_before(plan, plan.call.lasts)
    round = report.count("\nRound ")
    connections = events.count(((_, event)) => event is :connected(_, number) and number == round)
    is_called_healthy = report.contains("\nPath: ")
    is_called_broken = report.contains("\nLast path, broken when the call ended: ")
    if connections < 2 {
      expect not is_called_healthy and not is_called_broken
      continue
    }

    path = run(plan, (_, _) => {})[0].path_in_use()
    counted = sendings(events).filter(sent => {
      is_on_path = sent.packet.round == round and path_named(sent.packet) == path
      is_on_path and sent.fate is some(fate) and fate != :dropped(:lost)
    })

    is_healthy = [ann, bob].all(
      peer => counted.last_where(sent => sent.packet.sender == peer)?.fate
        is some(:handled(_, _, _))
    )
    expect is_called_healthy == is_healthy and is_called_broken != is_healthy
  }
}

// A path, in a round, and an opening that one of its packets passed or found expired.
data Meeting { round: Int, path: Path, opening: Endpoint }

test "an expiry that a path meets is named just when the path had worked through it" (seed: Int) {
  var rng = random.new(seed)
  for _ in 0..5 {
    var plan = changing_call(edit rng)
    plan.call.data_every = pick(edit rng, [200ms, 700ms])
    plan.call.silences = [Silence { from: 13s, until: 15s }]
    for edit site in plan.layout.routers {
      site.behavior.opening_lasts = pick(edit rng, [300ms, 600ms, 1500ms, 30s])
    }

    var worked = Set<Meeting>(), met = Map<ExpiredOpening, Meeting>(), used = Map<Int, Path>()
    var connections = Map<Int, Int>()
    _ = run(plan, (_, event) => match event {
      :connected(_, round) => connections.increment(round)
      :found_expired(expired, packet) => {
        path = path_named(packet) else return
        meeting = Meeting { round: packet.round, path, opening: expired.expiry.opening }
        if connections.has(packet.round) { _ = met.get_or_insert(expired, meeting) }
      }
      :ended(hop, :handled(_, source, _)) => {
        packet = hop.datagram.packet
        path = path_named(packet) else return
        if packet.body is :check(check) and check.standing == :chosen { used[packet.round] = path }
        if packet.body is :answer(answer) and answer.standing == :chosen {
          used[packet.round] = path
        }

        for opening in [source, hop.datagram.destination] {
          worked.add(Meeting { round: packet.round, path, opening })
        }
      }
      else => {}
    })

    rounds = report_of(plan).split_text("\nRound ").list()
    for expired, meeting in met {
      if connections.get(meeting.round) != 2 or used[meeting.round] != meeting.path { continue }
      is_named = rounds[meeting.round].contains("opening {meeting.opening} expired after")

      // A packet's addresses only show the outermost openings that it passed.
      is_hidden = plan.layout.router(expired.router).behind is not none
      expect is_named == worked.has(meeting) or (is_named and is_hidden)
    }
  }
}
