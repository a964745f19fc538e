// The phrases that describe times, paths, and what becomes of packets.
import ./candidates { Candidate, Path }
import ./messages { Body }
import ./network { Layout }
import ./scenario { Scenario }
import ./simulation { Fate, Hop }

// Jitter makes times of whole microseconds, which are hard to read.
pub fn moment(time: Duration) -> Duration { time.round_down(1ms) }

pub fn candidate_text(candidate: Candidate) -> Text {
  "{candidate.endpoint} ({candidate.kind.name})"
}

pub fn path_text(scenario: Scenario, path: Path) -> Text {
  match path {
    :direct(pair) => {
      caller = "{scenario.name(:caller)} {candidate_text(pair.caller)}"
      "{caller} <-> {scenario.name(:callee)} {candidate_text(pair.callee)}"
    }
    :relay(neighbor) => "relay through {scenario.layout.node(neighbor).name}"
  }
}

// Completes a sentence whose subject is one packet or several.
pub fn fate_text(layout: Layout, fate: Fate) -> Text {
  match fate {
    :handled(by, source, _) => "reached {layout.node(by).name} from {source}"
    :ignored(by, why) => {
      reached = "reached {layout.node(by).name}"
      match why {
        :wrong_node => "{reached} by mistake"
        :unknown_recipient => "{reached}, who hadn't heard from the other peer"
        :other_round => "{reached}, who was in another round"
        :too_early => "{reached}, who wasn't ready"
        :unchecked_path => "{reached} by an unchecked path"
      }
    }
    :dropped(:lost) => "got lost on the way"
    :dropped(:nobody_at(endpoint)) => "found nobody at {endpoint}"
    :dropped(:down(device)) => "stopped at {layout.name(device)}, which was down"
    :dropped(:refused(router, refusal)) => {
      stopped = "stopped at {layout.router(router).name}"
      match refusal {
        :no_opening => "{stopped}, which had no such opening"
        :expired(expiry) => "{stopped}, whose opening {expiry.opening} had expired"
        :unexpected(source) => "{stopped}, which didn't expect {source}"
        :no_hairpin => "{stopped}, which doesn't hairpin"
        :no_free_port => "{stopped}, which had no free port"
      }
    }
  }
}

// A line for one hop of a packet, at the time that it arrived or was dropped.
pub fn trace_line(scenario: Scenario, now: Duration, hop: Hop, fate: Fate) -> Text {
  time = moment(now).float_seconds().to_fixed(3).pad_start(9)
  route = "{scenario.layout.node(hop.from).name} -> {hop.datagram.destination}"
  packet = hop.datagram.packet
  content = "round {packet.round}, {body_text(scenario, packet.body)}"
  "{time}  {route} [{content}] {fate_text(scenario.layout, fate)}\n"
}

fn body_text(scenario: Scenario, body: Body) -> Text {
  match body {
    :where_am_i => "where am I?"
    :you_are_at(endpoint) => "you are at {endpoint}"
    :offer(_) => "offer"
    :got_offer => "got your offer"
    :check(check) => "check of {brief(scenario, check.path)}: {check.standing.name}"
    :answer(answer) => "answer for {brief(scenario, answer.path)}: {answer.standing.name}"
    :application_data(_) => "data"
  }
}

fn brief(scenario: Scenario, path: Path) -> Text {
  :direct(pair) = path else return path_text(scenario, path)
  "{pair.caller.endpoint} <-> {pair.callee.endpoint}"
}
