// The phrases that describe paths, and what becomes of packets.
import ./candidates { Candidate, Path }
import ./network { Layout }
import ./scenario { Scenario }
import ./simulation { Fate }

pub fn candidate_text(candidate: Candidate) -> Text {
  "{candidate.endpoint} ({candidate.kind.name})"
}

pub fn path_text(scenario: Scenario, path: Path) -> Text {
  match path {
    :direct(pair) => {
      caller = "{scenario.name(:caller)} {candidate_text(pair.caller)}"
      "{caller} <-> {scenario.name(:callee)} {candidate_text(pair.callee)}"
    }
    :relay(neighbor) => "relay through {scenario.layout.node(neighbor).name}"
  }
}

// Completes a sentence whose subject is one packet or several.
pub fn fate_text(layout: Layout, fate: Fate) -> Text {
  match fate {
    :handled(by, source) => "reached {layout.node(by).name} from {source}"
    :ignored(by, why) => {
      reached = "reached {layout.node(by).name}"
      match why {
        :wrong_node => "{reached} by mistake"
        :unknown_recipient => "{reached}, who hadn't heard from the other peer"
        :other_round => "{reached}, who was in another round"
        :too_early => "{reached}, who wasn't ready"
        :unchecked_path => "{reached} by an unchecked path"
      }
    }
    :dropped(:lost) => "got lost on the way"
    :dropped(:nobody_at(endpoint)) => "found nobody at {endpoint}"
    :dropped(:refused(router, refusal)) => {
      stopped = "stopped at {layout.router(router).name}"
      match refusal {
        :no_opening => "{stopped}, which had no such opening"
        :expired(expiry) => "{stopped}, whose opening {expiry.opening} had expired"
        :unexpected(source) => "{stopped}, which didn't expect {source}"
        :no_hairpin => "{stopped}, which doesn't hairpin"
        :no_free_port => "{stopped}, which had no free port"
      }
    }
  }
}
