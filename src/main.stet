// way-through [--trace] [--seed N] SCENARIO
//
// Simulates the call that a scenario file describes, and prints how the peers found a path.
import cli
import io
import system
import ./journal { Journal }
import ./report { Report }
import ./scenario { Scenario }
import ./simulation
import ./wording

// Simulates a call between two peers behind address-translating routers. Prints the path that they
// chose, why better ones failed, and how they recovered when an opening expired or the network
// changed.
data Options {
  scenario: cli.FileOrDash,  // a JSON file, or - for standard input
  seed: Int?,                // use this seed for loss and jitter, and not the file's
  trace: Bool,               // first print what became of every packet
}

Options is cli.Cli { scenario as "SCENARIO" }

fn load(options: Options) -> Scenario {
  var loaded = scenario.parse(io.reader_or_stdin(options.scenario.path()).read_all())
  if options.seed is some(seed) { loaded.seed = seed }
  loaded
}

// Returns whether the peers ever connected.
fn run_call(plan: Scenario, is_tracing: Bool, print: fn([u8]) fails io.Error) -> Bool {
  var journal = Journal {}
  peers = simulation.run(plan, (now, event) => {
    journal.record(now, event)
    if is_tracing and event is :ended(hop, fate) { print(wording.trace_line(plan, now, hop, fate)) }
  })

  if is_tracing { print("\n") }
  report = Report { scenario: plan, peers, journal }
  print(report.text())
  report.last_connection() is not none
}

fn complain(exit_code: u8, message: Str) -> u8 {
  io.report(exit_code, "way-through: {system.unquoted_line(message)}")
}

fn main() -> u8 {
  options = cli.read<Options>("way-through") catch e { return cli.report(e) }
  plan = load(options) catch e {
    return match e {
      scenario.Invalid(invalid) => complain(2, invalid.message)
      io.Error(error) => complain(2, "{error}")
    }
  }

  var has_connected = false
  io.with_stdout(print => has_connected = run_call(plan, options.trace, print)) catch e {
    return complain(3, "the output is incomplete: {e}")
  }

  if has_connected { 0 } else { 1 }
}
