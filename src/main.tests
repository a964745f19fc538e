// These tests run the real main on a simulated machine.
import server/scenarios { CommandResult, run_command, start_command }
import ./samples { changed }

// Each NAME.json is a scenario, and NAME.txt is what it prints.
const examples = embed "../examples/"
const cases = embed "../test/cases/"

fn file(name: Str) -> Text {
  (_, bytes) = (examples[..] + cases).first_where(((known, _)) => known == name)
    else panic("there's no such example or case")
  bytes.utf8_lossy()
}

fn with_tool(scene: fn()) {
  scenarios.run(main, autostart: false, files: [("call.json", file("two-homes.json"))], scene)
}

// Runs an example or a case, with any changes that `samples.changed` takes.
fn run(name: Str, changes: Str = "", options: Str = "") -> CommandResult {
  run_command("- {options}", input: changed(file("{name}.json"), changes))
}

// The same, for a test that only looks at the output. The scenario mustn't be refused.
fn output_of(name: Str, changes: Str = "", options: Str = "") -> Text {
  result = run(name, changes, options)
  expect result.stderr == ""
  result.stdout
}

fn expect_case(name: Str, options: Str = "", exit_code: u8 = 0) {
  with_tool(() => {
    expect run_command("- {options}", input: file("{name}.json"))
      == CommandResult { exit_code, stdout: file("{name}.txt") }
  })
}

test "each example prints its report" with scenarios {
  expect_case(
    each(
      "two-homes",
      "relay",
      "expiry",
      "relay-expiry",
      "router-restart",
      "leaving-home",
      "patience",
    )
  )
}

const readme: Str = embed "../README.md"

test "README.md shows the first example and its report as they are" {
  expect readme.contains("```json\n" + file("two-homes.json") + "```")
  expect readme.contains("```text\n" + file("two-homes.txt") + "```")
}

test "peers meet by IPv6, by two discovered ports, or despite one private address" with scenarios {
  expect_case(each("ipv6", "both-discovered", "same-address"))
}

test "a call that ends before both peers have used a path exits with 1" with scenarios {
  expect_case(each("one-sided", "no-neighbors"), exit_code: 1)
}

test "a relay that's too slow for its keepalive is lost" with scenarios {
  expect_case("slow-relay")
}

test "a seed always gives the same losses and delays" with scenarios {
  expect_case("lossy-trace", "--trace --seed 4")
}

test "a router that's behind a later one exits with 2" with scenarios {
  stderr = "way-through: ann-home is behind bob-home, but no such router is listed before it\n"
  with_tool(() => {
    expect run("router-out-of-order") == CommandResult { exit_code: 2, stderr }
  })
}

test "an offer has one observed address for each IP address" with scenarios {
  expect_case(each("ten-neighbors", "one-carrier", "discovered-port"))
}

test "the path is checked when data resumes after a silence" with scenarios {
  expect_case(each("short-opening", "data-after-until", "relay-after-silence"))
}

test "a silence changes nothing if it kept no data back, or a check is under way" with scenarios {
  expect_case(each("empty-silence", "check-under-way"))
}

test "the report says what each outage cost" with scenarios {
  expect_case(each("relay-dies", "overlapping-outages", "long-outage"))
}

test "a caller that's out of patience takes the best path that it can use" with scenarios {
  expect_case(each("zero-patience", "patience-many-pairs", "patience-after-move"))
}

test "patience runs out after the packets and timeouts of that moment" with scenarios {
  expect_case(each("patience-on-timeout", "patience-before-answer", "patience-on-answer"))
}

test "patience has the limits that README.md gives" with scenarios {
  expect_case(each("patience-dead-relay", "patience-silent-neighbor", "patience-fragile-path"))
}

test "patience changes nothing if it lasts, or if only a relay works" with scenarios {
  (name, patience) = each(("two-homes", `"1850ms"`), ("two-homes", `"36000y"`), ("relay", `"0s"`))
  with_tool(() => {
    expect run(name, `"timing/patience": ` + patience)
      == CommandResult { stdout: file("{name}.txt") }
  })
}

test "a patience that isn't a length of time exits with 2" with scenarios {
  (patience, why) = each(
    (`"-1s"`, "must be a length of time, such as 250ms, 30s or 2m"),
    (`"soon"`, "must be a length of time, such as 250ms, 30s or 2m"),
    ("800", "must be a string"),
    ("null", "is null"),
  )
  with_tool(() => {
    expect run("two-homes", `"timing/patience": ` + patience)
      == CommandResult { exit_code: 2, stderr: "way-through: \"timing.patience\": {why}\n" }
  })
}

test "data that a relay passes on after a change doesn't count if it was sent before"
    with scenarios {
  // Sam passes on the data of 10s at 10.02s. Nobody is behind the router that goes down.
  changes = `"routers/-": {"name": "x", "address": "1.1.1.1", "opening_lasts": "1s"},`
    + `"call/outages": [{"name": "x", "from": "10.0109s"}]`
  with_tool(() => {
    expect output_of("relay", changes)
      .contains("At 10.01s, x went down. Data had crossed both ways 130ms later.")
  })
}

test "the time that a change cost includes a silence" with scenarios {
  changes = `"call/outages": [{"name": "sam", "from": "5s"}],`
    + `"call/silences": [{"from": "4s", "until": "9s"}]`
  with_tool(() => {
    expect output_of("two-homes", changes).contains("Data had crossed both ways 4.02s later.")
  })
}

test "an outage from 0s stops the very first packets" with scenarios {
  with_tool(() => {
    report = output_of("two-homes", `"call/outages": [{"name": "ann-home", "from": "0s"}]`)
    expect report.contains("sam didn't answer: 7 questions stopped at ann-home, which was down.")
    expect report.contains("At 0s, ann-home went down. Data never crossed both ways after that.")
  })
}

test "the report follows a peer that moves, and a partner that can't keep up" with scenarios {
  expect_case(each("skipped-round", "home-cut-off"))
}

test "a peer's new offer reaches its partner, however late in the call it moves" with scenarios {
  expect_case(each("shared-home-left", "short-opening-home-left", "move-after-silences"))
}

test "a peer on a direct path asks after each of its keepalives, and a relayed one never does"
    with scenarios {
  (name, count) = each(("two-homes", 1 + 3), ("relay", 1))
  with_tool(() => {
    trace = output_of(name, options: "--trace")
    for peer in ["ann", "bob"] {
      expect trace.count("{peer} -> 192.0.2.1:3478 [round 1, where am I?]") == count
    }
  })
}

test "a move to another device's address exits with 2" with scenarios {
  move = `{"name": "ann", "at": "10s", "address": "10.0.0.7:6000", "behind": "bob-home"}`
  stderr = "way-through: bob and ann both have 10.0.0.7, on the same network\n"
  with_tool(() => {
    expect run("two-homes", `"call/lasts": "30s", "call/moves/-": ` + move)
      == CommandResult { exit_code: 2, stderr }
  })
}

test "changes are listed by time, with outages first, and then as in the file" with scenarios {
  changes = `"call/moves": [{"name": "bob", "at": "5s", "address": "1.1.1.1:1"},`
    + `{"name": "ann", "at": "1m", "address": "2.2.2.2:2"},`
    + `{"name": "ann", "at": "5s", "address": "2.2.2.2:2"}],`
    + `"call/outages": [{"name": "sam", "from": "5s", "until": "6s"},`
    + `{"name": "ann-home", "from": "5s", "until": "90s"}, {"name": "bob-home", "from": "4s"}]`
  with_tool(() => {
    lines = output_of("two-homes", changes).lines().filter(line => line.starts_with("  At "))
    expect lines.map(line => line.cut_text(". Data").0) == [
      "  At 4s, bob-home went down",
      "  At 5s, sam went down until 6s",
      "  At 5s, ann-home went down until 90s",
      "  At 5s, bob moved to 1.1.1.1:1",
      "  At 5s, ann moved to 2.2.2.2:2",
    ]
  })
}

test "a change at or after the call's end leaves the report as it was" with scenarios {
  changes = each(
    `"call/moves": [{"name": "ann", "at": "1m", "address": "2.2.2.2:2"}]`,
    `"call/outages": [{"name": "sam", "from": "61s"}]`,
  )
  with_tool(() => expect output_of("two-homes", changes) == file("two-homes.txt"))
}

test "a move to the same place begins a round, before the packets of that moment" with scenarios {
  changes = `"call/moves": [{"name": "bob", "at": "5.02s", "address": "10.0.0.7:5000", "behind": "bob-home"}]`
  with_tool(() => {
    output = output_of("two-homes", changes, "--trace")
    expect output.contains(
      "5.020  ann -> 198.51.100.1:40000 [round 1, data] reached bob, who was in another round"
    )
    expect output.contains("5.040  bob -> 192.0.2.1:3478 [round 2, where am I?] reached sam")
    expect output.contains("bob left the path at 5.02s, on moving.")
  })
}

test "a call that never connects says why, and exits with 1" with scenarios {
  with_tool(() => {
    alone = run("two-homes", `"callee/neighbors": []`)
    expect alone.exit_code == 1
    expect alone.stdout.contains("240 offers reached sam, who hadn't heard from the other peer.")
    expect alone.stdout.contains(
      "The offer wasn't acknowledged: it has no neighbor to send it through."
    )
    expect alone.stdout.contains("No path was found before the call ended.")

    hidden = run("two-homes", `"neighbors/0/behind": "bob-home"`)
    expect hidden.exit_code == 1
    expect hidden.stdout.contains("sam didn't answer: 7 questions found nobody at 192.0.2.1:3478.")
  })
}

test "a call in which only one peer used the path doesn't say that there was none" with scenarios {
  lossy = `"timing/tries": 1, "network": {"loss_percent": 20, "seed": 6}, "call/lasts": "3s"`
  with_tool(() => {
    result = run("two-homes", lossy)
    expect result.exit_code == 1 and result.stdout.contains("Data from bob: 1 delivered")
    expect result.stdout.contains(
      "\nOnly bob used a path, as ann never heard that it was agreed: ann 203.0.113.1:40000 (observed)"
    )
  })
}

test "a path that's too slow is said to be so" with scenarios {
  with_tool(() => {
    expect output_of("relay", `"network/latency": "450ms"`)
      .contains("bob lost the path, and timed out at 25.15s: 7 answers came too late.")
  })
}

// With a single try on this line, a few seeds reach rare endings.
const one_lossy_try = `"timing/tries": 1, "network": {"latency": "50ms", "loss_percent": 20}`

test "a better pair that the callee was still checking is left at the choice" with scenarios {
  with_tool(() => {
    expect output_of("two-homes", one_lossy_try, "--seed 67")
      .contains("bob stopped checking it once a path was chosen.")
  })
}

test "a path that's agreed at the moment of its timeout still counts as used" with scenarios {
  with_tool(() => {
    expect output_of("two-homes", one_lossy_try, "--seed 68")
      .contains("bob had it checked both ways, and used it from 2.8s.")
  })
}

test "an expiry is reported even if only the partner's packets meet it" with scenarios {
  // Ann's own packets get a new port in the den, so they never meet the home's old opening.
  den = `{"name": "den", "address": "10.1.0.2", "behind": "ann-home", "opening_lasts": "10s"}`
  with_tool(() => {
    report = output_of("expiry", `"caller/behind": "den", "routers/-": ` + den)
    expect report.contains("At 27.9s, den's opening 10.1.0.2:40000 expired")
    expect report.contains("At 27.9s, ann-home's opening 203.0.113.1:40000 expired")
  })
}

test "an expiry isn't reported if the path never worked through that opening" with scenarios {
  expect_case("many-expiries")
}

test "a local path has no expiry, even when its packets leave the home after a move"
    with scenarios {
  // When Bob moves, the opening that Ann's last question made has expired, and her packets for his
  // old address meet it. His offer has to wait for her next question.
  expect_case("unused-opening")
}

test "a call may end at any stage" with scenarios {
  (lasts, words) = each(
    (`"30ms"`, "ann was still asking its neighbors"),
    (`"1s"`, "ann hadn't settled it when the round ended."),
    (`"2s"`, "ann chose it, and hadn't heard that bob agreed."),
    (`"3.01s"`, "9 delivered, 0 lost, 1 still on the way"),
  )
  with_tool(() => expect output_of("two-homes", `"call/lasts": ` + lasts).contains(words))
}

test "a keepalive that's shorter than the opening prevents the expiry" with scenarios {
  with_tool(() => {
    report = output_of("expiry", `"timing/keepalive": "9s"`)
    expect not report.contains("expired") and not report.contains("Round 2")
    expect report.count(" 0 lost") == 2
  })
}

test "a relay that carries data again is reported as working, before any keepalive" with scenarios {
  changes = `"call/silences/0/until": "30s", "timing/keepalive": ` + each(`"15s"`, `"2m"`)
  with_tool(() => {
    expect output_of("relay-expiry", changes)
      .contains("expired after 10s idle. The relay worked through a new one at 30.06s.")
  })
}

test "a call that ends before it has recovered says so" with scenarios {
  // The silence outlasts the call, so the keepalives find the expiry, and Ann's does first.
  with_tool(() => {
    report = output_of("expiry", `"call/lasts": "33.81s", "call/silences/0/until": "40s"`)
    expect report.contains("bob hadn't joined it when the call ended.")
    expect report.contains("Last path, lost before the call ended: ann 203.0.113.1:40000")
  })
}

test "a path that's broken when the call ends is said to be so, unless it has mended"
    with scenarios {
  expect_case(each("mended-relay", "broken-by-outage", "broken-by-expiry"))
}

test "a seed repeats a run, and another seed changes it" with scenarios {
  lossy = `"network": {"loss_percent": 20, "jitter": "50ms", "seed": 7}`
  with_tool(() => {
    first = run("two-homes", lossy)
    expect run("two-homes", lossy, "--seed 7") == first
    expect run("two-homes", lossy, "--seed 8") != first
  })
}

test "a trace lists the packets, and leaves the report as it was" with scenarios {
  with_tool(() => {
    output = run_command("call.json --trace").stdout
    expect output.starts_with(
      "    0.020  ann -> 192.0.2.1:3478 [round 1, where am I?] reached sam from 203.0.113.1:40000\n"
    )
    expect output.count("[round 1, data] reached bob") == 579
    expect output.ends_with("\n\n" + file("two-homes.txt"))
  })
}

test "the trace's times are rounded down, like the report's" with scenarios {
  expect_case("trace-times", "--trace", exit_code: 1)
}

test "a file that's missing or wrong exits with 2" with scenarios {
  with_tool(() => {
    expect run_command("x")
      == CommandResult { exit_code: 2, stderr: "way-through: \"x\": no such file or folder\n" }
    expect run("two-homes", `"callee/name": "ann"`)
      == CommandResult { exit_code: 2, stderr: "way-through: the name ann is used twice\n" }
  })
}

test "a reader that goes away ends the tool with 141" with scenarios {
  with_tool(() => {
    process = start_command("call.json")
    process.close_output()
    expect process.wait_for_exit(1m) == 141
  })
}
