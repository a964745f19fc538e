// Tells the story of a call, a round at a time.
import ./candidates { Offer, Pair, Path, Role, is_better }
import ./checklist { Checklist, Failed }
import ./expiries { Lapse }
import ./journal { Exchange, Journal, Topic }
import ./peer { Peer, Round }
import ./scenario { Change, Scenario }
import ./wording { candidate_text, fate_text, moment, path_text }

pub data Report { scenario: read Scenario, peers: [Peer], journal: read Journal }

pub fn Report.text(self) -> Text {
  var lines: List<Text> = ["{@name(:caller)} calls {@name(:callee)} for {@scenario.call.lasts}."]
  var lost_at: Duration? = none
  for number in 1..=@last_round() {
    lines.push("")
    lines.append(@round_lines(number))
    connected = @journal.connected_at(number) else continue
    if lost_at is some(lost) {
      lines.push(
        "  Recovered at {moment(connected)}, {moment(connected) - moment(lost)} after the loss was noticed."
      )
    }

    lines.append(@use_lines(number))
    if number < @last_round() { lost_at = @began(number + 1) }
  }

  if not @journal.changes.is_empty() { lines.append(["", "Changes"]) }
  for index, change in @journal.changes {
    lines.push(@change_line(change, @journal.crossed_at(index)))
  }

  lines.push("")
  lines.append(@summary_lines())
  lines.join("\n") + "\n"
}

// The last round in which both peers used a path.
pub fn Report.last_connection(self) -> Int? {
  for number in reverse 1..=@last_round() {
    if @journal.connected_at(number) is not none { return number }
  }

  none
}

fn Report.name(self, role: Role) -> Str { @scenario.name(role) }

fn Report.last_round(self) -> Int { max(@peers[0].round.number, @peers[1].round.number) }

// The peer's first round with this number or a later one. It skips rounds if its partner moves on
// without it.
fn Report.round_from(self, role: Role, number: Int) -> read Round? {
  peer = @peers[Int(role)]
  if number > peer.round.number { return none }
  peer.past_rounds.get(peer.past_rounds.partition_point(round => round.number < number))
    else peer.round
}

fn Report.round(self, role: Role, number: Int) -> read Round? {
  round = try @round_from(role, number)
  if round.number == number { round } else { none }
}

fn Report.checklist(self, role: Role, number: Int) -> read Checklist? {
  :checking(checking) = (try @round(role, number)).stage else return none
  checking.checklist
}

fn Report.chosen_path(self, number: Int) -> Path? {
  checklist = try @checklist(:caller, number)
  checklist.trials[try checklist.chosen].path
}

fn Report.began(self, number: Int) -> Duration {
  Role.all.filter_map(role => @round(role, number)?.began).min()
    else panic("one of the peers began this round")
}

fn Report.round_lines(self, number: Int) -> List<Text> {
  var lines: List<Text> = ["Round {number}, from {moment(@began(number))}"]
  for role in Role.all { lines.append(@offer_lines(role, number)) }

  chosen = @chosen_path(number)
  paths = @known_paths(number)
  for at, path in paths {
    lines.push(
      "  {at + 1}. {if path == chosen { "Chosen" } else { "Not used" }}: {path_text(@scenario, path)}"
    )
    for role in Role.all {
      lines.push("       {@name(role)} {@trial_text(role, number, path)}.")
    }

    if path == chosen { break }
  }

  lines
}

// What happened to a round's path once both peers were using it.
fn Report.use_lines(self, number: Int) -> List<Text> {
  path = @chosen_path(number) else panic("a path is chosen before it's used")
  var lines = @journal.expiries.breaks(number, path).map(lapse => @lapse_line(lapse))
  for role in Role.all {
    checklist = @checklist(role, number) else panic("a path is checked before it's used")
    if checklist.trials.first_where(trial => trial.path == path)?.failed is some(failed) {
      lines.push("  {@name(role)} lost the path, and {@failure_text(role, number, path, failed)}.")
    } else if @round_from(role, number + 1) is some(next) {
      cause = if next.began_on_moving { "moving" } else { "a new offer from {@name(role.other())}" }
      lines.push("  {@name(role)} left the path at {moment(next.began)}, on {cause}.")
    }
  }

  lines
}

fn Report.lapse_line(self, lapse: Lapse) -> Text {
  router = @scenario.layout.router(lapse.opening.router)
  expiry = lapse.opening.expiry
  opening = "{router.name}'s opening {expiry.opening}"
  expired =
    "  At {moment(expiry.at)}, {opening} expired after {router.behavior.opening_lasts} idle."
  healed = lapse.healed else return expired
  "{expired} The relay worked through a new one at {moment(healed)}."
}

// Every path that either peer knew, best first.
fn Report.known_paths(self, number: Int) -> List<Path> {
  var paths = List<Path>()
  for role in Role.all {
    checklist = @checklist(role, number) else continue
    for trial in checklist.trials { paths.push(trial.path) }
  }

  paths.sort_with((a, b) => is_better(a, b))
  paths.dedup()
  paths
}

fn Report.offer_lines(self, role: Role, number: Int) -> List<Text> {
  name = @name(role)
  round = @round_from(role, number) else return ["  {name} hadn't joined it when the call ended."]
  if round.number != number { return ["  {name} never joined it."] }
  ended = if number == @peers[Int(role)].round.number { "call" } else { "round" }
  offer: Offer = match round.stage {
    :asking(_) => return ["  {name} was still asking its neighbors when the {ended} ended."]
    :swapping(swapping) => swapping.own.value
    :checking(checking) => if role == :caller {
      checking.offers.caller
    } else {
      checking.offers.callee
    }
  }

  candidates = offer.candidates().map(candidate => candidate_text(candidate)).join(", ")
  var lines: List<Text> = ["  {name} offered {candidates}."]
  answered = Set.of(offer.neighbors)
  neighbors = @peers[Int(role)].setup.neighbors
  for neighbor, _ in neighbors {
    if answered.has(neighbor) { continue }
    why = @setbacks_text(role, number, :question(neighbor))
    lines.push("    {@scenario.layout.node(neighbor).name} didn't answer: {why}.")
  }

  if round.stage is :swapping(swapping) and not swapping.is_acknowledged {
    why = if neighbors.is_empty() {
      "it has no neighbor to send it through"
    } else {
      @setbacks_text(role, number, :offer)
    }

    lines.push("    The offer wasn't acknowledged: {why}.")
  }

  lines
}

// What became of a path, as the rest of a sentence that begins with the peer's name.
fn Report.trial_text(self, role: Role, number: Int, path: Path) -> Text {
  checklist = @checklist(role, number) else return "never began its checks"
  at = checklist.find(path) else return "never knew of it"
  if checklist.chosen == at and @journal.connected.get((role, number)) is some(since) {
    return "had it checked both ways, and used it from {moment(since)}"
  }

  if checklist.trials[at].failed is some(failed) {
    return @failure_text(role, number, path, failed)
  }

  if checklist.chosen == at {
    return "chose it, and hadn't heard that {@name(role.other())} agreed"
  }

  if checklist.chosen is none { return "hadn't settled it when the round ended" }
  if role == :callee { return "stopped checking it once a path was chosen" }

  passed = "passed it over at {moment(checklist.chosen_at)}"
  account = @account(role, number, :check(path)) else return passed
  "{passed}: {account}"
}

fn Report.failure_text(self, role: Role, number: Int, path: Path, failed: Failed) -> Text {
  match failed.reason {
    :timed_out => "timed out at {moment(failed.at)}: {@setbacks_text(role, number, :check(path))}"
    :abandoned_by_peer =>
      "gave up at {moment(failed.at)}, on hearing that {@name(role.other())} wouldn't use it"
    :diverted(taken) => {
      :direct(meant) = path else panic("only a direct check can be diverted")
      "gave up at {moment(failed.at)}: {diversion_text(role, meant, taken)}"
    }
  }
}

fn diversion_text(role: Role, meant: Pair, taken: Pair) -> Text {
  var changes = List<Text>()
  if taken.end(role) != meant.end(role) {
    changes.push("its check arrived from {taken.end(role).endpoint}")
  }

  if taken.end(role.other()) != meant.end(role.other()) {
    changes.push("the answer came from {taken.end(role.other()).endpoint}")
  }

  changes.join(" and ") + " instead"
}

fn Report.setbacks_text(self, role: Role, round: Int, topic: Topic) -> Text {
  @account(role, round, topic) else "no answer came in time"
}

// What went wrong with a peer's requests on a topic, if anything is known to have.
fn Report.account(self, role: Role, round: Int, topic: Topic) -> Text? {
  exchange = Exchange { asker: @peers[Int(role)].setup.id, round, topic }
  setbacks = try @journal.setbacks.get(exchange)
  request = match topic {
    :question(_) => "question"
    :offer => "offer"
    :check(_) => "check"
  }

  setbacks
    .map((setback, count) => {
      noun = if setback.is_reply { "answer" } else { request }

      // A reply finds its asker in another round only if the asker has stopped waiting for it.
      is_late = setback.is_reply and setback.fate is :ignored(_, :other_round)
      fate = if is_late { "came too late" } else { fate_text(@scenario.layout, setback.fate) }
      "{count.with_noun(noun, "{noun}s")} {fate}"
    })
    .join("; ")
}

fn Report.change_line(self, change: Change, crossed: Duration?) -> Text {
  at = moment(change.at())
  outcome = if crossed is some(time) {
    "Data had crossed both ways {moment(time) - at} later."
  } else {
    "Data never crossed both ways after that."
  }

  "  At {at}, {@change_text(change)}. {outcome}"
}

fn Report.change_text(self, change: Change) -> Text {
  layout = @scenario.layout
  match change {
    :outage(outage) => {
      went_down = "{layout.name(outage.device)} went down"
      if outage.until is some(until) { "{went_down} until {moment(until)}" } else { went_down }
    }
    :move(move) => {
      moved = "{@name(move.role)} moved to {move.endpoint}"
      if move.behind is some(id) { "{moved} behind {layout.router(id).name}" } else { moved }
    }
  }
}

fn Report.summary_lines(self) -> List<Text> {
  var lines = List<Text>()
  if @last_connection() is some(number) {
    path = @chosen_path(number) else panic("a path is chosen before it's used")
    label = if number < @last_round() {
      "Last path, lost before the call ended"
    } else if @journal.is_path_broken() {
      "Last path, broken when the call ended"
    } else {
      "Path"
    }

    lines.push("{label}: {path_text(@scenario, path)}")
  } else if @journal.connected.keys().last() is some((role, number)) {
    path = @chosen_path(number) else panic("a path is chosen before it's used")
    why = "{@name(role.other())} never heard that it was agreed"
    lines.push("Only {@name(role)} used a path, as {why}: {path_text(@scenario, path)}")
  } else {
    lines.push("No path was found before the call ended.")
  }

  for role in Role.all {
    tally = @journal.tallies[Int(role)]
    in_flight = tally.sent - tally.delivered - tally.lost
    var counts: List<Text> = ["{tally.delivered} delivered", "{tally.lost} lost"]
    if in_flight > 0 { counts.push("{in_flight} still on the way") }
    counts.push("{tally.held_back} held back for want of a path")
    lines.push("Data from {@name(role)}: {counts.join(", ")}")
  }

  lines
}
