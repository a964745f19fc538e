// What the simulation saw that the peers couldn't. A peer only knows that a check timed out, and
// the journal knows which router stopped it.
import ./candidates { NodeId, Path, Role }
import ./expiries { Expiries }
import ./messages { Packet }
import ./scenario { Change }
import ./simulation { Event, Fate, Hop }

pub type Topic = question(neighbor: NodeId) | offer | check(Path)

// One peer's requests on one topic in one round, and the replies to them.
pub data Exchange { asker: NodeId, round: Int, topic: Topic }

pub data Setback { is_reply: Bool, fate: Fate }

// Packets of application data. Any that are neither delivered nor lost are still on their way.
pub data Tally { sent: Int = 0, delivered: Int = 0, lost: Int = 0, held_back: Int = 0 }

// What became of the packet with this `Origin.number`.
pub data Outcome { number: Int, is_accepted: Bool }

pub data Journal {
  // How often each setback has happened since the last reply got through.
  setbacks: Map<Exchange, Map<Setback, Int>> = Map(),

  connected: Map<(Role, Int), Duration> = Map(),  // by peer and round
  tallies: [Tally; 2] = [Tally {}, Tally {}],     // by the sender's role
  expiries: Expiries = Expiries(),

  // By role, each peer's last packet on a path that it had chosen, leaving out those that are still
  // on their way or were lost by chance.
  last_outcomes: [Outcome?; 2] = [none, none],

  changes: List<Change> = [],  // in the order that they happened

  // By the sender's role, and for each change, when data that was sent at or after it was first
  // accepted. Data that's late enough for one change is for all earlier ones, so only the end is
  // missing.
  crossings: [List<Duration>; 2] = [[], []],
}

pub fn Journal.record(edit self, now: Duration, event: Event) {
  match event {
    :sent(hop) => {
      packet = hop.datagram.packet
      if packet.body is :application_data(_) and hop.from == packet.sender {
        @tallies[sender_index(hop)].sent += 1
      }
    }
    :ended(hop, fate) => @record_fate(now, hop, fate)
    :found_expired(opening, packet) => if @is_in_use(packet.round) {
      @expiries.record_meeting(packet, opening)
    }
    :connected(role, round) => @connected[(role, round)] = now
    :held_back(role) => @tallies[Int(role)].held_back += 1
    :changed(change) => @changes.push(change)
  }
}

fn Journal.record_fate(edit self, now: Duration, hop: Hop, fate: Fate) {
  packet = hop.datagram.packet
  match fate {
    :handled(by, _, openings) => {
      @expiries.record_passage(packet, openings)

      // Otherwise a relay has passed it on, and it's still on its way.
      if by == packet.recipient { @record_delivery(now, hop) }
    }
    :ignored(_, _) | :dropped(_) => @record_loss(hop, fate)
  }
}

// The packet's recipient has accepted it.
fn Journal.record_delivery(edit self, now: Duration, hop: Hop) {
  packet = hop.datagram.packet
  @expiries.record_delivery(now, packet)
  @record_outcome(hop, is_accepted: true)
  if packet.body is :application_data(_) {
    @tallies[sender_index(hop)].delivered += 1
    @record_crossing(now, hop)
  } else if is_reply(packet) and exchange_of(packet) is some(exchange) {
    _ = @setbacks.swap_remove(exchange)
  }
}

// The packet will never be accepted.
fn Journal.record_loss(edit self, hop: Hop, fate: Fate) {
  packet = hop.datagram.packet
  if fate is not :dropped(:lost) { @record_outcome(hop, is_accepted: false) }
  if exchange_of(packet) is some(exchange) {
    @setbacks.get_or_insert(exchange, Map()).increment(Setback { is_reply: is_reply(packet), fate })
  }

  if packet.body is :application_data(_) { @tallies[sender_index(hop)].lost += 1 }
}

// Where the peer who sent the packet is, in the arrays that go by role.
fn sender_index(hop: Hop) -> Int {
  Int(hop.origin.peer else panic("only a peer sends packets on a path"))
}

fn is_reply(packet: Packet) -> Bool { packet.body is :you_are_at(_) | :got_offer | :answer(_) }

// Every packet is part of an exchange, except data.
fn exchange_of(packet: Packet) -> Exchange? {
  topic: Topic = match packet.body {
    :where_am_i => :question(packet.recipient)
    :you_are_at(_) => :question(packet.sender)
    :offer(_) | :got_offer => :offer
    :check(check) => :check(check.path)
    :answer(answer) => :check(answer.path)
    :application_data(_) => return none
  }

  asker = if is_reply(packet) { packet.recipient } else { packet.sender }
  Exchange { asker, round: packet.round, topic }
}

fn is_on_chosen_path(packet: Packet) -> Bool {
  match packet.body {
    :check(check) => check.standing == :chosen
    :answer(answer) => answer.standing == :chosen
    :application_data(_) => true
    :where_am_i | :you_are_at(_) | :offer(_) | :got_offer => false
  }
}

fn Journal.record_outcome(edit self, hop: Hop, is_accepted: Bool) {
  if not is_on_chosen_path(hop.datagram.packet) { return }

  // Packets don't always end in the order that they were sent.
  edit last = @last_outcomes[sender_index(hop)]
  if last is some(known) and known.number > hop.origin.number { return }
  last = Outcome { number: hop.origin.number, is_accepted }
}

fn Journal.record_crossing(edit self, now: Duration, hop: Hop) {
  edit crossings = @crossings[sender_index(hop)]
  while @changes.get(crossings.size) is some(change) and change.at() <= hop.origin.at {
    crossings.push(now)
  }
}

// Whether either peer has begun to use that round's path.
fn Journal.is_in_use(self, round: Int) -> Bool {
  Role.all.any(role => @connected.has((role, round)))
}

// When both peers had begun to use that round's path.
pub fn Journal.connected_at(self, round: Int) -> Duration? {
  max(try @connected.get((:caller, round)), try @connected.get((:callee, round)))
}

// Whether either peer's last packet on the last round's path wasn't accepted. Both peers must have
// used that path. Each has then accepted the other's word that it chose it, so no packet from
// before that choice can be the last.
pub fn Journal.is_path_broken(self) -> Bool {
  @last_outcomes.any(last => last is some(outcome) and not outcome.is_accepted)
}

// When each peer had accepted data that the other sent at or after the change at this index.
pub fn Journal.crossed_at(self, index: Int) -> Duration? {
  max(try @crossings[0].get(index), try @crossings[1].get(index))
}
