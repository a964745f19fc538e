// Works out which expired openings broke a path. One did if a packet of the path met it once a peer
// was using the path, and the path had worked through that opening.
import ./candidates { NodeId, Path }
import ./messages { Packet }
import ./network { ExpiredOpening, OpeningId }

// A packet of a path met this opening after it had expired.
pub data Lapse {
  opening: ExpiredOpening,
  reached: NodeId? = none,   // the first peer that the path has reached since
  healed: Duration? = none,  // when it had reached both
}

// What one path's packets have passed and met, in one round.
data History { worked_through: Set<OpeningId> = Set(), lapses: List<Lapse> = [] }

pub type Expiries {
  histories: Map<(Int, Path), History> = Map(),  // by round and path
  met: Set<ExpiredOpening> = Set(),  // Only the first packet to meet an opening makes a lapse.
}

pub fn Expiries.new() -> Expiries { Expiries {} }

// The lapses that broke the path, in order of expiry. That can't be judged when a lapse is found,
// since a packet that the opening carried may still be on its way.
pub fn Expiries.breaks(self, round: Int, path: Path) -> List<Lapse> {
  history = @histories.get((round, path)) else return []
  history.lapses
    .filter(lapse => history.worked_through.has(lapse.opening.id()))
    .sorted_by(lapse => lapse.opening.expiry.at)
}

fn Expiries.history(edit self, round: Int, path: Path) -> edit History {
  @histories.get_or_insert_by((round, path), () => History {})
}

// A peer or a relay has accepted the packet, which came to it through these openings.
pub fn Expiries.record_passage(edit self, packet: Packet, openings: [OpeningId]) {
  path = path_of(packet) else return
  @history(packet.round, path).worked_through.extend(openings)
}

// The packet has met an expired opening, and a peer is using its round's path.
pub fn Expiries.record_meeting(edit self, packet: Packet, opening: ExpiredOpening) {
  path = path_of(packet) else return
  if not @met.add(opening) { return }
  @history(packet.round, path).lapses.push(Lapse { opening })
}

// The packet's recipient has accepted it, which may show that its path has healed. Only a relay
// can, since a direct pair has the old port in it.
pub fn Expiries.record_delivery(edit self, now: Duration, packet: Packet) {
  relay = packet.relay else return
  edit history = @histories.get((packet.round, :relay(relay))) else return
  for at in reverse 0..history.lapses.size {
    edit lapse = history.lapses[at]
    if lapse.healed is not none { break }
    if lapse.reached is none { lapse.reached = packet.recipient }
    if lapse.reached != packet.recipient { lapse.healed = now }
  }
}

fn path_of(packet: Packet) -> Path? {
  match packet.body {
    :check(check) => check.path
    :answer(answer) => answer.path
    :application_data(used) => used
    :where_am_i | :you_are_at(_) | :offer(_) | :got_offer => none
  }
}
