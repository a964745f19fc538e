// Runs a scenario's nodes on its network, in simulated time.
import addr { Endpoint }
import ./candidates { NodeId, Role }
import ./messages { Datagram, Ignored, Packet, Reaction }
import ./neighbor { Neighbor }
import ./network { Delivery, Drop, ExpiredOpening, Flight, Network, OpeningId }
import ./peer { Peer }
import ./scenario { Call, Change, Scenario, Silence }

// How a packet began. It's the same for both hops of a relayed one.
pub data Origin {
  peer: Role?,  // who sent it, or none for a neighbor's answer
  at: Duration,
  number: Int,  // higher for a packet that was sent later, even at the same moment
}

// A packet on its way from one node to the next. A relayed packet makes two hops.
pub data Hop {
  from: NodeId,
  datagram: Frozen<Datagram>,  // One copy serves all of its events.
  origin: Origin,
}

pub type Fate =
  | handled(by: NodeId, source: Endpoint, openings_passed: List<OpeningId>)
  | ignored(by: NodeId, Ignored)
  | dropped(Drop)

pub type Event =
  | sent(Hop)
  | ended(Hop, Fate)
  | found_expired(ExpiredOpening, by: Packet)
  | connected(Role, round: Int)  // That peer may now send data.
  | held_back(Role)              // Its application had data, and no path for it.
  | changed(Change)

// The hops that are on their way. Those that arrive together come out in the order that they went
// in, so each takes the next `turn`.
data Traffic { waiting: Heap<InFlight> = Heap(), next_turn: Int = 0 }
data InFlight { flight: Flight, hop: Hop, turn: Int }

fn arrives_first(a: InFlight, b: InFlight) -> Bool {
  (a.flight.arrives, a.turn) < (b.flight.arrives, b.turn)
}

fn Traffic.push(edit self, take flight: Flight, take hop: Hop) {
  @waiting.push(InFlight { flight, hop, turn: @next_turn }, (a, b) => arrives_first(a, b))
  @next_turn += 1
}

fn Traffic.next_arrival(self) -> Duration? { @waiting.peek()?.flight.arrives }

fn Traffic.pop(edit self) -> InFlight? { @waiting.pop((a, b) => arrives_first(a, b)) }

// What runs at a node of the network.
type Node = peer(Role) | neighbor(Neighbor)

data World {
  network: Network,
  nodes: List<Node>,        // by id
  peers: [Peer; 2],         // by role
  silences: List<Silence>,  // those that haven't ended, with the next to begin last
  changes: List<Change>,    // those that haven't happened, with the next one last
  now: Duration = 0s,
  next_data: Duration = 0s,
  was_silent: Bool = false,  // Whether a silence kept back the last data that was due.
  traffic: Traffic = Traffic {},
  packet_count: Int = 0,
  connected_rounds: [Int; 2] = [0, 0],
  events: List<Event> = [],
}

// Passes each event to `observe` with its time, and returns the peers as the call's end left them.
pub fn run<E>(scenario: Scenario, observe: fn(Duration, Event) fails E) -> [Peer; 2] {
  var world = World(scenario)
  while world.now < scenario.call.lasts {
    world.step(scenario.call)
    for event in world.events { observe(world.now, event) }
    world.events.clear()
    world.now = world.next_moment()
  }

  world.peers
}

fn World.new(scenario: Scenario) -> World {
  nodes = List.filled_by(scenario.layout.nodes.size, at => {
    id = NodeId(at)
    if scenario.role_of(id) is some(role) { Node.peer(role) } else { :neighbor(Neighbor(id)) }
  })

  World {
    network: Network(scenario.layout, scenario.link, scenario.seed),
    nodes,
    peers: [Peer(scenario.peers[0]), Peer(scenario.peers[1])],
    silences: scenario.call.silences.sorted_by(silence => -silence.from),
    changes: scenario.call.changes.sorted_by(change => change.at()).reversed(),
  }
}

fn World.role_at(self, node: NodeId) -> Role? {
  if @nodes[Int(node)] is :peer(role) { role } else { none }
}

fn World.next_moment(self) -> Duration {
  var next = @next_data
  if @traffic.next_arrival() is some(arrival) { next = min(next, arrival) }
  if @changes.last() is some(change) { next = min(next, change.at()) }
  for peer in @peers {
    if peer.next_deadline() is some(deadline) { next = min(next, deadline) }
  }

  max(next, @now)
}

// Changes come first. Packets are delivered before timers run, so an answer that comes on its
// deadline is in time.
fn World.step(edit self, call: Call) {
  while @changes.last() is some(change) and change.at() <= @now {
    @apply(@changes.pop() else panic("it was just there"), call)
  }

  while @traffic.next_arrival() is some(arrival) and arrival <= @now {
    @deliver(@traffic.pop() else panic("it was just there"))
  }

  is_data_due = @next_data <= @now
  has_data = is_data_due and not @is_silent()
  for role in Role.all {
    @wake(role)

    // Its timers run first, since they may put a path in use at this very moment.
    if has_data and @was_silent {
      @peers[Int(role)].resume(@now)
      @wake(role)
    }
  }

  if has_data { @send_data() }
  if is_data_due {
    @next_data = @now + call.data_every
    @was_silent = not has_data
  }
}

fn World.apply(edit self, change: Change, call: Call) {
  @events.push(:changed(change))
  match change {
    :outage(outage) => {
      @network.take_down(outage.device, outage.until else call.lasts)
      if outage.device is :node(id) { @nodes[Int(id)] = :neighbor(Neighbor(id)) }
    }
    :move(move) => {
      edit peer = @peers[Int(move.role)]
      @network.move(peer.setup.id, move.endpoint, move.behind)
      peer.move(@now, move.endpoint)
    }
  }
}

fn World.wake(edit self, role: Role) {
  for datagram in @peers[Int(role)].tick(@now) { @send(@peers[Int(role)].setup.id, datagram) }

  @note_connection(role)
}

// Begins a new packet's first hop.
fn World.send(edit self, from: NodeId, take datagram: Datagram) {
  origin = Origin { peer: @role_at(from), at: @now, number: @packet_count }
  @packet_count += 1
  @launch(Hop { from, datagram: Frozen.of(datagram), origin })
}

fn World.launch(edit self, take hop: Hop) {
  @events.push(:sent(hop))
  var expired = List<ExpiredOpening>()
  destination = hop.datagram.destination
  flight: Flight? = @network.depart(@now, hop.from, destination, edit expired) catch drop {
    @events.push(:ended(hop, :dropped(drop)))
    none
  }

  for opening in expired { @events.push(:found_expired(opening, hop.datagram.packet)) }
  if take flight is some(departed) { @traffic.push(departed, hop) }
}

fn World.deliver(edit self, take arrival: InFlight) {
  InFlight { flight, hop, .. } = take arrival
  Delivery { node, source, openings } = @network.arrive(flight) catch drop {
    if drop is :refused(router, :expired(expiry)) {
      @events.push(:found_expired(ExpiredOpening { router, expiry }, hop.datagram.packet))
    }

    @events.push(:ended(hop, :dropped(drop)))
    return
  }

  reaction: Reaction = match edit @nodes[Int(node)] {
    :peer(role) => @peers[Int(role)].receive(@now, source, hop.datagram.packet)
    :neighbor(neighbor) => neighbor.receive(source, hop.datagram.packet)
  }

  fate: Fate = if reaction is :ignored(why) {
    :ignored(node, why)
  } else {
    :handled(node, source, openings)
  }

  origin = hop.origin
  @events.push(:ended(hop, fate))
  if @role_at(node) is some(role) { @note_connection(role) }
  if reaction is :send(datagram) {
    if datagram.packet.sender == node {
      @send(node, datagram)
    } else {
      @launch(Hop { from: node, datagram: Frozen.of(datagram), origin })
    }
  }
}

fn World.note_connection(edit self, role: Role) {
  peer = @peers[Int(role)]
  if peer.path_in_use() is none or @connected_rounds[Int(role)] == peer.round.number { return }
  @connected_rounds[Int(role)] = peer.round.number
  @events.push(:connected(role, peer.round.number))
}

fn World.is_silent(edit self) -> Bool {
  while @silences.last() is some(silence) and silence.until <= @now { _ = @silences.pop() }
  @silences.last() is some(silence) and silence.from <= @now
}

fn World.send_data(edit self) {
  for role in Role.all {
    if @peers[Int(role)].send_data() is some(datagram) {
      @send(@peers[Int(role)].setup.id, datagram)
    } else {
      @events.push(:held_back(role))
    }
  }
}
