// Reads and checks a scenario file, which README.md describes.
import addr { Addr, Endpoint }
import json { Json }
import time
import ./candidates { NodeId, Role }
import ./network { Device, Layout, Link, NodeSite, Percent, RouterId, RouterSite }
import ./peer { Setup }
import ./router { Behavior, Filtering, Mapping }
import ./schedule { Timing, Tries }

// Neither application sends data from `from` until just before `until`.
pub data Silence { from: Duration, until: Duration }

// A router or a neighbor is down from `from` until just before `until`, or else for good.
pub data Outage { device: Device, from: Duration, until: Duration? }

// A peer takes another local address. `behind` is none if that's on the internet.
pub data Move { role: Role, at: Duration, endpoint: Endpoint, behind: RouterId? }

pub type Change = outage(Outage) | move(Move)

pub fn Change.at(self) -> Duration {
  match self {
    :outage(outage) => outage.from
    :move(move) => move.at
  }
}

pub data Call {
  lasts: Duration,
  data_every: Duration,
  silences: List<Silence>,
  changes: List<Change> = [],  // the outages and then the moves, each in the file's order
}

// `peers` is indexed by role. The layout's other nodes are the neighbors, in the file's order.
pub data Scenario { layout: Layout, link: Link, seed: Int, peers: [Setup; 2], call: Call }

pub fn Scenario.name(self, role: Role) -> Str { @layout.node(@peers[Int(role)].id).name }

// It's none for a neighbor.
pub fn Scenario.role_of(self, node: NodeId) -> Role? {
  @peers.first_where(setup => setup.id == node)?.role
}

pub data Invalid { message: Text }

data Span { value: Duration }

Span is Shown {
  fn text(self) -> Text { time.format_duration(@value) }
}

Span is FromText {
  misfit = "must be a length of time, such as 250ms, 30s or 2m"

  fn read(text: Str) -> Span? {
    value = try time.parse_duration(text)
    if value < 0s { none } else { Span { value } }
  }
}

type Period = Span where it.value > 0s, "must be longer than 0s"
type Name = Text where is_name(it), "must be printable, and not blank"

fn is_name(text: Str) -> Bool {
  not text.is_blank() and text.char_list().all(c => c >= ' ' and not c.is_unsafe_to_print())
}

data RouterEntry {
  name: Name,
  address: Addr,
  behind: Name?,
  opening_lasts: Period,
  mapping: Mapping = :shared,
  filtering: Filtering = :known_endpoint,
  hairpin: Bool = false,
}

data NeighborEntry { name: Name, address: Endpoint, behind: Name? }
data PeerEntry { name: Name, address: Endpoint, behind: Name?, neighbors: List<Name> }

data SilenceEntry { from: Span, until: Span }
  where from.value < until.value, "must end after it begins"

data OutageEntry { name: Name, from: Span, until: Span? }
data MoveEntry { name: Name, at: Span, address: Endpoint, behind: Name? }

data CallEntry {
  lasts: Period,
  data_every: Period = Span { value: 100ms },
  silences: List<SilenceEntry> = [],
  outages: List<OutageEntry> = [],
  moves: List<MoveEntry> = [],
}

data TimingEntry {
  pace: Period = Span { value: 50ms },
  retry: Period = Span { value: 250ms },
  tries: Tries = 7,
  keepalive: Period = Span { value: 15s },
  patience: Span? = none,
}

TimingEntry is Json { null_is_none = false }

data NetworkEntry {
  latency: Span = Span { value: 20ms },
  jitter: Span = Span { value: 0s },
  loss_percent: Percent = 0,
  seed: Int = 1,
}

data File {
  routers: List<RouterEntry> = [],
  neighbors: List<NeighborEntry>,
  caller: PeerEntry,
  callee: PeerEntry,
  call: CallEntry,
  timing: TimingEntry = TimingEntry {},
  network: NetworkEntry = NetworkEntry {},
}

File is Json

pub fn parse(text: [u8]) -> Scenario {
  file = json.decode_strict<File>(text) catch e { fail Invalid { message: "{e}" } }
  var builder = Builder {}
  for entry in file.routers { builder.add_router(entry) }
  caller = builder.add_peer(:caller, file.caller)
  callee = builder.add_peer(:callee, file.callee)
  for entry in file.neighbors {
    id = builder.add_node(entry.name, entry.address, entry.behind)
    builder.neighbors[entry.name] = id
  }

  timing = Timing {
    pace: file.timing.pace.value,
    retry: file.timing.retry.value,
    tries: file.timing.tries,
    keepalive: file.timing.keepalive.value,
    patience: file.timing.patience?.value,
  }

  peers = [
    Setup {
      id: caller,
      role: :caller,
      local: file.caller.address,
      partner: callee,
      neighbors: builder.neighbors_of(file.caller),
      timing,
    },
    Setup {
      id: callee,
      role: :callee,
      local: file.callee.address,
      partner: caller,
      neighbors: builder.neighbors_of(file.callee),
      timing,
    },
  ]
  link = Link {
    latency: file.network.latency.value,
    jitter: file.network.jitter.value,
    loss_percent: file.network.loss_percent,
  }

  silences =
    file.call.silences.map(entry => Silence { from: entry.from.value, until: entry.until.value })
  for entry in file.call.outages { builder.add_outage(entry) }
  for entry in file.call.moves { builder.add_move(entry) }
  call = Call {
    lasts: file.call.lasts.value,
    data_every: file.call.data_every.value,
    silences,
    changes: builder.changes,
  }

  Scenario { layout: builder.layout, link, seed: file.network.seed, peers, call }
}

// Turns names into ids.
data Builder {
  layout: Layout = Layout { routers: [], nodes: [] },
  names: Set<Text> = Set(),
  routers: Map<Text, RouterId> = Map(),
  peers: Map<Text, Role> = Map(),
  neighbors: Map<Text, NodeId> = Map(),
  owners: Map<(RouterId?, Addr), Text> = Map(),
  changes: List<Change> = [],
  move_times: Set<(Role, Duration)> = Set(),
}

fn Builder.add_router(edit self, entry: RouterEntry) {
  behind = @reserve(entry.name, entry.address, entry.behind)
  behavior = Behavior {
    mapping: entry.mapping,
    filtering: entry.filtering,
    opening_lasts: entry.opening_lasts.value,
    has_hairpin: entry.hairpin,
  }

  @routers[entry.name] = RouterId(@layout.routers.size)
  @layout.routers.push(RouterSite { name: entry.name, address: entry.address, behind, behavior })
}

fn Builder.add_peer(edit self, role: Role, entry: PeerEntry) -> NodeId {
  @peers[entry.name] = role
  @add_node(entry.name, entry.address, entry.behind)
}

fn Builder.add_node(edit self, name: Str, endpoint: Endpoint, router_name: Str?) -> NodeId {
  behind = @reserve(name, endpoint.address, router_name)
  @layout.nodes.push(NodeSite { name, endpoint, behind })
  NodeId(@layout.nodes.size - 1)
}

// Takes a name, and an address on the network behind `router_name`. Returns that router.
fn Builder.reserve(edit self, name: Str, address: Addr, router_name: Str?) -> RouterId? {
  if @names.has(name) { fail Invalid { message: "the name {name} is used twice" } }
  @names.add(name)

  // Only earlier routers are known here, which rules out a loop.
  var behind: RouterId? = none
  if router_name is some(outer) {
    behind = @routers.get(outer) else fail Invalid {
      message: "{name} is behind {outer}, but no such router is listed before it",
    }
  }

  @assign(name, address, behind)
  behind
}

// An address on a network has one owner for the whole call, even if that's only there for a while.
fn Builder.assign(edit self, name: Str, address: Addr, behind: RouterId?) {
  if @owners.get((behind, address)) is some(owner) and owner != name {
    fail Invalid { message: "{owner} and {name} both have {address}, on the same network" }
  }

  @owners[(behind, address)] = name
}

fn Builder.neighbors_of(self, entry: PeerEntry) -> Map<NodeId, Endpoint> {
  var known = Map<NodeId, Endpoint>()
  for name in entry.neighbors {
    id = @neighbors.get(name)
      else fail Invalid { message: "{entry.name} knows {name}, who isn't listed under neighbors" }
    known[id] = @layout.node(id).endpoint
  }

  known
}

fn Builder.add_outage(edit self, entry: OutageEntry) {
  device: Device = if @routers.get(entry.name) is some(id) {
    :router(id)
  } else if @neighbors.get(entry.name) is some(id) {
    :node(id)
  } else {
    fail Invalid { message: "{entry.name} has an outage, but isn't a router or a neighbor" }
  }

  outage = Outage { device, from: entry.from.value, until: entry.until?.value }
  if outage.until is some(until) and until <= outage.from {
    fail Invalid { message: "{entry.name}'s outage from {outage.from} must end after it begins" }
  }

  @changes.push(:outage(outage))
}

fn Builder.add_move(edit self, entry: MoveEntry) {
  name = entry.name
  role = @peers.get(name)
    else fail Invalid { message: "{name} moves, but isn't the caller or the callee" }
  at = entry.at.value
  if at == 0s {
    fail Invalid { message: "{name} moves at 0s, but a move must come later" }
  }

  if not @move_times.add((role, at)) { fail Invalid { message: "{name} moves twice at {at}" } }

  var behind: RouterId? = none
  if entry.behind is some(outer) {
    behind = @routers.get(outer)
      else fail Invalid { message: "{name} moves behind {outer}, but no such router is listed" }
  }

  @assign(name, entry.address.address, behind)
  @changes.push(:move(Move { role, at, endpoint: entry.address, behind }))
}
