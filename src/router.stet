// A simulated router that translates addresses, in the terms of RFC 4787.
import addr { Addr, Endpoint }

const first_port = 40000
const lowest_port = 1024
const port_count = 65536 - lowest_port

// Which destinations share an opening, and so see the same outside port.
pub type Mapping = shared | per_address | per_endpoint

// Who may send in through an opening.
pub type Filtering = anyone | known_address | known_endpoint

pub data Behavior {
  mapping: Mapping,
  filtering: Filtering,
  opening_lasts: Duration,  // from the last packet that went out through it
  has_hairpin: Bool,        // Whether a packet from inside can reach the router's outside address.
}

// Tells apart all the openings that one router ever makes, which their ports don't.
pub type Serial = distinct Int

pub data Expiry { opening: Endpoint, serial: Serial, at: Duration }

pub type Refusal =
  | no_opening
  | expired(Expiry)
  | unexpected(source: Endpoint)
  | no_hairpin
  | no_free_port

// `replaced` is the opening that the packet would have used, had it not expired.
pub data Translated { source: Endpoint, serial: Serial, replaced: Expiry? = none }

// `inside` is the endpoint that the packet goes on to.
pub data Admitted { inside: Endpoint, serial: Serial }

// An inside endpoint, with as much of a destination as the mapping tells apart.
data Flow { inside: Endpoint, address: Addr? = none, port: u16? = none }

data Opening { flow: Flow, serial: Serial, expires: Duration, contacted: Set<Endpoint> }

pub type Router {
  pub readonly address: Addr,
  pub readonly behavior: Behavior,

  // An expired opening stays until its port is needed again, to explain the packets that miss it.
  openings: Map<u16, Opening> = Map(),
  ports: Map<Flow, u16> = Map(),
  next_port: Int = first_port,
  opened_count: Int = 0,
}

pub fn Router.new(address: Addr, behavior: Behavior) -> Router { Router { address, behavior } }

// It knows no more than a new router does, apart from the port and serial that come next.
pub spec fn Router.is_blank(self) -> Bool { @openings.is_empty() and @ports.is_empty() }

// Translates a packet on its way out, and makes or renews its opening.
pub fn Router.send_out(
  edit self,
  now: Duration,
  inside: Endpoint,
  destination: Endpoint,
) -> Translated {
  if destination.address == @address and not @behavior.has_hairpin { fail Refusal.no_hairpin }
  flow = match @behavior.mapping {
    :shared => Flow { inside }
    :per_address => Flow { inside, address: destination.address }
    :per_endpoint => Flow { inside, address: destination.address, port: destination.port }
  }

  var replaced: Expiry? = none
  if @ports.get(flow) is some(port) {
    replaced = @expiry(now, port)
    if replaced is none { return @renew(now, port, destination) }
  }

  port = @free_port(now)
  if @openings.get(port) is some(stale) and @ports.get(stale.flow) == port {
    _ = @ports.swap_remove(stale.flow)
  }

  @ports[flow] = port
  @openings[port] = Opening { flow, serial: Serial(@opened_count), expires: now, contacted: Set() }
  @opened_count += 1
  Translated { ..@renew(now, port, destination), replaced }
}

// Translates a packet for this outside port on its way in.
pub fn Router.let_in(self, now: Duration, source: Endpoint, port: u16) -> Admitted {
  claim if @is_blank() { fails }

  opening = @openings.get(port) else fail Refusal.no_opening
  if @expiry(now, port) is some(expiry) { fail Refusal.expired(expiry) }
  is_expected = match @behavior.filtering {
    :anyone => true
    :known_address => opening.contacted.any(known => known.address == source.address)
    :known_endpoint => opening.contacted.has(source)
  }

  if not is_expected { fail Refusal.unexpected(source) }
  Admitted { inside: opening.flow.inside, serial: opening.serial }
}

// Drops every opening, even those that have expired, but goes on from the same port.
pub fn Router.forget(edit self) {
  claim @is_blank() and @next_port == old @next_port

  @openings = Map()
  @ports = Map()
}

fn Router.expiry(self, now: Duration, port: u16) -> Expiry? {
  opening = try @openings.get(port)
  if now < opening.expires { return none }
  Expiry {
    opening: Endpoint { address: @address, port },
    serial: opening.serial,
    at: opening.expires,
  }
}

fn Router.renew(edit self, now: Duration, port: u16, destination: Endpoint) -> Translated {
  edit opening = @openings.get(port) else panic("every mapped port has an opening")
  opening.expires = now + @behavior.opening_lasts
  opening.contacted.add(destination)
  Translated { source: Endpoint { address: @address, port }, serial: opening.serial }
}

// Ports are handed out in turn, so an opening that's made again gets a different one.
fn Router.free_port(edit self, now: Duration) -> u16 {
  for _ in 0..port_count {
    port = u16(@next_port)
    @next_port = if port == 65535 { lowest_port } else { @next_port + 1 }
    if not @openings.has(port) or @expiry(now, port) is not none { return port }
  }

  fail Refusal.no_free_port
}
