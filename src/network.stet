// The simulated network: nodes and routers, each on the internet or behind a router. It moves
// packets by their addresses, and never looks inside them.
import addr { Addr, Endpoint }
import random
import ./candidates { NodeId }
import ./router { Behavior, Expiry, Router, Serial }

pub type RouterId = distinct Int

// `behind` is none for something that's on the internet.
pub data NodeSite { name: Text, endpoint: Endpoint, behind: RouterId? }
pub data RouterSite { name: Text, address: Addr, behind: RouterId?, behavior: Behavior }

// An id is a position in one of these lists. A router is only ever behind an earlier one.
pub data Layout { routers: List<RouterSite>, nodes: List<NodeSite> }

pub fn Layout.node(self, id: NodeId) -> read NodeSite { @nodes[Int(id)] }
pub fn Layout.router(self, id: RouterId) -> read RouterSite { @routers[Int(id)] }

pub type Device = node(NodeId) | router(RouterId)

pub fn Layout.name(self, device: Device) -> Str {
  match device {
    :node(id) => @node(id).name
    :router(id) => @router(id).name
  }
}

pub type Percent = Int where 0 <= it <= 100

// Every packet takes `latency` and up to `jitter` more, however far it goes.
pub data Link { latency: Duration, jitter: Duration, loss_percent: Percent }

pub type Drop = nobody_at(Endpoint) | refused(RouterId, router.Refusal) | down(Device) | lost

pub data OpeningId { router: RouterId, serial: Serial }
pub data ExpiredOpening { router: RouterId, expiry: Expiry }

pub fn ExpiredOpening.id(self) -> OpeningId {
  OpeningId { router: @router, serial: @expiry.serial }
}

// A packet that has passed the routers on its way out, and is heading for `target`. That was
// on the network `behind`, but may have moved by the time that the packet arrives.
pub type Flight {
  pub readonly arrives: Duration,
  source: Endpoint,
  openings: List<OpeningId>,  // those that it has passed
  destination: Endpoint,
  target: Device,
  behind: RouterId?,
}

pub type Network {
  layout: Layout,
  link: Link,
  rng: random.Rng,
  routers: List<Router>,
  down_until: Map<Device, Duration> = Map(),

  // Different homes may use the same private address.
  devices: Map<(RouterId?, Addr), Device>,
}

pub fn Network.new(take layout: Layout, link: Link, seed: Int) -> Network {
  var devices = Map<(RouterId?, Addr), Device>()
  for at, site in layout.routers { devices[(site.behind, site.address)] = :router(RouterId(at)) }
  for at, site in layout.nodes {
    devices[(site.behind, site.endpoint.address)] = :node(NodeId(at))
  }

  routers = layout.routers.map(site => Router(site.address, site.behavior))
  Network { layout, link, rng: random.new(seed), routers, devices }
}

// Begins an outage, which may overlap one that's under way.
pub fn Network.take_down(edit self, device: Device, until: Duration) {
  claim if device is :router(id) { @routers[Int(id)].is_blank() }
  claim every other: Device {
    every now: Duration {
      @is_down(now, other) == ((old self).is_down(now, other) or (other == device and now < until))
    }
  }

  edit latest = @down_until.get_or_insert(device, until)
  latest = max(latest, until)
  if device is :router(id) { @routers[Int(id)].forget() }
}

// Gives a node another address, which nobody else has. The old one is then nobody's.
pub fn Network.move(edit self, id: NodeId, endpoint: Endpoint, behind: RouterId?) {
  edit site = @layout.nodes[Int(id)]
  _ = @devices.swap_remove((site.behind, site.endpoint.address))
  site.endpoint = endpoint
  site.behind = behind
  @devices[(behind, endpoint.address)] = :node(id)
}

fn Network.is_down(self, now: Duration, device: Device) -> Bool {
  // Most calls have no outage, and needn't hash a device for each packet.
  not @down_until.is_empty() and @down_until.get(device) is some(until) and now < until
}

// Takes a packet out through routers until it's on a network that has its destination. Any expired
// openings that it would have used are added to `expired`, even if it's then dropped.
pub fn Network.depart(
  edit self,
  now: Duration,
  sender: NodeId,
  destination: Endpoint,
  edit expired: List<ExpiredOpening>,
) -> Flight {
  // A router that's down makes no opening, so it's still blank when it comes back.
  claim every at, was in old @routers {
    if (old self).is_down(now, :router(RouterId(at))) { identical(@routers[at], was) }
  }

  var source = @layout.node(sender).endpoint, behind = @layout.node(sender).behind
  var openings = List<OpeningId>()
  loop {
    if @devices.get((behind, destination.address)) is some(target) {
      if @rng.below(100) < @link.loss_percent { fail Drop.lost }
      delay = @link.latency + @rng.between(0, @link.jitter.micros()) * 1us
      return Flight { source, arrives: now + delay, openings, destination, target, behind }
    }

    id = behind else fail Drop.nobody_at(destination)
    if @is_down(now, :router(id)) { fail Drop.down(:router(id)) }
    translated = @routers[Int(id)].send_out(now, source, destination) catch refusal {
      fail Drop.refused(id, refusal)
    }

    if translated.replaced is some(expiry) { expired.push(ExpiredOpening { router: id, expiry }) }
    openings.push(OpeningId { router: id, serial: translated.serial })
    source = translated.source
    behind = @layout.router(id).behind
  }
}

// `openings` are all that the packet passed, on its way out and on its way in.
pub data Delivery { node: NodeId, source: Endpoint, openings: List<OpeningId> }

// Takes a packet in through routers, as they are when it arrives.
pub fn Network.arrive(self, take flight: Flight) -> Delivery {
  claim if succeeds { not @is_down((old flight).arrives, :node(result.node)) }

  var destination = flight.destination, target = flight.target, behind = flight.behind
  var openings = take flight.openings
  loop {
    if @is_down(flight.arrives, target) { fail Drop.down(target) }
    match target {
      :node(id) => {
        site = @layout.node(id)
        if site.endpoint != destination or site.behind != behind {
          fail Drop.nobody_at(destination)
        }

        return Delivery { node: id, source: flight.source, openings }
      }
      :router(id) => {
        admitted = @routers[Int(id)].let_in(
          flight.arrives, flight.source, destination.port,
        ) catch refusal {
          fail Drop.refused(id, refusal)
        }

        openings.push(OpeningId { router: id, serial: admitted.serial })
        destination = admitted.inside
        behind = id
        target = @devices.get((behind, destination.address)) else fail Drop.nobody_at(destination)
      }
    }
  }
}
