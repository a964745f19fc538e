// A round's first stage, in which the peer asks its neighbors what address it appears to have.
part of peer

pub data Asking {
  seen_by: Map<NodeId, Endpoint> = Map(),
  tries: Int = 0,
  due: Duration = 0s,
  has_timed_out: Bool = false,
}

fn Asking.ask(edit self, now: Duration, setup: Setup, round: Int) -> List<Datagram> {
  claim every sent in result {
    sent.packet.body is :where_am_i and sent.packet.round == round
  }

  if now < @due { return [] }
  @tries += 1
  @due = now + setup.timing.retry
  var questions = List<Datagram>()
  for neighbor, _ in setup.neighbors {
    if not @seen_by.has(neighbor) { questions.push(setup.question(neighbor, round)) }
  }

  questions
}

fn Asking.receive(edit self, packet: Packet) -> Reaction {
  :you_are_at(endpoint) = packet.body else return :ignored(:too_early)
  @seen_by[packet.sender] = endpoint
  :accepted
}

fn Asking.time_out(edit self, now: Duration, timing: Timing) {
  if @tries >= timing.tries and @due <= now { @has_timed_out = true }
}

fn Asking.is_finished(self, setup: Setup) -> Bool {
  @seen_by.size == setup.neighbors.size or @has_timed_out
}

fn Asking.make_offer(self, setup: Setup) -> Offer {
  // No reported IP address is missing, none is there twice, and no address is made up.
  claim every neighbor: NodeId {
    if setup.neighbors.has(neighbor) and @seen_by.get(neighbor) is some(seen) {
      result.observed.any(offered => offered.address == seen.address)
    }
  }

  claim has_distinct_addresses(result.observed) and result.local == setup.local
  claim every offered in result.observed {
    result.neighbors.any(neighbor => @seen_by.get(neighbor) == offered)
  }

  neighbors = setup.neighbors.keys().filter(neighbor => @seen_by.has(neighbor))
  observed = first_at_each_address(neighbors.filter_map(neighbor => @seen_by.get(neighbor)))
  Offer { local: setup.local, observed, neighbors }
}

spec fn has_distinct_addresses(endpoints: [Endpoint]) -> Bool {
  every i in 0..endpoints.size {
    every j in 0..i { endpoints[i].address != endpoints[j].address }
  }
}

// A router may show each neighbor another port, and each that's offered makes more pairs to fail.
fn first_at_each_address(endpoints: [Endpoint]) -> List<Endpoint> {
  claim every endpoint in endpoints { result.any(first => first.address == endpoint.address) }
  claim every first in result { endpoints.has(first) }
  claim has_distinct_addresses(result)

  var firsts = List<Endpoint>(), addresses = Set<Addr>()
  for endpoint in endpoints {
    if addresses.add(endpoint.address) { firsts.push(endpoint) }
  }

  firsts
}
