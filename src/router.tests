import ./samples { ann_local, at }

fn home(mapping: Mapping, filtering: Filtering, has_hairpin: Bool = false) -> Router {
  Router(at("203.0.113.1:1").address, Behavior {
    mapping,
    filtering,
    opening_lasts: 30s,
    has_hairpin,
  })
}

const strangers: List<Text> = ["192.0.2.1:1", "192.0.2.1:2", "192.0.2.2:1"]

fn ports_given(mapping: Mapping) -> List<Int> {
  var router = home(mapping, :anyone)
  strangers.map(to => Int(router.send_out(0s, at(ann_local), at(to)).source.port))
}

test ports_given {
  :shared       => [40000, 40000, 40000]
  :per_address  => [40000, 40000, 40001]
  :per_endpoint => [40000, 40001, 40002]
}

// Only the first stranger has been sent anything.
fn count_let_in(filtering: Filtering) -> Int {
  var router = home(:shared, filtering)
  _ = router.send_out(0s, at(ann_local), at(strangers[0]))
  strangers.count(from => (router.let_in(1s, at(from), 40000).inside == at(ann_local)) catch _ {
    false
  })
}

test count_let_in {
  :anyone         => 3
  :known_address  => 2
  :known_endpoint => 1
}

test "only outgoing packets keep an opening, and a new one has a new port" {
  var router = home(:shared, :known_endpoint)
  far = at(strangers[0])
  expect router.let_in(0s, far, 40000) fails :no_opening
  _ = router.send_out(0s, at(ann_local), far)
  expect router.send_out(10s, at(ann_local), far)
    == Translated { source: at("203.0.113.1:40000"), serial: Serial(0) }
  expect router.let_in(39.999s, far, 40000) == Admitted { inside: at(ann_local), serial: Serial(0) }

  expiry = Expiry { opening: at("203.0.113.1:40000"), serial: Serial(0), at: 40s }
  expect router.let_in(40s, far, 40000) fails :expired(_)
  expect router.send_out(40s, at(ann_local), far)
    == Translated { source: at("203.0.113.1:40001"), serial: Serial(1), replaced: expiry }
  expect router.let_in(41s, far, 40000) fails :expired(_)
}

test "a packet for the router's own address needs hairpinning" {
  var without = home(:shared, :anyone), looping = home(:shared, :anyone, has_hairpin: true)
  expect without.send_out(0s, at(ann_local), at("203.0.113.1:40007")) fails :no_hairpin
  expect looping.send_out(0s, at(ann_local), at("203.0.113.1:40007")).source.port == 40000
}

test "a port is reused only once its opening has expired" {
  var router = home(:per_endpoint, :anyone)
  address = at(strangers[0]).address
  for port in 0..port_count {
    _ = router.send_out(0s, at(ann_local), Endpoint { address, port: u16(port) })
  }

  expect router.send_out(1s, at(ann_local), at(strangers[2])) fails :no_free_port
  expect router.send_out(30s, at("192.168.1.11:1"), at(strangers[2])).source.port == 40000
  expect router.send_out(30s, at(ann_local), Endpoint { address, port: 0 }).source.port == 40001
  expect router.let_in(31s, at(strangers[2]), 40000)
    == Admitted { inside: at("192.168.1.11:1"), serial: Serial(port_count) }
}

test "a router that has forgotten its openings names no expiry, and goes on from the same port" {
  var router = home(:shared, :anyone)
  far = at(strangers[0])
  _ = router.send_out(0s, at(ann_local), far)
  router.forget()
  now = each(1s, 1m)
  expect router.let_in(now, far, 40000) fails :no_opening
  expect router.send_out(now, at(ann_local), far)
    == Translated { source: at("203.0.113.1:40001"), serial: Serial(1) }
}
