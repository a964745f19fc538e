// Values and helpers that several modules' tests share.
import addr { Endpoint }
import json
import ./candidates { NodeId, Offer, Offers, Pair, Path }
import ./schedule { Timing }

pub fn at(text: Str) -> Endpoint { addr.parse_endpoint(text) else panic("not an endpoint") }

pub const ann = NodeId(0)
pub const bob = NodeId(1)
pub const sam = NodeId(2)
pub const tom = NodeId(3)

pub const ann_local = "192.168.1.10:5000"
pub const ann_public = "203.0.113.1:40000"
pub const bob_local = "10.0.0.7:5000"
pub const bob_public = "198.51.100.1:40000"
pub const sam_public = "192.0.2.1:3478"
pub const tom_public = "192.0.2.2:3478"

// The default timing, with fewer tries.
pub const timing = Timing { pace: 50ms, retry: 250ms, tries: 2, keepalive: 15s }

pub const two_homes_file: Str = embed "../examples/two-homes.json"

// Ann calls Bob. Each is behind a router, and both know Sam and Tom.
pub fn home_offers() -> Offers {
  Offers {
    caller: Offer { local: at(ann_local), observed: [at(ann_public)], neighbors: [sam, tom] },
    callee: Offer { local: at(bob_local), observed: [at(bob_public)], neighbors: [tom, sam] },
  }
}

pub fn between(anns: Str, bobs: Str) -> Path {
  offers = home_offers()
  caller = offers.caller.classify(at(anns))
  :direct(Pair { caller, callee: offers.callee.classify(at(bobs)) })
}

// The pair that ranks highest, and the one that gets through both routers.
pub fn best() -> Path { between(ann_local, bob_local) }
pub fn punched() -> Path { between(ann_public, bob_public) }

// Puts values into a scenario file, each at its path, as in
// `"call/lasts": "3s", "timing/tries": 1`. A number in a path is a place in a list, and `-` adds to
// the list. It fails if there's no such place.
pub fn changed(file: Str, changes: Str) -> Text {
  var tree = json.parse(file).tree()
  for member in json.parse("\{{changes}}").root().entries() {
    path = member.name.split('/').list()
    if path.last() == "-" {
      expect tree.push_at(path[..path.size - 1], member.value.tree())
    } else {
      expect tree.put_at(path, member.value.tree())
    }
  }

  tree.json()
}
