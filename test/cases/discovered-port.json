{
  "routers": [
    { "name": "ann-home", "address": "203.0.113.1", "opening_lasts": "30s", "mapping": "per_endpoint", "filtering": "known_endpoint" },
    { "name": "bob-home", "address": "198.51.100.1", "opening_lasts": "30s", "mapping": "shared", "filtering": "known_address" }
  ],
  "neighbors": [
    { "name": "n1", "address": "192.0.2.1:3478" },
    { "name": "n2", "address": "192.0.2.2:3478" },
    { "name": "n3", "address": "192.0.2.3:3478" }
  ],
  "caller": { "name": "ann", "address": "192.168.1.10:5000", "behind": "ann-home", "neighbors": ["n1", "n2", "n3"] },
  "callee": { "name": "bob", "address": "10.0.0.7:5000", "behind": "bob-home", "neighbors": ["n1", "n2", "n3"] },
  "call": { "lasts": "10s" }
}
