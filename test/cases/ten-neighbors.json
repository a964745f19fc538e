{
  "routers": [
    { "name": "ann-home", "address": "203.0.113.1", "opening_lasts": "30s", "mapping": "per_endpoint", "filtering": "known_endpoint" },
    { "name": "bob-home", "address": "198.51.100.1", "opening_lasts": "30s", "mapping": "per_endpoint", "filtering": "known_endpoint" }
  ],
  "neighbors": [
    { "name": "n1", "address": "192.0.2.1:3478" },
    { "name": "n2", "address": "192.0.2.2:3478" },
    { "name": "n3", "address": "192.0.2.3:3478" },
    { "name": "n4", "address": "192.0.2.4:3478" },
    { "name": "n5", "address": "192.0.2.5:3478" },
    { "name": "n6", "address": "192.0.2.6:3478" },
    { "name": "n7", "address": "192.0.2.7:3478" },
    { "name": "n8", "address": "192.0.2.8:3478" },
    { "name": "n9", "address": "192.0.2.9:3478" },
    { "name": "n10", "address": "192.0.2.10:3478" }
  ],
  "caller": { "name": "ann", "address": "192.168.1.10:5000", "behind": "ann-home", "neighbors": ["n1", "n2", "n3", "n4", "n5", "n6", "n7", "n8", "n9", "n10"] },
  "callee": { "name": "bob", "address": "10.0.0.7:5000", "behind": "bob-home", "neighbors": ["n1", "n2", "n3", "n4", "n5", "n6", "n7", "n8", "n9", "n10"] },
  "call": { "lasts": "10s" }
}
