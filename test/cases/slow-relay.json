{
  "routers": [
    { "name": "office", "address": "203.0.113.1", "opening_lasts": "30s", "mapping": "per_endpoint" },
    { "name": "bob-home", "address": "198.51.100.1", "opening_lasts": "30s" }
  ],
  "neighbors": [
    { "name": "tom", "address": "192.0.2.2:3478" },
    { "name": "sam", "address": "192.0.2.1:3478" }
  ],
  "caller": { "name": "ann", "address": "192.168.1.10:5000", "behind": "office", "neighbors": ["sam"] },
  "callee": { "name": "bob", "address": "10.0.0.7:5000", "behind": "bob-home", "neighbors": ["tom", "sam"] },
  "call": { "lasts": "25500ms" },
  "network": { "latency": "450ms" }
}
