{
  "routers": [
    { "name": "carrier", "address": "203.0.113.1", "opening_lasts": "30s", "mapping": "per_endpoint" },
    { "name": "ann-home", "address": "100.64.0.1", "behind": "carrier", "opening_lasts": "30s" },
    { "name": "bob-home", "address": "100.64.0.2", "behind": "carrier", "opening_lasts": "30s" }
  ],
  "neighbors": [
    { "name": "sam", "address": "192.0.2.1:3478" },
    { "name": "tom", "address": "192.0.2.2:3478" },
    { "name": "uma", "address": "100.64.0.9:3478", "behind": "carrier" }
  ],
  "caller": { "name": "ann", "address": "192.168.1.10:5000", "behind": "ann-home", "neighbors": ["tom", "sam", "uma"] },
  "callee": { "name": "bob", "address": "10.0.0.7:5000", "behind": "bob-home", "neighbors": ["sam", "uma", "tom"] },
  "call": { "lasts": "10s" }
}
