{
  "routers": [
    { "name": "ann-home", "address": "203.0.113.1", "opening_lasts": "10s" },
    { "name": "bob-home", "address": "198.51.100.1", "opening_lasts": "30s" }
  ],
  "neighbors": [{ "name": "sam", "address": "192.0.2.1:3478" }],
  "caller": { "name": "ann", "address": "192.168.1.10:5000", "behind": "ann-home", "neighbors": ["sam"] },
  "callee": { "name": "bob", "address": "192.168.1.11:5000", "behind": "ann-home", "neighbors": ["sam"] },
  "call": {
    "lasts": "2m",
    "moves": [{ "name": "bob", "at": "72s", "address": "10.0.0.7:5000", "behind": "bob-home" }]
  }
}
