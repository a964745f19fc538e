{
  "routers": [
    { "name": "ann-home", "address": "203.0.113.1", "opening_lasts": "30s" },
    { "name": "cafe", "address": "203.0.113.50", "opening_lasts": "30s" }
  ],
  "neighbors": [{ "name": "sam", "address": "192.0.2.1:3478" }],
  "caller": { "name": "ann", "address": "192.168.1.10:5000", "behind": "ann-home", "neighbors": ["sam"] },
  "callee": { "name": "bob", "address": "192.168.1.11:5000", "behind": "ann-home", "neighbors": ["sam"] },
  "call": {
    "lasts": "40s",
    "outages": [{ "name": "ann-home", "from": "10s" }],
    "moves": [{ "name": "ann", "at": "20s", "address": "192.168.1.10:5000", "behind": "cafe" }]
  }
}
