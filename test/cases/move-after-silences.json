{
  "routers": [
    { "name": "ann-home", "address": "203.0.113.1", "opening_lasts": "30s", "mapping": "per_endpoint" },
    { "name": "bob-home", "address": "198.51.100.1", "opening_lasts": "30s" }
  ],
  "neighbors": [
    { "name": "sam", "address": "192.0.2.1:3478" },
    { "name": "tom", "address": "192.0.2.2:3478" }
  ],
  "caller": { "name": "ann", "address": "192.168.1.10:5000", "behind": "ann-home", "neighbors": ["tom", "sam"] },
  "callee": { "name": "bob", "address": "198.51.100.7:5000", "neighbors": ["sam", "tom"] },
  "call": {
    "lasts": "70s",
    "silences": [
      { "from": "9s", "until": "10s" },
      { "from": "19s", "until": "20s" },
      { "from": "29s", "until": "30s" },
      { "from": "39s", "until": "40s" }
    ],
    "moves": [{ "name": "bob", "at": "45s", "address": "198.51.100.8:5000" }]
  }
}
