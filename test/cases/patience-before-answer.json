{
  "routers": [
    { "name": "carrier", "address": "203.0.113.1", "opening_lasts": "30s", "filtering": "anyone", "hairpin": true },
    { "name": "ann-home", "address": "100.64.0.1", "behind": "carrier", "opening_lasts": "30s", "filtering": "anyone" }
  ],
  "neighbors": [{ "name": "sam", "address": "192.0.2.1:3478" }],
  "caller": { "name": "ann", "address": "192.168.1.10:5000", "behind": "ann-home", "neighbors": ["sam"] },
  "callee": { "name": "bob", "address": "100.64.0.7:5000", "behind": "carrier", "neighbors": ["sam"] },
  "call": { "lasts": "3s" },
  "timing": { "pace": "10ms", "patience": "349ms" },
  "network": { "latency": "70ms" }
}
