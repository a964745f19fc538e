{
  "routers": [{ "name": "ann-home", "address": "203.0.113.1", "opening_lasts": "10s", "hairpin": true }],
  "neighbors": [{ "name": "sam", "address": "192.0.2.1:3478" }],
  "caller": { "name": "ann", "address": "192.168.1.10:5000", "behind": "ann-home", "neighbors": ["sam"] },
  "callee": { "name": "bob", "address": "10.0.0.7:5000", "behind": "ann-home", "neighbors": ["sam"] },
  "call": { "lasts": "30s", "silences": [{ "from": "2s", "until": "14s" }] },
  "timing": { "patience": "0s" },
  "network": { "loss_percent": 10, "seed": 3 }
}
