{
  "routers": [{ "name": "home", "address": "100.64.0.2", "opening_lasts": "2s", "hairpin": true }],
  "neighbors": [{ "name": "sam", "address": "192.0.2.1:3478" }],
  "caller": { "name": "ann", "address": "192.168.1.10:5000", "behind": "home", "neighbors": ["sam"] },
  "callee": { "name": "bob", "address": "10.0.0.7:5000", "behind": "home", "neighbors": ["sam"] },
  "call": { "lasts": "30s", "data_every": "500ms", "silences": [{ "from": "10s", "until": "15s" }] },
  "timing": { "tries": 3, "keepalive": "100ms" },
  "network": { "loss_percent": 40, "seed": 299 }
}
