{
  "routers": [
    { "name": "carrier", "address": "203.0.113.1", "opening_lasts": "10s", "mapping": "per_endpoint" },
    { "name": "ann-home", "address": "100.64.0.9", "behind": "carrier", "opening_lasts": "2m" },
    { "name": "bob-home", "address": "198.51.100.1", "opening_lasts": "2m" }
  ],
  "neighbors": [{ "name": "sam", "address": "192.0.2.1:3478" }],
  "caller": { "name": "ann", "address": "192.168.1.10:5000", "behind": "ann-home", "neighbors": ["sam"] },
  "callee": { "name": "bob", "address": "192.168.1.10:5000", "behind": "bob-home", "neighbors": ["sam"] },
  "call": { "lasts": "1m", "data_every": "100ms", "silences": [{ "from": "18s", "until": "40s" }] },
  "timing": { "pace": "50ms", "retry": "250ms", "tries": 7, "keepalive": "15s" },
  "network": { "latency": "30ms", "jitter": "0s", "loss_percent": 0, "seed": 1 }
}
