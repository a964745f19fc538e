{
  "routers": [
    { "name": "carrier", "address": "203.0.113.1", "opening_lasts": "30s", "hairpin": true },
    { "name": "ann-home", "address": "100.64.0.2", "behind": "carrier", "opening_lasts": "30s" },
    { "name": "bob-home", "address": "100.64.0.3", "behind": "carrier", "opening_lasts": "30s" }
  ],
  "neighbors": [
    { "name": "sam", "address": "192.0.2.1:3478" },
    { "name": "tom", "address": "100.64.0.9:3478", "behind": "carrier" }
  ],
  "caller": { "name": "ann", "address": "192.168.1.10:5000", "behind": "ann-home", "neighbors": ["sam", "tom"] },
  "callee": { "name": "bob", "address": "10.0.0.7:5000", "behind": "bob-home", "neighbors": ["sam", "tom"] },
  "call": { "lasts": "5s" },
  "timing": { "patience": "1500ms" }
}
