{
  "routers": [],
  "neighbors": [{ "name": "sam", "address": "[2001:db8::1]:3478" }],
  "caller": { "name": "ann", "address": "[2001:db8::a]:5000", "neighbors": ["sam"] },
  "callee": { "name": "bob", "address": "[2001:db8::b]:5000", "neighbors": ["sam"] },
  "call": { "lasts": "3s" }
}
