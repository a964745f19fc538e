ann calls bob for 3s.

Round 1, from 0s
  ann offered [2001:db8::a]:5000 (local).
  bob offered [2001:db8::b]:5000 (local).
  1. Chosen: ann [2001:db8::a]:5000 (local) <-> bob [2001:db8::b]:5000 (local)
       ann had it checked both ways, and used it from 460ms.
       bob had it checked both ways, and used it from 410ms.

Path: ann [2001:db8::a]:5000 (local) <-> bob [2001:db8::b]:5000 (local)
Data from ann: 25 delivered, 0 lost, 5 held back for want of a path
Data from bob: 25 delivered, 0 lost, 5 held back for want of a path
