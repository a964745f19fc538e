ann calls bob for 3s.

Round 1, from 0s
  ann offered 192.168.1.10:5000 (local), 203.0.113.1:40000 (observed).
  bob offered 100.64.0.7:5000 (local), 203.0.113.1:40001 (observed).
  1. Not used: ann 192.168.1.10:5000 (local) <-> bob 100.64.0.7:5000 (local)
       ann gave up at 560ms: its check arrived from 100.64.0.1:40000 instead.
       bob stopped checking it once a path was chosen.
  2. Not used: ann 192.168.1.10:5000 (local) <-> bob 203.0.113.1:40001 (observed)
       ann gave up at 570ms: its check arrived from 203.0.113.1:40000 instead.
       bob stopped checking it once a path was chosen.
  3. Not used: ann 203.0.113.1:40000 (observed) <-> bob 100.64.0.7:5000 (local)
       ann gave up at 580ms: its check arrived from 100.64.0.1:40000 instead.
       bob gave up at 580ms: its check arrived from 203.0.113.1:40001 instead.
  4. Chosen: ann 203.0.113.1:40000 (observed) <-> bob 203.0.113.1:40001 (observed)
       ann had it checked both ways, and used it from 910ms.
       bob had it checked both ways, and used it from 840ms.

Path: ann 203.0.113.1:40000 (observed) <-> bob 203.0.113.1:40001 (observed)
Data from ann: 20 delivered, 0 lost, 10 held back for want of a path
Data from bob: 21 delivered, 0 lost, 9 held back for want of a path
