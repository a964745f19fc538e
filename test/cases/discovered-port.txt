ann calls bob for 10s.

Round 1, from 0s
  ann offered 192.168.1.10:5000 (local), 203.0.113.1:40000 (observed).
  bob offered 10.0.0.7:5000 (local), 198.51.100.1:40000 (observed).
  1. Not used: ann 192.168.1.10:5000 (local) <-> bob 10.0.0.7:5000 (local)
       ann timed out at 1.92s: 7 checks found nobody at 10.0.0.7:5000.
       bob stopped checking it once a path was chosen.
  2. Not used: ann 192.168.1.10:5000 (local) <-> bob 198.51.100.1:40000 (observed)
       ann gave up at 510ms: its check arrived from 203.0.113.1:40004 instead.
       bob stopped checking it once a path was chosen.
  3. Not used: ann 203.0.113.1:40000 (observed) <-> bob 10.0.0.7:5000 (local)
       ann timed out at 2.02s: 7 checks found nobody at 10.0.0.7:5000.
       bob stopped checking it once a path was chosen.
  4. Not used: ann 203.0.113.1:40000 (observed) <-> bob 198.51.100.1:40000 (observed)
       ann gave up at 310ms: its check arrived from 203.0.113.1:40004 instead.
       bob stopped checking it once a path was chosen.
  5. Chosen: ann 203.0.113.1:40004 (discovered) <-> bob 198.51.100.1:40000 (observed)
       ann had it checked both ways, and used it from 2.06s.
       bob had it checked both ways, and used it from 2.04s.

Path: ann 203.0.113.1:40004 (discovered) <-> bob 198.51.100.1:40000 (observed)
Data from ann: 79 delivered, 0 lost, 21 held back for want of a path
Data from bob: 79 delivered, 0 lost, 21 held back for want of a path
