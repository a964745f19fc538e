ann calls bob for 6s.

Round 1, from 0s
  ann offered 192.168.1.10:5000 (local), 203.0.113.1:40000 (observed).
  bob offered 10.0.0.7:5000 (local), 198.51.100.1:40000 (observed).
  1. Not used: ann 192.168.1.10:5000 (local) <-> bob 10.0.0.7:5000 (local)
       ann timed out at 1.92s: 7 checks found nobody at 10.0.0.7:5000.
       bob stopped checking it once a path was chosen.
  2. Not used: ann 192.168.1.10:5000 (local) <-> bob 198.51.100.1:40000 (observed)
       ann gave up at 210ms: its check arrived from 203.0.113.1:40002 and the answer came from 198.51.100.1:40002 instead.
       bob stopped checking it once a path was chosen.
  3. Not used: ann 203.0.113.1:40000 (observed) <-> bob 10.0.0.7:5000 (local)
       ann timed out at 1.97s: 7 checks found nobody at 10.0.0.7:5000.
       bob stopped checking it once a path was chosen.
  4. Not used: ann 203.0.113.1:40000 (observed) <-> bob 198.51.100.1:40000 (observed)
       ann gave up at 310ms: its check arrived from 203.0.113.1:40002 and the answer came from 198.51.100.1:40002 instead.
       bob stopped checking it once a path was chosen.
  5. Not used: ann 203.0.113.1:40002 (discovered) <-> bob 198.51.100.1:40000 (observed)
       ann never knew of it.
       bob gave up at 410ms: its check arrived from 198.51.100.1:40002 instead.
  6. Chosen: ann 203.0.113.1:40002 (discovered) <-> bob 198.51.100.1:40002 (discovered)
       ann had it checked both ways, and used it from 2.01s.
       bob had it checked both ways, and used it from 1.99s.

Path: ann 203.0.113.1:40002 (discovered) <-> bob 198.51.100.1:40002 (discovered)
Data from ann: 39 delivered, 0 lost, 21 held back for want of a path
Data from bob: 40 delivered, 0 lost, 20 held back for want of a path
