ann calls bob for 70s.

Round 1, from 0s
  ann offered 192.168.1.10:5000 (local), 203.0.113.1:40000 (observed).
  bob offered 198.51.100.7:5000 (local).
  1. Not used: ann 192.168.1.10:5000 (local) <-> bob 198.51.100.7:5000 (local)
       ann gave up at 160ms: its check arrived from 203.0.113.1:40002 instead.
       bob stopped checking it once a path was chosen.
  2. Not used: ann 203.0.113.1:40000 (observed) <-> bob 198.51.100.7:5000 (local)
       ann gave up at 210ms: its check arrived from 203.0.113.1:40002 instead.
       bob stopped checking it once a path was chosen.
  3. Chosen: ann 203.0.113.1:40002 (discovered) <-> bob 198.51.100.7:5000 (local)
       ann had it checked both ways, and used it from 560ms.
       bob had it checked both ways, and used it from 510ms.
  ann left the path at 45.08s, on a new offer from bob.
  bob left the path at 45s, on moving.

Round 2, from 45s
  ann offered 192.168.1.10:5000 (local), 203.0.113.1:40003 (observed).
  bob offered 198.51.100.8:5000 (local).
  1. Not used: ann 192.168.1.10:5000 (local) <-> bob 198.51.100.8:5000 (local)
       ann gave up at 45.37s: its check arrived from 203.0.113.1:40004 instead.
       bob stopped checking it once a path was chosen.
  2. Not used: ann 203.0.113.1:40003 (observed) <-> bob 198.51.100.8:5000 (local)
       ann gave up at 45.42s: its check arrived from 203.0.113.1:40004 instead.
       bob stopped checking it once a path was chosen.
  3. Chosen: ann 203.0.113.1:40004 (discovered) <-> bob 198.51.100.8:5000 (local)
       ann had it checked both ways, and used it from 45.77s.
       bob had it checked both ways, and used it from 45.74s.
  Recovered at 45.77s, 770ms after the loss was noticed.

Changes
  At 45s, bob moved to 198.51.100.8:5000. Data had crossed both ways 820ms later.

Path: ann 203.0.113.1:40004 (discovered) <-> bob 198.51.100.8:5000 (local)
Data from ann: 646 delivered, 1 lost, 13 held back for want of a path
Data from bob: 646 delivered, 0 lost, 14 held back for want of a path
