ann calls bob for 10s.

Round 1, from 0s
  ann offered 192.168.1.10:5000 (local), 203.0.113.1:40000 (observed).
  bob offered 10.0.0.7:5000 (local), 198.51.100.1:40000 (observed).
  1. Not used: ann 192.168.1.10:5000 (local) <-> bob 10.0.0.7:5000 (local)
       ann passed it over at 720ms: 3 checks found nobody at 10.0.0.7:5000.
       bob stopped checking it once a path was chosen.
  2. Not used: ann 192.168.1.10:5000 (local) <-> bob 198.51.100.1:40000 (observed)
       ann gave up at 460ms: its check arrived from 203.0.113.1:40000 instead.
       bob stopped checking it once a path was chosen.
  3. Not used: ann 203.0.113.1:40000 (observed) <-> bob 10.0.0.7:5000 (local)
       ann passed it over at 720ms: 2 checks found nobody at 10.0.0.7:5000.
       bob gave up at 260ms: its check arrived from 198.51.100.1:40000 instead.
  4. Chosen: ann 203.0.113.1:40000 (observed) <-> bob 198.51.100.1:40000 (observed)
       ann had it checked both ways, and used it from 760ms.
       bob had it checked both ways, and used it from 740ms.
  ann left the path at 5s, on moving.
  bob left the path at 5.08s, on a new offer from ann.

Round 2, from 5s
  ann offered 172.16.0.5:5000 (local), 203.0.113.9:40000 (observed).
  bob offered 10.0.0.7:5000 (local), 198.51.100.1:40000 (observed).
  1. Not used: ann 172.16.0.5:5000 (local) <-> bob 10.0.0.7:5000 (local)
       ann passed it over at 5.97s: 3 checks found nobody at 10.0.0.7:5000.
       bob stopped checking it once a path was chosen.
  2. Not used: ann 172.16.0.5:5000 (local) <-> bob 198.51.100.1:40000 (observed)
       ann gave up at 5.46s: its check arrived from 203.0.113.9:40000 instead.
       bob stopped checking it once a path was chosen.
  3. Not used: ann 203.0.113.9:40000 (observed) <-> bob 10.0.0.7:5000 (local)
       ann passed it over at 5.97s: 2 checks found nobody at 10.0.0.7:5000.
       bob gave up at 5.47s: its check arrived from 198.51.100.1:40000 instead.
  4. Chosen: ann 203.0.113.9:40000 (observed) <-> bob 198.51.100.1:40000 (observed)
       ann had it checked both ways, and used it from 6.01s.
       bob had it checked both ways, and used it from 5.99s.
  Recovered at 6.01s, 1.01s after the loss was noticed.

Changes
  At 5s, ann moved to 172.16.0.5:5000 behind cafe. Data had crossed both ways 1.12s later.

Path: ann 203.0.113.9:40000 (observed) <-> bob 198.51.100.1:40000 (observed)
Data from ann: 81 delivered, 0 lost, 19 held back for want of a path
Data from bob: 82 delivered, 1 lost, 17 held back for want of a path
