ann calls bob for 5s.

Round 1, from 0s
  ann offered 192.168.1.10:5000 (local), 203.0.113.1:40000 (observed), 100.64.0.2:40000 (observed).
  bob offered 10.0.0.7:5000 (local), 203.0.113.1:40001 (observed), 100.64.0.3:40000 (observed).
  1. Not used: ann 192.168.1.10:5000 (local) <-> bob 10.0.0.7:5000 (local)
       ann passed it over at 1.62s: 4 checks found nobody at 10.0.0.7:5000.
       bob stopped checking it once a path was chosen.
  2. Not used: ann 192.168.1.10:5000 (local) <-> bob 100.64.0.3:40000 (observed)
       ann gave up at 760ms: its check arrived from 100.64.0.2:40000 instead.
       bob stopped checking it once a path was chosen.
  3. Not used: ann 192.168.1.10:5000 (local) <-> bob 203.0.113.1:40001 (observed)
       ann gave up at 810ms: its check arrived from 203.0.113.1:40000 instead.
       bob stopped checking it once a path was chosen.
  4. Not used: ann 100.64.0.2:40000 (observed) <-> bob 10.0.0.7:5000 (local)
       ann passed it over at 1.62s: 4 checks found nobody at 10.0.0.7:5000.
       bob gave up at 310ms: its check arrived from 100.64.0.3:40000 instead.
  5. Not used: ann 203.0.113.1:40000 (observed) <-> bob 10.0.0.7:5000 (local)
       ann passed it over at 1.62s: 4 checks found nobody at 10.0.0.7:5000.
       bob gave up at 410ms: its check arrived from 203.0.113.1:40001 instead.
  6. Chosen: ann 100.64.0.2:40000 (observed) <-> bob 100.64.0.3:40000 (observed)
       ann had it checked both ways, and used it from 1.66s.
       bob had it checked both ways, and used it from 1.64s.

Path: ann 100.64.0.2:40000 (observed) <-> bob 100.64.0.3:40000 (observed)
Data from ann: 33 delivered, 0 lost, 17 held back for want of a path
Data from bob: 33 delivered, 0 lost, 17 held back for want of a path
