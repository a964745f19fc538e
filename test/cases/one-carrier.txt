ann calls bob for 10s.

Round 1, from 0s
  ann offered 192.168.1.10:5000 (local), 203.0.113.1:40000 (observed), 100.64.0.1:40000 (observed).
  bob offered 10.0.0.7:5000 (local), 203.0.113.1:40002 (observed), 100.64.0.2:40000 (observed).
  1. Not used: ann 192.168.1.10:5000 (local) <-> bob 10.0.0.7:5000 (local)
       ann timed out at 3.12s: 7 checks found nobody at 10.0.0.7:5000.
       bob timed out at 3.07s: 7 checks found nobody at 192.168.1.10:5000.
  2. Not used: ann 192.168.1.10:5000 (local) <-> bob 100.64.0.2:40000 (observed)
       ann gave up at 760ms: its check arrived from 100.64.0.1:40000 instead.
       bob timed out at 3.12s: 7 checks found nobody at 192.168.1.10:5000.
  3. Not used: ann 192.168.1.10:5000 (local) <-> bob 203.0.113.1:40002 (observed)
       ann timed out at 3.22s: 7 checks stopped at carrier, which doesn't hairpin.
       bob timed out at 3.22s: 7 checks found nobody at 192.168.1.10:5000.
  4. Not used: ann 100.64.0.1:40000 (observed) <-> bob 10.0.0.7:5000 (local)
       ann timed out at 3.27s: 7 checks found nobody at 10.0.0.7:5000.
       bob gave up at 310ms: its check arrived from 100.64.0.2:40000 instead.
  5. Not used: ann 203.0.113.1:40000 (observed) <-> bob 10.0.0.7:5000 (local)
       ann timed out at 3.37s: 7 checks found nobody at 10.0.0.7:5000.
       bob timed out at 3.32s: 7 checks stopped at carrier, which doesn't hairpin.
  6. Chosen: ann 100.64.0.1:40000 (observed) <-> bob 100.64.0.2:40000 (observed)
       ann had it checked both ways, and used it from 3.41s.
       bob had it checked both ways, and used it from 3.39s.

Path: ann 100.64.0.1:40000 (observed) <-> bob 100.64.0.2:40000 (observed)
Data from ann: 65 delivered, 0 lost, 35 held back for want of a path
Data from bob: 66 delivered, 0 lost, 34 held back for want of a path
