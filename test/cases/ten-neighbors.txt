ann calls bob for 10s.

Round 1, from 0s
  ann offered 192.168.1.10:5000 (local), 203.0.113.1:40000 (observed).
  bob offered 10.0.0.7:5000 (local), 198.51.100.1:40000 (observed).
  1. Not used: ann 192.168.1.10:5000 (local) <-> bob 10.0.0.7:5000 (local)
       ann timed out at 1.87s: 7 checks found nobody at 10.0.0.7:5000.
       bob timed out at 1.87s: 7 checks found nobody at 192.168.1.10:5000.
  2. Not used: ann 192.168.1.10:5000 (local) <-> bob 198.51.100.1:40000 (observed)
       ann timed out at 1.92s: 7 checks stopped at bob-home, which didn't expect 203.0.113.1:40011.
       bob timed out at 1.92s: 7 checks found nobody at 192.168.1.10:5000.
  3. Not used: ann 203.0.113.1:40000 (observed) <-> bob 10.0.0.7:5000 (local)
       ann timed out at 1.97s: 7 checks found nobody at 10.0.0.7:5000.
       bob timed out at 1.97s: 7 checks stopped at ann-home, which didn't expect 198.51.100.1:40011.
  4. Not used: ann 203.0.113.1:40000 (observed) <-> bob 198.51.100.1:40000 (observed)
       ann timed out at 2.02s: 7 checks stopped at bob-home, which didn't expect 203.0.113.1:40011.
       bob timed out at 2.02s: 7 checks stopped at ann-home, which didn't expect 198.51.100.1:40011.
  5. Chosen: relay through n1
       ann had it checked both ways, and used it from 2.1s.
       bob had it checked both ways, and used it from 2.06s.

Path: relay through n1
Data from ann: 79 delivered, 0 lost, 21 held back for want of a path
Data from bob: 79 delivered, 0 lost, 21 held back for want of a path
