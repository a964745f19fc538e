ann calls bob for 30s.

Round 1, from 0s
  ann offered 192.168.1.10:5000 (local), 203.0.113.1:40000 (observed).
  bob offered 10.0.0.7:5000 (local), 198.51.100.1:40000 (observed).
  1. Not used: ann 192.168.1.10:5000 (local) <-> bob 10.0.0.7:5000 (local)
       ann timed out at 1.87s: 7 checks found nobody at 10.0.0.7:5000.
       bob timed out at 1.87s: 7 checks found nobody at 192.168.1.10:5000.
  2. Not used: ann 192.168.1.10:5000 (local) <-> bob 198.51.100.1:40000 (observed)
       ann timed out at 1.92s: 7 checks stopped at bob-home, which didn't expect 203.0.113.1:40002.
       bob timed out at 1.92s: 7 checks found nobody at 192.168.1.10:5000.
  3. Not used: ann 203.0.113.1:40000 (observed) <-> bob 10.0.0.7:5000 (local)
       ann timed out at 1.97s: 7 checks found nobody at 10.0.0.7:5000.
       bob timed out at 1.97s: 7 checks stopped at office, which didn't expect 198.51.100.1:40000.
  4. Not used: ann 203.0.113.1:40000 (observed) <-> bob 198.51.100.1:40000 (observed)
       ann timed out at 2.02s: 7 checks stopped at bob-home, which didn't expect 203.0.113.1:40002.
       bob timed out at 2.02s: 7 checks stopped at office, which didn't expect 198.51.100.1:40000.
  5. Chosen: relay through sam
       ann had it checked both ways, and used it from 2.1s.
       bob had it checked both ways, and used it from 2.06s.

Changes
  At 5s, sam went down until 8s. Data never crossed both ways after that.

Path: relay through sam
Data from ann: 29 delivered, 10 lost, 21 held back for want of a path
Data from bob: 29 delivered, 10 lost, 21 held back for want of a path
