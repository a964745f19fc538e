ann calls bob for 10s.

Round 1, from 0s
  ann offered 192.168.1.10:5000 (local), 203.0.113.1:40000 (observed).
  bob offered 10.0.0.7:5000 (local), 198.51.100.1:40000 (observed).
  1. Not used: ann 192.168.1.10:5000 (local) <-> bob 10.0.0.7:5000 (local)
       ann timed out at 1.87s: 7 checks found nobody at 10.0.0.7:5000.
       bob timed out at 1.87s: 7 checks found nobody at 192.168.1.10:5000.
  2. Not used: ann 192.168.1.10:5000 (local) <-> bob 198.51.100.1:40000 (observed)
       ann timed out at 1.92s: 7 checks stopped at bob-home, which didn't expect 203.0.113.1:40003.
       bob timed out at 1.92s: 7 checks found nobody at 192.168.1.10:5000.
  3. Not used: ann 203.0.113.1:40000 (observed) <-> bob 10.0.0.7:5000 (local)
       ann timed out at 1.97s: 7 checks found nobody at 10.0.0.7:5000.
       bob timed out at 1.97s: 7 checks stopped at ann-home, which didn't expect 198.51.100.1:40000.
  4. Not used: ann 203.0.113.1:40000 (observed) <-> bob 198.51.100.1:40000 (observed)
       ann timed out at 2.02s: 7 checks stopped at bob-home, which didn't expect 203.0.113.1:40003.
       bob timed out at 2.02s: 7 checks stopped at ann-home, which didn't expect 198.51.100.1:40000.
  5. Not used: relay through sam
       ann timed out at 3.82s: 14 checks stopped at sam, which was down.
       bob timed out at 3.82s: 14 checks stopped at sam, which was down.
  6. Chosen: relay through tom
       ann had it checked both ways, and used it from 4.2s.
       bob had it checked both ways, and used it from 4.15s.

Changes
  At 200ms, sam went down. Data had crossed both ways 4.04s later.

Path: relay through tom
Data from ann: 58 delivered, 0 lost, 42 held back for want of a path
Data from bob: 58 delivered, 0 lost, 42 held back for want of a path
