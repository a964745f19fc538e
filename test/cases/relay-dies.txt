ann calls bob for 50s.

Round 1, from 0s
  ann offered 192.168.1.10:5000 (local), 203.0.113.1:40000 (observed).
  bob offered 10.0.0.7:5000 (local), 198.51.100.1:40000 (observed).
  1. Not used: ann 192.168.1.10:5000 (local) <-> bob 10.0.0.7:5000 (local)
       ann timed out at 1.87s: 7 checks found nobody at 10.0.0.7:5000.
       bob timed out at 1.87s: 7 checks found nobody at 192.168.1.10:5000.
  2. Not used: ann 192.168.1.10:5000 (local) <-> bob 198.51.100.1:40000 (observed)
       ann timed out at 1.92s: 7 checks stopped at bob-home, which didn't expect 203.0.113.1:40003.
       bob timed out at 1.92s: 7 checks found nobody at 192.168.1.10:5000.
  3. Not used: ann 203.0.113.1:40000 (observed) <-> bob 10.0.0.7:5000 (local)
       ann timed out at 1.97s: 7 checks found nobody at 10.0.0.7:5000.
       bob timed out at 1.97s: 7 checks stopped at ann-home, which didn't expect 198.51.100.1:40000.
  4. Not used: ann 203.0.113.1:40000 (observed) <-> bob 198.51.100.1:40000 (observed)
       ann timed out at 2.02s: 7 checks stopped at bob-home, which didn't expect 203.0.113.1:40003.
       bob timed out at 2.02s: 7 checks stopped at ann-home, which didn't expect 198.51.100.1:40000.
  5. Chosen: relay through sam
       ann had it checked both ways, and used it from 2.1s.
       bob had it checked both ways, and used it from 2.06s.
  ann lost the path, and timed out at 33.93s: 7 checks stopped at sam, which was down.
  bob lost the path, and timed out at 33.97s: 7 checks stopped at sam, which was down.

Round 2, from 33.93s
  ann offered 192.168.1.10:5000 (local), 203.0.113.1:40004 (observed).
    sam didn't answer: 7 questions stopped at sam, which was down.
  bob offered 10.0.0.7:5000 (local), 198.51.100.1:40000 (observed).
    sam didn't answer: 7 questions stopped at sam, which was down.
  1. Not used: ann 192.168.1.10:5000 (local) <-> bob 10.0.0.7:5000 (local)
       ann timed out at 37.76s: 7 checks found nobody at 10.0.0.7:5000.
       bob timed out at 37.72s: 7 checks found nobody at 192.168.1.10:5000.
  2. Not used: ann 192.168.1.10:5000 (local) <-> bob 198.51.100.1:40000 (observed)
       ann timed out at 37.81s: 7 checks stopped at bob-home, which didn't expect 203.0.113.1:40006.
       bob timed out at 37.77s: 7 checks found nobody at 192.168.1.10:5000.
  3. Not used: ann 203.0.113.1:40004 (observed) <-> bob 10.0.0.7:5000 (local)
       ann timed out at 37.86s: 7 checks found nobody at 10.0.0.7:5000.
       bob timed out at 37.82s: 7 checks stopped at ann-home, which didn't expect 198.51.100.1:40000.
  4. Not used: ann 203.0.113.1:40004 (observed) <-> bob 198.51.100.1:40000 (observed)
       ann timed out at 37.91s: 7 checks stopped at bob-home, which didn't expect 203.0.113.1:40006.
       bob timed out at 37.87s: 7 checks stopped at ann-home, which didn't expect 198.51.100.1:40000.
  5. Chosen: relay through tom
       ann had it checked both ways, and used it from 37.99s.
       bob had it checked both ways, and used it from 37.95s.
  Recovered at 37.99s, 4.06s after the loss was noticed.

Changes
  At 20s, sam went down. Data had crossed both ways 18.04s later.

Path: relay through tom
Data from ann: 299 delivered, 140 lost, 61 held back for want of a path
Data from bob: 299 delivered, 140 lost, 61 held back for want of a path
