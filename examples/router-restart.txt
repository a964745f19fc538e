ann calls bob for 50s.

Round 1, from 0s
  ann offered 192.168.1.10:5000 (local), 203.0.113.1:40000 (observed).
  bob offered 10.0.0.7:5000 (local), 198.51.100.1:40000 (observed).
  1. Not used: ann 192.168.1.10:5000 (local) <-> bob 10.0.0.7:5000 (local)
       ann timed out at 1.87s: 7 checks found nobody at 10.0.0.7:5000.
       bob timed out at 1.87s: 7 checks found nobody at 192.168.1.10:5000.
  2. Not used: ann 192.168.1.10:5000 (local) <-> bob 198.51.100.1:40000 (observed)
       ann gave up at 460ms: its check arrived from 203.0.113.1:40000 instead.
       bob timed out at 1.92s: 7 checks found nobody at 192.168.1.10:5000.
  3. Not used: ann 203.0.113.1:40000 (observed) <-> bob 10.0.0.7:5000 (local)
       ann timed out at 1.97s: 7 checks found nobody at 10.0.0.7:5000.
       bob gave up at 260ms: its check arrived from 198.51.100.1:40000 instead.
  4. Chosen: ann 203.0.113.1:40000 (observed) <-> bob 198.51.100.1:40000 (observed)
       ann had it checked both ways, and used it from 2.01s.
       bob had it checked both ways, and used it from 1.99s.
  ann lost the path, and timed out at 33.8s: 7 checks stopped at bob-home, which didn't expect 203.0.113.1:40001.
  bob lost the path, and timed out at 33.82s: 7 checks stopped at ann-home, which had no such opening.

Round 2, from 33.8s
  ann offered 192.168.1.10:5000 (local), 203.0.113.1:40001 (observed).
  bob offered 10.0.0.7:5000 (local), 198.51.100.1:40000 (observed).
  1. Not used: ann 192.168.1.10:5000 (local) <-> bob 10.0.0.7:5000 (local)
       ann timed out at 35.67s: 7 checks found nobody at 10.0.0.7:5000.
       bob timed out at 35.69s: 7 checks found nobody at 192.168.1.10:5000.
  2. Not used: ann 192.168.1.10:5000 (local) <-> bob 198.51.100.1:40000 (observed)
       ann gave up at 34.26s: its check arrived from 203.0.113.1:40001 instead.
       bob timed out at 35.74s: 7 checks found nobody at 192.168.1.10:5000.
  3. Not used: ann 203.0.113.1:40001 (observed) <-> bob 10.0.0.7:5000 (local)
       ann timed out at 35.77s: 7 checks found nobody at 10.0.0.7:5000.
       bob gave up at 34.08s: its check arrived from 198.51.100.1:40000 instead.
  4. Chosen: ann 203.0.113.1:40001 (observed) <-> bob 198.51.100.1:40000 (observed)
       ann had it checked both ways, and used it from 35.81s.
       bob had it checked both ways, and used it from 35.79s.
  Recovered at 35.81s, 2.01s after the loss was noticed.

Changes
  At 20s, ann-home went down until 25s. Data had crossed both ways 15.92s later.

Path: ann 203.0.113.1:40001 (observed) <-> bob 198.51.100.1:40000 (observed)
Data from ann: 320 delivered, 138 lost, 42 held back for want of a path
Data from bob: 322 delivered, 139 lost, 39 held back for want of a path
