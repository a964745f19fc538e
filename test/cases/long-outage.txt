ann calls bob for 45s.

Round 1, from 0s
  ann offered 192.168.1.10:5000 (local), 203.0.113.1:40000 (observed).
  bob offered 10.0.0.7:5000 (local), 198.51.100.1:40000 (observed).
  1. Not used: ann 192.168.1.10:5000 (local) <-> bob 10.0.0.7:5000 (local)
       ann timed out at 1.87s: 7 checks found nobody at 10.0.0.7:5000.
       bob timed out at 1.87s: 7 checks found nobody at 192.168.1.10:5000.
  2. Not used: ann 192.168.1.10:5000 (local) <-> bob 198.51.100.1:40000 (observed)
       ann gave up at 460ms: its check arrived from 203.0.113.1:40000 instead.
       bob timed out at 1.92s: 7 checks found nobody at 192.168.1.10:5000.
  3. Not used: ann 203.0.113.1:40000 (observed) <-> bob 10.0.0.7:5000 (local)
       ann timed out at 1.97s: 7 checks found nobody at 10.0.0.7:5000.
       bob gave up at 260ms: its check arrived from 198.51.100.1:40000 instead.
  4. Chosen: ann 203.0.113.1:40000 (observed) <-> bob 198.51.100.1:40000 (observed)
       ann had it checked both ways, and used it from 2.01s.
       bob had it checked both ways, and used it from 1.99s.
  ann lost the path, and timed out at 18.76s: 7 checks stopped at bob-home, which was down.
  bob lost the path, and timed out at 18.78s: 7 checks stopped at bob-home, which was down.

Round 2, from 18.76s
  ann offered 192.168.1.10:5000 (local), 203.0.113.1:40000 (observed).
  bob offered 10.0.0.7:5000 (local).
    sam didn't answer: 7 questions stopped at bob-home, which was down.
  1. Not used: ann 192.168.1.10:5000 (local) <-> bob 10.0.0.7:5000 (local)
       ann timed out at 31.88s: 7 checks found nobody at 10.0.0.7:5000.
       bob timed out at 31.86s: 7 checks found nobody at 192.168.1.10:5000.
  2. Not used: ann 203.0.113.1:40000 (observed) <-> bob 10.0.0.7:5000 (local)
       ann timed out at 31.93s: 7 checks found nobody at 10.0.0.7:5000.
       bob timed out at 31.91s: 7 checks stopped at ann-home, which didn't expect 198.51.100.1:40001.

Round 3, from 31.91s
  ann offered 192.168.1.10:5000 (local), 203.0.113.1:40000 (observed).
  bob offered 10.0.0.7:5000 (local), 198.51.100.1:40001 (observed).
  1. Not used: ann 192.168.1.10:5000 (local) <-> bob 10.0.0.7:5000 (local)
       ann timed out at 33.8s: 7 checks found nobody at 10.0.0.7:5000.
       bob timed out at 33.78s: 7 checks found nobody at 192.168.1.10:5000.
  2. Not used: ann 192.168.1.10:5000 (local) <-> bob 198.51.100.1:40001 (observed)
       ann gave up at 32.14s: its check arrived from 203.0.113.1:40000 instead.
       bob timed out at 33.83s: 7 checks found nobody at 192.168.1.10:5000.
  3. Not used: ann 203.0.113.1:40000 (observed) <-> bob 10.0.0.7:5000 (local)
       ann timed out at 33.9s: 7 checks found nobody at 10.0.0.7:5000.
       bob gave up at 32.17s: its check arrived from 198.51.100.1:40001 instead.
  4. Chosen: ann 203.0.113.1:40000 (observed) <-> bob 198.51.100.1:40001 (observed)
       ann had it checked both ways, and used it from 33.94s.
       bob had it checked both ways, and used it from 33.92s.
  Recovered at 33.94s, 15.18s after the loss was noticed.

Changes
  At 10s, bob-home went down until 30s. Data had crossed both ways 24.02s later.

Path: ann 203.0.113.1:40000 (observed) <-> bob 198.51.100.1:40001 (observed)
Data from ann: 189 delivered, 88 lost, 173 held back for want of a path
Data from bob: 190 delivered, 88 lost, 172 held back for want of a path
