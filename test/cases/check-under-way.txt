ann calls bob for 30s.

Round 1, from 0s
  ann offered 192.168.1.10:5000 (local), 203.0.113.1:40000 (observed).
  bob offered 10.0.0.7:5000 (local), 198.51.100.1:40000 (observed).
  1. Not used: ann 192.168.1.10:5000 (local) <-> bob 10.0.0.7:5000 (local)
       ann timed out at 1.87s: 7 checks found nobody at 10.0.0.7:5000.
       bob timed out at 1.87s: 7 checks found nobody at 192.168.1.10:5000.
  2. Not used: ann 192.168.1.10:5000 (local) <-> bob 198.51.100.1:40000 (observed)
       ann gave up at 460ms: its check arrived from 203.0.113.1:40000 instead.
       bob timed out at 1.92s: 7 checks found nobody at 192.168.1.10:5000.
  3. Not used: ann 203.0.113.1:40000 (observed) <-> bob 10.0.0.7:5000 (local)
       ann timed out at 1.97s: 7 checks found nobody at 10.0.0.7:5000.
       bob gave up at 260ms: its check arrived from 198.51.100.1:40000 instead.
  4. Chosen: ann 203.0.113.1:40000 (observed) <-> bob 198.51.100.1:40000 (observed)
       ann had it checked both ways, and used it from 2.01s.
       bob had it checked both ways, and used it from 1.99s.
  At 12.9s, ann-home's opening 203.0.113.1:40000 expired after 10s idle.
  ann lost the path, and timed out at 18.76s: 7 checks stopped at bob-home, which didn't expect 203.0.113.1:40001.
  bob lost the path, and timed out at 18.78s: 7 checks stopped at ann-home, whose opening 203.0.113.1:40000 had expired.

Round 2, from 18.76s
  ann offered 192.168.1.10:5000 (local), 203.0.113.1:40001 (observed).
  bob offered 10.0.0.7:5000 (local), 198.51.100.1:40000 (observed).
  1. Not used: ann 192.168.1.10:5000 (local) <-> bob 10.0.0.7:5000 (local)
       ann timed out at 20.63s: 7 checks found nobody at 10.0.0.7:5000.
       bob timed out at 20.65s: 7 checks found nobody at 192.168.1.10:5000.
  2. Not used: ann 192.168.1.10:5000 (local) <-> bob 198.51.100.1:40000 (observed)
       ann gave up at 19.22s: its check arrived from 203.0.113.1:40001 instead.
       bob timed out at 20.7s: 7 checks found nobody at 192.168.1.10:5000.
  3. Not used: ann 203.0.113.1:40001 (observed) <-> bob 10.0.0.7:5000 (local)
       ann timed out at 20.73s: 7 checks found nobody at 10.0.0.7:5000.
       bob gave up at 19.04s: its check arrived from 198.51.100.1:40000 instead.
  4. Chosen: ann 203.0.113.1:40001 (observed) <-> bob 198.51.100.1:40000 (observed)
       ann had it checked both ways, and used it from 20.77s.
       bob had it checked both ways, and used it from 20.75s.
  Recovered at 20.77s, 2.01s after the loss was noticed.

Path: ann 203.0.113.1:40001 (observed) <-> bob 198.51.100.1:40000 (observed)
Data from ann: 101 delivered, 8 lost, 41 held back for want of a path
Data from bob: 102 delivered, 8 lost, 40 held back for want of a path
