ann calls bob for 30s.

Round 1, from 0s
  ann offered 192.168.1.10:5000 (local), 203.0.113.1:40000 (observed).
  bob offered 10.0.0.7:5000 (local), 198.51.100.1:40000 (observed).
  1. Not used: ann 192.168.1.10:5000 (local) <-> bob 10.0.0.7:5000 (local)
       ann timed out at 1.87s: 7 checks found nobody at 10.0.0.7:5000.
       bob timed out at 1.87s: 7 checks found nobody at 192.168.1.10:5000.
  2. Not used: ann 192.168.1.10:5000 (local) <-> bob 198.51.100.1:40000 (observed)
       ann gave up at 460ms: its check arrived from 203.0.113.1:40000 instead.
       bob timed out at 1.92s: 7 checks found nobody at 192.168.1.10:5000.
  3. Not used: ann 203.0.113.1:40000 (observed) <-> bob 10.0.0.7:5000 (local)
       ann timed out at 1.97s: 7 checks found nobody at 10.0.0.7:5000.
       bob gave up at 260ms: its check arrived from 198.51.100.1:40000 instead.
  4. Chosen: ann 203.0.113.1:40000 (observed) <-> bob 198.51.100.1:40000 (observed)
       ann had it checked both ways, and used it from 2.01s.
       bob had it checked both ways, and used it from 1.99s.
  At 22.5s, ann-home's opening 203.0.113.1:40000 expired after 5s idle.
  ann lost the path, and timed out at 25.75s: 7 checks stopped at bob-home, which didn't expect 203.0.113.1:40001.
  bob lost the path, and timed out at 25.75s: 7 checks stopped at ann-home, whose opening 203.0.113.1:40000 had expired.

Round 2, from 25.75s
  ann offered 192.168.1.10:5000 (local), 203.0.113.1:40001 (observed).
  bob offered 10.0.0.7:5000 (local), 198.51.100.1:40000 (observed).
  1. Not used: ann 192.168.1.10:5000 (local) <-> bob 10.0.0.7:5000 (local)
       ann timed out at 27.62s: 7 checks found nobody at 10.0.0.7:5000.
       bob timed out at 27.62s: 7 checks found nobody at 192.168.1.10:5000.
  2. Not used: ann 192.168.1.10:5000 (local) <-> bob 198.51.100.1:40000 (observed)
       ann gave up at 26.21s: its check arrived from 203.0.113.1:40001 instead.
       bob timed out at 27.67s: 7 checks found nobody at 192.168.1.10:5000.
  3. Not used: ann 203.0.113.1:40001 (observed) <-> bob 10.0.0.7:5000 (local)
       ann timed out at 27.72s: 7 checks found nobody at 10.0.0.7:5000.
       bob gave up at 26.01s: its check arrived from 198.51.100.1:40000 instead.
  4. Chosen: ann 203.0.113.1:40001 (observed) <-> bob 198.51.100.1:40000 (observed)
       ann had it checked both ways, and used it from 27.76s.
       bob had it checked both ways, and used it from 27.74s.
  Recovered at 27.76s, 2.01s after the loss was noticed.

Path: ann 203.0.113.1:40001 (observed) <-> bob 198.51.100.1:40000 (observed)
Data from ann: 35 delivered, 4 lost, 9 held back for want of a path
Data from bob: 36 delivered, 4 lost, 8 held back for want of a path
