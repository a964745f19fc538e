ann calls bob for 50s.

Round 1, from 0s
  ann offered 192.168.1.10:5000 (local), 203.0.113.1:40000 (observed).
  bob offered 10.0.0.7:5000 (local), 198.51.100.1:40000 (observed).
  1. Not used: ann 192.168.1.10:5000 (local) <-> bob 10.0.0.7:5000 (local)
       ann timed out at 1.87s: 7 checks found nobody at 10.0.0.7:5000.
       bob timed out at 1.87s: 7 checks found nobody at 192.168.1.10:5000.
  2. Not used: ann 192.168.1.10:5000 (local) <-> bob 198.51.100.1:40000 (observed)
       ann gave up at 460ms: its check arrived from 203.0.113.1:40000 instead.
       bob timed out at 1.92s: 7 checks found nobody at 192.168.1.10:5000.
  3. Not used: ann 203.0.113.1:40000 (observed) <-> bob 10.0.0.7:5000 (local)
       ann timed out at 1.97s: 7 checks found nobody at 10.0.0.7:5000.
       bob gave up at 260ms: its check arrived from 198.51.100.1:40000 instead.
  4. Chosen: ann 203.0.113.1:40000 (observed) <-> bob 198.51.100.1:40000 (observed)
       ann had it checked both ways, and used it from 2.01s.
       bob had it checked both ways, and used it from 1.99s.
  ann left the path at 20s, on moving.
  bob left the path at 20.08s, on a new offer from ann.

Round 2, from 20s
  ann offered 10.64.0.5:5000 (local), 203.0.113.77:40000 (observed).
  bob offered 10.0.0.7:5000 (local), 198.51.100.1:40000 (observed).
  1. Not used: ann 10.64.0.5:5000 (local) <-> bob 10.0.0.7:5000 (local)
       ann timed out at 22.12s: 7 checks found nobody at 10.0.0.7:5000.
       bob timed out at 22.08s: 7 checks found nobody at 10.64.0.5:5000.
  2. Not used: ann 10.64.0.5:5000 (local) <-> bob 198.51.100.1:40000 (observed)
       ann timed out at 22.17s: 7 checks stopped at bob-home, which didn't expect 203.0.113.77:40002.
       bob timed out at 22.13s: 7 checks found nobody at 10.64.0.5:5000.
  3. Not used: ann 203.0.113.77:40000 (observed) <-> bob 10.0.0.7:5000 (local)
       ann timed out at 22.22s: 7 checks found nobody at 10.0.0.7:5000.
       bob timed out at 22.18s: 7 checks stopped at mobile, which didn't expect 198.51.100.1:40000.
  4. Not used: ann 203.0.113.77:40000 (observed) <-> bob 198.51.100.1:40000 (observed)
       ann timed out at 22.27s: 7 checks stopped at bob-home, which didn't expect 203.0.113.77:40002.
       bob timed out at 22.23s: 7 checks stopped at mobile, which didn't expect 198.51.100.1:40000.
  5. Chosen: relay through sam
       ann had it checked both ways, and used it from 22.35s.
       bob had it checked both ways, and used it from 22.31s.
  Recovered at 22.35s, 2.35s after the loss was noticed.
  ann left the path at 40s, on moving.
  bob left the path at 40.08s, on a new offer from ann.

Round 3, from 40s
  ann offered 192.168.1.10:5000 (local), 203.0.113.1:40000 (observed).
  bob offered 10.0.0.7:5000 (local), 198.51.100.1:40000 (observed).
  1. Not used: ann 192.168.1.10:5000 (local) <-> bob 10.0.0.7:5000 (local)
       ann timed out at 42.12s: 7 checks found nobody at 10.0.0.7:5000.
       bob timed out at 42.08s: 7 checks found nobody at 192.168.1.10:5000.
  2. Not used: ann 192.168.1.10:5000 (local) <-> bob 198.51.100.1:40000 (observed)
       ann gave up at 40.46s: its check arrived from 203.0.113.1:40000 instead.
       bob timed out at 42.13s: 7 checks found nobody at 192.168.1.10:5000.
  3. Not used: ann 203.0.113.1:40000 (observed) <-> bob 10.0.0.7:5000 (local)
       ann timed out at 42.22s: 7 checks found nobody at 10.0.0.7:5000.
       bob gave up at 40.47s: its check arrived from 198.51.100.1:40000 instead.
  4. Chosen: ann 203.0.113.1:40000 (observed) <-> bob 198.51.100.1:40000 (observed)
       ann had it checked both ways, and used it from 42.26s.
       bob had it checked both ways, and used it from 42.24s.
  Recovered at 42.26s, 2.26s after the loss was noticed.

Changes
  At 20s, ann moved to 10.64.0.5:5000 behind mobile. Data had crossed both ways 2.44s later.
  At 40s, ann moved to 192.168.1.10:5000 behind ann-home. Data had crossed both ways 2.32s later.

Path: ann 203.0.113.1:40000 (observed) <-> bob 198.51.100.1:40000 (observed)
Data from ann: 432 delivered, 0 lost, 68 held back for want of a path
Data from bob: 433 delivered, 2 lost, 65 held back for want of a path
