ann calls bob for 120s.

Round 1, from 0s
  ann offered 192.168.1.10:5000 (local), 203.0.113.1:40000 (observed).
  bob offered 192.168.1.11:5000 (local), 203.0.113.1:40001 (observed).
  1. Chosen: ann 192.168.1.10:5000 (local) <-> bob 192.168.1.11:5000 (local)
       ann had it checked both ways, and used it from 460ms.
       bob had it checked both ways, and used it from 410ms.
  ann left the path at 75.83s, on a new offer from bob.
  bob left the path at 72s, on moving.

Round 2, from 72s
  ann offered 192.168.1.10:5000 (local), 203.0.113.1:40010 (observed).
  bob offered 10.0.0.7:5000 (local), 198.51.100.1:40000 (observed).
  1. Not used: ann 192.168.1.10:5000 (local) <-> bob 10.0.0.7:5000 (local)
       ann timed out at 77.83s: 7 checks found nobody at 10.0.0.7:5000.
       bob timed out at 77.87s: 7 checks found nobody at 192.168.1.10:5000.
  2. Not used: ann 192.168.1.10:5000 (local) <-> bob 198.51.100.1:40000 (observed)
       ann gave up at 76.42s: its check arrived from 203.0.113.1:40010 instead.
       bob timed out at 77.92s: 7 checks found nobody at 192.168.1.10:5000.
  3. Not used: ann 203.0.113.1:40010 (observed) <-> bob 10.0.0.7:5000 (local)
       ann timed out at 77.93s: 7 checks found nobody at 10.0.0.7:5000.
       bob gave up at 76.26s: its check arrived from 198.51.100.1:40000 instead.
  4. Chosen: ann 203.0.113.1:40010 (observed) <-> bob 198.51.100.1:40000 (observed)
       ann had it checked both ways, and used it from 77.97s.
       bob had it checked both ways, and used it from 77.95s.
  Recovered at 77.97s, 5.97s after the loss was noticed.

Changes
  At 72s, bob moved to 10.0.0.7:5000 behind bob-home. Data had crossed both ways 6.02s later.

Path: ann 203.0.113.1:40010 (observed) <-> bob 198.51.100.1:40000 (observed)
Data from ann: 1135 delivered, 39 lost, 26 held back for want of a path
Data from bob: 1135 delivered, 0 lost, 65 held back for want of a path
