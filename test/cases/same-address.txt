ann calls bob for 3.01s.

Round 1, from 0s
  ann offered 192.168.1.10:5000 (local), 203.0.113.1:40000 (observed).
  bob offered 192.168.1.10:5000 (local), 198.51.100.1:40000 (observed).
  1. Not used: ann 192.168.1.10:5000 (local) <-> bob 192.168.1.10:5000 (local)
       ann timed out at 1.87s: 7 checks reached ann by mistake.
       bob timed out at 1.87s: 7 checks reached bob by mistake.
  2. Not used: ann 192.168.1.10:5000 (local) <-> bob 198.51.100.1:40000 (observed)
       ann gave up at 460ms: its check arrived from 203.0.113.1:40000 instead.
       bob timed out at 1.92s: 7 checks reached bob by mistake.
  3. Not used: ann 203.0.113.1:40000 (observed) <-> bob 192.168.1.10:5000 (local)
       ann timed out at 1.97s: 7 checks reached ann by mistake.
       bob gave up at 260ms: its check arrived from 198.51.100.1:40000 instead.
  4. Chosen: ann 203.0.113.1:40000 (observed) <-> bob 198.51.100.1:40000 (observed)
       ann had it checked both ways, and used it from 2.01s.
       bob had it checked both ways, and used it from 1.99s.

Path: ann 203.0.113.1:40000 (observed) <-> bob 198.51.100.1:40000 (observed)
Data from ann: 9 delivered, 0 lost, 1 still on the way, 21 held back for want of a path
Data from bob: 10 delivered, 0 lost, 1 still on the way, 20 held back for want of a path
