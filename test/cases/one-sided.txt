ann calls bob for 2s.

Round 1, from 0s
  ann offered 192.168.1.10:5000 (local), 203.0.113.1:40000 (observed).
  bob offered 10.0.0.7:5000 (local), 198.51.100.1:40000 (observed).
  1. Not used: ann 192.168.1.10:5000 (local) <-> bob 10.0.0.7:5000 (local)
       ann timed out at 1.87s: 7 checks found nobody at 10.0.0.7:5000.
       bob timed out at 1.87s: 7 checks found nobody at 192.168.1.10:5000.
  2. Not used: ann 192.168.1.10:5000 (local) <-> bob 198.51.100.1:40000 (observed)
       ann gave up at 460ms: its check arrived from 203.0.113.1:40000 instead.
       bob timed out at 1.92s: 7 checks found nobody at 192.168.1.10:5000.
  3. Not used: ann 203.0.113.1:40000 (observed) <-> bob 10.0.0.7:5000 (local)
       ann timed out at 1.97s: 7 checks found nobody at 10.0.0.7:5000.
       bob gave up at 260ms: its check arrived from 198.51.100.1:40000 instead.
  4. Chosen: ann 203.0.113.1:40000 (observed) <-> bob 198.51.100.1:40000 (observed)
       ann chose it, and hadn't heard that bob agreed.
       bob had it checked both ways, and used it from 1.99s.

Only bob used a path, as ann never heard that it was agreed: ann 203.0.113.1:40000 (observed) <-> bob 198.51.100.1:40000 (observed)
Data from ann: 0 delivered, 0 lost, 20 held back for want of a path
Data from bob: 0 delivered, 0 lost, 20 held back for want of a path
