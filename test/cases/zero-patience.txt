ann calls bob for 3s.

Round 1, from 0s
  ann offered 203.0.113.5:5000 (local).
  bob offered 10.0.0.7:5000 (local), 198.51.100.1:40000 (observed).
  1. Not used: ann 203.0.113.5:5000 (local) <-> bob 10.0.0.7:5000 (local)
       ann passed it over at 440ms: 2 checks found nobody at 10.0.0.7:5000.
       bob gave up at 160ms: its check arrived from 198.51.100.1:40000 instead.
  2. Chosen: ann 203.0.113.5:5000 (local) <-> bob 198.51.100.1:40000 (observed)
       ann had it checked both ways, and used it from 510ms.
       bob had it checked both ways, and used it from 460ms.

Path: ann 203.0.113.5:5000 (local) <-> bob 198.51.100.1:40000 (observed)
Data from ann: 24 delivered, 0 lost, 6 held back for want of a path
Data from bob: 25 delivered, 0 lost, 5 held back for want of a path
