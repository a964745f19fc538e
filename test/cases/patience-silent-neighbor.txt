ann calls bob for 10s.

Round 1, from 0s
  ann offered 192.168.1.10:5000 (local), 203.0.113.1:40000 (observed).
    sam didn't answer: 7 questions stopped at sam, which was down.
  bob offered 10.0.0.7:5000 (local), 198.51.100.1:40000 (observed).
    sam didn't answer: 7 questions stopped at sam, which was down.
  1. Not used: ann 192.168.1.10:5000 (local) <-> bob 10.0.0.7:5000 (local)
       ann passed it over at 2.25s: 2 checks found nobody at 10.0.0.7:5000.
       bob stopped checking it once a path was chosen.
  2. Not used: ann 192.168.1.10:5000 (local) <-> bob 198.51.100.1:40000 (observed)
       ann gave up at 2.17s: its check arrived from 203.0.113.1:40000 instead.
       bob stopped checking it once a path was chosen.
  3. Not used: ann 203.0.113.1:40000 (observed) <-> bob 10.0.0.7:5000 (local)
       ann passed it over at 2.25s: 2 checks found nobody at 10.0.0.7:5000.
       bob gave up at 1.97s: its check arrived from 198.51.100.1:40000 instead.
  4. Chosen: ann 203.0.113.1:40000 (observed) <-> bob 198.51.100.1:40000 (observed)
       ann had it checked both ways, and used it from 2.32s.
       bob had it checked both ways, and used it from 2.27s.

Changes
  At 0s, sam went down. Data had crossed both ways 2.42s later.

Path: ann 203.0.113.1:40000 (observed) <-> bob 198.51.100.1:40000 (observed)
Data from ann: 76 delivered, 0 lost, 24 held back for want of a path
Data from bob: 77 delivered, 0 lost, 23 held back for want of a path
