ann calls bob for 30s.

Round 1, from 0s
  ann offered 192.168.1.10:5000 (local), 203.0.113.1:40000 (observed).
  bob offered 10.0.0.7:5000 (local), 203.0.113.1:40001 (observed).
  1. Not used: ann 192.168.1.10:5000 (local) <-> bob 10.0.0.7:5000 (local)
       ann passed it over at 540ms: 1 check got lost on the way.
       bob stopped checking it once a path was chosen.
  2. Not used: ann 192.168.1.10:5000 (local) <-> bob 203.0.113.1:40001 (observed)
       ann gave up at 460ms: its check arrived from 203.0.113.1:40000 instead.
       bob gave up at 210ms: its check arrived from 10.0.0.7:5000 instead.
  3. Not used: ann 203.0.113.1:40000 (observed) <-> bob 10.0.0.7:5000 (local)
       ann gave up at 260ms: its check arrived from 192.168.1.10:5000 instead.
       bob gave up at 260ms: its check arrived from 203.0.113.1:40001 instead.
  4. Chosen: ann 203.0.113.1:40000 (observed) <-> bob 203.0.113.1:40001 (observed)
       ann had it checked both ways, and used it from 610ms.
       bob had it checked both ways, and used it from 560ms.
  At 11.9s, ann-home's opening 203.0.113.1:40000 expired after 10s idle.
  At 11.9s, ann-home's opening 203.0.113.1:40001 expired after 10s idle.
  ann lost the path, and timed out at 15.75s: 5 checks stopped at ann-home, whose opening 203.0.113.1:40001 had expired; 2 checks got lost on the way.
  bob lost the path, and timed out at 15.75s: 7 checks stopped at ann-home, whose opening 203.0.113.1:40000 had expired.

Round 2, from 15.75s
  ann offered 192.168.1.10:5000 (local), 203.0.113.1:40002 (observed).
  bob offered 10.0.0.7:5000 (local), 203.0.113.1:40003 (observed).
  1. Chosen: ann 192.168.1.10:5000 (local) <-> bob 10.0.0.7:5000 (local)
       ann had it checked both ways, and used it from 16.21s.
       bob had it checked both ways, and used it from 16.16s.
  Recovered at 16.21s, 460ms after the loss was noticed.

Path: ann 192.168.1.10:5000 (local) <-> bob 10.0.0.7:5000 (local)
Data from ann: 133 delivered, 35 lost, 12 held back for want of a path
Data from bob: 133 delivered, 37 lost, 10 held back for want of a path
