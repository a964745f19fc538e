ann calls bob for 20s.

Round 1, from 0s
  ann offered 192.168.1.10:5000 (local), 203.0.113.1:40000 (observed).
  bob offered 10.0.0.7:5000 (local), 198.51.100.1:40000 (observed).
  1. Not used: ann 192.168.1.10:5000 (local) <-> bob 10.0.0.7:5000 (local)
       ann timed out at 1.87s: 7 checks found nobody at 10.0.0.7:5000.
       bob timed out at 1.87s: 7 checks found nobody at 192.168.1.10:5000.
  2. Not used: ann 192.168.1.10:5000 (local) <-> bob 198.51.100.1:40000 (observed)
       ann gave up at 460ms: its check arrived from 203.0.113.1:40000 instead.
       bob timed out at 1.92s: 7 checks found nobody at 192.168.1.10:5000.
  3. Not used: ann 203.0.113.1:40000 (observed) <-> bob 10.0.0.7:5000 (local)
       ann timed out at 1.97s: 7 checks found nobody at 10.0.0.7:5000.
       bob gave up at 260ms: its check arrived from 198.51.100.1:40000 instead.
  4. Chosen: ann 203.0.113.1:40000 (observed) <-> bob 198.51.100.1:40000 (observed)
       ann had it checked both ways, and used it from 2.01s.
       bob had it checked both ways, and used it from 1.99s.
  At 2.31s, ann-home's opening 203.0.113.1:40000 expired after 300ms idle.
  ann lost the path, and timed out at 18.76s: 7 checks stopped at bob-home, which didn't expect 203.0.113.1:40030.
  bob lost the path, and timed out at 18.78s: 7 checks stopped at ann-home, whose opening 203.0.113.1:40000 had expired.

Round 2, from 18.76s
  ann offered 192.168.1.10:5000 (local), 203.0.113.1:40030 (observed).
  bob offered 10.0.0.7:5000 (local), 198.51.100.1:40000 (observed).
  1. Not used: ann 192.168.1.10:5000 (local) <-> bob 10.0.0.7:5000 (local)
       ann hadn't settled it when the round ended.
       bob hadn't settled it when the round ended.
  2. Not used: ann 192.168.1.10:5000 (local) <-> bob 198.51.100.1:40000 (observed)
       ann gave up at 19.22s: its check arrived from 203.0.113.1:40030 instead.
       bob hadn't settled it when the round ended.
  3. Not used: ann 203.0.113.1:40030 (observed) <-> bob 10.0.0.7:5000 (local)
       ann hadn't settled it when the round ended.
       bob gave up at 19.04s: its check arrived from 198.51.100.1:40000 instead.
  4. Not used: ann 203.0.113.1:40030 (observed) <-> bob 198.51.100.1:40000 (observed)
       ann hadn't settled it when the round ended.
       bob hadn't settled it when the round ended.
  5. Not used: relay through sam
       ann hadn't settled it when the round ended.
       bob hadn't settled it when the round ended.

Last path, lost before the call ended: ann 203.0.113.1:40000 (observed) <-> bob 198.51.100.1:40000 (observed)
Data from ann: 0 delivered, 33 lost, 7 held back for want of a path
Data from bob: 1 delivered, 33 lost, 6 held back for want of a path
