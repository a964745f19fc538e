ann calls bob for 25.5s.

Round 1, from 0s
  ann offered 192.168.1.10:5000 (local), 203.0.113.1:40000 (observed).
  bob offered 10.0.0.7:5000 (local), 198.51.100.1:40000 (observed).
  1. Not used: ann 192.168.1.10:5000 (local) <-> bob 10.0.0.7:5000 (local)
       ann timed out at 4.45s: 7 checks found nobody at 10.0.0.7:5000.
       bob timed out at 4.45s: 7 checks found nobody at 192.168.1.10:5000.
  2. Not used: ann 192.168.1.10:5000 (local) <-> bob 198.51.100.1:40000 (observed)
       ann timed out at 4.5s: 7 checks stopped at bob-home, which didn't expect 203.0.113.1:40002.
       bob timed out at 4.5s: 7 checks found nobody at 192.168.1.10:5000.
  3. Not used: ann 203.0.113.1:40000 (observed) <-> bob 10.0.0.7:5000 (local)
       ann timed out at 4.55s: 7 checks found nobody at 10.0.0.7:5000.
       bob timed out at 4.55s: 7 checks stopped at office, which didn't expect 198.51.100.1:40000.
  4. Not used: ann 203.0.113.1:40000 (observed) <-> bob 198.51.100.1:40000 (observed)
       ann timed out at 4.6s: 7 checks stopped at bob-home, which didn't expect 203.0.113.1:40002.
       bob timed out at 4.6s: 7 checks stopped at office, which didn't expect 198.51.100.1:40000.
  5. Chosen: relay through sam
       ann had it checked both ways, and used it from 7.5s.
       bob had it checked both ways, and used it from 6.6s.
  bob lost the path, and timed out at 25.15s: 2 answers came too late.

Round 2, from 25.15s
  ann hadn't joined it when the call ended.
  bob was still asking its neighbors when the call ended.

Last path, lost before the call ended: relay through sam
Data from ann: 168 delivered, 3 lost, 9 still on the way, 75 held back for want of a path
Data from bob: 180 delivered, 0 lost, 6 still on the way, 69 held back for want of a path
