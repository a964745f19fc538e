ann calls bob for 60s.

Round 1, from 0s
  ann offered 192.168.1.10:5000 (local), 203.0.113.1:40000 (observed).
  bob offered 192.168.1.10:5000 (local), 198.51.100.1:40000 (observed).
  1. Not used: ann 192.168.1.10:5000 (local) <-> bob 192.168.1.10:5000 (local)
       ann timed out at 1.93s: 7 checks reached ann by mistake.
       bob timed out at 1.93s: 7 checks reached bob by mistake.
  2. Not used: ann 192.168.1.10:5000 (local) <-> bob 198.51.100.1:40000 (observed)
       ann timed out at 1.98s: 7 checks stopped at bob-home, which didn't expect 203.0.113.1:40001.
       bob timed out at 1.98s: 7 checks reached bob by mistake.
  3. Not used: ann 203.0.113.1:40000 (observed) <-> bob 192.168.1.10:5000 (local)
       ann timed out at 2.03s: 7 checks reached ann by mistake.
       bob timed out at 2.03s: 7 checks stopped at carrier, which didn't expect 198.51.100.1:40000.
  4. Not used: ann 203.0.113.1:40000 (observed) <-> bob 198.51.100.1:40000 (observed)
       ann timed out at 2.08s: 7 checks stopped at bob-home, which didn't expect 203.0.113.1:40001.
       bob timed out at 2.08s: 7 checks stopped at carrier, which didn't expect 198.51.100.1:40000.
  5. Chosen: relay through sam
       ann had it checked both ways, and used it from 2.2s.
       bob had it checked both ways, and used it from 2.14s.
  At 27.9s, carrier's opening 203.0.113.1:40000 expired after 10s idle. The relay worked through a new one at 32.44s.

Path: relay through sam
Data from ann: 358 delivered, 0 lost, 22 held back for want of a path
Data from bob: 358 delivered, 0 lost, 22 held back for want of a path
