ann calls bob for 20s.

Round 1, from 0s
  ann offered 192.168.1.10:5000 (local), 203.0.113.1:40000 (observed).
  bob offered 10.0.0.7:5000 (local), 198.51.100.1:40000 (observed).
  1. Not used: ann 192.168.1.10:5000 (local) <-> bob 10.0.0.7:5000 (local)
       ann timed out at 1.87s: 7 checks found nobody at 10.0.0.7:5000.
       bob timed out at 1.87s: 7 checks found nobody at 192.168.1.10:5000.
  2. Not used: ann 192.168.1.10:5000 (local) <-> bob 198.51.100.1:40000 (observed)
       ann gave up at 460ms: its check arrived from 203.0.113.1:40000 instead.
       bob timed out at 1.92s: 7 checks found nobody at 192.168.1.10:5000.
  3. Not used: ann 203.0.113.1:40000 (observed) <-> bob 10.0.0.7:5000 (local)
       ann timed out at 1.97s: 7 checks found nobody at 10.0.0.7:5000.
       bob gave up at 260ms: its check arrived from 198.51.100.1:40000 instead.
  4. Chosen: ann 203.0.113.1:40000 (observed) <-> bob 198.51.100.1:40000 (observed)
       ann had it checked both ways, and used it from 2.01s.
       bob had it checked both ways, and used it from 1.99s.
  ann left the path at 10.11s, on a new offer from bob.
  bob left the path at 10s, on moving.

Round 2, from 10s
  ann never joined it.
  bob was still asking its neighbors when the round ended.

Round 3, from 10.03s
  ann offered 192.168.1.10:5000 (local), 203.0.113.1:40000 (observed).
  bob offered 198.51.100.200:6000 (local).
  1. Not used: ann 192.168.1.10:5000 (local) <-> bob 198.51.100.200:6000 (local)
       ann gave up at 10.4s: its check arrived from 203.0.113.1:40000 instead.
       bob stopped checking it once a path was chosen.
  2. Chosen: ann 203.0.113.1:40000 (observed) <-> bob 198.51.100.200:6000 (local)
       ann had it checked both ways, and used it from 10.75s.
       bob had it checked both ways, and used it from 10.72s.
  Recovered at 10.75s, 750ms after the loss was noticed.

Changes
  At 10s, bob moved to 10.0.0.7:5000 behind cafe. Data had crossed both ways 820ms later.
  At 10.03s, bob moved to 198.51.100.200:6000. Data had crossed both ways 790ms later.

Path: ann 203.0.113.1:40000 (observed) <-> bob 198.51.100.200:6000 (local)
Data from ann: 171 delivered, 2 lost, 27 held back for want of a path
Data from bob: 172 delivered, 0 lost, 28 held back for want of a path
