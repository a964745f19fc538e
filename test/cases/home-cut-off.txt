ann calls bob for 40s.

Round 1, from 0s
  ann offered 192.168.1.10:5000 (local), 203.0.113.1:40000 (observed).
  bob offered 192.168.1.11:5000 (local), 203.0.113.1:40001 (observed).
  1. Chosen: ann 192.168.1.10:5000 (local) <-> bob 192.168.1.11:5000 (local)
       ann had it checked both ways, and used it from 460ms.
       bob had it checked both ways, and used it from 410ms.
  ann left the path at 20s, on moving.
  bob lost the path, and timed out at 32.2s: 7 checks stopped at ann-home, which was down.

Round 2, from 20s
  ann offered 192.168.1.10:5000 (local), 203.0.113.50:40000 (observed).
    The offer wasn't acknowledged: 80 offers stopped at ann-home, which was down.
  bob offered 192.168.1.11:5000 (local).
    sam didn't answer: 7 questions stopped at ann-home, which was down.
    The offer wasn't acknowledged: 25 offers stopped at ann-home, which was down.

Changes
  At 10s, ann-home went down. Data had crossed both ways 20ms later.
  At 20s, ann moved to 192.168.1.10:5000 behind cafe. Data never crossed both ways after that.

Last path, lost before the call ended: ann 192.168.1.10:5000 (local) <-> bob 192.168.1.11:5000 (local)
Data from ann: 195 delivered, 0 lost, 205 held back for want of a path
Data from bob: 195 delivered, 122 lost, 83 held back for want of a path
