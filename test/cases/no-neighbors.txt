ann calls bob for 2s.

Round 1, from 0s
  ann offered 192.168.1.10:5000 (local), 203.0.113.1:40000 (observed).
    The offer wasn't acknowledged: 8 offers reached sam, who hadn't heard from the other peer.
  bob offered 10.0.0.7:5000 (local).
    The offer wasn't acknowledged: it has no neighbor to send it through.

No path was found before the call ended.
Data from ann: 0 delivered, 0 lost, 20 held back for want of a path
Data from bob: 0 delivered, 0 lost, 20 held back for want of a path
