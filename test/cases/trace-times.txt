    0.020  ann -> 192.0.2.1:3478 [round 1, where am I?] reached sam from 203.0.113.1:40000
    0.020  bob -> 192.0.2.1:3478 [round 1, where am I?] reached sam from 198.51.100.1:40000
    0.041  sam -> 203.0.113.1:40000 [round 1, you are at 203.0.113.1:40000] reached ann from 192.0.2.1:3478
    0.041  sam -> 198.51.100.1:40000 [round 1, you are at 198.51.100.1:40000] reached bob from 192.0.2.1:3478
    0.061  ann -> 192.0.2.1:3478 [round 1, offer] stopped at sam, which was down
    0.061  bob -> 192.0.2.1:3478 [round 1, offer] stopped at sam, which was down

ann calls bob for 100ms.

Round 1, from 0s
  ann offered 192.168.1.10:5000 (local), 203.0.113.1:40000 (observed).
    The offer wasn't acknowledged: 1 offer stopped at sam, which was down.
  bob offered 10.0.0.7:5000 (local), 198.51.100.1:40000 (observed).
    The offer wasn't acknowledged: 1 offer stopped at sam, which was down.

Changes
  At 21ms, sam went down. Data never crossed both ways after that.

No path was found before the call ended.
Data from ann: 0 delivered, 0 lost, 1 held back for want of a path
Data from bob: 0 delivered, 0 lost, 1 held back for want of a path
