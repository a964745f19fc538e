    0.029  ann -> 192.0.2.1:3478 [round 1, where am I?] reached sam from 203.0.113.1:40000
    0.029  bob -> 192.0.2.1:3478 [round 1, where am I?] reached sam from 203.0.113.1:40001
    0.055  sam -> 203.0.113.1:40000 [round 1, you are at 203.0.113.1:40000] reached ann from 192.0.2.1:3478
    0.055  ann -> 192.0.2.1:3478 [round 1, offer] got lost on the way
    0.057  sam -> 203.0.113.1:40001 [round 1, you are at 203.0.113.1:40001] reached bob from 192.0.2.1:3478
    0.077  bob -> 192.0.2.1:3478 [round 1, offer] reached sam from 203.0.113.1:40001
    0.102  sam -> 203.0.113.1:40000 [round 1, offer] reached ann from 192.0.2.1:3478
    0.129  ann -> 192.0.2.1:3478 [round 1, got your offer] reached sam from 203.0.113.1:40000
    0.153  sam -> 203.0.113.1:40001 [round 1, got your offer] reached bob from 192.0.2.1:3478
    0.329  bob -> 192.0.2.1:3478 [round 1, offer] reached sam from 203.0.113.1:40001
    0.329  sam -> 203.0.113.1:40000 [round 1, offer] got lost on the way
    0.331  ann -> 192.0.2.1:3478 [round 1, offer] reached sam from 203.0.113.1:40000
    0.355  sam -> 203.0.113.1:40001 [round 1, offer] reached bob from 192.0.2.1:3478
    0.379  bob -> 192.0.2.1:3478 [round 1, got your offer] reached sam from 203.0.113.1:40001
    0.385  bob -> 192.168.1.10:5000 [round 1, check of 192.168.1.10:5000 <-> 192.168.1.11:5000: checking] reached ann from 192.168.1.11:5000
    0.400  sam -> 203.0.113.1:40000 [round 1, got your offer] reached ann from 192.0.2.1:3478
    0.408  ann -> 192.168.1.11:5000 [round 1, check of 192.168.1.10:5000 <-> 192.168.1.11:5000: checking] reached bob from 192.168.1.10:5000
    0.411  ann -> 192.168.1.11:5000 [round 1, answer for 192.168.1.10:5000 <-> 192.168.1.11:5000: checking] reached bob from 192.168.1.10:5000
    0.434  bob -> 192.168.1.10:5000 [round 1, check of 192.168.1.10:5000 <-> 203.0.113.1:40001: checking] reached ann from 192.168.1.11:5000
    0.434  bob -> 192.168.1.10:5000 [round 1, answer for 192.168.1.10:5000 <-> 192.168.1.11:5000: checking] reached ann from 192.168.1.11:5000
    0.435  ann -> 203.0.113.1:40001 [round 1, check of 192.168.1.10:5000 <-> 203.0.113.1:40001: checking] stopped at ann-home, which doesn't hairpin
    0.455  bob -> 203.0.113.1:40000 [round 1, check of 203.0.113.1:40000 <-> 192.168.1.11:5000: checking] stopped at ann-home, which doesn't hairpin
    0.459  ann -> 192.168.1.11:5000 [round 1, answer for 192.168.1.10:5000 <-> 203.0.113.1:40001: checking] reached bob from 192.168.1.10:5000
    0.485  ann -> 192.168.1.11:5000 [round 1, check of 203.0.113.1:40000 <-> 192.168.1.11:5000: checking] got lost on the way
    0.505  bob -> 203.0.113.1:40000 [round 1, check of 203.0.113.1:40000 <-> 203.0.113.1:40001: checking] stopped at ann-home, which doesn't hairpin
    0.535  ann -> 203.0.113.1:40001 [round 1, check of 203.0.113.1:40000 <-> 203.0.113.1:40001: checking] stopped at ann-home, which doesn't hairpin
    0.577  bob -> 192.0.2.1:3478 [round 1, check of relay through sam: checking] reached sam from 203.0.113.1:40001
    0.605  sam -> 203.0.113.1:40000 [round 1, check of relay through sam: checking] reached ann from 192.0.2.1:3478
    0.608  ann -> 192.0.2.1:3478 [round 1, check of relay through sam: checking] reached sam from 203.0.113.1:40000
    0.625  ann -> 192.0.2.1:3478 [round 1, answer for relay through sam: checking] reached sam from 203.0.113.1:40000
    0.633  bob -> 192.168.1.10:5000 [round 1, check of 192.168.1.10:5000 <-> 192.168.1.11:5000: answered] reached ann from 192.168.1.11:5000
    0.635  sam -> 203.0.113.1:40001 [round 1, check of relay through sam: checking] reached bob from 192.0.2.1:3478
    0.635  bob -> 192.0.2.1:3478 [round 1, answer for relay through sam: checking] got lost on the way
    0.646  sam -> 203.0.113.1:40001 [round 1, answer for relay through sam: checking] reached bob from 192.0.2.1:3478
    0.655  ann -> 192.168.1.11:5000 [round 1, check of 192.168.1.10:5000 <-> 192.168.1.11:5000: chosen] reached bob from 192.168.1.10:5000
    0.658  ann -> 192.168.1.11:5000 [round 1, answer for 192.168.1.10:5000 <-> 192.168.1.11:5000: chosen] reached bob from 192.168.1.10:5000
    0.676  bob -> 192.168.1.10:5000 [round 1, answer for 192.168.1.10:5000 <-> 192.168.1.11:5000: chosen] reached ann from 192.168.1.11:5000
    0.678  bob -> 192.168.1.10:5000 [round 1, check of 192.168.1.10:5000 <-> 192.168.1.11:5000: chosen] reached ann from 192.168.1.11:5000
    0.702  ann -> 192.168.1.11:5000 [round 1, answer for 192.168.1.10:5000 <-> 192.168.1.11:5000: chosen] reached bob from 192.168.1.10:5000
    0.750  ann -> 192.168.1.11:5000 [round 1, data] got lost on the way
    0.771  bob -> 192.168.1.10:5000 [round 1, data] reached ann from 192.168.1.11:5000
    1.027  ann -> 192.168.1.11:5000 [round 1, data] reached bob from 192.168.1.10:5000
    1.028  bob -> 192.168.1.10:5000 [round 1, data] reached ann from 192.168.1.11:5000
    1.250  bob -> 192.168.1.10:5000 [round 1, data] got lost on the way
    1.275  ann -> 192.168.1.11:5000 [round 1, data] reached bob from 192.168.1.10:5000

ann calls bob for 1.5s.

Round 1, from 0s
  ann offered 192.168.1.10:5000 (local), 203.0.113.1:40000 (observed).
  bob offered 192.168.1.11:5000 (local), 203.0.113.1:40001 (observed).
  1. Chosen: ann 192.168.1.10:5000 (local) <-> bob 192.168.1.11:5000 (local)
       ann had it checked both ways, and used it from 676ms.
       bob had it checked both ways, and used it from 655ms.

Path: ann 192.168.1.10:5000 (local) <-> bob 192.168.1.11:5000 (local)
Data from ann: 2 delivered, 1 lost, 3 held back for want of a path
Data from bob: 2 delivered, 1 lost, 3 held back for want of a path
