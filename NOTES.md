# Notes

## Open questions about the spec
- **What is a check that "has succeeded in both directions"?** One round trip already goes both
  ways. We take the stricter reading: each peer's own check has been answered over that very path,
  and the peer that sends data knows both facts.
- **Known to whom?** A check can reveal a direct pair that only one peer has heard of so far. Each
  peer holds off the relay until every direct pair that it knows has failed or timed out.
- **A sender can't tell at once that its opening has expired.** Until its next check, its data may
  leave from a new address. The receiver refuses that data, since it came by an unchecked path.
  With the default timing, up to 17s of data is lost that way. Should a peer check its path as soon
  as data resumes after a silence?
- **Should an offer be limited to a few addresses?** Every observed address is offered, and a
  `per_endpoint` router shows each neighbor a different one. Between two such routers, the relay is
  reached after 53s with 10 neighbors, 7m with 30, and 74m with 100, which takes over a minute to
  simulate. A limit would cure both, but could miss a direct pair.
- **Should peers with no mutual neighbor be able to meet?** They can't swap offers, so they never
  connect, even in one home. The spec names no other way to swap them.

## Rules that must always hold
1. My data is only sent, and only accepted, on a path where a check has succeeded in both directions.
2. We both rank the same candidate pairs identically.
3. My call is only relayed after every direct pair that I know of has failed or timed out.
4. In each round, we both use the same path.
5. My checks are never sent faster than the pace that was set.
6. When an expired opening breaks our path, we notice and look for another.
7. The same scenario and seed always give the same report.
8. My path is only written off for a real cause, and only this round's checks count for it.
9. The path that we'd fall back on is kept open, however many better pairs have to fail first.

## Other rules that a user would notice
- A scenario has one call. Both peers begin at time 0, and neither can be the other's neighbor.
- Nodes are honest. Packets name their sender and recipient, and aren't authenticated.
- A failure is final for its round, and a working path isn't traded for a better one found later.
- A path times out one `retry` after its last try, even if it's chosen in the meantime.
- A pair that's revealed after a peer has made its choice isn't tried in that round.
- A pair also fails, without waiting to time out, if its check or answer shows another address, or
  the partner says that it won't use the pair.
- A check may correct each end of a pair once. Further new addresses aren't tried, since some
  routers would reveal them for ever.
- Relays rank in the order of the scenario's `neighbors` list. Only the best one left is checked,
  and its tries count only once no direct pair is left.
- Paths take turns to be checked. But the best pair that's been answered, or else the best relay, is
  checked about once in each `retry` to keep it open, which takes up to half of the pace. An opening
  that's shorter than a `retry` or two paces may still expire.
- A round in which every path fails is followed at once by another, until the call ends.
- The keepalive is sent whether or not data is flowing, and it alone detects a broken path.
- Data that has no path is counted as held back, and isn't sent later.
- A router hands out ports in turn from 40000, so a new opening has a new port. Only outgoing
  packets renew an opening, and it's gone at the very moment that its time is up.
- An address leads to the nearest device that has it, so a private address may reach the wrong node.
  Two devices on one network can't share an IP address. There is no port forwarding.
- The report names the expiry of an opening only if a packet on the path in use met it. Its times
  are rounded down to the millisecond.
- After an expiry, a relay counts as working again once it has carried a packet to each peer.
