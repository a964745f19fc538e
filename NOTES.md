# Notes

## Open questions about the spec
None.

## Rules that must always hold
1. My data is only sent, and only accepted, on a path where a check has succeeded in both directions
   since I last moved. That is, each peer's own check has been answered over that very path, and the
   peer that sends the data knows both facts.
2. We both rank the same candidate pairs identically, and in each round we both use the same path.
3. My call is only relayed after every direct pair that I know of has failed or timed out. A pair
   that only my partner has heard of doesn't count for me.
4. My checks are never sent faster than the pace that was set, not even the check after a silence.
5. When my data resumes after a silence, a check of my path is under way within one `pace`.
6. My path is only written off for a real cause, and only this round's checks count for it. The check
   after a silence never makes it time out on fewer tries.
7. I pass over no path that hasn't failed, unless I have a `patience` and it has run out. From then on
   I'm not kept waiting for a path just because it ranks higher. That never overrides rules 1 and 3, and
   doesn't cover a relay that's waiting its turn to be checked.
8. My offer has each IP address that my neighbors reported in time, and never two observed addresses
   with the same one.
9. The path that we'd fall back on is kept open, however many better pairs have to fail first.
10. When an expired opening breaks our path, we notice and look for another. Once the outages and moves
    are over, we get a path again if a new call would, on a network that loses nothing and has ordinary
    openings and timing.
11. However long we've used a direct path, a new offer that reaches our best relay reaches me too, given
    no loss, no outage, ordinary timing, and openings that last two keepalives.
12. Nothing gets through a router or neighbor that's down, and nothing that it knew comes back with it.
13. The summary never says `Path:` when either peer's last packet on it was turned away or stopped, other
    than by chance.
14. An expiry is only named under a path that had worked through that opening.
15. The same scenario and seed always give the same report.

## Other rules that a user would notice

### Scenarios
- A scenario has one call. Both peers begin at time 0, and neither can be the other's neighbor.
- A `null` in `timing` is refused, even for `patience`.
- A change at or after the call's end is still refused if it's invalid, and its address still counts
  as that peer's.

### Offers
- Nodes are honest. Packets name their sender and recipient, and aren't authenticated.
- Peers with no mutual neighbor don't meet, even in one home, since they can't swap offers.
- A neighbor's answer is in time until one `retry` after the last try. At that very moment it still
  counts, unless a packet from the partner has just ended the wait.
- A neighbor that sees a peer's local address has reported that IP address, so it's in the offer.
- If an offered port isn't the one that the best relay saw, and its opening lasts only a few paces, it
  may expire before its pairs are tried. No packet is sent just to renew it.

### Checks
- Paths take turns to be checked. But the best pair that's been answered, or else the best relay, is
  checked about once in each `retry` to keep it open, which takes up to half of the pace. An opening
  that's shorter than a `retry` or two paces may still expire.
- Relays rank in the order of the scenario's `neighbors` list. Only the best one left is checked,
  and its tries count only once no direct pair is left. A round has no relay if no neighbor answered
  both peers in time, and then no question follows a keepalive.
- A check may correct each end of a pair once. Further new addresses aren't tried, since some
  routers would reveal them for ever.
- A path times out one `retry` after its last try, even if it's chosen in the meantime. A pair fails
  sooner if its check or answer shows another address, or the partner says that it won't use the pair.
- A failure is final for its round. A working path isn't traded for a better one, and a pair that's
  revealed after a peer has made its choice isn't tried in that round.
- A round in which every path fails is followed at once by another, until the call ends.

### Patience
- The caller's checks begin, and its patience with them, when the swap of offers is complete, even if
  the pace holds back the first one.
- Patience runs out before the checks that are sent at that moment. So with no latency, such a check and
  its answer come after it. From then on, the first packet that makes a path usable settles the choice,
  even if another at the same moment would have made a better one usable.

### Keeping a path
- The first keepalive comes one `keepalive` after an answer says that the partner has chosen the path,
  and keepalives are sent whether or not data is flowing. The checks before the first aren't followed
  by a question, unless one is the check after a silence.
- A silence counts if an application skipped a packet in it, even one that would have had no path.
- An answer doesn't say which try it's for, so a peer's last check counts as answered once any answer
  has come by that path since. But a late answer doesn't call off a check that's waiting for the pace
  after a silence.
- Data that has no path is counted as held back, and isn't sent later.

### The network
- A router hands out ports in turn from 40000, so a new opening has a new port. An opening is gone at
  the very moment that its time is up.
- An address leads to the nearest device that has it, so a private address may reach the wrong node.
  Two devices on one network can't share an IP address. There is no port forwarding.
- A packet passes the routers on its way out when it's sent, and those on its way in when it arrives.
  An outage stops it only if it covers that moment, so what a device sent before it went down goes on.
- A neighbor that's down stops a packet for any port at its IP address.
- A packet that's sent to a peer's old address after the move is routed like one for any unknown
  address, so it may leave the home. If the peer comes back, its old openings lead to it again.

### The report
- Times in the report and the trace are rounded down to the millisecond.
- The account of a path that was passed over includes checks that were still on their way at the
  choice. As for a timeout, it only goes back to the last answer that got through, even a late one.
- A check or an answer is on the path that it names, even if a router changed its address. A check
  that's answered counts as accepted.
- An expiry is named under a path only if one of the path's packets met it. The path has worked through
  that opening if a packet of that path and round passed it, going out or in, and was accepted by the peer
  or relay that it was sent to. That may be before the path was chosen, or after the expiry. An opening
  that reuses a port is a new one.
- A router that goes down also forgets the openings that had already expired, so the report can't
  name those afterwards.
- After an expiry, a relay counts as working again once it has carried a packet to each peer.
- The report says how a peer left a path, on moving or otherwise, only if both peers had used it.
- A relayed packet counts as sent when the peer sent it, and is on its way until it reaches the partner.
- If a peer's last packet is still on its way or was lost by chance, the summary goes by the one that it
  sent before.
