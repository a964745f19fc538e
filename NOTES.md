# Notes

## Open questions about the spec
- **What is a check that "has succeeded in both directions"?** One round trip already goes both
  ways. We take the stricter reading: each peer's own check has been answered over that very path,
  and the peer that sends data knows both facts.
- **Known to whom?** A check can reveal a direct pair that only one peer has heard of so far. Each
  peer holds off the relay until every direct pair that it knows has failed or timed out.
- **A sender can't tell at once that its opening has expired.** Until its next check, its data may
  leave from a new address. The receiver refuses that data, since it came by an unchecked path.

## Rules that must always hold
1. My data is only sent, and only accepted, on a path where a check has succeeded in both directions.
2. We both rank the same candidate pairs identically.
3. My call is only relayed after every direct pair that I know of has failed or timed out.
4. In each round, we both use the same path.
5. My checks are never sent faster than the pace that was set.
6. When an expired opening breaks our path, we notice and look for another.
7. The same scenario and seed always give the same report.
