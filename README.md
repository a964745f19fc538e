# Finding a Way Through

Two home computers often can't call each other directly, because their routers rewrite addresses and
turn away packets that they don't expect. This program shows the developers of a calling application
whether two peers can get through a given set of routers, and how.

You describe the routers and the call in a file, which is called a scenario. The program simulates the
call, and reports the path that the peers chose, why better ones failed, and how they recovered if the
path broke. Nothing is really sent, and a day-long call takes seconds.

## A first call

This scenario is examples/two-homes.json. Ann calls Bob for a minute, and each is behind a home router.
When a packet goes out through a router, it leaves an *opening* by which replies can come back, and here
that lasts for 30 seconds. Sam is a *neighbor* that both know. He can tell them what address they appear
to have, and can relay their packets if nothing else works.

```json
{
  "routers": [
    { "name": "ann-home", "address": "203.0.113.1", "opening_lasts": "30s" },
    { "name": "bob-home", "address": "198.51.100.1", "opening_lasts": "30s" }
  ],
  "neighbors": [{ "name": "sam", "address": "192.0.2.1:3478" }],
  "caller": { "name": "ann", "address": "192.168.1.10:5000", "behind": "ann-home", "neighbors": ["sam"] },
  "callee": { "name": "bob", "address": "10.0.0.7:5000", "behind": "bob-home", "neighbors": ["sam"] },
  "call": { "lasts": "1m" }
}
```

Build the program, and run the scenario:

```sh
stet build
tmp/main examples/two-homes.json
```

It prints this report:

```text
ann calls bob for 60s.

Round 1, from 0s
  ann offered 192.168.1.10:5000 (local), 203.0.113.1:40000 (observed).
  bob offered 10.0.0.7:5000 (local), 198.51.100.1:40000 (observed).
  1. Not used: ann 192.168.1.10:5000 (local) <-> bob 10.0.0.7:5000 (local)
       ann timed out at 1.87s: 7 checks found nobody at 10.0.0.7:5000.
       bob timed out at 1.87s: 7 checks found nobody at 192.168.1.10:5000.
  2. Not used: ann 192.168.1.10:5000 (local) <-> bob 198.51.100.1:40000 (observed)
       ann gave up at 460ms: its check arrived from 203.0.113.1:40000 instead.
       bob timed out at 1.92s: 7 checks found nobody at 192.168.1.10:5000.
  3. Not used: ann 203.0.113.1:40000 (observed) <-> bob 10.0.0.7:5000 (local)
       ann timed out at 1.97s: 7 checks found nobody at 10.0.0.7:5000.
       bob gave up at 260ms: its check arrived from 198.51.100.1:40000 instead.
  4. Chosen: ann 203.0.113.1:40000 (observed) <-> bob 198.51.100.1:40000 (observed)
       ann had it checked both ways, and used it from 2.01s.
       bob had it checked both ways, and used it from 1.99s.

Path: ann 203.0.113.1:40000 (observed) <-> bob 198.51.100.1:40000 (observed)
Data from ann: 579 delivered, 0 lost, 21 held back for want of a path
Data from bob: 580 delivered, 0 lost, 20 held back for want of a path
```

The paths are listed best first. The first three use a private address that the other home can't reach.
The fourth goes through both routers, and the peers used it once the others had failed.

`--trace` first prints what became of every packet, `--seed N` replaces the scenario's seed, and `-` in
place of the file reads standard input. The exit code is 0 if both peers used a path at some point, 1 if
they never did, 2 for a bad scenario or option, and 3 if the output couldn't be written.

There are more scenarios in examples/, each with its report beside it.

| Example | What happens |
|-|-|
| relay.json | A router forces the call through a relay. |
| expiry.json | An opening expires, and the peers start over. |
| relay-expiry.json | A relayed path outlives its opening. |
| router-restart.json | A router is down for five seconds. |
| leaving-home.json | A peer moves to a mobile network, and back. |
| patience.json | The caller stops waiting for better paths. |

## What the peers do

The peers work in rounds, and begin a new one when they lose their path or one of them moves.

1. **Ask.** Each asks its neighbors for its address. Its candidates are its *local* address and one
   *observed* address for each IP address that they report. Where they saw different ports, the neighbor
   who comes first in the peer's own `neighbors` list decides.
2. **Swap.** They send each other their candidates, as an *offer*, through a mutual neighbor.
3. **Check.** Both check every pair of candidates. A check that comes from an unexpected address adds a
   *discovered* candidate. Local ranks above observed, and observed above discovered. A pair is judged by
   its worse end first, and relays come last.
4. **Choose.** The caller takes the best path that hasn't failed, once both peers' checks of it have been
   answered. If its `patience` runs out first, it takes the best that it can use. The callee follows.
5. **Keep.** Each checks the path once in each `keepalive`. It also checks it when its application first
   has data after a silence, unless its last check is still unanswered. That check goes ahead of the data,
   or as soon as the pace allows, and the data doesn't wait for the answer. If either kind of check fails,
   they begin a new round.
6. **Stay in reach.** On a direct path, each asks one neighbor for its address just after either of those
   checks, which keeps the way open for a new offer from its partner. The neighbor is the round's
   best-ranked relay, even if that has failed. The question isn't repeated with further tries and doesn't
   count against the pace. Its answer, or the lack of one, changes nothing for the peer.

## Writing a scenario

A scenario is a JSON file. Fields with no default are required, and times are written like `"250ms"`,
`"30s"` or `"2m"`.

| In | Field | Default | Meaning |
|-|-|-|-|
| `routers`, a list that may be left out | `name`, `address` | | Its name, and its outside IP address |
| | `behind` | the internet | An earlier router that this one is behind |
| | `opening_lasts` | | How long an opening lasts after the last packet out through it |
| | `mapping` | `shared` | Which destinations get the same outside port: all of them (`shared`), those at one IP address (`per_address`), or only one address and port (`per_endpoint`, a "symmetric" router) |
| | `filtering` | `known_endpoint` | Who may send in through an opening: `anyone`, an IP address that it has sent to (`known_address`), or only that address and port (`known_endpoint`) |
| | `hairpin` | `false` | Whether a packet from inside can reach the router's own outside address |
| `neighbors`, a list | `name`, `address` | | Its name, and its IP address and port |
| | `behind` | the internet | The router that it's behind |
| `caller` and `callee` | `name`, `address`, `behind` | | As for a neighbor |
| | `neighbors` | | The names of the neighbors that it knows |
| `call` | `lasts` | | How long to simulate |
| | `data_every` | `100ms` | How often each application has a packet to send |
| | `silences` | none | Periods with no data, as in `[{"from": "18s", "until": "30s"}]` |
| | `outages`, `moves` | none | Changes to the network, as described below |
| `timing` | `pace` | `50ms` | The least time between two checks from one peer |
| | `retry`, `tries` | `250ms`, `7` | How long to wait for an answer, and how many times to ask |
| | `keepalive` | `15s` | The time between checks of the path in use |
| | `patience` | no limit | How long the caller waits for better paths, as described below |
| `network` | `latency`, `jitter` | `20ms`, `0s` | Each hop between nodes takes `latency`, and up to `jitter` more |
| | `loss_percent`, `seed` | `0`, `1` | The chance of losing a packet on each hop, and the seed for loss and jitter |

### Patience

Ordinarily the caller waits for every better path to fail, so Ann and Bob are silent for two seconds
though their path works much sooner. With `"timing": { "patience": "800ms" }`, they use it from 960ms.

Patience may be `0s`. It counts from when the caller begins its checks, afresh in each round, and runs out
after any packets and timeouts at that very moment. From then on the caller takes the best path that it
can use, at once or as soon as there is one. That choice is final for the round. The path still needs both
peers' checks answered, and a relay still waits for every direct pair to fail.

### Outages and moves

```json
"call": {
  "lasts": "50s",
  "outages": [{ "name": "sam", "from": "10s", "until": "15s" }],
  "moves": [{ "name": "ann", "at": "20s", "address": "10.64.0.5:5000", "behind": "mobile" }]
}
```

The lists may be in any order. A change takes effect before anything else at its moment. One at or after
the call's end does nothing, and isn't reported.

An outage takes a router or a neighbor down from `from` until just before `until`, or for good if that's
left out. Outages may overlap. The device stops any packet that reaches it, going out or in, though
devices behind a router still reach each other. A router forgets its openings, which isn't an expiry, and
later hands out ports from where it left off. A neighbor forgets where it heard from the peers. The peers
aren't told, and notice by their usual checks.

A move gives a peer that local address behind that router, or on the internet if `behind` is left out. The
peer begins its next round at once, even if it moved to where it already was, and the pace still holds.
Its partner learns only by the new offer, or by its own checks failing, and may skip rounds to catch up.
A packet that still arrives at the old address finds nobody there. Routers keep their openings, and
packets that the peer had sent go on.

An outage is refused if it isn't of a router or a neighbor, or doesn't end after it begins. A move is
refused if it isn't of a peer, is at 0s, is behind an unknown router, or is at the same moment as another
of that peer's. So is a move to an IP address that another device has on that network at any time.

## Reading the report

Each round lists the offers, and then the paths down to the chosen one. If the caller ran out of patience,
each path that it passed over has the time of the choice, and anything that's known to have gone wrong
with its checks. The round ends with any expired openings that broke its path, and how each peer left it.

A `Changes` section lists the outages and moves in time order. At one moment outages come first, and each
list keeps its order. Each line says how long it took until both peers had accepted data that was sent at
or after that change, in any round, so the time includes any silence.

The report ends with a summary. If both peers used a path, that begins in one of three ways:
- It says `Last path, lost before the call ended:` if a later round had begun.
- It says `Last path, broken when the call ended:` if not, but either peer's last packet on that path in
  that round wasn't accepted by its partner. Data, checks and answers all count, but not packets that were
  still on their way or were lost by chance.
- Otherwise it says `Path:`. That includes a path that has mended, and a break that no packet met.

NOTES.md has the finer rules.

## Limits

- A path that breaks while data is flowing is only noticed at the next keepalive.
- A new offer can't come by the best relay if that's down, or if the opening to it expires between
  questions. A move then stalls the call until a later question opens the way again, or the partner's own
  checks fail. With the default timing, that can take about 17s.
- Patience starts a relayed call no sooner, and a relay is only checked once the better ones have failed.
  Even with `0s`, a best relay that dies after the offers delays such a call from 2.1s to 4.2s.
- Patience doesn't shorten the wait for a silent neighbor, which comes before the checks begin.
- Patience can choose a path that's easier to lose. With 10% loss, one lost check can make two peers in one
  home take a path through their router, which expires, over a local one that wouldn't.

## What's proved, and what's only tested

`stet prove --thorough` proves the claims, and `stet test --thorough --scripts` runs the tests. The nodes'
rules are in src/peer.stet and src/neighbor.stet, and what those import. They know nothing of the
simulated network.

These are proved of the two peers together, on a network that may lose, repeat, delay, reorder and
readdress packets, but doesn't make them up or alter them (src/agreement.stet):
- Data is sent or accepted on a path only if, in that round, each peer's check arrived over that path and
  its answer came back over it. After a move, those checks are from the peer's new place.
- In each round, both peers check from the same two offers, and all of their data takes one path.

These are proved of each node, whatever packets it gets and whenever they come:
- Any two paths that both peers list are in the same order in both lists.
- A peer chooses a relay only when every direct pair on its list has failed. The list has every pair of
  offered addresses, and none is dropped.
- A path fails only if its answer shows another address, the partner says that it won't use it, or `tries`
  checks in a row were sent on it and the last went unanswered for a whole `retry`.
- The caller passes over a path that hasn't failed only once its patience has run out, which is never
  early. From then on it chooses as soon as it knows of a path that it may use.
- A peer's checks are at least one `pace` apart, even across a move.
- When its timer fires, a peer checks its chosen path if that's due and the pace allows, and begins a new
  round if the tries have run out.
- A keepalive of a direct path, or its check after a silence, is followed by one question to the best relay
  on the list, if there is one. No other check is.
- An offer that's made from the neighbors' answers has one observed address for each IP address in them.
- A neighbor reports the address that it saw, and relays packets unchanged.

The proofs take the time and each packet's source as the simulation gives them, and say nothing of a call
that panics. A peer can't see its own outside address, so a packet counts as coming by a direct pair if it
comes from that pair's far end, having been sent to the near one. Where a check revealed a pair, it isn't
proved that both peers give each end the same kind, on which its rank depends. Above all, the proofs say
what a peer may do, and one that never chose a path would meet most of them.

So these are only tested, mostly on generated networks:
- The peers do connect, and the callee follows the caller's choice. All 81 pairings of router kinds are
  compared with a table, worked out by hand, of which can meet directly.
- On networks that lose nothing, the peers recover from expiries, outages and moves, the path to fall back
  on stays open, and the best relay can pass on a new offer.
- Timers fire on time, a peer is told when its data resumes, and the checks that settle a path aren't taken
  for keepalives.
- An offer is made from every answer that came in time, and has the first neighbor's port.
- The rules hold in the whole simulation, as an audit of the packets on the wire shows (src/audit.tests).
- The routers and the network behave as described, and nothing gets through a router that's down. Only
  this much is proved: a router that's taken down loses its openings and makes none while it's down, a
  neighbor that's down is handed no packet, and an outage shortens no other.
- A scenario is read correctly, the report is true, and a seed repeats a run.
