# Finding a Way Through

Simulates a call between two peers behind address-translating routers. You describe the routers. The
peers ask their neighbors what address they appear to have, swap candidates, run paced checks from
both sides, and fall back on a mutual neighbor as a relay. The command prints the chosen path, why
better ones failed, and how the peers recovered when an opening expired. Time and the network are
simulated, so nothing is really sent and a day-long call takes seconds.

## Running it

    stet build                               # writes tmp/main
    tmp/main examples/two-homes.json         # a direct path, punched through two routers
    tmp/main examples/relay.json             # a router that forces the relay
    tmp/main examples/expiry.json            # an opening expires, and the peers start over
    tmp/main examples/relay-expiry.json      # a relayed path outlives its opening
    tmp/main --trace examples/relay.json     # every packet, and then the report

Each example's report is beside it, in a .txt file. This is from examples/expiry.txt:

      4. Chosen: ann 203.0.113.1:40000 (observed) <-> bob 198.51.100.1:40000 (observed)
           ann had it checked both ways, and used it from 2.01s.
           bob had it checked both ways, and used it from 1.99s.
      At 27.9s, ann-home's opening 203.0.113.1:40000 expired after 10s idle.
      ...
      Recovered at 35.81s, 2.01s after the loss was noticed.

`--seed N` replaces the file's seed, and `-` reads the scenario from standard input. The exit code
is 0 if the peers connected at some point, 1 if they never did, 2 for a bad scenario or option, and
3 if the output couldn't be written.

## A scenario

A scenario is a JSON file like those in examples/. Fields with no default are required. Times are
written like `"250ms"`, `"30s"` or `"2m"`.

| In | Field | Default | Meaning |
|-|-|-|-|
| `routers`, a list that may be left out | `name`, `address` | | Its name, and its outside IP address |
| | `behind` | the internet | An earlier router that this one is behind |
| | `opening_lasts` | | How long an opening lasts after the last packet out through it |
| | `mapping` | `shared` | Which destinations get the same outside port: all of them (`shared`), those at one IP address (`per_address`), or only one address and port (`per_endpoint`, a "symmetric" router) |
| | `filtering` | `known_endpoint` | Who may send in through an opening: `anyone`, an IP address that it has sent to (`known_address`), or only that address and port (`known_endpoint`) |
| | `hairpin` | `false` | Whether a packet from inside can reach the router's own outside address |
| `neighbors`, a list | `name`, `address` | | Its name, and its IP address and port |
| | `behind` | the internet | The router that it's behind |
| `caller` and `callee` | `name`, `address`, `behind` | | As for a neighbor |
| | `neighbors` | | The names of the neighbors that it knows |
| `call` | `lasts` | | How long to simulate |
| | `data_every` | `100ms` | How often each application has a packet to send |
| | `silences` | none | Periods with no data, as in `[{"from": "18s", "until": "30s"}]` |
| `timing` | `pace` | `50ms` | The least time between two checks from one peer |
| | `retry`, `tries` | `250ms`, `7` | How long to wait for an answer, and how many times to ask |
| | `keepalive` | `15s` | The time between checks of the path in use |
| `network` | `latency`, `jitter` | `20ms`, `0s` | Each hop between nodes takes `latency`, and up to `jitter` more |
| | `loss_percent`, `seed` | `0`, `1` | The chance of losing a packet on each hop, and the seed for loss and jitter |

## What the peers do

1. **Ask.** Each asks its neighbors for its address. Its candidates are its *local* address and
   those *observed*.
2. **Swap.** They send each other their candidates, through a mutual neighbor.
3. **Check.** Both check every pair of candidates. A check that comes from an unexpected address
   adds a *discovered* candidate. Local ranks above observed, and observed above discovered. A pair
   is judged by its worse end first, and relays come last.
4. **Choose.** The caller takes the best path that hasn't failed, once both peers' checks of it have
   been answered. The callee follows.
5. **Keep.** Each checks the path once in each `keepalive`. If that fails, they begin a new round
   from step 1.

The nodes' rules are in src/peer.stet, src/neighbor.stet, src/checklist.stet and
src/candidates.stet, which know nothing of the simulated network.

## What's proved, and what's tested

Proved of each node, whatever packets it gets and whenever they come:
- A peer sends and accepts data only on a path where its own check was answered over that same path,
  and its partner has reported the same. A peer never reports a success that it didn't have.
- The ranking has no ties, and any two paths that both peers list are in the same order in both
  lists. Given the same two offers, they start from the same paths, with every offered pair among
  them.
- A peer chooses a relay only when every direct pair on its list has failed or timed out. No pair is
  dropped from the list, and the caller never passes over a path that hasn't failed.
- A peer never changes its choice within a round, and the callee chooses only a path that it has
  recorded as the caller's choice.
- A peer's checks are at least one `pace` apart.
- A neighbor passes packets on unchanged.

Only tested:
- That the two peers hold the same offers and use the same path, and that discovered pairs get onto
  their lists. An audit of the packets on the wire tests the rules on data, relays and pacing from
  end to end, on generated networks with nested routers, loss, reordering and short openings.
- That the peers do connect. All 81 pairings of router kinds are compared with a table, worked out
  by hand, of which can meet directly.
- That the peers recover from an expiry, on generated networks that lose nothing.
- The simulated routers and network, reading a scenario, the report, and that a seed repeats a run.
