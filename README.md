# Finding a Way Through

Simulates a call between two peers behind address-translating routers. You describe the routers. The
peers ask their neighbors what address they appear to have, swap candidates, run paced checks from
both sides, and fall back on a mutual neighbor as a relay. The command prints the chosen path, why
better ones failed, and how the peers recovered when an opening expired, a peer moved, or a router or
neighbor went down. Time and the network are simulated, so nothing is really sent and a day-long call
takes seconds.

## Running it

    stet build                               # writes tmp/main
    tmp/main examples/two-homes.json         # a direct path, punched through two routers
    tmp/main examples/relay.json             # a router that forces the relay
    tmp/main examples/expiry.json            # an opening expires, and the peers start over
    tmp/main examples/relay-expiry.json      # a relayed path outlives its opening
    tmp/main examples/router-restart.json    # a router is down for five seconds
    tmp/main examples/leaving-home.json      # a peer moves to a mobile network, and back
    tmp/main examples/patience.json          # the caller stops waiting for better paths
    tmp/main --trace examples/relay.json     # every packet, and then the report

Each example's report is beside it, in a .txt file. This is from examples/expiry.txt:

      4. Chosen: ann 203.0.113.1:40000 (observed) <-> bob 198.51.100.1:40000 (observed)
           ann had it checked both ways, and used it from 2.01s.
           bob had it checked both ways, and used it from 1.99s.
      At 27.9s, ann-home's opening 203.0.113.1:40000 expired after 10s idle.
      ...
      Recovered at 33.76s, 2.01s after the loss was noticed.

An expiry is named under a path only if one of the path's packets met it, and the path had worked
through that opening. That is, the opening carried a packet of that path and round which was accepted
by the peer or relay that it was sent to.

The report ends with a summary. If both peers used a path, that begins in one of three ways:
- `Last path, lost before the call ended:` if a later round had begun.
- `Last path, broken when the call ended:` if not, but either peer's last packet on that path in that
  round wasn't accepted by its partner. Data, checks and answers all count, but not packets that were
  still on their way or were lost by chance.
- `Path:` otherwise. That includes a path that has mended, and a break that no packet met.

`--seed N` replaces the file's seed, and `-` reads the scenario from standard input. The exit code
is 0 if both peers used a path at some point, 1 if they never did, 2 for a bad scenario or option,
and 3 if the output couldn't be written.

## A scenario

A scenario is a JSON file like those in examples/. Fields with no default are required. Times are
written like `"250ms"`, `"30s"` or `"2m"`.

| In | Field | Default | Meaning |
|-|-|-|-|
| `routers`, a list that may be left out | `name`, `address` | | Its name, and its outside IP address |
| | `behind` | the internet | An earlier router that this one is behind |
| | `opening_lasts` | | How long an opening lasts after the last packet out through it |
| | `mapping` | `shared` | Which destinations get the same outside port: all of them (`shared`), those at one IP address (`per_address`), or only one address and port (`per_endpoint`, a "symmetric" router) |
| | `filtering` | `known_endpoint` | Who may send in through an opening: `anyone`, an IP address that it has sent to (`known_address`), or only that address and port (`known_endpoint`) |
| | `hairpin` | `false` | Whether a packet from inside can reach the router's own outside address |
| `neighbors`, a list | `name`, `address` | | Its name, and its IP address and port |
| | `behind` | the internet | The router that it's behind |
| `caller` and `callee` | `name`, `address`, `behind` | | As for a neighbor |
| | `neighbors` | | The names of the neighbors that it knows |
| `call` | `lasts` | | How long to simulate |
| | `data_every` | `100ms` | How often each application has a packet to send |
| | `silences` | none | Periods with no data, as in `[{"from": "18s", "until": "30s"}]` |
| | `outages`, `moves` | none | Changes to the network, as described below |
| `timing` | `pace` | `50ms` | The least time between two checks from one peer |
| | `retry`, `tries` | `250ms`, `7` | How long to wait for an answer, and how many times to ask |
| | `keepalive` | `15s` | The time between checks of the path in use |
| | `patience` | no limit | How long the caller waits for better paths, as described below |
| `network` | `latency`, `jitter` | `20ms`, `0s` | Each hop between nodes takes `latency`, and up to `jitter` more |
| | `loss_percent`, `seed` | `0`, `1` | The chance of losing a packet on each hop, and the seed for loss and jitter |

## Choosing sooner

    "timing": { "patience": "800ms" }

Ordinarily the caller waits for every better path to fail, so two homes are silent for two seconds
though their path works much sooner. `patience` limits that wait, and may be `0s`.
- It counts from when the caller begins its checks, afresh in each round. Until it runs out, nothing
  changes. It runs out after any packets and timeouts at that very moment.
- From then on the caller takes the best path that it can use, at once or as soon as there is one. The
  callee follows, and the choice is final for the round, even if a better path would have worked.
- A path still needs both peers' checks answered. A relay still waits for every direct pair to fail,
  and is only checked once the better relays have failed, so a relayed call starts no sooner. Even
  with `0s`, a best relay that dies after the offers delays such a call from 2.1s to 4.2s.
- It doesn't shorten the wait for a silent neighbor, which comes before the checks begin.
- It can choose a path that's easier to lose. With 10% loss, one lost check can make two peers in one
  home take a path through their router, which expires, over a local one that wouldn't.

With the setting above, both homes use their path from 960ms and not 2.01s. For each better path that
hadn't failed, the report gives the time of the choice, and what became of the caller's checks if
anything is known to have gone wrong with them. This is from examples/patience.txt:

      1. Not used: ann 192.168.1.10:5000 (local) <-> bob 10.0.0.7:5000 (local)
           ann passed it over at 920ms: 4 checks found nobody at 10.0.0.7:5000.
           bob stopped checking it once a path was chosen.

## Changing the network during a call

    "call": {
      "lasts": "50s",
      "outages": [{ "name": "sam", "from": "10s", "until": "15s" }],
      "moves": [{ "name": "ann", "at": "20s", "address": "10.64.0.5:5000", "behind": "mobile" }]
    }

The lists may be in any order. A change takes effect before anything else at its moment. One at or
after the call's end does nothing, and isn't reported.

**An outage** takes a router or a neighbor down from `from` until just before `until`, or for good if
that's left out. Outages may overlap.
- Any packet that reaches it, going out or in, is `stopped at sam, which was down`. Devices behind a
  router still reach each other.
- A router forgets its openings, which isn't an expiry, and later hands out ports from where it left
  off. A neighbor forgets where it heard from the peers.
- The peers aren't told. They notice by their usual checks.

**A move** gives a peer that local address behind that router, or on the internet if `behind` is left
out.
- The peer begins its next round at once, whatever it was doing, even if it moved to where it already
  was. The pace still holds.
- Its partner learns only by the new offer, or by its own checks failing, and may skip rounds to
  catch up.
- The old address is then nobody's. A packet that still arrives there, already on its way or through
  an old opening, `found nobody at` that address. Routers keep their openings, and packets that the
  peer had sent go on.

These are refused, with exit code 2:
- an outage of anything but a router or a neighbor, or one that doesn't end after it begins
- a move of anything but a peer, at 0s, or behind an unknown router
- two moves of one peer at one moment
- a move to an IP address that another device has on that network at any time

The report says that `ann left the path at 20s, on moving`, that `bob never joined` a round that he
skipped, or that `ann was still asking its neighbors when the round ended`. Before the summary, it
lists each change that happened. This is from examples/leaving-home.txt:

    Changes
      At 20s, ann moved to 10.64.0.5:5000 behind mobile. Data had crossed both ways 2.44s later.
      At 40s, ann moved to 192.168.1.10:5000 behind ann-home. Data had crossed both ways 2.32s later.

They're in time order. At one moment outages come first, and each list keeps its order. The time is
how long it took until each peer had accepted data that the other sent at or after the change, in any
round, so it includes any silence. If that didn't happen before the call ended, the line says `Data
never crossed both ways after that.`

## What the peers do

1. **Ask.** Each asks its neighbors for its address. Its candidates are its *local* address and
   one *observed* address for each IP address that they report. Where they saw different ports, the
   neighbor who comes first in the peer's own `neighbors` list decides.
2. **Swap.** They send each other their candidates, through a mutual neighbor.
3. **Check.** Both check every pair of candidates. A check that comes from an unexpected address
   adds a *discovered* candidate. Local ranks above observed, and observed above discovered. A pair
   is judged by its worse end first, and relays come last.
4. **Choose.** The caller takes the best path that hasn't failed, once both peers' checks of it have
   been answered. If its `patience` runs out first, it takes the best that it can use. The callee
   follows.
5. **Keep.** Each checks the path once in each `keepalive`. It also checks it when its application
   first has data after a silence, unless its last check is still unanswered. That check goes ahead
   of the data, or as soon as the pace allows, and the data doesn't wait for the answer. If either
   kind of check fails, they begin a new round from step 1. A path that breaks while data is flowing
   is still only noticed at the next keepalive.
6. **Stay in reach.** On a direct path, each asks one neighbor for its address just after each
   keepalive, and each check after a silence. That keeps the way open for a new offer from its
   partner. The neighbor is the round's best-ranked relay, even if that has failed. The question isn't
   repeated with further tries, doesn't count against the pace, and its answer, or the lack of one,
   changes nothing for the peer.

Step 6 has a limit. If that neighbor is down, or the opening to it expires between questions, a new
offer can't come that way. A move then stalls the call until a later question opens the way again, or
the partner's own checks fail. With the default timing, that can take about 17s.

The nodes' rules are in src/peer.stet, src/neighbor.stet, src/checklist.stet and
src/candidates.stet, which know nothing of the simulated network.

## What's proved, and what's tested

Proved of the two peers together, on a network that may lose, repeat, delay, reorder and readdress
packets, but doesn't make them up or alter them (src/agreement.stet):
- Data is sent or accepted on a path only if, in that round, each peer's check arrived over that
  path and its answer came back over it.
- All of a round's data takes one path, whichever peer sends it.
- In each round, both peers check from the same two offers.
- After a peer moves, it neither sends nor accepts data until a path has been checked both ways from
  its new place.

Proved of each node, whatever packets it gets and whenever they come (src/evidence.stet defines what
a packet shows):
- **Evidence.** Only the partner's packets from this round count, and a new round starts with
  nothing checked. The partner's word on a path counts only if it came by that path. What a peer
  says of its own progress is true, and so is an answer's account of the path that a check took.
- **Offers.** An offer that's made from the neighbors' answers has the local address and each IP
  address in those answers. Its observed addresses all come from them, and no two share an IP address.
- **Ranking.** The ranking has no ties, and any two paths that both peers list are in the same order
  in both lists. Pairs rank by the kind of their worse end and then their better one, and relays
  come last. In a pair that a check revealed, it isn't proved that both peers give each end the same
  kind (local, observed or discovered), on which its rank depends.
- **Relays.** A peer chooses a relay only when every direct pair on its list has failed. The list
  has every pair of offered addresses, and none is dropped. Until the choice, the list also gains
  the pair that each check or answer really took. The exception is a packet that was meant for another
  pair with at least as many discovered ends.
- **Failures.** A path fails only if its answer shows another address, the partner says that it
  won't use it, or `tries` checks in a row were sent on it and the last went unanswered for a whole
  `retry`.
- **Choosing.** The caller passes over a path that hasn't failed only once its patience has run out,
  and never one that it knows to be checked both ways. The callee chooses only a path that the caller
  has said it chose, and neither changes its choice within a round.
- **Patience.** It counts from when the caller begins each round's checks, and never runs out early.
  A caller that hasn't chosen sets a timer for it, and it runs out when that fires. From then on the
  caller chooses as soon as it knows of a path that's checked both ways and hasn't failed. A relay
  still waits for every direct pair to fail.
- **Pace.** A peer's checks are at least one `pace` apart.
- **Keeping.** When its timer fires, a peer checks its chosen path if that's due and the pace allows,
  and begins a new round if the tries have run out. No packet delays that check but an answer on that
  path, which puts it one `keepalive` later. A round ends only if the chosen path or every path has
  failed, the partner's offer begins a later one, or the peer moves.
- **Staying in reach.** When an answer puts off a check, that check is a keepalive. A keepalive of a
  direct path, or its check after a silence, is followed by one question to the best-ranked relay on
  the list, if there is one. No further try is, and nor is any check of a relay. The question doesn't
  use the pace, and its answer changes nothing in the round.
- **Moving.** When a peer is told that it has moved, it takes the new local address and begins its
  next round at once. The rule on pace holds across a move.
- **Resuming.** When a peer is told that data has resumed, a check of its path in use falls due at
  once, and no packet puts it off while that path lasts. Nothing changes if it has no path in use, or
  has sent a check of it and had no answer since. The rules on failures and pace cover that check too.
- **Neighbors.** A neighbor tells a peer the address that it saw, and relays packets unchanged to
  wherever it last heard from the recipient.

Proved of the simulated network:
- A router that's taken down is left with no openings, and makes none while it's down.
- A neighbor that's down is handed no packet.
- An outage doesn't shorten another, or take any other device down.

Where the proofs stop:
- They take the time and each packet's source as the simulation gives them, and say nothing of a
  call that panics.
- A peer can't see its own outside address, so a packet counts as coming by a direct pair if it
  comes from that pair's far end, having been sent to the near one.
- They say what a peer may do, and little about whether it gets anywhere. A peer that never chose a
  path would meet most of them. Even the rule on patience doesn't say how soon a path is checked, so
  a dead relay still holds up the next one.

Only tested:
- That an offer is made from every answer that came in time, keeps the neighbors' order, and has the
  first one's port.
- That a peer is told when its data resumes, and sends that check ahead of the data or within one
  `pace`.
- That the timer for patience fires on time, after that moment's packets and timeouts, and that
  nothing changes until the caller passes a path over. With no latency, checks that are sent at that
  very moment come too late to count. On generated networks, the time of each choice is compared with
  the packets that the caller had heard.
- That the caller learns that the callee's check was answered, and that the callee follows its choice.
- That the peers do connect: mutual neighbors become relays, and paths are checked and time out
  before the choice. All 81 pairings of router kinds are compared with a table, worked out by hand,
  of which can meet directly, with one neighbor and with several.
- That the path to fall back on stays open while better pairs are tried. On generated networks that
  lose nothing, the first round has to connect, even with many pairs and a slow pace.
- That a new offer which reaches the best relay reaches the partner too, however late a peer moves.
  That's on generated networks with no loss or outage, and openings that last two keepalives.
- That the checks which settle a path aren't taken for keepalives.
- That the peers recover from an expiry, on generated networks that lose nothing.
- That each change is applied at its time, and that nothing gets through a router that's down, in
  either direction. On generated networks, each delivered packet is compared with the outages.
- That after an outage a neighbor has forgotten the peers, and a router hands out ports from where it
  left off.
- That data flows again once the changes are over, if a new call would connect. That's on generated
  networks that lose nothing, with default timing and openings of 30s or more.
- That the rules hold in the whole simulation. An audit of the packets on the wire tests the rules
  on data, relays and pacing, and compares each failure that a peer records with what happened. It
  runs on generated networks with nested routers, loss, reordering, short openings, outages and moves.
- That the summary calls a path broken just when it should. On generated networks, it's compared with
  what became of every packet.
- That an expiry is only named under a path that had worked through that opening. On generated networks,
  that's compared with the addresses of the accepted packets, which only show the outermost openings.
- The rest of the simulated routers and network, reading a scenario, the report, and that a seed repeats a run.

Checked at run time: a scenario's names, addresses and limits, as it's read.
