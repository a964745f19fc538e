# Reviews

## 2027-01-07, at 9b8dd29

**No bug found.** There are some gaps for the owner below, and the first two go against the ticket's words.

### What was tried
- 20,000 generated scenarios through the built program, with nested routers, clashing private addresses,
  loss, jitter, no latency, short openings, outages, moves and patience. None panicked. The reports' counts
  of data matched the traces, no peer accepted data before an answer had come that way, and no relay was
  chosen over a pair that was passed over. The 10,000 with no loss and ordinary timing all ended with
  data flowing. Where patience passed nothing over, the output was the same without it.
- Odd times, names, addresses and numbers. Files that were empty, cut short, doubled, nested or not UTF-8,
  a repeated key, a folder as input, and a full disk as output.
- Large calls. 10,000 neighbors, and a day of expiries or silences, each took under a second. The slowest
  was 31s, when 1,000 neighbors and 69 moves needed more ports than a router has. The largest was 1.8 GB,
  for a day in which a round fails every 140ms (`"tries": 1, "retry": "30ms"`).

### For the owner to decide
Each follows from a rule in NOTES.md or README.md. Each input is examples/patience.json, changed as given.
The owner has since settled them: 5 is fixed, 1, 3 and 4 are documented, and 2 stays as it is.

1. **Should a dead relay hold up the next one after patience has run out?** Make ann-home `per_endpoint`,
   give both peers a second neighbor, set patience to `0s`, and take sam down from `200ms`. The call starts
   at 4.2s, where a live relay gives 2.1s. With nine dead relays out of ten it starts at 18.2s. The ticket
   says "I'm not kept waiting for a path just because it ranks higher". NOTES.md has this as an open
   question.
2. **With no latency, should patience wait for the checks sent at its last moment?** Make bob-home
   `per_address` with `hairpin`. List ann-home after it, behind it at 10.0.0.2, as `per_endpoint`. Give both
   `"filtering": "anyone"`, and set latency to `0s` and patience to `500ms`. Bob's check at 500ms would make
   path 5 usable, but ann has just passed it over for path 9. With `501ms` she takes path 5. The ticket and
   README.md have patience run out "after any packets" at that moment, and NOTES.md makes this exception.
3. **Should README.md warn that patience can pick a path that's easier to lose?** Put bob behind ann-home,
   and give that `hairpin` and `10s` openings. Set 10% loss, seed 3, patience `0s`, and a `30s` call that's
   silent from `2s` until `14s`. One lost check makes ann choose the path through the router, which expires
   in the silence, and she loses 36 packets. Without patience she keeps the local path, and loses 21. The
   choice is what the ticket asks for. But README.md's "it doesn't make the path in use easier to lose"
   holds only if the same path is chosen.
4. **Should a silent neighbor delay an impatient caller?** Give both peers a second neighbor, set patience
   to `0s`, and take sam down from `0s`. The call starts at 2.32s, against 610ms with sam alone and up. Each
   round waits out the questions to sam before patience begins to count.
5. **Should the summary say when its path is already dead?** Make the call last `15s`, and take ann-home
   down for good from `2s`. No keepalive falls before the end, so the summary has a plain `Path:` line, as
   for a healthy call. Only the `Changes` line and the 130 packets lost each way show otherwise.

## 2027-01-08, at 5f7c990

**No bug found.** This review looked where the one above didn't. Its five gaps still stand, and there are
four more below.

### What was tried
- Whether the right path is found. 4,000 generated networks with no loss, each at eight settings of latency
  and jitter up to 600ms, were compared with a separate model of the routers. The call was direct just when
  the model found a direct path. They had nested routers, clashing addresses and IPv6.
- Whether the report's lines are true. In 8,000 generated calls, the times under `Changes`, the accounts of
  timeouts and the expiries were compared with the trace, and `Recovered at` with the rounds. The one oddity
  is gap 3. No pair was listed twice with different kinds, which README.md says isn't proved.
- Changing one thing in those calls. A shorter call's trace was the start of the longer one's. Shuffling the
  silences, outages and moves changed nothing, and nor did giving the seed by `--seed`.
- Recovery, on 8,000 networks with no loss, but with jitter, other paces and keepalives, and openings from
  5s. Data flowed again whenever a new call would connect in its first round. 24 ended as in gap 1.
- Huge and tiny times in `timing`, `network`, `data_every` and `opening_lasts`, nulls, a byte order mark, odd
  options, and a file behind a link or a pipe. The 24 given cases pass.
- A day in which ann moves to a new IP address every 10s, with data every 20ms. It takes 2.4s, but 17s if
  bob-home's filtering is `known_address`.

### For the owner to decide
Each follows from a rule in NOTES.md or README.md. Each input is examples/two-homes.json, changed as given,
unless another is named. The owner has since settled them: 2 and 3 are fixed, and 1 and 4 stay as they are.

1. **Should a router's restart during the checks leave the call relayed for good?** Make the call last `10m`,
   and take ann-home down from `200ms` until `300ms`. The port that ann offered is gone, so the whole call
   goes through sam, though a new call would be direct. A restart just after a move does the same. Rule 15
   only promises a path, and a working path isn't traded for a better one.
2. **Should a peer keep its way to the neighbors open during a call?** Put bob behind ann-home at
   192.168.1.11:5000, make the call last `2m`, and move him to 10.0.0.7:5000 behind bob-home at `61s`. Data
   takes 18.52s to cross again, and ann loses 164 packets. If he moves at `16s`, it takes 2.32s and she loses
   one. The local path doesn't renew her opening to sam, so his new offer can't reach her until her keepalive
   has failed.
3. **Should the report name an expiry under a path that never used that opening?** In gap 2, the local path
   has the line `At 30.36s, ann-home's opening 203.0.113.1:40000 expired after 30s idle.` It reads as if that
   broke the path, which worked until 61s. Without the move there's no such line. It appears because ann's
   packets for bob's old address leave the home, and NOTES.md counts those as on the path in use.
4. **Should a relay that's too slow for its keepalive be dropped, and then chosen again?** In
   examples/relay.json, set latency to `438ms`, so that the relay's round trip is just over `tries` times
   `retry`. The relay carries data, but is written off at each keepalive, and ann gets 350 packets through in
   the minute. With `437ms` she gets 520. The report does say `7 answers came too late`.
