# Reviews

## 2027-01-07, at 9b8dd29

**No bug found.** There are some gaps for the owner below, and the first two go against the ticket's words.

### What was tried
- 20,000 generated scenarios through the built program, with nested routers, clashing private addresses,
  loss, jitter, no latency, short openings, outages, moves and patience. None panicked. The reports' counts
  of data matched the traces, no peer accepted data before an answer had come that way, and no relay was
  chosen over a pair that was passed over. The 10,000 with no loss and ordinary timing all ended with
  data flowing. Where patience passed nothing over, the output was the same without it.
- Odd times, names, addresses and numbers. Files that were empty, cut short, doubled, nested or not UTF-8,
  a repeated key, a folder as input, and a full disk as output.
- Large calls. 10,000 neighbors, and a day of expiries or silences, each took under a second. The slowest
  was 31s, when 1,000 neighbors and 69 moves needed more ports than a router has. The largest was 1.8 GB,
  for a day in which a round fails every 140ms (`"tries": 1, "retry": "30ms"`).

### For the owner to decide
Each follows from a rule in NOTES.md or README.md. Each input is examples/patience.json, changed as given.

1. **Should a dead relay hold up the next one after patience has run out?** Make ann-home `per_endpoint`,
   give both peers a second neighbor, set patience to `0s`, and take sam down from `200ms`. The call starts
   at 4.2s, where a live relay gives 2.1s. With nine dead relays out of ten it starts at 18.2s. The ticket
   says "I'm not kept waiting for a path just because it ranks higher". NOTES.md has this as an open
   question.
2. **With no latency, should patience wait for the checks sent at its last moment?** Make bob-home
   `per_address` with `hairpin`. List ann-home after it, behind it at 10.0.0.2, as `per_endpoint`. Give both
   `"filtering": "anyone"`, and set latency to `0s` and patience to `500ms`. Bob's check at 500ms would make
   path 5 usable, but ann has just passed it over for path 9. With `501ms` she takes path 5. The ticket and
   README.md have patience run out "after any packets" at that moment, and NOTES.md makes this exception.
3. **Should README.md warn that patience can pick a path that's easier to lose?** Put bob behind ann-home,
   and give that `hairpin` and `10s` openings. Set 10% loss, seed 3, patience `0s`, and a `30s` call that's
   silent from `2s` until `14s`. One lost check makes ann choose the path through the router, which expires
   in the silence, and she loses 36 packets. Without patience she keeps the local path, and loses 21. The
   choice is what the ticket asks for. But README.md's "it doesn't make the path in use easier to lose"
   holds only if the same path is chosen.
4. **Should a silent neighbor delay an impatient caller?** Give both peers a second neighbor, set patience
   to `0s`, and take sam down from `0s`. The call starts at 2.32s, against 610ms with sam alone and up. Each
   round waits out the questions to sam before patience begins to count.
5. **Should the summary say when its path is already dead?** Make the call last `15s`, and take ann-home
   down for good from `2s`. No keepalive falls before the end, so the summary has a plain `Path:` line, as
   for a healthy call. Only the `Changes` line and the 130 packets lost each way show otherwise.
