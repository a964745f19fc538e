#!/usr/bin/env python3
# Runs long calls and crowded networks through the built program, $PROGRAM.
import json
import os
import subprocess


def report(neighbor_count, mapping, call, inner_routers=0, opening_lasts="30s", **rest):
    names = [f"n{i}" for i in range(neighbor_count)]
    router = {"opening_lasts": opening_lasts, "mapping": mapping}
    scenario = {
        "routers": [
            {"name": "ann-home", "address": "203.0.113.1", **router},
            {"name": "bob-home", "address": "198.51.100.1", **router},
        ],
        "neighbors": [
            {"name": name, "address": f"198.18.{i // 256}.{i % 256}:3478"}
            for i, name in enumerate(names)
        ],
        "caller": {"name": "ann", "address": "10.0.0.1:1", "behind": "ann-home", "neighbors": names},
        "callee": {"name": "bob", "address": "10.0.0.2:1", "behind": "bob-home", "neighbors": names},
        "call": call,
        **rest,
    }
    for side, peer in enumerate([scenario["caller"], scenario["callee"]], 1):
        for i in range(inner_routers):
            name, behind = f"{peer['name']}-{i}", peer["behind"]
            scenario["routers"].append(
                {"name": name, "address": f"10.{side}.{i}.1", "behind": behind, **router}
            )
            scenario["neighbors"].append(
                {"name": f"by-{name}", "address": f"10.{side}.{i}.2:3478", "behind": behind}
            )
            peer.update(behind=name, neighbors=peer["neighbors"] + [f"by-{name}"])
    command = [os.environ["PROGRAM"], "-"]
    return subprocess.run(
        command, input=json.dumps(scenario), text=True, stdout=subprocess.PIPE, check=True
    ).stdout


day = report(1, "shared", {"lasts": "24h", "data_every": "20ms"})
assert "Data from ann: 4319898 delivered, 0 lost" in day, day

lossy_day = report(1, "shared", {"lasts": "24h"}, network={"loss_percent": 50})
assert lossy_day.count("Recovered at") > 100

crowd = report(10_000, "shared", {"lasts": "1m"})
assert "  4. Chosen: ann 203.0.113.1:40000 (observed)" in crowd, crowd

# Each neighbor sees a different port, and only one of those is offered.
for count in [30, 1000, 10_000]:
    many_ports = report(count, "per_endpoint", {"lasts": "10m"})
    assert "  5. Chosen: relay through n0" in many_ports, many_ports[-1000:]
    assert "ann had it checked both ways, and used it from 2.1s." in many_ports, many_ports

# Each peer is seen at 30 IP addresses, so there are 31 * 31 direct pairs to fail first.
many_pairs = report(1, "per_endpoint", {"lasts": "10m"}, inner_routers=29)
assert "  962. Chosen: relay through n0" in many_pairs, many_pairs[-1000:]

ages = report(1, "shared", {"lasts": "36000y", "data_every": "30000y"}, timing={"keepalive": "36000y"})
assert "Data from ann: 0 delivered, 1 lost" in ages, ages

# Ann moves every 10s for a day, and Bob's router and the neighbor restart in between. Bob only
# notices a restart at his keepalive, so the call goes on for another minute.
moves = [
    {"name": "ann", "at": f"{t}s", "address": f"10.0.1.{t // 10 % 200}:1", "behind": "ann-home"}
    for t in range(10, 86_400, 10)
]
outages = [
    {"name": name, "from": f"{t}s", "until": f"{t + 1}s"}
    for name in ["bob-home", "n0"]
    for t in range(5, 86_390, 10)
]
restless = report(1, "shared", {"lasts": "1441m", "moves": moves[::-1], "outages": outages})
assert restless.count("Data had crossed both ways") == len(moves) + len(outages), restless[-1000:]

# She moves too fast to make an offer, so Bob skips all of those rounds but the last, and the first,
# which he begins when his own checks fail.
moves = [{"name": "ann", "at": f"{t}ms", "address": "1.1.1.1:1"} for t in range(5000, 105_000)]
hurried = report(1, "shared", {"lasts": "2m", "moves": moves})
assert hurried.count("bob never joined it.") == len(moves) - 2, hurried[-1000:]
assert hurried.count("Data had crossed both ways") == len(moves), hurried[-1000:]

# Only the last of 31 * 31 direct pairs works, and no patience is left for the others. If none
# works, the relay still waits for them all.
at_once = {"patience": "0s"}
impatient = report(1, "shared", {"lasts": "10m"}, inner_routers=29, timing=at_once)
assert "  961. Chosen: ann 203.0.113.1:40000 (observed)" in impatient, impatient[-1000:]
assert "ann passed it over" in impatient and "timed out" not in impatient, impatient[-1000:]
assert report(1, "per_endpoint", {"lasts": "10m"}, inner_routers=29, timing=at_once) == many_pairs

# Ann moves every 10s for a day, and her patience starts afresh each time.
moves = [
    {"name": "ann", "at": f"{t}s", "address": "10.0.0.1:1", "behind": "ann-home"}
    for t in range(10, 86_400, 10)
]
roaming = report(1, "shared", {"lasts": "24h", "moves": moves}, timing={"patience": "800ms"})
assert roaming.count("ann passed it over") == 2 * (len(moves) + 1), roaming[-1000:]

# After a day on the last of 31 * 31 direct pairs, Ann's offer still finds Bob through the relay.
moves = [{"name": "ann", "at": "24h", "address": "1.1.1.1:1"}]
call = {"lasts": "1450m", "data_every": "1s", "moves": moves}
late = report(1, "shared", call, inner_routers=29)
assert "bob left the path at " in late and "lost the path" not in late, late[-1000:]

# Every packet of data makes a new opening, until each router has been through all of its ports twice.
# Only the first two openings ever worked, though later ones have the same ports. The outage puts the
# routers out of step, or those would meet again.
outages = [{"name": "bob-home", "from": "10s", "until": "20s"}]
call = {"lasts": "20h", "data_every": "500ms", "outages": outages}
forgetful = report(1, "shared", call, opening_lasts="300ms", timing={"keepalive": "24h"})
assert forgetful.count("expired after") == 2, forgetful[-1000:]
assert "Last path, broken when the call ended" in forgetful, forgetful[-1000:]
