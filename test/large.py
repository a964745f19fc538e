#!/usr/bin/env python3
# Runs long calls and crowded networks through the built program, $PROGRAM. Each function whose name
# begins with test_ is run.
import json
import os
import subprocess

# Behind this many more routers, a peer is seen at 30 IP addresses, so there are 31 * 31 direct pairs.
DEEP = 29


def report(neighbor_count, mapping, call, inner_routers=0, opening_lasts="30s", **rest):
    """Runs a call between two homes, and returns its report. `rest` is more of the scenario."""
    names = [f"n{i}" for i in range(neighbor_count)]
    router = {"opening_lasts": opening_lasts, "mapping": mapping}
    scenario = {
        "routers": [
            {"name": "ann-home", "address": "203.0.113.1", **router},
            {"name": "bob-home", "address": "198.51.100.1", **router},
        ],
        "neighbors": [
            {"name": name, "address": f"198.18.{i // 256}.{i % 256}:3478"}
            for i, name in enumerate(names)
        ],
        "caller": {"name": "ann", "address": "10.0.0.1:1", "behind": "ann-home", "neighbors": names},
        "callee": {"name": "bob", "address": "10.0.0.2:1", "behind": "bob-home", "neighbors": names},
        "call": call,
        **rest,
    }
    for side, peer in enumerate([scenario["caller"], scenario["callee"]], 1):
        for i in range(inner_routers):
            name, behind = f"{peer['name']}-{i}", peer["behind"]
            scenario["routers"].append(
                {"name": name, "address": f"10.{side}.{i}.1", "behind": behind, **router}
            )
            scenario["neighbors"].append(
                {"name": f"by-{name}", "address": f"10.{side}.{i}.2:3478", "behind": behind}
            )
            peer.update(behind=name, neighbors=peer["neighbors"] + [f"by-{name}"])
    command = [os.environ["PROGRAM"], "-"]
    return subprocess.run(
        command, input=json.dumps(scenario), text=True, stdout=subprocess.PIPE, check=True
    ).stdout


def expect_text(output, text):
    assert text in output, f"expected {text!r} in a report that ends:\n{output[-1000:]}"


def expect_no_text(output, text):
    assert text not in output, f"didn't expect {text!r} in a report that ends:\n{output[-1000:]}"


def expect_count(output, text, expected):
    count = output.count(text)
    assert count == expected, f"expected {text!r} {expected} times, and not {count}"


def test_a_day_of_data_loses_nothing():
    output = report(1, "shared", {"lasts": "24h", "data_every": "20ms"})
    expect_text(output, "Data from ann: 4319898 delivered, 0 lost")


def test_a_lossy_day_keeps_recovering():
    output = report(1, "shared", {"lasts": "24h"}, network={"loss_percent": 50})
    assert output.count("Recovered at") > 100


def test_times_of_many_thousand_years_work():
    call = {"lasts": "36000y", "data_every": "30000y"}
    output = report(1, "shared", call, timing={"keepalive": "36000y"})
    expect_text(output, "Data from ann: 0 delivered, 1 lost")


def test_a_crowd_of_neighbors_adds_no_pairs():
    output = report(10_000, "shared", {"lasts": "1m"})
    expect_text(output, "  4. Chosen: ann 203.0.113.1:40000 (observed)")


def test_one_port_is_offered_though_each_neighbor_sees_another():
    for count in [30, 1000, 10_000]:
        output = report(count, "per_endpoint", {"lasts": "10m"})
        expect_text(output, "  5. Chosen: relay through n0")
        expect_text(output, "ann had it checked both ways, and used it from 2.1s.")


def test_the_relay_waits_for_every_pair_even_with_no_patience():
    call = {"lasts": "10m"}
    output = report(1, "per_endpoint", call, inner_routers=DEEP)
    expect_text(output, "  962. Chosen: relay through n0")
    assert report(1, "per_endpoint", call, inner_routers=DEEP, timing={"patience": "0s"}) == output


def test_with_no_patience_the_last_pair_is_chosen_before_any_times_out():
    output = report(1, "shared", {"lasts": "10m"}, inner_routers=DEEP, timing={"patience": "0s"})
    expect_text(output, "  961. Chosen: ann 203.0.113.1:40000 (observed)")
    expect_text(output, "ann passed it over")
    expect_no_text(output, "timed out")


def test_patience_starts_afresh_at_each_of_a_days_moves():
    moves = [
        {"name": "ann", "at": f"{t}s", "address": "10.0.0.1:1", "behind": "ann-home"}
        for t in range(10, 86_400, 10)
    ]
    output = report(1, "shared", {"lasts": "24h", "moves": moves}, timing={"patience": "800ms"})
    expect_count(output, "ann passed it over", 2 * (len(moves) + 1))


def test_data_crosses_after_each_of_a_days_moves_and_outages():
    # Ann moves every 10s, and Bob's router and the neighbor restart in between. Bob only notices a
    # restart at his keepalive, so the call goes on for another minute.
    moves = [
        {"name": "ann", "at": f"{t}s", "address": f"10.0.1.{t // 10 % 200}:1", "behind": "ann-home"}
        for t in range(10, 86_400, 10)
    ]
    outages = [
        {"name": name, "from": f"{t}s", "until": f"{t + 1}s"}
        for name in ["bob-home", "n0"]
        for t in range(5, 86_390, 10)
    ]
    output = report(1, "shared", {"lasts": "1441m", "moves": moves[::-1], "outages": outages})
    expect_count(output, "Data had crossed both ways", len(moves) + len(outages))


def test_a_partner_skips_the_rounds_of_a_peer_that_moves_too_fast():
    # Ann never has time to make an offer, so Bob skips all of those rounds but the last, and the
    # first, which he begins when his own checks fail.
    moves = [{"name": "ann", "at": f"{t}ms", "address": "1.1.1.1:1"} for t in range(5000, 105_000)]
    output = report(1, "shared", {"lasts": "2m", "moves": moves})
    expect_count(output, "bob never joined it.", len(moves) - 2)
    expect_count(output, "Data had crossed both ways", len(moves))


def test_a_new_offer_gets_through_after_a_day_on_the_last_pair():
    moves = [{"name": "ann", "at": "24h", "address": "1.1.1.1:1"}]
    call = {"lasts": "1450m", "data_every": "1s", "moves": moves}
    output = report(1, "shared", call, inner_routers=DEEP)
    expect_text(output, "bob left the path at ")
    expect_no_text(output, "lost the path")


def test_an_opening_that_reuses_a_port_is_not_blamed():
    # Every packet of data makes a new opening, until each router has been through all of its ports
    # twice. Only the first two openings ever worked, though later ones have the same ports. The
    # outage puts the routers out of step, or those would meet again.
    outages = [{"name": "bob-home", "from": "10s", "until": "20s"}]
    call = {"lasts": "20h", "data_every": "500ms", "outages": outages}
    output = report(1, "shared", call, opening_lasts="300ms", timing={"keepalive": "24h"})
    expect_count(output, "expired after", 2)
    expect_text(output, "Last path, broken when the call ended")


for name, test in list(globals().items()):
    if name.startswith("test_"):
        print(name, flush=True)
        test()
