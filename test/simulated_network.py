#!/usr/bin/env python3
"""Eight simulated gateways send troubled traffic, and send it all again after the collector is killed."""
import re
import subprocess

from support import collector


def simulate():
    output = subprocess.check_output(
        [collector.PROGRAM, "simulate", "--to", f"127.0.0.1:{collector.GATEWAY_PORT}",
         "--gateways", "8", "--sessions", "5000"], text=True, timeout=collector.TIMEOUT)
    return {name: int(count) for name, count in re.findall(r"(\w+) (\d+)", output)}


with collector.running(wait="1h"):
    first = simulate()
assert first["accepted"] > 25_000 and first["duplicates"] > 0 and first["overlaps"] > 0, first

with collector.running(wait="1s") as server:
    assert simulate() == {
        "accepted": 0,
        "duplicates": first["accepted"] + first["duplicates"],
        "overlaps": first["overlaps"],
        "up": 0,
        "down": 0,
    }

    reports = collector.collect_until(lambda got: sum(r["added_up"] for r in got) >= first["up"])
    latest = {tuple(report["session"].values()): report["usage"] for report in reports}
    for direction in ["up", "down"]:
        assert sum(report[f"added_{direction}"] for report in reports) == first[direction]
        assert sum(usage[direction] for usage in latest.values()) == first[direction]
    portions = [portion for usage in latest.values() for portion in usage["portions"]]
    assert sum(portion["last"] - portion["first"] + 1 for portion in portions) == first["accepted"]

    server.terminate()
    assert server.wait(10) == 0
