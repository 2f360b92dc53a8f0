#!/usr/bin/env python3
"""A collector that mustn't start exits with the code that README.md gives, and does no harm."""
import os
import subprocess

from support import collector
from support.collector import frame, PORTS, RELEASED, TIME_LIMIT

NODE = (1, 1)
FREE_PORTS = (0, 0, 0)  # The system chooses each.


def exit_code(ports, **options):
    return subprocess.run(collector.serve_command(ports, **options), timeout=collector.TIMEOUT).returncode


# With DATA_THERE=1, it only starts in a folder that already has its data.
whole = frame((*NODE, 1), 1, NODE, 5, 0, RELEASED)
with collector.running(has_operators=True, data="elsewhere"):
    assert collector.send([whole]) == "A"

os.environ["DATA_THERE"] = "1"
assert exit_code(PORTS) == 2 and not os.path.exists("data")
with collector.running(has_operators=True, data="elsewhere"):
    assert collector.send([whole]) == "D"
del os.environ["DATA_THERE"]

# A second collector can't share the first one's data, or any of its ports.
with collector.running(has_operators=True):
    assert exit_code(FREE_PORTS) == 3
    for taken in PORTS:
        assert exit_code([port if port == taken else 0 for port in PORTS], data="other") == 1, taken
    assert exit_code(FREE_PORTS, data="other", wait="0s") == 2
    assert collector.send([frame((*NODE, 1), 1, NODE, 5, 0, TIME_LIMIT)]) == "A"
