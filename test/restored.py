#!/usr/bin/env python3
"""After a backup is restored, a reader that does as README.md says has just what the collector has."""
import shutil

from support import collector
from support.collector import frame, RELEASED

NODE = (1, 1)


def close_sessions(sessions, report_count):
    """Sends whole sessions, each a number and its bytes, and returns all the reports from `collect 0`."""
    frames = [frame((*NODE, number), 1, NODE, up, 0, RELEASED) for number, up in sessions]
    with collector.running(wait="1h") as server:
        assert collector.send(frames) == "A" * len(frames)
        reports = collector.collect_until(lambda got: len(got) >= report_count)
        server.terminate()
        assert server.wait(10) == 0
    return [(it["report"], it["session"]["number"], it["added_up"]) for it in reports]


assert close_sessions([(1, 10)], 1) == [(1, 1, 10)]
shutil.copytree("data", "backup")
assert close_sessions([(2, 20)], 2) == [(1, 1, 10), (2, 2, 20)]

shutil.rmtree("data")
shutil.move("backup", "data")
assert close_sessions([(3, 30), (4, 40)], 3) == [(1, 1, 10), (2, 3, 30), (3, 4, 40)]
