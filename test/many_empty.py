#!/usr/bin/env python3
"""A reader skips 200,000 empty reports in a row, and then the largest empty report."""
import json
import time
from concurrent.futures import ThreadPoolExecutor

from support import collector
from support.collector import frame, RELEASED, TIME_LIMIT
from support.limits import MAX_RECORDS

SESSIONS = 200_000
READERS = 20
PROMPT = 2  # seconds
NODE = (1, 1)


def follow(after):
    """Goes on from each M until it's N. Returns the reports' numbers, that M and the slowest reply's time."""
    numbers, slowest = [], 0
    with collector.client(collector.READER_PORT) as ask:
        while True:
            asked_at = time.monotonic()
            *lines, end = ask(f"collect {after} nonempty")
            slowest = max(slowest, time.monotonic() - asked_at)
            numbers += [json.loads(line)["report"] for line in lines]
            last = int(end.removeprefix(b"end "))
            if last == after:
                return numbers, last, slowest
            after = last


with collector.running(wait="1h"):
    idle = [frame((*NODE, n), 1, NODE, 0, 0, RELEASED) for n in range(SESSIONS)]
    assert collector.send(idle) == "A" * SESSIONS
    collector.collect_until(lambda got: len(got) >= SESSIONS)
    assert collector.send([frame((*NODE, SESSIONS), 1, NODE, 1, 0, RELEASED)]) == "A"
    collector.collect_until(lambda got: len(got) >= 1, after=SESSIONS)

    numbers, last, slowest = follow(0)
    assert (numbers, last) == ([SESSIONS + 1], SESSIONS + 1)
    assert slowest < PROMPT, slowest

    # Each of these makes a portion and a gap.
    holed = [frame((*NODE, SESSIONS + 1), 2 * n + 2, NODE, 0, 0, TIME_LIMIT) for n in range(MAX_RECORDS)]
    assert collector.send(holed) == "A" * MAX_RECORDS

with collector.running(wait="1s"):
    collector.collect_until(lambda got: len(got) >= 1, after=SESSIONS + 1)
    with ThreadPoolExecutor(READERS) as pool:
        for numbers, last, _ in pool.map(follow, [SESSIONS] * READERS):
            assert (numbers, last) == ([SESSIONS + 1], SESSIONS + 2)
