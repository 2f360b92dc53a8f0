#!/usr/bin/env python3
"""Settling away false ends takes about as long as settling claims that aren't ends."""
import json
import random
import time

from support import collector
from support.collector import frame, DROPPED, TIME_LIMIT

NODE = (1, 1)
STALL = 2  # The seconds that one slow sync may add to either side.


def compare(numbers, length, disputed):
    """Fills two sessions, of which the first has a false end at each disputed position, and settles
    both in that order. They take turns, so that a busy machine slows them alike."""
    seconds = dict.fromkeys(numbers, 0)
    is_disputed = set(disputed)
    for number, reason in zip(numbers, [DROPPED, TIME_LIMIT]):
        session = (*NODE, number)
        firsts = [frame(session, n, NODE, 10, 0, reason if n in is_disputed else TIME_LIMIT) for n in range(1, length + 1)]
        rivals = [frame(session, n, NODE, 11, 0, TIME_LIMIT) for n in disputed]
        assert collector.send(firsts + rivals) == "A" * length + "O" * len(disputed)

    with collector.client(collector.OPERATOR_PORT) as ask:
        for position in disputed:
            for number in numbers:
                asked_at = time.monotonic()
                assert ask(f"settle 1 1 {number} {position} 2 of 2") == (b"ok\n",)
                seconds[number] += time.monotonic() - asked_at

        assert ask("disputes") == (b"end\n",)
        for number in numbers:
            shown = json.loads(ask(f"show 1 1 {number}")[0])
            assert shown["is_open"] and not shown["usage"]["is_complete"]
            assert shown["usage"]["up"] == 10 * length + len(disputed)
            assert shown["usage"]["gaps"] == [{"kind": "end", "after": length, "before": None}]

    with_ends, without = seconds.values()
    assert with_ends < 2 * without + STALL, f"{with_ends:.1f} s with false ends, and {without:.1f} s without"


with collector.running(wait="1h", has_operators=True):
    # Wherever the false ends lie in a long session, and in whatever order they're settled.
    draw = random.Random(1)
    for trial, arrange in enumerate([list.sort, list.sort, list.reverse, draw.shuffle]):
        length = draw.randint(20_000, 40_000)
        disputed = sorted(draw.sample(range(draw.randint(1, length - 1000), length), 1000))
        arrange(disputed)
        compare((10 + trial, 20 + trial), length, disputed)

    compare((1, 2), 20_000, range(1, 20_001))
