#!/usr/bin/env python3
"""Sends the largest sessions that the limits allow, in the shapes that make the largest reports."""
import json
from concurrent.futures import ThreadPoolExecutor

from support import collector
from support.collector import frame, HANDOVER, RELEASED, TIME_LIMIT

RECORDS = 100_000
READERS = 20
BYTES = 10**13
BIG = 2**32 - 1
NODE = (BIG, BIG)
WHOLE, HOLED, DISPUTED = [(*NODE, number) for number in range(3)]

whole = [frame(WHOLE, n, NODE, BYTES, BYTES, HANDOVER, BIG) for n in range(1, RECORDS)]
whole.append(frame(WHOLE, RECORDS, NODE, BYTES, BYTES, RELEASED))
holed = [frame(HOLED, BIG - 2 * n, NODE, BYTES, BYTES, HANDOVER, BIG) for n in range(RECORDS)]
disputed = [frame(DISPUTED, 1 + n // 100, NODE, BYTES - n, BYTES, TIME_LIMIT) for n in range(RECORDS)]

with collector.running(wait="1h"):
    with ThreadPoolExecutor() as pool:
        replies = list(pool.map(collector.send, [whole, holed, disputed]))
    assert replies == ["A" * RECORDS, "A" * RECORDS, ("A" + "O" * 99) * (RECORDS // 100)]

    # A full session takes no new part or rival, but still knows the records that it has.
    new_part = frame(WHOLE, RECORDS + 1, NODE, 1, 1, RELEASED)
    new_rival = frame(DISPUTED, 1, NODE, 1, 1, RELEASED)
    assert collector.send([new_part, new_rival, whole[0], disputed[1]]) == "QQDO"

with collector.running(wait="1s"):
    reports = collector.collect_until(lambda got: len(got) >= 3)

    # These readers don't all fit in memory at once, so they have to be given turns.
    for after, report in enumerate(reports):
        line, end = collector.agreed_reply(collector.READER_PORT, f"collect {after}", READERS)
        assert json.loads(line) == report and end == b"end %d\n" % (after + 1)

usage = {tuple(report["session"].values()): report["usage"] for report in reports}
assert len(reports) == 3
assert usage[WHOLE]["is_complete"] and len(usage[WHOLE]["portions"]) == RECORDS
assert usage[WHOLE]["up"] == usage[HOLED]["down"] == RECORDS * BYTES
assert len(usage[HOLED]["gaps"]) == RECORDS + 1
assert sum(len(overlap["rivals"]) for overlap in usage[DISPUTED]["overlaps"]) == 99_000
