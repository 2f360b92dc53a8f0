#!/usr/bin/env python3
"""Sends the largest sessions that the limits allow, in the shapes that make the largest reports."""
import json
from concurrent.futures import ThreadPoolExecutor

from support import collector
from support.collector import frame, HANDOVER, RELEASED, TIME_LIMIT
from support.limits import MAX_BYTES, MAX_NODE, MAX_NUMBER, MAX_RECORDS

READERS = 20
WHOLE, HOLED, DISPUTED = [(*MAX_NODE, number) for number in range(3)]

whole = [frame(WHOLE, n, MAX_NODE, MAX_BYTES, MAX_BYTES, HANDOVER, MAX_NUMBER) for n in range(1, MAX_RECORDS)]
whole.append(frame(WHOLE, MAX_RECORDS, MAX_NODE, MAX_BYTES, MAX_BYTES, RELEASED))
holed = [frame(HOLED, MAX_NUMBER - 2 * n, MAX_NODE, MAX_BYTES, MAX_BYTES, HANDOVER, MAX_NUMBER) for n in range(MAX_RECORDS)]
disputed = [frame(DISPUTED, 1 + n // 100, MAX_NODE, MAX_BYTES - n, MAX_BYTES, TIME_LIMIT) for n in range(MAX_RECORDS)]

with collector.running(wait="1h"):
    with ThreadPoolExecutor() as pool:
        replies = list(pool.map(collector.send, [whole, holed, disputed]))
    assert replies == ["A" * MAX_RECORDS, "A" * MAX_RECORDS, ("A" + "O" * 99) * (MAX_RECORDS // 100)]

    # A full session takes no new part or rival, but still knows the records that it has.
    new_part = frame(WHOLE, MAX_RECORDS + 1, MAX_NODE, 1, 1, RELEASED)
    new_rival = frame(DISPUTED, 1, MAX_NODE, 1, 1, RELEASED)
    assert collector.send([new_part, new_rival, whole[0], disputed[1]]) == "QQDO"

with collector.running(wait="1s"):
    reports = collector.collect_until(lambda got: len(got) >= 3)

    # These readers don't all fit in memory at once, so they have to be given turns.
    for after, report in enumerate(reports):
        line, end = collector.agreed_reply(collector.READER_PORT, f"collect {after}", READERS)
        assert json.loads(line) == report and end == b"end %d\n" % (after + 1)

usage = {tuple(report["session"].values()): report["usage"] for report in reports}
assert len(reports) == 3
assert usage[WHOLE]["is_complete"] and len(usage[WHOLE]["portions"]) == MAX_RECORDS
assert usage[WHOLE]["up"] == usage[HOLED]["down"] == MAX_RECORDS * MAX_BYTES
assert len(usage[HOLED]["gaps"]) == MAX_RECORDS + 1
assert sum(len(overlap["rivals"]) for overlap in usage[DISPUTED]["overlaps"]) == 99_000
