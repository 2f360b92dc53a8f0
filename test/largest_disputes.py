#!/usr/bin/env python3
"""Operators list the largest page of disputes, and show and settle the largest sessions."""
import json

from support import collector
from support.collector import frame, HANDOVER, RELEASED

RECORDS = 100_000
OPERATORS = 6
BYTES = 10**13
BIG = 2**32 - 1
NODE = (BIG, BIG)
CROWDED, PAIRED, HOLED = [(*NODE, number) for number in range(3)]


def claim(session, position, up=BYTES):
    return frame(session, position, NODE, up, BYTES, HANDOVER, BIG)


def words(session):
    return " ".join(map(str, session))


def ask_at_once(request):
    """Returns the JSON lines that every operator got."""
    *lines, end = collector.agreed_reply(collector.OPERATOR_PORT, request, OPERATORS)
    assert end == b"end\n", end
    return [json.loads(line) for line in lines]


crowded = [claim(CROWDED, 1 + n // 101, BYTES - n % 101) for n in range(RECORDS)]
paired = [claim(PAIRED, 2 + n // 2 * 2, BYTES - n % 2) for n in range(RECORDS)]
holed = [frame(HOLED, BIG, NODE, 0, 0, RELEASED)] + [claim(HOLED, BIG - 2 * n) for n in range(RECORDS - 1)]

with collector.running(wait="1h"):
    for records in [crowded, paired, holed]:
        assert set(collector.send(records)) == {"A", "O"}

with collector.running(wait="1s", has_operators=True):
    for report in collector.collect_until(lambda got: len(got) >= 3):
        session = report["session"]
        assert ask_at_once(f"show {words(session.values())}") == [
            {"session": session, "is_open": False, "revision": 1, "usage": report["usage"]}]

    page = ask_at_once("disputes")
    assert [(it["position"], len(it["claims"])) for it in page] == [(n, 101) for n in range(1, 101)]

    # These sessions are full. The last one loses its end, so all of it is searched for another.
    assert ask_at_once(f"disputes {words(PAIRED)} {BIG}")[0]["position"] == BIG
    with collector.client(collector.OPERATOR_PORT) as ask:
        for session, choice in [(CROWDED, "1 101 of 101"), (PAIRED, "2 2 of 2"), (HOLED, f"{BIG} 2 of 2")]:
            assert ask(f"settle {words(session)} {choice}") == (b"ok\n",)
    assert ask_at_once(f"disputes {words(PAIRED)} {BIG}") == []

    revised = collector.collect_until(lambda got: len(got) >= 6)[3:]
    assert sorted((it["session"]["number"], it["added_up"]) for it in revised) == [(0, -100), (1, -1), (2, BYTES)]
