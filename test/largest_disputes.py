#!/usr/bin/env python3
"""Operators list the largest page of disputes, and show and settle the largest sessions."""
import json
import time

from support import collector
from support.collector import frame, DROPPED, HANDOVER, RELEASED, TIME_LIMIT
from support.limits import MAX_BYTES, MAX_NODE, MAX_NUMBER, MAX_RECORDS

OPERATORS = 6
CROWDED, PAIRED, HOLED = [(*MAX_NODE, number) for number in range(3)]


def claim(session, position, up=MAX_BYTES):
    return frame(session, position, MAX_NODE, up, MAX_BYTES, HANDOVER, MAX_NUMBER)


def words(session):
    return " ".join(map(str, session))


def ask_at_once(request):
    """Returns the JSON lines that every operator got."""
    *lines, end = collector.agreed_reply(collector.OPERATOR_PORT, request, OPERATORS)
    assert end == b"end\n", end
    return [json.loads(line) for line in lines]


crowded = [claim(CROWDED, 1 + n // 101, MAX_BYTES - n % 101) for n in range(MAX_RECORDS)]
paired = [claim(PAIRED, 2 + n // 2 * 2, MAX_BYTES - n % 2) for n in range(MAX_RECORDS)]
holed = [frame(HOLED, MAX_NUMBER, MAX_NODE, 0, 0, RELEASED)]
holed += [claim(HOLED, MAX_NUMBER - 2 * n) for n in range(MAX_RECORDS - 1)]

with collector.running(wait="1h"):
    for records in [crowded, paired, holed]:
        assert set(collector.send(records)) == {"A", "O"}

with collector.running(wait="1s", has_operators=True):
    for report in collector.collect_until(lambda got: len(got) >= 3):
        session = report["session"]
        assert ask_at_once(f"show {words(session.values())}") == [
            {"session": session, "is_open": False, "revision": 1, "usage": report["usage"]}]

    page = ask_at_once("disputes")
    assert [(it["position"], len(it["claims"])) for it in page] == [(n, 101) for n in range(1, 101)]

    # These sessions are full. The last one loses its end, and has no other.
    assert ask_at_once(f"disputes {words(PAIRED)} {MAX_NUMBER}")[0]["position"] == MAX_NUMBER
    with collector.client(collector.OPERATOR_PORT) as ask:
        for session, choice in [(CROWDED, "1 101 of 101"), (PAIRED, "2 2 of 2"), (HOLED, f"{MAX_NUMBER} 2 of 2")]:
            assert ask(f"settle {words(session)} {choice}") == (b"ok\n",)
    assert ask_at_once(f"disputes {words(PAIRED)} {MAX_NUMBER}") == []

    revised = collector.collect_until(lambda got: len(got) >= 6)[3:]
    assert sorted((it["session"]["number"], it["added_up"]) for it in revised) == [(0, -100), (1, -1), (2, MAX_BYTES)]

# This full session loses a false end at its first position, so all of it is searched for the true one.
with collector.running(has_operators=True, data="false_end"):
    def record(position, up, reason):
        return frame((1, 1, 1), position, (1, 1), up, 0, reason)

    middle = [record(n, 10, TIME_LIMIT) for n in range(2, 99_999)]
    assert collector.send(middle + [record(99_999, 10, RELEASED), record(1, 10, DROPPED)]) == "A" * 99_999
    assert collector.send([record(1, 11, TIME_LIMIT), record(1, 12, TIME_LIMIT)]) == "OQ"
    time.sleep(3)
    with collector.client(collector.READER_PORT) as ask:
        assert ask("collect 0") == (b"end 0\n",)
    with collector.client(collector.OPERATOR_PORT) as ask:
        assert ask("settle 1 1 1 1 2 of 2") == (b"ok\n",)

    (report,) = collector.collect_until(lambda got: len(got) >= 1)
    assert (report["report"], report["revision"], report["added_up"]) == (1, 1, 999_991)
    usage = report["usage"]
    assert usage["is_complete"] and len(usage["portions"]) == 1 and usage["up"] == 999_991
