#!/usr/bin/env python3
"""The collector is paused by SIGSTOP for longer than its wait, while a gateway keeps sending."""
import signal
import time
from concurrent.futures import ThreadPoolExecutor

from support import collector
from support.collector import frame, RELEASED, TIME_LIMIT

SESSIONS = 1000
ROUNDS = 15
NODE = (1, 1)
SILENT = (2, 1)


def sleep_until(offset):
    time.sleep(max(0, began + offset - time.monotonic()))


def keep_sending():
    """Sends a round each second, whether or not it's answered, and returns the replies."""
    with collector.connect(collector.GATEWAY_PORT) as connection:
        for position in range(1, ROUNDS + 1):
            sleep_until(position - 1)
            reason = RELEASED if position == ROUNDS else TIME_LIMIT
            connection.sendall(b"".join(frame((*NODE, n), position, NODE, 10, 0, reason) for n in range(SESSIONS)))
        return connection.makefile("rb").read(SESSIONS * ROUNDS)


with collector.running(wait="5s") as server, ThreadPoolExecutor() as pool:
    time.sleep(6)
    began = time.monotonic()
    replies = pool.submit(keep_sending)
    assert collector.send([frame((*SILENT, 0), 1, SILENT, 5, 0, TIME_LIMIT)]) == "A"
    sleep_until(1.5)
    server.send_signal(signal.SIGSTOP)
    sleep_until(9.5)
    server.send_signal(signal.SIGCONT)
    assert replies.result() == b"A" * SESSIONS * ROUNDS
    reports = collector.collect_until(lambda got: sum(it["added_up"] for it in got) == 150 * SESSIONS + 5)

found = [(it["session"]["gateway"], it["revision"], it["usage"]["is_complete"], it["usage"]["up"]) for it in reports]
assert sorted(found) == [(1, 1, True, 150)] * SESSIONS + [(2, 1, False, 5)], f"{len(found)} reports"
