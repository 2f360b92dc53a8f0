#!/usr/bin/env python3
"""The limits on connections are those that README.md gives, and its advice serves 100 gateways."""
import contextlib
import subprocess

from support import collector
from support.collector import frame, RELEASED, TIME_LIMIT

NODE = (1, 1)
INVALID = frame((*NODE, 1), 0, NODE, 0, 0, RELEASED)  # It's answered, and leaves no session behind.


def overfill(connections, port, requests, reply, refusal):
    """Sends each request on a connection of its own, which stays open. Only the last is refused."""
    for count, request in enumerate(requests, 1):
        connection = connections.enter_context(collector.connect(port))
        connection.sendall(request)
        is_last = count == len(requests)
        received = connection.makefile("rb").read(None if is_last else len(reply))
        assert received == (refusal if is_last else reply), (port, count, received)


with collector.running(has_operators=True), contextlib.ExitStack() as connections:
    overfill(connections, collector.GATEWAY_PORT, [INVALID] * 86, b"I", b"")
    overfill(connections, collector.READER_PORT, [b"collect 0\n"] * 86, b"end 0\n", b"error try_later\n")
    overfill(connections, collector.OPERATOR_PORT, [b"disputes\n"] * 86, b"end\n", b"error try_later\n")

with collector.running(data="no_operators"), contextlib.ExitStack() as connections:
    beginnings = [frame((n, 1, 1), 1, (n, 1), 5, 0, TIME_LIMIT) for n in range(1, 130)]
    overfill(connections, collector.GATEWAY_PORT, beginnings, b"A", b"")

with collector.running(wait="1h", has_operators=True, memory="160M"):
    subprocess.run(
        [collector.PROGRAM, "simulate", "--to", f"127.0.0.1:{collector.GATEWAY_PORT}",
         "--gateways", "100", "--sessions", "20000", "--seed", "2"], check=True, timeout=collector.TIMEOUT)
