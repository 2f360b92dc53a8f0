#!/usr/bin/env python3
"""The limits on connections are those that README.md gives, and its advice serves 100 gateways."""
import contextlib
import subprocess

from support import collector
from support.collector import frame, RELEASED

LIMIT = 85
INVALID = frame((1, 1, 1), 0, (1, 1), 0, 0, RELEASED)  # It's answered, and leaves no session behind.

with collector.running(wait="1h", has_operators=True), contextlib.ExitStack() as connections:
    for port, request, reply, refusal in [
        (collector.GATEWAY_PORT, INVALID, b"I", b""),
        (collector.READER_PORT, b"collect 0\n", b"end 0\n", b"error try_later\n"),
        (collector.OPERATOR_PORT, b"disputes\n", b"end\n", b"error try_later\n"),
    ]:
        for count in range(LIMIT + 1):
            connection = connections.enter_context(collector.connect(port))
            connection.sendall(request)
            received = connection.makefile("rb").read(len(reply) if count < LIMIT else None)
            assert received == (reply if count < LIMIT else refusal), (port, count, received)

with collector.running(wait="1h", has_operators=True, memory="160M"):
    subprocess.run(
        [collector.PROGRAM, "simulate", "--to", f"127.0.0.1:{collector.GATEWAY_PORT}",
         "--gateways", "100", "--sessions", "20000", "--seed", "2"], check=True, timeout=collector.TIMEOUT)
