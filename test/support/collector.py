"""Runs the built collector, and speaks its protocols as README.md describes them."""
import contextlib
import json
import os
import socket
import struct
import subprocess
import time

PROGRAM = os.environ["PROGRAM"]
GATEWAY_PORT = int(os.environ["PORT"])
READER_PORT = GATEWAY_PORT + 1
OPERATOR_PORT = GATEWAY_PORT + 2
TIMEOUT = 120
MEMORY = "128M"  # The least that README.md asks for.

TIME_LIMIT, VOLUME_LIMIT, HANDOVER, RELEASED, DROPPED = range(1, 6)


@contextlib.contextmanager
def running(wait, has_operators=False, memory=MEMORY):
    """Kills the collector at the end of the block, unless it has already stopped."""
    operators = ["--operators", f"127.0.0.1:{OPERATOR_PORT}"] if has_operators else []
    server = subprocess.Popen(
        [PROGRAM, "serve", "--gateways", f"127.0.0.1:{GATEWAY_PORT}",
         "--readers", f"127.0.0.1:{READER_PORT}", "--wait", wait, *operators],
        stdout=subprocess.PIPE, env={**os.environ, "STET_MEMORY": memory})
    try:
        for _ in range(3 if has_operators else 2):
            assert server.stdout.readline().startswith(b"listening"), "it didn't start"
        yield server
    finally:
        server.kill()
        server.wait()


def frame(session, position, node, up, down, reason, next_gateway=0):
    return struct.pack(">H6IQQBI", 0xD501, *session, position, *node, up, down, reason, next_gateway)


def send(frames):
    """Returns the replies."""
    replies = []
    with socket.create_connection(("127.0.0.1", GATEWAY_PORT), TIMEOUT) as connection:
        incoming = connection.makefile("rb")
        for start in range(0, len(frames), 5000):
            batch = frames[start:start + 5000]
            connection.sendall(b"".join(batch))
            replies.append(incoming.read(len(batch)).decode())
    return "".join(replies)


def first_line(after):
    """Returns the first line of the reply to `collect`."""
    with socket.create_connection(("127.0.0.1", READER_PORT), TIMEOUT) as connection:
        connection.sendall(b"collect %d\n" % after)
        return connection.makefile("rb").readline()


@contextlib.contextmanager
def client(port):
    """Gives a function that sends a request, always on one connection, and returns the reply's lines."""
    with socket.create_connection(("127.0.0.1", port), TIMEOUT) as connection:
        incoming = connection.makefile("rb")
        yield lambda request: exchange(connection, incoming, request)


def exchange(connection, incoming, request):
    connection.sendall(f"{request}\n".encode())
    lines = [incoming.readline()]
    while lines[-1].startswith(b"{"):
        lines.append(incoming.readline())
    return tuple(lines)


def operate(request):
    """Returns the lines of the reply to an operator's request."""
    with socket.create_connection(("127.0.0.1", OPERATOR_PORT), TIMEOUT) as connection:
        return exchange(connection, connection.makefile("rb"), request)


def collect_until(is_done):
    """Returns all the reports, once is_done is true of them."""
    reports = []
    deadline = time.monotonic() + TIMEOUT
    with socket.create_connection(("127.0.0.1", READER_PORT), TIMEOUT) as connection:
        incoming = connection.makefile("rb")
        while True:
            seen = len(reports)
            connection.sendall(b"collect %d\n" % seen)
            while (line := incoming.readline()).startswith(b"{"):
                reports.append(json.loads(line))
            assert line == b"end %d\n" % len(reports), line
            if len(reports) == seen:
                if is_done(reports):
                    return reports
                assert time.monotonic() < deadline, "the reports didn't come"
                time.sleep(0.2)
