"""Runs the built collector, and speaks its protocols as README.md describes them."""
import contextlib
import json
import os
import socket
import struct
import subprocess
import time
from concurrent.futures import ThreadPoolExecutor

PROGRAM = os.environ["PROGRAM"]
GATEWAY_PORT = int(os.environ["PORT"])
READER_PORT = GATEWAY_PORT + 1
OPERATOR_PORT = GATEWAY_PORT + 2
PORTS = (GATEWAY_PORT, READER_PORT, OPERATOR_PORT)
TIMEOUT = 120
MEMORY = "128M"  # The least that README.md asks for.

TIME_LIMIT, VOLUME_LIMIT, HANDOVER, RELEASED, DROPPED = range(1, 6)


def serve_command(ports, wait=None, data=None):
    """The ports are for gateways, for readers and, if there's a third, for operators."""
    addresses = [f"127.0.0.1:{port}" for port in ports]
    options = dict(zip(["--gateways", "--readers", "--operators"], addresses)) | {"--wait": wait, "--data": data}
    return [PROGRAM, "serve", *(word for name, value in options.items() if value for word in (name, value))]


@contextlib.contextmanager
def running(wait=None, has_operators=False, memory=MEMORY, data=None):
    """Kills the collector at the end of the block, unless it has already stopped."""
    ports = PORTS if has_operators else PORTS[:2]
    server = subprocess.Popen(
        serve_command(ports, wait, data), stdout=subprocess.PIPE, env={**os.environ, "STET_MEMORY": memory})
    try:
        for _ in ports:
            assert server.stdout.readline().startswith(b"listening"), "it didn't start"
        yield server
    finally:
        server.kill()
        server.wait()


def connect(port):
    return socket.create_connection(("127.0.0.1", port), TIMEOUT)


def frame(session, position, node, up, down, reason, next_gateway=0):
    return struct.pack(">H6IQQBI", 0xD501, *session, position, *node, up, down, reason, next_gateway)


def send(frames):
    """Returns the replies."""
    replies = []
    with connect(GATEWAY_PORT) as connection:
        incoming = connection.makefile("rb")
        for start in range(0, len(frames), 5000):
            batch = frames[start:start + 5000]
            connection.sendall(b"".join(batch))
            replies.append(incoming.read(len(batch)).decode())
    return "".join(replies)


@contextlib.contextmanager
def client(port):
    """Connects as a reader or an operator. Gives a function that sends a request and returns the reply's lines."""
    with connect(port) as connection, connection.makefile("rb") as incoming:
        def ask(request):
            connection.sendall(f"{request}\n".encode())
            lines = [incoming.readline()]
            while lines[-1].startswith(b"{"):
                lines.append(incoming.readline())
            return tuple(lines)

        yield ask


def agreed_reply(port, request, clients):
    """Has this many clients ask at once, and returns the reply, which has to be the same for all."""
    def ask_alone(_):
        with client(port) as ask:
            return ask(request)

    with ThreadPoolExecutor(clients) as pool:
        replies = set(pool.map(ask_alone, range(clients)))
    assert len(replies) == 1, [reply[-1] for reply in replies]
    return replies.pop()


def collect_until(is_done, after=0):
    """Returns all the reports after that number, once is_done is true of them."""
    reports = []
    deadline = time.monotonic() + TIMEOUT
    with client(READER_PORT) as ask:
        while True:
            *lines, end = ask(f"collect {after + len(reports)}")
            reports += map(json.loads, lines)
            assert end == b"end %d\n" % (after + len(reports)), end
            if not lines:
                if is_done(reports):
                    return reports
                assert time.monotonic() < deadline, "the reports didn't come"
                time.sleep(0.2)
