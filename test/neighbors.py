#!/usr/bin/env python3
"""Checks that a member that repeats a cheap request doesn't take the built server from the rest."""
import contextlib
import socket
import sys
import threading
import time
from concurrent.futures import ThreadPoolExecutor

sys.dont_write_bytecode = True
from members import PORT, Member, block, server, timed, token


def send_and_hang_up(asn):
    with socket.create_connection(("127.0.0.1", PORT), timeout=60) as connection:
        connection.sendall(f"hello {token(asn)}\n".encode())
        assert connection.recv(100)


@contextlib.contextmanager
def repeating(request):
    has_ended = threading.Event()

    def repeat():
        while not has_ended.wait(0.005):
            request()

    with ThreadPoolExecutor() as pool:
        repeats = pool.submit(repeat)
        try:
            yield
        finally:
            has_ended.set()
        repeats.result()


def seconds_to_pass_on(announcer, reader, path):
    routes = {block(1_000_000 + i): path for i in range(100_000)}
    start = time.monotonic()
    announcer.send(f"announce {name} {path}" for name in routes)
    assert announcer.sync() == []
    reader.sync()
    assert reader.table == routes
    return time.monotonic() - start


def restless_member():
    """Routes pass about as fast while a member keeps reconnecting to a large exchange."""
    with server(4, hold_seconds=600):
        large, announcer, reader = Member(1), Member(2), Member(3)

        # The server has to look at each of these for the restless member, but sends it none.
        large.send(f"announce {block(i * 7919 % 300_000)} 1 4 not:2 not:3" for i in range(300_000))
        assert large.sync() == []
        plain = seconds_to_pass_on(announcer, reader, "2")
        with repeating(lambda: send_and_hang_up(4)):
            seconds = seconds_to_pass_on(announcer, reader, "2 100")
        assert seconds < 4 * plain + 1, (plain, seconds)


if __name__ == "__main__":
    timed(restless_member)
