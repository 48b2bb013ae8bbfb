#!/usr/bin/env python3
"""Checks that a member that repeats a cheap request doesn't take the built server from the rest."""
import socket
import sys

sys.dont_write_bytecode = True
from rig.member import Member, seconds_to_pass_on
from rig.routes import block
from rig.server import PORT, server, token
from rig.timing import repeating, timed


def send_and_hang_up(asn, lines=""):
    with socket.create_connection(("127.0.0.1", PORT), timeout=60) as connection:
        connection.sendall(f"hello {token(asn)}\n{lines}".encode())
        assert connection.recv(100)


def restless_members():
    """Routes pass about as fast at a large exchange, whichever request a member keeps repeating."""
    with server(6, hold_seconds=600):
        large, announcer, reader, restless = Member(1), Member(2), Member(3), Member(4)

        # The server has to look at each route for members 4, 5 and 6, but sends them none.
        shuffled = (block(i * 7919 % 300_000) for i in range(300_000))
        large.send(f"announce {name} 1 4 5 6 not:2 not:3" for name in shuffled)
        assert large.sync() == restless.sync() == []
        flap = f"announce {block(0)} 4 only:1\nwithdraw {block(0)}\nsync"
        requests = {
            "sync": restless.sync,
            "table": lambda: restless.expect_table({}),
            "flap": lambda: restless.ask(flap, "synced"),
            "second session": lambda: send_and_hang_up(4),
            "bad token": lambda: send_and_hang_up(7),
            "reconnect": lambda: send_and_hang_up(5),
            "reconnect with a bad line": lambda: send_and_hang_up(6, "dance\n"),
        }
        names = [block(1_000_000 + i) for i in range(100_000)]
        plain = seconds_to_pass_on(announcer, reader, names, "2 4 5 6")
        times = {}
        for origin, (name, request) in enumerate(requests.items(), 100):
            with repeating(request):
                times[name] = seconds_to_pass_on(announcer, reader, names, f"2 4 5 6 {origin}")
        assert max(times.values()) < 4 * plain + 1, (plain, times)


if __name__ == "__main__":
    timed(restless_members)
