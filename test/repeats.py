#!/usr/bin/env python3
"""Checks that a member that announces large routes again can't freeze the built server."""
import sys

sys.dont_write_bytecode = True
from rig.exchange import Exchange
from rig.member import Member
from rig.server import SMALL, hang_up, server
from rig.timing import timed

B = "203.0.113.0/24"
LABELS = "1" + "".join(f" label:{i}" for i in range(400))


def expect_clean_exit(process, exchange, watcher):
    """Everything goes with its announcer, and the server still takes a join and a reload."""
    assert not exchange.send(2, [f"withdraw {B}"])
    for asn in (1, 2):
        exchange.members[asn].close()
    watcher.read_until_empty()
    Member(4).read_until_empty()
    assert hang_up(process) == "reloaded"


def repeats_change_nothing():
    with server(4, SMALL, hold_seconds=600) as process:
        exchange = Exchange(3)
        exchange.expect_accepted(2, [B], "2")
        names = exchange.new_blocks(1700)
        for _ in range(6):  # `Member.read` fails on an update that changes nothing.
            assert not exchange.announce_in_batches(1, names, LABELS)
            assert len(exchange.members[3].table) == 1701
        expect_clean_exit(process, exchange, exchange.members[3])


def repeats_on_a_full_server(word, count):
    route = "1" + "".join(" " + word.format(i) for i in range(count))
    with server(4, SMALL, hold_seconds=600):
        exchange = Exchange(3)
        exchange.expect_accepted(2, [B], "2")
        names = exchange.fill(1, route)
        for _ in range(5):
            assert not exchange.announce_in_batches(1, names, route)
        assert not exchange.announce_in_batches(2, exchange.new_blocks(1000), "2")
        assert B in exchange.members[3].table
        exchange.expect_accepted(2, [B], "2 not:3")
        assert B not in exchange.members[3].table


def replacements_beside_a_stalled_member():
    with server(4, SMALL, hold_seconds=600) as process:
        exchange = Exchange(3)
        exchange.expect_accepted(2, [B], "2")
        names = exchange.new_blocks(1700)
        assert not exchange.announce_in_batches(1, names, LABELS)
        stalled = exchange.members.pop(3)
        for last in (500, 501, 502):
            exchange.announce_in_batches(1, names, LABELS.replace(":399", f":{last}"))
        expect_clean_exit(process, exchange, stalled)


if __name__ == "__main__":
    timed(repeats_change_nothing)
    timed(repeats_on_a_full_server, "3", 2000)
    timed(repeats_on_a_full_server, "label:community-{}", 100)
    timed(replacements_beside_a_stalled_member)
