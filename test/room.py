#!/usr/bin/env python3
"""Checks that members that fill the built server leave each other member its part of the room."""
import itertools
import sys

sys.dont_write_bytecode = True
from rig.exchange import expect_last_members_part, fall_behind, small_exchange
from rig.member import Member
from rig.routes import BULKS
from rig.timing import timed


def changes_beside_a_leak(label_count, least_leaked):
    leak = "1" + "".join(f" label:{i}" for i in range(label_count))
    with small_exchange() as exchange:
        names = exchange.new_blocks(150)
        exchange.expect_accepted(2, names[:100], "2 8")
        assert len(exchange.fill(1, leak)) > least_leaked
        for at, route in ((0, "2 9"), (50, "2 8 not:4"), (100, "2 8")):
            exchange.members[1].announce(exchange.new_blocks(500), leak)
            exchange.expect_accepted(2, names[at : at + 50], route)
        for asn, heard in ((3, names), (4, names[:50] + names[100:])):
            table = exchange.members[asn].table
            expected = {name: "2 9" if name in names[:50] else "2 8" for name in heard}
            assert {name: table[name] for name in names if name in table} == expected


def large_member_beside_a_leak():
    with small_exchange() as exchange:
        names = exchange.new_blocks(20_000)
        exchange.expect_accepted(2, names, "2 8")
        exchange.fill(1, "1")
        exchange.expect_accepted(2, names, "2 9")
        assert exchange.fill(2, "2 8")
        exchange.expect_accepted(4, exchange.new_blocks(50), "4")


def adds_routes(exchange, asn, route):
    exchange.fill(asn, route)


def enlarges_routes(exchange, asn, route):
    exchange.announce(asn, exchange.fill(asn, asn)[:5000], route)


def leaves_penalties(exchange, asn, route):
    for _ in range(3):
        exchange.send(asn, [f"withdraw {name}" for name in exchange.fill(asn, route)])
    exchange.fill(asn, route)


def leaves_holes(exchange, asn, route):
    """The memory that's freed is in pieces, which the later routes can't use."""
    names = exchange.fill(asn, route)
    exchange.send(asn, [f"withdraw {name}" for name in names[::2]])
    exchange.fill(asn, f"{asn}{BULKS['labels']}")


def narrows_routes(exchange, asn, route):
    names = exchange.fill(asn, f"{route} not:10")
    for shut_out in (11, 12, 13):
        exchange.announce(asn, names, f"{route} not:{shut_out}")


def reconnects(exchange, asn, route):
    for _ in range(2):
        exchange.fill(asn, route)
        exchange.members[asn].send(["dance"])
        assert exchange.members[asn].lines.read().endswith("bye bad-line\n")
        exchange.members[asn] = Member(asn)
    exchange.fill(asn, route)


GREEDS = {
    each.__name__: each
    for each in (
        adds_routes, enlarges_routes, leaves_penalties, leaves_holes, narrows_routes, reconnects
    )
}


def last_members_part(count, greed, bulk, megabytes=64):
    """However all the others take room, the last member has nearly all that README.md promises."""
    with small_exchange(count, megabytes) as exchange:
        for asn in range(1, count):
            GREEDS[greed](exchange, asn, f"{asn}{BULKS[bulk]}")
        expect_last_members_part(exchange, megabytes)


def part_beside_short_suppressions():
    with small_exchange(4, 70, damping={"reuse_at": 1900}) as exchange:
        exchange.unused = (f"10.0.{i >> 8}.{i & 255}/32" for i in itertools.count())
        for asn in (1, 2, 3):
            narrows_routes(exchange, asn, asn)
        exchange.expect_accepted(4, exchange.new_blocks(2327), 4)


def replaced_routes_fill_the_common_room():
    """The memory that a slow member keeps alive leaves less for a leak, and not for the parts."""
    with small_exchange() as exchange:
        names = exchange.new_blocks(1000)
        exchange.expect_accepted(1, names, "1 8" + BULKS["labels"])
        slow = fall_behind(exchange, 3)
        exchange.expect_accepted(1, names, "1 9" + BULKS["labels"])
        exchange.fill(1, "1" + BULKS["labels"])
        exchange.expect_accepted(4, exchange.new_blocks(2000), "4")
        slow.close()


def last_resort():
    """Replacements that add nothing are refused before they'd use up the memory to leave with."""
    with small_exchange() as exchange:
        names = exchange.fill(1, "1 8" + BULKS["labels"])
        slow = fall_behind(exchange, 3)
        assert 0 < len(exchange.announce(1, names, "1 9" + BULKS["labels"])) < len(names)
        exchange.members[1].close()
        exchange.members[2].read_until_empty()
        slow.close()


if __name__ == "__main__":
    timed(changes_beside_a_leak, 0, 30_000)
    timed(changes_beside_a_leak, 300, 2000)
    timed(large_member_beside_a_leak)
    timed(replaced_routes_fill_the_common_room)
    timed(last_resort)
    for bulk in BULKS:
        timed(last_members_part, 4, "adds_routes", bulk)
    for count in (2, 10):
        timed(last_members_part, count, "adds_routes", "nothing")
    timed(last_members_part, 4, "enlarges_routes", "a long label")
    for greed in ("leaves_penalties", "narrows_routes", "reconnects"):
        for bulk in ("nothing", "a long label"):
            timed(last_members_part, 4, greed, bulk)
    for count in (2, 4):
        timed(last_members_part, count, "leaves_holes", "not")
    # At these sizes, the tables that hold the suppressed routes have just doubled.
    for megabytes in (60, 70):
        timed(last_members_part, 4, "narrows_routes", "nothing", megabytes)
    timed(part_beside_short_suppressions)
