#!/usr/bin/env python3
"""Checks that routes that were withheld from a member don't show when their announcer goes."""
import sys

sys.dont_write_bytecode = True
from rig.member import Member
from rig.server import reload, server
from rig.timing import timed


def lines_for_departure(routes, ending):
    """Returns what member 2 is sent when member 1, which has announced these routes, goes."""
    with server(2, hold_seconds=600) as process:
        leaver, reader = Member(1), Member(2)
        leaver.send(f"announce {route}" for route in routes)
        assert leaver.sync() == reader.sync() == []
        if ending == "removed":
            assert reload(process, 2, without=[1], hold_seconds=600) == "reloaded"
        else:
            leaver.close()
        lines = [reader.lines.readline() for _ in reader.table]
        reader.send(["sync"])
        assert reader.lines.readline() == "synced\n"
        return lines


def from_ten(number):
    return f"10.{number >> 8}.{number & 255}.0/24"


def withheld_between_two(ending):
    first, last = ["192.0.2.0/24 1"], ["198.51.100.0/24 1"]
    secrets = [f"{from_ten(i)} 1 not:2" for i in range(5000)]
    plain = lines_for_departure(first + last, ending)
    assert len(plain) == 2 and lines_for_departure(first + secrets + last, ending) == plain


def withheld_after_each(ending):
    def routes(secret_count):
        for i in range(5000):
            yield f"{from_ten(10 * i)} 1"
            yield from (f"{from_ten(10 * i + 1 + k)} 1 not:2" for k in range(secret_count))

    plain = lines_for_departure(routes(0), ending)
    assert len(plain) == 5000
    for secret_count in (1, 4, 9):
        assert lines_for_departure(routes(secret_count), ending) == plain, secret_count


if __name__ == "__main__":
    for ending in ("closes", "removed"):
        timed(withheld_between_two, ending)
        timed(withheld_after_each, ending)
