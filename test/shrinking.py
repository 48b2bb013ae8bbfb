#!/usr/bin/env python3
"""Checks that the room which members give back is there for others on the built server."""
import sys
import time

sys.dont_write_bytecode = True
from rig.exchange import expect_last_members_part, small_exchange
from rig.routes import BULKS
from rig.timing import timed


def part_beside_tables_that_shrank(count, greedy):
    """Members take turns to fill the room and give nearly all of it back."""
    with small_exchange(count, damping={"half_life_seconds": 1}) as exchange:
        for asn in range(1, greedy + 1):
            exchange.send(asn, [f"withdraw {name}" for name in exchange.fill(asn, asn)[1:]])
            time.sleep(5.5)  # until the penalties are forgotten
        for asn in range(1, count):
            exchange.fill(asn, f"{asn}{BULKS['labels']}")
        expect_last_members_part(exchange)


if __name__ == "__main__":
    timed(part_beside_tables_that_shrank, 2, 1)
    timed(part_beside_tables_that_shrank, 4, 3)
