#!/usr/bin/env python3
"""Checks the reserve while penalties are forgotten. It waits a lot, so the gate leaves it out.

After `stet build`, run it from tmp/ as: PROGRAM=./main PORT=1790 ../slow/forgotten.py
"""
import pathlib
import sys
import time

sys.dont_write_bytecode = True
sys.path.insert(0, str(pathlib.Path(__file__).resolve().parent.parent / "test"))
from rig.exchange import fall_behind, small_exchange
from rig.routes import BULKS
from rig.timing import timed


def forgotten_blocks_fill_the_server():
    """A member that's behind keeps blocks that the room no longer counts, and others can leave."""
    with small_exchange(3, damping={"half_life_seconds": 1}) as exchange:
        exchange.expect_accepted(1, exchange.new_blocks(1000), "1" + BULKS["hops"])
        slow = fall_behind(exchange, 3)
        for _ in range(8):
            exchange.send(1, [f"withdraw {name}" for name in exchange.fill(1, "1")])
            time.sleep(4.5)
        exchange.members[1].close()
        exchange.members[2].read_until_empty()
        slow.close()


if __name__ == "__main__":
    timed(forgotten_blocks_fill_the_server)
