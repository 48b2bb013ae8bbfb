#!/usr/bin/env python3
"""Draws cases as draws.py does, in which members fall behind, or all announce at once."""
import random
import sys

sys.dont_write_bytecode = True
from rig.drawing import DOUBT, CountedExchange, drawn_steps
from rig.member import announce_at_once
from rig.server import server
from rig.timing import timed

# What a member that's far behind may take beyond README.md's counts, out of the 2 MB that it says to
# add for each. Up to 30 members fit in the routes' own slack. See the open question in NOTES.md.
UNCOUNTED = 250_000


def drawn_restart(seed):
    """Members fill the common room all at once, with blocks of their own or the same ones."""
    rng = random.Random(seed)
    count, megabytes = rng.choice((3, 10, 30, 60)), rng.randint(150, 300)
    with server(count, {"STET_MEMORY": f"{megabytes}M"}, hold_seconds=600):
        exchange = CountedExchange(count, megabytes)
        common = exchange.common - (count * UNCOUNTED if count > 30 else 0)
        size = int(common / exchange.size("1") / count)
        shared = exchange.new_blocks(int(size * rng.choice((0, 0.5, 1))))
        names = {asn: shared + exchange.new_blocks(size - len(shared)) for asn in exchange.members}
        assert not announce_at_once(exchange.members, lambda asn: (f"{n} {asn}" for n in names[asn]))

        # None of that came out of the parts.
        more = exchange.new_blocks(int((exchange.part + DOUBT) * 0.98 / exchange.size("1")))
        assert not announce_at_once(exchange.members, lambda asn: (f"{n} {asn}" for n in more))


if __name__ == "__main__":
    for seed in range(6):
        timed(drawn_steps, seed, True)
        timed(drawn_restart, seed)
