#!/usr/bin/env python3
"""Asks the built server why, when it's large or busy."""
import itertools
import sys
import time

sys.dont_write_bytecode = True
from rig.member import Member
from rig.routes import block
from rig.server import reload, server
from rig.timing import repeating, timed

B = "192.0.2.0/24"


def announce_others(member, count):
    member.announce(map(block, range(count)), "1")
    assert member.sync() == []


def read_reply(member):
    """Applies the updates that come first, and expects none among the reply's lines."""
    while (words := member.read()) is None:
        pass
    lines = []
    while words != ["end"]:
        lines.append(" ".join(words))
        words = member.read()
        assert words is not None, "an update came inside a reply"
    return lines


def chosen_follows_updates(size, count):
    """Member 1's route and member 3's policy keep changing while member 3 asks."""
    short, long, other = "1 8", "1 8 9 9", "2 8 9"
    accepted = "{} " + B + " {} prefer:100 rule:none"
    replies = [
        [accepted.format("chosen", short), accepted.format("beaten", other)],
        [accepted.format("chosen", other), accepted.format("beaten", long)],
        [accepted.format("chosen", other), f"rejected {B} {short} rule:1"],
        [accepted.format("chosen", other), f"rejected {B} {long} rule:1"],
    ]
    with server(5, hold_seconds=600) as process:
        announcer, second, asker = Member(1), Member(2), Member(3)
        announce_others(announcer, size)
        for member, path in ((announcer, short), (second, other)):
            member.send([f"announce {B} {path}"])
            member.sync()
        paths = itertools.cycle([long, short])
        policies = itertools.cycle([[{"from": [1], "then": "reject"}], []])
        reloads = []

        def switch_route():
            announcer.send(f"announce {B} {next(paths)}" for _ in range(101))

        def switch_policy():
            entries = {3: {"policy": next(policies)}}
            assert reload(process, 5, hold_seconds=600, entries=entries) == "reloaded"
            reloads.append(entries)
            time.sleep(0.5)  # On a slow machine, the asker needs this to get through its updates.

        asked, seen = 0, set()
        with repeating(switch_route), repeating(switch_policy):
            deadline = time.monotonic() + 60
            while asked < count or len(reloads) < 4 or len(seen) < len(replies):
                assert time.monotonic() < deadline, (asked, len(reloads), seen)
                asker.send([f"why {B}"])
                reply = read_reply(asker)
                assert reply[0] == accepted.format("chosen", asker.table[B])
                seen.add(replies.index(reply))
                asked += 1


def seconds_to_ask(asker, count):
    start = time.monotonic()
    asker.send([f"why {B}"] * count + ["sync"])
    for _ in range(count):
        assert read_reply(asker) == [f"chosen {B} 1 prefer:100 rule:none"]
    assert asker.read() == ["synced"]
    return time.monotonic() - start


def other_blocks_cost_nothing(size):
    with server(5, hold_seconds=600):
        announcer, asker = Member(1), Member(3)
        announcer.send([f"announce {B} 1"])
        assert announcer.sync() == asker.sync() == []
        alone = seconds_to_ask(asker, 10_000)
        announce_others(announcer, size)
        assert seconds_to_ask(asker, 1000) < 5
        among_many = seconds_to_ask(asker, 10_000)
        print(f"10,000 replies: {alone=:.2f} {among_many=:.2f}")
        assert among_many < 3 * alone + 0.5


def longest_reply(count):
    """Every other member has a route of the greatest length, far more than a socket holds."""
    with server(count + 1):
        asker = Member(count + 1)
        announcers, expected = [], []
        for asn in range(1, count + 1):
            path = f"{asn}" + " 4000000000" * 369
            announcers.append(Member(asn))
            announcers[-1].send([f"announce {B} {path} only:{count + 1}"])
            assert announcers[-1].sync() == []
            expected.append(f"{'beaten' if expected else 'chosen'} {B} {path} prefer:100 rule:none")
        asker.send([f"why {B}"] * 20)
        for _ in range(20):
            assert read_reply(asker) == expected


if __name__ == "__main__":
    timed(chosen_follows_updates, 200_000, 1000)
    timed(other_blocks_cost_nothing, 200_000)
    timed(longest_reply, 200)
