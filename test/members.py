#!/usr/bin/env python3
"""Checks the built server with many members, large tables, long lines and slow readers."""
import contextlib
import socket
import sys
import time

sys.dont_write_bytecode = True
from rig.member import Member, join_far_behind
from rig.routes import MANY_HOPS, block
from rig.server import server
from rig.timing import timed


def many_members(count, blocks_each):
    with server(count):
        members = {asn: Member(asn) for asn in range(1, count + 1)}
        routes = {}
        for asn, member in members.items():
            own = [block(asn * blocks_each + i) for i in range(blocks_each)]
            member.announce(own, asn)
            routes.update(dict.fromkeys(own, str(asn)))
        for member in members.values():
            assert member.sync() == []
        for asn, member in members.items():
            member.expect_table({name: path for name, path in routes.items() if path != str(asn)})


def large_table(size):
    """Member 3 reads nothing while the table comes and goes, which mustn't hold up member 2."""
    with server(4, hold_seconds=600):
        announcer, reader, slow = Member(1), Member(2), Member(3)
        routes = {block(i): f"1 {100 + i}" for i in range(size)}
        announcer.send(f"announce {name} {path}" for name, path in routes.items())
        assert announcer.sync() == []
        reader.expect_table(routes)
        Member(4).expect_table(routes)
        announcer.close()
        reader.read_until_empty()
        slow.expect_table({})


def longest_lines(count):
    with server(2):
        announcer, reader = Member(1), Member(2)
        routes = {}
        for name in map(block, range(count)):
            room = 4096 - len(f"announce {name} 1 10")
            routes[name] = "1" + " 3" * (room // 2) + (" 100" if room % 2 else " 10")
        announcer.send(f"announce {name} {path}" for name, path in routes.items())
        assert announcer.sync() == []
        reader.expect_table(routes)


def full_server():
    """A server that's out of memory refuses routes, and can still withdraw those that it has."""
    with server(2, {"STET_MEMORY": "64M"}):
        announcer, reader = Member(1), Member(2)
        routes, refusals = {}, []
        while not refusals:
            batch = [block(len(routes) + i) for i in range(5000)]
            announcer.announce(batch, "1")
            routes.update(dict.fromkeys(batch, "1"))
            refusals = announcer.sync()
        for word, name, reason in refusals:
            assert (word, reason) == ("refused", "server-full")
            del routes[name]
        reader.sync()
        assert reader.table == routes
        announcer.close()
        reader.read_until_empty()


def stalled_members(count):
    """Members that all stop reading can't use up the memory that's needed to withdraw routes."""
    with server(2 + count, {"STET_MEMORY": "200M"}):
        announcer, reader = Member(1), Member(2)
        stalled = [Member(3 + i) for i in range(count)]
        # These routes fill the stalled members' sockets.
        announcer.announce(map(block, range(2000)), "1" + MANY_HOPS)
        while not announcer.sync():
            reader.sync()
            announcer.send(f"announce {block(len(reader.table) + i)} 1" for i in range(1000))
        reader.sync()
        announcer.close()
        reader.read_until_empty()
        for member in stalled:
            member.close()
        Member(1).expect_table({})


def behind_member(behavior):
    """Member 1 has far more updates waiting than its socket holds. Only speaking keeps it in."""
    hold = 2
    with server(2, hold_seconds=hold):
        behind, watcher = Member(1), Member(2)
        own_route = [f"announce {block(0)} 1"]
        routes = {block(i): "2" + MANY_HOPS for i in range(1, 6000)}
        for name, path in routes.items():
            watcher.send([f"announce {name} {path}"])
            spoke_at = time.monotonic()
            behind.send(own_route)
        watcher.sync()
        while watcher.table and time.monotonic() < spoke_at + 2.5 * hold:
            time.sleep(0.05)
            if behavior == "speaks":
                behind.send(own_route)
            elif behavior == "reads":
                with contextlib.suppress(ConnectionResetError):
                    behind.socket.recv(64 << 10)
            watcher.sync()
        if behavior == "speaks":
            assert watcher.table == {block(0): "1"}
            for _ in routes:
                behind.send(own_route)
                watcher.send(["withdraw 192.0.2.0/24"])
                behind.read()
            assert behind.table == routes
        else:
            assert watcher.table == {}
            assert hold <= time.monotonic() - spoke_at < hold + 1.5


def busy_session():
    """A member isn't silent just because its session is still working through its earlier lines."""
    with server(1, hold_seconds=2):
        member = Member(1)
        member.announce(map(block, range(100_000)), "1")
        assert member.sync() == []
        member.send(["table"] * 400)
        for _ in range(400):
            assert member.read() == ["end"]
            member.send(["withdraw 192.0.2.0/24"])
        assert member.sync() == []


def sends_before_reading():
    """A member may send more than its socket holds, and close its side, before it reads anything."""
    with server(2):
        announcer = Member(1)
        routes = {block(i): "1" + MANY_HOPS for i in range(6000)}
        announcer.send(f"announce {name} {path}" for name, path in routes.items())
        assert announcer.sync() == []
        sender = Member(2)
        sender.send(["sync"] + ["withdraw 192.0.2.0/24" + " " * 4000] * 3000 + ["table"])
        sender.socket.shutdown(socket.SHUT_WR)
        time.sleep(0.2)
        replies = []
        while replies[-1:] != [["end"]]:
            replies += filter(None, [sender.read()])
        assert len(replies) == len(routes) + 2 and sender.table == routes


def many_replies_owed():
    """Lines past the limit on replies only wait, and those after a bad one needn't be read."""
    with server(2):
        announcer = Member(1)
        announcer.announce(map(block, range(6000)), "1" + MANY_HOPS)
        assert announcer.sync() == []
        sender = Member(2)
        names = [block(i) for i in range(11_000)]
        sender.announce(names, "9")
        time.sleep(0.2)
        assert sender.sync() == [["refused", name, "wrong-first-network"] for name in names]
        sender.send(["table", "dance"] + ["sync" + " " * 4000] * 5000)
        assert sender.lines.read().endswith("\nend\nbye bad-line\n")


def unread_input():
    """A member isn't silent just because the server has no room for its lines."""
    with server(4, hold_seconds=2):
        behind, watcher = join_far_behind()
        behind.send(["sync"] * 30_000)
        for _ in range(16):
            time.sleep(0.5)
            behind.send(["sync"])
            assert watcher.sync() == [] and watcher.table == {"192.0.2.0/24": "1"}
        behind.close()


if __name__ == "__main__":
    timed(many_members, 100, 50)
    timed(large_table, 100_000)
    timed(longest_lines, 2000)
    timed(full_server)
    timed(stalled_members, 200)
    timed(busy_session)
    timed(sends_before_reading)
    timed(many_replies_owed)
    timed(unread_input)
    for behavior in ("does nothing", "reads", "speaks"):
        timed(behind_member, behavior)
