#!/usr/bin/env python3
"""Checks what large configs, large routes and members that don't read cost the built server."""
import contextlib
import sys
import time

sys.dont_write_bytecode = True
from rig.member import Member, seconds_to_pass_on
from rig.routes import MANY_HOPS, block
from rig.server import peak_megabytes, server
from rig.timing import timed


def seconds_with_config(names, **each_member):
    with server(2, each_member=each_member):
        return seconds_to_pass_on(Member(1), Member(2), names, "1 7")


def long_lists_in_config():
    """Routes pass about as fast when any of the config's lists has 100,000 items or more."""
    names = [block(i) for i in range(100_000)]
    networks = list(range(10, 500_000))
    only_listed = [{"within": names, "then": {"prefer": 100}}, {"then": "reject"}]
    cases = {"may_announce": {"may_announce": names}, "within": {"policy": only_listed}}
    for condition in ("from", "through", "origin"):
        cases[condition] = {"policy": [{condition: networks, "then": "reject"}]}
    plain = seconds_with_config(names)
    times = {name: seconds_with_config(names, **settings) for name, settings in cases.items()}
    assert max(times.values()) < 4 * plain + 1, (plain, times)


def departure_from_full_server(part):
    """A member can leave while another is behind, whichever part of a third's routes is large."""
    bulk = " ".join(map(part.format, range(100, 480))) + " only:3 only:4"
    with server(4, {"STET_MEMORY": "64M"}):
        leaver, stayer, reader, slow = Member(1), Member(2), Member(3), Member(4)
        leaver.announce(map(block, range(100_000, 101_000)), f"1{MANY_HOPS} only:4")
        count = 0
        while not leaver.sync() + stayer.sync():
            names = [block(count + i) for i in range(200)]
            leaver.announce(names, "1")
            stayer.announce(names, f"2 7 {bulk}")
            count += len(names)
        reader.sync()
        slow.sync()
        slow.send(["table"] * 10)
        time.sleep(0.2)
        leaver.close()
        time.sleep(0.2)
        Member(1).sync()
        reader.sync()
        assert all(route.startswith("2 7") for route in reader.table.values())
        assert len(reader.table) >= count - 200
        slow.close()


def flood_without_reading(line):
    """Whatever members send while they're behind, they keep their sessions, and cost 2 MB each."""
    count = 6
    with server(1 + count, {"STET_MEMORY": "64M"}) as process:
        watcher = Member(1)
        senders = {asn: Member(asn) for asn in range(2, 2 + count)}
        for asn, sender in senders.items():
            sender.send([f"announce 200.{asn}.0.0/16 {asn}"])
            sender.sync()
        watcher.announce(map(block, range(3000)), "1" + MANY_HOPS)
        watcher.sync()
        peak_before = peak_megabytes(process)
        for sender in senders.values():
            sender.socket.settimeout(0.2)
            with contextlib.suppress(TimeoutError, ConnectionError):
                for _ in range(16):
                    sender.send([line] * ((1 << 20) // len(line)))
        watcher.sync()
        growth = peak_megabytes(process) - peak_before
        assert growth < 2 * count, f"grew by {growth:.0f} MB"
        assert len(watcher.table) == count, watcher.table
        for sender in senders.values():
            sender.close()


if __name__ == "__main__":
    timed(long_lists_in_config)
    for part in ("{}", "label:{}", "not:{}", "only:{}"):
        timed(departure_from_full_server, part)
    for line in ("withdraw 192.0.2.0/24", "announce 2001:db8::/32 9", "sync", "table"):
        timed(flood_without_reading, line)
