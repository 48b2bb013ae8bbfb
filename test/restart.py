#!/usr/bin/env python3
"""Has all the members of the built server connect and announce at once, as after a restart."""
import sys
import time
from concurrent.futures import ThreadPoolExecutor

sys.dont_write_bytecode = True
from rig.member import Member, announce_at_once
from rig.routes import block
from rig.server import busy_seconds, server
from rig.timing import timed

B = "203.0.113.0/24"


def seconds_after_a_restart(count, pause, withhold_after):
    """Returns how long the last `synced` takes, and how long a newly withheld route takes to go.

    The first is the server's own time, so that it doesn't depend on what else is running.
    """
    with server(count + 2, hold_seconds=600) as process, ThreadPoolExecutor() as pool:
        owner = Member(count + 2)
        owner.send([f"announce {B} {count + 2}"])
        members = {asn: Member(asn) for asn in range(1, count + 1)}
        bystander = Member(count + 1)
        bystander.read()
        time.sleep(pause)

        def withhold():
            time.sleep(withhold_after)
            sent_at = time.monotonic()
            owner.send([f"announce {B} {count + 2} not:{count + 1}"])
            while B in bystander.table:
                bystander.read()
            return time.monotonic() - sent_at

        withholding = pool.submit(withhold)
        names = [block(i) for i in range(300)]
        assert not announce_at_once(members, lambda asn: (f"{name} {asn} 65000" for name in names))
        return busy_seconds(process), withholding.result()


def new_members_are_served_promptly(count, withhold_after):
    settled, _ = seconds_after_a_restart(count, 15, withhold_after)
    new, withdrawal = seconds_after_a_restart(count, 0, withhold_after)
    print(f"{settled=:.1f} {new=:.1f} {withdrawal=:.1f}")
    assert withdrawal < 2 and new < 1.7 * settled


def sized_server_refuses_nothing(count, size, megabytes):
    with server(count, {"STET_MEMORY": f"{megabytes}M"}, hold_seconds=600):
        members = {asn: Member(asn) for asn in range(1, count + 1)}
        refusals = announce_at_once(
            members, lambda asn: (f"{block(asn * size + i)} {asn}" for i in range(size))
        )
        assert not refusals, f"{len(refusals)} were refused"
        for member in members.values():
            assert member.sync() == [] and len(member.table) == (count - 1) * size
            member.table.clear()


if __name__ == "__main__":
    timed(new_members_are_served_promptly, 100, 1)
    timed(sized_server_refuses_nothing, 10, 20_000, 790)
