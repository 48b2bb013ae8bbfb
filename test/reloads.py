#!/usr/bin/env python3
"""Reloads the built server when it's full, large or busy."""
import itertools
import signal
import sys
import time
from concurrent.futures import ThreadPoolExecutor

sys.dont_write_bytecode = True
from rig.exchange import Exchange
from rig.member import Member
from rig.routes import block
from rig.server import SMALL, hang_up, reload, server, write_files
from rig.timing import timed


def listing(count):
    return {"may_announce": ["0.0.0.0/0"] + [block(i) for i in range(count)]}


def unsent_path(count):
    """The server has to look at a route with this path for each member, but sends it to none."""
    return " ".join(map(str, range(1, count + 1)))


def stopping_a_leak():
    with server(4, SMALL) as process:
        exchange = Exchange(4)
        leaked = exchange.fill(1, "1")
        assert reload(process, 5).startswith("reload failed: ")
        assert reload(process, 4) == "reloaded"
        assert exchange.announce(1, exchange.new_blocks(1), "1")
        names = exchange.new_blocks(50)
        exchange.expect_accepted(4, names, "4")
        leaker = exchange.members.pop(1)
        leaker.send(["table"] * 5000)
        silenced = {1: {"may_announce": []}}
        assert reload(process, 4, entries=silenced) == "reloaded"
        exchange.members[3].expect_table(dict.fromkeys(names, "4"))
        assert reload(process, 5, entries=silenced) == "reloaded"
        Member(5).expect_table(dict.fromkeys(names, "4"))
        refusals = [words[1:] for words in leaker.sync() if words[0] == "refused"]
        assert sorted(refusals) == sorted([name, "block-not-allowed"] for name in leaked)


def room_is_as_at_a_start(before, after):
    """Each of these is a number of members, and of blocks in the first one's list."""
    with server(after[0], SMALL, entries={1: listing(after[1])}):
        at_a_start = len(Exchange(2).fill(1, "1"))
    with server(before[0], SMALL, entries={1: listing(before[1])}) as process:
        exchange = Exchange(2)
        exchange.expect_accepted(1, exchange.new_blocks(5000), "1")
        assert reload(process, after[0], entries={1: listing(after[1])}) == "reloaded"
        assert abs(5000 + len(exchange.fill(1, "1")) - at_a_start) < at_a_start / 100


def larger_config_on_a_full_server(block_count, outcome):
    """Whatever the outcome, everyone keeps their sessions and their routes, and may replace them."""
    with server(4, SMALL) as process:
        exchange = Exchange(4)
        routes = {asn: exchange.fill(asn, f"{asn} 8") for asn in (1, 2, 3, 4)}
        write_files(4, entries={1: listing(block_count)})
        for _ in range(3):
            printed = hang_up(process)
            assert printed.startswith(outcome), printed
        for asn, names in routes.items():
            assert not exchange.announce_in_batches(asn, names, f"{asn} 9", 500)
        assert reload(process, 4) == "reloaded"


def large_config_on_a_full_server(block_count, leakers, label_count):
    """There's memory to read it beside the old one, again and again, and then to stop the leak."""
    lists = listing(block_count)
    with server(4, SMALL, each_member=lists) as process:
        exchange = Exchange(4)
        for asn in leakers:
            exchange.fill(asn, f"{asn}" + "".join(f" label:{i}" for i in range(label_count)))
        for _ in range(10):
            assert hang_up(process) == "reloaded"
        assert reload(process, 4, each_member=lists, entries={1: {"may_announce": []}}) == "reloaded"
        exchange.members[2].sync()
        assert not any(route.startswith("1") for route in exchange.members[2].table.values())


def new_policies_on_a_full_server(count):
    """The memory that it takes to apply them doesn't cost a member a route that it replaces."""
    with server(count, {"STET_MEMORY": "200M"}) as process, ThreadPoolExecutor() as pool:
        exchange = Exchange(count)
        names = exchange.fill(1, unsent_path(count))
        policy = [{"through": [100], "then": "reject"}]
        reloading = pool.submit(reload, process, count, each_member={"policy": policy})
        for origin in itertools.count(1000):
            exchange.members[1].send([f"announce {names[0]} 1 {origin}"])
            assert exchange.members[1].sync() == []
            if reloading.done():
                break
        assert reloading.result() == "reloaded"


def longest_wait(member, work):
    """Returns the longest that a sync takes while `work` runs."""
    longest = 0
    with ThreadPoolExecutor() as pool:
        running = pool.submit(work)
        while not running.done():
            start = time.monotonic()
            assert member.sync() == []
            longest = max(longest, time.monotonic() - start)
        running.result()
    return longest


def pauses(count, size):
    """No pause is much longer than a join's, even if every policy changes, or every route goes."""
    with server(count, hold_seconds=600) as process:
        announcer = Member(1)
        announcer.announce(map(block, range(size)), unsent_path(count))
        assert announcer.sync() == []
        watcher = Member(2)
        watcher.sync()
        others = []

        def join():
            for asn in range(3, count + 1):
                others.append(Member(asn))
                others[-1].sync()

        def change(**files):
            assert reload(process, count, hold_seconds=600, **files) == "reloaded"

        joining = longest_wait(watcher, join)
        policy = [{"through": [100 + i], "then": "reject"} for i in range(50)]
        rejudging = longest_wait(watcher, lambda: change(each_member={"policy": policy}))
        dropping = longest_wait(watcher, lambda: change(entries={1: {"may_announce": []}}))
        print(f"pauses: {joining=:.2f} {rejudging=:.2f} {dropping=:.2f}")
        assert max(rejudging, dropping) < 3 * joining + 0.2
        assert len(announcer.sync()) == size
        assert all(other.sync() == [] and not other.table for other in others)


def no_passing_choices():
    """Routes that a reload is about to drop aren't sent meanwhile, under either policy."""
    with server(5) as process:
        members = {asn: Member(asn) for asn in range(1, 6)}
        names = [block(i) for i in range(50_000)]
        for asn, path in ((1, "1 2 3"), (2, "2 1 3"), (3, "3 1 2")):
            members[asn].announce(names, path)
            assert members[asn].sync() == []
        for member in members.values():
            member.sync()
        silenced = {"may_announce": []}
        preferring_2 = {"policy": [{"from": [2], "then": {"prefer": 200}}]}
        assert reload(process, 5, entries={1: silenced, 2: silenced, 5: preferring_2}) == "reloaded"
        for asn in (4, 5):
            for name in names:
                assert members[asn].lines.readline() == f"announce {name} 3 1 2\n"
            members[asn].send(["sync"])
            assert members[asn].lines.readline() == "synced\n"


def hangup_during_a_reload():
    with server(3) as process:
        announcer, reader = Member(1), Member(2)
        routes = {block(i): "1" for i in range(200_000)}
        announcer.announce(routes, "1")
        assert announcer.sync() == []
        reader.sync()
        write_files(3, entries={2: {"policy": [{"then": "reject"}]}})
        process.send_signal(signal.SIGHUP)
        reader.read()
        assert reload(process, 4) == "reloaded"
        assert process.stdout.readline() == b"reloaded\n"
        reader.expect_table(routes)
        Member(4).close()


if __name__ == "__main__":
    timed(stopping_a_leak)
    timed(room_is_as_at_a_start, (2, 0), (10, 100_000))
    timed(room_is_as_at_a_start, (10, 100_000), (2, 0))
    timed(larger_config_on_a_full_server, 20_000, "reloaded")
    for block_count in (100_000, 300_000, 3_000_000):
        timed(larger_config_on_a_full_server, block_count, "reload failed: ")
    timed(large_config_on_a_full_server, 60_000, (1, 2, 3, 4), 0)
    timed(large_config_on_a_full_server, 40_000, (1,), 300)
    timed(large_config_on_a_full_server, 5000, (1, 2, 3, 4), 300)
    timed(new_policies_on_a_full_server, 4)
    timed(new_policies_on_a_full_server, 50)
    timed(pauses, 12, 200_000)
    timed(no_passing_choices)
    timed(hangup_during_a_reload)
