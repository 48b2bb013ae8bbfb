#!/usr/bin/env python3
"""Runs the built server under load, and plays its members over real sockets."""
import contextlib
import json
import os
import socket
import subprocess
import time

PORT = int(os.environ["PORT"])


def token(asn):
    return f"the-token-of-member-{asn}"


def block(number):
    return f"{1 + (number >> 16)}.{number >> 8 & 255}.{number & 255}.0/24"


def write_files(member_count, each_member={}, entries={}, **config):
    """`entries` has further fields for some of the members, by their numbers."""
    asns = range(1, member_count + 1)
    config["members"] = [
        {"asn": asn, "may_announce": ["0.0.0.0/0"], **each_member, **entries.get(asn, {})}
        for asn in asns
    ]
    with open("config.json", "w") as file:
        json.dump(config, file)
    with open("tokens", "w") as file:
        file.writelines(f"{asn} 0 {token(asn)}\n" for asn in asns)


@contextlib.contextmanager
def server(member_count, environment={}, **files):
    write_files(member_count, **files)
    options = ["--listen", f"127.0.0.1:{PORT}", "--config", "config.json", "--tokens", "tokens"]
    process = subprocess.Popen(
        [os.environ["PROGRAM"], *options],
        env={**os.environ, **environment},
        stdout=subprocess.PIPE,
    )
    try:
        assert process.stdout.readline().startswith(b"listening on")
        yield process
        process.terminate()
        assert process.wait(30) == 0
    finally:
        process.kill()


class Member:
    """Keeps a table by replaying the updates that it reads."""

    def __init__(self, asn):
        self.socket = socket.create_connection(("127.0.0.1", PORT), timeout=60)
        self.lines = self.socket.makefile("r")
        self.table = {}
        self.send([f"hello {token(asn)}"])
        welcome = self.lines.readline()
        assert welcome.startswith(f"welcome {asn} "), welcome

    def send(self, lines):
        self.socket.sendall("".join(line + "\n" for line in lines).encode())

    def close(self):
        self.lines.close()
        self.socket.close()

    def read(self):
        """Applies the next line and returns None if it's an update, or else returns its words."""
        words = self.lines.readline().rstrip("\n").split(" ", 2)
        assert words[0] not in ("", "bye"), words
        if words[0] == "announce":
            assert self.table.get(words[1]) != words[2]
            self.table[words[1]] = words[2]
        elif words[0] == "withdraw":
            del self.table[words[1]]
        else:
            return words

    def ask(self, command, last_word):
        """Returns the lines of the reply, apart from updates."""
        self.send([command])
        replies = []
        while (words := self.read()) != [last_word]:
            if words:
                replies.append(words)
        return replies

    def sync(self):
        return self.ask("sync", "synced")

    def expect_table(self, expected):
        listed = self.ask("table", "end")
        assert len(listed) == len(expected)
        assert {name: route for _, name, route in listed} == self.table == expected

    def read_until_empty(self):
        while self.table:
            self.read()


def many_members(count, blocks_each):
    with server(count):
        members = {asn: Member(asn) for asn in range(1, count + 1)}
        routes = {}
        for asn, member in members.items():
            own = [block(asn * blocks_each + i) for i in range(blocks_each)]
            member.send(f"announce {name} {asn}" for name in own)
            routes.update(dict.fromkeys(own, str(asn)))
        for member in members.values():
            assert member.sync() == []
        for asn, member in members.items():
            member.expect_table({name: path for name, path in routes.items() if path != str(asn)})


def large_table(size):
    """Member 3 reads nothing while the table comes and goes, which mustn't hold up member 2."""
    with server(4, hold_seconds=600):
        announcer, reader, slow = Member(1), Member(2), Member(3)
        routes = {block(i): f"1 {100 + i}" for i in range(size)}
        announcer.send(f"announce {name} {path}" for name, path in routes.items())
        assert announcer.sync() == []
        reader.expect_table(routes)
        Member(4).expect_table(routes)
        announcer.close()
        reader.read_until_empty()
        slow.expect_table({})


def longest_lines(count):
    with server(2):
        announcer, reader = Member(1), Member(2)
        routes = {}
        for name in map(block, range(count)):
            room = 4096 - len(f"announce {name} 1 10")
            routes[name] = "1" + " 3" * (room // 2) + (" 100" if room % 2 else " 10")
        announcer.send(f"announce {name} {path}" for name, path in routes.items())
        assert announcer.sync() == []
        reader.expect_table(routes)


def full_server():
    """A server that's out of memory refuses routes, and can still withdraw those that it has."""
    with server(2, {"STET_MEMORY": "64M"}):
        announcer, reader = Member(1), Member(2)
        routes, refusals = {}, []
        while not refusals:
            batch = [block(len(routes) + i) for i in range(5000)]
            announcer.send(f"announce {name} 1" for name in batch)
            routes.update(dict.fromkeys(batch, "1"))
            refusals = announcer.sync()
        for word, name, reason in refusals:
            assert (word, reason) == ("refused", "server-full")
            del routes[name]
        reader.sync()
        assert reader.table == routes
        announcer.close()
        reader.read_until_empty()


def stalled_members(count):
    """Members that all stop reading can't use up the memory that's needed to withdraw routes."""
    with server(2 + count, {"STET_MEMORY": "200M"}):
        announcer, reader = Member(1), Member(2)
        stalled = [Member(3 + i) for i in range(count)]
        long_path = "1" + " 4000000000" * 300  # These routes fill the stalled members' sockets.
        announcer.send(f"announce {block(i)} {long_path}" for i in range(2000))
        while not announcer.sync():
            reader.sync()
            announcer.send(f"announce {block(len(reader.table) + i)} 1" for i in range(1000))
        reader.sync()
        announcer.close()
        reader.read_until_empty()
        for member in stalled:
            member.close()
        Member(1).expect_table({})


def behind_member(behavior):
    """Member 1 has far more updates waiting than its socket holds. Only speaking keeps it in."""
    hold = 2
    with server(2, hold_seconds=hold):
        behind, watcher = Member(1), Member(2)
        own_route = [f"announce {block(0)} 1"]
        routes = {block(i): "2" + " 4000000000" * 300 for i in range(1, 6000)}
        for name, path in routes.items():
            watcher.send([f"announce {name} {path}"])
            spoke_at = time.monotonic()
            behind.send(own_route)
        watcher.sync()
        while watcher.table and time.monotonic() < spoke_at + 2.5 * hold:
            time.sleep(0.05)
            if behavior == "speaks":
                behind.send(own_route)
            elif behavior == "reads":
                with contextlib.suppress(ConnectionResetError):
                    behind.socket.recv(64 << 10)
            watcher.sync()
        if behavior == "speaks":
            assert watcher.table == {block(0): "1"}
            for _ in routes:
                behind.send(own_route)
                watcher.send(["withdraw 192.0.2.0/24"])
                behind.read()
            assert behind.table == routes
        else:
            assert watcher.table == {}
            assert hold <= time.monotonic() - spoke_at < hold + 1.5


def busy_session():
    """A member isn't silent just because its session is still working through its earlier lines."""
    with server(1, hold_seconds=2):
        member = Member(1)
        for start in range(0, 100_000, 10_000):
            member.send(f"announce {block(start + i)} 1" for i in range(10_000))
        assert member.sync() == []
        member.send(["table"] * 400)
        for _ in range(400):
            assert member.read() == ["end"]
            member.send(["withdraw 192.0.2.0/24"])
        assert member.sync() == []


def sends_before_reading():
    """A member may send more than its socket holds, and close its side, before it reads anything."""
    with server(2):
        announcer = Member(1)
        routes = {block(i): "1" + " 4000000000" * 300 for i in range(6000)}
        announcer.send(f"announce {name} {path}" for name, path in routes.items())
        assert announcer.sync() == []
        sender = Member(2)
        sender.send(["sync"] + ["withdraw 192.0.2.0/24" + " " * 4000] * 3000 + ["table"])
        sender.socket.shutdown(socket.SHUT_WR)
        time.sleep(0.2)
        replies = []
        while replies[-1:] != [["end"]]:
            replies += filter(None, [sender.read()])
        assert len(replies) == len(routes) + 2 and sender.table == routes


def many_replies_owed():
    """Lines past the limit on replies only wait, and those after a bad one needn't be read."""
    with server(2):
        announcer = Member(1)
        announcer.send(f"announce {block(i)} 1" + " 4000000000" * 300 for i in range(6000))
        assert announcer.sync() == []
        sender = Member(2)
        names = [block(i) for i in range(11_000)]
        sender.send(f"announce {name} 9" for name in names)
        time.sleep(0.2)
        assert sender.sync() == [["refused", name, "wrong-first-network"] for name in names]
        sender.send(["table", "dance"] + ["sync" + " " * 4000] * 5000)
        assert sender.lines.read().endswith("\nend\nbye bad-line\n")


def join_far_behind():
    """Returns member 1, which has 20 MB of updates to read, and member 2, which has its route."""
    watcher = Member(2)
    watcher.send(f"announce {block(i)} 2" + " 4000000000" * 300 for i in range(6000))
    assert watcher.sync() == []
    behind = Member(1)
    behind.send(["announce 192.0.2.0/24 1"])
    watcher.read()
    return behind, watcher


def unread_input():
    """A member isn't silent just because the server has no room for its lines."""
    with server(4, hold_seconds=2):
        behind, watcher = join_far_behind()
        behind.send(["sync"] * 30_000)
        for _ in range(16):
            time.sleep(0.5)
            behind.send(["sync"])
            assert watcher.sync() == [] and watcher.table == {"192.0.2.0/24": "1"}
        behind.close()


def timed(check, *arguments):
    start = time.monotonic()
    check(*arguments)
    print(f"{check.__name__}{arguments}: {time.monotonic() - start:.1f} s", flush=True)


if __name__ == "__main__":
    timed(many_members, 100, 50)
    timed(large_table, 100_000)
    timed(longest_lines, 2000)
    timed(full_server)
    timed(stalled_members, 200)
    timed(busy_session)
    timed(sends_before_reading)
    timed(many_replies_owed)
    timed(unread_input)
    for behavior in ("does nothing", "reads", "speaks"):
        timed(behind_member, behavior)
