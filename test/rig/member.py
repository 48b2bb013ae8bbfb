"""Plays members over real sockets."""
import socket
import time
from concurrent.futures import ThreadPoolExecutor

from rig.routes import MANY_HOPS, batches, block
from rig.server import PORT, token


class Member:
    """Keeps a table by replaying the updates that it reads."""

    def __init__(self, asn):
        self.socket = socket.create_connection(("127.0.0.1", PORT), timeout=60)
        self.lines = self.socket.makefile("r")
        self.table = {}
        self.send([f"hello {token(asn)}"])
        welcome = self.lines.readline()
        assert welcome.startswith(f"welcome {asn} "), welcome

    def send(self, lines):
        self.socket.sendall("".join(line + "\n" for line in lines).encode())

    def announce(self, names, route):
        """Announces one route to all these blocks. Each batch has the socket's time limit."""
        for batch in batches(list(names), 10_000):
            self.send(f"announce {name} {route}" for name in batch)

    def close(self):
        self.lines.close()
        self.socket.close()

    def read(self):
        """Applies the next line and returns None if it's an update, or else returns its words."""
        words = self.lines.readline().rstrip("\n").split(" ", 2)
        assert words[0] not in ("", "bye"), words
        if words[0] == "announce":
            assert self.table.get(words[1]) != words[2]
            self.table[words[1]] = words[2]
        elif words[0] == "withdraw":
            del self.table[words[1]]
        else:
            return words

    def ask(self, command, last_word):
        """Returns the lines of the reply, apart from updates."""
        self.send([command])
        replies = []
        while (words := self.read()) != [last_word]:
            if words:
                replies.append(words)
        return replies

    def sync(self):
        return self.ask("sync", "synced")

    def expect_table(self, expected):
        listed = self.ask("table", "end")
        assert len(listed) == len(expected)
        assert {name: route for _, name, route in listed} == self.table == expected

    def read_until_empty(self):
        while self.table:
            self.read()


def join_far_behind():
    """Returns member 1, which has 20 MB of updates to read, and member 2, which has its route."""
    watcher = Member(2)
    watcher.announce(map(block, range(6000)), "2" + MANY_HOPS)
    assert watcher.sync() == []
    behind = Member(1)
    behind.send(["announce 192.0.2.0/24 1"])
    watcher.read()
    return behind, watcher


def announce_at_once(members, routes_of):
    """Every member reads while it sends. Returns the replies, once they've all had `synced`."""

    def read_replies(member):
        member.socket.settimeout(300)
        return [words for words in iter(member.read, ["synced"]) if words]

    lines = {asn: [f"announce {route}" for route in routes_of(asn)] + ["sync"] for asn in members}
    with ThreadPoolExecutor(2 * len(members)) as pool:
        replies = pool.map(read_replies, members.values())
        list(pool.map(lambda asn: members[asn].send(lines[asn]), members))
        return [words for each in replies for words in each]


def seconds_to_pass_on(announcer, reader, names, path):
    """Returns how long the reader takes to get these routes, which must be its whole table."""
    start = time.monotonic()
    announcer.announce(names, path)
    assert announcer.sync() == []
    reader.sync()
    assert reader.table == dict.fromkeys(names, path)
    return time.monotonic() - start
