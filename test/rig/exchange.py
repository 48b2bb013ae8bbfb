"""Has members take room on a small server."""
import contextlib
import itertools

from rig.member import Member
from rig.routes import batches, block
from rig.server import server


def room_sizes(member_count, megabytes):
    """Returns the bytes in the common room and in each part, by README.md."""
    room = 0.7 * (megabytes << 20)
    return 0.75 * room, room / 4 / member_count


class Exchange:
    """Members who all keep reading."""

    def __init__(self, count):
        self.members = {asn: Member(asn) for asn in range(1, count + 1)}
        self.unused = map(block, itertools.count())

    def new_blocks(self, count):
        return list(itertools.islice(self.unused, count))

    def send(self, asn, lines):
        """Returns the blocks that were refused."""
        self.members[asn].send(lines)
        refusals = [words for words in self.members[asn].sync() if words[0] == "refused"]
        assert all(reason == "server-full" for _, _, reason in refusals)
        for member in self.members.values():
            member.sync()
        return {name for _, name, _ in refusals}

    def announce(self, asn, names, route):
        return self.send(asn, (f"announce {name} {route}" for name in names))

    def announce_in_batches(self, asn, names, route, size=200):
        """Everyone catches up after each batch, so no replaced routes pile up."""
        return {name for each in batches(names, size) for name in self.announce(asn, each, route)}

    def expect_accepted(self, asn, names, route):
        refused = self.announce(asn, names, route)
        assert not refused, f"{len(refused)} of member {asn}'s {len(names)} routes were refused"

    def fill(self, asn, route):
        """Announces new blocks until a whole batch is refused, and returns those that were kept."""
        kept = []
        while True:
            names = self.new_blocks(500)
            refused = self.announce(asn, names, route)
            kept += [name for name in names if name not in refused]
            if len(refused) == len(names):
                return kept


@contextlib.contextmanager
def small_exchange(count=4, megabytes=64, **config):
    with server(count, {"STET_MEMORY": f"{megabytes}M"}, **config):
        yield Exchange(count)


def expect_last_members_part(exchange, megabytes=64):
    """The last member can use nearly all of its part, for plain routes."""
    count = len(exchange.members)
    _, part = room_sizes(count, megabytes)
    names = exchange.new_blocks(int(0.9 * part / (730 + 128 * count)))
    exchange.expect_accepted(count, names, count)


def fall_behind(exchange, asn):
    """Returns a member that has stopped reading, so the server keeps the routes that it last had."""
    member = exchange.members.pop(asn)
    member.send(["table"] * 20)
    member.read()
    return member
