"""Has members take room on a small server."""
import contextlib
import itertools

from rig.member import Member
from rig.routes import block
from rig.server import server


class Exchange:
    """Members who all keep reading."""

    def __init__(self, count):
        self.members = {asn: Member(asn) for asn in range(1, count + 1)}
        self.unused = map(block, itertools.count())

    def new_blocks(self, count):
        return list(itertools.islice(self.unused, count))

    def send(self, asn, lines):
        """Returns the blocks that were refused."""
        self.members[asn].send(lines)
        refusals = [words for words in self.members[asn].sync() if words[0] == "refused"]
        assert all(reason == "server-full" for _, _, reason in refusals)
        for member in self.members.values():
            member.sync()
        return {name for _, name, _ in refusals}

    def announce(self, asn, names, route):
        return self.send(asn, (f"announce {name} {route}" for name in names))

    def expect_accepted(self, asn, names, route):
        refused = self.announce(asn, names, route)
        assert not refused, f"{len(refused)} of member {asn}'s {len(names)} routes were refused"

    def fill(self, asn, route):
        """Announces new blocks until a whole batch is refused, and returns those that were kept."""
        kept = []
        while True:
            names = self.new_blocks(500)
            refused = self.announce(asn, names, route)
            kept += [name for name in names if name not in refused]
            if len(refused) == len(names):
                return kept


@contextlib.contextmanager
def small_exchange(count=4, megabytes=64, **config):
    with server(count, {"STET_MEMORY": f"{megabytes}M"}, **config):
        yield Exchange(count)


def fall_behind(exchange, asn):
    """Returns a member that has stopped reading, so the server keeps the routes that it last had."""
    member = exchange.members.pop(asn)
    member.send(["table"] * 20)
    member.read()
    return member
