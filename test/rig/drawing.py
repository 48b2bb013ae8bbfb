"""Has members do things at random to a small built server.

Whatever they do, they can all leave. A route that fits by README.md's sizes isn't refused, unless a
member that has stopped reading keeps replaced routes alive. Once freed memory is in pieces, that's
so only of a member's part, as NOTES.md says.
"""
import collections
import random
import time

from rig.exchange import Exchange, fall_behind, room_sizes
from rig.member import Member
from rig.routes import BULKS, batches
from rig.server import hang_up, server

# The server's room is a little less than README.md's 70%, by what it takes to start.
DOUBT = 300_000


class CountedExchange(Exchange):
    """Counts the room as README.md does."""

    def __init__(self, count, megabytes):
        super().__init__(count)
        self.common, self.part = (size - DOUBT for size in room_sizes(count, megabytes))
        self.held, self.taken, self.sizes = 0, collections.Counter(), collections.Counter()
        self.held_by = collections.Counter()
        self.routes = {asn: {} for asn in self.members}
        self.stalled, self.keeps_replaced, self.has_holes = [], False, False

    def size(self, route):
        size = 128 * len(self.routes)
        if route is None:
            return size + 480
        labels = [word[len("label:") :] for word in route.split() if word.startswith("label:")]
        size += 730 + 6 * (len(route.split()) - len(labels))
        return size + sum(48 + len(label) * 3 // 2 for label in labels)

    def record(self, asn, name, size):
        growth = size - self.sizes[asn, name]
        self.sizes[asn, name] = size
        self.held += growth
        self.held_by[asn] += growth
        self.taken[asn] += growth
        if self.held <= self.common:
            self.taken.clear()

    def record_withdrawal(self, asn, name):
        if self.routes[asn].pop(name, None):
            self.keeps_replaced |= bool(self.stalled)
            self.record(asn, name, self.size(None))

    def expect_no_room(self, asn, growth):
        if self.keeps_replaced:
            return
        assert growth > max(self.part - self.held_by[asn], 0), "it fits in an unused part"
        if not self.has_holes:
            assert self.held + growth > self.common, "it fits in the common room"
            assert growth > self.part - self.taken[asn], "it fits in the part"

    def offer(self, asn, names, route):
        """Returns whether any of them was kept."""
        size, has_kept = self.size(route), False
        for batch in batches(names, 200):
            refused = self.announce(asn, batch, route)
            for name in batch:
                if name in refused:
                    self.expect_no_room(asn, size - self.sizes[asn, name])
                    self.record_withdrawal(asn, name)
                else:
                    if self.stalled and self.routes[asn].get(name, route) != route:
                        self.keeps_replaced = True
                    self.routes[asn][name], has_kept = route, True
                    self.record(asn, name, size)
        return has_kept

    def offer_again(self, asn, change):
        by_route = collections.defaultdict(list)
        for name, route in self.routes[asn].items():
            by_route[route].append(name)
        for route, names in by_route.items():
            self.offer(asn, names, change(route))


def some_route(rng, asn):
    """Half are plain, since it takes the most of those to fill the room."""
    return f"{asn}{rng.choice(('', rng.choice(list(BULKS.values()))))}"


def some_names(exchange, rng, asn):
    share = rng.choice((0.3, 0.9, 1))
    exchange.has_holes |= share < 1 and bool(exchange.routes[asn])
    return [name for name in exchange.routes[asn] if rng.random() < share]


def fills(exchange, rng, asn):
    route = some_route(rng, asn)
    while exchange.offer(asn, exchange.new_blocks(200), route):
        pass


def repeats(exchange, rng, asn):
    exchange.offer_again(asn, lambda route: route)


def replaces(exchange, rng, asn):
    exchange.offer(asn, some_names(exchange, rng, asn), some_route(rng, asn))


def withdraws(exchange, rng, asn):
    names = some_names(exchange, rng, asn)
    for batch in batches(names, 200):
        exchange.send(asn, [f"withdraw {name}" for name in batch])
    for name in names:
        exchange.record_withdrawal(asn, name)


def flaps(exchange, rng, asn):
    """Each change both narrows and widens, so most dampings suppress the routes."""
    for shut_out in range(10, 14):
        exchange.offer_again(asn, lambda route: f"{route.split(' not:1')[0]} not:{shut_out}")


STEPS = (fills, repeats, replaces, withdraws, flaps)


def some_damping(rng):
    """No penalty is forgotten while the test runs."""
    limit = rng.choice((1000, 2000, 2999))
    return {
        "suppress_above": limit,
        "reuse_at": rng.choice((101, limit * 3 // 4, limit - 100, limit - 1)),
        "max_penalty": rng.choice((limit + 1, 12_000)),
    }


def join_again(asn):
    """The server may not have seen the end of the member's last session yet."""
    for _ in range(100):
        try:
            return Member(asn)
        except AssertionError as refusal:
            assert refusal.args == ("bye already-connected\n",), refusal
            time.sleep(0.1)
    raise AssertionError(f"member {asn}'s session never ended")


def drawn_steps(seed, has_stalls=False):
    rng = random.Random(seed)
    count, megabytes = rng.randint(2, 5), rng.randint(48, 80)
    memory = {"STET_MEMORY": f"{megabytes}M"}
    with server(count, memory, hold_seconds=600, damping=some_damping(rng)) as process:
        exchange = CountedExchange(count, megabytes)
        readers = range(1, (rng.randint(1, count - 1) if has_stalls else count) + 1)
        busiest = rng.choice(readers)
        fills(exchange, rng, busiest)
        exchange.stalled = [fall_behind(exchange, asn) for asn in range(len(readers) + 1, count + 1)]
        for _ in range(6):
            rng.choice(STEPS)(exchange, rng, rng.choice((busiest, rng.choice(readers))))
        for asn in readers:
            fills(exchange, rng, asn)
            rng.choice(STEPS)(exchange, rng, asn)
        for member in exchange.members.values():
            member.close()
        returned = [join_again(asn) for asn in readers]
        returned[-1].expect_table({})
        for member in exchange.stalled:
            member.close()
        assert hang_up(process) == "reloaded"
