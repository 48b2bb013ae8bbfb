"""Blocks and paths to announce."""

# A route with these 300 hops after its announcer takes 3.3 KB, so a few thousand fill a socket.
MANY_HOPS = " 4000000000" * 300

# Ways to make a route large.
BULKS = {
    "nothing": "",
    "hops": " 9" * 1025,
    "labels": "".join(f" label:{i}" for i in range(300)),
    "a long label": " label:" + "a" * 2049,
    "not": " not:9" * 513,
    "only": " only:9" * 513,
}


def block(number):
    return f"{1 + (number >> 16)}.{number >> 8 & 255}.{number & 255}.0/24"


def batches(items, size):
    return (items[start : start + size] for start in range(0, len(items), size))
