"""Blocks and paths to announce."""

BULKS = {
    "nothing": "",
    "hops": " 9" * 1025,
    "labels": "".join(f" label:{i}" for i in range(300)),
    "a long label": " label:" + "a" * 2049,
    "not": " not:9" * 513,
    "only": " only:9" * 513,
}


def block(number):
    return f"{1 + (number >> 16)}.{number >> 8 & 255}.{number & 255}.0/24"
