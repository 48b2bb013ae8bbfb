#!/usr/bin/env python3
"""Runs the built server, and plays its members over real sockets."""
import contextlib
import json
import os
import socket
import subprocess

PORT = int(os.environ["PORT"])


def token(asn):
    return f"the-token-of-member-{asn}"


@contextlib.contextmanager
def server(config):
    with open("config.json", "w") as file:
        json.dump(config, file)
    tokens = ",".join(f"{member['asn']}:{token(member['asn'])}" for member in config["members"])
    process = subprocess.Popen(
        [os.environ["PROGRAM"], "--listen", f"127.0.0.1:{PORT}", "--config", "config.json"],
        env={**os.environ, "TOKENS": tokens},
        stdout=subprocess.PIPE,
    )
    try:
        assert process.stdout.readline().startswith(b"listening on")
        yield process
        process.terminate()
        assert process.wait(10) == 0
    finally:
        process.kill()


class Member:
    def __init__(self, asn):
        self.asn = asn
        self.socket = socket.create_connection(("127.0.0.1", PORT), timeout=60)
        self.lines = self.socket.makefile("r")
        self.send([f"hello {token(asn)}"])
        assert self.lines.readline().startswith(f"welcome {asn} ")

    def send(self, lines):
        self.socket.sendall("".join(line + "\n" for line in lines).encode())

    def sync(self):
        self.send(["sync"])
        assert self.lines.readline() == "synced\n"


def many_members():
    with server({"members": [{"asn": asn, "may_announce": ["10.0.0.0/8"]} for asn in range(1, 101)]}):
        for member in [Member(asn) for asn in range(1, 101)]:
            member.sync()


many_members()
