#!/usr/bin/env python3
"""Checks that a member that reads slowly keeps its session. It takes 75 s, so the gate leaves it out.

After `stet build`, run it from tmp/ as: PROGRAM=./main PORT=1790 ../slow/reader.py
"""
import pathlib
import sys
import time

sys.dont_write_bytecode = True
sys.path.insert(0, str(pathlib.Path(__file__).resolve().parent.parent / "test"))
from rig.member import join_far_behind
from rig.server import server
from rig.timing import timed


def slow_reader():
    with server(4):
        behind, watcher = join_far_behind()
        for _ in range(150):
            time.sleep(0.5)
            text = behind.lines.read(50_000)
            assert len(text) == 50_000
            behind.send(["sync"])
            assert watcher.sync() == [] and watcher.table == {"192.0.2.0/24": "1"}
        assert "announce" in behind.lines.read(50_000)
        behind.close()


if __name__ == "__main__":
    timed(slow_reader)
