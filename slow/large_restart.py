#!/usr/bin/env python3
"""Runs test/restart.py's cases at full size. It takes over a minute, so the gate leaves it out.

After `stet build`, run it from tmp/ as: PROGRAM=./main PORT=1790 ../slow/large_restart.py
"""
import pathlib
import sys

sys.dont_write_bytecode = True
sys.path.insert(0, str(pathlib.Path(__file__).resolve().parent.parent / "test"))
from restart import new_members_are_served_promptly, sized_server_refuses_nothing
from rig.timing import timed

if __name__ == "__main__":
    timed(new_members_are_served_promptly, 200, 5)
    timed(sized_server_refuses_nothing, 20, 20_000, 2555)
