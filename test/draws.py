#!/usr/bin/env python3
"""Draws cases on a small built server, whose members all keep reading. See rig/drawing.py."""
import sys

sys.dont_write_bytecode = True
from rig.drawing import drawn_steps
from rig.timing import timed

if __name__ == "__main__":
    for seed in range(12):
        timed(drawn_steps, seed)
