#!/usr/bin/env python3
"""Runs the built broker full of stalled watchers, each of which has all the watches that it may.

Setting those up takes about a minute. Run this with PROGRAM as the built broker's full path, and
PORT as a free port.
"""
import os
import pathlib
import sys
import tempfile

sys.dont_write_bytecode = True
sys.path.append(str(pathlib.Path(__file__).resolve().parent.parent / "test"))
from full_of_names import FIELDS, NAMES
from full_of_watchers import UNIT, publish, stalled_watchers

with tempfile.TemporaryDirectory() as folder:
    os.chdir(folder)
    os.mkdir("dicts")
    commands = [f"WATCH cal {name} within 0:{UNIT} 1:{UNIT}" for name in NAMES]
    with stalled_watchers(16, FIELDS, commands) as (rover, read_rest):
        for number in [8, 9]:
            publish(rover, number, 65_488 - 4256, 4256)
        assert read_rest() == b"BYE too-many-values\n"
