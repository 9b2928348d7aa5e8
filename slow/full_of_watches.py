#!/usr/bin/env python3
"""Runs the built broker full of stalled watchers, each of which has all the watches that it may.

Setting those up takes about a minute. Run this with PROGRAM as the built broker's full path.
"""
import pathlib
import sys

sys.dont_write_bytecode = True
sys.path.append(str(pathlib.Path(__file__).resolve().parent.parent / "test"))
from full_of_watchers import the_largest_record_leaves_the_rover_alone
from heavy import watch_spare_names

the_largest_record_leaves_the_rover_alone(16, watch_spare_names)
