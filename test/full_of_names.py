#!/usr/bin/env python3
"""Runs the built broker full of stalled watchers, each of which has all the names that it may."""
from full_of_watchers import the_largest_record_leaves_the_rover_alone
from heavy import SPARE_NAMES

the_largest_record_leaves_the_rover_alone(16, lambda watcher: watcher.subscribe(SPARE_NAMES))
