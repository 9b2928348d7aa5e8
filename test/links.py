#!/usr/bin/env python3
"""Starts the built broker on a folder whose only dictionary is a link."""
import pathlib

from harness import SAMPLE, Broker


def broker_with_link(folder, target):
    folder = pathlib.Path(folder)
    folder.mkdir()
    (folder / target).write_text(SAMPLE)
    (folder / "a.dict").symlink_to(target)
    return Broker([], folder=folder)


with broker_with_link("first", "inside.txt") as broker:
    assert broker.connect().ask("VERSIONS") == b"OK 1\n"

with broker_with_link("second", "../outside.txt") as broker:
    broker.expect_no_start(2, "a.dict")
