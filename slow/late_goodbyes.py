#!/usr/bin/env python3
"""Has the built broker wait nearly a minute for clients to take their last lines.

This takes two minutes. Run it with PROGRAM as the built broker's full path.
"""
import pathlib
import sys

sys.dont_write_bytecode = True
sys.path.append(str(pathlib.Path(__file__).resolve().parent.parent / "test"))
from goodbyes import every_client_gets_its_lines_and_its_goodbye as check
from harness import run_together

WORDS = ["bad-command", "too-long", "data-too-long", "too-many-values", "timed-out"]
run_together(
    [(check, word, line_count, 55) for word in WORDS for line_count in [1, 18]]
    + [(check, "too-slow", 1000, 55)]
)
