#!/usr/bin/env python3
"""Tries twins that close a file, and open and lock it again with no pause at all.

Run it on an idle machine, in an empty folder, with the built checker's full path in PROGRAM.
"""
import os
import sys

sys.path.append(os.path.join(os.path.dirname(__file__), "../test"))
from locks import KINDS, a_twin_that_keeps_locking_a_file_is_never_refused

for kind in KINDS:
    for ending in ("closing", "unmapping"):
        a_twin_that_keeps_locking_a_file_is_never_refused(kind, ending, 100, pause=0)
