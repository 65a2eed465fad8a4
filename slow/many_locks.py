#!/usr/bin/env python3
"""Saves and checks twins that each have 10,000 files open and locked.

Run it by itself in an empty folder, with the built checker's full path in PROGRAM. Its locks would
slow every script in test/, since Linux has one list for the whole machine.
"""
import os
import sys
import time

sys.path.append(os.path.join(os.path.dirname(__file__), "../test"))
from twins import Twin, check_saved, save

os.mkdir("parts")
for number in range(10_000):
    with open(f"parts/{number}", "w") as file:
        file.write("x")

HOLD = ("import fcntl, resource as r; r.setrlimit(r.RLIMIT_NOFILE, (11_000, 11_000))",
        "parts = [os.open(f'parts/{number}', os.O_RDONLY) for number in range(10_000)]",
        "for part in parts: fcntl.flock(part, fcntl.LOCK_SH)")
active, standby = Twin(*HOLD), Twin(*HOLD)
started = time.monotonic()
save(active)  # It would time out if it read the list of locks for each file.
assert "/parts/" not in check_saved(standby, code=0)
print(f"It took {time.monotonic() - started:.1f} s")
