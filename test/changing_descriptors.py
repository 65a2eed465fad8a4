#!/usr/bin/env python3
"""Checks twins that keep giving a descriptor's number to another file, opened another way."""
import itertools
import os

from twins import Twin, check, check_saved, make_file, save

KEEP = "import threading; index = open('a.db', 'rb')"
make_file("a.db", 0)
make_file("log", 0)
os.mkfifo("queue")
os.open("queue", os.O_RDWR)  # A writer waits for a reader.


def busy_twin(first, second):
    """It swaps two descriptors in and out of one number, so fast that few checks are needed."""
    return Twin(KEEP, f"first, second = {first}, {second}; number = os.dup(first)",
                "def once(): os.dup2(second, number); os.dup2(first, number)",
                "threading.Thread(target=lambda: any(iter(once, 1)), daemon=True).start()")


def a_file_that_cannot_be_read_never_counts(name, mode):
    idle, busy = Twin(KEEP), busy_twin("index.fileno()", f"os.open('{name}', os.{mode})")
    for _ in range(30):
        assert "a.db" not in check(busy, idle, code=0)  # Nor is a.db ever taken for an output file.
        assert f"  missing file {name}\n" in check(idle, busy, "--require", name, code=1)
        save(busy)
        assert "a.db" not in check_saved(idle, code=0)
    busy.end()


for name, mode in itertools.product(("log", "queue", "/dev/zero"), ("O_WRONLY", "O_PATH")):
    a_file_that_cannot_be_read_never_counts(name, mode)
