#!/usr/bin/env python3
"""Checks twins that keep giving a descriptor's number to another file, opened another way."""
from twins import Twin, check, check_saved, make_file, save

KEEP = "import threading; index = open('a.db', 'rb')"
make_file("a.db", 0)
make_file("log", 0)


def busy_twin(first, second):
    """It swaps two descriptors in and out of one number, so fast that few checks are needed."""
    return Twin(KEEP, f"first, second = {first}, {second}; number = os.dup(first)",
                "def once(): os.dup2(second, number); os.dup2(first, number)",
                "threading.Thread(target=lambda: any(iter(once, 1)), daemon=True).start()")


def a_file_that_is_only_written_never_counts():
    idle = Twin(KEEP)
    busy = busy_twin("index.fileno()", "os.open('log', os.O_WRONLY | os.O_APPEND)")
    for _ in range(100):
        check(busy, idle, code=0)
        check(idle, busy, "--require", "log", code=1)
        save(busy)
        check_saved(idle, code=0)
    busy.end()


a_file_that_is_only_written_never_counts()
