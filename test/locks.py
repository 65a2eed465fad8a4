#!/usr/bin/env python3
"""Checks that a real twin is never refused a lock or a lease, nor signaled for one."""
import os

from twins import MIB, Twin, check_saved, save

# The longer a file's cache takes to look at, the likelier that is to get in a twin's way.
with open("addresses.db", "w+b") as file:
    file.truncate(512 * MIB)
    while file.read(MIB):
        pass

# A SIGIO stays pending, for a test to see.
PREPARE = ("import fcntl, threading, time; refusals = []",
           "signal.pthread_sigmask(signal.SIG_BLOCK, [signal.SIGIO])")

LOOP = """
def loop():
    while True:
        file = os.open('addresses.db', os.O_RDONLY)
        try:
            {take}
        except OSError as refusal:
            refusals.append(refusal)
        time.sleep(0.001)
        os.close(file)

threading.Thread(target=loop, daemon=True).start()
"""

FLOCK = "fcntl.flock(file, fcntl.LOCK_EX | fcntl.LOCK_NB)"
WRITE_LEASE = "fcntl.fcntl(file, fcntl.F_SETLEASE, fcntl.F_WRLCK)"


def expect_no_harm(twin):
    twin.do("assert not refusals and not signal.sigpending(), (refusals, signal.sigpending())")


def a_twin_that_keeps_locking_a_file_is_never_refused(take):
    twin = Twin(*PREPARE, f"exec({LOOP.format(take=take)!r})")
    for _ in range(100):
        save(twin)
    expect_no_harm(twin)
    twin.end()

    active = Twin(*PREPARE, "index = open('addresses.db', 'rb')")
    save(active)
    active.end()
    twin = Twin(*PREPARE, f"exec({LOOP.format(take=take)!r})")
    for _ in range(100):
        # It only has addresses.db open most of the time, so another file settles the verdict.
        check_saved(twin, "--require", "busy.baseline", code=1)
    expect_no_harm(twin)
    twin.end()


a_twin_that_keeps_locking_a_file_is_never_refused(FLOCK)
a_twin_that_keeps_locking_a_file_is_never_refused(WRITE_LEASE)
