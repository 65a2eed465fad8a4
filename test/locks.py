#!/usr/bin/env python3
"""Checks that a real twin is never refused a lock or a lease, nor signaled for one."""
import itertools
import os

from twins import MIB, Twin, check, check_saved, run, save

# The longer a file's cache takes to look at, the likelier that is to get in a twin's way.
with open("addresses.db", "w+b") as file:
    file.truncate(512 * MIB)
    while file.read(MIB):
        pass

# A SIGIO stays pending, for a test to see.
PREPARE = ("import fcntl, struct, threading, time; refusals = []",
           "signal.pthread_sigmask(signal.SIG_BLOCK, [signal.SIGIO])")

# Each kind of lock that Linux has: how to open the file, and a line that takes or drops it.
RECORD = "struct.pack('hhqqi4x', {}, 0, 0, 0, 0)"
KINDS = {
    "flock": ("O_RDONLY", "fcntl.flock(file, {} | fcntl.LOCK_NB)", "LOCK_EX", "LOCK_UN"),
    "record": ("O_RDWR", f"fcntl.fcntl(file, fcntl.F_SETLK, {RECORD})", "F_WRLCK", "F_UNLCK"),
    "open file": ("O_RDWR", f"fcntl.fcntl(file, fcntl.F_OFD_SETLK, {RECORD})", "F_WRLCK",
                  "F_UNLCK"),
    "read lease": ("O_RDONLY", "fcntl.fcntl(file, fcntl.F_SETLEASE, {})", "F_RDLCK", "F_UNLCK"),
    "write lease": ("O_RDONLY", "fcntl.fcntl(file, fcntl.F_SETLEASE, {})", "F_WRLCK", "F_UNLCK"),
}

# Each way to let go of it, which leaves the file open to be locked again.
REOPEN = "pause(); file = os.open('addresses.db', mode)"
ENDINGS = {
    "closing": f"os.close(file); {REOPEN}",
    "unlocking": "{drop}",
    "unmapping": ("memory = mmap.mmap(file, 4096, prot=mmap.PROT_READ); os.close(file); "
                  f"memory[0]; time.sleep(0.001); memory.close(); {REOPEN}"),
}

LOOP = """
def pause():
    end = time.monotonic() + {pause}
    while time.monotonic() < end:
        pass

def loop(mode):
    {reopen}
    while True:
        try:
            {take}
            time.sleep(0.001)
            {end}
        except OSError as refusal:
            return refusals.append(refusal)

threading.Thread(target=loop, args=[os.{mode}], daemon=True).start()
"""


def locking_twin(kind, ending, pause):
    mode, line, take, drop = KINDS[kind]
    end = ENDINGS[ending].format(drop=line.format(f"fcntl.{drop}"))
    loop = LOOP.format(reopen=REOPEN, take=line.format(f"fcntl.{take}"), end=end, mode=mode,
                       pause=pause)
    return Twin(*PREPARE, f"exec({loop!r})")


def a_twin_that_keeps_locking_a_file_is_never_refused(kind, ending, times, pause):
    active, idle = Twin(*PREPARE, "index = open('addresses.db', 'rb')"), Twin(*PREPARE)
    save(active)
    active.end()
    twin = locking_twin(kind, ending, pause)

    # The twin only has addresses.db open most of the time, so another file settles the verdict.
    lacking = ("--require", "busy.baseline")
    for job, count in (
        (lambda: run("--save", "locking.baseline", twin.pid, code=0), times),
        (lambda: check_saved(twin, *lacking, code=1), times),
        (lambda: check_saved(idle, code=1), 5),
        (lambda: check(twin, idle, *lacking, "--warmup", "true", code=1), 2),
        (lambda: check(idle, twin, *lacking, "--warmup", "true", code=1), 2),
        (lambda: run("--save", "addresses.db", idle.pid, code=2), 2),
        (lambda: run("--baseline", "addresses.db", idle.pid, code=2), 2),
    ):
        for _ in range(count):
            job()
        twin.do("assert not refusals and not signal.sigpending(), (refusals, signal.sigpending())")
    twin.end()


if __name__ == "__main__":
    for kind, ending in itertools.product(KINDS, ENDINGS):
        # The pause outlasts the microsecond that README.md says Linux leaves, which a loaded
        # machine would sometimes hit. slow/reopening.py has none.
        times = 100 if kind in ("flock", "write lease") and ending == "closing" else 10
        a_twin_that_keeps_locking_a_file_is_never_refused(kind, ending, times, pause=50e-6)
