#!/usr/bin/env python3
"""Checks that nothing about a real active process changes, however a check goes."""
import os
import re
import signal
import subprocess
import sys
import time

from twins import MIB, Twin, check, check_saved, make_file, read, run, save, wait_until

os.mkdir("held")
streets, locked, leased = (
    make_file(f"held/{name}", MIB) for name in ("streets", "locked", "leased"))
os.mkfifo("held/fifo")

IMPORT = "import ctypes, encodings.idna, fcntl, select"  # Both twins need the same libraries.

# Each of these would be disturbed if the checker opened, read, locked or shut down what it finds.
HOLD = (
    "os.dup2(1, 2)",  # It would otherwise share a file position with this script.
    "touch(map_file('held/streets')); untouched = map_file('held/streets')",
    "index = open('held/streets', 'rb', 0); index.seek(123); fcntl.flock(index, fcntl.LOCK_SH)",
    "records = open('held/locked', 'r+b'); fcntl.lockf(records, fcntl.LOCK_EX, 10, 20)",
    "lease = open('held/leased', 'r+b'); fcntl.fcntl(lease, fcntl.F_SETLEASE, fcntl.F_WRLCK)",
    "fifo = os.open('held/fifo', os.O_RDONLY | os.O_NONBLOCK)",
    "pipe = os.pipe2(os.O_NONBLOCK); os.write(pipe[1], b'piped')",
    "pair = socket.socketpair(); pair[0].send(b'paired')",
    "server = socket.create_server(('127.0.0.1', 0)); server.settimeout(5)",
    "client = socket.create_connection(server.getsockname()); client.send(b'asked')",
    "counter = os.eventfd(7, os.EFD_NONBLOCK)",
    # This hears of any read, write or change of attributes in the folder.
    "libc = ctypes.CDLL(None); watch = libc.inotify_init1(0)",
    "assert libc.inotify_add_watch(watch, b'held', 0x7) > 0",
    "signal.pthread_sigmask(signal.SIG_BLOCK, signal.valid_signals())",
)

STILL_HELD = (
    "assert index.tell() == 123",
    "assert fcntl.fcntl(lease, fcntl.F_GETLEASE) == fcntl.F_WRLCK",
    "assert os.read(pipe[0], 99) == b'piped'",
    "assert pair[1].recv(99, socket.MSG_DONTWAIT) == b'paired'",
    "assert server.accept()[0].recv(99, socket.MSG_DONTWAIT) == b'asked'",
    "assert os.eventfd_read(counter) == 7",
    # The FIFO would be ready if a writer had come and gone.
    "assert select.select([fifo, watch], [], [], 0) == ([], [], [])",
)


def facts(pid):
    """A signal would stay pending, and a stop or a debugger would show as a context switch."""
    status = dict(line.split(":", 1) for line in read(f"/proc/{pid}/status").splitlines())
    names = "State SigPnd ShdPnd TracerPid RssAnon Cpus_allowed voluntary_ctxt_switches".split()
    return {
        **{name: status[name] for name in names},
        "pages": re.findall(r"streets\n(?:.*\n)+?Rss:(.*)", read(f"/proc/{pid}/smaps")),
        "priority": os.getpriority(os.PRIO_PROCESS, pid),
        # These have each descriptor's position, flags, locks and leases.
        **{fd: read(f"/proc/{pid}/fdinfo/{fd}") for fd in os.listdir(f"/proc/{pid}/fd")},
    }


def settled_facts(pid):
    """Waits until a process is asleep in the call that it then stays in."""
    def is_settled():
        first = facts(pid)
        time.sleep(0.1)
        return "sleeping" in first["State"] and facts(pid) == first

    wait_until(is_settled)
    return facts(pid)


def expect_no_change(pid, before):
    after = facts(pid)
    assert after == before, [(before.get(name), after.get(name))
                             for name in before | after if before.get(name) != after.get(name)]


def a_plain_check(active, standby):
    assert f"missing file {leased}" in check(active, standby, code=1)
    check(active, standby, "--ignore", os.path.realpath("held"), code=0)


def a_check_that_names_its_files(active, standby):
    for path in (streets, locked, leased, "held/fifo"):
        check(active, standby, "--require", path, code=1)


def a_save(active, standby):
    save(active)
    for path in (leased, "held/fifo"):
        run("--save", path, active.pid, code=2)


def a_check_against_its_baseline(active, standby):
    assert f"missing file {leased}" in check_saved(standby, code=1)
    run("--baseline", leased, standby.pid, code=2)


def a_warmup_that_ends(active, standby):
    assert "warmup finished" in check(active, standby, "--warmup", "true", code=1)
    assert "exit code 3" in check(active, standby, "--warmup", "exit 3", code=1)


def a_warmup_that_signals_its_whole_group(active, standby):
    assert "killed by signal 15" in check(active, standby, "--warmup", "kill 0", code=1)


def a_warmup_that_times_out(active, standby):
    for warmup in ("sleep 60", "trap '' TERM; setsid sleep 60 & sleep 60"):
        report = check(active, standby, "--warmup", warmup, "--warmup-timeout", "300ms", code=1)
        assert "The warmup ran out of time" in report


def a_checker_that_is_killed_during_the_warmup(active, standby):
    for ending in (signal.SIGTERM, signal.SIGKILL):
        warmup = f"touch began{int(ending)}; sleep 60"
        command = [os.environ["PROGRAM"], str(active.pid), str(standby.pid), "--warmup", warmup]
        with subprocess.Popen(command) as checker:
            wait_until(lambda: os.path.exists(f"began{int(ending)}"))
            checker.send_signal(ending)
            assert checker.wait(60) == -ending


def it_is_the_same_after_each(*cases):
    # The twins are in the checker's process group, as when one script starts all three.
    standby, active = Twin(IMPORT), Twin(IMPORT, *HOLD)
    before = settled_facts(active.pid)
    assert all(kind in str(before) for kind in ("FLOCK", "POSIX", "LEASE", "pos:\\t123"))
    for case in cases:
        case(active, standby)
        expect_no_change(active.pid, before)
    for line in STILL_HELD:
        active.do(line)


# Starts a process, waits until it's up and then for a line of input, and becomes its checker.
BECOME_CHECKER = """
import os, subprocess, sys
idle = ("import signal, time; signal.pthread_sigmask(signal.SIG_BLOCK, signal.valid_signals()); "
        "print(flush=True); time.sleep(100)")
child = subprocess.Popen([sys.executable, "-c", idle], stdin=subprocess.DEVNULL,
                         stdout=subprocess.PIPE, stderr=subprocess.DEVNULL)
child.stdout.readline()
print(child.pid, flush=True)
input()
os.execv(sys.argv[1], [sys.argv[1], str(child.pid), *sys.argv[2:]])
"""


def a_timeout_spares_an_active_process_that_is_the_checkers_own_child():
    command = [sys.executable, "-c", BECOME_CHECKER, os.environ["PROGRAM"], str(Twin().pid),
               "--warmup", "sleep 60", "--warmup-timeout", "300ms"]
    checker = subprocess.Popen(command, stdin=subprocess.PIPE, stdout=subprocess.PIPE, text=True)
    active = int(checker.stdout.readline())
    try:
        before = settled_facts(active)
        assert "The warmup ran out of time" in checker.communicate("\n", timeout=60)[0]
        expect_no_change(active, before)
    finally:
        os.kill(active, signal.SIGKILL)


it_is_the_same_after_each(
    a_plain_check,
    a_check_that_names_its_files,
    a_save,
    a_check_against_its_baseline,
    a_warmup_that_ends,
    a_warmup_that_signals_its_whole_group,
    a_warmup_that_times_out,
    a_checker_that_is_killed_during_the_warmup,
)
a_timeout_spares_an_active_process_that_is_the_checkers_own_child()
