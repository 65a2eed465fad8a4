#!/usr/bin/env python3
"""Runs the built checker on real processes."""
import contextlib
import ctypes
import os
import signal
import socket

from twins import MIB, Twin, check, make_file, read, stop, wait_until

streets = make_file("streets", 32 * MIB)
LOAD = "data = map_file('streets'); touch(data)"


def pages_that_go_cold_are_measured():
    active, standby = Twin(LOAD), Twin(LOAD)
    assert streets not in check(active, standby, code=0)

    standby.do("data.madvise(mmap.MADV_DONTNEED, 8 << 20, 16 << 20)")
    report = check(active, standby, "--fault-time", "1ms", code=1)
    assert f"cold file {streets}: 16.0 MiB absent (" in report


def regions_pair_by_identity_and_offset():
    os.link("streets", "other name")
    active = Twin("touch(map_file('streets', 0, 24 << 20))")
    standby = Twin(
        "touch(map_file('other name', 16 << 20))", "touch(map_file('streets', 0, 4 << 20))")
    assert f"cold file {streets}: 12.0 MiB not mapped (" in check(active, standby, code=0)


def shared_memory_pairs_by_offset_too():
    memory = os.memfd_create("index")
    os.ftruncate(memory, 32 * MIB)
    path = f"/proc/{os.getpid()}/fd/{memory}"
    active = Twin(f"touch(map_file('{path}', 0, 16 << 20))")
    standby = Twin(f"touch(map_file('{path}', 16 << 20))")
    report = check(active, standby, "--fault-time", "1ms", code=1)
    assert "cold file /memfd:index (deleted): 16.0 MiB not mapped (" in report


def so_does_a_system_v_segment():
    libc = "import ctypes as c; libc = c.CDLL(None); libc.shmat.restype = c.c_void_p"
    segment = ctypes.CDLL(None).shmget(0, 32 * MIB, 0o600)
    try:
        fill = f"c.memset(libc.shmat({segment}, None, 0) + {{}}, 1, 16 << 20)"
        active, standby = Twin(libc, fill.format(0)), Twin(libc, fill.format(16 * MIB))
    finally:
        ctypes.CDLL(None).shmctl(segment, 0, None)  # It's removed once the twins have gone.
    assert "cold file /SYSV00000000 (deleted): 16.0 MiB absent (" in check(active, standby, code=0)


def a_replaced_file_is_missing():
    postcodes = make_file("postcodes", MIB)
    standby = Twin("touch(map_file('postcodes'))")
    os.replace(make_file("new", MIB), postcodes)
    active = Twin("touch(map_file('postcodes'))")
    report = check(active, standby, code=1)
    assert f"missing file {postcodes}: it holds another of that name" in report


def a_file_is_required_if_it_is_open_for_reading():
    active = Twin("index = open('streets', 'rb')", "log = open('log', 'a')", "pipe = os.pipe()")
    standby = Twin("index = open('streets', 'ab')", "name = os.open('streets', os.O_PATH)")
    assert f"missing file {streets}" in check(active, standby, code=1)

    standby.do("index = open('streets', 'rb')")
    report = check(active, standby, code=0)
    assert f"not open: output file {os.path.realpath('log')} (1 fewer)" in report
    assert "not open: pipe (2 fewer)" in report


def the_operator_can_require_or_ignore_a_file():
    os.symlink(streets, "current")
    active, standby = Twin("lock = open('lock', 'w+')"), Twin()
    check(active, standby, code=1)
    ignore = ("--ignore", os.path.realpath("lock"))
    check(active, standby, *ignore, code=0)
    assert "missing file current" in check(active, standby, *ignore, "--require", "current", code=1)

    standby.do(LOAD)
    check(active, standby, *ignore, "--require", "current", "--require", streets, code=0)


def a_required_device_is_found():
    check(Twin(), Twin("noise = open('/dev/urandom')"), "--require", "/dev/urandom", code=0)


def any_required_file_is_held_just_when_it_is_open_for_reading():
    os.mkfifo("queue")
    queue, memory = os.open("queue", os.O_RDWR), os.memfd_create("cache")
    unnamed = [f"/proc/{os.getpid()}/fd/{number}" for number in (memory, os.pipe()[0])]
    active, standby = Twin(), Twin()
    for path in (streets, "queue", "/dev/zero", f"/proc/{os.getpid()}/comm", *unnamed):
        for mode, code in (("O_RDONLY", 0), ("O_RDWR", 0), ("O_WRONLY", 1), ("O_PATH", 1)):
            standby.do(f"file = os.open('{path}', os.{mode})")
            check(active, standby, "--require", path, code=code)
            standby.do("os.close(file)")
    os.close(queue)


def an_ignored_link_does_not_excuse_a_file():
    os.link("streets", "scratch")
    active = Twin("map_file('scratch')", "index = open('streets', 'rb')")
    report = check(active, Twin(), "--ignore", os.path.realpath("scratch"), code=1)
    assert f"missing file {streets}\n" in report


def nothing_in_a_dead_helpers_folder_stops_the_check():
    helper = Twin()
    standby = Twin(f"os.open('/proc/{helper.pid}/fd', os.O_RDONLY)")
    for folder in (f"/proc/{helper.pid}", f"/proc/{helper.pid}/task/{helper.pid}"):
        for name in (".", *os.listdir(folder)):
            standby.do(f"os.open('{folder}/{name}', os.O_PATH | os.O_NOFOLLOW)")
    helper.process.kill()
    helper.process.wait()
    check(Twin(), standby, code=0)


def sockets_pair_by_what_they_are_for():
    with socket.create_server(("127.0.0.1", 0)) as database:
        port = database.getsockname()[1]
        connect = f"kept.append(socket.create_connection(('127.0.0.1', {port})))"
        active = Twin(connect, connect, connect, "server = socket.create_server(('127.0.0.1', 0))")
        active.do("pair = socket.socketpair()")
        report = check(active, Twin(connect), code=0)
    assert f"not open: TCP connection to 127.0.0.1:{port} (2 fewer)" in report
    assert "not open: TCP listener on 127.0.0.1:" in report
    assert "not open: other socket (2 fewer)" in report


def memory_that_was_never_built_is_measured():
    active = Twin("index = b'x' * (100 << 20)")
    report = check(active, Twin(), code=1)
    mebibytes = float(report.split("cold private memory: ")[1].split(" MiB absent")[0])
    assert 97 < mebibytes < 103


def a_stopped_or_dead_standby_is_not_ready():
    active, standby = Twin(LOAD), Twin(LOAD)
    stop(standby)
    assert check(active, standby, code=1).endswith("NOT READY: the standby is stopped\n")

    standby.process.kill()
    os.waitid(os.P_PID, standby.pid, os.WEXITED | os.WNOWAIT)  # It stays a zombie.
    assert check(active, standby, code=1).endswith("NOT READY: the standby is gone\n")
    assert check(standby, active, code=2) == ""


def has_child(pid):
    for name in filter(str.isdigit, os.listdir("/proc")):
        with contextlib.suppress(FileNotFoundError, ProcessLookupError):
            if f"\nPPid:\t{pid}\n" in read(f"/proc/{name}/status"):
                return True
    return False


def a_standby_that_is_stopped_during_a_long_wait_is_not_ready():
    # Until its child has opened the FIFO, it waits as it would for a slow disk.
    os.mkfifo("gate")
    active, standby = Twin(), Twin()
    actions = [(os.POSIX_SPAWN_OPEN, 3, "gate", os.O_RDONLY, 0)]
    standby.begin(f"os.posix_spawnp('true', ['true'], {{}}, file_actions={actions})")
    try:
        wait_until(lambda: has_child(standby.pid))
        standby.process.send_signal(signal.SIGSTOP)
        assert check(active, standby, code=1).endswith("NOT READY: the standby is stopped\n")
    finally:
        open("gate", "wb").close()


def a_standby_that_outlives_its_main_thread_is_not_called_gone():
    start = "import ctypes, threading; threading.Thread(target=signal.pause).start()"
    active, standby = Twin(start), Twin(start)
    standby.begin("ctypes.CDLL(None).pthread_exit(None)")
    wait_until(lambda: "zombie" in read(f"/proc/{standby.pid}/status"))
    assert check(active, standby, code=2) == ""

    standby.process.kill()
    assert check(active, standby, code=1).endswith("NOT READY: the standby is gone\n")


pages_that_go_cold_are_measured()
regions_pair_by_identity_and_offset()
shared_memory_pairs_by_offset_too()
so_does_a_system_v_segment()
a_replaced_file_is_missing()
a_file_is_required_if_it_is_open_for_reading()
the_operator_can_require_or_ignore_a_file()
any_required_file_is_held_just_when_it_is_open_for_reading()
a_required_device_is_found()
an_ignored_link_does_not_excuse_a_file()
nothing_in_a_dead_helpers_folder_stops_the_check()
sockets_pair_by_what_they_are_for()
memory_that_was_never_built_is_measured()
a_stopped_or_dead_standby_is_not_ready()
a_standby_that_is_stopped_during_a_long_wait_is_not_ready()
a_standby_that_outlives_its_main_thread_is_not_called_gone()
