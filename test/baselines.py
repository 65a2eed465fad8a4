#!/usr/bin/env python3
"""Checks real standbys against baselines, with the real page cache and real inodes."""
import os
import re
import time

from twins import (MIB, Twin, check, check_saved, make_file, make_file_with_inode, run, save,
                   without_privileges)

PATH = os.path.realpath("addresses.db")
OPEN = "index = open('addresses.db', 'rb')"
MAP = "data = map_file('addresses.db')"
LEASE = "fcntl.fcntl(index, fcntl.F_SETLEASE, fcntl.{})"
WARMUP = ("--warmup", "cat addresses.db >/dev/null")
ORDINARY = {"preexec_fn": without_privileges}


def drop_from_cache(start=0):
    with open(PATH, "rb") as file:
        os.fsync(file)
        os.posix_fadvise(file.fileno(), start, 0, os.POSIX_FADV_DONTNEED)


def map_and_close(name):
    """Python's own mmap would keep a descriptor."""
    return (f"import ctypes as c; file = os.open({name!r}, os.O_RDONLY); "
            "c.CDLL(None).mmap(None, c.c_size_t(1), mmap.PROT_READ, mmap.MAP_SHARED, file, "
            "c.c_long(0)); os.close(file)")


def a_cold_page_costs_a_read_once_it_leaves_the_cache():
    active, standby = Twin(MAP, "touch(data)"), Twin(MAP)
    save(active)
    active.end()
    report = check_saved(standby, code=0)
    heading = rf"Baseline of {active.pid} \(.*\), saved [-\d]{{10}}T[:\d]{{8}}Z: \d+ files"
    assert re.match(heading, report)
    assert f"  cold file {PATH}: 64.0 MiB absent (16.384ms to load)\n" in report

    drop_from_cache()
    for _ in range(2):
        report = check_saved(standby, code=1)
        assert f"  cold file {PATH}: 64.0 MiB absent (1.654784s to load)\n" in report
        assert "evicted" not in report
        assert report.endswith("NOT READY: loading would take too long\n")

    report = check_saved(standby, *WARMUP, code=0)
    assert f"  reduced:   cold file {PATH}: 64.0 MiB absent (16.384ms to load)\n" in report


def an_open_file_is_cold_once_it_is_evicted():
    active, standby = Twin(OPEN), Twin(OPEN)
    save(active)
    drop_from_cache(32 * MIB)
    assert f"{PATH}: 32.0 MiB evicted (827.392ms to load)\n" in check_saved(standby, code=0)
    drop_from_cache()
    assert f"{PATH}: 64.0 MiB evicted (1.654784s to load)\n" in check_saved(standby, code=1)
    check(active, standby, code=0)
    check_saved(standby, "--ignore", PATH, code=0)
    report = check_saved(standby, *WARMUP, code=0)
    assert f"  cured:     cold file {PATH}: 64.0 MiB evicted" in report


def only_what_was_cached_can_be_evicted_and_it_comes_last():
    drop_from_cache(48 * MIB)
    active = Twin("touch(map_file('addresses.db', 0, 16 << 20))")
    save(active)
    active.end()
    standby = Twin(OPEN)
    drop_from_cache()
    os.remove(PATH)
    assert f"{PATH}: 16.0 MiB not mapped, 32.0 MiB evicted (" in check_saved(standby, code=1)


def pages_past_the_end_of_a_file_that_has_shrunk_are_not_charged():
    active, standby = Twin(OPEN), Twin(OPEN)
    save(active)
    os.truncate(PATH, 4 * MIB + 1)
    assert PATH not in check_saved(standby, code=0)
    drop_from_cache()
    assert f"{PATH}: 4.0 MiB evicted (103.525ms to load)\n" in check_saved(standby, code=0)
    os.truncate(PATH, 4 * MIB)
    assert f"{PATH}: 4.0 MiB evicted (103.424ms to load)\n" in check_saved(standby, code=0)
    os.truncate(PATH, 0)
    assert PATH not in check_saved(standby, code=0)


def nor_are_they_if_it_was_mapped():
    active, standby = Twin(MAP, "touch(data)"), Twin(MAP)
    save(active)
    os.truncate(PATH, 4 * MIB)
    standby.do("data[:4 << 20]")
    assert PATH not in check_saved(standby, code=0)


def a_renamed_file_is_the_same():
    active = Twin(OPEN)
    save(active)
    active.end()
    os.rename(PATH, "renamed.db")
    assert PATH not in check_saved(Twin("index = open('renamed.db', 'rb')"), code=0)


def replace_with_the_same_inode():
    """Returns False if the file system gave the inode to someone else, or to nobody."""
    inode = os.stat(PATH).st_ino
    os.remove(PATH)
    make_file_with_inode(PATH, inode)
    return os.stat(make_file(PATH, 64 * MIB)).st_ino == inode


def a_new_file_with_the_same_inode_is_another():
    for _ in range(5):
        active = Twin(OPEN)
        save(active)
        active.end()
        if replace_with_the_same_inode():
            break
    else:
        print("No inode was reused here, so this only tries a new file of the same name.")

    for hold, settings in ((OPEN, {}), (map_and_close(PATH), {}), (map_and_close(PATH), ORDINARY)):
        for options in ((), ("--require", PATH)):
            report = check_saved(Twin(hold, **settings), *options, code=1, **settings)
            assert f"  missing file {PATH}: it holds another of that name\n" in report


def an_ordinary_user_can_tell_a_mapped_file_until_it_is_deleted():
    save(Twin(map_and_close(PATH), **ORDINARY), **ORDINARY)
    standby = Twin(map_and_close(PATH), **ORDINARY)
    os.rename(PATH, b"odd\n\xff name")
    check_saved(standby, code=0, **ORDINARY)

    os.remove(b"odd\n\xff name")
    ran = run("--baseline", "busy.baseline", standby.pid, code=2, **ORDINARY)
    assert ran.stdout == "" and f"can't tell whether {PATH} " in ran.stderr
    check_saved(standby, "--ignore", PATH, code=0, **ORDINARY)


def a_cache_that_linux_hides_counts_as_empty():
    if os.geteuid() != 0:
        return print("Only root can give a file away, so a hidden cache isn't tried.")

    os.chmod(PATH, 0o644)
    os.chown(PATH, 12345, 12345)
    active = Twin("touch(map_file('addresses.db', 0, 16 << 20))", **ORDINARY)
    standby = Twin(MAP, **ORDINARY)
    save(active, **ORDINARY)
    assert f"{PATH}: 16.0 MiB absent (413.696ms to" in check_saved(standby, code=0, **ORDINARY)
    assert f"{PATH}: 16.0 MiB absent (4.096ms to" in check_saved(standby, code=0)


def only_a_write_lease_hides_a_cache():
    for line in ("fcntl.flock(index, fcntl.LOCK_EX)", LEASE.format("F_RDLCK")):
        make_file(PATH, 64 * MIB)
        active, standby = Twin("import fcntl", OPEN, line), Twin("import fcntl", OPEN)
        assert run("--save", "busy.baseline", active.pid, code=0).stderr == ""
        drop_from_cache()
        assert f"{PATH}: 64.0 MiB evicted (1.654784s to load)\n" in check_saved(standby, code=1)
        active.end()
        standby.end()

    make_file(PATH, 64 * MIB)
    active = Twin("import fcntl", OPEN, LEASE.format("F_WRLCK"))
    ran = run("--baseline", "busy.baseline", Twin("import fcntl").pid, code=1)
    assert PATH in ran.stderr and f"{PATH}: 64.0 MiB evicted" in ran.stdout
    assert PATH in run("--save", "busy.baseline", active.pid, code=0).stderr
    active.end()
    drop_from_cache()
    assert PATH not in check_saved(Twin("import fcntl", OPEN), code=0)


def a_baseline_grows_too_old_and_is_never_its_own_standby():
    active, standby = Twin(), Twin()
    save(active)
    check_saved(standby, "--max-age", "1h", code=0)
    time.sleep(2)
    for arguments in ((standby.pid, "--max-age", "1s"), (active.pid,)):
        ran = run("--baseline", "busy.baseline", *arguments, code=2)
        assert ran.stdout == "" and "busy.baseline" in ran.stderr


for case in (
    only_a_write_lease_hides_a_cache,  # It's first, since a lease needs the file to itself.
    a_cold_page_costs_a_read_once_it_leaves_the_cache,
    an_open_file_is_cold_once_it_is_evicted,
    only_what_was_cached_can_be_evicted_and_it_comes_last,
    pages_past_the_end_of_a_file_that_has_shrunk_are_not_charged,
    nor_are_they_if_it_was_mapped,
    a_renamed_file_is_the_same,
    a_new_file_with_the_same_inode_is_another,
    an_ordinary_user_can_tell_a_mapped_file_until_it_is_deleted,
    a_cache_that_linux_hides_counts_as_empty,
    a_baseline_grows_too_old_and_is_never_its_own_standby,
):
    make_file(PATH, 64 * MIB)
    case()
