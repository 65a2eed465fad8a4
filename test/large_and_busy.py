#!/usr/bin/env python3
"""Runs the built checker on processes that are large, or that change as they're read."""
import os
import time
from concurrent.futures import ThreadPoolExecutor

from twins import MIB, Twin, check, check_saved, make_file, save


def make_sparse_file(name, size):
    with open(name, "wb") as file:
        file.truncate(size)
    return os.path.realpath(name)


def a_gibibyte_of_a_terabyte_mapping():
    path = make_sparse_file("huge", 1 << 40)
    active = Twin("data = map_file('huge')", "touch(memoryview(data)[-(1 << 30):])")
    standby = Twin("data = map_file('huge')", "touch(memoryview(data)[-(1 << 29):])")
    report = check(active, standby, code=0)
    mebibytes = float(report.split(f"cold file {path}: ")[1].split(" MiB absent")[0])
    assert 508 <= mebibytes <= 516  # Linux maps some neighbors along with each page.
    save(active)
    assert f"cold file {path}: {mebibytes} MiB absent" in check_saved(standby, code=0)
    os.truncate("huge", 0)


def nearly_as_many_mappings_as_linux_allows():
    path = make_sparse_file("pieces", 120_000 * os.sysconf("SC_PAGESIZE"))
    map_pages = (
        "import ctypes as c; call = c.CDLL(None).mmap; file = os.open('pieces', os.O_RDONLY); "
        "call.argtypes = [c.c_void_p, c.c_size_t, c.c_int, c.c_int, c.c_int, c.c_long]; "
        "[call(None, 1, mmap.PROT_READ, mmap.MAP_SHARED | mmap.MAP_POPULATE, file, "
        "page * mmap.PAGESIZE) for page in range({}, 120_000, 2)]")
    active = Twin(map_pages.format(0))
    assert path not in check(active, Twin(map_pages.format(0)), code=0)
    size = 60_000 * os.sysconf("SC_PAGESIZE") / MIB
    assert f"{path}: {size:.1f} MiB not mapped" in check(active, Twin(map_pages.format(1)), code=0)
    save(active)
    assert f"{path}: {size:.1f} MiB not mapped" in check_saved(Twin(map_pages.format(1)), code=0)


def several_checkers_read_twins_that_keep_changing():
    make_file("streets", MIB)
    churn = (
        "lambda: (touch(mmap.mmap(index.fileno(), 0, prot=mmap.PROT_READ)), "
        "socket.create_server(('127.0.0.1', 0)).close(), [os.close(end) for end in os.pipe()])")
    start = (
        "import threading; index = open('streets', 'rb')",
        f"def once(): thread = threading.Thread(target={churn}); thread.start(); thread.join()",
        "once(); threading.Thread(target=lambda: any(iter(once, 1)), daemon=True).start()")
    active, standby = Twin(*start), Twin(*start)
    with ThreadPoolExecutor(3) as pool:
        list(pool.map(lambda _: check(active, standby, code=0), range(200)))
        list(pool.map(lambda _: (save(active), check_saved(standby, code=0)), range(50)))


for case in (a_gibibyte_of_a_terabyte_mapping, nearly_as_many_mappings_as_linux_allows,
             several_checkers_read_twins_that_keep_changing):
    started = time.monotonic()
    case()
    print(f"{case.__name__} took {time.monotonic() - started:.1f} s")
