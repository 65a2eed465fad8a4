#!/usr/bin/env python3
"""Saves baselines of real processes to a real disk."""
import os
import subprocess
import time
from concurrent.futures import ThreadPoolExecutor
from pathlib import Path

from twins import Twin, check_saved, read, run, save

baseline = Path("busy.baseline")


def an_earlier_baseline_is_replaced_unless_the_process_is_gone():
    active = Twin()
    save(Twin())
    baseline.chmod(0o666)
    first = baseline.read_bytes()
    save(active, umask=0)
    second = baseline.read_bytes()
    assert second != first and baseline.stat().st_mode & 0o777 == 0o600

    active.end()
    assert run("--save", baseline, active.pid, code=2).stdout == ""
    assert baseline.read_bytes() == second


def no_contents_are_saved():
    Path("patients").write_text("12 High Street")
    save(Twin("touch(map_file('patients')); held = kept[0][:]"))
    assert b"High Street" not in baseline.read_bytes()


def any_other_file_is_refused():
    active = Twin()
    Path("streets").write_text("12 High Street")
    Path("empty").touch()
    os.mkdir("folder")
    os.mkfifo("fifo")
    os.symlink("streets", "link")
    os.symlink("nowhere", "dangling")
    for name in ("streets", "empty", "folder", "fifo", "link", "dangling", "/dev/null"):
        ran = run("--save", name, active.pid, code=2)
        assert ran.stdout == "" and f"{name} isn't a baseline" in ran.stderr
    assert read("streets") == "12 High Street" and not os.path.exists("nowhere")


def a_save_that_cannot_be_printed_has_not_failed():
    with open("/dev/full", "w") as full:
        command = [os.environ["PROGRAM"], "--save", "unprinted", str(Twin().pid)]
        subprocess.run(command, stdout=full, check=True)
    assert os.path.exists("unprinted")


def checks_find_a_whole_baseline_while_saves_run_and_are_killed():
    active, standby = Twin(), Twin()
    save(active)

    def act(turn):
        command = [os.environ["PROGRAM"], "--save", baseline, str(active.pid)]
        with subprocess.Popen(command) as saver:
            time.sleep(turn / 5000)
            saver.kill()
        check_saved(standby, code=0)
        save(active)

    with ThreadPoolExecutor(3) as pool:
        list(pool.map(act, range(60)))


an_earlier_baseline_is_replaced_unless_the_process_is_gone()
no_contents_are_saved()
any_other_file_is_refused()
a_save_that_cannot_be_printed_has_not_failed()
checks_find_a_whole_baseline_while_saves_run_and_are_killed()
