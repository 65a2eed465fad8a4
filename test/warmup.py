#!/usr/bin/env python3
"""Runs real warmup commands on real processes."""
import inspect
import os
import signal

from twins import MIB, Twin, check, check_saved, make_file, make_file_with_inode, save, stop

streets, postcodes, towns = (
    make_file(name, 16 * MIB) for name in ("streets", "postcodes", "towns"))
MAP = "a, b, c = map(map_file, ['streets', 'postcodes', 'towns'])"
TOUCH = "touch(a); touch(b); touch(c)"


def on_signal(action, done):
    """A line that makes a twin do something on SIGUSR1, and then make a file."""
    return f"signal.signal(signal.SIGUSR1, lambda *_: ({action}, open('{done}', 'w').close()))"


def signal_and_wait(pid, done):
    return f"kill -USR1 {pid}; until [ -e {done} ]; do sleep 0.05; done"


def each_shortfall_gets_its_own_outcome():
    active = Twin(MAP, TOUCH)
    standby = Twin(MAP, on_signal("touch(a), b[:8 << 20]", "warmed"))
    warmup = "echo noise; cat towns >/dev/null; " + signal_and_wait("$STANDBY_PID", "warmed")
    report = check(active, standby, "--warmup", warmup, code=0)
    assert f"  cured:     cold file {streets}: 16.0 MiB absent" in report
    assert f"  reduced:   cold file {postcodes}: " in report
    assert f"  not cured: cold file {towns}: 16.0 MiB absent" in report
    assert "noise" not in report


def the_verdict_comes_after_the_warmup():
    active, standby = Twin(MAP, TOUCH), Twin(MAP, TOUCH)
    stop(standby)
    report = check(active, standby, "--warmup", "kill -CONT $STANDBY_PID", code=0)
    assert "  cured:     the standby is stopped\n" in report

    kill = ("kill -KILL $STANDBY_PID; "
            "until grep -q zombie /proc/$STANDBY_PID/status; do sleep 0.05; done")
    report = check(active, standby, "--warmup", kill, code=1)
    assert "Shortfalls cured: 0 of" in report and report.endswith("the standby is gone\n")


def a_change_in_the_active_process_is_no_cure():
    active = Twin("a = map_file('streets')", on_signal("a.close(), map_file('towns')", "moved"))
    report = check(active, Twin(), "--warmup", signal_and_wait(active.pid, "moved"), code=1)
    assert f"  not cured: missing file {streets}\n" in report
    assert f"  missing file {towns}\n" in report


def a_required_file_is_cured_by_holding_what_its_path_then_names():
    replace = "cp extra.db new; mv new extra.db"
    have_it_opened = "rm -f opened; " + signal_and_wait("$STANDBY_PID", "opened")
    make_file("extra.db", MIB)
    active = Twin()
    save(active)
    for warmup, outcome, code in ((f"{replace}; {have_it_opened}", "cured:    ", 0),
                                  (f"{have_it_opened}; {replace}", "not cured:", 1)):
        for checked in (lambda *rest, code: check(active, *rest, code=code), check_saved):
            standby = Twin(on_signal("os.open('extra.db', os.O_RDONLY)", "opened"))
            report = checked(standby, "--require", "extra.db", "--warmup", warmup, code=code)
            assert f"  {outcome} missing file extra.db\n" in report


def a_new_file_with_a_deleted_ones_inode_is_no_cure():
    for attempt in range(5):
        old = make_file("old.db", MIB)
        inode = os.stat(old).st_ino
        reuse = f"os.close(old), make_file_with_inode('new.db', {inode})"
        active = Twin("old = os.open('old.db', os.O_RDONLY); os.remove('old.db')",
                      f"exec({inspect.getsource(make_file_with_inode)!r})",
                      on_signal(reuse, f"reused{attempt}"))
        standby = Twin(on_signal("os.open('new.db', os.O_RDONLY)", f"opened{attempt}"))
        warmup = (signal_and_wait(active.pid, f"reused{attempt}") + "; "
                  + signal_and_wait(standby.pid, f"opened{attempt}"))
        report = check(active, standby, "--warmup", warmup, code=0)
        assert f"  not cured: missing file {old} (deleted)\n" in report
        if os.stat("new.db").st_ino == inode:
            return
    print("No inode was reused here, so this only tries a new file with another.")


def a_warmup_that_hangs_is_stopped_with_its_children():
    warmup = "sleep 60 & echo $! >child; wait"
    report = check(Twin(), Twin(), "--warmup", warmup, "--warmup-timeout", "2s", code=0)
    assert "The warmup ran out of time" in report
    assert not os.path.exists(f"/proc/{int(open('child').read())}")


def a_helper_that_is_left_running_stays():
    check(Twin(), Twin(), "--warmup", "sleep 60 2>/dev/null >&2 & echo $! >helper", code=0)
    helper = int(open("helper").read())
    assert "zombie" not in open(f"/proc/{helper}/status").read()
    os.kill(helper, signal.SIGKILL)


each_shortfall_gets_its_own_outcome()
the_verdict_comes_after_the_warmup()
a_change_in_the_active_process_is_no_cure()
a_required_file_is_cured_by_holding_what_its_path_then_names()
a_new_file_with_a_deleted_ones_inode_is_no_cure()
a_warmup_that_hangs_is_stopped_with_its_children()
a_helper_that_is_left_running_stays()
