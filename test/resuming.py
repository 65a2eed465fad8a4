#!/usr/bin/env python3
"""Resumes real jobs."""
import atexit
import contextlib
import ctypes
import os
import re
import signal
import subprocess
import time
from concurrent.futures import ThreadPoolExecutor

from twins import MIB, Twin, check, check_saved, make_file, read, run, save, stop, wait_until

# A process that blocks SIGCONT is still woken by it, and it stays pending for a test to see.
BLOCK = "signal.pthread_sigmask(signal.SIG_BLOCK, signal.valid_signals())"


def named(name):
    return f"with open('/proc/self/comm', 'w') as file: file.write('{name}')"


def start_job(*lines):
    standby = Twin(named("lookup"), *lines, process_group=0)
    return [standby, *(Twin(named("worker"), *lines, process_group=standby.pid) for _ in range(2))]


def status(pid, name):
    return read(f"/proc/{pid}/status").split(f"{name}:\t")[1].split()[0]


def group_of(pid):
    with contextlib.suppress(ProcessLookupError):
        return os.getpgid(pid)


def is_stopped(process):
    return status(process.pid, "State") in "Tt"


def was_signaled(process):
    return int(status(process.pid, "ShdPnd"), 16) != 0


def lines(*resumed, others={}):
    """The lines ahead of the report. `others` has the reason for each that isn't resumed."""
    text = ""
    for each in sorted([*resumed, *others], key=lambda each: each.pid):
        who = f"{each.pid} ({status(each.pid, 'Name')})"
        text += f"Not resumed {who}: {others[each]}\n" if each in others else f"Resumed {who}\n"
    return text


def a_whole_job_is_resumed_once():
    active, job = Twin(), start_job()
    save(active)
    for heading, resume in (("Active", lambda: check(active, job[0], "--resume", code=0)),
                            ("Baseline", lambda: check_saved(job[0], "--resume", code=0))):
        stop(*job)
        report = resume()
        assert report.startswith(lines(*job) + heading) and report.endswith("\nREADY\n")
        assert "(lookup): running" in report and not any(map(is_stopped, job))
        assert resume().startswith(heading)


def only_stopped_members_are_signaled():
    job, stranger = start_job(BLOCK), Twin(process_group=0)
    stop(job[2], stranger)
    assert check(Twin(), job[0], "--resume", code=0).startswith(lines(job[2]) + "Active")
    assert is_stopped(stranger) and list(map(was_signaled, job)) == [False, False, True]


def a_stop_that_was_ended_is_no_cure():
    job = start_job()
    make_file("extra.db", MIB)
    stop(*job)
    report = check(Twin(), job[0], "--resume", "--require", "extra.db", "--warmup", "true", code=1)
    assert report.startswith(lines(*job)) and report.count("Resumed") == 3
    assert "the standby is stopped" not in report and "not cured: missing file extra.db" in report


def a_plain_check_or_a_refusal_resumes_nothing():
    active, job = Twin(), start_job()
    save(active)
    stop(*job)
    assert "the standby is stopped" in check(active, job[0], code=1)
    assert check_saved(job[0], "--resume", "--max-age", "1us", code=2) == ""
    assert all(map(is_stopped, job))


def nobody_is_woken_while_the_active_process_is_stopped_in_the_group():
    job = active, standby, worker = start_job(BLOCK)
    save(active)
    reason = "the active process is stopped in its group, and could be hung up"
    expected = lines(others={active: "it's the active process", standby: reason, worker: reason})
    stop(*job)
    assert check(active, standby, "--resume", code=1).startswith(expected)
    assert check_saved(standby, "--resume", code=1).startswith(expected)
    assert all(map(is_stopped, job)) and not any(map(was_signaled, job))


def the_standby_is_woken_beside_an_active_process_that_is_running():
    active, standby, _ = start_job(BLOCK)
    stop(standby)
    assert check(active, standby, "--resume", code=0).startswith(lines(standby) + "Active")
    assert not was_signaled(active)


def a_script_that_started_both_twins_is_not_let_end():
    """Linux hangs up a group with a stopped member once none has a parent outside it."""
    script = subprocess.Popen(["sh", "-c", "sleep 60 & sleep 60 & sleep 2; :"], process_group=0)

    def members():
        pids = sorted(int(name) for name in os.listdir("/proc") if name.isdigit())
        return [pid for pid in pids if group_of(pid) == script.pid]

    def command(pid):
        return read(f"/proc/{pid}/cmdline").replace("\0", " ")

    try:
        wait_until(lambda: sum(command(pid).startswith("sleep") for pid in members()) == 3)
        os.killpg(script.pid, signal.SIGTSTP)  # This is what Ctrl-Z sends.
        job = members()
        wait_until(lambda: all(status(pid, "State") == "T" for pid in job))
        active, standby = (pid for pid in job if command(pid) == "sleep 60 ")
        run("--save", "script.baseline", active, code=0)
        for reference in ([active], ["--baseline", "script.baseline"]):
            report = run(*reference, standby, "--resume", code=1).stdout
            assert re.findall(r"^(.*esumed) (\d+)", report, re.M) == [
                ("Not resumed", str(pid)) for pid in job]
            assert "the standby is stopped" in report
            time.sleep(3)
            assert [status(pid, "State") for pid in job] == ["T"] * 4
    finally:
        os.killpg(script.pid, signal.SIGKILL)


def the_active_process_gets_no_sigchld():
    for line, is_resumed in (("pass", True), (BLOCK, False),
                             ("signal.signal(signal.SIGCHLD, lambda *_: None)", False)):
        standby = Twin("import subprocess", process_group=0)
        active = Twin(
            "import subprocess",
            f"child = subprocess.Popen(['sleep', '60'], process_group={standby.pid})",
            "child.send_signal(signal.SIGSTOP); os.waitid(os.P_PID, child.pid, os.WSTOPPED)",
            "with open('child', 'w') as file: print(child.pid, file=file)", line)
        child = int(read("child"))
        try:
            report = check(active, standby, "--resume", code=0)
            assert report.startswith(f"{'Resumed' if is_resumed else 'Not resumed'} {child} ")
            assert (status(child, "State") != "T") == is_resumed and not was_signaled(active)
        finally:
            active.do("child.kill(); child.wait()")


def a_worker_is_not_taken_from_a_debugger():
    standby, debugged, worker = start_job(BLOCK)
    stop(standby, worker)
    assert ctypes.CDLL(None).ptrace(16, debugged.pid, None, None) == 0  # PTRACE_ATTACH
    os.waitpid(debugged.pid, 0)
    report = check(Twin(), standby, "--resume", code=0)
    assert report.startswith(lines(standby, worker, others={debugged: "a debugger holds it"}))
    assert is_stopped(debugged) and not was_signaled(debugged)


def a_standby_that_wakes_only_to_die_is_not_resumed():
    standby = Twin(process_group=0)
    stop(standby)
    standby.process.terminate()
    report = check(Twin(), standby, "--resume", code=1)
    assert report.startswith(lines(others={standby: "it has exited"}))
    assert report.endswith("the standby is gone\n")


def stopped_workers(standby, count, *command):
    workers = []
    for _ in range(count):
        workers.append(subprocess.Popen(command, process_group=standby.pid))
        atexit.register(workers[-1].kill)
        os.waitid(os.P_PID, workers[-1].pid, os.WSTOPPED)
    return workers


def workers_that_keep_stopping_share_one_wait():
    active, standby = Twin(), Twin(process_group=0)
    stopped_workers(standby, 30, "sh", "-c", "while kill -STOP $$; do :; done")
    started = time.monotonic()
    report = check(active, standby, "--resume", code=0)
    assert time.monotonic() - started < 10  # The exact limit is tested on a simulated clock.
    assert report.count("esumed ") == 30 and "isn't running a second later" in report


def several_checkers_resume_a_large_job():
    active, standby = Twin(), Twin(process_group=0)
    workers = stopped_workers(standby, 500, "sh", "-c", "kill -STOP $$; exec sleep 100")
    with ThreadPoolExecutor(3) as pool:
        reports = pool.map(lambda _: check(active, standby, "--resume", code=0), range(3))
    said = {line for report in reports for line in report.split("Active")[0].splitlines()}
    assert said == set(lines(*workers).replace("(sleep)", "(sh)").splitlines())
    assert not any(map(is_stopped, workers))


a_whole_job_is_resumed_once()
only_stopped_members_are_signaled()
a_stop_that_was_ended_is_no_cure()
a_plain_check_or_a_refusal_resumes_nothing()
nobody_is_woken_while_the_active_process_is_stopped_in_the_group()
the_standby_is_woken_beside_an_active_process_that_is_running()
a_script_that_started_both_twins_is_not_let_end()
the_active_process_gets_no_sigchld()
a_worker_is_not_taken_from_a_debugger()
a_standby_that_wakes_only_to_die_is_not_resumed()
workers_that_keep_stopping_share_one_wait()
several_checkers_resume_a_large_job()
