"""Real processes for the scripts to compare. A Twin runs each line of Python that it's sent."""
import atexit
import ctypes
import os
import re
import signal
import subprocess
import sys
import time

MIB = 1 << 20

SERVE = """
import mmap, os, signal, socket, sys
kept = []

def map_file(path, offset=0, size=0):
    with open(path, "rb") as file:
        kept.append(mmap.mmap(file.fileno(), size, prot=mmap.PROT_READ, offset=offset))
    return kept[-1]

def touch(memory):
    for at in range(0, len(memory), mmap.PAGESIZE):
        memory[at]

for line in sys.stdin:
    exec(line)
    print("done", flush=True)
"""


class Twin:
    def __init__(self, *lines, **settings):
        self.process = subprocess.Popen(
            [sys.executable, "-c", SERVE], stdin=subprocess.PIPE, stdout=subprocess.PIPE, text=True,
            **settings)
        self.pid = self.process.pid
        atexit.register(self.process.kill)
        for line in ("pass", *lines):
            self.do(line)

    def begin(self, line):
        print(line, file=self.process.stdin, flush=True)

    def do(self, line):
        self.begin(line)
        assert self.process.stdout.readline() == "done\n", line

    def end(self):
        self.process.kill()
        self.process.wait()


def stop(*children):
    """Returns once each has stopped."""
    for child in children:
        os.kill(child.pid, signal.SIGSTOP)
        os.waitid(os.P_PID, child.pid, os.WSTOPPED)


def without_privileges():
    """As a child's preexec_fn, this leaves it no more rights than an ordinary user has."""
    for capability in range(64):
        ctypes.CDLL(None).prctl(24, capability, 0, 0, 0)  # PR_CAPBSET_DROP


def read(path):
    with open(path, errors="replace") as file:
        return file.read()


def wait_until(is_so):
    deadline = time.monotonic() + 60
    while not is_so():
        assert time.monotonic() < deadline
        time.sleep(0.01)


def make_file(name, size):
    with open(name, "wb") as file:
        for _ in range(size // MIB):
            file.write(b"x" * MIB)
    return os.path.realpath(name)


def make_file_with_inode(name, inode):
    """Makes empty files until one is given this free inode, and gives the last one this name.

    The file system may give the inode to someone else, or to nobody, so look afterward. This needs
    nothing but `os`, so that a Twin can be sent its source.
    """
    for _ in range(1000):
        os.mknod(filler := f"filler {os.urandom(8).hex()}", 0o666)
        if os.stat(filler).st_ino == inode:
            break
    os.rename(filler, name)


def run(*arguments, code, **settings):
    """Runs the checker, expects an exit code, and returns what it printed."""
    command = [os.environ["PROGRAM"], *map(str, arguments)]
    ran = subprocess.run(command, capture_output=True, text=True, timeout=120, **settings)
    print(command, ran.stdout, ran.stderr, sep="\n")
    assert ran.returncode == code, ran.returncode
    return ran


def check(active, standby, *options, code):
    return run(active.pid, standby.pid, *options, code=code).stdout


def save(active, **settings):
    report = run("--save", "busy.baseline", active.pid, code=0, **settings).stdout
    assert re.fullmatch(rf"Active {active.pid} \(.*\): running, .* in memory\nSAVED\n", report)


def check_saved(standby, *options, code, **settings):
    return run("--baseline", "busy.baseline", standby.pid, *options, code=code, **settings).stdout
