# Reviews

## 2027-01-07, at b70cd6d
Three bugs, each seen with the built program on real processes.

### Bugs, worst first
**1. `--resume` can get the active process killed.** One script starts both twins:

    sleep 60 & echo $! >active
    sleep 60 & echo $! >standby
    sleep 2

- Input: run it as `sh start.sh` in an interactive bash, and press Ctrl-Z before it ends. Wait two
  seconds, and run `tmp/main $(cat active) $(cat standby) --resume`.
- Right answer: the active process is still there afterward. SPEC.md says that it's never signaled
  or changed, and README.md that it's left stopped. It survives a plain check, and `bg`.
- What it did: it woke the script, and printed `Not resumed 16744 (sleep): it's the active process`.
  As the script ended, Linux sent the stopped active process SIGHUP and SIGCONT, and it died. The
  check exited with 2 and `the active process, 16744, is gone`. Without the two seconds' wait, it
  printed `READY` and exited with 0, and the active process died just afterward, in 3 runs of 3.

**2. A standby that has been sent SIGTERM, and can only die, is called `READY`.** The twins run this,
which holds them in the kernel for four seconds, as a stand-in for a slow disk:

    int main() { if (!vfork()) { setpgid(0, 0); sleep(4); _exit(0); } sleep(20); }

- Input: in those seconds, send the standby SIGSTOP and then SIGTERM, and check with `--resume`.
- Right answer: `NOT READY` and exit code 1, as it gives with SIGQUIT in place of SIGTERM. NOTES.md
  says that a signal that will kill a process counts as soon as it's sent.
- What it did: it printed `Not resumed 11470 (v): it isn't running a second later`, then
  `Standby 11470 (v): running` and `READY`, and exited with 0. A plain check right after was `READY`
  too. The standby died of the signal without running any more of its code. SIGHUP does the same.
  A standby that can take its signal at once is rightly called gone.

**3. Workers stay stopped if the standby has the ID that the baseline's process once had.**
- Input: save a baseline, and end its process. Fork until that ID comes round, so that a new standby
  gets it. The standby catches SIGCHLD, and starts two workers in its group. Stop the group, and run
  `tmp/main --baseline FILE STANDBY_PID --resume`.
- Right answer: three `Resumed` lines, as the same job gets under any other ID. The active process is
  gone, so nothing could signal it, and the ticket on baselines allows a later process with its ID.
- What it did: it resumed the standby, and gave each worker
  `Not resumed 11463 (sleep): that would signal its parent, the active process`. Both stayed
  stopped, and the check ended with `READY`.

### For the owner to decide
These were seen too. They follow the tickets, README.md or NOTES.md, but could hurt a user.
- A check exits with 0 while a worker is `Not resumed`, so a script that reads only the code misses
  it. A stopped worker in a process group of its own isn't even mentioned.
- A standby that the active process forked is never resumed if that process catches SIGCHLD.
- Against a baseline, only the process that was saved is spared. A restarted active process that's
  stopped in the standby's group is signaled like any worker.
- A wrapper that stops itself whenever it finds its child stopped was woken ahead of the child, and
  stopped again, in 1 run of 3. It got a `Not resumed` line, and the check was `READY`.
- Without root's rights, a deleted file that's only mapped ends a check against a baseline with 2,
  but only after the job has been resumed.
- If a cached 100 MiB file is cut to 1 MiB after a save, the standby is `NOT READY` for `99.0 MiB
  evicted`. Those pages no longer exist, and `cat` doesn't cure it.
- The known limits give a `READY` with no warning. An open 100 MiB file that's dropped from the
  cache costs nothing in a live check, or against a baseline if Linux hides its cache, though root
  finds 2.6s. A standby with 110 MiB of other heap passes without its twin's 100 MiB memfd.

### Tried, and found right
- The ticket's four cases, SIGTSTP, and a standby that doesn't lead its group.
- `--resume` with refused arguments, refused baselines, and either twin a zombie.
- Names that are empty, aren't UTF-8, or imitate lines of /proc or of the report.
- Workers under a debugger, with no main thread, or with a fatal signal waiting, and an active parent
  in sigwait.
- 5,000 workers (1.0s), and three processes with 3,000 threads each (0.7s).
- A baseline through a pipe or a link, a save to standard output, and a file replaced while open.
- Warmups that fail, time out or stop the standby again.

Not tried: swap, frozen groups, namespaces, other users' processes, or any disk format but ext4.
