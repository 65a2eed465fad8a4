# Reviews
Bugs 2, 3 and 8 are still open. Bugs 1, 4, 5, 6 and 7 have been fixed, as has the file that's cut
short after a save. README.md gives the limits that remain.

## 2027-01-07, at b70cd6d
Three bugs, each seen with the built program on real processes.

### Bugs, worst first
**1. `--resume` can get the active process killed.** One script starts both twins:

    sleep 60 & echo $! >active
    sleep 60 & echo $! >standby
    sleep 2

- Input: run it as `sh start.sh` in an interactive bash, and press Ctrl-Z before it ends. Wait two
  seconds, and run `tmp/main $(cat active) $(cat standby) --resume`.
- Right answer: the active process is still there afterward. SPEC.md says that it's never signaled
  or changed, and README.md that it's left stopped. It survives a plain check, and `bg`.
- What it did: it woke the script, and printed `Not resumed 16744 (sleep): it's the active process`.
  As the script ended, Linux sent the stopped active process SIGHUP and SIGCONT, and it died. The
  check exited with 2 and `the active process, 16744, is gone`. Without the two seconds' wait, it
  printed `READY` and exited with 0, and the active process died just afterward, in 3 runs of 3.

**2. A standby that has been sent SIGTERM, and can only die, is called `READY`.** The twins run this,
which holds them in the kernel for four seconds, as a stand-in for a slow disk:

    int main() { if (!vfork()) { setpgid(0, 0); sleep(4); _exit(0); } sleep(20); }

- Input: in those seconds, send the standby SIGSTOP and then SIGTERM, and check with `--resume`.
- Right answer: `NOT READY` and exit code 1, as it gives with SIGQUIT in place of SIGTERM. NOTES.md
  says that a signal that will kill a process counts as soon as it's sent.
- What it did: it printed `Not resumed 11470 (v): it isn't running a second later`, then
  `Standby 11470 (v): running` and `READY`, and exited with 0. A plain check right after was `READY`
  too. The standby died of the signal without running any more of its code. SIGHUP does the same.
  A standby that can take its signal at once is rightly called gone.

**3. Workers stay stopped if the standby has the ID that the baseline's process once had.**
- Input: save a baseline, and end its process. Fork until that ID comes round, so that a new standby
  gets it. The standby catches SIGCHLD, and starts two workers in its group. Stop the group, and run
  `tmp/main --baseline FILE STANDBY_PID --resume`.
- Right answer: three `Resumed` lines, as the same job gets under any other ID. The active process is
  gone, so nothing could signal it, and the ticket on baselines allows a later process with its ID.
- What it did: it resumed the standby, and gave each worker
  `Not resumed 11463 (sleep): that would signal its parent, the active process`. Both stayed
  stopped, and the check ended with `READY`.

### For the owner to decide
These were seen too. They follow the tickets, README.md or NOTES.md, but could hurt a user.
- A check exits with 0 while a worker is `Not resumed`, so a script that reads only the code misses
  it. A stopped worker in a process group of its own isn't even mentioned.
- A standby that the active process forked is never resumed if that process catches SIGCHLD.
- Against a baseline, only the process that was saved is spared. A restarted active process that's
  stopped in the standby's group is signaled like any worker.
- A wrapper that stops itself whenever it finds its child stopped was woken ahead of the child, and
  stopped again, in 1 run of 3. It got a `Not resumed` line, and the check was `READY`.
- Without root's rights, a deleted file that's only mapped ends a check against a baseline with 2,
  but only after the job has been resumed.
- If a cached 100 MiB file is cut to 1 MiB after a save, the standby is `NOT READY` for `99.0 MiB
  evicted`. Those pages no longer exist, and `cat` doesn't cure it.
- The known limits give a `READY` with no warning. An open 100 MiB file that's dropped from the
  cache costs nothing in a live check, or against a baseline if Linux hides its cache, though root
  finds 2.6s. A standby with 110 MiB of other heap passes without its twin's 100 MiB memfd.

### Tried, and found right
- The ticket's four cases, SIGTSTP, and a standby that doesn't lead its group.
- `--resume` with refused arguments, refused baselines, and either twin a zombie.
- Names that are empty, aren't UTF-8, or imitate lines of /proc or of the report.
- Workers under a debugger, with no main thread, or with a fatal signal waiting, and an active parent
  in sigwait.
- 5,000 workers (1.0s), and three processes with 3,000 threads each (0.7s).
- A baseline through a pipe or a link, a save to standard output, and a file replaced while open.
- Warmups that fail, time out or stop the standby again.

Not tried: swap, frozen groups, namespaces, other users' processes, or any disk format but ext4.

## 2027-01-07, a second review, at 485217c
This one left `--resume` alone, and looked at busy twins, file locks, the options and the cures.
Five more bugs, each seen with the built program on real processes, as root. They're numbered on
from the three above, whose code hasn't changed.

### Bugs, worst first
**4. `--save` can break the active process's locking, and get it killed by a signal.** Here
addresses.db is 512 MiB and cached, nothing else has it open, and the active process runs this:

    for (;;) {
      int f = open("addresses.db", O_RDONLY);
      if (flock(f, LOCK_EX | LOCK_NB)) return 1;
      usleep(1000); close(f);
    }

- Input: `tmp/main --save busy.baseline ACTIVE_PID`. Try it too with `fcntl(f, F_SETLEASE, F_WRLCK);`
  in place of the line with `flock`.
- Right answer: `SAVED`, and the process runs on. SPEC.md says that it's never signaled or changed.
  README.md only warns about leases for a checker that can't borrow the descriptor, and never about
  locks. Each loop ran for 20 seconds alone, and through 300 live checks, with no failure.
- What it did: the process was refused its lock, and exited, in 14 saves of 30. With the lease, it
  was killed by SIGIO in 13 of 30. Those saves exited with 2 and `the active process, 7325, is gone`.
  With a file of 64 MiB it was about one save in 16 for the lock, and one in 9 for the lease. A check
  against a baseline does both to a standby that runs the loop.

**5. A file that a busy twin only writes is sometimes taken as open for reading.** That gives a wrong
verdict in either direction. Two processes of one program keep a.db open. IDLE then waits, and BUSY
runs this:

    for (;;) {
      int f = open("a.db", O_RDONLY); usleep(100); close(f);
      f = open("log", O_WRONLY | O_APPEND); usleep(100); close(f);
    }

- Input: repeat `tmp/main BUSY IDLE`, and `tmp/main IDLE BUSY --require log`.
- Right answer: the first is always `READY`, and the second never. By README.md a file only counts
  if it's mapped or open for reading. It allows approximate figures for a busy twin, but there's no
  moment at which either process can read the log.
- What it did: the first exited with 1 for `missing file …/log` in 16 checks of 3,000. The second
  exited with 0 in 21 of 3,000, though the standby lacks a required file. About one save of BUSY in
  300 kept the mistake, and then each check of IDLE against that baseline was `NOT READY`.

**6. A check against a baseline takes minutes if the machine has many file locks.**
- Input: each twin maps and touches the same 10,000 small files, and closes their descriptors. Save
  a baseline. An unrelated process takes `lockf` locks on 10,000 other files. Then run
  `tmp/main --baseline FILE STANDBY_PID`.
- Right answer: `READY` within seconds. It takes 0.4s without the locks, and a live check takes 0.2s
  with them.
- What it did: it took 316s. With 2,000 files that both twins also hold under a shared `flock`, and
  no third process, it took 8.7s, and with 1,000 it took 1.1s.

**7. `cured` and `not cured` are wrong for a `--require` file that the warmup replaces.** Neither twin
holds extra.db, and the standby opens it on SIGHUP.
- Input: `--require extra.db`, with each of these, and a new standby or extra.db for each:

      --warmup 'cp extra.db new; mv new extra.db; kill -HUP $STANDBY_PID; sleep 1'
      --warmup 'kill -HUP $STANDBY_PID; sleep .3; cp extra.db new; mv new extra.db'

- Right answer: `cured` for the first, and `not cured` for the second. SPEC.md asks for what the
  warmup "actually cured". NOTES.md judges a cure by what the active process held before, but it
  never held this file.
- What it did: the first printed `not cured: missing file extra.db`, then no missing file, and
  `READY`. It does so against a baseline too, and if the warmup points a link at a new version. The
  second printed `cured:     missing file extra.db`, then `missing file extra.db`, and `NOT READY`.
  Both verdicts are right.

**8. `--ignore` doesn't match a mapped file with a newline in its name.**
- Input: only the active process maps `$'n\nl.db'`, and it closes the descriptor. Check with
  `--ignore "$PWD/"$'n\nl.db'`.
- Right answer: `READY`, as when the file is only open, or has a tab there. NOTES.md says that a
  control character is reported as U+FFFD, and to give `--ignore` the character itself.
- What it did: `NOT READY`, for `missing file …/n\012l.db`. Giving it that spelling works.

### For the owner to decide
- Pages of a file that the active process has privately changed are always charged a read. Against
  a baseline, 64 MiB of them cost 1.65s, and `NOT READY`, with all of the file cached. The ticket
  allows that, but README.md says that a cached page is spared the read.
- A standby that has only read those same pages is charged nothing, though it has yet to make its
  own copies. The same 64 MiB on the heap would be over the limit.
- A memfd counts once for each mapping of it. A standby with one of 40 MiB that's mapped three times
  is `READY` beside a twin with 120 MiB of heap, and is said to have as much in memory.
- `--ignore` with the exact bytes of a name that isn't UTF-8 matches nothing, and doesn't say so.
  The report's spelling works, and `--require` does take the exact bytes.
- Times are in whole microseconds, so a `--fault-time` of `250ns` or `0.25us` is refused.
- An open file whose path is over 4,096 bytes long ends any check or save with exit code 2.

### Tried, and found right
- 40 random layouts of overlapping mappings, against counts that were worked out separately.
- Shared System V memory and a file on tmpfs, live and against a baseline. Memory that's only been
  read as zeros, and a standby that holds a file only by O_PATH and for writing.
- Odd times and IDs. `--require` and `--save` with odd names, and with `..` after a link.
- 50 saves and 50 checks of one baseline at once, and a save over one that others could read.
- Bug 4's loop with an `fcntl(F_SETLK)` read lock, which came through 30 saves.
- The warmup's environment and descriptors. Warmups that ignore SIGTERM, stop themselves or start
  sessions, a timeout when the twins are the checker's own children, and killing the checker.
- 40,000 mapped files, 19,000 open ones, 10,000 sockets, and sparse files of up to 2 TiB: each check
  or save took under 2s.

Still not tried: swap, frozen groups, namespaces, other users' processes, or other disk formats.
