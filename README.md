# Is the Standby Warm
Compares an idle standby process with its active twin on Linux, and says whether it could take over
quickly. It lists the files that the standby lacks and the memory that's cold, estimates the loading
time, and can run a warmup command and report what that cured. It can also record the active process
at its busy hour, and check against that baseline later, and can resume a stopped standby's job.

## Running it
`stet build` writes tmp/main, and the folder tmp/main.foreign that has to stay beside it. It needs a
C compiler, and the headers of Linux 5.6 or later. Run it as root, or as the user that both twins
run as.

    sleep 60 & active=$!
    sleep 60 & standby=$!
    sleep 1; tmp/main $active $standby

    kill -STOP $standby
    tmp/main $active $standby --resume

It exits with 0 if the standby is ready, 1 if it isn't, and 2 if that couldn't be checked.

| Option | |
|-|-|
| `--save FILE` | Records the active process, whose ID is the only operand. It takes no other option |
| `--baseline FILE` | Checks against that record. The standby's ID is the only operand |
| `--max-age TIME` | Refuses a baseline that's older. There's no limit by default |
| `--resume` | Wakes each stopped process in the standby's process group, before measuring |
| `--warmup COMMAND` | A shell line to run between two measurements. It gets `$STANDBY_PID`, and its output goes to standard error |
| `--warmup-timeout TIME` | Stops the warmup after that long. There's no limit by default |
| `--require FILE` | A file that the standby has to have mapped or open for reading, even if its twin doesn't. May be repeated |
| `--ignore PATH` | A file or folder to leave out, such as a twin's own lock file, by the full path that the report gives, with or without its ` (deleted)`. May be repeated |
| `--max-load TIME` | The longest loading time that counts as ready. 1s by default |
| `--fault-time TIME` | What each cold page costs. 1us by default |
| `--read-time TIME` | What a page costs on top of that if it comes from disk or swap. 100us by default, as for an SSD |

## Reading the report
| Line | Meaning | Effect |
|-|-|-|
| `the standby is stopped`, `frozen` or `gone` | It isn't running | Not ready |
| `missing file` | The active process has it mapped or open for reading, and the standby doesn't | Not ready |
| `cold file` | The active process has these pages in memory. In the standby they're swapped out, absent from its page tables, or not mapped at all. Against a baseline, others may be `evicted` | Adds to the time |
| `cold private memory` | The standby's heap and stacks are swapped out, or smaller than its twin's | Adds to the time |
| `not open` | The standby has fewer of some connection, listener, pipe or other resource | Only reported |

Files are paired by device and inode, and their pages by offset. So is a memfd or other shared
memory that both twins hold. If only one does, it counts as private memory.

In a live check, a page that the active process has from the page cache costs the standby only a
fault, and any other cold page costs a read too. So a warmup has to make the standby itself touch
its pages, and `cat` on the file won't cure them.

A `--require` file that the active process didn't hold is cured just when the standby afterward
holds the file that the path then names. Any other file is only cured by that same file.

## Baselines
    tmp/main --save busy.baseline $active
    kill $active
    tmp/main --baseline busy.baseline $standby --max-age 24h

A save records what a check reads of the process, and which pages of its files open for reading are
in the page cache, but no contents. Only the file's owner may read it. An earlier baseline is
replaced whole, and any other file is refused. It exits with 0, or with 2 if it fails.

Against a baseline, a cold page is only spared a read if the active process had it from the page
cache, it's in the cache now, and the standby has no copy in swap. Any other page that was cached
then is `evicted` if it's now in neither the cache nor the standby's memory, and costs a fault and a
read. So here `cat` on the file does help. Measuring loads none of these pages. Pages that are
wholly past a file's present end are neither listed nor charged, here or in the cures of a live
check.

A renamed file is the same file, and a new one that's given its inode is another. A baseline is
refused, with exit code 2, if it's damaged, too old, from another boot or machine, or of the standby
itself.

## Resuming
`--resume` works in a live check or against a baseline. It sends SIGCONT to each stopped process in
the standby's process group, and waits up to one second in all to see them running. Each gets a line
ahead of the report, in order of ID:

    Resumed 42 (lookup)
    Resumed 43 (worker)
    Not resumed 44 (worker): a debugger holds it

The verdict rests on what's measured of the standby afterward, so it can be `READY` with a worker
that's `Not resumed`. Nothing is thawed, or taken from a debugger. Nothing is resumed if the standby
or a live twin is gone, or if the arguments or the baseline are refused.

The active process, or the one that the baseline is of, is never resumed. If it's stopped and in the
standby's group, nobody is signaled, and each stopped member gets a `Not resumed` line. Otherwise a
script that started both twins could run to its end, and Linux would hang up the active process.
Use the shell's `bg` or `fg` for such a job.

Nor is a child of the active process resumed, if that process catches, blocks or may be waiting for
the SIGCHLD that it would get.

## Known limits

### What can harm a twin
- **A write lease that's never seen.** Looking at a file's cache means opening it, which breaks a
  write lease, though no lock or read lease. So the checker watches /proc/locks for 20ms, and looks
  again before each file. If it ever sees a write lease on that inode number, it leaves the file
  closed, takes its cache as hidden and names it on standard error, or refuses it if it's the
  baseline. A lease that's taken after the last look is broken, and its holder gets SIGIO, which
  kills by default. That gap is some tens of microseconds, and 3 more for each lock on the machine.
  A lease is refused while the file is open, for a few milliseconds a GiB. In a PID namespace,
  /proc/locks leaves out a lease whose taker is outside it, or has exited.
- **A file that's closed and reopened at once.** Linux keeps a descriptor and its locks for about a
  microsecond whenever a program looks at it in /proc, even `ls` or a live check. A twin that
  reopens its file just then is refused a lock that it won't wait for, or breaks its own write lease
  and gets SIGIO. So the checker waits up to 2ms for a twin to go to sleep, which helps less with
  many descriptors or busy threads. A loop that reopens every millisecond came through 90,000
  checks, but was hit in one of 7,000 with every core overloaded. A file that stays open is safe.
- **What a resumed process does next.** Above all, it may exit. Linux sends SIGHUP to a group that
  has a stopped member and no parent left in another group of its session. Starting each twin with
  `setsid` avoids these hangups, which can kill the active process if:
  - it's stopped after the checker's one look, just before the first signal;
  - it's running in the standby's group, and another member stays stopped or stops again;
  - its own group has a stopped member, and its parent is resumed and exits;
  - the process that exits leads its terminal's session, or is a parent whose death it has asked to
    be signaled for.
- **Who is spared a signal.** Against a baseline that's only the saved process, so a restarted
  active process in the standby's group is resumed like any worker. A change of a process's group,
  its debugger or its parent's signals is missed in the instant between the look and the signal.

### What can give a false `READY`
None of these comes with a warning.
- **A standby that can only die** counts as running if it has yet to take a SIGTERM, a SIGHUP or
  the like that was sent while it was stopping. That's so if it waits for a slow disk, is sent
  SIGSTOP and then SIGTERM, and is resumed. SIGKILL and the signals that dump core are noticed.
- **Workers don't count.** A check can exit with 0 while one is `Not resumed`, so read those lines.
  A stopped worker in a process group of its own isn't even mentioned.
- **Private memory is compared by amount.** A large heap of something else passes, and makes up for
  a twin's memfd or System V segment that the standby never attached. A memfd counts once for each
  mapping of it. A standby that has only read the pages of a file that its twin has privately
  changed is charged nothing, though it has yet to make its own copies.
- **An open file that has left the page cache** costs nothing in a live check, or against a baseline
  whose save couldn't see that cache.
- **btrfs and overlayfs aren't promised.** On btrfs, and overlayfs on older kernels, a mapped file
  may have another device number than an open one. There `--require` may only find open files, and
  btrfs's snapshots of one mapped file can't be told apart. On any file system, a disk image that's
  mounted in place of its own clone can't be told from it.
- **A busy twin's figures are approximate,** since it isn't paused. Before Linux 5.14, a
  descriptor's mode can't be read along with its file, so the checker looks before and after, and
  can be misled if a twin gives the number to another file and back.
- **The estimate is only as good as the two costs,** so set them for your machine.

### What can give a false alarm, or no verdict
- **A hidden cache counts as empty.** A save then records none of it, and a check charges a read for
  each cold page. Linux only shows it to root, the file's owner and those who may write it. Looking
  also takes the right to read the file, and a watcher can notice it. It's hidden too for a file
  that the standby lacks and that has been renamed or deleted.
- **A page that the active process has privately changed** always costs a read, even if it's cached.
- **A file's size can't be told** for a block device, or for a file that can't be found or told from
  a later one. All of its saved pages then count, even if it has shrunk.
- **Some files can't be told from a later one with the same inode.** That takes a file handle, as on
  ext4, XFS and tmpfs, or a birth time. squashfs, hugetlbfs and most of FUSE give neither, and only
  root gets them for a deleted file that's mapped but not open. If the standby holds the inode of
  such a required file of a baseline's, the check names it and exits with 2, but only after any
  resuming. `--ignore` gets past it. If the active process lets go of such a deleted file during a
  warmup, and the standby opens a new one with its inode, a live check lists the old one as cured.
  That doesn't affect the verdict.
- **`--ignore` can silently match nothing.** For a name that isn't UTF-8, give it the report's
  spelling, though `--require` takes the exact bytes. For a file that's only mapped, give it a
  newline as the report does, as `\012`.
- **An open file whose path is over 4,096 bytes** ends any check or save with exit code 2.
- **Times are in whole microseconds,** so `250ns` and `0.25us` are refused.
- **Save and check in the same PID and time namespaces,** since the saved process is known by its ID
  and start time. If the disk fails as a save syncs the folder, it exits with 2 though the new
  baseline is in place. A save that's killed may leave a hidden file beside it.

### What `--resume` can leave stopped
- It can't signal process 1, and doesn't find a process that /proc leaves out of its list. If the
  standby's group has no ID in the checker's PID namespace, only the standby is resumed. So run it
  from outside a container whose first process is stopped.
- A standby that the active process forked is never resumed if that process catches SIGCHLD.
- If the baseline's process has gone, and a later one with its ID catches SIGCHLD, that one's
  children stay stopped, and it's wrongly called the active process. It may be the standby itself.
- A wrapper that stops itself whenever it finds its child stopped may be woken first, and stop
  again. It gets a `Not resumed` line.

## What's proved, and what's tested
A snapshot is what the checker has read of one process. The proofs are about those snapshots, and
about runs that don't panic. That a snapshot is true to the process is mostly only tested. The
numbers are NOTES.md's rules.

**The verdict (1, 2, 5).** Proved of the whole program:
- When a check reaches its verdict, it exits with 0 and ends with `READY` just when the standby is
  running, holds every required file, and has an estimated loading time within the limit. Otherwise
  it exits with 1. The only other ways to exit with 0 are to save and to ask for `--help`.
- The verdict rests on the latest snapshots, of the two IDs that were given, each in its own role.
  If a warmup ran, both were taken after it, apart from one that comes from a baseline.
- The required files are those from `--require`, and each in the active process's snapshot unless an
  `--ignore` covers each name that it's held under. Ignoring a file takes away nothing else.
- The loading time is the sum over every cold page of the required files, and of private memory, at
  the costs that were given. It stops at 36,000 years. With `--max-load 0s` and a fault time above
  0, a ready standby has no cold page in any of those files.
- A process only counts as running if, after its holdings were read, it was found to be still there,
  with no stopped thread and no frozen group. Reading each of those from Linux is only tested, as is
  noticing a signal that's about to stop or kill it.
- Every descriptor that's listed is looked at. No file that's recognized among the mappings or
  descriptors is left out of a snapshot, and nor is any of its names. That a snapshot has no other
  files is only tested.

**Pairing (4).** Proved: each page of a mapping is filed under its offset in the file, whatever its
address, unless smaps says that the mapping is empty. Across the whole file, a page is counted as
cold just when the active process has it in memory, and at the same offset of the same file the
standby doesn't, or has a copy in swap. Each is counted once, as swapped, absent or not mapped.
No page is counted past a file's measured end.
Against a baseline, the evicted pages are counted too, just as described above, and none twice.
Shared memory that's in both snapshots is compared as a file is. Finding that memory, and keeping a
mapping's pages with the right file until the snapshot is finished, are only tested.

**Cures (6).** Proved, of a stop, a missing file, a file's cold pages, private memory and each other
resource: it's listed just when the standby lacked it before the warmup, and judged cured just when
the standby doesn't afterward. Both are measured against what the active process held before, but
a `--require` file that it didn't hold is judged by the files that its paths were taken to name
afterward. A file doesn't count as held if the one that's found with its inode has another handle or
birth time than was noted before. Noting those, following each path to its file, and measuring the
right file's size after the warmup are only tested.
A warmup is only skipped if the standby is gone. That the shell gets your command, its time limit
and the right `$STANDBY_PID` is only tested. So are telling `reduced` from `not cured`, and
printing the outcomes.

**Leaving the active process alone (3).** Proved or checked by the compiler: the Stet code signals
no process, starts none and writes no file, except to save a baseline, to resume as below, and to
run the warmup and stop it. The warmup is run at most once, only if one was given, and in a session
of its own. This doesn't cover:
- what your warmup does;
- what a resumed process does next, or the signals that Linux then sends, which can reach the active
  process and even kill it;
- src/kernel.c, which has no sandbox and reads pagemaps, descriptors, file handles and the page
  cache.

A script checks that a real active process gets no signal, is never woken, and keeps its file
positions, unread data, locks and leases, also when the warmup fails or times out, or the checker is
killed during it, and in a save or a check against one.

**Locks (3).** Proved: a file's cache is only looked at, and a baseline only read, if the watch for
leases has just allowed it. That the watch sees a lease is only tested. A script has real twins keep
taking each kind of lock and lease, through saves and checks.

**No guessing (7).** Proved: if finding a twin or taking its snapshot fails, the exit code is 2.
A twin that isn't found in /proc at the start is only called gone if the kernel has no such process.
That a denied or garbled file makes those fail is only tested.

**Baselines (2, 8, 9).** Proved:
- A standby is only ready if it holds the inode of each required file of the baseline, and the file
  with that inode was seen to have the saved handle or birth time. That an unchanged or renamed file
  is recognized is only tested.
- A cold page is only spared a read if the kernel listed it as cached during that measurement, for a
  file that was so recognized. That every cached page is found, in saving or checking, is only
  tested, as are noticing a hidden cache and loading nothing.
- A page is only let off as past the end if the kernel gave a size that ends before it, for a file
  that was so recognized. That every such page is let off is only tested.
- A baseline is read at most once, and only used if its checksum matches, it's from this boot, and
  it's within `--max-age`. One that's refused ends the check before any warmup or output. That
  damage changes the checksum is tested at every byte of a sample.
- A save changes its file only by one call of the library's atomic, private save. That this leaves a
  whole baseline is tested with simulated crashes and disk faults, and real kills. Telling a
  baseline from another file is only tested.

These take the baseline's word for what was saved. That a save records all of the process's files
and pages, with the right boot and time, is only tested. So are reading back just what was saved,
and telling the saved process from a later one with its ID.

**Resuming (3, 10, 11).** Proved:
- Apart from the warmup, nothing is signaled without `--resume`. With it, signals are only sent once
  the baseline and each `--require` were accepted, and the standby and any live twin were seen to be
  there. They come before the standby is measured.
- The only signal is SIGCONT, and each goes to one process, by its ID and start time. That's the
  standby, or one that was just found to be in the standby's group. It was last seen stopped, with
  no debugger, and it's never the active process or the baseline's.
- No signal is sent unless the active process, or the baseline's, was seen to be in another group
  or not to be stopped.
- A process only counts as `Resumed` if it was seen stopped, and later awake and not frozen.

These say who may be signaled, and not that anyone is. That each stopped process in the group is
found, is signaled and gets the right line is only tested. So are the order of the lines, the limit
of one second, reading from /proc whether a process is stopped or debugged, and telling whether the
active process would get SIGCHLD.

**Also only tested:** parsing /proc, decoding a pagemap's entries, telling which file a mapping or a
descriptor is of, adding up private memory, describing sockets and other resources, parsing the
options, and the report's other lines. The scripts in test/ use real processes, with up to a
terabyte mapped or 60,000 mappings. Those in slow/, which are run by hand, have 10,000 locked files,
and a twin that reopens its file with no pause. Swap, frozen control groups, namespaces, core dumps,
and hidden processes or denied reads are tested only against a fake /proc. Nothing is tested on
btrfs or overlayfs, and baselines of real files are tested only on ext4, with no block device.
