# Is the Standby Warm
Compares an idle standby process with its active twin on Linux, and says whether it could take over
quickly. It lists the files that the standby lacks and the memory that's cold, estimates the loading
time, and can run a warmup command and report what that cured. It can also record the active process
at its busy hour, and check against that baseline later, and can resume a stopped standby's job.

## Running it
`stet build` writes tmp/main, and the folder tmp/main.foreign that has to stay beside it. It needs a
C compiler, and the headers of Linux 5.6 or later. Run it as root, or as the user that both twins
run as.

    sleep 60 & active=$!
    sleep 60 & standby=$!
    sleep 1; tmp/main $active $standby

    kill -STOP $standby
    tmp/main $active $standby --resume

It exits with 0 if the standby is ready, 1 if it isn't, and 2 if that couldn't be checked.

| Option | |
|-|-|
| `--save FILE` | Records the active process, whose ID is the only operand. It takes no other option |
| `--baseline FILE` | Checks against that record. The standby's ID is the only operand |
| `--max-age TIME` | Refuses a baseline that's older. There's no limit by default |
| `--resume` | Wakes each stopped process in the standby's process group, before measuring |
| `--warmup COMMAND` | A shell line to run between two measurements. It gets `$STANDBY_PID`, and its output goes to standard error |
| `--warmup-timeout TIME` | Stops the warmup after that long. There's no limit by default |
| `--require FILE` | A file that the standby has to have mapped or open for reading, even if its twin doesn't. May be repeated |
| `--ignore PATH` | A file or folder to leave out, such as a twin's own lock file, by the full path that the report gives, with or without its ` (deleted)`. May be repeated |
| `--max-load TIME` | The longest loading time that counts as ready. 1s by default |
| `--fault-time TIME` | What each cold page costs. 1us by default |
| `--read-time TIME` | What a page costs on top of that if it comes from disk or swap. 100us by default, as for an SSD |

## Reading the report
| Line | Meaning | Effect |
|-|-|-|
| `the standby is stopped`, `frozen` or `gone` | It isn't running | Not ready |
| `missing file` | The active process has it mapped or open for reading, and the standby doesn't | Not ready |
| `cold file` | The active process has these pages in memory. In the standby they're swapped out, absent from its page tables, or not mapped at all. Against a baseline, others may be `evicted` | Adds to the time |
| `cold private memory` | The standby's heap and stacks are swapped out, or smaller than its twin's | Adds to the time |
| `not open` | The standby has fewer of some connection, listener, pipe or other resource | Only reported |

Files are paired by device and inode, and their pages by offset. So is a memfd or other shared
memory that both twins hold. If only one does, it counts as private memory.

In a live check, a page that the active process has from the page cache costs the standby only a
fault, and any other cold page costs a read too. So a warmup has to make the standby itself touch
its pages, and `cat` on the file won't cure them.

A `--require` file that the active process didn't hold is cured just when the standby afterward
holds the file that the path then names. Any other file is only cured by that same file.

## Baselines
    tmp/main --save busy.baseline $active
    kill $active
    tmp/main --baseline busy.baseline $standby --max-age 24h

A save records what a check reads of the process, and which pages of its files open for reading are
in the page cache, but no contents. Only the file's owner may read it. An earlier baseline is
replaced whole, and any other file is refused. It exits with 0, or with 2 if it fails.

Against a baseline, a cold page costs a read too unless it's in the page cache now. Any other page
that was cached then is `evicted` if it's now in neither the cache nor the standby's memory, and
costs a fault and a read. So here `cat` on the file does help. Measuring loads none of these pages.
Pages that are wholly past a file's present end are neither listed nor charged, here or in the cures
of a live check.

A renamed file is the same file, and a new one that's given its inode is another. A baseline is
refused, with exit code 2, if it's damaged, too old, from another boot or machine, or of the standby
itself.

## Resuming
`--resume` works in a live check or against a baseline. It sends SIGCONT to each stopped process in
the standby's process group, and waits up to one second in all to see them running. Each gets a line
ahead of the report, in order of ID:

    Resumed 42 (lookup)
    Resumed 43 (worker)
    Not resumed 44 (worker): a debugger holds it

The verdict rests on what's measured of the standby afterward, so it can be `READY` with a worker
that's `Not resumed`. Nothing is thawed, or taken from a debugger. Nothing is resumed if the standby
or a live twin is gone, or if the arguments or the baseline are refused.

The active process, or the one that the baseline is of, is never resumed. If it's stopped and in the
standby's group, nobody is signaled, and each stopped member gets a `Not resumed` line. Otherwise a
script that started both twins could run to its end, and Linux would hang up the active process.
Use the shell's `bg` or `fg` for such a job.

Nor is a child of the active process resumed, if that process catches, blocks or may be waiting for
the SIGCHLD that it would get.

## Known limits
The estimate is only as good as the two costs, so set them for your machine. The twins aren't paused
to be read, so a busy one's figures are approximate. On btrfs, and overlayfs on older kernels, a
mapped file may be reported with another device number than an open one. There `--require` may only
find files that the standby has open, and btrfs's snapshots of one mapped file can't be told apart,
which can give a false `READY`. So support for btrfs and overlayfs isn't promised.

Before Linux 5.14, a descriptor's mode can't be read along with its file. The checker then looks at
the file before and after, and can be misled if a twin gives the number to another file and back.

Private memory is compared by amount, so a standby with a large heap of something else passes. So
does one that never attached a memfd or System V segment of its twin's.

**Files are told from later ones** with the same inode, against a baseline and across a warmup, by
their file handles, on ext4, XFS, tmpfs and a few others, and by their birth times. That can't be
done:
- on a file system that gives neither, such as squashfs, hugetlbfs and most of FUSE;
- without root, for a deleted file that's mapped but not open.

If the standby holds the inode of such a required file of a baseline's, the check names the file and
exits with 2. `--ignore` gets past it. A disk image that's mounted in place of its own clone can't
be told from it.

If the active process lets go of such a deleted file during a warmup, and the standby opens a new
one that's given the same inode, a live check lists the old one as cured. The verdict isn't
affected.

**The page cache** is only shown by Linux to root, a file's owner and those who may write it. For
anyone else none of that file counts as cached: a save records none, so none is found evicted, and a
check charges a read for each cold page. So it is for a file that the standby lacks and that has
since been renamed or deleted.

**A file's size** can't be told for a block device, or for a file that can't be found or told from a
later one. All of its saved pages then count, even if it has shrunk.

**Locks and leases.** To look at the cache, the checker opens the file itself, which a watcher can
notice, and which takes the right to read it. That's no hindrance to a lock or a read lease, but it
would break a write lease. So it first watches /proc/locks for 20ms, and looks again before each
file. If it ever sees a write lease on that inode number, it leaves the file closed, takes its cache
as hidden, and names it on standard error. A baseline's own file is refused for the same reason.

Linux has no way to make that safe for a lease that was never seen:
- One that's taken between the last look and the opening is broken, and its holder gets SIGIO, which
  kills by default. That's some tens of microseconds, and 3 more for each lock on the machine.
- One that's asked for while the file is open is refused. That's a few milliseconds for each GiB.
- In a PID namespace, /proc/locks leaves out a lease whose taker is outside it, or has exited.

Also, whenever any program looks at a descriptor in /proc, even `ls`, Linux keeps it open for about
a microsecond. If a twin closes it just then, its locks last that much longer. Should it open the
file again at once, it's refused a lock that it won't wait for, or breaks its own write lease and
gets SIGIO. This goes for live checks too. So the checker waits up to 2ms for a twin to go to sleep,
and looks at its descriptors then. A loop that reopens a file every millisecond came through 90,000
checks, but with every core overloaded it was hit in about one of 7,000. The wait is also less help
to a twin with many descriptors or busy threads. A twin that keeps its file open is never hit.

Save and check from the same PID and time namespaces, since the saved process is known by its ID and
start time. If the disk fails as a save syncs the folder, it exits with 2 though the new baseline is
in place. A save that's killed may leave a hidden file beside it.

**Resuming** can't signal process 1, and doesn't find a process that /proc leaves out of its list.
If the standby's group has no ID in the checker's PID namespace, only the standby is resumed. So run
it from outside a container whose first process is stopped. A process is looked at just before it's
signaled, so a change of its group, its debugger or its parent's signals in that instant is missed.

A resumed process can still harm the active one by what it does next. Above all, it may exit. When
no member of a group has a parent left in another group of its session, and any member is stopped,
Linux sends the whole group SIGHUP. So the active process can still be killed if:
- it's stopped after the checker's one look, which comes just before the first signal;
- it's running in the standby's group, and some other member stays stopped, or stops again;
- it's in a group of its own that has a stopped member, and its parent is resumed and exits;
- a resumed process that exits leads its terminal's session, or is a parent whose death it has
  asked to be signaled for.

Against a baseline, only the saved process is protected, and not one that has replaced it. Starting
each twin in a session of its own, as `setsid` does, avoids all of these hangups.

## What's proved, and what's tested
A snapshot is what the checker has read of one process. The proofs are about those snapshots, and
about runs that don't panic. That a snapshot is true to the process is mostly only tested. The
numbers are NOTES.md's rules. REVIEWS.md has the bugs that were found in what isn't proved.

**The verdict (1, 2, 5).** Proved of the whole program:
- When a check reaches its verdict, it exits with 0 and ends with `READY` just when the standby is
  running, holds every required file, and has an estimated loading time within the limit. Otherwise
  it exits with 1. The only other ways to exit with 0 are to save and to ask for `--help`.
- The verdict rests on the latest snapshots, of the two IDs that were given, each in its own role.
  If a warmup ran, both were taken after it, apart from one that comes from a baseline.
- The required files are those from `--require`, and each in the active process's snapshot unless an
  `--ignore` covers each name that it's held under. Ignoring a file takes away nothing else.
- The loading time is the sum over every cold page of the required files, and of private memory, at
  the costs that were given. It stops at 36,000 years. With `--max-load 0s` and a fault time above
  0, a ready standby has no cold page in any of those files.
- A process only counts as running if, after its holdings were read, it was found to be still there,
  with no stopped thread and no frozen group. Reading each of those from Linux is only tested, as is
  noticing a signal that's about to stop or kill it.
- Every descriptor that's listed is looked at. No file that's recognized among the mappings or
  descriptors is left out of a snapshot, and nor is any of its names. That a snapshot has no other
  files is only tested.

**Pairing (4).** Proved: each page of a mapping is filed under its offset in the file, whatever its
address, unless smaps says that the mapping is empty. Across the whole file, a page is counted as
cold just when the active process has it in memory, and at the same offset of the same file the
standby doesn't, or has a copy in swap. Each is counted once, as swapped, absent or not mapped.
No page is counted past a file's measured end.
Against a baseline, the evicted pages are counted too, just as described above, and none twice.
Shared memory that's in both snapshots is compared as a file is. Finding that memory, and keeping a
mapping's pages with the right file until the snapshot is finished, are only tested.

**Cures (6).** Proved, of a stop, a missing file, a file's cold pages, private memory and each other
resource: it's listed just when the standby lacked it before the warmup, and judged cured just when
the standby doesn't afterward. Both are measured against what the active process held before, but
a `--require` file that it didn't hold is judged by the files that its paths were taken to name
afterward. A file doesn't count as held if the one that's found with its inode has another handle or
birth time than was noted before. Noting those, following each path to its file, and measuring the
right file's size after the warmup are only tested.
A warmup is only skipped if the standby is gone. That the shell gets your command, its time limit
and the right `$STANDBY_PID` is only tested. So are telling `reduced` from `not cured`, and
printing the outcomes.

**Leaving the active process alone (3).** Proved or checked by the compiler: the Stet code signals
no process, starts none and writes no file, except to save a baseline, to resume as below, and to
run the warmup and stop it. The warmup is run at most once, only if one was given, and in a session
of its own. This doesn't cover:
- what your warmup does;
- what a resumed process does next, or the signals that Linux then sends, which can reach the active
  process and even kill it;
- src/kernel.c, which has no sandbox and reads pagemaps, descriptors, file handles and the page
  cache.

A script checks that a real active process gets no signal, is never woken, and keeps its file
positions, unread data, locks and leases, also when the warmup fails or times out, or the checker is
killed during it, and in a save or a check against one.

**Locks (3).** Proved: a file's cache is only looked at, and a baseline only read, if the watch for
leases has just allowed it. That the watch sees a lease is only tested. A script has real twins keep
taking each kind of lock and lease, through saves and checks.

**No guessing (7).** Proved: if finding a twin or taking its snapshot fails, the exit code is 2.
A twin that isn't found in /proc at the start is only called gone if the kernel has no such process.
That a denied or garbled file makes those fail is only tested.

**Baselines (2, 8, 9).** Proved:
- A standby is only ready if it holds the inode of each required file of the baseline, and the file
  with that inode was seen to have the saved handle or birth time. That an unchanged or renamed file
  is recognized is only tested.
- A cold page is only spared a read if the kernel listed it as cached during that measurement, for a
  file that was so recognized. That every cached page is found, in saving or checking, is only
  tested, as are noticing a hidden cache and loading nothing.
- A page is only let off as past the end if the kernel gave a size that ends before it, for a file
  that was so recognized. That every such page is let off is only tested.
- A baseline is read at most once, and only used if its checksum matches, it's from this boot, and
  it's within `--max-age`. One that's refused ends the check before any warmup or output. That
  damage changes the checksum is tested at every byte of a sample.
- A save changes its file only by one call of the library's atomic, private save. That this leaves a
  whole baseline is tested with simulated crashes and disk faults, and real kills. Telling a
  baseline from another file is only tested.

These take the baseline's word for what was saved. That a save records all of the process's files
and pages, with the right boot and time, is only tested. So are reading back just what was saved,
and telling the saved process from a later one with its ID.

**Resuming (3, 10, 11).** Proved:
- Apart from the warmup, nothing is signaled without `--resume`. With it, signals are only sent once
  the baseline and each `--require` were accepted, and the standby and any live twin were seen to be
  there. They come before the standby is measured.
- The only signal is SIGCONT, and each goes to one process, by its ID and start time. That's the
  standby, or one that was just found to be in the standby's group. It was last seen stopped, with
  no debugger, and it's never the active process or the baseline's.
- No signal is sent unless the active process, or the baseline's, was seen to be in another group
  or not to be stopped.
- A process only counts as `Resumed` if it was seen stopped, and later awake and not frozen.

These say who may be signaled, and not that anyone is. That each stopped process in the group is
found, is signaled and gets the right line is only tested. So are the order of the lines, the limit
of one second, reading from /proc whether a process is stopped or debugged, and telling whether the
active process would get SIGCHLD.

**Also only tested:** parsing /proc, decoding a pagemap's entries, telling which file a mapping or a
descriptor is of, adding up private memory, describing sockets and other resources, parsing the
options, and the report's other lines. The scripts in test/ use real processes, with up to a
terabyte mapped or 60,000 mappings. Those in slow/, which are run by hand, have 10,000 locked files,
and a twin that reopens its file with no pause. Swap, frozen control groups, namespaces, core dumps,
and hidden processes or denied reads are tested only against a fake /proc. Nothing is tested on
btrfs or overlayfs, and baselines of real files are tested only on ext4, with no block device.
