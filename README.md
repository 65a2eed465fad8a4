# Is the Standby Warm
A service often keeps a spare copy of its program running, to take over from the active copy. But
weeks of idleness can push the spare's data out of memory, or leave it without a file that it needs.
This Linux command, `standby-warm`, compares the standby with its active twin and says whether it
could take over quickly. It lists the files that the standby lacks and the memory that's cold, and
estimates the loading time.

It can also run a warmup command and report what that cured, check against a record of the active
process at its busy hour, and resume a stopped standby. It only reads the active process, but see
[what can harm a twin](#what-can-harm-a-twin) before you use it on a real service.

## Running a check
`stet build` writes the program as tmp/main, with a folder tmp/main.foreign that has to stay beside
it. The build needs a C compiler and headers that have `statx`, as those of Linux 4.11 and glibc
2.28 do. Run it as root, or as the user that both twins run as, and give it their process IDs.

In this example, the active process has a file open and the standby doesn't:

    echo "12 High Street" >/tmp/streets.txt
    sleep 600 </tmp/streets.txt & active=$!
    sleep 600 & standby=$!
    sleep 1; tmp/main $active $standby

The report looks like this, though your numbers and cold files will differ:

    Active 41 (sleep): running, 17 files, 1.8 MiB in memory
    Standby 42 (sleep): running, 16 files, 1.7 MiB in memory
      missing file /tmp/streets.txt
      cold file /usr/lib/libc.so.6: 88.0 KiB absent (0.022ms to load)
    Estimated loading time: 0.022ms (the limit is 1s)
    NOT READY: the standby lacks 1 required file

The cold pages would load well within the limit, so only the missing file needs mending. Start the
standby again with that file, and the report ends with `READY`:

    kill $standby
    sleep 600 </tmp/streets.txt & standby=$!
    sleep 1; tmp/main $active $standby

The exit code is 0 if the standby is ready, 1 if it isn't, and 2 if that couldn't be checked.

## Reading the report
| Line | What it means | What to do |
|-|-|-|
| `the standby is stopped`, `frozen` or `gone` | It isn't running, so it isn't ready. | Use `--resume`, thaw it, or start it again. |
| `missing file` | The active process has it mapped or open for reading. The standby doesn't, so it isn't ready. | Have the standby open it. If it's the twin's own, such as a lock file or a temporary one, use `--ignore`. |
| `cold file` | The active process has these pages in memory. In the standby they're swapped out, absent from its page tables, or not mapped at all. Against a baseline, others may be `evicted`. They add to the time. | If the time is too long, give a `--warmup` that makes the standby use them. |
| `cold private memory` | The standby's heap and stacks are swapped out, or smaller than its twin's. That adds to the time. | Warm it up in the same way. |
| `not open` | The standby has fewer of some connection, listener, pipe or other resource. That's only reported. | See that it can open them as it takes over. |

Files are paired by device and inode, so a copy is another file, and their pages are paired by
offset. So is a memfd or other shared memory that both twins hold. If only one does, it counts as
private memory.

In a live check, a page that the active process has from the page cache costs the standby only a
fault, unless it has a copy in swap. Any other cold page costs a read too. So a warmup has to make
the standby itself touch its pages, and `cat` on the file won't cure them.

After a warmup, each shortfall is listed as `cured`, `reduced` or `not cured`. A `--require` file
that the active process didn't hold is cured just when the standby afterward holds the file that the
path then names. Any other file is only cured by that same file.

## Options
| Option | What it does |
|-|-|
| `--warmup COMMAND` | Runs a shell line between two measurements. It gets `$STANDBY_PID`, and its output goes to standard error. |
| `--warmup-timeout TIME` | Stops the warmup after that long. There's no limit by default. |
| `--require FILE` | Requires the standby to have this file mapped or open for reading, even if its twin doesn't. It may be repeated. |
| `--ignore PATH` | Leaves out a file or a folder, by the full path that the report gives, with or without its ` (deleted)`. It may be repeated. |
| `--max-load TIME` | Sets the longest loading time that counts as ready. That's 1s by default. |
| `--fault-time TIME` | Sets what each cold page costs. That's 1us by default. |
| `--read-time TIME` | Sets what a page costs on top of that if it comes from disk or swap. That's 100us by default, as for an SSD. |
| `--resume` | Wakes each stopped process in the standby's process group, before measuring. |
| `--save FILE` | Records the active process, whose ID is the only operand. It takes no other option. |
| `--baseline FILE` | Checks against that record. The standby's ID is the only operand. |
| `--max-age TIME` | Refuses a baseline that's older. There's no limit by default. |

## Baselines
Save the active process at its busy hour, and you can check against that later, even once it's gone:

    tmp/main --save /tmp/busy.baseline $active
    kill $active
    tmp/main --baseline /tmp/busy.baseline $standby --max-age 24h

A save records what a check reads of the process, and which pages of its files open for reading are
in the page cache, but no contents. Only the file's owner may read it. An earlier baseline is
replaced whole, and any other file is refused. It exits with 0, or with 2 if it fails.

Against a baseline, a cold page is only spared a read if the active process had it from the page
cache, it's in the cache now, and the standby has no copy in swap. Any other page that was cached
then is `evicted` if it's now in neither the cache nor the standby's memory, and costs a fault and a
read. So here `cat` on the file does help. Measuring loads none of these pages. Pages that are
wholly past a file's present end are neither listed nor charged, here or in the cures of a live
check.

A renamed file is the same file, and a new one that's given its inode is another. A baseline is
refused, with exit code 2, if it's damaged, too old, from another boot or machine, or of the standby
itself.

## Resuming
This stops the standby, and then has a check wake it:

    kill -STOP $standby
    tmp/main --baseline /tmp/busy.baseline $standby --resume

`--resume` works in a live check or against a baseline. It sends SIGCONT to each stopped process in
the standby's process group, and waits up to one second in all to see them running. Each gets a line
ahead of the report, in order of ID:

    Resumed 42 (lookup)
    Resumed 43 (worker)
    Not resumed 44 (worker): a debugger holds it

The verdict rests on what's measured of the standby afterward, so it can be `READY` with a worker
that's `Not resumed`. Nothing is thawed, or taken from a debugger. Nothing is resumed if the standby
or a live twin is gone, or if the arguments or the baseline are refused.

The active process, or the one that the baseline is of, is never resumed. If it's stopped and in the
standby's group, nobody is signaled, and each stopped member gets a `Not resumed` line. Otherwise a
script that started both twins could run to its end, and Linux would hang up the active process.
Use the shell's `bg` or `fg` for such a job.

Nor is a child of the active process resumed, if that process catches, blocks or may be waiting for
the SIGCHLD that it would get.

## Known limits

### What can harm a twin
- **A write lease that's never seen.** Looking at a file's cache means opening it, which breaks a
  write lease, though no lock or read lease. So the checker watches /proc/locks for 20ms, and looks
  again before each file. If it ever sees a write lease on that inode number, it leaves the file
  closed, takes its cache as hidden and names it on standard error, or refuses it if it's the
  baseline. A lease that's taken after the last look is broken, and its holder gets SIGIO, which
  kills by default. That gap is some tens of microseconds, and 3 more for each lock on the machine.
  A lease is refused while the file is open, for a few milliseconds a GiB. In a PID namespace,
  /proc/locks leaves out a lease whose taker is outside it, or has exited.
- **A file that's closed and reopened at once.** Linux keeps a descriptor and its locks for about a
  microsecond whenever a program looks at it in /proc, even `ls` or a live check. A twin that
  reopens its file just then is refused a lock that it won't wait for, or breaks its own write lease
  and gets SIGIO. So the checker waits up to 2ms for a twin to go to sleep, which helps less with
  many descriptors or busy threads. A loop that reopens every millisecond came through 90,000
  checks, but was hit in one of 7,000 with every core overloaded. A file that stays open is safe.
- **What a resumed process does next.** Above all, it may exit. Linux sends SIGHUP to a group that
  has a stopped member and no parent left in another group of its session. Starting each twin with
  `setsid` avoids these hangups, which can kill the active process if:
  - it's stopped after the checker's one look, just before the first signal;
  - it's running in the standby's group, and another member stays stopped or stops again;
  - its own group has a stopped member, and its parent is resumed and exits;
  - the process that exits leads its terminal's session, or is a parent whose death it has asked to
    be signaled for.
- **Who is spared a signal.** Against a baseline that's only the saved process, so a restarted
  active process in the standby's group is resumed like any worker. A change of a process's group,
  its debugger or its parent's signals is missed in the instant between the look and the signal.

### What can give a false `READY`
None of these comes with a warning.
- **A standby that can only die** counts as running if it has yet to take a SIGTERM, a SIGHUP or
  the like that was sent while it was stopping. That's so if it waits for a slow disk, is sent
  SIGSTOP and then SIGTERM, and is resumed. SIGKILL and the signals that dump core are noticed.
- **Workers don't count.** A check can exit with 0 while one is `Not resumed`, so read those lines.
  A stopped worker in a process group of its own isn't even mentioned.
- **Private memory is compared by amount.** A large heap of something else passes, and makes up for
  a twin's memfd or System V segment that the standby never attached. A memfd counts once for each
  mapping of it. A standby that has only read the pages of a file that its twin has privately
  changed is charged nothing, though it has yet to make its own copies.
- **An open file that has left the page cache** costs nothing in a live check, or against a baseline
  whose save couldn't see that cache.
- **btrfs and overlayfs aren't promised.** On btrfs, and overlayfs on older kernels, a mapped file
  may have another device number than an open one. There `--require` may only find open files, and
  btrfs's snapshots of one mapped file can't be told apart. On any file system, a disk image that's
  mounted in place of its own clone can't be told from it.
- **A busy twin's figures are approximate,** since it isn't paused. Before Linux 5.14, a
  descriptor's mode can't be read along with its file, so the checker looks before and after, and
  can be misled if a twin gives the number to another file and back.
- **The estimate is only as good as the two costs,** so set them for your machine.

### What can give a false alarm, or no verdict
- **A hidden cache counts as empty.** A save then records none of it, and a check charges a read for
  each cold page. Linux only shows it to root, the file's owner and those who may write it. Looking
  also takes the right to read the file, and a watcher can notice it. It's hidden too for a file
  that the standby lacks and that has been renamed or deleted.
- **A page that the active process has privately changed** always costs a read, even if it's cached.
- **A file's size can't be told** for a block device, or for a file that can't be found or told from
  a later one. All of its saved pages then count, even if it has shrunk.
- **Some files can't be told from a later one with the same inode.** That takes a file handle, as on
  ext4, XFS and tmpfs, or a birth time. squashfs, hugetlbfs and most of FUSE give neither, and only
  root gets them for a deleted file that's mapped but not open. If the standby holds the inode of
  such a required file of a baseline's, the check names it and exits with 2, but only after any
  resuming. `--ignore` gets past it. If the active process lets go of such a deleted file during a
  warmup, and the standby opens a new one with its inode, a live check lists the old one as cured.
  That doesn't affect the verdict.
- **`--ignore` can silently match nothing.** For a name that isn't UTF-8, give it the report's
  spelling, though `--require` takes the exact bytes. For a file that's only mapped, give it a
  newline as the report does, as `\012`.
- **An open file whose path is over 4,096 bytes** ends any check or save with exit code 2.
- **Times are in whole microseconds,** so `250ns` and `0.25us` are refused.
- **Save and check in the same PID and time namespaces,** since the saved process is known by its ID
  and start time. If the disk fails as a save syncs the folder, it exits with 2 though the new
  baseline is in place. A save that's killed may leave a hidden file beside it.

### What `--resume` can leave stopped
- It can't signal process 1, and doesn't find a process that /proc leaves out of its list. If the
  standby's group has no ID in the checker's PID namespace, only the standby is resumed. So run it
  from outside a container whose first process is stopped.
- A standby that the active process forked is never resumed if that process catches SIGCHLD.
- If the baseline's process has gone, and a later one with its ID catches SIGCHLD, that one's
  children stay stopped, and it's wrongly called the active process. It may be the standby itself.
- A wrapper that stops itself whenever it finds its child stopped may be woken first, and stop
  again. It gets a `Not resumed` line.

## What's proved, and what's only tested
In short, it's proved that the verdict and the cures follow from what was read of the twins, and
that the checker only signals, runs or writes what you asked for. That it reads Linux correctly is
mostly only tested. The proofs are about runs that don't panic. A snapshot is what was read of one
process, and the numbers are NOTES.md's rules.

**The verdict (1, 2, 5, 7).** These are proved of the whole program:
- A verdict is `READY`, with exit code 0, just when the standby is running, holds every required
  file, and would load within the limit. Any other has code 1. Only a save and `--help` also give 0.
- It rests on the latest snapshots of the two IDs, each in its own role, and taken after any warmup
  unless it's a baseline's.
- The required files are those from `--require`, and each of the active process's unless `--ignore`
  covers all of its names. Ignoring a file takes away nothing else.
- The loading time sums every cold page of those files and of private memory, at the given costs, up
  to 36,000 years. With `--max-load 0s` and a fault time above 0, no such file may have a cold page.
- A process only counts as running if, after its holdings were read, it was found to be still there,
  with no stopped thread and no frozen group.
- Every listed descriptor is looked at, and a snapshot has each recognized file and all its names.
- If finding or reading a twin fails, the exit code is 2. One that /proc lacks at the start is only
  called gone if the kernel has no such process.

It's only tested that those states and pending signals are read correctly, that a snapshot has no
other files, and that a denied or garbled file is a failure.

**Pairing (4).** It's proved that each page of a mapping is filed under its offset, unless smaps
says that the mapping is empty. A page is cold just when the active process has it in memory, and at
that offset of that file the standby doesn't, or has a copy in swap. Each cold or evicted page is
counted once, under the right word, and none past a file's measured end. Shared memory that's in
both snapshots is compared as a file is. Finding that memory, and keeping a mapping's pages with the
right file until the snapshot is finished, are only tested.

**Cures (6).** It's proved that each kind of shortfall is listed just when the standby had it before
the warmup, and is cured just when it doesn't afterward. Both are judged by what the active process
held before, or for a file that's only required, by what its paths were taken to name afterward. A
file doesn't count as held if the one that's found with its inode has another handle or birth time
than was noted. A warmup is only skipped if the standby is gone. Noting those, following the paths,
measuring the right file's size, telling `reduced` from `not cured` and printing the outcomes are
only tested. So is giving the shell your command, its time limit and the right `$STANDBY_PID`.

**Leaving the twins alone (3).** It's proved, or checked by the compiler, that the Stet code
signals, starts and writes nothing, except to save, to resume, and to run and stop the warmup. That
runs at most once, only if given, and in a session of its own. A file's cache is only looked at, and
a baseline only read, if the watch for leases has just allowed it. This doesn't cover your warmup,
what follows from resuming a process, or src/kernel.c, which has no sandbox and reads pagemaps,
descriptors, file handles and the page cache. That the watch sees a lease is only tested.

Scripts check that a real active process gets no signal, is never woken, and keeps its file
positions, unread data, locks and leases. They do so through saves, both kinds of check, a warmup
that fails or times out, and a checker that's killed, and with twins that keep taking each kind of
lock and lease.

**Baselines (2, 8, 9).** These are proved, taking the baseline's word for what was saved:
- A standby is only ready if it holds each required file's inode, and the file with that inode was
  seen to have the saved handle or birth time. Only for such a file is a page spared a read, if the
  kernel listed it as cached in that measurement, or let off, if the kernel's size ends before it.
- A baseline is read at most once, and only used if its checksum matches, it's from this boot, and
  it's within `--max-age`. One that's refused ends the check before any warmup or output.
- A save changes its file only by one call of the library's atomic, private save.

It's only tested that a save has every file and page and the right boot and time, and reads back the
same. So is finding every unchanged or renamed file, cached page and page past the end, noticing a
hidden cache, loading nothing, and telling a baseline from another file and the saved process from a
later one. Damage is tried at every byte of a sample, and a save with simulated crashes and disk
faults, and real kills.

**Resuming (3, 10, 11).** It's proved who may be signaled, and not that anyone is:
- Apart from the warmup, a signal needs `--resume`, an accepted baseline and `--require` files, and
  a standby and any live twin that were seen to be there. It comes before the standby is measured.
- It's always SIGCONT, to one process by its ID and start time. That's the standby, or was just
  found in its group, and was last seen stopped with no debugger.
- It never goes to the active process or the baseline's, and that one was seen to be in another
  group or not to be stopped.
- A process only counts as `Resumed` if it was seen stopped, and later awake and not frozen.

It's only tested that each stopped member is found, signaled and given the right line, in order and
within a second. So is reading whether a process is stopped or debugged, or would get SIGCHLD.

**The rest is only tested:** parsing /proc and the options, decoding pagemaps, telling which file a
mapping or a descriptor is of, adding up private memory, describing resources, and the report's
other lines. The scripts in test/ use real processes, with up to a terabyte mapped or 60,000
mappings. Those in slow/ are run by hand, with 10,000 locked files, and a twin that reopens its file
with no pause. Swap, frozen groups, namespaces, core dumps, hidden processes and denied reads only
meet a fake /proc. Nothing is tested on btrfs or overlayfs, and real baselines only on ext4, with no
block device.
