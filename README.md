# Is the Standby Warm
Compares an idle standby process with its active twin on Linux, and says whether it could take over
quickly. It lists the files that the standby lacks and the memory that's cold, estimates the loading
time, and can run a warmup command and report what that cured.

## Running it
`stet build` writes tmp/main, and the folder tmp/main.foreign that has to stay beside it. It needs a
C compiler. Run it as root, or as the user that both twins run as.

    sleep 60 & active=$!
    sleep 60 & standby=$!
    sleep 1; tmp/main $active $standby

    kill -STOP $standby
    tmp/main $active $standby --warmup 'kill -CONT $STANDBY_PID'

It exits with 0 if the standby is ready, 1 if it isn't, and 2 if that couldn't be checked.

| Option | |
|-|-|
| `--warmup COMMAND` | A shell line to run between two measurements. It gets `$STANDBY_PID`, and its output goes to standard error |
| `--warmup-timeout TIME` | Stops the warmup after that long. There's no limit by default |
| `--require FILE` | A file that the standby has to hold, even if its twin doesn't. May be repeated |
| `--ignore PATH` | A file or folder to leave out, such as a twin's own lock file, by the full path that the report gives. May be repeated |
| `--max-load TIME` | The longest loading time that counts as ready. 1s by default |
| `--fault-time TIME` | What each cold page costs. 1us by default |
| `--read-time TIME` | What a page costs on top of that if it comes from disk or swap. 100us by default, as for an SSD |

## Reading the report
| Line | Meaning | Effect |
|-|-|-|
| `the standby is stopped`, `frozen` or `gone` | It isn't running | Not ready |
| `missing file` | The active process has it mapped or open for reading, and the standby doesn't | Not ready |
| `cold file` | The active process has these pages in memory. In the standby they're swapped out, absent from its page tables, or not mapped at all | Adds to the time |
| `cold private memory` | The standby's heap and stacks are swapped out, or smaller than its twin's | Adds to the time |
| `not open` | The standby has fewer of some connection, listener, pipe or other resource | Only reported |

Files are paired by device and inode, and their pages by offset. A page that the active process has
from the page cache costs the standby only a fault, and any other cold page costs a read too. So a
warmup has to make the standby itself touch its pages, and `cat` on the file won't cure them.

The estimate is only as good as the two costs, so set them for your machine. The twins aren't paused
to be read, so a busy one's figures are approximate. On btrfs, and overlayfs on older kernels, a
mapped file may be reported with another device number than an open one. There `--require` may only
find files that the standby has open, and btrfs's snapshots of one mapped file can't be told apart.

## What's proved, and what's tested
Proved, of the two snapshots that were read:
- The standby is assessed as ready just when it's running, holds every required file, and has an
  estimated loading time within the limit. The verdict on an assessment reads `READY` just when
  it's ready, and then no one shortfall is over the limit either.
- Each missing file is among the shortfalls. A file of the active process is only let off if it
  matches an `--ignore`, and one from `--require` never is.
- Within a block of 64 pages, a page is cold just when the active process has it in memory and the
  standby doesn't, or has a copy in swap. None is put in two categories.
- A shortfall is judged cured just when the second assessment has none about the same thing. A
  stopped standby or a missing file is never judged cured unless it's now running, or held.

Proved or checked by the compiler, of the whole program: outside the function that runs the warmup,
the Stet code signals no process, starts none and writes no file. A check calls that function at
most once, and only if a warmup was given.
That doesn't cover what your warmup does, or src/kernel.c, which has no sandbox and reads pagemaps
and descriptors. A test checks that a real active process gets no signal and is never woken.

Only tested: reading /proc, pairing blocks by offset, adding up pages and times, matching paths and
sockets, that the verdict is on the latest snapshots, the report's other lines and the exit codes.
The scripts in test/ use real processes, with up to a terabyte mapped or 60,000 mappings. Swap,
frozen control groups and denied reads are tested only against a fake /proc.
