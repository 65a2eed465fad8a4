# Notes

## Rules that must always hold
The code and README.md cite these by number.

1. A standby that is stopped is never called ready.
2. A standby that lacks a required file, of its twin's or of a baseline's, is never called ready,
   whatever has since taken that file's name or inode.
3. The active process is only read. It's never signaled or changed, and saving, checking and
   resuming never cost either twin a lock. README.md's limits have the instants that Linux leaves.
4. Pages are paired by which file they're in and where in it, whatever their addresses.
5. A standby is never called ready when loading what it lacks is estimated to take too long.
6. A shortfall is only called cured if it was there before the warmup and is measured as gone after.
7. When a process can't be read, the checker says so, and doesn't guess.
8. Against a baseline, a cold page is only spared the cost of a read if it's measured as cached now.
9. A baseline that's cut short or damaged never gives a verdict, and a save that fails or is killed
   never spoils an earlier one.
10. A process is only reported as `Resumed` if it was seen stopped, and then seen running.
11. The checker itself resumes nothing without `--resume`, and nothing outside the standby's process
    group. It thaws nothing, and takes nothing from a debugger.

## Other rules that a user would notice
- Private memory that the standby never built is charged as if it had to be read from disk.
- A process counts as frozen as soon as any thread's control group has been told to freeze. If a
  group can't be found below /sys/fs/cgroup, there's no verdict.
- A signal that will stop a process counts as soon as it's sent. So does one that will kill it,
  apart from the case in README.md's limits. A process that's dumping core counts as gone.
- There's no verdict on a process that /proc hides, or that runs on after its main thread exits.
- A file that's both required and ignored is required.
- A file that's held under several names is reported by the first that isn't ignored.
- A standby that's gone gets no warmup. A warmup that fails is reported, and the verdict still rests
  on the second measurement.
- A file that several `--require` paths named, and that the active process didn't hold, has one line
  among the cures. It's only cured once the standby holds what each of them names.
- A control character in a path is reported as U+FFFD, which `--ignore` doesn't match. Give it the
  folder, or the character itself. README.md's limits have the exception for a newline.
- An open file whose path begins with /proc/ or /sys/ is only required if `--require` names it.
- Sockets that aren't in the TCP tables are counted together as "other socket". That takes in Unix
  and UDP sockets, and TCP ones that were reset or never connected, so one can stand in for another.
- A shortfall is `reduced` if it has fewer cold pages or fewer reads, and no more of the other.
- A file whose identity can't be told doesn't stop a save. In a check, it's plainly missing if the
  standby doesn't hold its inode.
- A file that's left closed for a write lease is named once for each save or measurement that wanted
  its cache. If /proc/locks can't be read, every file counts as leased.
- A baseline's age runs from the start of its save, by the time since boot, so setting the clock
  doesn't change it.
- If a baseline was saved but that couldn't be printed, the exit code is still 0.
- A save follows a symbolic link to an earlier baseline, and refuses one that leads nowhere.
- A save replaces a damaged baseline if its first line is whole. With less than that, it counts as
  any other file, and is refused.
- With `--resume`, a stopped process that's under a debugger gets a `Not resumed` line and no
  signal. One that's only frozen gets neither. One that's both stopped and frozen gets both.
- For `--resume`, the active process counts as stopped if a debugger holds it or it can't be read,
  and not if it's only frozen. If neither twin's group has an ID, they count as one group.
- A stopped process that something else wakes before its turn gets no signal, and is `Resumed`.
- If it can't be told whether a member of the group is stopped, it gets no signal and no line, and
  is named on standard error. A group that can't be told is reported there too. Neither is a
  failure.
- A `--require` that's missing or a folder is a refused argument.
- What only measuring finds, such as a file whose identity can't be told, ends the check after the
  resuming.
