# Notes

## Open questions about the spec
- **Are the instants that Linux leaves in rules 3 and 15 acceptable?** The ticket allows one for a
  lease. There's another, of a microsecond, for a lock or a lease that's closed and taken again just
  as its descriptor is looked at, even in a live check. README.md gives both.

## Rules that must always hold
1. A standby that is stopped is never called ready.
2. A standby that lacks a required file is never called ready.
3. The active process is only read. It's never signaled or changed.
4. Pages are paired by which file they're in and where in it, whatever their addresses.
5. A standby is never called ready when loading what it lacks is estimated to take too long.
6. A shortfall is only called cured if it was there before the warmup and is measured as gone after.
7. When a process can't be read, the checker says so, and doesn't guess.
8. A standby that lacks a required file of the baseline is never called ready, whatever has since
   taken its name or inode.
9. Against a baseline, a cold page is only spared the cost of a read if it's measured as cached now.
10. A baseline that's cut short or damaged never gives a verdict, and a save that fails or is killed
    never spoils an earlier one.
11. A process is only reported as `Resumed` if it was seen stopped, and then seen running.
12. Nothing outside the standby's process group is resumed.
13. Without `--resume`, nothing is resumed but by the operator's own warmup.
14. Nothing is thawed, or taken from a debugger.
15. Saving, checking and resuming never cost either twin a lock.

## Other rules that a user would notice
- Each twin's own temporary file is required like any other, so it needs an `--ignore`.
- A copy of a file is another file, even with the same name and bytes.
- Private memory that the standby never built is charged as if it had to be read from disk.
- A process counts as stopped if any one of its threads is, or is in a control group that has been
  told to freeze. If a group can't be found below /sys/fs/cgroup, there's no verdict.
- A signal that will stop or kill a process counts as soon as it's sent. A process that's dumping
  core counts as gone.
- There's no verdict on a process that /proc hides, or that runs on after its main thread exits.
- A file that's both required and ignored is required.
- A file that's held under several names is only ignored if all of them are. It's reported by the
  first that isn't.
- The warmup runs even if the standby is ready already, but not if it's gone. Its own failure is
  reported, and doesn't change the verdict, which rests on the second measurement alone.
- A cure is judged against what the active process held before the warmup, and the verdict against
  what it holds after.
- A `--require` file that the active process did hold is cured by holding that same file, whatever
  its path names by then. One that several `--require` paths named has one line, and is only cured
  once the standby holds what each of them names.
- A control character in a path is reported as U+FFFD, which `--ignore` doesn't match. Give it the
  character itself, or the folder.
- An open file whose path begins with /proc/ or /sys/ is only required if `--require` names it.
- Sockets that aren't in the TCP tables are counted together as "other socket". That takes in Unix
  and UDP sockets, and TCP ones that were reset or never connected, so one can stand in for another.
- A shortfall is `reduced` if it has fewer cold pages or fewer reads, and no more of the other.
- A file whose identity can't be told doesn't stop a save. It stops a check if it's required and the
  standby holds its inode. If the standby doesn't, the file is plainly missing.
- A file that's left closed for a write lease is named once for each save or measurement that wanted
  its cache. If /proc/locks can't be read, every file counts as leased.
- A baseline's age runs from the start of its save, by the time since boot, so setting the clock
  doesn't change it.
- If a baseline was saved but that couldn't be printed, the exit code is still 0.
- A save follows a symbolic link to an earlier baseline, and refuses one that leads nowhere.
- A save replaces a damaged baseline if its first line is whole. With less than that, it counts as
  any other file, and is refused.
- With `--resume`, a stopped process that's under a debugger gets a `Not resumed` line and no
  signal. One that's only frozen gets neither. One that's both stopped and frozen gets both.
- For `--resume`, the active process counts as stopped if a debugger holds it or it can't be read,
  and not if it's only frozen. If neither twin's group has an ID, they count as one group.
- A stopped process that something else wakes before its turn gets no signal, and is `Resumed`.
- If it can't be told whether a member of the group is stopped, it gets no signal and no line, and
  is named on standard error. If the group itself can't be told, only the standby is resumed, and
  standard error says so. Neither changes the exit code.
- A `--require` that's missing or a folder is a refused argument, so nothing is resumed. What only
  measuring finds, such as a file whose identity can't be told, ends the check after the resuming.
