# Notes

## Open questions about the spec
- **Will the data be on btrfs or overlayfs?** A mapped file is known by the device and inode in
  smaps, which can be the same for two btrfs snapshots of it. A standby that maps an old snapshot
  could then be called ready, against rule 2. /proc/PID/map_files would tell them apart, but it
  needs root, and on an older overlayfs it would part files that two containers really share.
- **Is it enough to have as much private memory?** Heaps have no identity, so a standby with a large
  heap of something else passes. So does one that never attached a memfd or System V segment of its
  twin's. Requiring those would fail twins that each make their own.
- **Should each twin's own temporary file be excused?** Here it's required like any other, so it
  needs an `--ignore`. Once deleted, it looks just like data that has been replaced.
- **May the checker hold the active process's files during a warmup?** It doesn't. So if the active
  process lets go of a deleted file then, and the standby opens a new one that's given the same
  inode, the old one is listed as cured, against rule 6. The verdict isn't affected.
- **Which files are required?** SPEC.md doesn't say. Here it's every file that the active process
  has mapped, or has open for reading. `--require` adds to those, and `--ignore` takes away.
- **Should a missing connection or other resource make a standby not ready?** Here it's only
  reported, since a standby often can't have it yet, and there's no telling how long it would take.
- **How slow is too slow?** No figure is given. A standby is ready if its estimated loading time is
  at most a second, and the operator can choose another limit.
- **May the twins use separate copies of their data?** Files are paired by identity, so a copy is
  another file, even with the same name and bytes, and the standby is then not ready.
- **What does memory that the standby never built cost?** Only the program knows. It's charged as
  if it had to be read from disk, since a false "ready" does more harm than a false alarm.

## Rules that must always hold
1. A standby that is stopped is never called ready.
2. A standby that lacks a required file is never called ready.
3. The active process is only read. It's never signaled or changed.
4. Pages are paired by which file they're in and where in it, whatever their addresses.
5. A standby is never called ready when loading what it lacks is estimated to take too long.
6. A shortfall is only called cured if it was there before the warmup and is measured as gone after.
7. When a process can't be read, the checker says so, and doesn't guess.

## Other rules that a user would notice
- A process counts as stopped if any one of its threads is, or is in a control group that has been
  told to freeze. If a group can't be found below /sys/fs/cgroup, there's no verdict.
- A signal that will stop or kill a process counts as soon as it's sent. A process that's dumping
  core counts as gone.
- There's no verdict on a process that /proc hides, or that runs on after its main thread exits.
- A file that's both required and ignored is required.
- A file that's held under several names is only ignored if all of them are. It's reported by the
  first that isn't.
- The warmup runs even if the standby is ready already, but not if it's gone. Its own failure is
  reported, and doesn't change the verdict, which rests on the second measurement alone.
- A cure is judged against what the active process held before the warmup, and the verdict against
  what it holds after.
- A control character in a path is reported as U+FFFD, which `--ignore` doesn't match. Give it the
  character itself, or the folder.
- An open file whose path begins with /proc/ or /sys/ is only required if `--require` names it.
- Sockets that aren't in the TCP tables are counted together as "other socket". That takes in Unix
  and UDP sockets, and TCP ones that were reset or never connected, so one can stand in for another.
