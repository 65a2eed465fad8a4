# Notes

## Open questions about the spec
- **Which files are required?** SPEC.md doesn't say. Here it's every file that the active process
  has mapped, or has open for reading. `--require` adds to those, and `--ignore` takes away.
- **Should a missing connection or other resource make a standby not ready?** Here it's only
  reported, since a standby often can't have it yet, and there's no telling how long it would take.
- **How slow is too slow?** No figure is given. A standby is ready if its estimated loading time is
  at most a second, and the operator can choose another limit.
- **May the twins use separate copies of their data?** Files are paired by identity, so a copy is
  another file, even with the same name and bytes, and the standby is then not ready.
- **What does memory that the standby never built cost?** Only the program knows. It's charged as
  if it had to be read from disk, since a false "ready" does more harm than a false alarm.

## Rules that must always hold
1. A standby that is stopped is never called ready.
2. A standby that lacks a required file is never called ready.
3. The active process is only read. It's never signaled or changed.
4. Pages are paired by which file they're in and where in it, whatever their addresses.
5. A standby is never called ready when loading what it lacks is estimated to take too long.
6. A shortfall is only called cured if it was there before the warmup and is measured as gone after.
7. When a process can't be read, the checker says so, and doesn't guess.

## Other rules that a user would notice
- A process counts as stopped if any one of its threads is, or is in a control group that has been
  told to freeze. If a group can't be found below /sys/fs/cgroup, there's no verdict.
- A signal that will stop or kill a process counts as soon as it's sent. A process that's dumping
  core counts as gone.
- There's no verdict on a process that /proc hides, or that runs on after its main thread exits.
- A file that's both required and ignored is required.
- A file that's held under several names is only ignored if all of them are. It's reported by the
  first that isn't.
- The warmup runs even if the standby is ready already, but not if it's gone. Its own failure is
  reported, and doesn't change the verdict, which rests on the second measurement alone.
- A cure is judged against what the active process held before the warmup, and the verdict against
  what it holds after.
