// Resumes the stopped processes in the standby's process group.
import io
import tasks
import ./kernel { Kernel }
import ./process { Pid, Process }

const max_wait = 1s
const poll_interval = 10ms

pub table Outcome | reason: Str {
  resumed         | ""
  active          | "it's the active process"
  beside_active   | "the active process is stopped in its group, and could be hung up"
  child_of_active | "that would signal its parent, the active process"
  debugged        | "a debugger holds it"
  left_group      | "it has left the standby's process group"
  unsignaled      | "it can't be signaled"
  exited          | "it has exited"
  frozen          | "it's frozen"
  unreadable      | "its state can't be read"
  not_running     | "it isn't running a second later"
}

fn Outcome.is_worth_waiting(self) -> Bool { self is :not_running | :frozen | :unreadable }

// What became of a process that was seen stopped.
pub data Attempt { member: Process, outcome: Outcome }

// `active` may be in the standby's group too, as when one script has started both.
data Job { standby: Process, group: Int?, active: Process }

fn Job.has(self, pid: Pid) -> Bool {
  if @group is none { pid == @standby.pid } else { Kernel.group_of(pid) == @group }
}

spec fn was_seen_stopped(member: Process) -> Bool {
  Process.motion(member) returned :stopped or Process.motion(member) returned :debugged
}

fn find_if_stopped(pid: Pid) -> Process? {
  member = try process.find_in_proc(pid)
  if member.motion() is :stopped | :debugged { member } else { none }
}

fn Job.stopped_members(self) -> List<Process> {
  claim if succeeds {
    every member in result { was_seen_stopped(member) }
  }

  var members = List<Process>()
  for pid in io.list_names("/proc").filter_map(name => Pid.of(try name.to_int())).sorted() {
    if not @has(pid) { continue }
    found = find_if_stopped(pid) catch _ {
      Log.line("standby-warm: can't tell whether {pid} is stopped, so it wasn't resumed")
      continue
    }

    if found is some(member) { members.push(member) }
  }

  members
}

// If the rest of the group then ran to its end, Linux would send the active process SIGHUP. Two
// groups that have no ID may be the same, and a process that can't be read may be stopped.
fn Job.may_have_stopped_active(self) -> Bool {
  if Kernel.group_of(@active.pid) != @group { return false }
  motion = @active.motion() catch _ { return true }
  motion is :stopped | :debugged
}

// What came of trying to wake a member. One that's `not_stopped` has woken or gone by its turn.
type Waking = signaled | not_stopped | refused(Outcome)

// Sends SIGCONT if it may. It's never sent to the whole group, which would reach running members.
fn Job.wake(self, member: Process, is_beside_active: Bool) -> Waking {
  if member.is_same(@active) { return :refused(:active) }

  // A member that was resumed ahead of this one may have woken it, or moved it to another group.
  motion = member.motion()
  if motion == :debugged { return :refused(:debugged) }
  if motion != :stopped { return :not_stopped }
  if is_beside_active { return :refused(:beside_active) }
  if @active.would_hear_of(member) { return :refused(:child_of_active) }
  if not @has(member.pid) { return :refused(:left_group) }

  // The library doesn't signal process 1.
  if member.pid == 1 { return :refused(:unsignaled) }
  match ProcessControl.signal_exact(member.pid, Int(member.start_ticks()), :cont) {
    :done => :signaled
    :failed(:missing) => :refused(:exited)
    :failed(_) => :refused(:unsignaled)
  }
}

// A member only counts as running once `watch` has seen it so.
fn Waking.first_outcome(self) -> Outcome {
  match self {
    :signaled | :not_stopped => :not_running
    :refused(outcome) => outcome
  }
}

fn look_at(member: Process) -> Outcome {
  claim if succeeds and result == :resumed {
    Process.motion(member) returned :awake and Process.is_frozen(member) returned false
  }

  match member.motion() {
    :awake => if member.is_frozen() { :frozen } else { :resumed }
    :stopped | :debugged | :ending => :not_running
    :exited => :exited
  }
}

// They share one wait. Each is looked at once, even if there are so many that this outlasts it.
fn watch(edit attempts: List<Attempt>) {
  deadline = Clock.monotonic() + max_wait
  var is_first_look = true
  while attempts.any(attempt => attempt.outcome.is_worth_waiting()) {
    _ = tasks.sleep(poll_interval)
    for edit attempt in attempts {
      if not attempt.outcome.is_worth_waiting() { continue }
      attempt.outcome = look_at(attempt.member) catch _ { :unreadable }
      if not is_first_look and Clock.monotonic() >= deadline { return }
    }

    if Clock.monotonic() + poll_interval >= deadline { return }
    is_first_look = false
  }
}

// Returns an attempt for each stopped member of the group, in order of ID.
pub fn run(standby: Process, active: Process) -> List<Attempt> {
  // Rule 10 of NOTES.md: it's seen stopped before the look that finds it running.
  claim before look_at(member) { was_seen_stopped(member) }
  claim if succeeds {
    every attempt in result {
      if attempt.outcome == :resumed { look_at(attempt.member) returned :resumed }
    }
  }

  // Rules 3 and 11: the only signal is SIGCONT, to a process that was just seen stopped, and not
  // by a debugger. The active process neither gets it nor hears of it.
  claim before ProcessControl.signal_exact(pid, start_time, signal) {
    signal == :cont
      and last Process.motion(member) returned :stopped
      and pid == member.pid
      and start_time == member.start_ticks()
      and (pid != active.pid or start_time != active.start_ticks())
      and last Process.would_hear_of(active, member) returned false
  }

  // Rule 3: a process that's woken may exit, and Linux hangs up a group that's left with stopped
  // members and no parent. So nobody is woken unless the active process is awake or elsewhere.
  claim before ProcessControl.signal_exact(_, _, _) {
    (any Process.motion(of) returned motion {
      of == active and motion is :awake | :ending | :exited
    })
      or any Kernel.group_of(pid) returned its_group {
        pid == active.pid
          and any Kernel.group_of(other) returned group {
            other == standby.pid and group != its_group
          }
      }
  }

  // Rule 11: it's in the standby's process group.
  claim before ProcessControl.signal_exact(pid, _, _) {
    pid == standby.pid
      or (last Kernel.group_of(pid) returned some(group)
        and Kernel.group_of(standby.pid) returned some(group))
  }

  claim before ProcessControl.signal_exact(_, _, _) {
    last Process.state(standby) returned state and state != :exited
  }

  job = Job { standby, group: Kernel.group_of(standby.pid), active }

  // This is read second, to show that the group isn't that of a later process with the same ID.
  if standby.state() == :exited { return [] }
  if job.group is none {
    Log.line("standby-warm: can't tell the standby's process group, so no worker is resumed")
  }

  members = job.stopped_members()
  is_beside_active = job.may_have_stopped_active()
  var attempts = List<Attempt>()
  for member in members {
    outcome = job.wake(member, is_beside_active).first_outcome() catch _ { :unreadable }
    attempts.push(Attempt { member, outcome })
  }

  watch(edit attempts)
  attempts
}
