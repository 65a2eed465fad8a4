import sim
import system { FakeDisk, FakeLog }
import unix { FakeProcess }
import ./fake_proc { FakeKernel, set_stat, start_in_group, stat_line }

with Fs, Disk, FileInfo, FileControl = FakeDisk.new(),
  Log = FakeLog.new(),
  ProcessControl = FakeProcess.new(),
  Kernel = FakeKernel {}

fn freeze(pid: Pid) {
  fake_proc.set_groups(pid, "0::/lookup\n")
  Fs.write_file("/sys/fs/cgroup/lookup/cgroup.events", "frozen 1\n")
}

fn outcomes(standby: Process, active: Process) -> List<(Int, Outcome)> {
  run(standby, active).map(attempt => (Int(attempt.member.pid), attempt.outcome))
}

fn signaled() -> List<Int> {
  expect ProcessControl.sent_signals.all(sent => sent.what == :cont and not sent.group)
  ProcessControl.sent_signals.map(sent => sent.pid)
}

// A process, what it becomes if it's signaled, and what the ticket then asks for.
table Kind           | letter: Str | becomes: Str? | outcome: Outcome? {
  running            | "S"         | none          | none
  zombie             | "Z"         | none          | none
  frozen             | "D"         | none          | none
  debugged           | "t"         | none          | :debugged
  stopped            | "T"         | "S"           | :resumed
  stubborn           | "T"         | "T"           | :not_running
  doomed             | "T"         | "Z"           | :exited
  stopped_and_frozen | "T"         | "S"           | :frozen
}

data Other { kind: Kind, is_member: Bool }
type Others = List<Other> where it.size <= 8

test "just the stopped members are signaled and reported, in order of ID" (others: Others) {
  sim.set_max_delay(0ms)
  standby = start_in_group(42, "S")
  active = start_in_group(41, "S")
  var to_signal = List<Int>(), to_report = List<(Int, Outcome)>()

  // As text, these IDs would be in another order.
  for at, other in others {
    pid = 98 + at
    _ = start_in_group(pid, other.kind.letter, group: if other.is_member { 42 } else { 7 })
    if other.kind is :frozen | :stopped_and_frozen { freeze(pid) }
    if other.is_member and other.kind.becomes is not none { to_signal.push(pid) }
    if other.is_member and other.kind.outcome is some(outcome) { to_report.push((pid, outcome)) }
  }

  began = Clock.monotonic()
  (reported, _) = tasks.all(
    () => outcomes(standby, active),
    () => {
      _ = tasks.sleep(950ms)
      for pid in signaled() {
        if others[pid - 98].kind.becomes is some(letter) { set_stat(pid, stat_line(letter)) }
      }
    },
  )

  expect reported == to_report and signaled() == to_signal
  expect Clock.monotonic() - began <= 1s
}

test "nobody is signaled just when the active process is stopped in the group" (
  twin: Other,
  others: Others,
) {
  standby = start_in_group(42, "T")
  active =
    start_in_group(each(41, 200), twin.kind.letter, group: if twin.is_member { 42 } else { 7 })
  if twin.kind is :frozen | :stopped_and_frozen { freeze(active.pid) }
  var stopped: List<Int> = [42]
  for at, other in others {
    _ = start_in_group(98 + at, other.kind.letter, group: if other.is_member { 42 } else { 7 })
    if other.is_member and other.kind.outcome is not none { stopped.push(98 + at) }
  }

  is_held = twin.is_member and twin.kind.letter is "T" | "t"
  if is_held { stopped.push(active.pid) }
  reported = outcomes(standby, active)
  expect signaled().is_empty() == is_held
  expect reported.map(line => line.0) == stopped.sorted()
  expect reported.all(line => line.1 != :resumed)
}

test "each stopped member is told why, if the active process is stopped in the group" {
  expect outcomes(start_in_group(42, "T"), start_in_group(41, "T"))
    == [(41, :active), (42, :beside_active)]
  expect signaled() == []
}

test "nobody is signaled if the active process may be stopped in the group" {
  (standby, active) = (start_in_group(42, "T"), start_in_group(41, "T"))
  if each(true, false) { Kernel.process_groups = Map() } else { Fs.denied = ["/proc/41/status"] }
  expect outcomes(standby, active) == [(42, :beside_active)] and signaled() == []
}

test "a later process with the active one's ID is resumed like any other" {
  active = start_in_group(41, "S")
  set_stat(41, stat_line("T", start_time: 778))
  _ = run(start_in_group(42, "S"), active)
  expect signaled() == [41]
}

test "a child of the active process isn't resumed if that would signal its parent" {
  (standby, active) = (start_in_group(42, "T"), start_in_group(1, "S"))
  set_stat(1, stat_line("S", signals: "0 0 0 65536"))
  expect outcomes(standby, active) == [(42, :child_of_active)] and signaled() == []

  set_stat(1, stat_line("S"))
  _ = run(standby, active)
  expect signaled() == [42]
}

test "a member that can't be signaled doesn't hold up the rest" {
  (standby, active) = (start_in_group(42, "T"), start_in_group(41, "S"))
  for pid in [1, 43, 44] { _ = start_in_group(pid, "T") }
  ProcessControl.signal_exact.answer_next(:failed(:denied))
  ProcessControl.live_pids = [44]
  expect outcomes(standby, active)
    == [(1, :unsignaled), (42, :unsignaled), (43, :exited), (44, :not_running)]
}

test "a member that can't be read is named, and isn't signaled" {
  (standby, active) = (start_in_group(42, "S"), start_in_group(41, "S"))
  _ = start_in_group(43, "T")
  _ = start_in_group(44, "T", group: 7)
  Fs.denied = ["/proc/43/stat", "/proc/44/stat"]
  expect outcomes(standby, active) == [] and signaled() == []
  expect Log.lines.size == 1 and Log.lines[0].contains("can't tell whether 43 is stopped")
}

test "a member that may be frozen isn't called resumed" {
  sim.set_max_delay(0ms)
  (standby, active) = (start_in_group(42, "S"), start_in_group(41, "S"))
  _ = start_in_group(43, "T")
  fake_proc.set_groups(43, "0::/hidden\n")
  (reported, _) = tasks.all(
    () => outcomes(standby, active),
    () => {
      _ = tasks.sleep(5ms)
      set_stat(43, stat_line("S"))
    },
  )

  expect reported == [(43, :unreadable)]
}

test "a member that has woken, gone or left the group by its turn gets no signal" {
  job = Job { standby: start_in_group(42, "S"), group: 42, active: start_in_group(41, "S") }
  member = start_in_group(43, "T")
  change = each("woken", "replaced", "moved")
  match change {
    "woken" => set_stat(43, stat_line("S"))
    "replaced" => set_stat(43, stat_line("T", start_time: 778))
    else => Kernel.process_groups[43] = 7
  }

  expected: Waking = if change == "moved" { :refused(:left_group) } else { :not_stopped }
  expect job.wake(member, is_beside_active: false) == expected and signaled() == []
}

test "processes whose groups have no ID aren't taken for one group" {
  (standby, active) = (start_in_group(42, "T"), start_in_group(41, "S"))
  _ = start_in_group(43, "T")
  Kernel.process_groups = Map()
  _ = run(standby, active)
  expect signaled() == [42]
  expect Log.lines.any(line => line.contains("can't tell the standby's process group"))
}

test "the workers of a standby that has exited stay stopped" {
  _ = start_in_group(43, "T")
  expect outcomes(start_in_group(42, "Z"), start_in_group(41, "S")) == [] and signaled() == []
}
