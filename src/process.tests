import sim
import system { FakeDisk }
import tasks
import ./fake_proc { FakeKernel, add_process, set_stat, set_thread, start, stat_line }

with Fs, Disk, FileInfo, FileControl = FakeDisk.new(), Kernel = FakeKernel {}

test "a process is found by its ID" {
  expect start(7).name == "look) up"
  expect find(8) is none
}

test "each of Linux's letters gives a state" {
  (letter, state) = each(
    ("R", State.running),
    ("S", State.running),
    ("D", State.running),
    ("T", State.stopped),
    ("t", State.stopped),
    ("Z", State.exited),
    ("X", State.exited),
  )
  process = start(7)
  set_stat(7, stat_line(letter))
  expect process.state() == state
}

test "one stopped thread is enough" {
  process = start(7)
  set_thread(7, 9, stat_line("Z"))
  expect process.state() == :running
  set_thread(7, 8, stat_line("t"))
  expect process.state() == :stopped
}

test "a sleeping process in a frozen group is frozen" {
  process = start(7)
  fake_proc.set_groups(7, "0::/lookup\n")
  Fs.write_file("/sys/fs/cgroup/lookup/cgroup.events", "frozen 1\n")
  expect process.state() == :frozen
}

test "a process that's exiting, replaced or gone has exited" {
  process = start(7)
  set_stat(7, stat_line("R", flags: 0x40_0004))
  expect process.state() == :exited
  set_stat(7, stat_line("S", start_time: 778))
  expect process.state() == :exited
  io.remove_tree("/proc/7")
  expect process.state() == :exited
}

test "a process that's reaped as it's found is gone" {
  add_process(7)
  io.save("/proc/7/status", "Tgid:\t0\n")
  expect find(7) is none
}

test "a thread or a kernel thread is refused" {
  add_process(7)
  io.save("/proc/7/status", "Tgid:\t5\n")
  expect find(7) fails Unreadable.thread_of(5)
  set_stat(7, stat_line("I", flags: 0x20_0040))
  expect find(7) fails Unreadable.kernel_thread
}

test "a stat file that's garbled or denied gives no state" {
  process = start(7)
  set_stat(7, "7 (lookup) S 1")
  expect process.state() fails Unreadable.garbled("stat")
  Fs.read.answer_next(:failed(:denied))
  expect process.state() fails io.Error { reason: :denied, .. }
}

test "a process that has crashed and is dumping core has exited" {
  add_process(7)
  set_stat(
    7,
    "7 (python3) R 9127 9121 1440 0 -1 12584448 155644 0 0 0 4 51 0 0 20 0 1 0 23078 "
      + "646545408 157073 18446744073709551615 94690614452224 94690614452565 140735465798496 "
      + "140735465796200 140469311988397 0 0 16781312 2 0 0 0 17 0 0 0 0 0 0 94690614463920 "
      + "94690614464536 94690749566976 140735465801134 140735465801569 140735465801569 "
      + "140735465803727 11\n",
  )
  process = find(7) else panic("it was just added")
  expect process.state() == :exited
}

type Handling = usual | blocked | ignored | caught

// What signal(7) says that each does to a process that leaves it alone.
table Signal | number: Int | leaves: State | can_be_handled: Bool {
  quit       | 3           | :exited       | true
  abort      | 6           | :exited       | true
  kill       | 9           | :exited       | false
  child      | 17          | :running      | true
  resume     | 18          | :running      | true
  stop       | 19          | :stopped      | false
  suspend    | 20          | :stopped      | true
  tty_in     | 21          | :stopped      | true
  tty_out    | 22          | :stopped      | true
  urgent     | 23          | :running      | true
}

test "a pending signal counts as what it will do, whether it was sent to a process or a thread" {
  signal = each(Signal.all)
  handling = if signal.can_be_handled { each(Handling.all) } else { Handling.usual }
  bit = 1 << (signal.number - 1)
  (to_process, to_thread) = each((bit, 0), (0, bit))
  masks =
    [Handling.blocked, :ignored, :caught].map(kind => "{if kind == handling { bit } else { 0 }}")

  process = start(7)
  fake_proc.set_status(7, pending: to_process)
  set_stat(7, stat_line(each("R", "D"), signals: "{to_thread} {masks.join(" ")}"))
  expect process.state() == if handling == :usual { signal.leaves } else { :running }
}

test "a stop that the main thread blocks is taken by another" {
  process = start(7)
  fake_proc.set_status(7, pending: 1 << 19)
  set_stat(7, stat_line("S", signals: "0 {1 << 19} 0 0"))
  set_thread(7, 8, stat_line("D"))
  expect process.state() == :stopped
}

test "a process is frozen while its group is still waiting for another member to freeze" {
  process = start(7)
  fake_proc.set_groups(7, "0::/lookup\n")
  Fs.write_file("/sys/fs/cgroup/lookup/cgroup.freeze", "1\n")
  Fs.write_file("/sys/fs/cgroup/lookup/cgroup.events", "populated 1\nfrozen 0\n")
  expect process.state() == :frozen
}

test "one frozen thread is enough" {
  process = start(7)
  fake_proc.set_groups(7, "6:freezer:/\n")
  set_thread(7, 8, stat_line("D"))
  io.save("/proc/7/task/8/cgroup", "6:freezer:/workers\n")
  Fs.write_file("/sys/fs/cgroup/freezer/workers/freezer.state", "FROZEN\n")
  expect process.state() == :frozen
}

test "a paused container is frozen to a checker that has entered its namespaces" {
  process = start(7)
  fake_proc.set_groups(7, "0::/\n")
  Fs.write_file("/proc/self/cgroup", "0::/../../user.slice\n")
  Fs.write_file("/sys/fs/cgroup/cgroup.events", "populated 1\nfrozen 1\n")
  expect process.state() == :frozen
}

// The groups form a chain, from the root of the checker's namespace down.
test "a process is frozen just when a thread is in or below a group that was told to freeze" {
  groups = ["", "/a", "/a/b"]
  told = each(0..=groups.size)
  is_done = each(false, true)
  hierarchy = each("0:", "6:freezer")
  for depth, group in groups {
    state = if depth < told { "THAWED" } else if is_done { "FROZEN" } else { "FREEZING" }
    Fs.write_file("/sys/fs/cgroup/freezer{group}/freezer.state", "{state}\n")
    Fs.write_file("/sys/fs/cgroup{group}/cgroup.events", "frozen {Int(state == "FROZEN")}\n")
    Fs.write_file("/sys/fs/cgroup{group}/cgroup.freeze", "{Int(depth == told)}\n")
  }

  own_group = if told == 0 { "/../outside" } else { each("/../outside", "/..", "/", "/..own") }
  Fs.write_file("/proc/self/cgroup", "{hierarchy}:{own_group}\n")

  process = start(7)
  main_depth = each(0..groups.size)
  worker_depth = each(0..groups.size)
  fake_proc.set_groups(7, "{hierarchy}:/{groups[main_depth].trim_prefix("/")}\n")
  set_thread(7, 8, stat_line("S"))
  io.save("/proc/7/task/8/cgroup", "{hierarchy}:/{groups[worker_depth].trim_prefix("/")}\n")
  expect process.state() == if max(main_depth, worker_depth) >= told { :frozen } else { :running }
}

test "a process is only called gone when none of its threads lives on" {
  lines = [
    stat_line("S"),
    stat_line("T"),
    stat_line("Z"),
    stat_line("R", flags: 0x40_0004),
    stat_line("D", flags: 0x40_0400),
  ]
  process = start(7)
  (main, worker) = (each(0..lines.size), each(0..lines.size))
  is_alive = min(main, worker) < 2
  set_stat(7, lines[main])
  set_thread(7, 8, lines[worker])
  if each(false, true) {
    io.remove_tree("/proc/7")
    if is_alive { Kernel.hidden.add(7) }
  }

  is_called_gone = (process.state() == :exited) catch Unreadable(_) { false }
  expect is_called_gone == not is_alive
}

test "a thread that's slow to follow the main one out doesn't keep a process alive" {
  process = start(7)
  set_stat(7, stat_line("Z"))
  set_thread(7, 8, stat_line("R"))
  (state, _) = tasks.all(
    () => process.state(),
    () => {
      _ = tasks.sleep(20ms)
      io.remove_tree("/proc/7/task/8")
    },
  )

  expect state == :exited
}

test "a process's motion is that of its live threads, and is read with no waiting" {
  sim.set_max_delay(0ms)
  (main, worker, motion) = each(
    ("S", "R", Motion.awake),
    ("Z", "D", Motion.awake),
    ("T", "T", Motion.stopped),
    ("S", "T", Motion.stopped),
    ("Z", "T", Motion.stopped),
    ("T", "t", Motion.debugged),
    ("t", "S", Motion.debugged),
    ("Z", "X", Motion.exited),
  )

  process = start(7)
  set_stat(7, stat_line(main))
  set_thread(7, 8, stat_line(worker))
  began = Clock.monotonic()
  expect process.motion() == motion and Clock.monotonic() == began

  set_stat(7, stat_line(main, start_time: 778))
  expect process.motion() == :exited
  io.remove_tree("/proc/7")
  expect process.motion() == :exited
}

test "a signal that has yet to be taken shows in a process's motion" {
  (number, is_caught, tracer, motion) = each(
    (15, false, 0, Motion.ending),
    (15, true, 0, Motion.awake),
    (18, false, 0, Motion.awake),
    (18, false, 5, Motion.awake),
    (19, false, 0, Motion.stopped),
    (19, false, 5, Motion.debugged),
  )

  process = start(7)
  bit = 1 << (number - 1)
  io.save("/proc/7/status", "TracerPid:\t{tracer}\nShdPnd:\t{bit.hex(16)}\n")
  set_stat(7, stat_line("R", signals: "0 0 0 {if is_caught { bit } else { 0 }}"))
  expect process.motion() == motion
}

test "state and motion differ on a pending signal that Linux usually turns into SIGKILL" {
  (pending, state, motion) = each(
    (signal_mask([15]), State.running, Motion.ending),
    (signal_mask([1]), State.running, Motion.ending),
    (signal_mask([3]), State.exited, Motion.ending),
    (signal_mask([9]), State.exited, Motion.ending),
    (signal_mask([19]), State.stopped, Motion.stopped),
    (signal_mask([15, 19]), State.stopped, Motion.stopped),
    (signal_mask([3, 19]), State.exited, Motion.ending),
  )

  process = start(7)
  fake_proc.set_status(7, pending: Int(pending))
  expect process.state() == state and process.motion() == motion
}

test "a parent hears of its own child if it blocks, catches or waits for SIGCHLD" {
  (signals, call, hears) = each(
    ("0 0 0 2", "do_wait", false),
    ("0 0 65536 0", "0", false),
    ("0 65536 0 0", "0", true),
    ("0 0 0 65536", "0", true),
    ("0 0 0 0", "do_sigtimedwait", true),
  )

  child = start(7)
  parent = start(1)
  for pid in [1, 7] {
    set_thread(pid, pid + 1, stat_line("S", signals: signals))
    io.save("/proc/{pid}/task/{pid + 1}/wchan", call)
  }

  expect parent.would_hear_of(child) == hears and not child.would_hear_of(parent)
}
