// Finds a process in /proc, and says whether it's running.
import bytes { Bytes }
import io
import tasks
import ./freezer
import ./kernel { Kernel }
import ./snapshot { State }

pub type Pid = Int where 1 <= it <= 0x7fff_ffff

// The start time tells a process from a later one that's given the same ID.
pub type Process { pub readonly pid: Pid, pub readonly name: Text, start_time: u64 }

pub Process is Bytes

pub fn Process.start_ticks(self) -> u64 { @start_time }

// A process can change its name.
pub fn Process.is_same(self, other: Process) -> Bool {
  @pid == other.pid and @start_time == other.start_time
}

pub type Unreadable =
  | garbled(file: Text)
  | kernel_thread
  | thread_of(Int)
  | hidden(Pid)
  | no_main_thread(Pid)

pub Unreadable is Shown {
  fn text(self) -> Text {
    match self {
      :garbled(file) => "a process's {file} file couldn't be understood"
      :kernel_thread => "a kernel thread can't be compared"
      :thread_of(pid) => "that's the ID of a thread, whose process is {pid}"
      :hidden(pid) => "process {pid} is hidden in /proc"
      :no_main_thread(pid) => "process {pid} can't be read, as its main thread is gone"
    }
  }
}

// Bits of the flags in a stat file.
const exiting_flag: u64 = 0x4
const signaled_flag: u64 = 0x400  // It has taken a fatal signal, and may be dumping core.
const kernel_thread_flag: u64 = 0x20_0000

fn signal_mask(numbers: [Int]) -> u64 { u64(numbers.sum(number => 1 << (number - 1))) }

// SIGSTOP, SIGTSTP, SIGTTIN and SIGTTOU.
const stopping_signals = signal_mask([19, 20, 21, 22])

// `state` and `motion` agree on which pending signals stop a process, but not on which end it.
//
// `state` only counts SIGKILL and those that dump core, since Linux turns the other fatal ones into
// SIGKILL as they're sent. It doesn't if the process is stopped or has another signal waiting, so
// `state` can miss one such as SIGTERM, as README.md's limits say.
const kill_and_core_signals = signal_mask([9, 3, 4, 5, 6, 7, 8, 11, 24, 25, 31])

// `motion` is asked about processes that were just stopped, so it counts all but SIGCHLD, SIGCONT,
// SIGURG and SIGWINCH, which are the only ones that neither stop nor kill by default.
const harmless_signals = signal_mask([17, 18, 23, 28])

const child_signal = signal_mask([17])

data Stat {
  name: Text,
  state: State,
  parent: Int,
  is_debugged: Bool,
  is_kernel_thread: Bool,
  start_time: u64,
  pending: u64,  // the signals that were sent to this thread, and that it has yet to take
  handled: u64,  // those that it blocks, ignores or catches
  heard: u64,    // those that it blocks or catches
}

// Returns the signals that will have their default effect. A thread takes none while it waits for a
// disk, but it will before it runs any more code.
fn Stat.due_signals(self, sent_to_process: u64) -> u64 { (@pending | sent_to_process) & ~@handled }

// This is how `motion` tells that a thread that isn't stopping is about to die.
fn Stat.is_ending(self, sent_to_process: u64) -> Bool {
  (@due_signals(sent_to_process) & ~harmless_signals) != 0
}

// This is how `state` judges a thread, and how `motion` tells that one is stopped.
fn Stat.state_after(self, sent_to_process: u64) -> State {
  due = @due_signals(sent_to_process)
  if @state != :running {
    @state
  } else if (due & kill_and_core_signals) != 0 {
    :exited
  } else if (due & stopping_signals) != 0 {
    :stopped
  } else {
    :running
  }
}

// The name is in parentheses, and may have spaces and parentheses of its own.
fn parse_stat(text: [u8]) -> Stat? {
  (head, tail) = text.cut_last(')')
  (_, name) = head.cut('(')
  fields = (try tail).words().list()
  flags = try (try fields.get(6)).to_u64()
  letter = fields[0][0]
  [pending, blocked, ignored, caught] =
    (try fields.slice(28, 32)).filter_map(mask => mask.to_u64()) else return none

  // A process that's exiting loses its memory and files before its letter changes.
  state: State = if letter is 'Z' | 'X' | 'x' or (flags & (exiting_flag | signaled_flag)) != 0 {
    :exited
  } else if letter is 'T' | 't' {
    :stopped
  } else {
    :running
  }

  Stat {
    name: (try name).utf8_lossy(),
    state,
    parent: try fields[1].to_int(),
    is_debugged: letter == 't',
    is_kernel_thread: (flags & kernel_thread_flag) != 0,
    start_time: try (try fields.get(19)).to_u64(),
    pending,
    handled: blocked | ignored | caught,
    heard: blocked | caught,
  }
}

fn status_field(status: [u8], label: Str) -> List<u8>? {
  line = try status.split('\n').first_where(line => line.starts_with(label))
  (try line.strip_prefix(label)).trim()
}

fn parse_thread_group(status: [u8]) -> Int? { (try status_field(status, "Tgid:")).to_int() }

// Returns the signals up to 32 that are waiting for any thread of the process to take them.
fn parse_pending(status: [u8]) -> u64? {
  u64(try (try status_field(status, "ShdPnd:")).last_items(8).parse_digits(16))
}

// Returns none if the file's process or thread has gone. If it goes during the read, Linux gives
// some other error than a missing file.
fn read_unless_gone(path: Path) -> List<u8>? {
  io.read(path) catch e {
    if e.reason == :missing or not io.exists(path) { return none }
    fail e
  }
}

fn read_stat(path: Path) -> Stat? {
  text = try read_unless_gone(path)
  parse_stat(text) else fail Unreadable.garbled("stat")
}

// With the mount option hidepid, another user's process is missing from /proc too.
fn confirm_gone(pid: Pid) {
  if Kernel.has_process(pid) { fail Unreadable.hidden(pid) }
}

// Returns none if /proc doesn't show it.
pub fn find_in_proc(pid: Pid) -> Process? {
  stat = try read_stat("/proc/{pid}/stat")
  if stat.is_kernel_thread { fail Unreadable.kernel_thread }

  // A thread has a folder in /proc too, and would pass as a perfect twin of its own process.
  status = try read_unless_gone("/proc/{pid}/status")
  group = parse_thread_group(status) else fail Unreadable.garbled("status")
  if group == 0 { return none }  // It was reaped during the read.
  if group != pid { fail Unreadable.thread_of(group) }

  Process { pid, name: stat.name, start_time: stat.start_time }
}

// Returns none if there's no such process.
pub fn find(pid: Pid) -> Process? {
  claim if succeeds and result is some(found) { found.pid == pid }
  claim if succeeds and result is none { Kernel.has_process(pid) returned false }

  process = find_in_proc(pid)
  if process is none { confirm_gone(pid) }
  process
}

fn Process.pending_signals(self) -> u64 {
  status = read_unless_gone("/proc/{@pid}/status") else return 0
  parse_pending(status) else fail Unreadable.garbled("status")
}

fn Process.threads(self) -> List<Text> {
  io.list_names("/proc/{@pid}/task") catch e {
    if not io.exists("/proc/{@pid}/task") { return [] }
    fail e
  }
}

fn Process.thread_stats(self) -> List<Stat> {
  var stats = List<Stat>()
  for thread in @threads() {
    stat = read_stat("/proc/{@pid}/task/{thread}/stat") else continue
    stats.push(stat)
  }

  stats
}

fn Process.thread_states(self, pending: u64) -> List<State> {
  @thread_stats().map(stat => stat.state_after(pending))
}

// A debugger can stop one thread and leave the others running.
fn Process.has_stopped_thread(self, pending: u64) -> Bool { @thread_states(pending).has(:stopped) }

// Each thread may be in groups of its own.
pub fn Process.is_frozen(self) -> Bool {
  for thread in @threads() {
    groups = read_unless_gone("/proc/{@pid}/task/{thread}/cgroup") else continue
    if freezer.is_frozen(groups.utf8_lossy()) { return true }
  }

  false
}

// A dying thread shows no sign of it just after it takes its SIGKILL, so this looks twice.
fn Process.has_lasting_thread(self, pending: u64) -> Bool {
  if @thread_states(pending).all(state => state == :exited) { return false }
  _ = tasks.sleep(200ms)
  @thread_states(pending).any(state => state != :exited)
}

fn Process.main_thread_state(self, pending: u64) -> State {
  stat = read_stat("/proc/{@pid}/stat") else {
    confirm_gone(@pid)
    return :exited
  }

  if stat.start_time != @start_time { return :exited }

  // Such a process is alive, but its folder in /proc shows no memory and no files.
  if stat.state == :exited and @has_lasting_thread(pending) { fail Unreadable.no_main_thread(@pid) }

  stat.state_after(pending)
}

// Says whether a twin is running, for a snapshot and so for the verdict.
pub fn Process.state(self) -> State {
  // A process is only called running once each way of being stopped has been ruled out.
  claim if succeeds and result == :running {
    last Process.main_thread_state returned :running
      and last Process.has_stopped_thread returned false
      and last Process.is_frozen returned false
  }

  // These are read first, so that a signal that's taken meanwhile shows in a thread's state.
  pending = @pending_signals()

  // The group of a process that has exited may have been removed.
  if @main_thread_state(pending) == :exited { return :exited }
  is_stopped = @has_stopped_thread(pending)
  is_frozen = @is_frozen()

  // This is read last, to show that all that was read before was of this process, and whole.
  state = @main_thread_state(pending)
  if state != :running {
    state
  } else if is_stopped {
    :stopped
  } else if is_frozen {
    :frozen
  } else {
    :running
  }
}

// What a process's threads are doing. One that's `ending` is awake only to take a fatal signal.
pub type Motion = awake | stopped | debugged | ending | exited

// This is for resuming. Unlike `state`, it never waits, doesn't look at control groups, needs no
// main thread, and counts any fatal signal that's pending.
pub fn Process.motion(self) -> Motion {
  status = read_unless_gone("/proc/{@pid}/status") else {
    confirm_gone(@pid)
    return :exited
  }

  pending = parse_pending(status) else fail Unreadable.garbled("status")
  threads = @thread_stats().filter(stat => stat.state != :exited)

  // This is read last, to show that all that was read before was of this process.
  is_there = read_stat("/proc/{@pid}/stat")?.start_time == @start_time
  if not is_there or threads.is_empty() { return :exited }

  if threads.any(stat => stat.state_after(pending) == :stopped) {
    // A debugger attaches by sending SIGSTOP, which SIGCONT would cancel until it's taken.
    has_debugger = status_field(status, "TracerPid:") is some(tracer) and tracer.to_int() != 0
    return if has_debugger or threads.any(stat => stat.is_debugged) { :debugged } else { :stopped }
  }

  if threads.any(stat => stat.is_ending(pending)) { :ending } else { :awake }
}

// Linux sends SIGCHLD to the parent of a process that's resumed, unless it would be discarded.
pub fn Process.would_hear_of(self, other: Process) -> Bool {
  if read_stat("/proc/{other.pid}/stat")?.parent != @pid { return false }
  if @thread_stats().any(stat => (stat.heard & child_signal) != 0) { return true }

  // While a thread is in sigwait, the signals that it waits for don't show as blocked.
  for thread in @threads() {
    call = read_unless_gone("/proc/{@pid}/task/{thread}/wchan") else continue
    if call.contains("sigtimedwait") { return true }
  }

  false
}
