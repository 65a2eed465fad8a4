import exec { FakeExec, FakeStreams, Script, Scripts }
import file_details
import system { FakeDisk, FakeEnv, FakeLog, FakeStdout }
import tasks
import unix { FakeProcess }
import ./fake_proc {
  FakeFile, FakeKernel, Region, add_process, copied_entry, shared_entry, stat_line, swapped_entry,
}
import ./process { Pid }

with Env = FakeEnv.new(),
  Fs, Disk, FileInfo, FileControl = FakeDisk.new(),
  Log = FakeLog.new(),
  Stdout, Console = FakeStdout.new(),
  Exec, Scripts = FakeExec.new(),
  Net = FakeStreams.new(),
  ProcessControl = FakeProcess.new(),
  Kernel = FakeKernel {}

fn streets(entry: u64) -> Region { Region { address: 4096, size: 256, entry } }

fn heap(entry: u64) -> Region {
  Region { address: 16, size: 512, entry, inode: 0, path: "[heap]" }
}

// The process has one of each thing that's read in its own way.
fn start_with_socket(pid: Pid) {
  add_process(pid, [streets(shared_entry)])
  fake_proc.open(pid, 3, fake_proc.descriptor_of("socket:[10]", mode: 0o140777))
  Fs.write_file("/proc/{pid}/net/tcp", "")
}

fn run(arguments: Str) -> u8 {
  Env.arguments = arguments.words().map(word => copy word)
  main()
}

// Runs a check with a warmup, and makes a change halfway through that.
fn run_with_warmup<E>(arguments: Str, change: fn() fails E) -> u8 {
  Exec.register("/bin/sh", Script { steps: [:sleep(1m)] })
  (code, _) = tasks.all(
    () => run("{arguments} --warmup warm"),
    () => {
      _ = tasks.sleep(30s)
      change()
    },
  )

  code
}

test "a warm twin is ready" {
  add_process(1, [streets(shared_entry)])
  add_process(2, [streets(shared_entry)])
  expect run("1 2") == 0
  expect Stdout.out == """
    Active 1 (look) up): running, 1 file, 1.0 MiB in memory
    Standby 2 (look) up): running, 1 file, 1.0 MiB in memory
    Estimated loading time: 0s (the limit is 1s)
    READY

    """
}

test "cold memory is listed, slowest first, and timed as the options say" {
  add_process(1, [streets(shared_entry), heap(copied_entry)])
  add_process(2, [streets(0), heap(swapped_entry)])
  expect run("1 2 --fault-time 1ms --read-time 9ms --max-load 5s") == 1
  expect Stdout.out == """
    Active 1 (look) up): running, 1 file, 3.0 MiB in memory
    Standby 2 (look) up): running, 1 file, 0 B in memory
      cold private memory: 2.0 MiB swapped out (5.12s to load)
      cold file /data/streets: 1.0 MiB absent (256ms to load)
    Estimated loading time: 5.376s (the limit is 5s)
    NOT READY: loading would take too long

    """
}

test "no limit is generous enough for a standby that's stopped" {
  add_process(1, [streets(shared_entry)])
  add_process(2, [streets(shared_entry)])
  fake_proc.set_stat(2, stat_line("T"))
  expect run("1 2 --max-load 1000h") == 1
  expect Stdout.out.ends_with("\nNOT READY: the standby is stopped\n")
}

test "a missing file is named, and its name can't forge a line" {
  add_process(1, [Region { ..streets(0), path: "/data/\rREADY" }])
  add_process(2)
  expect run("1 2 --max-load 1000h") == 1
  expect Stdout.out.contains("\n  missing file /data/\u{fffd}READY\n")
  expect Stdout.out.ends_with("\nNOT READY: the standby lacks 1 required file\n")
}

test "an ignored file takes only its own pages out of the loading time" {
  postcodes = Region { ..streets(shared_entry), address: 8192, inode: 11, path: "/data/postcodes" }
  add_process(1, [streets(shared_entry), postcodes, heap(copied_entry)])
  add_process(2, [streets(0)])
  expect run("1 2 --ignore /data/postcodes --max-load 50ms") == 1
  expect Stdout.out.ends_with("""
      cold private memory: 2.0 MiB absent (51.712ms to load)
      cold file /data/streets: 1.0 MiB absent (0.256ms to load)
    Estimated loading time: 51.968ms (the limit is 50ms)
    NOT READY: loading would take too long

    """)
}

test "a standby that's gone is not ready" {
  add_process(1, [streets(shared_entry)])
  expect run("1 2") == 1
  expect Stdout.out.ends_with("\nStandby 2: gone\nNOT READY: the standby is gone\n")
}

test "a standby that /proc hides, as with hidepid=2, isn't called gone" {
  add_process(1, [streets(shared_entry)])
  Kernel.hidden.add(2)
  expect run("1 2") == 2 and Stdout.out == ""
  expect Log.lines.any(line => line.contains("process 2 is hidden"))
}

test "there's no verdict when a file of either twin's is garbled or denied" {
  pid = each(1, 2)
  (file, garbage, message) = each(
    ("stat", "1 (lookup)", "stat file couldn't be understood"),
    ("task/{pid}/stat", "", "stat file couldn't be understood"),
    ("status", "Name: lookup", "status file couldn't be understood"),
    ("smaps", "1000-2000", "smaps file couldn't be understood"),
    ("net/tcp", "0: 0100007F", "net/tcp file couldn't be understood"),
    ("net/tcp6", "0: 0100007F", "net/tcp file couldn't be understood"),
    ("task/{pid}/cgroup", "0::/hidden", "control group /hidden"),
    ("task/{pid}/cgroup", "hidden", "control group hidden"),
  )

  start_with_socket(1)
  start_with_socket(2)
  expect run("1 2") == 0

  Stdout.out = ""
  path = "/proc/{pid}/{file}"
  Fs.write_file(path, garbage)
  is_denied = each(false, true)
  if is_denied { Fs.denied = [path] }
  expect run("1 2") == 2 and Stdout.out == ""
  expect Log.lines.any(line => line.contains(if is_denied { "access is denied" } else { message }))
}

test "there's no verdict when the kernel refuses a pagemap or a descriptor of either twin's" {
  start_with_socket(1)
  start_with_socket(2)
  Kernel.refused = (each(1, 2), each("pagemap", "fd"))
  expect run("1 2") == 2 and Stdout.out == ""
  expect Log.lines.any(line => line.contains("Permission denied"))
}

test "a warmup cures nothing by its exit code alone" {
  (script, ending) = each(
    (Script {}, "finished"),
    (Script { code: 3 }, "failed with exit code 3"),
    (Script { steps: [:sleep(1h)] }, "ran out of time, and was stopped"),
    (Script { runnable: false }, "couldn't be started"),
  )

  add_process(1, [streets(shared_entry)])
  add_process(2, [streets(0)])
  Exec.register("/bin/sh", script)
  expect run("1 2 --max-load 0s --warmup warm --warmup-timeout 1m") == 1
  expect Stdout.out.contains("""
    The warmup {ending}. Shortfalls cured: 0 of 1
      not cured: cold file /data/streets: 1.0 MiB absent (0.256ms to load)
    """)
}

test "a standby that's gone isn't warmed, since its ID may be another's by then" {
  add_process(1, [streets(shared_entry)])
  expect run("1 2 --warmup warm") == 1 and Exec.calls.is_empty()
}

test "the warmup is told the standby's ID, and nothing of the active process's" {
  add_process(41)
  add_process(52)
  Exec.register("/bin/sh", Script {})
  expect run("41 52 --warmup warm") == 0
  expect Exec.calls == [["/bin/sh", "-c", "exec >&2; warm"]]
  expect Exec.start_settings[0].env.map(each => "{each.name}={each.value}") == ["STANDBY_PID=52"]
}

// A whole process in a few words, for comparing the report with a plain model.
type Area = lacking | untouched | resident | swapped
data Twin { is_stopped: Bool, streets: Area, heap: Area, has_pipe: Bool }

fn become(pid: Pid, twin: Twin) {
  var regions = List<Region>()
  if twin.streets != :lacking { regions.push(streets(entry_for(twin.streets, shared_entry))) }
  if twin.heap != :lacking { regions.push(heap(entry_for(twin.heap, copied_entry))) }
  add_process(pid, regions)
  if twin.is_stopped { fake_proc.set_stat(pid, stat_line("T")) }

  pipe = fake_proc.descriptor_of("pipe:[{pid}]", mode: 0o10600, inode: u64(pid))
  if twin.has_pipe { fake_proc.open(pid, 3, pipe) } else { fake_proc.close(pid, 3) }
}

fn entry_for(area: Area, resident: u64) -> u64 {
  match area {
    :lacking | :untouched => 0
    :resident => resident
    :swapped => swapped_entry
  }
}

// How each of the report's lines on a standby's shortfalls begins.
fn lacks(active: Twin, standby: Twin) -> List<Str> {
  [
    (standby.is_stopped, "the standby is stopped"),
    (active.streets != :lacking and standby.streets == :lacking, "missing file /data/streets"),
    (active.streets == :resident and standby.streets != :resident, "cold file /data/streets"),
    (active.heap == :resident and standby.heap != :resident, "cold private memory"),
    (active.has_pipe and not standby.has_pipe, "not open: pipe"),
  ]
    .filter(row => row.0)
    .map(row => row.1)
}

// At the default costs, 10 ms is only enough to fault in the streets from the page cache.
fn is_ready_in_10ms(active: Twin, standby: Twin) -> Bool {
  not standby.is_stopped
    and (active.streets == :lacking or standby.streets != :lacking)
    and (active.streets != :resident or standby.streets != :swapped)
    and (active.heap != :resident or standby.heap == :resident)
}

test "both twins may change during a warmup" (active: (Twin, Twin), standby: (Twin, Twin)) {
  become(1, active.0)
  become(2, standby.0)
  code = run_with_warmup("1 2 --max-load 10ms", () => {
    become(1, active.1)
    become(2, standby.1)
  })

  is_ready = is_ready_in_10ms(active.1, standby.1)
  expect code == if is_ready { 0 } else { 1 }
  expect Stdout.out.lines().count(line => line == "READY") == Int(is_ready)

  before = lacks(active.0, standby.0)
  cured = before.filter(line => not lacks(active.0, standby.1).has(line))
  expect Stdout.out.contains("Shortfalls cured: {cured.size} of {before.size}\n")
  expect Stdout.out.lines().count(line => line.starts_with("  cured: ")) == cured.size
  for line in before {
    // Streets that leave swap are as many cold pages as before, but need no reads.
    has_fewer_reads = line == "cold file /data/streets"
      and standby.0.streets == :swapped
      and standby.1.streets != :swapped
    label = if cured.has(line) {
      "cured:    "
    } else if has_fewer_reads {
      "reduced:  "
    } else {
      "not cured:"
    }

    expect Stdout.out.contains("\n  {label} {line}")
  }
}

// One way in which a process holds a file that has a hard link in each of three folders.
type Folder = data | spare | scratch
data Hold { folder: Folder, is_mapped: Bool }

test "a file is required if any name of it isn't ignored" (
  holds: List<Hold>,
  ignored: List<Folder>,
) {
  add_process(1)
  add_process(2)
  for at, hold in holds {
    path = "/{hold.folder.name}/streets"
    if hold.is_mapped {
      fake_proc.add_region(1, Region { address: at, size: 1, entry: 0, path })
    } else {
      fake_proc.open(1, at, fake_proc.descriptor_of(path))
    }
  }

  code = run("1 2 " + ignored.map(folder => "--ignore /{folder.name}").join(" "))
  needed = holds.filter(hold => not ignored.has(hold.folder))
  expect code == if needed.is_empty() { 0 } else { 1 }
  expect needed.is_empty()
    or needed.any(hold => Stdout.out.contains("missing file /{hold.folder.name}/streets\n"))
}

// A part of something that both twins map.
type Place = Int where 0 <= it <= 20
data Part { offset: Place, more_pages: Place, area: Area }

// Returns the findings of a check during whose warmup the standby changes, without the path.
fn report_on_sharing(path: Str, active: Part, standby: (Part, Part)) -> Text {
  add_process(1, [heap(copied_entry), active.region(path)])
  add_process(2, [heap(0), standby.0.region(path)])
  Stdout.out = ""
  _ = run_with_warmup("1 2", () => { add_process(2, [heap(copied_entry), standby.1.region(path)]) })

  findings =
    Stdout.out.utf8_lossy().lines().filter(line => not line.ends_with(" in memory")).join("\n")
  findings.replace(path, "it")
}

fn Part.region(self, path: Str) -> Region {
  Region { ..streets(entry_for(@area, shared_entry)), offset: @offset, size: 1 + @more_pages, path }
}

test "memory that both twins map is judged as a file is" (active: Part, standby: (Part, Part)) {
  expected = report_on_sharing("/data/streets", active, standby)
  for path in [
    "/memfd:index (deleted)",
    "/SYSV0000abcd (deleted)",
    "/dev/zero (deleted)",
    "/anon_hugepage (deleted)",
    "[anon_shmem:index]",
  ] {
    expect report_on_sharing(path, active, standby) == expected
  }
}

test "memory that could be shared, but isn't, is compared by amount" {
  // In two IPC namespaces, two segments may have the same number.
  (path, other_inode) = each(("/memfd:index (deleted)", 11), ("/SYSV00000000 (deleted)", 10))
  add_process(1, [Region { ..streets(shared_entry), path }])
  add_process(2, [
    Region { ..streets(shared_entry), path, inode: other_inode, offset: 999, size: 128 },
  ])
  Kernel.ipc_namespaces[2] = 4026532201
  expect run("1 2") == 0 and not Stdout.out.contains("cold file")
  expect Stdout.out.contains("\n  cold private memory: 512.0 KiB absent")
}

test "shared memory that's ignored doesn't make up for a small heap" {
  index = Region { ..streets(shared_entry), path: "/memfd:index (deleted)" }
  add_process(1, [heap(copied_entry), index])
  add_process(2, [index])
  expect run("1 2 --ignore /memfd:index") == 0
  expect Stdout.out.contains("\n  cold private memory: 2.0 MiB absent")
}

test "a save prints the Active line, and one that fails leaves the earlier baseline" {
  fake_proc.set_boot("first")
  add_process(1, [streets(shared_entry)])
  expect run("--save busy.baseline 1") == 0
  expect Stdout.out == "Active 1 (look) up): running, 1 file, 1.0 MiB in memory\nSAVED\n"

  Stdout.out = ""
  earlier = io.read("busy.baseline")
  (arguments, message) = each(
    ("2147483647", "the active process, 2147483647, is gone"),
    ("0", "--save takes one ACTIVE_PID"),
    ("1 2", "--save takes only ACTIVE_PID"),
    ("1 --max-load 1s", "--save takes no other option"),
    ("1 --warmup=true", "--save takes no other option"),
    ("2147483647 --resume", "--save takes no other option"),
    ("1", "busy.baseline: "),
  )

  if arguments == "1" { Fs.free_bytes = 0 }
  expect run("--save busy.baseline {arguments}") == 2 and Stdout.out == ""
  expect Log.lines.any(line => line.contains(message))
  expect io.read("busy.baseline") == earlier
}

test "a save of a process that's gone makes no file" {
  expect run("--save busy.baseline 2147483647") == 2 and Stdout.out == ""
  expect Log.lines.any(line => line.contains("gone")) and not io.exists("busy.baseline")
}

// Saves process 1, which has touched the streets, and starts process 2, which hasn't.
fn save_busy_twin() {
  fake_proc.set_boot("first")
  add_process(1, [streets(shared_entry)])
  add_process(2, [streets(0)])
  Kernel.files["/data/streets"] = FakeFile { cached: 256 }
  expect run("--save busy.baseline 1") == 0
  Stdout.out = ""
}

test "a baseline stands in for an active process that has gone" {
  _ = tasks.sleep(1500ms)
  when = "{Clock.now()}".cut('.').0
  save_busy_twin()
  io.remove_tree("/proc/1")
  _ = tasks.sleep(1h)
  Kernel.files["/data/streets"] = FakeFile { cached: 156 }
  expect run("--baseline busy.baseline 2") == 0
  expect Stdout.out == """
    Baseline of 1 (look) up), saved {when}Z: 1 file, 1.0 MiB in memory
    Standby 2 (look) up): running, 1 file, 0 B in memory
      cold file /data/streets: 1.0 MiB absent (10.256ms to load)
    Estimated loading time: 10.256ms (the limit is 1s)
    READY

    """
}

// How many of a file's first pages are in some state. They cross blocks of 64.
type Count = Int where 0 <= it <= 200
type FileSize = Int where 0 <= it <= 200 * 4096
data Use { touched: Count, cached: Count }

// Makes a process that has the streets open, and has touched their first pages.
fn use_streets(pid: Pid, use: Use, size: Int?) {
  add_process(
    pid,
    if use.touched > 0 { [Region { ..streets(shared_entry), size: use.touched }] } else { [] },
  )
  fake_proc.open(pid, 3, fake_proc.descriptor_of("/data/streets"))
  Kernel.files["/data/streets"] = FakeFile { cached: use.cached, size }
}

test "a baseline's page is charged just when it's cold and the file still has a byte of it" (
  saved: Use,
  now: Use,
  size: FileSize?,
) {
  fake_proc.set_boot("first")
  use_streets(1, saved, none)
  expect run("--save busy.baseline 1") == 0
  use_streets(2, now, size)

  var micros = 0
  for page in now.touched..200 {
    if size is some(bytes) and page * 4096 >= bytes { continue }
    is_cached = page < now.cached
    if page < saved.touched or (page < saved.cached and not is_cached) {
      micros += if is_cached { 1 } else { 101 }
    }
  }

  expect run("--baseline busy.baseline 2 --max-load 0s") == if micros == 0 { 0 } else { 1 }
  expect Stdout.out.contains("Estimated loading time: {1us * micros} ")
  expect Stdout.out.contains("cold file") == (micros > 0)
}

test "a cure leaves out just the pages that the file has lost by the end of the warmup" (
  touched: Count,
  sizes: (FileSize, FileSize?),
  is_live: Bool,
) {
  fake_proc.set_boot("first")
  use_streets(1, Use { touched: 200, cached: 200 }, 200 * 4096)
  expect run("--save busy.baseline 1") == 0

  // A live twin can't keep pages that its file has lost, so only a baseline's file can grow back.
  use_streets(
    2,
    Use { touched: 0, cached: 200 },
    if is_live { 200 * 4096 } else { max(sizes.0, 1) },
  )
  reference = if is_live { "1" } else { "--baseline busy.baseline" }
  _ = run_with_warmup("{reference} 2", () => {
    use_streets(2, Use { touched, cached: 200 }, sizes.1)
  })

  left = (sizes.1?.ceil_div(4096) else 200) - touched
  report = Stdout.out.utf8_lossy()
  line = (report.cut_text("The warmup").1 else panic("it was run")).lines()[1]
  expect line.starts_with("  cured: ") == (left <= 0)
  expect left <= 0 or line.ends_with(" ({1us * left} to load)")
}

test "the files are looked at again after a warmup, and the baseline isn't read again" {
  (file, code, line) = each(
    (FakeFile { cached: 256 }, 0, "reduced:   cold file /data/streets: 1.0 MiB absent (0.256ms"),
    (FakeFile {}, 1, "not cured: cold file /data/streets: 1.0 MiB absent (25.856ms"),
    (FakeFile { generation: 2, cached: 256 }, 1, "missing file /data/streets: it holds another"),
  )

  save_busy_twin()
  Kernel.files["/data/streets"] = FakeFile {}
  exit_code = run_with_warmup("--baseline busy.baseline 2 --max-load 10ms --max-age 1s", () => {
    Kernel.since_boot += 30s
    Kernel.files["/data/streets"] = file
    io.remove("busy.baseline")
  })

  expect exit_code == code and Stdout.out.contains("\n  {line}")
}

// Who has an inode open before a warmup and after it, and whether it's another file's by then.
data Inode { active: Bool, standby: (Bool, Bool), is_reused: Bool }
type Which = Int where 0 <= it < 3

// Makes a process that has just these of the three files open.
fn hold_files(pid: Pid, is_held: [Bool], generations: [u8]) {
  add_process(pid)
  for at, generation in generations {
    if not io.exists("./{at}") { io.save("./{at}", "") }
    found = file_details.metadata("./{at}", follow: true) else panic("it was just made")
    inode = u64(found.inode)
    Kernel.files["/data/{at}"] = FakeFile { inode, generation }
    descriptor = fake_proc.descriptor_of("/data/{at}", inode: inode)
    if is_held[at] { fake_proc.open(pid, at, descriptor) } else { fake_proc.close(pid, at) }
  }
}

fn give_name(name: Path, file: Which) {
  io.remove(name)
  file_details.make_hard_link("./{file}", name)
}

test "a missing file is cured just when the standby then holds what it lacked" (
  inodes: [Inode; 3],
  extra: (Which, Which),
  is_live: Bool,
) {
  fake_proc.set_boot("first")
  hold_files(1, inodes.map(inode => inode.active), [1, 1, 1])
  hold_files(2, inodes.map(inode => inode.standby.0), [1, 1, 1])
  give_name("extra.db", extra.0)
  expect run("--save busy.baseline 1") == 0
  reference = if is_live { "1" } else { "--baseline busy.baseline" }
  _ = run_with_warmup("{reference} 2 --require extra.db", () => {
    generations = inodes.map(inode => u8(if inode.is_reused { 2 } else { 1 }))
    hold_files(1, inodes.map(inode => inode.active and not inode.is_reused), generations)
    hold_files(2, inodes.map(inode => inode.standby.1), generations)
    give_name("extra.db", extra.1)
  })

  var expected = List<(Bool, Text)>()
  for at, inode in inodes {
    if inode.standby.0 { continue }
    if inode.active {
      expected.push((inode.standby.1 and not inode.is_reused, "/data/{at}"))
    } else if at == extra.0 {
      expected.push((inodes[extra.1].standby.1, "extra.db"))
    }
  }

  expect Stdout.out.contains("cured: {expected.count(each => each.0)} of {expected.size}\n")
  for (is_cured, path) in expected {
    label = if is_cured { "cured:    " } else { "not cured:" }
    expect Stdout.out.contains("\n  {label} missing file {path}")
  }
}

test "with nothing evicted, a baseline finds what a live check does" (active: Twin, standby: Twin) {
  save_busy_twin()
  become(1, active)
  become(2, standby)
  expect run("--save busy.baseline 1") == 0
  [live, saved] = ["1", "--baseline busy.baseline"].map(reference => {
    Stdout.out = ""
    (run("{reference} 2 --max-load 10ms"), copy Stdout.out[Stdout.out.find_or_end('\n')..])
  }) else panic("there are two")

  expect live == saved
}

// Makes a stopped job of these processes.
fn stop_job(pids: [Pid]) {
  for pid in pids {
    _ = fake_proc.start_in_group(pid, "T", regions: [streets(shared_entry)])
  }
}

// Each process that's signaled is running a little later.
fn run_and_obey(arguments: Str) -> u8 {
  (code, _) = tasks.race(
    () => run(arguments),
    () => {
      while tasks.sleep(200ms) == :woke {
        for pid in ProcessControl.sent_signals.map(sent => sent.pid) {
          Fs.write_file("/proc/{pid}/stat", stat_line("S"))
          Fs.write_file("/proc/{pid}/task/{pid}/stat", stat_line("S"))
        }
      }
    },
  )

  code
}

const all_resumed = "Resumed 42 (look) up)\nResumed 43 (look) up)\nResumed 44 (look) up)\n"

test "a stopped job is resumed ahead of the usual report, and only once" {
  save_busy_twin()
  stop_job([42, 43, 44])
  twins = each("1 42", "--baseline busy.baseline 42")
  [first, second, usual] = ["--resume", "--resume", ""].map(option => {
    Stdout.out = ""
    expect run_and_obey("{option} {twins}") == 0
    Stdout.out.utf8_lossy()
  }) else panic("there are three")

  expect first == all_resumed + usual and second == usual
  expect ProcessControl.sent_signals.size == 3
}

test "a stop that --resume ended isn't among the warmup's cures" {
  add_process(1)
  stop_job([42, 43, 44])
  io.save("extra.db", "")
  Exec.register("/bin/sh", Script {})
  expect run_and_obey("1 42 --resume --require extra.db --warmup true") == 1
  expect Stdout.out.starts_with(all_resumed) and Stdout.out.utf8_lossy().count("Resumed") == 3
  expect not Stdout.out.contains("the standby is stopped")
  expect Stdout.out.contains("not cured: missing file extra.db")
}

test "a worker that isn't resumed doesn't change the verdict, and its name can't forge a line" {
  add_process(1)
  stop_job([42, 43])
  fake_proc.set_stat(42, stat_line("S"))
  fake_proc.set_stat(43, stat_line("T").replace("look) up", "\nREADY"))
  expect run("1 42 --resume") == 0
  expect Stdout.out.starts_with(
    "Not resumed 43 (\u{fffd}READY): it isn't running a second later\nActive 1 "
  )
}

// Expects a check to end in the same way with any of these options, and to run and signal nothing.
// Returns all that it printed.
fn run_to_no_effect(arguments: Str, code: u8, options: [Str]) -> Text {
  printed = options.map(option => {
    Stdout.out = ""
    Log.lines = []
    expect run("{option} {arguments}") == code and (code == 1 or Stdout.out == "")
    Stdout.out.utf8_lossy() + Log.lines.join("\n")
  })

  expect printed.all(text => text == printed[0])
  expect Exec.calls.is_empty() and ProcessControl.signal_exact never called
  printed[0]
}

test "nothing is resumed without --resume, or if the standby is gone" {
  save_busy_twin()
  stop_job([42, 43, 44, 45])
  fake_proc.set_stat(45, stat_line("Z"))
  expect run_to_no_effect("1 42", 1, [""]).ends_with("NOT READY: the standby is stopped\n")
  twins = each("1 9", "1 45", "--baseline busy.baseline 45")
  expect run_to_no_effect(twins, 1, ["", "--resume"]).contains("the standby is gone")
}

test "a check that's refused prints no report, runs no warmup and resumes nothing" {
  save_busy_twin()
  Kernel.since_boot += 2s
  stop_job([42, 43, 44, 45])
  fake_proc.set_stat(45, stat_line("Z"))
  for name in ["streets.txt", "extra.db"] { io.save("./{name}", "12 High Street\n") }
  io.save("empty.baseline", "")
  io.save("short", io.read("busy.baseline")[..99])
  io.save("cut.baseline", "standby-warm baseline\0\n12 High Street\n")
  (arguments, message) = each(
    ("1 1", "its own standby"),
    ("2147483647 2147483647", "own standby"),
    ("1", "too few arguments for ACTIVE_PID STANDBY_PID"),
    ("0 1", "ACTIVE_PID"),
    ("1 42 --max-load=-1s", "--max-load"),
    ("1 42 --resume=yes", "--resume"),
    ("2147483647 2147483646 --ignore data/streets", "has to start with /"),
    ("2147483647 2147483646 --max-age 1h", "--max-age needs --baseline"),
    ("--baseline busy.baseline 1 42", "--baseline takes only STANDBY_PID"),
    ("--baseline busy.baseline --save other 1", "--save takes no other option"),
    ("--save busy.baseline 2147483647 --require extra.db", "no other option"),
    ("1 4 --require nothing", "nothing: no such file"),
    ("1 42 --require nothing", "nothing: no such file"),
    ("1 42 --require /proc", "/proc: "),
    ("2147483647 2147483646", "gone"),
    ("2147483647 2147483646 --require extra.db", "gone"),
    ("9 42", "the active process, 9, is gone"),
    ("45 42", "the active process, 45, is gone"),
    ("45 42 --require nothing", "the active process, 45, is gone"),
    ("--baseline quiet.baseline 2147483646", "quiet.baseline: no such file"),
    ("--baseline streets.txt 2147483646", "streets.txt isn't a baseline"),
    ("--baseline empty.baseline 2147483646 --require extra.db", "empty.baseline"),
    ("--baseline short 42", "short is cut short or damaged"),
    ("--baseline cut.baseline 2147483646", "cut.baseline is cut short or damaged"),
    ("--baseline busy.baseline 42 --max-age 1s", "busy.baseline is older than --max-age"),
    ("--baseline busy.baseline 1", "busy.baseline is of the standby itself"),
  )

  options = ["", "--resume", "--warmup true", "--resume --warmup true"]
  expect run_to_no_effect(arguments, 2, options).contains(message)
}

test "what only measuring finds ends a check before any report or warmup" {
  save_busy_twin()
  (twins, message) = each(
    ("1 2", "/proc/2/smaps: access is denied"),
    ("--baseline busy.baseline 2", "can't tell whether /data/streets is"),
  )

  if twins == "1 2" { Fs.denied = ["/proc/2/smaps"] }
  Kernel.files["/data/streets"] = FakeFile { generation: none }
  expect run_to_no_effect(twins, 2, ["", "--warmup true"]).contains(message)
}
