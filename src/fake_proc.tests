// Puts processes in the /proc of a fake disk, and in a fake Kernel.
import glue
import io
import system { FakeDisk }
import unix { FakeProcess }
import ./kernel { Descriptor, Kernel, PageRun, PageSize, Stamp }
import ./process { Pid, Process }
import ./snapshot { FileId }

// This lets the helpers reach the fakes. They get those of the test that calls them.
with Fs, Disk, FileInfo, FileControl = FakeDisk.new(),
  ProcessControl = FakeProcess.new(),
  Kernel = FakeKernel {}

// Entries of a pagemap.
pub const shared_entry: u64 = 0xa000_0000_0000_0000
pub const copied_entry: u64 = 0x8000_0000_0000_0000
pub const swapped_entry: u64 = 0x4000_0000_0000_0000

// A line of /proc/locks, for the inode that files have by default.
pub const write_lease = "1: LEASE  ACTIVE    WRITE 1 00:01:10 0 EOF\n"

// A file on ext4. One that's given another's inode has another generation.
pub data FakeFile {
  inode: u64 = 10,
  generation: u8? = 1,
  cached: Size = 0,   // how many of its first pages are in the page cache
  size: Int? = none,  // in bytes, if it can be told
}

pub fn FakeFile.stamp(self) -> Stamp {
  Stamp { file_system: 0xef53, handle: @generation.map(each => List.filled(1, each)), birth: none }
}

pub shared type FakeKernel {
  pub files: Map<Text, FakeFile> = Map(),  // by each path that leads to one
  pub links: Map<Text, List<u8>> = Map(),
  pub since_boot: Duration = 24h,
  pub entries: Map<(Int, Int), u64> = Map(),
  pub descriptors: Map<(Int, Int), Descriptor> = Map(),
  pub hidden: Set<Int> = Set(),  // processes that are there, whatever /proc shows
  pub process_groups: Map<Int, Int> = Map(),
  pub ipc_namespaces: Map<Int, u32> = Map(),
  pub refused: (Int, Text)? = none,  // a process, and "pagemap" or "fd"
}

fn refusal() -> glue.LibraryError { glue.LibraryError { message: "Permission denied" } }

pub FakeKernel is Kernel {
  fn page_size(self) -> PageSize { 4096 }

  fn uptime(self) -> Duration { @since_boot }

  fn await_pause(self, _pid: Pid, _limit: Duration) {}

  fn has_process(self, pid: Pid) -> Bool { @hidden.has(pid) }

  fn group_of(self, pid: Pid) -> Int? { @process_groups.get(pid) }

  fn ipc_namespace(self, pid: Pid) -> u32 { @ipc_namespaces.get(pid) else 4026531839 }

  fn read_pagemap(self, pid: Pid, first_page: Size, edit entries: [u64]) {
    if @refused == (pid, "pagemap") { fail refusal() }
    for at in 0..entries.size { entries[at] = @entries.get((pid, first_page + at)) else 0 }
  }

  fn descriptor(self, pid: Pid, number: Int) -> Descriptor? {
    if @refused == (pid, "fd") { fail refusal() }
    @descriptors.get((pid, number))
  }

  fn link_target(self, path: [u8]) -> List<u8>? { @links.get(path.utf8_lossy()) }

  fn stamp(self, path: [u8], id: FileId) -> Stamp? {
    file = try @files.get(path.utf8_lossy())
    if id == FileId { device: 1, inode: file.inode } { file.stamp() } else { none }
  }

  fn file_size(self, path: [u8], _id: FileId) -> Int? { (try @files.get(path.utf8_lossy())).size }

  fn cached_runs(self, path: [u8], _id: FileId) -> List<PageRun>? {
    [PageRun { first: 0, end: @files.get(path.utf8_lossy())?.cached else 0 }]
  }
}

// `signals` has the masks of those that are pending, blocked, ignored and caught.
pub fn stat_line(
  letter: Str,
  flags: Int = 0x40_0000,
  start_time: Int = 777,
  signals: Str = "0 0 0 0",
) -> Text {
  "1 (look) up) {letter} 1 1 1 0 -1 {flags} 0 0 0 0 0 0 0 0 20 0 1 0 {start_time} 8192 2 0 "
    + "0 0 0 0 0 {signals} 0\n"
}

pub fn set_thread(pid: Int, thread: Int, stat: Str) {
  io.make_folders("/proc/{pid}/task/{thread}")
  io.save("/proc/{pid}/task/{thread}/stat", stat)
}

pub fn set_stat(pid: Int, stat: Str) {
  set_thread(pid, pid, stat)
  io.save("/proc/{pid}/stat", stat)
}

pub fn set_status(pid: Int, pending: Int) {
  status = "Name:\tlook) up\nTgid:\t{pid}\nPid:\t{pid}\nShdPnd:\t{pending.hex(16)}\n"
  io.save("/proc/{pid}/status", status)
}

pub fn set_groups(pid: Int, groups: Str) {
  io.save("/proc/{pid}/task/{pid}/cgroup", groups)
  io.save("/proc/{pid}/cgroup", groups)
}

pub fn set_boot(id: Str) {
  io.make_folders("/proc/sys/kernel/random")
  io.save("/proc/sys/kernel/random/boot_id", id)
}

// A mapping whose pages all have the same entry. Its places and its size are in pages.
pub data Region {
  address: Int,
  size: Int,
  entry: u64,
  offset: Int = 0,
  inode: Int = 10,
  path: Text = "/data/streets",
}

pub fn add_region(pid: Int, region: Region) {
  for at in 0..region.size { Kernel.entries[(pid, region.address + at)] = region.entry }

  start = (region.address * 4096).hex(8)
  end = ((region.address + region.size) * 4096).hex(8)
  offset = (region.offset * 4096).hex(8)
  resident = if region.entry == shared_entry or region.entry == copied_entry {
    region.size
  } else {
    0
  }

  swapped = if region.entry == swapped_entry { region.size } else { 0 }
  lines = "{start}-{end} r--p {offset} 00:01 {region.inode}   {region.path}\n"
    + "Rss: {resident * 4} kB\nSwap: {swapped * 4} kB\n"
  io.save("/proc/{pid}/smaps", io.read_text("/proc/{pid}/smaps") + lines)
}

// Adds a sleeping process that maps just these. If it's there already, it keeps its descriptors.
pub fn add_process(pid: Pid, regions: [Region] = []) {
  set_stat(pid, stat_line("S"))
  set_status(pid, pending: 0)
  io.save("/proc/{pid}/smaps", "")
  io.make_folders("/proc/{pid}/fd")
  for region in regions { add_region(pid, region) }
}

// Adds a process, and finds it as the checker would.
pub fn start(pid: Pid, regions: [Region] = []) -> Process {
  add_process(pid, regions)
  process.find(pid) else panic("it was just added")
}

// Starts a process in a process group, where it can be signaled. `letter` is its state in /proc.
pub fn start_in_group(pid: Pid, letter: Str, group: Int = 42, regions: [Region] = []) -> Process {
  started = start(pid, regions)
  set_stat(pid, stat_line(letter))
  Kernel.process_groups[pid] = group
  ProcessControl.live_pids.push(pid)
  started
}

// By default it's of a regular file that's open for reading.
pub fn descriptor_of(
  target: Str,
  mode: u32 = 0o100644,
  access: Str = "r",
  inode: u64 = 10,
) -> Descriptor {
  Descriptor {
    target: copy target.bytes,
    can_read: access.has('r'),
    can_write: access.has('w'),
    mode,
    device: 1,
    inode,
  }
}

pub fn open(pid: Int, number: Int, take descriptor: Descriptor) {
  Fs.write_file("/proc/{pid}/fd/{number}", "")
  Kernel.descriptors[(pid, number)] = descriptor
}

pub fn close(pid: Int, number: Int) { io.remove("/proc/{pid}/fd/{number}") }
