import system { FakeDisk, FakeLog }
import ./fake_proc { FakeFile, FakeKernel, Region }
import ./pages { Cold, cold_pages }
import ./process { Pid }
import ./readiness { Shortfall, assess }
import ./samples { postcodes, streets, usual_policy }

with Fs, Disk, FileInfo, FileControl = FakeDisk.new(), Log = FakeLog.new(), Kernel = FakeKernel {}

// Starts a process whose one file can only be reached through its descriptor.
fn start_reading(pid: Pid, path: Str, take file: FakeFile) -> Process {
  fake_proc.set_boot("first")
  started = fake_proc.start(pid)
  fake_proc.open(pid, 3, fake_proc.descriptor_of(path, inode: file.inode))
  Kernel.files["/proc/{pid}/fd/3"] = file
  started
}

fn recorded(active: Process) -> Baseline { record(active) else panic("it's running") }

fn cached_count(saved: Baseline, id: FileId) -> Int? {
  held = saved.snapshot.pairing(Set.of([id]))
  cold_pages(
    (try held.files.get(id)).pages,
    FilePages.new(),
    files_now.none_cached().get(id),
  ).evicted
}

test "every file is stamped, and the cache is only recorded for those that are open" {
  path = each("/data/streets", "/memfd:streets (deleted)")
  active = start_reading(1, path, FakeFile { cached: 100 })
  region = Region { address: 16, size: 9, entry: 0, inode: 11, path: "/data/postcodes" }
  fake_proc.add_region(1, region)
  Kernel.files["/data/postcodes"] = FakeFile { inode: 11, cached: 9 }
  saved = recorded(active)
  expect saved.stamps.has(streets) and saved.stamps.has(postcodes)
  expect cached_count(saved, streets) == 100 and cached_count(saved, postcodes) == 0
}

test "a device isn't asked for its cache" {
  _ = recorded(start_reading(1, "/dmabuf:frames", FakeFile {}))
  expect Kernel.cached_runs never called
}

test "a process that has exited isn't recorded" {
  active = start_reading(1, "/data/streets", FakeFile {})
  fake_proc.set_stat(1, fake_proc.stat_line("Z"))
  expect record(active) is none
}

const no_changes = Selection { required: Map(), ignored: [] }

fn shortfalls(saved: Baseline, standby: Process, selection: Selection) -> List<Shortfall> {
  view = against_baseline(saved, standby, View { selection, standby: observe.snapshot_of(standby) })
  assess(view.selection.target(saved.snapshot), view.standby, view.now, usual_policy()).shortfalls
}

fn evicted(count: Size) -> Shortfall {
  :cold_file(streets, "/data/streets", Cold { evicted: count, from_disk: count })
}

test "a renamed file is the same file, and its cache is measured" {
  saved = recorded(start_reading(1, "/data/streets", FakeFile { cached: 100 }))
  standby = start_reading(2, "/data/renamed", FakeFile { cached: 70 })
  expect shortfalls(saved, standby, no_changes) == [evicted(30)]
}

test "a leased file isn't opened, so its cache is hidden, and it's named" {
  active = start_reading(1, "/data/streets", FakeFile { cached: 100 })
  saved = recorded(active)
  Fs.write_file("/proc/locks", fake_proc.write_lease)
  expect cached_count(recorded(active), streets) == 0
  expect shortfalls(saved, start_reading(2, "/data/streets", FakeFile { cached: 100 }), no_changes)
    == [evicted(100)]
  expect Kernel.cached_runs.calls.size == 1
  expect Log.lines.count(line => line.contains("/data/streets may be leased")) == 2
}

test "a file that's leased just as it's opened is named too" {
  Kernel.cached_runs.answer_next(none)
  expect cached_count(recorded(start_reading(1, "/data/streets", FakeFile { cached: 9 })), streets)
    == 0
  expect Log.lines.any(line => line.contains("/data/streets may be leased"))
}

test "a file that's given a saved file's inode stands in for neither it nor its cache" {
  saved = recorded(start_reading(1, "/data/streets", FakeFile { cached: 100 }))
  standby = start_reading(2, "/data/streets", FakeFile { generation: 2, cached: 100 })
  required = each(samples.required([]), samples.required([(streets, ["streets"])]))
  expect shortfalls(saved, standby, Selection { required, ignored: [] })
    == [:missing_file(streets, "/data/streets", true), evicted(100)]
  expect shortfalls(saved, standby, Selection { required, ignored: ["/data"] }) == []
}

test "a file's size is told even if it's leased, but a successor's says nothing" {
  saved = recorded(start_reading(1, "/data/streets", FakeFile { cached: 100 }))
  Fs.write_file("/proc/locks", fake_proc.write_lease)
  expect shortfalls(saved, start_reading(2, "/data/streets", FakeFile { size: 4097 }), no_changes)
    == [evicted(2)]
  successor = start_reading(2, "/data/streets", FakeFile { generation: 2, size: 0 })
  expect shortfalls(saved, successor, no_changes).has(evicted(100))
}

test "the cache of a file that the standby lacks is found by its name" {
  saved = recorded(start_reading(1, "/data/streets", FakeFile { cached: 100 }))
  Kernel.files["/data/streets"] = FakeFile { cached: 99 }
  expect shortfalls(saved, start_reading(2, "/data/postcodes", FakeFile { inode: 11 }), no_changes)
    == [:missing_file(streets, "/data/streets", false), evicted(1)]
}

test "a file that can't be told only stops a check if it's required, and its inode is held" {
  saved =
    recorded(start_reading(1, "/data/streets", FakeFile { generation: each(none, some(u8(1))) }))
  standby = start_reading(2, "/data/streets", FakeFile { generation: none })
  expect shortfalls(saved, standby, no_changes) fails Unidentified { path: "/data/streets" }
  expect shortfalls(saved, standby, Selection { ..no_changes, ignored: ["/data"] }) == []
  expect shortfalls(saved, start_reading(2, "/data/postcodes", FakeFile { inode: 11 }), no_changes)
    == [:missing_file(streets, "/data/streets", false)]
}

test "a standby that stops or exits while its files are looked at isn't running" {
  saved = recorded(start_reading(1, "/data/streets", FakeFile {}))
  standby = start_reading(2, "/data/streets", FakeFile {})
  seen = View { selection: no_changes, standby: observe.snapshot_of(standby) }
  (letter, state) = each(("T", "stopped"), ("Z", "exited"))
  fake_proc.set_stat(2, fake_proc.stat_line(letter))
  expect against_baseline(saved, standby, seen).standby.state.name == state
}
