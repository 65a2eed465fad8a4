import system { FakeDisk }
import ./fake_proc { FakeFile, FakeKernel, Region }
import ./pages { cold_pages }
import ./process { Pid }
import ./samples { postcodes, streets }

with Fs, Disk, FileInfo, FileControl = FakeDisk.new(), Kernel = FakeKernel {}

// Starts a process that has one file open for reading.
fn reading(pid: Pid, path: Str, take file: FakeFile) -> Process {
  fake_proc.set_boot("first")
  fake_proc.add_process(pid)
  Fs.write_file("/proc/{pid}/fd/3", "")
  Kernel.descriptors[(pid, 3)] = fake_proc.descriptor_of(path, inode: file.inode)
  Kernel.files["/proc/{pid}/fd/3"] = file
  process.find(pid) else panic("it was just added")
}

fn recorded(active: Process) -> Baseline { record(active) else panic("it's running") }

fn cached_count(saved: Baseline, id: FileId) -> Int? {
  held = saved.snapshot.pairing(Set.of([id]))
  cold_pages((try held.files.get(id)).pages, FilePages.new(), :measured(FilePages.new())).evicted
}

test "every file is stamped, and the cache is only recorded for those that are open" {
  path = each("/data/streets", "/memfd:streets (deleted)")
  active = reading(1, path, FakeFile { cached: 100 })
  region = Region { address: 16, size: 9, entry: 0, inode: 11, path: "/data/postcodes" }
  fake_proc.add_to_smaps(1, region)
  Kernel.files["/data/postcodes"] = FakeFile { inode: 11, cached: 9 }
  saved = recorded(active)
  expect saved.stamps.has(streets) and saved.stamps.has(postcodes)
  expect cached_count(saved, streets) == 100 and cached_count(saved, postcodes) == 0
}

test "a device isn't asked for its cache" {
  _ = recorded(reading(1, "/dmabuf:frames", FakeFile {}))
  expect Kernel.cached_runs never called
}

test "a process that has exited isn't recorded" {
  active = reading(1, "/data/streets", FakeFile {})
  fake_proc.set_stat(1, fake_proc.stat_line("Z"))
  expect record(active) is none
}
