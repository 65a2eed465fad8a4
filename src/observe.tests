import system { FakeDisk }
import ./fake_proc { FakeKernel, Region, copied_entry, shared_entry, start, swapped_entry }
import ./pages { Cold }
import ./samples { assess_live, streets, usual_policy }
import ./snapshot { PrivateMemory }

with Fs, Disk, FileInfo, FileControl = FakeDisk.new(), Kernel = FakeKernel {}

test page_state {
  0                     => :absent
  0x0080_0000_0000_0000 => :absent
  0xa180_0000_0001_2345 => :shared
  0x8180_0000_0001_2345 => :copied
  0x4000_0000_0000_0120 => :swapped
  0x4400_0000_0000_0000 => :absent
}

type Address = Int where 0 <= it <= 1 << 35

test "regions pair by offset, at any address and in any order" (first: Address, second: Address) {
  active = start(1, [Region { address: first, size: 100, offset: 50, entry: shared_entry }])
  standby = start(2, [
    Region { address: second, size: 30, offset: 110, entry: swapped_entry },
    Region { address: second + 30, size: 20, offset: 90, entry: 0 },
    Region { address: second + 50, size: 90, offset: 0, entry: shared_entry },
  ])

  cold = Cold { swapped: 30, absent: 20, unmapped: 10, from_disk: 30 }
  expect assess_live(snapshot_of(active), snapshot_of(standby), usual_policy()).shortfalls
    == [:cold_file(streets, "/data/streets", cold)]
}

test "a mapping that's longer than one read is read to its end" {
  size = pagemap_chunk_entries + 5
  found = snapshot_of(start(1, [Region { address: 16, size, entry: shared_entry }]))
  expect found.files.get(streets)?.pages.resident_count() == size
}

test "memory without a real file is added up as private" {
  found = snapshot_of(start(1, [
    Region { address: 16, size: 3, entry: copied_entry, inode: 0, path: "[heap]" },
    Region { address: 32, size: 4, entry: swapped_entry, inode: 0, path: "" },
    Region { address: 48, size: 5, entry: shared_entry, path: "/memfd:cache (deleted)" },
  ]))

  expect found.files.is_empty() and found.memory == PrivateMemory { resident: 8, swapped: 4 }
}

test "a read that fails is only excused if the process has exited" {
  twin = start(1, [Region { address: 16, size: 3, entry: shared_entry }])
  Fs.denied = ["/proc/1/smaps"]
  expect snapshot_of(twin) fails io.Error { reason: :denied, .. }
  fake_proc.set_stat(1, fake_proc.stat_line("Z"))
  expect snapshot_of(twin).state == :exited
  Fs.denied = []
  expect snapshot_of(twin).files.is_empty()
}

test "descriptors give files and resources, apart from standard streams and those just closed" {
  twin = start(1)
  fake_proc.open(1, 0, fake_proc.descriptor_of("/data/streets"))
  for number in 1..5 {
    fake_proc.open(1, number, fake_proc.descriptor_of("pipe:[{number}]", mode: 0o10600))
  }

  io.save("/proc/1/fd/5", "")  // It's listed, but has been closed.
  found = snapshot_of(twin)
  expect found.files.keys() == [streets] and found.resources == Map.of_pairs([("pipe", 2)])
}

test "a file that's both mapped and open keeps its pages" {
  twin = start(1, [Region { address: 16, size: 3, entry: shared_entry }])
  fake_proc.open(1, 3, fake_proc.descriptor_of("/data/streets"))
  expect snapshot_of(twin).files.get(streets)?.pages.resident_count() == 3
}
