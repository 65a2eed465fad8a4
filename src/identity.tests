import ./fake_proc { FakeFile, FakeKernel }
import ./samples { streets }

with Kernel = FakeKernel {}

const ext4: u32 = 0xef53
const fuse: u32 = 0x6573_5546

fn likeness_to_handle_1_born_at_5(file_system: u32, handle: List<u8>?, birth: Int?) -> Likeness {
  likeness(Stamp { file_system, handle: [1], birth: 5 }, Stamp { file_system, handle, birth })
}

test likeness_to_handle_1_born_at_5 {
  ext4, [1], 5     => :same
  ext4, [1], none  => :same
  ext4, none, 5    => :same
  ext4, [2], 5     => :other
  ext4, [1], 6     => :other
  ext4, none, none => :unknown
  fuse, [1], none  => :unknown
  fuse, [2], 5     => :same
  fuse, [1], 6     => :other
}

test "two stamps that say nothing aren't of the same file" {
  blank = Stamp { file_system: ext4, handle: none, birth: none }
  expect likeness(blank, blank) == :unknown and likeness(none, FakeFile {}.stamp()) == :unknown
}

test "a file is found by any one path that leads to its inode" {
  paths: List<Text> = [
    "/proc/1/fd/3", "/proc/1/map_files/a000-b000", "/proc/1/root/data/new", "/data/new", "/old",
  ]
  Kernel.links["/proc/1/map_files/a000-b000"] = copy "/data/new".bytes
  var held = Snapshot {}
  held.descriptors[streets] = 3
  held.addresses[streets] = (0xa000, 0xb000)
  for path in paths { Kernel.files[path] = FakeFile { inode: 11 } }
  expect locate(streets, 1, held, ["/old"]) is none

  path = each(paths)
  Kernel.files[path] = FakeFile {}
  expect locate(streets, 1, held, ["/old"])?.path == copy path.bytes
}

test "a descriptor isn't followed if the file's name will do" {
  var held = Snapshot {}
  held.descriptors[streets] = 3
  Kernel.files["/data/streets"] = FakeFile {}
  expect locate(streets, 1, held, ["/data/streets"]) is not none and Kernel.stamp.calls.size == 1
}
