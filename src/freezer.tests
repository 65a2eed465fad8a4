import system { FakeDisk }

fn machine() -> FakeDisk {
  var disk = FakeDisk.new()
  for (path, text) in [
    ("/proc/self/cgroup", "0::/own\n"),
    ("/sys/fs/cgroup/app/paused/cgroup.events", "populated 1\nfrozen 1\n"),
    ("/sys/fs/cgroup/app/cgroup.events", "populated 1\nfrozen 0\n"),
    ("/sys/fs/cgroup/unified/mixed/cgroup.events", "populated 1\nfrozen 1\n"),
    ("/sys/fs/cgroup/freezer/a/freezer.state", "THAWED\n"),
    ("/sys/fs/cgroup/freezer/b/freezer.state", "FREEZING\n"),
    ("/sys/fs/cgroup/freezer/c/freezer.state", "FROZEN\n"),
  ] {
    disk.write_file(path, text)
  }

  disk
}

with Fs, Disk, FileInfo, FileControl = machine()

test "a frozen group is found in either version" {
  expect is_frozen(
    each("0::/app/paused\n", "0::/mixed\n", "6:freezer:/b\n", "0::/\n6:freezer:/c\n")
  )
  expect not is_frozen(each("", "0::/\n", "0::/own\n", "0::/app\n", "6:freezer:/a\n5:cpu:/c\n"))
}

test "a group that can't be seen isn't taken to be running" {
  expect is_frozen(each("0::/other\n", "0::/../app\n", "6:freezer:/other\n")) fails HiddenGroup {
    ..,
  }
}
