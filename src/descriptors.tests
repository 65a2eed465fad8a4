import ./fake_proc { descriptor_of }
import ./samples { streets }

fn purpose_of(target: Str, mode: u32, link_mode: u32) -> Purpose {
  purpose(descriptor_of(target, mode, link_mode))
}

test purpose_of {
  "/data/a", 0o100644, 0o500            => :file(streets, "/data/a")
  "/data/a (deleted)", 0o100644, 0o700  => :file(streets, "/data/a (deleted)")
  "/dev/sdb", 0o60660, 0o500            => :file(streets, "/dev/sdb")
  "/data/a", 0o100644, 0o300            => :resource("output file /data/a")
  "/data/a", 0o100644, 0                => :resource("/data/a")
  "/data", 0o40755, 0o500               => :resource("/data")
  "/dev/urandom", 0o20666, 0o500        => :resource("/dev/urandom")
  "/memfd:a (deleted)", 0o100777, 0o700 => :resource("/memfd:a (deleted)")
  "/proc/7/stat", 0o100444, 0o500       => :resource("file in /proc")
  "/sys/fs/cgroup/a", 0o100444, 0o500   => :resource("file in /sys")
  "socket:[10]", 0o140777, 0o700        => :socket(10)
  "pipe:[123]", 0o10600, 0o500          => :resource("pipe")
  "anon_inode:[eventfd]", 0o600, 0o700  => :resource("eventfd")
  "anon_inode:inotify", 0o100600, 0o500 => :resource("inotify")
}
