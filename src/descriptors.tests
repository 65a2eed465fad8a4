import ./fake_proc { descriptor_of }
import ./samples { streets }

fn purpose_of(target: Str, mode: u32, access: Str) -> Purpose {
  purpose(descriptor_of(target, mode, access))
}

test purpose_of {
  "/data/a", 0o100644, "r"             => :file(streets, "/data/a")
  "/data/a (deleted)", 0o100644, "rw"  => :file(streets, "/data/a (deleted)")
  "/dev/sdb", 0o60660, "r"             => :file(streets, "/dev/sdb")
  "/data/a", 0o100644, "w"             => :resource("output file /data/a")
  "/data/a", 0o100644, ""              => :resource("/data/a")
  "/data", 0o40755, "r"                => :resource("/data")
  "/dev/urandom", 0o20666, "r"         => :resource("/dev/urandom")
  "/memfd:a (deleted)", 0o100777, "rw" => :resource("/memfd:a (deleted)")
  "/proc/7/stat", 0o100444, "r"        => :resource("file in /proc")
  "/sys/fs/cgroup/a", 0o100444, "r"    => :resource("file in /sys")
  "socket:[10]", 0o140777, "rw"        => :socket(10)
  "pipe:[123]", 0o10600, "r"           => :resource("pipe")
  "anon_inode:[eventfd]", 0o600, "rw"  => :resource("eventfd")
  "anon_inode:inotify", 0o100600, "r"  => :resource("inotify")
}
