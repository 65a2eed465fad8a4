import sim
import system { FakeDisk }
import ./fake_proc { write_lease }

with Fs, Disk, FileInfo, FileControl = FakeDisk.new()

test leased_inode {
  "1: LEASE  ACTIVE    WRITE 41 fe:00:10 0 EOF" => 10
  "1: DELEG  ACTIVE    WRITE 41 fe:00:10 0 EOF" => 10
  "1: LEASE  BREAKING  READ 41 fe:00:10 0 EOF" => 10
  "1: LEASE  ACTIVE    READ 41 fe:00:10 0 EOF" => none
  "1: -> LEASE  BREAKER   READ 42 <none>:0 0 EOF" => none
  "1: FLOCK  ADVISORY  WRITE 41 fe:00:10 0 EOF" => none
  "1: OFDLCK ADVISORY  WRITE -1 fe:00:10 0 EOF" => none
  "" => none
}

test "a lease that's held for any 2ms of the watch keeps its file closed, and no other" {
  sim.set_max_delay(0ms)
  start = 1ms * each(0..=18)
  var (leases, _) = tasks.all(
    () => watch(),
    () => {
      _ = tasks.sleep(start)
      Fs.write_file("/proc/locks", write_lease)
      _ = tasks.sleep(2ms)
      Fs.write_file("/proc/locks", "")
    },
  )

  expect not leases.allow_opening(10) and leases.allow_opening(11)
}

test "a lease that's taken after the watch is seen too" {
  Fs.write_file("/proc/locks", "")
  var leases = watch()
  expect leases.allow_opening(10)
  Fs.write_file("/proc/locks", write_lease)
  _ = tasks.sleep(1ms)
  expect not leases.allow_opening(10)
}

test "a long list of locks isn't read again for each file, but doesn't go stale" {
  others = "1: FLOCK  ADVISORY  WRITE 1 00:01:11 0 EOF\n".repeat(10_000)
  Fs.write_file("/proc/locks", others)
  var leases = watch()
  looked = leases.next_look
  for inode in u64(0)..10_000 { expect leases.allow_opening(inode) }
  expect leases.next_look == looked

  Fs.write_file("/proc/locks", others + write_lease)
  _ = tasks.sleep(31ms)
  expect not leases.allow_opening(10)
}

test "nothing may be opened if the locks can't be read, and anything if Linux has none" {
  var leases = watch()
  expect leases.allow_opening(10)
  Fs.write_file("/proc/locks", "")
  Fs.denied = ["/proc/locks"]
  expect not leases.allow_opening(10)
}
