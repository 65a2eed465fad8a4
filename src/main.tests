// Runs the whole program in each way that gives no verdict.
import ./fake_proc { FakeFile, add_process, shared_entry, stat_line }

with main

// The process has one of each thing that's read in its own way.
fn start_with_socket(pid: Pid) {
  add_process(pid, [streets(shared_entry)])
  fake_proc.open(pid, 3, fake_proc.descriptor_of("socket:[10]", mode: 0o140777))
  Fs.write_file("/proc/{pid}/net/tcp", "")
}

test "a standby that /proc hides, as with hidepid=2, isn't called gone" {
  add_process(1, [streets(shared_entry)])
  Kernel.hidden.add(2)
  expect run_main("1 2") == 2 and Stdout.out == ""
  expect Log.lines.any(line => line.contains("process 2 is hidden"))
}

test "there's no verdict when a file of either twin's is garbled or denied" {
  pid = each(1, 2)
  (file, garbage, message) = each(
    ("stat", "1 (lookup)", "stat file couldn't be understood"),
    ("task/{pid}/stat", "", "stat file couldn't be understood"),
    ("status", "Name: lookup", "status file couldn't be understood"),
    ("smaps", "1000-2000", "smaps file couldn't be understood"),
    ("net/tcp", "0: 0100007F", "net/tcp file couldn't be understood"),
    ("net/tcp6", "0: 0100007F", "net/tcp file couldn't be understood"),
    ("task/{pid}/cgroup", "0::/hidden", "control group /hidden"),
    ("task/{pid}/cgroup", "hidden", "control group hidden"),
  )

  start_with_socket(1)
  start_with_socket(2)
  expect run_main("1 2") == 0

  Stdout.out = ""
  path = "/proc/{pid}/{file}"
  Fs.write_file(path, garbage)
  is_denied = each(false, true)
  if is_denied { Fs.denied = [path] }
  expect run_main("1 2") == 2 and Stdout.out == ""
  expect Log.lines.any(line => line.contains(if is_denied { "access is denied" } else { message }))
}

test "there's no verdict when the kernel refuses a pagemap or a descriptor of either twin's" {
  start_with_socket(1)
  start_with_socket(2)
  Kernel.refused = (each(1, 2), each("pagemap", "fd"))
  expect run_main("1 2") == 2 and Stdout.out == ""
  expect Log.lines.any(line => line.contains("Permission denied"))
}

test "a check that's refused prints no report, runs no warmup and resumes nothing" {
  save_busy_twin()
  Kernel.since_boot += 2s
  stop_job([42, 43, 44, 45])
  fake_proc.set_stat(45, stat_line("Z"))
  for name in ["streets.txt", "extra.db"] { io.save("./{name}", "12 High Street\n") }
  io.save("empty.baseline", "")
  io.save("short", io.read("busy.baseline")[..99])
  io.save("cut.baseline", "standby-warm baseline\0\n12 High Street\n")
  (arguments, message) = each(
    ("1 1", "its own standby"),
    ("2147483647 2147483647", "own standby"),
    ("1", "too few arguments for ACTIVE_PID STANDBY_PID"),
    ("0 1", "ACTIVE_PID"),
    ("1 42 --max-load=-1s", "--max-load"),
    ("1 42 --resume=yes", "--resume"),
    ("2147483647 2147483646 --ignore data/streets", "has to start with /"),
    ("2147483647 2147483646 --max-age 1h", "--max-age needs --baseline"),
    ("--baseline busy.baseline 1 42", "--baseline takes only STANDBY_PID"),
    ("--baseline busy.baseline --save other 1", "--save takes no other option"),
    ("--save busy.baseline 2147483647 --require extra.db", "no other option"),
    ("1 4 --require nothing", "nothing: no such file"),
    ("1 42 --require nothing", "nothing: no such file"),
    ("1 42 --require /proc", "/proc: "),
    ("2147483647 2147483646", "gone"),
    ("2147483647 2147483646 --require extra.db", "gone"),
    ("9 42", "the active process, 9, is gone"),
    ("45 42", "the active process, 45, is gone"),
    ("45 42 --require nothing", "the active process, 45, is gone"),
    ("--baseline quiet.baseline 2147483646", "quiet.baseline: no such file"),
    ("--baseline streets.txt 2147483646", "streets.txt isn't a baseline"),
    ("--baseline empty.baseline 2147483646 --require extra.db", "empty.baseline"),
    ("--baseline short 42", "short is cut short or damaged"),
    ("--baseline cut.baseline 2147483646", "cut.baseline is cut short or damaged"),
    ("--baseline busy.baseline 42 --max-age 1s", "busy.baseline is older than --max-age"),
    ("--baseline busy.baseline 1", "busy.baseline is of the standby itself"),
  )

  options = ["", "--resume", "--warmup true", "--resume --warmup true"]
  expect run_to_no_effect(arguments, 2, options).contains(message)
}

test "what only measuring finds ends a check before any report or warmup" {
  save_busy_twin()
  (twins, message) = each(
    ("1 2", "/proc/2/smaps: access is denied"),
    ("--baseline busy.baseline 2", "can't tell whether /data/streets is"),
  )

  if twins == "1 2" { Fs.denied = ["/proc/2/smaps"] }
  Kernel.files["/data/streets"] = FakeFile { generation: none }
  expect run_to_no_effect(twins, 2, ["", "--warmup true"]).contains(message)
}
