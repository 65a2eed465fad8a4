// Runs whole saves.
import ./fake_proc { add_process, shared_entry }
import ./main { run_main, streets }

with main

test "a save prints the Active line, and one that fails leaves the earlier baseline" {
  fake_proc.set_boot("first")
  add_process(1, [streets(shared_entry)])
  expect run_main("--save busy.baseline 1") == 0
  expect Stdout.out == "Active 1 (look) up): running, 1 file, 1.0 MiB in memory\nSAVED\n"

  Stdout.out = ""
  earlier = io.read("busy.baseline")
  (arguments, message) = each(
    ("2147483647", "the active process, 2147483647, is gone"),
    ("0", "--save takes one ACTIVE_PID"),
    ("1 2", "--save takes only ACTIVE_PID"),
    ("1 --max-load 1s", "--save takes no other option"),
    ("1 --warmup=true", "--save takes no other option"),
    ("2147483647 --resume", "--save takes no other option"),
    ("1", "busy.baseline: "),
  )

  if arguments == "1" { Fs.free_bytes = 0 }
  expect run_main("--save busy.baseline {arguments}") == 2 and Stdout.out == ""
  expect Log.lines.any(line => line.contains(message))
  expect io.read("busy.baseline") == earlier
}

test "a save of a process that's gone makes no file" {
  expect run_main("--save busy.baseline 2147483647") == 2 and Stdout.out == ""
  expect Log.lines.any(line => line.contains("gone")) and not io.exists("busy.baseline")
}
