// Runs whole checks with --resume.
import exec { Script }
import io
import tasks
import ./fake_proc { add_process, stat_line }
import ./main { run_main, run_to_no_effect, save_busy_twin, stop_job }

with main

// Each process that's signaled is running a little later.
fn run_and_obey(arguments: Str) -> u8 {
  (code, _) = tasks.race(
    () => run_main(arguments),
    () => {
      while tasks.sleep(200ms) == :woke {
        for pid in ProcessControl.sent_signals.map(sent => sent.pid) {
          Fs.write_file("/proc/{pid}/stat", stat_line("S"))
          Fs.write_file("/proc/{pid}/task/{pid}/stat", stat_line("S"))
        }
      }
    },
  )

  code
}

const all_resumed = "Resumed 42 (look) up)\nResumed 43 (look) up)\nResumed 44 (look) up)\n"

test "a stopped job is resumed ahead of the usual report, and only once" {
  save_busy_twin()
  stop_job([42, 43, 44])
  twins = each("1 42", "--baseline busy.baseline 42")
  [first, second, usual] = ["--resume", "--resume", ""].map(option => {
    Stdout.out = ""
    expect run_and_obey("{option} {twins}") == 0
    Stdout.out.utf8_lossy()
  }) else panic("there are three")

  expect first == all_resumed + usual and second == usual
  expect ProcessControl.sent_signals.size == 3
}

test "a stop that --resume ended isn't among the warmup's cures" {
  add_process(1)
  stop_job([42, 43, 44])
  io.save("extra.db", "")
  Exec.register("/bin/sh", Script {})
  expect run_and_obey("1 42 --resume --require extra.db --warmup true") == 1
  expect Stdout.out.starts_with(all_resumed) and Stdout.out.utf8_lossy().count("Resumed") == 3
  expect not Stdout.out.contains("the standby is stopped")
  expect Stdout.out.contains("not cured: missing file extra.db")
}

test "a worker that isn't resumed doesn't change the verdict, and its name can't forge a line" {
  add_process(1)
  stop_job([42, 43])
  fake_proc.set_stat(42, stat_line("S"))
  fake_proc.set_stat(43, stat_line("T").replace("look) up", "\nREADY"))
  expect run_main("1 42 --resume") == 0
  expect Stdout.out.starts_with(
    "Not resumed 43 (\u{fffd}READY): it isn't running a second later\nActive 1 "
  )
}

test "nothing is resumed without --resume, or if the standby is gone" {
  save_busy_twin()
  stop_job([42, 43, 44, 45])
  fake_proc.set_stat(45, stat_line("Z"))
  expect run_to_no_effect("1 42", 1, [""]).ends_with("NOT READY: the standby is stopped\n")
  twins = each("1 9", "1 45", "--baseline busy.baseline 45")
  expect run_to_no_effect(twins, 1, ["", "--resume"]).contains("the standby is gone")
}
