// A fake machine to run the whole program on, for the tests of main, check and save.
import exec { FakeExec, FakeStreams, Script, Scripts }
import system { FakeDisk, FakeEnv, FakeLog, FakeStdout }
import tasks
import unix { FakeProcess }
import ./fake_proc { FakeFile, FakeKernel, Region, add_process, shared_entry }
import ./process { Pid }

with Env = FakeEnv.new(),
  Fs, Disk, FileInfo, FileControl = FakeDisk.new(),
  Log = FakeLog.new(),
  Stdout, Console = FakeStdout.new(),
  Exec, Scripts = FakeExec.new(),
  Net = FakeStreams.new(),
  ProcessControl = FakeProcess.new(),
  Kernel = FakeKernel {}

pub fn streets(entry: u64) -> Region { Region { address: 4096, size: 256, entry } }

pub fn heap(entry: u64) -> Region {
  Region { address: 16, size: 512, entry, inode: 0, path: "[heap]" }
}

pub fn run_main(arguments: Str) -> u8 {
  Env.arguments = arguments.words().map(word => copy word)
  main()
}

// Runs a check with a warmup, and makes a change halfway through that.
pub fn run_with_warmup<E>(arguments: Str, change: fn() fails E) -> u8 {
  Exec.register("/bin/sh", Script { steps: [:sleep(1m)] })
  (code, _) = tasks.all(
    () => run_main("{arguments} --warmup warm"),
    () => {
      _ = tasks.sleep(30s)
      change()
    },
  )

  code
}

// Saves process 1, which has touched the streets, and starts process 2, which hasn't.
pub fn save_busy_twin() {
  fake_proc.set_boot("first")
  add_process(1, [streets(shared_entry)])
  add_process(2, [streets(0)])
  Kernel.files["/data/streets"] = FakeFile { cached: 256 }
  expect run_main("--save busy.baseline 1") == 0
  Stdout.out = ""
}

// Makes a stopped job of these processes.
pub fn stop_job(pids: [Pid]) {
  for pid in pids {
    _ = fake_proc.start_in_group(pid, "T", regions: [streets(shared_entry)])
  }
}

// Expects a check to end in the same way with any of these options, and to run and signal nothing.
// Returns all that it printed.
pub fn run_to_no_effect(arguments: Str, code: u8, options: [Str]) -> Text {
  printed = options.map(option => {
    Stdout.out = ""
    Log.lines = []
    expect run_main("{option} {arguments}") == code and (code == 1 or Stdout.out == "")
    Stdout.out.utf8_lossy() + Log.lines.join("\n")
  })

  expect printed.all(text => text == printed[0])
  expect Exec.calls.is_empty() and ProcessControl.signal_exact never called
  printed[0]
}
