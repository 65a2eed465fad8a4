// Runs whole checks against a baseline.
import io
import tasks
import ./fake_proc { FakeFile, Region, add_process, shared_entry }
import ./kernel { Kernel }
import ./main { run_main, run_with_warmup, save_busy_twin, streets }
import ./process { Pid }
import ./twin_model { Twin, become }

with main

test "a baseline stands in for an active process that has gone" {
  _ = tasks.sleep(1500ms)
  when = "{Clock.now()}".cut('.').0
  save_busy_twin()
  io.remove_tree("/proc/1")
  _ = tasks.sleep(1h)
  Kernel.files["/data/streets"] = FakeFile { cached: 156 }
  expect run_main("--baseline busy.baseline 2") == 0
  expect Stdout.out == """
    Baseline of 1 (look) up), saved {when}Z: 1 file, 1.0 MiB in memory
    Standby 2 (look) up): running, 1 file, 0 B in memory
      cold file /data/streets: 1.0 MiB absent (10.256ms to load)
    Estimated loading time: 10.256ms (the limit is 1s)
    READY

    """
}

// How many of a file's first pages are in some state. They cross blocks of 64.
type Count = Int where 0 <= it <= 200
type FileSize = Int where 0 <= it <= 200 * 4096
data Use { touched: Count, cached: Count }

// Makes a process that has the streets open, and has touched their first pages.
fn use_streets(pid: Pid, use: Use, size: Int?) {
  add_process(
    pid,
    if use.touched > 0 { [Region { ..streets(shared_entry), size: use.touched }] } else { [] },
  )
  fake_proc.open(pid, 3, fake_proc.descriptor_of("/data/streets"))
  Kernel.files["/data/streets"] = FakeFile { cached: use.cached, size }
}

test "a baseline's page is charged just when it's cold and the file still has a byte of it" (
  saved: Use,
  now: Use,
  size: FileSize?,
) {
  fake_proc.set_boot("first")
  use_streets(1, saved, none)
  expect run_main("--save busy.baseline 1") == 0
  use_streets(2, now, size)

  var micros = 0
  for page in now.touched..200 {
    if size is some(bytes) and page * 4096 >= bytes { continue }
    is_cached = page < now.cached
    if page < saved.touched or (page < saved.cached and not is_cached) {
      micros += if is_cached { 1 } else { 101 }
    }
  }

  expect run_main("--baseline busy.baseline 2 --max-load 0s") == if micros == 0 { 0 } else { 1 }
  expect Stdout.out.contains("Estimated loading time: {1us * micros} ")
  expect Stdout.out.contains("cold file") == (micros > 0)
}

test "a cure leaves out just the pages that the file has lost by the end of the warmup" (
  touched: Count,
  sizes: (FileSize, FileSize?),
  is_live: Bool,
) {
  fake_proc.set_boot("first")
  use_streets(1, Use { touched: 200, cached: 200 }, 200 * 4096)
  expect run_main("--save busy.baseline 1") == 0

  // A live twin can't keep pages that its file has lost, so only a baseline's file can grow back.
  use_streets(
    2,
    Use { touched: 0, cached: 200 },
    if is_live { 200 * 4096 } else { max(sizes.0, 1) },
  )
  reference = if is_live { "1" } else { "--baseline busy.baseline" }
  _ = run_with_warmup("{reference} 2", () => {
    use_streets(2, Use { touched, cached: 200 }, sizes.1)
  })

  left = (sizes.1?.ceil_div(4096) else 200) - touched
  report = Stdout.out.utf8_lossy()
  line = (report.cut_text("The warmup").1 else panic("it was run")).lines()[1]
  expect line.starts_with("  cured: ") == (left <= 0)
  expect left <= 0 or line.ends_with(" ({1us * left} to load)")
}

test "with nothing evicted, a baseline finds what a live check does" (active: Twin, standby: Twin) {
  save_busy_twin()
  become(1, active)
  become(2, standby)
  expect run_main("--save busy.baseline 1") == 0
  [live, saved] = ["1", "--baseline busy.baseline"].map(reference => {
    Stdout.out = ""
    (run_main("{reference} 2 --max-load 10ms"), copy Stdout.out[Stdout.out.find_or_end('\n')..])
  }) else panic("there are two")

  expect live == saved
}
