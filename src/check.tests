// Runs whole checks of live twins. The files named check_*.tests have the other kinds.
import ./fake_proc { Region, add_process, copied_entry, shared_entry, stat_line, swapped_entry }
import ./main { heap, run_main, run_with_warmup, streets }
import ./twin_model { Area, entry_for }

with main

test "a warm twin is ready" {
  add_process(1, [streets(shared_entry)])
  add_process(2, [streets(shared_entry)])
  expect run_main("1 2") == 0
  expect Stdout.out == """
    Active 1 (look) up): running, 1 file, 1.0 MiB in memory
    Standby 2 (look) up): running, 1 file, 1.0 MiB in memory
    Estimated loading time: 0s (the limit is 1s)
    READY

    """
}

test "cold memory is listed, slowest first, and timed as the options say" {
  add_process(1, [streets(shared_entry), heap(copied_entry)])
  add_process(2, [streets(0), heap(swapped_entry)])
  expect run_main("1 2 --fault-time 1ms --read-time 9ms --max-load 5s") == 1
  expect Stdout.out == """
    Active 1 (look) up): running, 1 file, 3.0 MiB in memory
    Standby 2 (look) up): running, 1 file, 0 B in memory
      cold private memory: 2.0 MiB swapped out (5.12s to load)
      cold file /data/streets: 1.0 MiB absent (256ms to load)
    Estimated loading time: 5.376s (the limit is 5s)
    NOT READY: loading would take too long

    """
}

test "no limit is generous enough for a standby that's stopped" {
  add_process(1, [streets(shared_entry)])
  add_process(2, [streets(shared_entry)])
  fake_proc.set_stat(2, stat_line("T"))
  expect run_main("1 2 --max-load 1000h") == 1
  expect Stdout.out.ends_with("\nNOT READY: the standby is stopped\n")
}

test "a missing file is named, and its name can't forge a line" {
  add_process(1, [Region { ..streets(0), path: "/data/\rREADY" }])
  add_process(2)
  expect run_main("1 2 --max-load 1000h") == 1
  expect Stdout.out.contains("\n  missing file /data/\u{fffd}READY\n")
  expect Stdout.out.ends_with("\nNOT READY: the standby lacks 1 required file\n")
}

test "an ignored file takes only its own pages out of the loading time" {
  postcodes = Region { ..streets(shared_entry), address: 8192, inode: 11, path: "/data/postcodes" }
  add_process(1, [streets(shared_entry), postcodes, heap(copied_entry)])
  add_process(2, [streets(0)])
  expect run_main("1 2 --ignore /data/postcodes --max-load 50ms") == 1
  expect Stdout.out.ends_with("""
      cold private memory: 2.0 MiB absent (51.712ms to load)
      cold file /data/streets: 1.0 MiB absent (0.256ms to load)
    Estimated loading time: 51.968ms (the limit is 50ms)
    NOT READY: loading would take too long

    """)
}

test "a standby that's gone is not ready" {
  add_process(1, [streets(shared_entry)])
  expect run_main("1 2") == 1
  expect Stdout.out.ends_with("\nStandby 2: gone\nNOT READY: the standby is gone\n")
}

// One way in which a process holds a file that has a hard link in each of three folders.
type Folder = data | spare | scratch
data Hold { folder: Folder, is_mapped: Bool }

test "a file is required if any name of it isn't ignored" (
  holds: List<Hold>,
  ignored: List<Folder>,
) {
  add_process(1)
  add_process(2)
  for at, hold in holds {
    path = "/{hold.folder.name}/streets"
    if hold.is_mapped {
      fake_proc.add_region(1, Region { address: at, size: 1, entry: 0, path })
    } else {
      fake_proc.open(1, at, fake_proc.descriptor_of(path))
    }
  }

  code = run_main("1 2 " + ignored.map(folder => "--ignore /{folder.name}").join(" "))
  needed = holds.filter(hold => not ignored.has(hold.folder))
  expect code == if needed.is_empty() { 0 } else { 1 }
  expect needed.is_empty()
    or needed.any(hold => Stdout.out.contains("missing file /{hold.folder.name}/streets\n"))
}

// A part of something that both twins map.
type Place = Int where 0 <= it <= 20
data Part { offset: Place, more_pages: Place, area: Area }

// Returns the findings of a check during whose warmup the standby changes, without the path.
fn report_on_sharing(path: Str, active: Part, standby: (Part, Part)) -> Text {
  add_process(1, [heap(copied_entry), active.region(path)])
  add_process(2, [heap(0), standby.0.region(path)])
  Stdout.out = ""
  _ = run_with_warmup("1 2", () => { add_process(2, [heap(copied_entry), standby.1.region(path)]) })

  findings =
    Stdout.out.utf8_lossy().lines().filter(line => not line.ends_with(" in memory")).join("\n")
  findings.replace(path, "it")
}

fn Part.region(self, path: Str) -> Region {
  Region { ..streets(entry_for(@area, shared_entry)), offset: @offset, size: 1 + @more_pages, path }
}

test "memory that both twins map is judged as a file is" (active: Part, standby: (Part, Part)) {
  expected = report_on_sharing("/data/streets", active, standby)
  for path in [
    "/memfd:index (deleted)",
    "/SYSV0000abcd (deleted)",
    "/dev/zero (deleted)",
    "/anon_hugepage (deleted)",
    "[anon_shmem:index]",
  ] {
    expect report_on_sharing(path, active, standby) == expected
  }
}

test "memory that could be shared, but isn't, is compared by amount" {
  // In two IPC namespaces, two segments may have the same number.
  (path, other_inode) = each(("/memfd:index (deleted)", 11), ("/SYSV00000000 (deleted)", 10))
  add_process(1, [Region { ..streets(shared_entry), path }])
  add_process(2, [
    Region { ..streets(shared_entry), path, inode: other_inode, offset: 999, size: 128 },
  ])
  Kernel.ipc_namespaces[2] = 4026532201
  expect run_main("1 2") == 0 and not Stdout.out.contains("cold file")
  expect Stdout.out.contains("\n  cold private memory: 512.0 KiB absent")
}

test "shared memory that's ignored doesn't make up for a small heap" {
  index = Region { ..streets(shared_entry), path: "/memfd:index (deleted)" }
  add_process(1, [heap(copied_entry), index])
  add_process(2, [index])
  expect run_main("1 2 --ignore /memfd:index") == 0
  expect Stdout.out.contains("\n  cold private memory: 2.0 MiB absent")
}
