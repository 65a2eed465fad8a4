// Runs whole checks with --warmup.
import exec { Script }
import file_details
import io
import ./fake_proc { FakeFile, add_process, shared_entry }
import ./kernel { Kernel }
import ./main { run_main, run_with_warmup, save_busy_twin, streets }
import ./process { Pid }
import ./twin_model { Twin, become, is_ready_in_10ms, lacks }

with main

test "a warmup cures nothing by its exit code alone" {
  (script, ending) = each(
    (Script {}, "finished"),
    (Script { code: 3 }, "failed with exit code 3"),
    (Script { steps: [:sleep(1h)] }, "ran out of time, and was stopped"),
    (Script { runnable: false }, "couldn't be started"),
  )

  add_process(1, [streets(shared_entry)])
  add_process(2, [streets(0)])
  Exec.register("/bin/sh", script)
  expect run_main("1 2 --max-load 0s --warmup warm --warmup-timeout 1m") == 1
  expect Stdout.out.contains("""
    The warmup {ending}. Shortfalls cured: 0 of 1
      not cured: cold file /data/streets: 1.0 MiB absent (0.256ms to load)
    """)
}

test "a standby that's gone isn't warmed, since its ID may be another's by then" {
  add_process(1, [streets(shared_entry)])
  expect run_main("1 2 --warmup warm") == 1 and Exec.calls.is_empty()
}

test "the warmup is told the standby's ID, and nothing of the active process's" {
  add_process(41)
  add_process(52)
  Exec.register("/bin/sh", Script {})
  expect run_main("41 52 --warmup warm") == 0
  expect Exec.calls == [["/bin/sh", "-c", "exec >&2; warm"]]
  expect Exec.start_settings[0].env.map(each => "{each.name}={each.value}") == ["STANDBY_PID=52"]
}

test "both twins may change during a warmup" (active: (Twin, Twin), standby: (Twin, Twin)) {
  become(1, active.0)
  become(2, standby.0)
  code = run_with_warmup("1 2 --max-load 10ms", () => {
    become(1, active.1)
    become(2, standby.1)
  })

  is_ready = is_ready_in_10ms(active.1, standby.1)
  expect code == if is_ready { 0 } else { 1 }
  expect Stdout.out.lines().count(line => line == "READY") == Int(is_ready)

  before = lacks(active.0, standby.0)
  cured = before.filter(line => not lacks(active.0, standby.1).has(line))
  expect Stdout.out.contains("Shortfalls cured: {cured.size} of {before.size}\n")
  expect Stdout.out.lines().count(line => line.starts_with("  cured: ")) == cured.size
  for line in before {
    // Streets that leave swap are as many cold pages as before, but need no reads.
    has_fewer_reads = line == "cold file /data/streets"
      and standby.0.streets == :swapped
      and standby.1.streets != :swapped
    label = if cured.has(line) {
      "cured:    "
    } else if has_fewer_reads {
      "reduced:  "
    } else {
      "not cured:"
    }

    expect Stdout.out.contains("\n  {label} {line}")
  }
}

test "the files are looked at again after a warmup, and the baseline isn't read again" {
  (file, code, line) = each(
    (FakeFile { cached: 256 }, 0, "reduced:   cold file /data/streets: 1.0 MiB absent (0.256ms"),
    (FakeFile {}, 1, "not cured: cold file /data/streets: 1.0 MiB absent (25.856ms"),
    (FakeFile { generation: 2, cached: 256 }, 1, "missing file /data/streets: it holds another"),
  )

  save_busy_twin()
  Kernel.files["/data/streets"] = FakeFile {}
  exit_code = run_with_warmup("--baseline busy.baseline 2 --max-load 10ms --max-age 1s", () => {
    Kernel.since_boot += 30s
    Kernel.files["/data/streets"] = file
    io.remove("busy.baseline")
  })

  expect exit_code == code and Stdout.out.contains("\n  {line}")
}

// Who has an inode open before a warmup and after it, and whether it's another file's by then.
data Inode { active: Bool, standby: (Bool, Bool), is_reused: Bool }
type Which = Int where 0 <= it < 3

// Makes a process that has just these of the three files open.
fn hold_files(pid: Pid, is_held: [Bool], generations: [u8]) {
  add_process(pid)
  for at, generation in generations {
    if not io.exists("./{at}") { io.save("./{at}", "") }
    found = file_details.metadata("./{at}", follow: true) else panic("it was just made")
    inode = u64(found.inode)
    Kernel.files["/data/{at}"] = FakeFile { inode, generation }
    descriptor = fake_proc.descriptor_of("/data/{at}", inode: inode)
    if is_held[at] { fake_proc.open(pid, at, descriptor) } else { fake_proc.close(pid, at) }
  }
}

fn give_name(name: Path, file: Which) {
  io.remove(name)
  file_details.make_hard_link("./{file}", name)
}

test "a missing file is cured just when the standby then holds what it lacked" (
  inodes: [Inode; 3],
  extra: (Which, Which),
  is_live: Bool,
) {
  fake_proc.set_boot("first")
  hold_files(1, inodes.map(inode => inode.active), [1, 1, 1])
  hold_files(2, inodes.map(inode => inode.standby.0), [1, 1, 1])
  give_name("extra.db", extra.0)
  expect run_main("--save busy.baseline 1") == 0
  reference = if is_live { "1" } else { "--baseline busy.baseline" }
  _ = run_with_warmup("{reference} 2 --require extra.db", () => {
    generations = inodes.map(inode => u8(if inode.is_reused { 2 } else { 1 }))
    hold_files(1, inodes.map(inode => inode.active and not inode.is_reused), generations)
    hold_files(2, inodes.map(inode => inode.standby.1), generations)
    give_name("extra.db", extra.1)
  })

  var expected = List<(Bool, Text)>()
  for at, inode in inodes {
    if inode.standby.0 { continue }
    if inode.active {
      expected.push((inode.standby.1 and not inode.is_reused, "/data/{at}"))
    } else if at == extra.0 {
      expected.push((inodes[extra.1].standby.1, "extra.db"))
    }
  }

  expect Stdout.out.contains("cured: {expected.count(each => each.0)} of {expected.size}\n")
  for (is_cured, path) in expected {
    label = if is_cured { "cured:    " } else { "not cured:" }
    expect Stdout.out.contains("\n  {label} missing file {path}")
  }
}
