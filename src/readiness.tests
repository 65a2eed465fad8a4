import ./samples { assess_live, holding, mapped, postcodes, streets, usual_policy, with_streets }

test "an exact twin is ready, even with no time allowed" {
  policy = Policy { ..usual_policy(), max_load: 0s }
  expect assess_live(with_streets(:shared), with_streets(:shared), policy)
    == Assessment { shortfalls: [], load_time: 0s, is_ready: true }
}

test "a warm standby that isn't running is not ready" {
  state = each(State.all.filter(state => state != :running))
  standby = Snapshot { ..with_streets(:shared), state }
  expect assess_live(with_streets(:shared), standby, usual_policy())
    == Assessment { shortfalls: [:not_running(state)], load_time: 0s, is_ready: false }
}

test "a file is known by its identity, and not by its name" {
  active = with_streets(:shared)
  link = holding(streets, mapped("/other/name", 1000, :shared))
  expect assess_live(active, link, usual_policy()).shortfalls == []

  other_id = each(postcodes, FileId { ..streets, device: 2 })
  found =
    assess_live(active, holding(other_id, mapped("/data/streets", 1000, :shared)), usual_policy())
  expect not found.is_ready
  expect found.shortfalls == [
    :missing_file(streets, "/data/streets", true),
    :cold_file(streets, "/data/streets", Cold { unmapped: 1000 }),
  ]
}

test "a page costs a read unless the active process shows that it's in the page cache" {
  expect assess_live(with_streets(:shared), with_streets(:absent), usual_policy()).load_time == 1ms
  expect assess_live(with_streets(:copied), with_streets(:absent), usual_policy()).load_time
    == 101ms
  expect assess_live(with_streets(:shared), with_streets(:swapped), usual_policy()).load_time
    == 101ms
  expect assess_live(with_streets(:swapped), with_streets(:absent), usual_policy()).load_time == 0s
}

test "once the cache is measured, only the file's own pages in it are spared a read" {
  id = each(streets, postcodes)
  var now = files_now.none_cached()
  now.edit_file(id).cache = :measured(mapped("", 600, :cached).pages)
  expect assess(with_streets(:shared), with_streets(:absent), now, usual_policy()).load_time
    == if id == streets { 41ms } else { 101ms }
}

test "the limit is on the total, and a standby that just meets it is ready" {
  active = Snapshot { ..with_streets(:shared), memory: PrivateMemory { resident: 10 } }
  standby = with_streets(:absent)
  expect assess_live(active, standby, Policy { ..usual_policy(), max_load: 2010us }).is_ready
  expect not assess_live(active, standby, Policy { ..usual_policy(), max_load: 2009us }).is_ready
}

test "many files that would each load in time are too slow together" {
  var active = Snapshot {}, standby = Snapshot {}
  for inode in u64(0)..100 {
    active.files[FileId { device: 1, inode }] = mapped("/data/part", 100, :copied)
    standby.files[FileId { device: 1, inode }] = mapped("/data/part", 100, :absent)
  }

  found = assess_live(active, standby, usual_policy())
  expect found.shortfalls.size == 100 and found.load_time == 1010ms and not found.is_ready
}

test "a loading time that's too long to hold doesn't wrap around to a short one" {
  active = Snapshot { memory: PrivateMemory { resident: 1 << 56 } }
  policy = Policy { fault_time: 1000h, read_time: 1000h, max_load: 1000h }
  expect not assess_live(active, Snapshot {}, policy).is_ready
}

fn memory_gap(active: Size, resident: Size, swapped: Size) -> (Int, Int, Int) {
  cold = cold_memory(PrivateMemory { resident: active }, PrivateMemory { resident, swapped })
  (cold.swapped, cold.absent, cold.from_disk)
}

test memory_gap {
  100, 100, 0  => (0, 0, 0)
  100, 10, 60  => (60, 30, 90)
  100, 500, 60 => (60, 0, 60)
  100, 0, 900  => (100, 0, 100)
  0, 0, 900    => (0, 0, 0)
}

test "resources that the standby has fewer of are reported, and it's still ready" {
  active = Snapshot { resources: Map.of_pairs([("pipe", 3), ("eventfd", 1), ("timerfd", 1)]) }
  standby = Snapshot { resources: Map.of_pairs([("pipe", 1), ("eventfd", 2)]) }
  found = assess_live(active, standby, usual_policy())
  expect found.is_ready and found.shortfalls == [:unopened("pipe", 2), :unopened("timerfd", 1)]
}
