// Decides what a standby lacks, how long that would take to load, and whether it's ready.
part readiness_rules

import ./files_now { FilesNow }
import ./pages { Cold, FilePages, cold_pages, count_all, is_warm }
import ./snapshot { FileId, HeldFile, PrivateMemory, Snapshot, State, bare_path }

pub type TimeSpan = Duration where it >= 0s, "can't be negative"

pub data Policy {
  fault_time: TimeSpan,  // what each cold page costs
  read_time: TimeSpan,   // what one costs on top of that if it has to come from disk
  max_load: TimeSpan,
}

pub type Shortfall =
  | not_running(State)
  | missing_file(FileId, path: Text, has_namesake: Bool)
  | cold_file(FileId, path: Text, Cold)
  | cold_memory(Cold)
  | unopened(resource: Text, count: Int)

// What a shortfall is about, which stays the same while its amount or its cause changes.
pub type Subject = process | file(FileId) | pages(FileId) | memory | resource(Text)

pub fn Shortfall.subject(self) -> Subject {
  match self {
    :not_running(_) => :process
    :missing_file(id, _, _) => :file(id)
    :cold_file(id, _, _) => :pages(id)
    :cold_memory(_) => :memory
    :unopened(resource, _) => :resource(resource)
  }
}

pub fn Shortfall.file(self) -> FileId? {
  match self {
    :missing_file(id, _, _) | :cold_file(id, _, _) => id
    :not_running(_) | :cold_memory(_) | :unopened(_, _) => none
  }
}

// Whether this keeps a standby from being ready, however quick it would be to load.
pub fn Shortfall.is_fatal(self) -> Bool {
  match self {
    :not_running(_) | :missing_file(_, _, _) => true
    :cold_file(_, _, _) | :cold_memory(_) | :unopened(_, _) => false
  }
}

pub fn Shortfall.cold(self) -> Cold {
  match self {
    :cold_file(_, _, cold) | :cold_memory(cold) => cold
    :not_running(_) | :missing_file(_, _, _) | :unopened(_, _) => Cold {}
  }
}

pub fn Policy.load_time(self, cold: Cold) -> Duration {
  claim result
    == @fault_time * (cold.swapped + cold.absent + cold.unmapped + cold.evicted)
      + @read_time * cold.from_disk

  @fault_time * cold.total() + @read_time * cold.from_disk
}

// Private pages have no identity to pair them by, so only the amounts are compared, and the worst
// is assumed: that the swapped pages are ones that matter, and that what the standby never built
// takes as long as reading it from disk.
fn cold_memory(active: PrivateMemory, standby: PrivateMemory) -> Cold {
  claim result.total() == result.from_disk == private_gap(active, standby)

  // With the cold pages loaded, the standby has as much in memory as its twin.
  claim standby.resident + result.swapped + result.absent >= active.resident

  // A standby that has that much already, and nothing in swap, lacks nothing.
  claim if standby.resident >= active.resident and standby.swapped == 0 { result == Cold {} }

  swapped = min(standby.swapped, active.resident)
  absent = max(active.resident - standby.resident - swapped, 0)
  Cold { swapped, absent, from_disk: swapped + absent }
}

// The paths that a standby holds its files by, for telling when it has a missing file's namesake.
pub type HeldPaths { paths: Set<Text> }

pub fn held_paths(standby: Snapshot) -> HeldPaths {
  HeldPaths { paths: Set.of(standby.files.map((_, file) => copy bare_path(file.path))) }
}

pub fn missing_file(id: FileId, path: Str, held: HeldPaths) -> Shortfall {
  :missing_file(id, path, held.paths.has(bare_path(path)))
}

fn missing_files(active: Snapshot, standby: Snapshot) -> List<Shortfall> {
  claim result.is_empty() == every id, _ in active.files { standby.files.has(id) }
  claim every shortfall in result {
    shortfall is :missing_file(id, _, _) and active.files.has(id) and not standby.files.has(id)
  }

  claim every id, _ in active.files {
    standby.files.has(id) or result.any(shortfall => shortfall.subject() == :file(id))
  }

  held = held_paths(standby)
  var found = List<Shortfall>()
  for id, file in active.files {
    if standby.files.has(id) { continue }
    found.push(missing_file(id, file.path, held))
  }

  found
}

fn cold_areas(active: Snapshot, standby: Snapshot, now: FilesNow) -> List<Shortfall> {
  claim every shortfall in result { not shortfall.is_fatal() }
  claim every shortfall in result { falls_short(active, standby, now, shortfall.subject()) }
  claim if falls_short(active, standby, now, :memory) { lists(result, :memory) }
  claim every id, _ in active.files {
    if falls_short(active, standby, now, :pages(id)) { lists(result, :pages(id)) }
  }

  claim every cost: Cost {
    listed_costs(result, cost) == all_costs(active, standby, now, cost)
  }

  var found = List<Shortfall>()
  for id, file in active.files {
    invariant every cost: Cost {
      listed_costs(found, cost)
          + _rest.entry_list().sum(left => file_costs(left.key, left.value, standby, now, cost))
        == active.files.entry_list()
          .sum(left => file_costs(left.key, left.value, standby, now, cost))
    }

    invariant every done, _ in active.files {
      if not _rest.has(done) and falls_short(active, standby, now, :pages(done)) {
        lists(found, :pages(done))
      }
    }

    cold = cold_pages(file.pages, standby.files.get(id)?.pages else FilePages.new(), now.get(id))
    prove (cold.total() > 0) == falls_short(active, standby, now, :pages(id))
    if cold.total() > 0 { found.push(:cold_file(id, file.path, cold)) }
  }

  memory = cold_memory(active.memory, standby.memory)
  if memory.total() > 0 { found.push(:cold_memory(memory)) }
  found
}

// These are only reported. A standby often can't have them yet, as with its twin's listening port.
fn unopened_resources(active: Snapshot, standby: Snapshot) -> List<Shortfall> {
  claim every shortfall in result { shortfall is :unopened(_, _) }
  claim every cost: Cost { listed_costs(result, cost) == 0 }
  claim every shortfall in result {
    shortfall.subject() is :resource(name) and has_fewer(active, standby, name)
  }

  claim every name, _ in active.resources {
    if has_fewer(active, standby, name) { lists(result, :resource(name)) }
  }

  var found = List<Shortfall>()
  for name, count in active.resources {
    fewer = count - (standby.resources.get(name) else 0)
    if fewer > 0 { found.push(:unopened(name, fewer)) }
  }

  found
}

fn find_shortfalls(active: Snapshot, standby: Snapshot, now: FilesNow) -> List<Shortfall> {
  claim every shortfall in result { falls_short(active, standby, now, shortfall.subject()) }
  claim every subject: Subject {
    if falls_short(active, standby, now, subject) { lists(result, subject) }
  }

  claim every cost: Cost {
    listed_costs(result, cost) == all_costs(active, standby, now, cost)
  }

  var shortfalls = List<Shortfall>()
  if standby.state != :running { shortfalls.push(:not_running(standby.state)) }
  shortfalls.append(missing_files(active, standby))
  prove every cost: Cost { listed_costs(shortfalls, cost) == 0 }
  shortfalls.append(cold_areas(active, standby, now))
  shortfalls.append(unopened_resources(active, standby))
  shortfalls
}

fn total_load_time(shortfalls: [Shortfall], policy: Policy) -> Duration {
  claim every shortfall in shortfalls { policy.load_time(shortfall.cold()) <= result }
  claim result.micros()
    == policy.micros(listed_costs(shortfalls, :fault), listed_costs(shortfalls, :read))

  var total = 0s
  for at, shortfall in shortfalls {
    invariant total.micros() == policy.micros(
      listed_costs(shortfalls[..at], :fault),
      listed_costs(shortfalls[..at], :read),
    )

    total += policy.load_time(shortfall.cold())
  }

  total
}

// Only `assess` can make one.
pub type Assessment {
  pub readonly shortfalls: List<Shortfall>,
  pub readonly load_time: Duration,
  pub readonly is_ready: Bool,
}

pub fn assess(active: Snapshot, standby: Snapshot, now: FilesNow, policy: Policy) -> Assessment {
  spec has_every_file = every id, _ in active.files { standby.files.has(id) }
  claim result.is_ready
    == (standby.state == :running and has_every_file and result.load_time <= policy.max_load)

  claim result.load_time.micros() == micros_to_load(active, standby, now, policy)

  // What's listed is just what the standby lacks.
  claim every subject: Subject {
    lists(result.shortfalls, subject) == falls_short(active, standby, now, subject)
  }

  // Each missing file is listed, and no file is asked for that the active process doesn't hold.
  claim every id, _ in active.files {
    standby.files.has(id) or result.shortfalls.any(shortfall => shortfall.subject() == :file(id))
  }

  claim every shortfall in result.shortfalls {
    if shortfall is :missing_file(id, _, _) { active.files.has(id) }
  }

  // However the total is worked out, no one shortfall of a ready standby is over the limit.
  claim if result.is_ready {
    every shortfall in result.shortfalls { policy.load_time(shortfall.cold()) <= policy.max_load }
  }

  shortfalls = find_shortfalls(active, standby, now)
  load_time = total_load_time(shortfalls, policy)
  is_ready = load_time <= policy.max_load and not shortfalls.any(each => each.is_fatal())
  Assessment { shortfalls, load_time, is_ready }
}
