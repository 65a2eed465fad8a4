// Decides what a standby lacks, how long that would take to load, and whether it's ready.
import ./pages { Cold, FilePages, cold_pages, count_all }
import ./snapshot { FileId, HeldFile, PrivateMemory, Snapshot, State, bare_path }

pub type TimeSpan = Duration where it >= 0s, "can't be negative"

pub data Policy {
  fault_time: TimeSpan,  // what each cold page costs
  read_time: TimeSpan,   // what one costs on top of that if it has to come from disk
  max_load: TimeSpan,
}

pub type Shortfall =
  | not_running(State)
  | missing_file(FileId, path: Text, has_namesake: Bool)
  | cold_file(FileId, path: Text, Cold)
  | cold_memory(Cold)
  | unopened(resource: Text, count: Int)

// What a shortfall is about, which stays the same while its amount or its cause changes.
pub type Subject = process | file(FileId) | pages(FileId) | memory | resource(Text)

pub fn Shortfall.subject(self) -> Subject {
  match self {
    :not_running(_) => :process
    :missing_file(id, _, _) => :file(id)
    :cold_file(id, _, _) => :pages(id)
    :cold_memory(_) => :memory
    :unopened(resource, _) => :resource(resource)
  }
}

// Whether this keeps a standby from being ready, however quick it would be to load.
pub fn Shortfall.is_fatal(self) -> Bool {
  match self {
    :not_running(_) | :missing_file(_, _, _) => true
    :cold_file(_, _, _) | :cold_memory(_) | :unopened(_, _) => false
  }
}

pub fn Shortfall.cold(self) -> Cold {
  match self {
    :cold_file(_, _, cold) | :cold_memory(cold) => cold
    :not_running(_) | :missing_file(_, _, _) | :unopened(_, _) => Cold {}
  }
}

pub fn Policy.load_time(self, cold: Cold) -> Duration {
  claim result
    == @fault_time * (cold.swapped + cold.absent + cold.unmapped) + @read_time * cold.from_disk

  @fault_time * cold.total() + @read_time * cold.from_disk
}

// The claims work out the loading time from the two snapshots, and not from the shortfalls. Each
// cold page costs a fault, and some cost a read too.
type Cost = fault | read

spec fn pages_of(process: Snapshot, id: FileId) -> FilePages {
  process.files.get(id)?.pages else FilePages.new()
}

spec fn file_costs(id: FileId, file: HeldFile, standby: Snapshot, cost: Cost) -> Int {
  held = pages_of(standby, id)
  match cost {
    :fault => count_all(file.pages, held, :swapped)
      + count_all(file.pages, held, :absent)
      + count_all(file.pages, held, :unmapped)
    :read => count_all(file.pages, held, :from_disk)
  }
}

// The private pages to load: what the standby has less of, or what it has in swap if that's more.
spec fn private_gap(active: PrivateMemory, standby: PrivateMemory) -> Int {
  max(active.resident - standby.resident, min(standby.swapped, active.resident))
}

spec fn all_costs(active: Snapshot, standby: Snapshot, cost: Cost) -> Int {
  active.files.entry_list().sum(file => file_costs(file.key, file.value, standby, cost))
    + private_gap(active.memory, standby.memory)
}

// A Duration stops at 2^60 microseconds, which is some 36,000 years.
spec fn Policy.micros(self, faults: Int, reads: Int) -> Int {
  min(@fault_time.micros() * faults + @read_time.micros() * reads, 1 << 60)
}

pub spec fn micros_to_load(active: Snapshot, standby: Snapshot, policy: Policy) -> Int {
  policy.micros(all_costs(active, standby, :fault), all_costs(active, standby, :read))
}

spec fn listed_costs(shortfalls: [Shortfall], cost: Cost) -> Int {
  shortfalls.sum(shortfall => {
    cold = shortfall.cold()
    if cost == :fault { cold.swapped + cold.absent + cold.unmapped } else { Int(cold.from_disk) }
  })
}

// Private pages have no identity to pair them by, so only the amounts are compared, and the worst
// is assumed: that the swapped pages are ones that matter, and that what the standby never built
// takes as long as reading it from disk.
fn cold_memory(active: PrivateMemory, standby: PrivateMemory) -> Cold {
  claim result.total() == result.from_disk == private_gap(active, standby)

  // With the cold pages loaded, the standby has as much in memory as its twin.
  claim standby.resident + result.swapped + result.absent >= active.resident

  // A standby that has that much already, and nothing in swap, lacks nothing.
  claim if standby.resident >= active.resident and standby.swapped == 0 { result == Cold {} }

  swapped = min(standby.swapped, active.resident)
  absent = max(active.resident - standby.resident - swapped, 0)
  Cold { swapped, absent, from_disk: swapped + absent }
}

fn missing_files(active: Snapshot, standby: Snapshot) -> List<Shortfall> {
  claim result.is_empty() == every id, _ in active.files { standby.files.has(id) }
  claim every shortfall in result {
    shortfall is :missing_file(id, _, _) and active.files.has(id)
  }

  claim every id, _ in active.files {
    standby.files.has(id) or result.any(shortfall => shortfall.subject() == :file(id))
  }

  standby_paths = Set.of(standby.files.map((_, file) => copy bare_path(file.path)))
  var found = List<Shortfall>()
  for id, file in active.files {
    if standby.files.has(id) { continue }
    found.push(:missing_file(id, file.path, standby_paths.has(bare_path(file.path))))
  }

  found
}

fn cold_areas(active: Snapshot, standby: Snapshot) -> List<Shortfall> {
  claim every shortfall in result { not shortfall.is_fatal() }
  claim every cost: Cost {
    listed_costs(result, cost) == all_costs(active, standby, cost)
  }

  var found = List<Shortfall>()
  for id, file in active.files {
    invariant every cost: Cost {
      listed_costs(found, cost)
          + _rest.entry_list().sum(left => file_costs(left.key, left.value, standby, cost))
        == active.files.entry_list().sum(left => file_costs(left.key, left.value, standby, cost))
    }

    cold = if standby.files.get(id) is some(twin) {
      cold_pages(file.pages, twin.pages)
    } else {
      cold_pages(file.pages, FilePages.new())
    }

    if cold.total() > 0 { found.push(:cold_file(id, file.path, cold)) }
  }

  memory = cold_memory(active.memory, standby.memory)
  if memory.total() > 0 { found.push(:cold_memory(memory)) }
  found
}

// These are only reported. A standby often can't have them yet, as with its twin's listening port.
fn unopened_resources(active: Snapshot, standby: Snapshot) -> List<Shortfall> {
  claim every shortfall in result { shortfall is :unopened(_, _) }

  var found = List<Shortfall>()
  for name, count in active.resources {
    fewer = count - (standby.resources.get(name) else 0)
    if fewer > 0 { found.push(:unopened(name, fewer)) }
  }

  found
}

fn total_load_time(shortfalls: [Shortfall], policy: Policy) -> Duration {
  claim every shortfall in shortfalls { policy.load_time(shortfall.cold()) <= result }
  claim result.micros()
    == policy.micros(listed_costs(shortfalls, :fault), listed_costs(shortfalls, :read))

  var total = 0s
  for at, shortfall in shortfalls {
    invariant total >= 0s
    invariant total.micros() == policy.micros(
      listed_costs(shortfalls[..at], :fault),
      listed_costs(shortfalls[..at], :read),
    )

    total += policy.load_time(shortfall.cold())
  }

  total
}

// Only `assess` can make one.
pub type Assessment {
  pub readonly shortfalls: List<Shortfall>,
  pub readonly load_time: Duration,
  pub readonly is_ready: Bool,
}

pub fn assess(active: Snapshot, standby: Snapshot, policy: Policy) -> Assessment {
  spec has_every_file = every id, _ in active.files { standby.files.has(id) }
  claim result.is_ready
    == (standby.state == :running and has_every_file and result.load_time <= policy.max_load)

  claim result.load_time.micros() == micros_to_load(active, standby, policy)

  // Each missing file is listed, and no file is asked for that the active process doesn't hold.
  claim every id, _ in active.files {
    standby.files.has(id) or result.shortfalls.any(shortfall => shortfall.subject() == :file(id))
  }

  claim every shortfall in result.shortfalls {
    if shortfall is :missing_file(id, _, _) { active.files.has(id) }
  }

  // However the total is worked out, no one shortfall of a ready standby is over the limit.
  claim if result.is_ready {
    every shortfall in result.shortfalls { policy.load_time(shortfall.cold()) <= policy.max_load }
  }

  var shortfalls = List<Shortfall>()
  if standby.state != :running { shortfalls.push(:not_running(standby.state)) }
  shortfalls.append(missing_files(active, standby))
  shortfalls.append(cold_areas(active, standby))
  shortfalls.append(unopened_resources(active, standby))

  prove every cost: Cost {
    listed_costs(shortfalls, cost) == all_costs(active, standby, cost)
  }

  load_time = total_load_time(shortfalls, policy)
  is_ready = load_time <= policy.max_load and not shortfalls.any(each => each.is_fatal())
  Assessment { shortfalls, load_time, is_ready }
}
