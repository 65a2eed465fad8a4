// The terms of the claims about readiness. They look straight at the two snapshots, and have to
// stay apart from the code that finds the shortfalls, or one slip would change both.
part of readiness

// Each cold page costs a fault, and some cost a read too.
type Cost = fault | read

spec fn pages_of(process: Snapshot, id: FileId) -> FilePages {
  process.files.get(id)?.pages else FilePages.new()
}

spec fn file_costs(
  id: FileId,
  file: HeldFile,
  standby: Snapshot,
  now: FilesNow,
  cost: Cost,
) -> Int {
  opaque

  claim result >= 0
  claim if cost == :fault {
    (result == 0) == is_warm(file.pages, pages_of(standby, id), now.get(id))
  } by {
    pages.no_cold_page_is_missed(file.pages, pages_of(standby, id), now.get(id))
  }

  held = pages_of(standby, id)
  match cost {
    :fault => count_all(file.pages, held, now.get(id), :swapped)
      + count_all(file.pages, held, now.get(id), :absent)
      + count_all(file.pages, held, now.get(id), :unmapped)
      + count_all(file.pages, held, now.get(id), :evicted)
    :read => count_all(file.pages, held, now.get(id), :from_disk)
  }
}

// The private pages to load: what the standby has less of, or what it has in swap if that's more.
spec fn private_gap(active: PrivateMemory, standby: PrivateMemory) -> Int {
  max(active.resident - standby.resident, min(standby.swapped, active.resident))
}

spec fn all_costs(active: Snapshot, standby: Snapshot, now: FilesNow, cost: Cost) -> Int {
  active.files.entry_list().sum(file => file_costs(file.key, file.value, standby, now, cost))
    + private_gap(active.memory, standby.memory)
}

// A Duration stops at 2^60 microseconds, which is some 36,000 years.
spec fn Policy.micros(self, faults: Int, reads: Int) -> Int {
  min(@fault_time.micros() * faults + @read_time.micros() * reads, 1 << 60)
}

pub spec fn micros_to_load(
  active: Snapshot,
  standby: Snapshot,
  now: FilesNow,
  policy: Policy,
) -> Int {
  policy.micros(all_costs(active, standby, now, :fault), all_costs(active, standby, now, :read))
}

spec fn has_fewer(active: Snapshot, standby: Snapshot, resource: Text) -> Bool {
  (standby.resources.get(resource) else 0) < (active.resources.get(resource) else 0)
}

// Whether a standby lacks anything in this respect.
pub spec fn falls_short(
  active: Snapshot,
  standby: Snapshot,
  now: FilesNow,
  subject: Subject,
) -> Bool {
  match subject {
    :process => standby.state != :running
    :file(id) => active.files.has(id) and not standby.files.has(id)
    :pages(id) => active.files.get(id) is some(file)
      and not is_warm(file.pages, pages_of(standby, id), now.get(id))
    :memory => standby.memory.resident < active.memory.resident
      or (standby.memory.swapped > 0 and active.memory.resident > 0)
    :resource(name) => has_fewer(active, standby, name)
  }
}

// These two say what a list of shortfalls comes to, for comparing with the above.
spec fn lists(shortfalls: [Shortfall], subject: Subject) -> Bool {
  shortfalls.any(shortfall => shortfall.subject() == subject)
}

spec fn listed_costs(shortfalls: [Shortfall], cost: Cost) -> Int {
  shortfalls.sum(shortfall => {
    cold = shortfall.cold()
    if cost == :fault {
      cold.swapped + cold.absent + cold.unmapped + cold.evicted
    } else {
      Int(cold.from_disk)
    }
  })
}

// With no time allowed, a takeover from a ready standby would find every page of every file in
// memory.
pub proof fn no_time_allows_no_cold_page(
  active: Snapshot,
  standby: Snapshot,
  now: FilesNow,
  policy: Policy,
) {
  require policy.max_load == 0s and policy.fault_time > 0s
  claim if assess(active, standby, now, policy).is_ready {
    every id, file in active.files {
      standby.files.get(id) is some(twin) and is_warm(file.pages, twin.pages, now.get(id))
    }
  }
}
