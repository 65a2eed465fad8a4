// Looks at the files themselves, as only a baseline needs: which they are, and what's cached.
import ./baseline { Baseline }
import ./identity { Sighting, locate }
import ./kernel { Kernel, Stamp }
import ./observe
import ./pages { FilePages }
import ./process { Process }
import ./snapshot { FileId, Snapshot }

fn add_cached(edit pages: FilePages, found: Sighting) {
  for run in Kernel.cached_runs(found.path, found.id) {
    for page in run.first..run.end { pages.mark(page, :cached) }
  }
}

// Stamps each file of a process's, and marks the cached pages of those that are open for reading.
fn record_files(edit held: Snapshot, active: Process) -> Map<FileId, Stamp> {
  var stamps = Map<FileId, Stamp>()
  for id in held.files.keys() + held.optional_files.keys() {
    found = locate(id, active.pid, held, held.files.get(id)?.paths() else []) else continue
    stamps[id] = found.stamp
    if not held.descriptors.has(id) { continue }

    if edit held.files.get(id) is some(file) {
      add_cached(edit file.pages, found)
    } else if edit held.optional_files.get(id) is some(optional) {
      // The others that can be open, such as pipes and devices, hold no data to load.
      if optional.file.path.starts_with("/memfd:") { add_cached(edit optional.file.pages, found) }
    }
  }

  stamps
}

// Returns none if the process has exited, even partway through.
pub fn record(active: Process) -> Baseline? {
  saved_at = Clock.now()
  uptime = Kernel.uptime()
  var held = observe.snapshot_of(active)
  stamps = record_files(edit held, active)
  if held.state == :exited or active.state() == :exited { return none }
  Baseline { process: active, boot: baseline.this_boot(), saved_at, uptime, snapshot: held, stamps }
}
