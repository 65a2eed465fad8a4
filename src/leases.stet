// Watches for the leases that opening a file would break. Linux signals such a lease's holder.
import io
import tasks

// A process that keeps dropping a lease and taking it again may have none at any one look, or on
// a loaded machine for over 10ms.
const watch_time = 20ms
const min_looks = 3
const look_interval = 1ms

// About what Linux takes to list one lock. A long list is relied on for as long as it takes to
// read, or each of thousands of files would wait for it.
const time_per_lock = 3us

// Only `watch` can make one.
pub type Leases {
  inodes: Set<u64> = Set(),  // each that has been seen leased, even if it no longer is
  is_unreadable: Bool = false,
  next_look: MonotonicTime,
}

// Reads a line such as "1: LEASE  ACTIVE    WRITE 41 fe:00:247278 0 EOF". Its device isn't used,
// since on some file systems it's not the one that stat gives.
fn leased_inode(line: [u8]) -> u64? {
  [_, kind, state, access, _, file, ..] = line.words().list() else return none
  is_lease = kind == "LEASE".bytes or kind == "DELEG".bytes
  allows_readers = state == "ACTIVE".bytes and access == "READ".bytes
  if is_lease and not allows_readers { (try file.cut_last(':').1).to_u64() } else { none }
}

fn Leases.look(edit self) {
  // A kernel without the file has no locks.
  listing = io.read("/proc/locks") catch e {
    if e.reason != :missing { @is_unreadable = true }
    return
  }

  lines = listing.split('\n').list()
  @inodes.extend(lines.filter_map(line => leased_inode(line)))
  @next_look = Clock.monotonic() + time_per_lock * lines.size
}

pub fn watch() -> Leases {
  var leases = Leases { next_look: Clock.monotonic() }, looks = 1
  leases.look()
  end = Clock.monotonic() + watch_time
  while looks < min_looks or Clock.monotonic() < end {
    if tasks.sleep(look_interval) != :woke { break }
    leases.look()
    looks += 1
  }

  leases
}

// Whether a file with this inode may be opened to read it. Ask just before opening it.
pub fn Leases.allow_opening(edit self, inode: u64) -> Bool {
  if Clock.monotonic() >= @next_look { @look() }
  not @is_unreadable and not @inodes.has(inode)
}
