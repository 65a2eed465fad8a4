// Looks at the files themselves, as a baseline or a warmup needs: which they are, and what's
// cached.
import system
import ./baseline { Baseline }
import ./files_now { FilesNow }
import ./identity { Sighting, likeness, locate }
import ./kernel { Kernel, Stamp }
import ./leases { Leases }
import ./observe
import ./pages { FilePages }
import ./process { Process }
import ./selection { Selection }
import ./snapshot { FileId, Snapshot, set_apart }

// Whether the kernel has said that a page of a file is in the page cache.
spec fn was_seen_cached(id: FileId, page: Int) -> Bool {
  any Kernel.cached_runs(_, of) returned some(runs) {
    of == id and any run in runs { run.first <= page < run.end }
  }
}

// Whether the file that has this inode has been shown to be the one that was saved.
pub spec fn was_recognized(saved: Baseline, id: FileId) -> Bool {
  any Kernel.stamp(_, of) returned some(stamp) {
    of == id.without_namespace() and likeness(saved.stamps.get(id), stamp) == :same
  }
}

pub fn add_cached(edit pages: FilePages, found: Sighting, name: Str, edit watched: Leases) {
  claim every page: Int {
    if pages.has(page, :cached) {
      (old pages).has(page, :cached) or was_seen_cached(found.id, page)
    }
  }

  // Rule 3: a file is only opened if no lease has been seen on it.
  claim before Kernel.cached_runs(_, id) {
    last Leases.allow_opening(_, inode) returned true and inode == id.inode
  }

  may_open = watched.allow_opening(found.id.inode)
  runs = (if may_open { Kernel.cached_runs(found.path, found.id) } else { none }) else {
    Log.line("standby-warm: {system.unquoted_line(name)} may be leased, so its cache is hidden")
    return
  }

  for run in runs {
    for page in run.first..run.end { pages.mark(page, :cached) }
  }
}

// Whether the kernel has given a file a size that has no byte past this many pages.
spec fn was_seen_within(id: FileId, length: Size) -> Bool {
  any Kernel.file_size(_, of) returned some(bytes) {
    of == id and any Kernel.page_size returned page_size { bytes <= length * page_size }
  }
}

// Returns how many pages a file has now. A partial last page counts whole.
fn length_of(found: Sighting) -> Size? {
  claim if succeeds and result is some(length) { was_seen_within(found.id, length) }

  bytes = try Kernel.file_size(found.path, found.id)
  Size.of(bytes.ceil_div(Kernel.page_size()))
}

// Finds a file that the active process holds, and keeps its stamp.
fn add_stamp(
  edit stamps: Map<FileId, Stamp>,
  id: FileId,
  active: Process,
  held: Snapshot,
) -> Sighting? {
  found = try locate(id, active.pid, held, held.paths_of(id))
  stamps[id] = found.stamp
  found
}

// Stamps those of these files that a live active process holds. Once it has let go of one, as it
// may during a warmup, another file may be given the inode.
pub fn stamp_files(ids: [FileId], active: Process, held: Snapshot) -> Map<FileId, Stamp> {
  var stamps = Map<FileId, Stamp>()
  for id in ids {
    if held.holds(id) { _ = add_stamp(edit stamps, id, active, held) }
  }

  stamps
}

// Stamps each file of a process's, and marks the cached pages of those that are open for reading.
fn record_files(edit held: Snapshot, active: Process, edit watched: Leases) -> Map<FileId, Stamp> {
  var stamps = Map<FileId, Stamp>()
  for id in held.files.keys() + held.optional_files.keys() {
    found = add_stamp(edit stamps, id, active, held) else continue
    if not held.descriptors.has(id) { continue }

    if edit held.files.get(id) is some(file) {
      add_cached(edit file.pages, found, file.path, edit watched)
    } else if edit held.optional_files.get(id) is some(optional) {
      // The others that can be open, such as pipes and devices, hold no data to load.
      if optional.file.path.starts_with("/memfd:") {
        add_cached(edit optional.file.pages, found, optional.file.path, edit watched)
      }
    }
  }

  stamps
}

// Returns none if the process has exited, even partway through.
pub fn record(active: Process) -> Baseline? {
  saved_at = Clock.now()
  uptime = Kernel.uptime()
  var watched = leases.watch()
  var held = observe.snapshot_of(active)
  stamps = record_files(edit held, active, edit watched)
  if held.state == :exited or active.state() == :exited { return none }
  Baseline { process: active, boot: baseline.this_boot(), saved_at, uptime, snapshot: held, stamps }
}

// What a check has seen of the present.
pub data View { selection: Selection, standby: Snapshot, now: FilesNow = FilesNow {} }

// Returns the view, with an identity of their own for the files that have been given these inodes.
fn View.apart_from(self, reused: Set<FileId>) -> View {
  selection = Selection { ..@selection, required: set_apart(@selection.required, reused) }
  standby = Snapshot {
    ..@standby,
    files: set_apart(@standby.files, reused),
    optional_files: set_apart(@standby.optional_files, reused),
  }

  View { selection, standby, now: @now }
}

// The standby holds a required file's inode, and there's no telling whether it's still that file.
pub data Unidentified { path: Text }

pub Unidentified is Shown {
  fn text(self) -> Text {
    "can't tell whether {@path} is still the file that was saved"
  }
}

// What a second look at some stamped files has found, be it against a baseline or across a warmup.
// It says nothing of one that wasn't found, or can't be told from a later one.
data Findings {
  now: FilesNow,                // Each file that's still the same is among those that are measured.
  reused: Set<FileId> = Set(),  // the inodes that are another file's now
}

// Looks for a stamped file by these names and through the standby, and notes its length or that its
// inode has been reused. Returns where it is, if it's still the same file.
fn Findings.look_for(
  edit self,
  id: FileId,
  stamp: Stamp?,
  names: [Text],
  standby: Process?,
  held: Snapshot,
) -> Sighting? {
  found = try locate(id, standby?.pid, held, names)
  match likeness(stamp, found.stamp) {
    :same => {
      edit file = @now.edit_file(id)
      if length_of(found) is some(length) { file.length = length }
      return found
    }
    :other => @reused.add(id)
    :unknown => {}
  }

  none
}

// Whether no page counts as cached unless it was seen to be, in the file that was saved.
spec fn has_only_seen_pages(saved: Baseline, now: FilesNow) -> Bool {
  every id: FileId, page: Int {
    now.get(id).cache.lacks(page)
      or (was_recognized(saved, id) and was_seen_cached(id.without_namespace(), page))
  }
}

spec fn has_only_seen_lengths(saved: Baseline, now: FilesNow) -> Bool {
  every id: FileId {
    if now.get(id).length is some(length) {
      was_recognized(saved, id) and was_seen_within(id.without_namespace(), length)
    }
  }
}

// Looks for each file of a baseline's that the standby needs, and at its cache if it's the same.
fn find_saved_files(saved: Baseline, standby: Process?, seen: View) -> Findings {
  claim if succeeds {
    every id, _ in result.now.measured { was_recognized(saved, id) }
  }

  claim if succeeds {
    has_only_seen_pages(saved, result.now) and has_only_seen_lengths(saved, result.now)
  }

  var findings = Findings { now: files_now.none_cached() }, watched = leases.watch()
  files = saved.snapshot.pairing(Set.of(saved.snapshot.optional_files.keys())).files
  for id, file in files {
    invariant every done, _ in findings.now.measured { was_recognized(saved, done) }
    invariant has_only_seen_pages(saved, findings.now)
    invariant has_only_seen_lengths(saved, findings.now)

    if not seen.selection.needs(id, file) { continue }

    var names = file.paths()
    if seen.selection.required.get(id) is some(required) { names.push(required.name()) }
    stamp = saved.stamps.get(id)
    found = findings.look_for(id, stamp, names, standby, seen.standby) else continue
    var cached = FilePages.new()
    if file.pages.has_marks() { add_cached(edit cached, found, file.path, edit watched) }
    findings.now.edit_file(id).cache = :measured(cached)
  }

  findings
}

// Looking at the files takes time, in which the standby may have stopped.
fn with_latest_state(standby: Process?, held: Snapshot) -> Snapshot {
  if held.state != :running { return held }
  state = (standby else return held).state()
  if state == :exited { Snapshot { name: held.name, state } } else { Snapshot { ..held, state } }
}

// Makes a view fit to compare with a baseline. The cache and sizes are measured, and a file only
// keeps a saved file's identity if it may be that file.
pub fn against_baseline(saved: Baseline, standby: Process?, seen: View) -> View {
  // Rule 2: the standby doesn't hold a required file just by holding its inode.
  claim if succeeds {
    every id, file in saved.snapshot.files {
      if result.selection.keeps(id, file) and result.standby.holds(id) { was_recognized(saved, id) }
    }
  }

  // Rule 8: nothing is assumed to be cached, and a successor's pages don't count.
  claim if succeeds { has_only_seen_pages(saved, result.now) }

  // A page is only let off for being past the end if that very file was seen to end before it.
  claim if succeeds { has_only_seen_lengths(saved, result.now) }

  // The standby is made to look no better than it was seen to be.
  claim if succeeds {
    (result.standby.state != :running or seen.standby.state == :running)
      and (result.standby.state == :exited
        or (result.standby.memory == seen.standby.memory
          and result.standby.resources == seen.standby.resources))
  }

  claim if succeeds {
    every id: FileId {
      if result.standby.holds(id) and not id.is_successor {
        identical(result.standby.files.get(id), seen.standby.files.get(id))
          and identical(result.standby.optional_files.get(id), seen.standby.optional_files.get(id))
      }
    }
  }

  // The operator's choices stand.
  claim if succeeds {
    result.selection.ignored == seen.selection.ignored and every id, _ in seen.selection.required {
      result.selection.required.has(id)
        or result.selection.required.has(FileId { ..id, is_successor: true })
    }
  }

  findings = find_saved_files(saved, standby, seen)
  latest = with_latest_state(standby, seen.standby)
  view = View { ..seen, standby: latest, now: findings.now }.apart_from(findings.reused)
  for id, file in saved.snapshot.files {
    if view.standby.holds(id) and not view.now.measured.has(id) and view.selection.needs(id, file) {
      fail Unidentified { path: file.path }
    }
  }

  view
}

// Whether the file that has this inode has been looked for, and wasn't found to be another.
spec fn may_be_unchanged(id: FileId, stamp: Stamp) -> Bool {
  any locate(of, _, _, _) returned found {
    of == id and not (found is some(now) and likeness(stamp, now.stamp) == :other)
  }
}

// Whether all that differs is some lengths, each of which was seen.
spec fn has_only_new_lengths(before: FilesNow, after: FilesNow) -> Bool {
  every id: FileId {
    identical(after.get(id).cache, before.get(id).cache)
      and (after.get(id).length == before.get(id).length
        or (after.get(id).length is some(length)
          and was_seen_within(id.without_namespace(), length)))
  }
}

// Makes a view from after a warmup fit to compare with the files from before it. A file that can't
// be told from the one that was stamped is taken for it.
pub fn across_warmup(
  earlier: Snapshot,
  stamps: Map<FileId, Stamp>,
  standby: Process?,
  seen: View,
) -> View {
  // Rule 6: the standby doesn't hold a file just by holding its inode.
  claim if succeeds {
    every id, stamp in stamps {
      if result.standby.holds(id) and not id.is_successor { may_be_unchanged(id, stamp) }
    }
  }

  // The standby is made to look no better than it was seen to be, but for pages that are gone.
  claim if succeeds {
    every id: FileId {
      if result.standby.holds(id) and not id.is_successor {
        identical(result.standby.files.get(id), seen.standby.files.get(id))
          and identical(result.standby.optional_files.get(id), seen.standby.optional_files.get(id))
      }
    }
  }

  claim if succeeds {
    identical(result.standby, Snapshot {
      ..seen.standby,
      files: result.standby.files,
      optional_files: result.standby.optional_files,
    })
  }

  claim if succeeds { has_only_new_lengths(seen.now, result.now) }

  var findings = Findings { now: seen.now }
  for id, stamp in stamps {
    invariant has_only_new_lengths(seen.now, findings.now)
    invariant every done, earlier_stamp in stamps {
      _rest.has(done) or findings.reused.has(done) or may_be_unchanged(done, earlier_stamp)
    }

    _ = findings.look_for(id, stamp, earlier.paths_of(id), standby, seen.standby)
  }

  View { ..seen, now: findings.now }.apart_from(findings.reused)
}
