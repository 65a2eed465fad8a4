// Lets the operator change which files a standby needs.
import cli
import file_details
import io
import ./pages { FilePages }
import ./snapshot { FileId, HeldFile, Snapshot, bare_path }

pub type FullPath = Text where it.starts_with("/"), "has to start with /"

// A file that the operator requires, with each `--require` path that names it, in their order.
pub data RequiredFile { paths: List<Text> } where not paths.is_empty()

// Returns the path that it's reported by.
pub fn RequiredFile.name(self) -> Str { @paths[@paths.size - 1] }

pub data Selection { required: Map<FileId, RequiredFile>, ignored: List<FullPath> }

pub fn Selection.paths(self) -> Set<Text> {
  Set.of(@required.values().flat_map(file => file.paths))
}

// Follows each --require to the file that it names now.
pub fn read(files: [cli.File], ignored: [FullPath]) -> Selection {
  claim if succeeds { result.ignored == ignored }
  claim if succeeds {
    every file in files {
      any file_details.metadata(path, follows) returned some(found) {
        id = FileId { device: u64.wrap(found.device), inode: u64.wrap(found.inode) }
        path == file.path()
          and follows
          and result.required.get(id) is some(named)
          and named.paths.has(file.text())
      }
    }
  }

  var required = Map<FileId, RequiredFile>()
  for file in files {
    found =
      file_details.metadata(file.path(), follow: true) else fail io.error(file.path(), :missing)
    if found.kind == :folder { fail io.error(file.path(), :is_folder) }

    // Metadata holds these unsigned numbers in Ints.
    id = FileId { device: u64.wrap(found.device), inode: u64.wrap(found.inode) }
    if edit required.get(id) is some(named) {
      named.paths.push(file.text())
    } else {
      required[id] = RequiredFile { paths: [file.text()] }
    }
  }

  Selection { required, ignored }
}

// What `--ignore PLACE` means: the file of that path, even once it's deleted, or all that's in that
// folder. This is for the claims, and shares no code with `ignores`.
spec fn covers(place: [u8], path: [u8]) -> Bool {
  name = if place.ends_with("/") { place[..place.size - 1] } else { place }
  path == name or path == name + " (deleted)" or path.starts_with(name + "/")
}

// Whether a standby needs a file that the active process holds.
pub spec fn Selection.keeps(self, id: FileId, file: HeldFile) -> Bool {
  @required.has(id) or any path in file.paths() {
    every place in @ignored { not covers(place.bytes, path.bytes) }
  }
}

fn is_at_or_below(path: Str, place: Str) -> Bool {
  rest = path.strip_prefix(place.trim_suffix("/")) else return false
  rest.is_empty() or rest.starts_with("/")
}

fn Selection.ignores(self, path: Str) -> Bool {
  claim result == any place in @ignored { covers(place.bytes, path.bytes) }

  // The report gives a deleted file's path with its note, so that may be copied or left off.
  @ignored.any(place => is_at_or_below(path, place) or is_at_or_below(bare_path(path), place))
}

pub fn Selection.needs(self, id: FileId, file: HeldFile) -> Bool {
  claim result == @keeps(id, file)

  @required.has(id) or file.paths().any(path => not @ignores(path))
}

// Returns the optional files that are to be compared as any other file is.
pub fn Selection.paired(self, active: Snapshot, standby: Snapshot) -> Set<FileId> {
  claim every id: FileId {
    result.has(id) == (@required.has(id) or (active.holds(id) and standby.holds(id)))
  }

  held = active.files.keys() + active.optional_files.keys()
  Set.of(@required.keys() + held.filter(id => standby.holds(id)))
}

// Returns what a standby has to match: the active process, with the operator's changes.
pub fn Selection.target(self, active: Snapshot) -> Snapshot {
  claim every id, _ in @required { result.files.has(id) }
  claim every id, file in active.files { result.files.has(id) == @keeps(id, file) }
  claim every id, _ in result.files { active.files.has(id) or @required.has(id) }

  // A file keeps all its pages, and one that's only required asks for none.
  claim every id, file in result.files {
    identical(file.pages, active.files.get(id)?.pages else FilePages.new())
  }

  // Private memory and the other resources are left as they are.
  claim identical(result, Snapshot { ..active, files: result.files })

  var files = Map<FileId, HeldFile>()
  for id, file in active.files {
    invariant every done, held in active.files {
      files.has(done) == (not _rest.has(done) and @keeps(done, held))
    }

    invariant every done, kept in files {
      active.files.get(done) is some(held) and identical(kept.pages, held.pages)
    }

    // It's reported by a path that isn't ignored.
    if file.paths().first_where(each => not @ignores(each)) is some(path) {
      files[id] = HeldFile { path, pages: file.pages }
    } else if @required.has(id) {
      files[id] = file
    }
  }

  for id, file in @required {
    if not files.has(id) { files[id] = HeldFile { path: file.name() } }
  }

  Snapshot { ..active, files }
}
