// Lets the operator change which files a standby needs.
import ./snapshot { FileId, HeldFile, Snapshot, bare_path }

pub type FullPath = Text where it.starts_with("/"), "has to start with /"

pub data Selection { required: Map<FileId, Text>, ignored: List<FullPath> }

fn is_at_or_below(path: Str, place: Str) -> Bool {
  rest = path.strip_prefix(place.trim_suffix("/")) else return false
  rest.is_empty() or rest.starts_with("/")
}

fn Selection.ignores(self, file: HeldFile) -> Bool {
  @ignored.any(place => is_at_or_below(bare_path(file.path), place))
}

// Returns what a standby has to match: the active process, with the operator's changes.
pub fn Selection.target(self, active: Snapshot) -> Snapshot {
  claim every id, _ in @required { result.files.has(id) }
  claim every id, file in active.files { result.files.has(id) or @ignores(file) }
  claim every id, _ in result.files { active.files.has(id) or @required.has(id) }

  var files = Map<FileId, HeldFile>()
  for id, file in active.files {
    if @required.has(id) or not @ignores(file) { files[id] = file }
  }

  for id, path in @required {
    if not files.has(id) { files[id] = HeldFile { path } }
  }

  Snapshot { ..active, files }
}
