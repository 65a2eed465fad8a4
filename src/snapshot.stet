// What one process was seen to hold.
import ./pages { FilePages }

// A file's identity. Hard links share one, and a copy or a replacement has its own.
pub data FileId { device: u64, inode: u64 }

// A file that a process has mapped, or has open for reading. It's never paired by its paths.
pub data HeldFile {
  path: Text,  // the one that's reported
  other_paths: List<Text> = [],
  pages: FilePages = FilePages.new(),
}

pub fn HeldFile.paths(self) -> List<Text> { [@path] + @other_paths }

pub fn HeldFile.add_path(edit self, path: Str) {
  if path != @path { @other_paths.push_unique(path) }
}

// Returns a path without the note that Linux adds once the file is deleted or replaced.
pub fn bare_path(path: Str) -> Str { path.trim_suffix(" (deleted)") }

// The pages that belong to no file that a twin could share, such as the heap and the stacks.
pub data PrivateMemory { resident: Size = 0, swapped: Size = 0 }

pub type State = running | stopped | frozen | exited

pub data Snapshot {
  name: Text = "",
  state: State = :running,
  files: Map<FileId, HeldFile> = Map(),
  memory: PrivateMemory = PrivateMemory {},
  resources: Map<Text, Size> = Map(),  // how many it has open of each other thing, such as "pipe"
}

pub fn Snapshot.count_resource(edit self, description: Str) {
  @resources.get_or_insert(description, 0) += 1
}
