// What one process was seen to hold.
import bytes { Bytes }
import ./pages { FilePages }

// A file's identity. Hard links share one, and a copy or a replacement has its own.
pub data FileId {
  device: u64,
  inode: u64,
  is_successor: Bool = false,  // it has been given the inode of a file that was seen earlier
}

// Returns what stat gives. A System V segment's device also has its IPC namespace, above 32 bits.
pub fn FileId.without_namespace(self) -> FileId { FileId { ..self, device: @device & 0xffff_ffff } }

// Returns the identity of the file that has this inode now.
pub fn FileId.apart_from(self, reused: Set<FileId>) -> FileId {
  if reused.has(self) { FileId { ..self, is_successor: true } } else { self }
}

// Returns the files, with an identity of their own for those whose inodes have been reused.
pub fn set_apart<T: Copy + Owned>(files: Map<FileId, T>, reused: Set<FileId>) -> Map<FileId, T> {
  // Nothing keeps a reused identity, and nothing else is lost, added or changed.
  claim every id: FileId {
    if not id.is_successor {
      identical(result.get(id), if reused.has(id) { none } else { files.get(id) })
    }
  }

  claim every id, _ in files {
    result.has(id) or result.has(FileId { ..id, is_successor: true })
  }

  var apart = Map<FileId, T>()
  for id, file in files { apart[id.apart_from(reused)] = file }

  apart
}

// A file that a process has mapped, or has open for reading. It's never paired by its paths.
pub data HeldFile {
  path: Text,  // the one that's reported
  other_paths: List<Text> = [],
  pages: FilePages = FilePages.new(),
}

pub fn HeldFile.paths(self) -> List<Text> { [@path] + @other_paths }

pub fn HeldFile.add_path(edit self, path: Str) {
  if path != @path { @other_paths.push_unique(path) }
}

// Returns a path without the note that Linux adds once the file is deleted or replaced.
pub fn bare_path(path: Str) -> Str { path.trim_suffix(" (deleted)") }

// The pages that are paired with no file of the twin's, such as the heap and the stacks.
pub data PrivateMemory { resident: Size = 0, swapped: Size = 0 }

// Something with a file's identity that twins may share, but needn't, such as a memfd. Until it's
// paired, its pages are counted as private memory, and `memory` is its part of that.
pub data OptionalFile { file: HeldFile, memory: PrivateMemory = PrivateMemory {} }

pub type State = running | stopped | frozen | exited

pub data Snapshot {
  name: Text = "",
  state: State = :running,
  files: Map<FileId, HeldFile> = Map(),
  optional_files: Map<FileId, OptionalFile> = Map(),
  memory: PrivateMemory = PrivateMemory {},
  resources: Map<Text, Size> = Map(),  // how many it has open of each other thing, such as "pipe"
  // One descriptor of each file that's open for reading, and one mapping of each that's mapped.
  descriptors: Map<FileId, Int> = Map(),
  addresses: Map<FileId, (u64, u64)> = Map(),
}

// Baselines from earlier builds have these two fields, which a save never filled.
pub Snapshot is Bytes { removed = ["cache", "lengths"] }

pub fn Snapshot.count_resource(edit self, description: Str) {
  @resources.get_or_insert(description, 0) += 1
}

pub fn Snapshot.holds(self, id: FileId) -> Bool { @files.has(id) or @optional_files.has(id) }

// An optional file has no path that leads to it.
pub fn Snapshot.paths_of(self, id: FileId) -> List<Text> { @files.get(id)?.paths() else [] }

// Returns the snapshot with these of its optional files moved in among the others.
pub fn Snapshot.pairing(self, ids: Set<FileId>) -> Snapshot {
  claim result.state == @state and result.resources == @resources
  claim every id: FileId {
    result.files.has(id) == (@files.has(id) or (ids.has(id) and @optional_files.has(id)))
  }

  claim every id, file in result.files {
    identical(some(file), @files.get(id) else @optional_files.get(id)?.file)
  }

  var files = @files, memory = @memory
  for id, optional in @optional_files {
    if not ids.has(id) or @files.has(id) { continue }
    files[id] = optional.file
    memory.resident -= optional.memory.resident
    memory.swapped -= optional.memory.swapped
  }

  Snapshot { ..self, files, optional_files: Map(), memory }
}
