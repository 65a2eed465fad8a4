// Snapshots for the tests of several modules.
import ./files_now { FilesNow }
import ./pages { FilePages, PageState }
import ./readiness { Assessment, Policy, assess }
import ./selection { RequiredFile }
import ./snapshot { FileId, HeldFile, Snapshot }

pub const streets = FileId { device: 1, inode: 10 }
pub const postcodes = FileId { device: 1, inode: 11 }

pub fn usual_policy() -> Policy { Policy { fault_time: 1us, read_time: 100us, max_load: 1s } }

// In a live check, nothing is measured of the files themselves.
pub fn assess_live(active: Snapshot, standby: Snapshot, policy: Policy) -> Assessment {
  assess(active, standby, FilesNow {}, policy)
}

// A file whose first pages are mapped, and all in one state.
pub fn mapped(path: Str, count: Size, state: PageState) -> HeldFile {
  var pages = FilePages.new()
  pages.add_mapping(0, count)
  for page in 0..count { pages.mark(page, state) }
  HeldFile { path, pages }
}

pub fn holding(id: FileId, take file: HeldFile) -> Snapshot {
  Snapshot { name: "lookup", files: Map.of_pairs([(id, file)]) }
}

// Takes each file that --require names, with its paths.
pub fn required(files: [(FileId, List<Text>)]) -> Map<FileId, RequiredFile> {
  Map.of(files, ((id, paths)) => (id, RequiredFile { paths }))
}

// A process that has mapped 1,000 pages of the street index.
pub fn with_streets(state: PageState) -> Snapshot {
  holding(streets, mapped("/data/streets", 1000, state))
}
