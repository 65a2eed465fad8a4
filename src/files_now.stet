// What has been measured of the files themselves, as they are now. None of it is saved.
import ./pages { FileNow, FilePages }
import ./snapshot { FileId }

// By default nothing has been measured, which is how a live check begins.
pub data FilesNow {
  measured: Map<FileId, FileNow> = Map(),
  others: FileNow = FileNow {},  // what's taken of any other file
}

pub fn FilesNow.get(self, id: FileId) -> FileNow { @measured.get(id) else @others }

// Returns a file's entry, and counts it as measured from now on.
pub fn FilesNow.edit_file(edit self, id: FileId) -> edit FileNow {
  @measured.get_or_insert(id, @others)
}

// This is how a check against a baseline begins.
pub fn none_cached() -> FilesNow {
  // A file that wasn't measured has nothing in the cache.
  claim every id: FileId, page: Int { result.get(id).cache.lacks(page) }

  FilesNow { others: FileNow { cache: :measured(FilePages.new()) } }
}
