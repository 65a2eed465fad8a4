// Finds a file that a process holds, and tells it from a later one that's given its inode. An
// inode isn't reused while it's held, so this only matters once the active process may have let go
// of a file: against a baseline, and across a warmup.
import ./kernel { Kernel, Stamp }
import ./process { Pid }
import ./snapshot { FileId, Snapshot }

pub type Likeness = same | other | unknown

// ext2 to ext4, XFS, btrfs, tmpfs, F2FS, ZFS and NFS give a reused inode a new handle. Others, such
// as FUSE and squashfs, needn't.
const file_systems_with_generations: List<u32> = [
  0xef53, 0x5846_5342, 0x9123_683e, 0x0102_1994, 0xf2f5_2010, 0x2fc1_2fc1, 0x6969,
]

fn compare<T: Equal>(saved: T?, found: T?) -> Likeness {
  if saved is none or found is none { :unknown } else if saved == found { :same } else { :other }
}

pub fn likeness(saved: Stamp?, found: Stamp) -> Likeness {
  // Files are only the same if something shows it, and nothing that's relied on differs.
  claim if result == :same {
    saved is some(earlier)
      and (earlier.birth is none or found.birth is none or earlier.birth == found.birth)
      and if file_systems_with_generations.has(found.file_system)
          and earlier.handle is not none
          and found.handle is not none {
            earlier.handle == found.handle
          } else {
            found.birth is not none and earlier.birth == found.birth
          }
  }

  before = saved else return :unknown
  by_birth = compare(before.birth, found.birth)
  if by_birth == :other or not file_systems_with_generations.has(found.file_system) {
    return by_birth
  }

  by_handle = compare(before.handle, found.handle)
  if by_handle == :unknown { by_birth } else { by_handle }
}

// Returns the paths that may lead to a file by way of a mapping, even if it's renamed or deleted.
fn paths_through_mapping(pid: Pid, held: Snapshot, id: FileId) -> List<List<u8>> {
  (start, end) = held.addresses.get(id) else return []
  link = concat(["/proc/{pid}/map_files/{start.hex(1)}-{end.hex(1)}"])

  // Only root may follow that link, but others may read it. Unlike smaps, it has the exact name.
  name = Kernel.link_target(link) else return [link]
  [link, concat(["/proc/{pid}/root", name]), name]
}

// A path that led to a device and inode, and the stamp of the file that was there.
pub data Sighting { id: FileId, path: List<u8>, stamp: Stamp }

// Looks for whichever file has this device and inode now, by name or through the process.
pub fn locate(id: FileId, holder: Pid?, held: Snapshot, names: [Text]) -> Sighting? {
  claim if succeeds and result is some(found) {
    found.id == id.without_namespace()
      and last Kernel.stamp(path, of) returned some(stamp)
      and path == found.path
      and of == found.id
      and stamp == found.stamp
  }

  shown = id.without_namespace()
  var paths = names.map(name => copy name.bytes)
  if holder is some(pid) {
    paths = paths_through_mapping(pid, held, shown) + paths

    // This comes last, since Linux keeps a descriptor's locks alive while it follows the link.
    if held.descriptors.get(shown) is some(number) {
      paths.push(concat(["/proc/{pid}/fd/{number}"]))
    }
  }

  for path in paths {
    stamp = Kernel.stamp(path, shown) else continue
    return Sighting { id: shown, path, stamp }
  }

  none
}
