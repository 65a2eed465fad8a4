// Decides how an open descriptor is paired with a twin's.
import ./kernel { Descriptor }
import ./smaps { names_real_file }
import ./snapshot { FileId }

// A file that's read pairs by its identity. Each twin has pipes and the like of its own, so those
// pair by a description.
pub type Purpose = file(FileId, path: Text) | socket(inode: u64) | resource(Text)

const kind_mask: u32 = 0o170000
const regular_file: u32 = 0o100000
const block_device: u32 = 0o060000

// Drops what differs between twins from a name such as pipe:[123] or anon_inode:[eventfd].
fn kind_name(target: Str) -> Text {
  if target.strip_prefix("anon_inode:") is some(kind) {
    return kind.trim_prefix("[").trim_suffix("]")
  }

  target.cut_text(":[").0
}

// Returns what a descriptor leads to, of whatever kind, if it's open for reading.
pub fn readable_file(descriptor: Descriptor) -> FileId? {
  if not descriptor.can_read { return none }
  FileId { device: descriptor.device, inode: descriptor.inode }
}

pub fn purpose(descriptor: Descriptor) -> Purpose {
  target = descriptor.target.utf8_lossy()
  if target.starts_with("socket:") { return :socket(descriptor.inode) }
  if not target.starts_with("/") { return :resource(kind_name(target)) }

  // These look like files, but each process has its own, and they hold no data to load.
  if target.starts_with("/proc/") { return :resource("file in /proc") }
  if target.starts_with("/sys/") { return :resource("file in /sys") }

  kind = descriptor.mode & kind_mask
  holds_data = (kind == regular_file or kind == block_device) and names_real_file(target)
  if holds_data and readable_file(descriptor) is some(id) {
    :file(id, target)
  } else if holds_data and descriptor.can_write {
    :resource("output file {target}")
  } else {
    :resource(target)
  }
}
