// Parses /proc/PID/smaps, which has a heading for each mapping and then its counters.
import ./snapshot { FileId }

pub data Mapping {
  start: u64,
  end: u64,
  offset: u64,
  file: FileId?,                // none for anonymous memory
  hidden_file: FileId? = none,  // what backs anonymous memory that can be shared
  path: Text,
  resident_kib: Size = 0,
  swapped_kib: Size = 0,
} where start < end

pub data BadLine { line_number: Int }

// Linux backs these kinds of anonymous memory with hidden files, and shows them as deleted.
fn names_hidden_file(name: Str) -> Bool {
  bare = name.strip_suffix(" (deleted)") else return false
  bare is "/dev/zero" | "/anon_hugepage" | "/[aio]" | "/secretmem"
    or bare.starts_with("/memfd:")
    or (bare.strip_prefix("/SYSV") is some(key) and key.size == 8 and parse_hex(key) is not none)
}

// Whether the name that Linux gives to a mapping or a descriptor is of a file in a file system,
// which a twin could hold too. A file that has since been deleted still is.
pub fn names_real_file(name: Str) -> Bool {
  name.starts_with("/")
    and name != "/dev/zero"
    and not name.starts_with("/dmabuf:")
    and not names_hidden_file(name)
}

fn parse_hex(digits: [u8]) -> u64? {
  if digits.is_empty() or digits.size > 16 { return none }
  var value: u64 = 0
  for byte in digits { value = (value << 4) | u64(try byte.to_digit(16)) }
  value
}

// Turns "fe:01" into the number that stat gives. A major has 12 bits, and a minor 20.
fn parse_device(text: [u8]) -> u64? {
  (major_digits, minor_digits) = text.cut(':')
  major = try parse_hex(major_digits)
  minor = try parse_hex(try minor_digits)
  if major >= 1 << 12 or minor >= 1 << 20 { return none }
  ((minor >> 8) << 20) | (major << 8) | (minor & 0xff)
}

// Reads a line such as "7f00a000-7f00c000 r--p 00002000 fe:00 247278    /data/streets".
fn parse_heading(line: [u8]) -> Mapping? {
  (range, after_range) = line.cut(' ')
  (_, after_permissions) = (try after_range).cut(' ')
  (offset, after_offset) = (try after_permissions).cut(' ')
  (device, after_device) = (try after_offset).cut(' ')
  (inode, padded_path) = (try after_device).cut(' ')

  (start_digits, end_digits) = range.cut('-')
  start = try parse_hex(start_digits)
  end = try parse_hex(try end_digits)
  if start >= end { return none }

  id = FileId { device: try parse_device(device), inode: try inode.to_u64() }
  path = (padded_path else []).trim_start().utf8_lossy()
  file: FileId? = if names_real_file(path) { id } else { none }
  can_be_shared = names_hidden_file(path) or path.starts_with("[anon_shmem:")
  hidden_file: FileId? = if can_be_shared { id } else { none }
  Mapping { start, end, offset: try parse_hex(offset), file, hidden_file, path }
}

// Adds a value such as "   12 kB" to a count.
fn add_kib(count: Size, value: [u8]) -> Size? {
  kib = try Size.of(try (try value.trim().strip_suffix(" kB")).to_u64())
  Size.of(count + kib)
}

fn Mapping.with_counter(take self, name: [u8], value: [u8]) -> Mapping? {
  match name.utf8() else "" {
    // Rss leaves out the pages of hugetlbfs.
    "Rss:" | "Shared_Hugetlb:" | "Private_Hugetlb:" => Mapping {
      ..self,
      resident_kib: try add_kib(@resident_kib, value),
    }
    "Swap:" => Mapping { ..self, swapped_kib: try add_kib(@swapped_kib, value) }
    else => self
  }
}

pub fn parse(text: [u8]) -> List<Mapping> {
  var mappings = List<Mapping>(), line_number = 0
  for line in text.split('\n') {
    line_number += 1
    if line.is_empty() { continue }
    (first_word, rest) = line.cut(' ')
    mapping = if first_word.ends_with(":") {
      latest = mappings.pop() else fail BadLine { line_number }
      latest.with_counter(first_word, rest else [])
    } else {
      parse_heading(line)
    }

    mappings.push(mapping else fail BadLine { line_number })
  }

  mappings
}
