// A record of the active process, and the file that it's kept in.
import bytes { Bytes }
import file_details
import io
import sha256
import ./kernel { Kernel, Stamp }
import ./leases
import ./process { Process }
import ./snapshot { FileId, Snapshot }

pub data Baseline {
  process: Process,
  boot: Text,  // Linux's random ID for one boot of one machine
  saved_at: Moment,
  uptime: Duration,  // when it was saved, by a clock that nobody sets
  snapshot: Snapshot,
  stamps: Map<FileId, Stamp>,  // of the files that could be reached
}

pub Baseline is Bytes { is_saved = true }

pub table Refusal | text: Str {
  not_baseline    | "isn't a baseline"
  damaged         | "is cut short or damaged"
  leased          | "is leased by a process, so it wasn't opened"
  other_boot      | "is from another boot or machine"
  too_old         | "is older than --max-age"
  of_standby      | "is of the standby itself"
}

// A refusal, with the file's name as the operator gave it.
pub data Refused { name: Text, reason: Refusal }

pub Refused is Shown {
  fn text(self) -> Text { "{@name} {@reason.text}" }
}

// The file has this line, then the encoded Baseline, and then the SHA-256 of both.
const first_line = "standby-warm baseline\0\n"
const digest_size = 32

fn encode(saved: Baseline) -> List<u8> {
  covered = concat([first_line, bytes.encode(saved)])
  covered + sha256.sha256(covered)
}

spec fn is_whole(contents: [u8]) -> Bool {
  end = contents.size - 32
  end >= 0 and contents[end..] == sha256.sha256(contents[..end])[..]
}

fn decode(contents: [u8]) -> Baseline? {
  claim if result is not none { is_whole(contents) }

  end = contents.size - digest_size
  encoded = try contents.slice(first_line.size, end)
  if contents[end..] != sha256.sha256(contents[..end])[..] { return none }
  bytes.try_decode<Baseline>(encoded)
}

// The path may be a mistake for one of the active process's files, which may be huge or leased.
fn open(path: Path) -> io.Reader {
  claim before io.reader(_) {
    last file_details.metadata(of, true) returned some(file)
      and of == path
      and last leases.Leases.allow_opening(_, inode) returned true
      and inode == u64.wrap(file.inode)
  }

  var seen = leases.watch()
  found = file_details.metadata(path, follow: true) else fail io.error(path, :missing)
  if not seen.allow_opening(u64.wrap(found.inode)) { fail Refusal.leased }

  var reader = io.reader(path)
  _ = reader.fill(first_line.size)
  if not reader.buffered().starts_with(first_line) { fail Refusal.not_baseline }
  reader
}

pub fn save(path: Path, saved: Baseline) {
  // The file is only ever changed by one atomic save, which only its owner may read.
  claim never uses files except [files.read, io.save_private, Kernel]
  claim io.save_private.calls.size <= 1
  claim succeeds == io.save_private returned _
  claim before io.save_private(to, _) {
    to == path and (file_details.metadata(path, false) returned none or open(path) returned _)
  }

  contents = encode(saved)
  if file_details.metadata(path, follow: false) is not none {
    if io.stat(path)?.kind != :file { fail Refusal.not_baseline }
    _ = open(path)
  }

  io.save_private(path, contents)
}

pub fn this_boot() -> Text { io.read_text("/proc/sys/kernel/random/boot_id") }

// Reads a baseline, and refuses it unless this standby can be checked against it.
pub fn load(path: Path, standby: Process?, max_age: Duration?) -> Baseline {
  claim if succeeds {
    last io.Reader.read_all returned contents
      and is_whole(contents)
      and last decode(given) returned some(saved)
      and given == contents
      and identical(result, saved)
  }

  claim if succeeds { last this_boot returned boot and result.boot == boot }
  claim if succeeds and max_age is some(limit) {
    last Kernel.uptime returned now and now - result.uptime <= limit
  }

  claim if succeeds and standby is some(found) { not found.is_same(result.process) }

  saved = decode(open(path).read_all()) else fail Refusal.damaged
  if saved.boot != this_boot() { fail Refusal.other_boot }
  if max_age is some(limit) and Kernel.uptime() - saved.uptime > limit { fail Refusal.too_old }

  if standby is some(found) and found.is_same(saved.process) { fail Refusal.of_standby }
  saved
}
