import cli
import file_details
import glue
import io
import system
import ./freezer { HiddenGroup }
import ./kernel { Kernel }
import ./observe
import ./process { Pid, Process, Unreadable }
import ./readiness { Policy, TimeSpan, assess }
import ./report { Report }
import ./selection { FullPath, Selection }
import ./snapshot { FileId, Snapshot }

// Says whether a standby process could take over quickly from its active twin. Exits with 0 if it's
// ready, 1 if it isn't, and 2 if that couldn't be checked.
data Options {
  active: Pid,
  standby: Pid,
  required: List<cli.File>,     // a file that the standby has to hold, even if its twin doesn't
  ignored: List<FullPath>,      // a file or a folder to leave out of the comparison
  max_load: TimeSpan = 1s,      // the longest loading time that counts as ready
  fault_time: TimeSpan = 1us,   // what it takes to map one cold page
  read_time: TimeSpan = 100us,  // what it takes to read one page from disk or swap
} where active != standby, "a process can't be its own standby"

Options is cli.Cli {
  active as "ACTIVE_PID",
  standby as "STANDBY_PID",
  required as "--require FILE",
  ignored as "--ignore PATH",
  max_load as "--max-load TIME",
  fault_time as "--fault-time TIME",
  read_time as "--read-time TIME"
}

const ready_code: u8 = 0
const not_ready_code: u8 = 1
const unchecked_code: u8 = 2

// With no active process, there's nothing to compare a standby with.
type ActiveGone {}

fn observe_active(active: Process?) -> Snapshot {
  claim if succeeds { result.state != :exited }

  found = observe.snapshot_of(active else fail ActiveGone {})
  if found.state == :exited { fail ActiveGone {} }
  found
}

fn observe_standby(standby: Process?) -> Snapshot {
  observe.snapshot_of(standby else return Snapshot { state: :exited })
}

fn read_selection(options: Options) -> Selection {
  var required = Map<FileId, Text>()
  for file in options.required {
    found =
      file_details.metadata(file.path(), follow: true) else fail io.error(file.path(), :missing)
    if found.kind == :folder { fail io.error(file.path(), :is_folder) }
    required[FileId { device: u64.wrap(found.device), inode: u64.wrap(found.inode) }] = file.text()
  }

  Selection { required, ignored: options.ignored }
}

// Prints the report, and returns whether the standby is ready.
fn check(options: Options) -> Bool {
  policy = Policy {
    fault_time: options.fault_time,
    read_time: options.read_time,
    max_load: options.max_load,
  }

  wording = Report { policy, page_size: Kernel.page_size() }
  active = observe_active(process.find(options.active))
  standby = observe_standby(process.find(options.standby))
  found = assess(read_selection(options).target(active), standby, policy)
  io.write_stdout(
    wording.heading("Active", options.active, active)
      + wording.heading("Standby", options.standby, standby)
      + wording.findings(found)
      + report.verdict(found)
  )

  found.is_ready
}

fn main() -> u8 {
  claim never uses ProcessControl
  claim never uses files except [files.read, Kernel]

  options = cli.read<Options>("standby-warm") catch e { return cli.report(e) }
  is_ready = check(options) catch e {
    why: Text = match e {
      ActiveGone(_) => "the active process, {options.active}, is gone"
      Unreadable(:garbled(file)) => "a process's {file} file couldn't be understood"
      Unreadable(:kernel_thread) => "a kernel thread can't be compared"
      Unreadable(:thread_of(pid)) => "that's the ID of a thread, whose process is {pid}"
      HiddenGroup(group) => "can't see whether the control group {group.name} is frozen"
      io.Error(error) => error.unquoted()
      glue.LibraryError(error) => error.message
    }

    return io.report(unchecked_code, "standby-warm: {system.unquoted_line(why)}")
  }

  if is_ready { ready_code } else { not_ready_code }
}
