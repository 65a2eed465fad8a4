// Records the active process as a baseline.
import cli
import io
import ./baseline { Refusal, Refused }
import ./kernel { Kernel }
import ./process { Pid }
import ./report
import ./survey
import ./twins { ActiveGone }

pub fn run(file: cli.File, pid: Pid) {
  // Nothing can fail once the file has been replaced.
  claim succeeds == baseline.save returned _

  active = process.find(pid) else fail ActiveGone { pid }
  saved = survey.record(active) else fail ActiveGone { pid }
  baseline.save(file.path(), saved) catch Refusal(reason) {
    fail Refused { name: file.text(), reason }
  }

  heading = report.heading("Active", pid, saved.snapshot, Kernel.page_size())
  io.write_stdout(heading + "SAVED\n") catch e {
    io.print_error("standby-warm: it was saved, but that couldn't be printed: {e.unquoted()}")
  }
}
