import cli
import glue
import io
import system
import ./baseline { Refusal, Refused }
import ./check
import ./freezer { HiddenGroup }
import ./kernel { Kernel }
import ./observe
import ./options { Arguments, Command }
import ./process { Pid, Unreadable }
import ./report
import ./resume
import ./survey { Unidentified }
import ./twins { ActiveGone }
import ./warmup

const ready_code: u8 = 0
const not_ready_code: u8 = 1
const unchecked_code: u8 = 2

fn save(file: cli.File, pid: Pid) {
  // Nothing can fail once the file has been replaced.
  claim succeeds == baseline.save returned _

  active = process.find(pid) else fail ActiveGone { pid }
  saved = survey.record(active) else fail ActiveGone { pid }
  baseline.save(file.path(), saved) catch Refusal(reason) {
    fail Refused { name: file.text(), reason }
  }

  heading = report.heading("Active", pid, saved.snapshot, Kernel.page_size())
  io.write_stdout(heading + "SAVED\n") catch e {
    io.print_error("standby-warm: it was saved, but that couldn't be printed: {e.unquoted()}")
  }
}

fn save_or_check(command: Command) -> u8 {
  match command {
    :check(options) => if check.run(options) { ready_code } else { not_ready_code }
    :save(file, active) => {
      save(file, active)
      0
    }
  }
}

fn main() -> u8 {
  // Apart from the warmup, a save and --resume, nothing is signaled, started or written.
  claim never uses programs except [warmup.run, ProcessControl.signal_exact, Kernel]
  claim never uses files except [files.read, baseline.save, warmup.run, Kernel]
  claim never uses ProcessControl except [ProcessControl.signal_exact]
  claim never uses ProcessControl except [resume.run]
  claim never uses resume.run except [check.run]
  claim never uses warmup.run except [check.run]
  claim never uses baseline.save except [save]

  // A twin's file is only opened by the one function that looks out for leases.
  claim never uses Kernel.cached_runs except [survey.add_cached]

  // There's no other way to a verdict. Only a save, and --help inside cli.read, also exit with 0.
  claim result == 2 or any cli.read<Arguments>(_, _, _, _, _) returned arguments {
    if arguments.save is none {
      last check.run(given) returned is_ready
        and arguments.ask_for(given)
        and result == if is_ready { 0 } else { 1 }
    } else {
      result == 0 and baseline.save returned _
    }
  }

  claim check.run.calls.size + save.calls.size <= 1
  claim result == 2 or (process.find never failed and observe.snapshot_of never failed)
  claim never uses Exit except [cli.read]
  claim never uses Stdout except [check.run, save, cli.read, cli.report]

  command = options.read() catch e {
    _ = cli.report(e)
    return unchecked_code
  }

  save_or_check(command) catch e {
    why: Text = match e {
      ActiveGone(gone) => "the active process, {gone.pid}, is gone"
      Refused(refused) => "{refused.name} {refused.reason.text}"
      Unidentified(file) => "can't tell whether {file.path} is still the file that was saved"
      Unreadable(:garbled(file)) => "a process's {file} file couldn't be understood"
      Unreadable(:kernel_thread) => "a kernel thread can't be compared"
      Unreadable(:thread_of(pid)) => "that's the ID of a thread, whose process is {pid}"
      Unreadable(:hidden(pid)) => "process {pid} is hidden in /proc"
      Unreadable(:no_main_thread(pid)) => "process {pid} can't be read, as its main thread is gone"
      HiddenGroup(group) => "can't see whether the control group {group.name} is frozen"
      io.Error(error) => error.unquoted()
      glue.LibraryError(error) => error.message
    }

    io.report(unchecked_code, "standby-warm: {system.unquoted_line(why)}")
  }
}
