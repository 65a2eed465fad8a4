import cli
import glue
import io
import system
import ./baseline
import ./check
import ./kernel { Kernel }
import ./observe
import ./options { Arguments, Command }
import ./process
import ./resume
import ./save
import ./survey
import ./warmup

const ready_code: u8 = 0
const saved_code: u8 = 0
const not_ready_code: u8 = 1
const unchecked_code: u8 = 2

fn save_or_check(command: Command) -> u8 {
  match command {
    :check(options) => if check.run(options) { ready_code } else { not_ready_code }
    :save(file, active) => {
      save.run(file, active)
      saved_code
    }
  }
}

fn main() -> u8 {
  // Apart from the warmup, a save and --resume, nothing is signaled, started or written.
  claim never uses programs except [warmup.run, ProcessControl.signal_exact, Kernel]
  claim never uses files except [files.read, baseline.save, warmup.run, Kernel]
  claim never uses ProcessControl except [ProcessControl.signal_exact]
  claim never uses ProcessControl except [resume.run]
  claim never uses resume.run except [check.run]
  claim never uses warmup.run except [check.run]
  claim never uses baseline.save except [save.run]

  // A twin's file is only opened by the one function that looks out for leases.
  claim never uses Kernel.cached_runs except [survey.add_cached]

  // There's no other way to a verdict. Only a save, and --help inside cli.read, also exit with 0.
  claim result == 2 or any cli.read<Arguments>(_, _, _, _, _) returned arguments {
    if arguments.save is none {
      last check.run(given) returned is_ready
        and arguments.ask_for(given)
        and result == if is_ready { 0 } else { 1 }
    } else {
      result == 0 and baseline.save returned _
    }
  }

  claim check.run.calls.size + save.run.calls.size <= 1
  claim result == 2 or (process.find never failed and observe.snapshot_of never failed)
  claim never uses Exit except [cli.read]
  claim never uses Stdout except [check.run, save.run, cli.read, cli.report]

  command = options.read() catch e {
    _ = cli.report(e)
    return unchecked_code
  }

  save_or_check(command) catch e {
    // The program's own failures are each worded where they're declared.
    why: Text = match e {
      io.Error(error) => error.unquoted()
      glue.LibraryError(error) => error.message
      else => "{e}"
    }

    io.report(unchecked_code, "standby-warm: {system.unquoted_line(why)}")
  }
}
