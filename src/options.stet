// Reads the command line.
import cli
import ./process { Pid }
import ./readiness { Policy, TimeSpan }
import ./selection { FullPath }

pub type Command = save(cli.File, active: Pid) | check(Options)

// Where a check learns what the active process holds.
pub type Source = live(Pid) | saved(cli.File, max_age: TimeSpan?)

// What a check is asked to do.
pub data Options {
  active: Source,
  standby: Pid,
  required: List<cli.File>,
  ignored: List<FullPath>,
  resume: Bool,
  warmup: Text?,
  warmup_timeout: Duration,
  policy: Policy,
}

// Says whether a standby process could take over quickly from its active twin. Exits with 0 if it's
// ready, 1 if it isn't, and 2 if that couldn't be checked.
//
// To record the active process as a baseline: standby-warm --save FILE ACTIVE_PID
pub data Arguments {
  first_pid: Pid?,
  last_pid: Pid,
  save: cli.File?,  // where to record the active process. It takes no other option
  baseline: cli.File?,  // a saved record to check against, in place of ACTIVE_PID
  max_age: TimeSpan?,  // how old the baseline may be
  required: List<cli.File>,  // a file that the standby has to hold, even if its twin doesn't
  ignored: List<FullPath>,  // a file or a folder to leave out of the comparison
  resume: Bool,  // first wake the stopped processes in the standby's process group
  warmup: Text?,  // a shell line to run between two measurements, with $STANDBY_PID set
  warmup_timeout: TimeSpan?,  // how long the warmup may take
  max_load: TimeSpan = 1s,  // the longest loading time that counts as ready
  fault_time: TimeSpan = 1us,  // what it takes to map one cold page
  read_time: TimeSpan = 100us,  // what it takes to read one page from disk or swap
}
  where first_pid != last_pid, "a process can't be its own standby",
    first_pid is none or save is none, "--save takes only ACTIVE_PID",
    first_pid is none or baseline is none, "--baseline takes only STANDBY_PID",
    max_age is none or baseline is not none, "--max-age needs --baseline",
    first_pid is not none or save is not none or baseline is not none,
    "too few arguments for ACTIVE_PID STANDBY_PID: expected 2"

// The operands are named as they are for a check. A lone one is always `last_pid`.
pub Arguments is cli.Cli {
  first_pid as "ACTIVE_PID",
  last_pid as "STANDBY_PID",
  save as "--save FILE",
  baseline as "--baseline FILE",
  max_age as "--max-age TIME",
  required as "--require FILE",
  ignored as "--ignore PATH",
  warmup as "--warmup COMMAND",
  warmup_timeout as "--warmup-timeout TIME",
  max_load as "--max-load TIME",
  fault_time as "--fault-time TIME",
  read_time as "--read-time TIME"
}

// Whether this is the check that was asked for, with each ID and each cost in its own role.
pub spec fn Arguments.ask_for(self, options: Options) -> Bool {
  @save is none
    and match options.active {
      :live(pid) => @baseline is none and @first_pid == pid
      :saved(file, max_age) => identical((@baseline, @max_age), (some(file), max_age))
    }
    and options.standby == @last_pid
    and identical((options.required, options.ignored), (@required, @ignored))
    and (options.resume, options.warmup) == (@resume, @warmup)
    and options.warmup_timeout == (@warmup_timeout else forever)
    and options.policy.fault_time == @fault_time
    and options.policy.read_time == @read_time
    and options.policy.max_load == @max_load
}

fn Arguments.command(self) -> Command {
  claim match result {
    :save(_, _) => @save is not none
    :check(options) => @ask_for(options)
  }

  if @save is some(file) { return :save(file, @last_pid) }
  active: Source = if @baseline is some(file) {
    :saved(file, @max_age)
  } else {
    :live(@first_pid else panic("a live check has both operands"))
  }

  :check(Options {
    active,
    standby: @last_pid,
    required: @required,
    ignored: @ignored,
    resume: @resume,
    warmup: @warmup,
    warmup_timeout: @warmup_timeout else forever,
    policy: Policy { fault_time: @fault_time, read_time: @read_time, max_load: @max_load },
  })
}

// These two look at the words themselves. There are no Arguments after an error, and they can't
// show that an option was given its default value.
fn has_save() -> Bool { Env.args().any(word => word.starts_with("--save")) }

fn has_option_besides_save() -> Bool {
  Env.args().any(word => word.starts_with("--") and word != "--" and not word.starts_with("--save"))
}

// The parser's message for these names STANDBY_PID, which a save doesn't take.
fn is_about_last_pid(error: cli.Error) -> Bool {
  error.reason is :too_few | :too_many or "{error.name}" == "STANDBY_PID"
}

fn misuse(message: LogLine) -> cli.Error { cli.invalid("standby-warm", message) }

// For --help, this prints the help and ends the program.
pub fn read() -> Command {
  arguments = cli.read<Arguments>("standby-warm") catch e {
    fail if has_save() and is_about_last_pid(e) { misuse("--save takes one ACTIVE_PID") } else { e }
  }

  if arguments.save is not none and has_option_besides_save() {
    fail misuse("--save takes no other option")
  }

  arguments.command()
}
