import cli
import file_details
import glue
import io
import system
import ./baseline { Baseline, Refusal, Refused }
import ./comparison { Comparison, compare, shows_ready }
import ./cures
import ./freezer { HiddenGroup }
import ./kernel { Kernel, Stamp }
import ./observe
import ./options as command_line { Arguments, Command, Options }
import ./process { Pid, Process, Unreadable }
import ./readiness { Assessment, Policy, assess, micros_to_load }
import ./report { Report }
import ./resume
import ./selection { Selection }
import ./snapshot { FileId, Snapshot }
import ./survey { Unidentified, View }
import ./twins { ActiveGone, Observation, Reference, Twins }
import ./warmup

fn wording_for(options: Options) -> Report {
  Report { policy: options.policy, page_size: Kernel.page_size() }
}

const ready_code: u8 = 0
const not_ready_code: u8 = 1
const unchecked_code: u8 = 2

// If a twin is gone, this leaves it to the measurement to say so.
fn resume_standby(pair: Twins, options: Options) {
  standby = pair.standby else return
  active = pair.active.process_to_spare() else return

  // A --require that's refused has to fail before anything is resumed.
  _ = selection.read(options.required, options.ignored)
  for attempt in resume.run(standby, active) { io.write_stdout(report.resumption(attempt)) }
}

// A comparison of the twins as they are now, and the report's lines on it.
data Measurement { comparison: Comparison, text: Text }

fn measure(pair: Twins, options: Options) -> Measurement {
  claim if succeeds {
    result.comparison.assessment.is_ready == has_seen_ready(options)
  }

  claim if succeeds {
    compare.calls.size == 1
      and twins.observe_standby.calls.size == 1
      and identical(compare.calls[0].result, some(result.comparison))
  }

  // Rule 2 of NOTES.md.
  claim if succeeds and result.comparison.assessment.is_ready and pair.active is :saved(saved) {
    view = result.comparison.view
    every id, file in saved.snapshot.files {
      if view.selection.keeps(id, file) {
        view.standby.holds(id) and survey.was_recognized(saved, id)
      }
    }
  }

  wording = wording_for(options)
  Observation { active, heading, view } = take pair.active.observe(pair.standby, options)
  comparison = compare(active, view, options.policy)
  text = heading
    + report.heading("Standby", options.standby, comparison.view.standby, wording.page_size)
    + wording.findings(comparison.assessment)
  Measurement { comparison, text }
}

// Returns what will tell the files that the standby falls short in from later ones.
fn stamp_shortfalls(pair: Twins, before: Comparison) -> Map<FileId, Stamp> {
  ids = before.assessment.shortfalls.filter_map(shortfall => shortfall.file())
  pair.active.stamps(ids, before.active)
}

// Prints the report but for its verdict, and returns the assessment that the verdict rests on.
fn examine(options: Options) -> Assessment {
  claim if succeeds { has_read_twins(options) }
  claim if succeeds { result.is_ready == has_seen_ready(options) }

  wording = wording_for(options)
  pair = twins.find(options)
  if options.resume { resume_standby(pair, options) }
  Measurement { comparison: before, text } = measure(pair, options)

  // This comes ahead of any printing, which may wait while the active process moves on.
  stamps = if options.warmup is none {
    Map<FileId, Stamp>()
  } else {
    stamp_shortfalls(pair, before)
  }

  io.write_stdout(text)

  shell_line = options.warmup else return before.assessment
  if before.view.standby.state == :exited {
    io.write_stdout("The warmup wasn't run.\n")
    return before.assessment
  }

  status = warmup.run(shell_line, options.standby, options.warmup_timeout)

  // The active process is read again too, since it may have moved on to other files.
  after = measure(pair, options)
  later = survey.revisit(before.active, stamps, pair.standby, after.comparison.view)
  effects = cures.after_warmup(before, later)
  io.write_stdout("\n{wording.warmup(status, effects)}\n{after.text}")
  after.comparison.assessment
}

// Whether `active` is the latest snapshot of the active process, or is from the baseline that was
// given, and `view` is what was seen of the standby, reconciled with any such baseline.
spec fn is_reference(
  options: Options,
  active: Snapshot,
  standby: Process?,
  seen: View,
  view: View,
) -> Bool {
  if options.active is :saved(file, limit) {
    last baseline.load(path, against, max_age) returned saved
      and path == file.path()
      and identical((against, max_age, active), (standby, limit, saved.snapshot))
      and last survey.reconcile(to, of, given) returned reconciled
      and identical((to, of, given, reconciled), (saved, standby, seen, view))
  } else {
    last twins.observe_active(of) returned live
      and options.active is :live(pid)
      and of.pid == pid
      and identical((active, view), (live, seen))
  }
}

// Whether the latest snapshots are of the twins that the options name, each in its own role, and
// they were compared, with the operator's changes and at the costs that were given.
spec fn has_read_twins(options: Options) -> Bool {
  last twins.observe_standby(of_standby) returned standby
    and (of_standby?.pid == options.standby
      or (of_standby is none and process.find(options.standby) returned none))
    and last selection.read(required, ignored) returned chosen
    and identical((required, ignored), (options.required[..], options.ignored[..]))
    and last compare(active, view, policy) returned _
    and policy == options.policy
    and is_reference(options, active, of_standby, View { selection: chosen, standby }, view)
}

// Whether the standby is ready by the latest snapshots.
spec fn has_seen_ready(options: Options) -> Bool {
  last compare(active, view, _) returned _ and shows_ready(active, view, options.policy)
}

fn check(options: Options) -> u8 {
  claim if succeeds {
    has_read_twins(options) and result == if has_seen_ready(options) { 0 } else { 1 }
  }

  // READY is printed just when the exit code says so, and never ahead of the evidence.
  claim if succeeds {
    last io.write_stdout(text) returned _ and (text == "READY\n".bytes) == (result == 0)
  }

  claim before io.write_stdout(text) {
    if text == "READY\n".bytes { has_read_twins(options) and has_seen_ready(options) }
  }

  // Nothing that was read before a warmup counts as the latest.
  claim if succeeds {
    after warmup.run returned _ {
      twins.observe_standby returned _
        and selection.read returned _
        and if options.active is :live(_) {
          twins.observe_active returned _
        } else {
          survey.reconcile returned _
        }
    }
  }

  // The cures that are reported compare the standby before the warmup with the standby after it.
  claim before warmup.run(_, _, _) {
    twins.observe_standby.calls.size == 1 and compare.calls.size == 1 and has_read_twins(options)
  }

  claim before cures.after_warmup(first, later) {
    warmup.run returned _
      and twins.observe_standby.calls.size == 2
      and compare.calls.size == 2
      and has_read_twins(options)
      and identical(compare.calls[0].result, some(first))
      and last compare returned second
      and last survey.revisit(_, _, _, given) returned revisited
      and identical((given, revisited), (second.view, later))
  }

  claim never uses cures.effects except [cures.after_warmup]
  claim before survey.stamp_files(_, _, _) { warmup.run never called }
  claim before Report.warmup(_, _, shown) {
    last cures.effects returned effects and shown == effects
  }

  // A baseline is read once, and one that's refused stops the check before it has done anything.
  claim baseline.load.calls.size <= 1
  claim if baseline.load failed {
    fails and warmup.run never called and io.write_stdout never called
  }

  // Rule 11 of NOTES.md. Resuming comes after each refusal, and before any measurement.
  claim resume.run.calls.size <= 1
  claim before resume.run(standby, active) {
    options.resume
      and standby.pid == options.standby
      and selection.read returned _
      and twins.observe_standby never called
      and if options.active is :live(pid) {
        active.pid == pid and last Process.state(active) returned state and state != :exited
      } else {
        last baseline.load returned saved and active == saved.process
      }
  }

  claim warmup.run.calls.size <= 1
  claim if options.warmup is none { warmup.run never called }
  claim if succeeds and options.warmup is not none {
    warmup.run called or (last compare(_, view, _) returned _ and view.standby.state == :exited)
  }

  claim before warmup.run(_, _, timeout) { timeout == options.warmup_timeout }

  // A warmup that was given the other ID would do to the active process what's meant for its twin.
  claim before warmup.run(line, pid, _) { options.warmup == line and pid == options.standby }

  found = examine(options)
  io.write_stdout(report.verdict(found))
  if found.is_ready { ready_code } else { not_ready_code }
}

fn save(file: cli.File, pid: Pid) {
  // Nothing can fail once the file has been replaced.
  claim succeeds == baseline.save returned _

  active = process.find(pid) else fail ActiveGone { pid }
  saved = survey.record(active) else fail ActiveGone { pid }
  baseline.save(file.path(), saved) catch Refusal(reason) {
    fail Refused { name: file.text(), reason }
  }

  heading = report.heading("Active", pid, saved.snapshot, Kernel.page_size())
  io.write_stdout(heading + "SAVED\n") catch e {
    io.print_error("standby-warm: it was saved, but that couldn't be printed: {e.unquoted()}")
  }
}

fn save_or_check(command: Command) -> u8 {
  match command {
    :check(options) => check(options)
    :save(file, active) => {
      save(file, active)
      0
    }
  }
}

fn main() -> u8 {
  // Apart from the warmup, a save and --resume, nothing is signaled, started or written.
  claim never uses programs except [warmup.run, ProcessControl.signal_exact, Kernel]
  claim never uses files except [files.read, baseline.save, warmup.run, Kernel]
  claim never uses ProcessControl except [ProcessControl.signal_exact]
  claim never uses ProcessControl except [resume.run]
  claim never uses resume.run except [check]
  claim never uses warmup.run except [check]
  claim never uses baseline.save except [save]

  // A twin's file is only opened by the one function that looks out for leases.
  claim never uses Kernel.cached_runs except [survey.add_cached]

  // There's no other way to a verdict. Only a save, and --help inside cli.read, also exit with 0.
  claim result == 2 or any cli.read<Arguments>(_, _, _, _, _) returned arguments {
    if arguments.save is none {
      last check(given) returned code and arguments.ask_for(given) and code == result
    } else {
      result == 0 and baseline.save returned _
    }
  }

  claim check.calls.size + save.calls.size <= 1
  claim result == 2 or (process.find never failed and observe.snapshot_of never failed)
  claim never uses Exit except [cli.read]
  claim never uses Stdout except [check, save, cli.read, cli.report]

  command = command_line.read() catch e {
    _ = cli.report(e)
    return unchecked_code
  }

  save_or_check(command) catch e {
    why: Text = match e {
      ActiveGone(gone) => "the active process, {gone.pid}, is gone"
      Refused(refused) => "{refused.name} {refused.reason.text}"
      Unidentified(file) => "can't tell whether {file.path} is still the file that was saved"
      Unreadable(:garbled(file)) => "a process's {file} file couldn't be understood"
      Unreadable(:kernel_thread) => "a kernel thread can't be compared"
      Unreadable(:thread_of(pid)) => "that's the ID of a thread, whose process is {pid}"
      Unreadable(:hidden(pid)) => "process {pid} is hidden in /proc"
      Unreadable(:no_main_thread(pid)) => "process {pid} can't be read, as its main thread is gone"
      HiddenGroup(group) => "can't see whether the control group {group.name} is frozen"
      io.Error(error) => error.unquoted()
      glue.LibraryError(error) => error.message
    }

    io.report(unchecked_code, "standby-warm: {system.unquoted_line(why)}")
  }
}
