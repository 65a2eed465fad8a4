import cli
import file_details
import glue
import io
import system
import ./baseline { Baseline, Refusal, Refused }
import ./cures { Effect, Named }
import ./freezer { HiddenGroup }
import ./kernel { Kernel, Stamp }
import ./observe
import ./options as command_line { Arguments, Command, Options }
import ./process { Pid, Process, Unreadable }
import ./readiness { Assessment, Policy, assess, micros_to_load }
import ./report { Report }
import ./resume
import ./selection { Selection }
import ./snapshot { FileId, Snapshot }
import ./survey { Unidentified, View }
import ./twins { ActiveGone, Observation, Reference, Twins }
import ./warmup

fn wording_for(options: Options) -> Report {
  Report { policy: options.policy, page_size: Kernel.page_size() }
}

const ready_code: u8 = 0
const not_ready_code: u8 = 1
const unchecked_code: u8 = 2

// If a twin is gone, this leaves it to the measurement to say so.
fn resume_standby(pair: Twins, options: Options) {
  standby = pair.standby else return
  active = pair.active.process_to_spare() else return

  // A --require that's refused has to fail before anything is resumed.
  _ = selection.read(options.required, options.ignored)
  for attempt in resume.run(standby, active) { io.write_stdout(report.resumption(attempt)) }
}

data Measurement {
  paired: Set<FileId>,
  active: Snapshot,
  target: Snapshot,
  view: View,
  assessment: Assessment,
  text: Text,
}

fn measure(pair: Twins, options: Options) -> Measurement {
  claim if succeeds { result.assessment.is_ready == has_seen_ready(options) }
  claim if succeeds {
    Selection.target.calls.size == 1
      and Selection.paired.calls.size == 1
      and Reference.observe.calls.size == 1
      and twins.observe_standby.calls.size == 1
      and identical(Selection.target.calls[0].result, some(result.target))
      and identical(Selection.paired.calls[0].result, some(result.paired))
      and identical(Reference.observe.calls[0].result?.view, some(result.view))
      and last Reference.observe returned Observation { view, .. }
      and identical(view, result.view)
  }

  // Rule 2 of NOTES.md.
  claim if succeeds and result.assessment.is_ready and pair.active is :saved(saved) {
    last Reference.observe returned Observation { view, .. }
      and every id, file in saved.snapshot.files {
        if view.selection.keeps(id, file) {
          view.standby.holds(id) and survey.was_recognized(saved, id)
        }
      }
  }

  wording = wording_for(options)
  Observation { active, heading, view } = pair.active.observe(pair.standby, options)
  standby = view.standby
  paired = view.selection.paired(active, standby)
  target = view.selection.target(active.pairing(paired))
  prove every id, file in active.files {
    identical(active.pairing(paired).files.get(id), some(file))
  }

  assessment = assess(target, standby.pairing(paired), wording.policy)

  // Without this step, the search for the first claim's proof takes half a minute.
  prove assessment.load_time.micros()
    == micros_to_load(target, standby.pairing(paired), options.policy)

  text = heading
    + report.heading("Standby", options.standby, standby, wording.page_size)
    + wording.findings(assessment)
  Measurement { paired, active, target, view, assessment, text }
}

// Returns what will tell the files that the standby falls short in from later ones.
fn stamp_shortfalls(pair: Twins, before: Measurement) -> Map<FileId, Stamp> {
  ids = before.assessment.shortfalls.filter_map(shortfall => shortfall.file())
  pair.active.stamps(ids, before.active)
}

// Returns each --require whose file the active process didn't hold before the warmup.
fn only_required(options: Options, before: Measurement, after: Selection) -> List<Named> {
  claim every each in result { not before.active.holds(each.before) }
  claim every each in result {
    any at, file in options.required {
      each.path == file.text()
        and before.view.selection.named.get(at) == each.before
        and after.named.get(at) == each.after
    }
  }

  var named = List<Named>()
  for at, file in options.required {
    id = before.view.selection.named[at]
    if before.active.holds(id) { continue }
    named.push(Named { path: file.text(), before: id, after: after.named[at] })
  }

  named
}

// A required file is compared as one, even if it's a device or a memfd.
fn with_named(paired: Set<FileId>, named: [Named]) -> Set<FileId> {
  claim every id: FileId {
    result.has(id) == (paired.has(id) or named.any(each => each.after == id))
  }

  paired.union(Set.of(named.map(each => each.after)))
}

fn find_effects(
  options: Options,
  earlier: Measurement,
  later: View,
  policy: Policy,
) -> List<Effect> {
  claim before cures.effects(target, first, second, named, _) {
    last only_required(given, from, to) returned listed
      and identical((given, from, to, listed), (options, earlier, later.selection, named))
      and identical(target, earlier.target)
      and identical(first, earlier.view.standby.pairing(earlier.paired))
      and last with_named(paired, added) returned all_paired
      and identical((paired, added), (earlier.paired, named))
      and identical(second, later.standby.pairing(all_paired))
  }

  named = only_required(options, earlier, later.selection)
  cures.effects(
    earlier.target,
    earlier.view.standby.pairing(earlier.paired),
    later.standby.pairing(with_named(earlier.paired, named)),
    named,
    policy,
  )
}

// Prints the report but for its verdict, and returns the assessment that the verdict rests on.
fn examine(options: Options) -> Assessment {
  claim if succeeds { has_read_twins(options) }
  claim if succeeds { result.is_ready == has_seen_ready(options) }

  wording = wording_for(options)
  pair = twins.find(options)
  if options.resume { resume_standby(pair, options) }
  before = measure(pair, options)

  // This comes ahead of any printing, which may wait while the active process moves on.
  stamps = if options.warmup is none {
    Map<FileId, Stamp>()
  } else {
    stamp_shortfalls(pair, before)
  }

  io.write_stdout(before.text)

  shell_line = options.warmup else return before.assessment
  if before.view.standby.state == :exited {
    io.write_stdout("The warmup wasn't run.\n")
    return before.assessment
  }

  status = warmup.run(shell_line, options.standby, options.warmup_timeout)

  // The active process is read again too, since it may have moved on to other files.
  after = measure(pair, options)
  later = survey.revisit(before.active, stamps, pair.standby, after.view)
  effects = find_effects(options, before, later, wording.policy)
  io.write_stdout("\n{wording.warmup(status, effects)}\n{after.text}")
  after.assessment
}

// Whether `active` is the latest snapshot of the active process, or is from the baseline that was
// given, and `view` is what was seen of the standby, reconciled with any such baseline.
spec fn is_reference(
  options: Options,
  active: Snapshot,
  standby: Process?,
  seen: View,
  view: View,
) -> Bool {
  if options.active is :saved(file, limit) {
    last baseline.load(path, against, max_age) returned saved
      and path == file.path()
      and identical((against, max_age, active), (standby, limit, saved.snapshot))
      and last survey.reconcile(to, of, given) returned reconciled
      and identical((to, of, given, reconciled), (saved, standby, seen, view))
  } else {
    last twins.observe_active(of) returned live
      and options.active is :live(pid)
      and of.pid == pid
      and identical((active, view), (live, seen))
  }
}

// Whether the latest snapshots are of the twins that the options name, each in its own role, and
// the active one, with the operator's changes, gave the target.
spec fn has_read_twins(options: Options) -> Bool {
  last twins.observe_standby(of_standby) returned standby
    and (of_standby?.pid == options.standby
      or (of_standby is none and process.find(options.standby) returned none))
    and last selection.read(required, ignored) returned chosen
    and identical((required, ignored), (options.required[..], options.ignored[..]))
    and last Reference.observe returned Observation { view, .. }
    and last Selection.paired(chooser, active, second) returned paired
    and is_reference(options, active, of_standby, View { selection: chosen, standby }, view)
    and identical((chooser, second), (view.selection, view.standby))
    and last Selection.target(applied, to) returned _
    and identical(applied, view.selection)
    and identical(to, active.pairing(paired))
}

// Rules 1, 2 and 5 of NOTES.md, as they stand by the latest snapshots.
spec fn has_seen_ready(options: Options) -> Bool {
  policy = options.policy
  last Selection.target returned target
    and last Reference.observe returned Observation { view: View { standby, .. }, .. }
    and last Selection.paired returned paired
    and standby.state == :running
    and (every id, _ in target.files { standby.pairing(paired).files.has(id) })
    and micros_to_load(target, standby.pairing(paired), policy) <= policy.max_load.micros()
}

fn check(options: Options) -> u8 {
  claim if succeeds {
    has_read_twins(options) and result == if has_seen_ready(options) { 0 } else { 1 }
  }

  // READY is printed just when the exit code says so, and never ahead of the evidence.
  claim if succeeds {
    last io.write_stdout(text) returned _ and (text == "READY\n".bytes) == (result == 0)
  }

  claim before io.write_stdout(text) {
    if text == "READY\n".bytes { has_read_twins(options) and has_seen_ready(options) }
  }

  // Nothing that was read before a warmup counts as the latest.
  claim if succeeds {
    after warmup.run returned _ {
      twins.observe_standby returned _
        and selection.read returned _
        and if options.active is :live(_) {
          twins.observe_active returned _
        } else {
          survey.reconcile returned _
        }
    }
  }

  // The cures that are reported compare the standby before the warmup with the standby after it.
  claim before warmup.run(_, _, _) {
    twins.observe_standby.calls.size == 1
      and Reference.observe.calls.size == 1
      and Selection.target.calls.size == 1
      and has_read_twins(options)
  }

  claim never uses cures.effects except [find_effects]
  claim before find_effects(given, _, _, _) {
    warmup.run returned _
      and identical(given, options)
      and twins.observe_standby.calls.size == 2
      and has_read_twins(options)
  }

  claim before find_effects(_, first, _, _) {
    Selection.target.calls.size >= 1
      and identical(Selection.target.calls[0].result, some(first.target))
      and Selection.paired.calls.size >= 1
      and identical(Selection.paired.calls[0].result, some(first.paired))
      and Reference.observe.calls.size == 2
      and identical(Reference.observe.calls[0].result?.view, some(first.view))
  }

  claim before find_effects(_, _, later, _) {
    last Reference.observe returned Observation { view: second, .. }
      and last survey.revisit(_, _, _, given) returned revisited
      and identical((given, revisited), (second, later))
  }

  claim before survey.stamp_files(_, _, _) { warmup.run never called }
  claim before Report.warmup(_, _, shown) {
    last cures.effects returned effects and shown == effects
  }

  // A baseline is read once, and one that's refused stops the check before it has done anything.
  claim baseline.load.calls.size <= 1
  claim if baseline.load failed {
    fails and warmup.run never called and io.write_stdout never called
  }

  // Rule 11 of NOTES.md. Resuming comes after each refusal, and before any measurement.
  claim resume.run.calls.size <= 1
  claim before resume.run(standby, active) {
    options.resume
      and standby.pid == options.standby
      and selection.read returned _
      and twins.observe_standby never called
      and if options.active is :live(pid) {
        active.pid == pid and last Process.state(active) returned state and state != :exited
      } else {
        last baseline.load returned saved and active == saved.process
      }
  }

  claim warmup.run.calls.size <= 1
  claim if options.warmup is none { warmup.run never called }
  claim if succeeds and options.warmup is not none {
    warmup.run called
      or (last Reference.observe returned Observation { view, .. }
        and view.standby.state == :exited)
  }

  claim before warmup.run(_, _, timeout) { timeout == options.warmup_timeout }

  // A warmup that was given the other ID would do to the active process what's meant for its twin.
  claim before warmup.run(line, pid, _) { options.warmup == line and pid == options.standby }

  found = examine(options)
  io.write_stdout(report.verdict(found))
  if found.is_ready { ready_code } else { not_ready_code }
}

fn save(file: cli.File, pid: Pid) {
  // Nothing can fail once the file has been replaced.
  claim succeeds == baseline.save returned _

  active = process.find(pid) else fail ActiveGone { pid }
  saved = survey.record(active) else fail ActiveGone { pid }
  baseline.save(file.path(), saved) catch Refusal(reason) {
    fail Refused { name: file.text(), reason }
  }

  heading = report.heading("Active", pid, saved.snapshot, Kernel.page_size())
  io.write_stdout(heading + "SAVED\n") catch e {
    io.print_error("standby-warm: it was saved, but that couldn't be printed: {e.unquoted()}")
  }
}

fn save_or_check(command: Command) -> u8 {
  match command {
    :check(options) => check(options)
    :save(file, active) => {
      save(file, active)
      0
    }
  }
}

fn main() -> u8 {
  // Apart from the warmup, a save and --resume, nothing is signaled, started or written.
  claim never uses programs except [warmup.run, ProcessControl.signal_exact, Kernel]
  claim never uses files except [files.read, baseline.save, warmup.run, Kernel]
  claim never uses ProcessControl except [ProcessControl.signal_exact]
  claim never uses ProcessControl except [resume.run]
  claim never uses resume.run except [check]
  claim never uses warmup.run except [check]
  claim never uses baseline.save except [save]

  // A twin's file is only opened by the one function that looks out for leases.
  claim never uses Kernel.cached_runs except [survey.add_cached]

  // There's no other way to a verdict. Only a save, and --help inside cli.read, also exit with 0.
  claim result == 2 or any cli.read<Arguments>(_, _, _, _, _) returned arguments {
    if arguments.save is none {
      last check(given) returned code and arguments.ask_for(given) and code == result
    } else {
      result == 0 and baseline.save returned _
    }
  }

  claim check.calls.size + save.calls.size <= 1
  claim result == 2 or (process.find never failed and observe.snapshot_of never failed)
  claim never uses Exit except [cli.read]
  claim never uses Stdout except [check, save, cli.read, cli.report]

  command = command_line.read() catch e {
    _ = cli.report(e)
    return unchecked_code
  }

  save_or_check(command) catch e {
    why: Text = match e {
      ActiveGone(gone) => "the active process, {gone.pid}, is gone"
      Refused(refused) => "{refused.name} {refused.reason.text}"
      Unidentified(file) => "can't tell whether {file.path} is still the file that was saved"
      Unreadable(:garbled(file)) => "a process's {file} file couldn't be understood"
      Unreadable(:kernel_thread) => "a kernel thread can't be compared"
      Unreadable(:thread_of(pid)) => "that's the ID of a thread, whose process is {pid}"
      Unreadable(:hidden(pid)) => "process {pid} is hidden in /proc"
      Unreadable(:no_main_thread(pid)) => "process {pid} can't be read, as its main thread is gone"
      HiddenGroup(group) => "can't see whether the control group {group.name} is frozen"
      io.Error(error) => error.unquoted()
      glue.LibraryError(error) => error.message
    }

    io.report(unchecked_code, "standby-warm: {system.unquoted_line(why)}")
  }
}
