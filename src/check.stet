// Checks a standby: resumes it if asked, measures it, warms it up if asked, and gives the verdict.
part check_rules

import io
import ./baseline
import ./comparison { Comparison, compare, shows_ready }
import ./cures
import ./kernel { Kernel }
import ./options { Options }
import ./process { Process }
import ./readiness { Assessment }
import ./report { Report }
import ./resume
import ./selection
import ./snapshot { Snapshot }
import ./survey { View }
import ./twins { Observation, Twins, find_twins }
import ./warmup

// If a twin is gone, this leaves it to the measurement to say so.
fn resume_standby(twins: Twins, options: Options) {
  standby = twins.standby else return
  active = twins.active.process_to_spare() else return

  // A --require that's refused has to fail before anything is resumed.
  _ = selection.read(options.required, options.ignored)
  for attempt in resume.run(standby, active) { io.write_stdout(report.resumption(attempt)) }
}

fn wording_for(options: Options) -> Report {
  Report { policy: options.policy, page_size: Kernel.page_size() }
}

// A comparison of the twins at one time, and the report's lines on it.
data Measurement { comparison: Comparison, text: Text }

fn measure(twins: Twins, options: Options) -> Measurement {
  claim if succeeds {
    result.comparison.assessment.is_ready == has_seen_ready(options)
  }

  claim if succeeds { has_measured_once(result.comparison) }

  // Rule 2 of NOTES.md.
  claim if succeeds and result.comparison.assessment.is_ready and twins.active is :saved(saved) {
    view = result.comparison.view
    every id, file in saved.snapshot.files {
      if view.selection.keeps(id, file) {
        view.standby.holds(id) and survey.was_recognized(saved, id)
      }
    }
  }

  wording = wording_for(options)
  Observation { active, heading, view } = take twins.active.observe(twins.standby, options)
  standby_heading = report.heading("Standby", options.standby, view.standby, wording.page_size)
  comparison = compare(active, view, options.policy)
  text = heading + standby_heading + wording.findings(comparison.assessment)
  Measurement { comparison, text }
}

// Prints the first measurement, what the warmup cured and a second measurement. Returns the latest
// assessment.
fn warm_up(shell_line: Str, first: Measurement, twins: Twins, options: Options) -> Assessment {
  claim warmup.run.calls.size <= 1
  claim if succeeds {
    warmup.run called or first.comparison.view.standby.state == :exited
  }

  // A warmup that was given the other ID would do to the active process what's meant for its twin.
  claim before warmup.run(line, pid, timeout) {
    line == shell_line and pid == options.standby and timeout == options.warmup_timeout
  }

  // The cures that are reported compare the standby before the warmup with the standby after it.
  claim before survey.stamp_files(_, _, _) { warmup.run never called }
  claim before measure(_, _) { warmup.run returned _ }
  claim before cures.effects(earlier, later) {
    identical(earlier, first.comparison)
      and last survey.across_warmup(_, _, _, given) returned fitted
      and last compare returned second
      and has_measured_once(second)
      and identical((given, fitted), (second.view, later))
  }

  claim before Report.warmup(_, _, shown) {
    last cures.effects returned effects and shown == effects
  }

  // Stamping comes ahead of any printing, which may wait while the active process moves on.
  before = first.comparison
  lacked = before.assessment.shortfalls.filter_map(shortfall => shortfall.file())
  stamps = twins.active.stamps(lacked, before.active)
  io.write_stdout(first.text)
  if before.view.standby.state == :exited {
    io.write_stdout("The warmup wasn't run.\n")
    return before.assessment
  }

  status = warmup.run(shell_line, options.standby, options.warmup_timeout)

  // The active process is read again too, since it may have moved on to other files.
  second = measure(twins, options)
  later = survey.across_warmup(before.active, stamps, twins.standby, second.comparison.view)
  effects = cures.effects(before, later)
  io.write_stdout("\n{wording_for(options).warmup(status, effects)}\n{second.text}")
  second.comparison.assessment
}

// Prints the report, and returns whether the standby is ready.
pub fn run(options: Options) -> Bool {
  claim if succeeds {
    has_read_twins(options) and result == has_seen_ready(options)
  }

  // READY is printed just when the result says so, and never ahead of the evidence.
  claim if succeeds {
    last io.write_stdout(text) returned _ and (text == "READY\n".bytes) == result
  }

  claim before io.write_stdout(text) {
    if text == "READY\n".bytes { has_read_twins(options) and has_seen_ready(options) }
  }

  // A baseline is read once, and one that's refused stops the check before it has done anything.
  claim baseline.load.calls.size <= 1
  claim if baseline.load failed {
    fails and warmup.run never called and io.write_stdout never called
  }

  // Rule 11 of NOTES.md.
  claim resume.run.calls.size <= 1
  claim before resume.run(standby, active) { may_resume(options, standby, active) }

  // The warmup is tried just when one was given, between two measurements of the twins.
  claim never uses warmup.run except [warm_up]
  claim never uses cures.effects except [warm_up]
  claim warm_up.calls.size <= 1
  claim if succeeds and options.warmup is not none { warm_up returned _ }
  claim before warm_up(line, first, _, given) {
    options.warmup == line
      and identical(given, options)
      and has_measured_once(first.comparison)
      and has_read_twins(options)
  }

  claim before cures.effects(_, _) { has_read_twins(options) }

  // Nothing that was read before a warmup counts as the latest.
  claim if succeeds {
    after warmup.run returned _ { has_looked_again(options) }
  }

  twins = find_twins(options)
  if options.resume { resume_standby(twins, options) }
  first = measure(twins, options)
  latest = if options.warmup is some(shell_line) {
    warm_up(shell_line, first, twins, options)
  } else {
    io.write_stdout(first.text)
    first.comparison.assessment
  }

  prove has_read_twins(options) and latest.is_ready == has_seen_ready(options)
  io.write_stdout(report.verdict(latest))
  latest.is_ready
}
