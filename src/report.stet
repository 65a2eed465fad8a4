// Words what was found.
import exec
import printf
import time
import ./baseline { Baseline }
import ./cures { Effect }
import ./kernel { PageSize }
import ./pages { Cold }
import ./process { Pid }
import ./readiness { Assessment, Policy, Shortfall }
import ./resume { Attempt }
import ./snapshot { Snapshot, State }

pub data Report { policy: Policy, page_size: PageSize }

// Whoever names a file or a process could otherwise forge a line of the report.
fn safe(name: Str) -> Text { printf.replace_control_chars(name) }

table state_text(state: State) -> Str {
  :running => "running"
  :stopped => "stopped"
  :frozen  => "frozen"
  :exited  => "gone"
}

fn size_text(pages: Int, page_size: PageSize) -> Text {
  printf.format_size(pages * page_size, :binary)
}

fn Report.size(self, pages: Int) -> Text { size_text(pages, @page_size) }

fn holdings(found: Snapshot, page_size: PageSize) -> Text {
  var resident = Int(found.memory.resident)
  for _, file in found.files { resident += file.pages.resident_count() }
  "{found.files.size.with_noun("file", "files")}, {size_text(resident, page_size)} in memory"
}

pub fn heading(role: Str, pid: Pid, found: Snapshot, page_size: PageSize) -> Text {
  if found.state == :exited { return "{role} {pid}: gone\n" }
  "{role} {pid} ({safe(found.name)}): {state_text(found.state)}, {holdings(found, page_size)}\n"
}

pub fn baseline_heading(saved: Baseline, page_size: PageSize) -> Text {
  when = time.Timestamp.of(saved.saved_at.round_down(1s))
  "Baseline of {saved.process.pid} ({safe(saved.snapshot.name)}), saved {when}: "
    + "{holdings(saved.snapshot, page_size)}\n"
}

fn Report.cold_text(self, cold: Cold) -> Text {
  var parts = List<Text>()
  if cold.swapped > 0 { parts.push("{@size(cold.swapped)} swapped out") }
  if cold.absent > 0 { parts.push("{@size(cold.absent)} absent") }
  if cold.unmapped > 0 { parts.push("{@size(cold.unmapped)} not mapped") }
  if cold.evicted > 0 { parts.push("{@size(cold.evicted)} evicted") }
  "{parts.join(", ")} ({@policy.load_time(cold)} to load)"
}

fn Report.describe(self, shortfall: Shortfall) -> Text {
  match shortfall {
    :not_running(state) => "the standby is {state_text(state)}"
    :missing_file(_, path, false) => "missing file {safe(path)}"
    :missing_file(_, path, true) => "missing file {safe(path)}: it holds another of that name"
    :cold_file(_, path, cold) => "cold file {safe(path)}: {@cold_text(cold)}"
    :cold_memory(cold) => "cold private memory: {@cold_text(cold)}"
    :unopened(resource, count) => "not open: {safe(resource)} ({count} fewer)"
  }
}

// Lower ranks are listed first.
fn Report.rank(self, shortfall: Shortfall) -> (Bool, Duration) {
  (not shortfall.is_fatal(), -@policy.load_time(shortfall.cold()))
}

// Lists the shortfalls, worst first, and the time to load them.
pub fn Report.findings(self, found: Assessment) -> Text {
  // A process that's gone lacks everything, and there's no use in listing it all.
  if found.shortfalls.has(:not_running(:exited)) { return "" }

  var text = ""
  for shortfall in found.shortfalls.sorted_by(each => @rank(each)) {
    text.add("  {@describe(shortfall)}\n")
  }

  text + "Estimated loading time: {found.load_time} (the limit is {@policy.max_load})\n"
}

fn ending_text(status: exec.ExitStatus) -> Text {
  match status {
    :exited(0) => "finished"
    :exited(code) => "failed with exit code {code}"
    :killed(signal) => "was killed by signal {signal}"
    :timed_out => "ran out of time, and was stopped"
    :needs_terminal | :too_large | :canceled => "was cut short"
    :not_runnable | :failed(_) => "couldn't be started"
  }
}

pub fn Report.warmup(self, status: exec.ExitStatus, effects: [Effect]) -> Text {
  cured = effects.count(effect => effect.outcome is :cured)
  var text = "The warmup {ending_text(status)}. Shortfalls cured: {cured} of {effects.size}\n"
  for effect in effects.sorted_by(each => @rank(each.before)) {
    text.add(match effect.outcome {
      :cured => "  cured:     {@describe(effect.before)}\n"
      :reduced(left) => "  reduced:   {@describe(left)}\n"
      :not_cured(left) => "  not cured: {@describe(left)}\n"
    })
  }

  text
}

pub fn resumption(attempt: Attempt) -> Text {
  claim result.starts_with("Resumed") == (attempt.outcome == :resumed)
  claim result != "READY\n"

  who = "{attempt.member.pid} ({safe(attempt.member.name)})"
  if attempt.outcome == :resumed { return "Resumed {who}\n" }
  "Not resumed {who}: {attempt.outcome.reason}\n"
}

fn why_not_ready(found: Assessment) -> Text {
  if found.shortfalls.first() is some(:not_running(state)) {
    return "the standby is {state_text(state)}"
  }

  missing = found.shortfalls.count(shortfall => shortfall is :missing_file(_, _, _))
  if missing > 0 {
    "the standby lacks {missing.with_noun("required file", "required files")}"
  } else {
    "loading would take too long"
  }
}

pub fn verdict(found: Assessment) -> Text {
  claim (result == "READY\n") == found.is_ready

  if found.is_ready { "READY\n" } else { "NOT READY: {why_not_ready(found)}\n" }
}
