// Finds the twins and looks at them. All that differs between a live check and one against a
// baseline is in the methods of `Reference`.
import ./baseline { Baseline, Refusal, Refused }
import ./kernel { Kernel, Stamp }
import ./observe
import ./options { Options }
import ./process { Pid, Process }
import ./report
import ./selection
import ./snapshot { FileId, Snapshot }
import ./survey { View }

// With no active process, there's nothing to compare a standby with.
pub data ActiveGone { pid: Pid }

pub ActiveGone is Shown {
  fn text(self) -> Text { "the active process, {@pid}, is gone" }
}

// What the standby is held against.
pub type Reference = live(Process) | saved(Baseline)

// Each twin is found once, so that a later process with the same ID isn't taken for it.
pub data Twins { active: Reference, standby: Process? }

pub fn find_twins(options: Options) -> Twins {
  match options.active {
    :live(pid) => {
      (active, standby) = (process.find(pid), process.find(options.standby))
      Twins { active: :live(active else fail ActiveGone { pid }), standby }
    }
    :saved(file, max_age) => {
      standby = process.find(options.standby)
      saved = baseline.load(file.path(), standby, max_age) catch Refusal(reason) {
        fail Refused { name: file.text(), reason }
      }

      Twins { active: :saved(saved), standby }
    }
  }
}

fn observe_active(active: Process) -> Snapshot {
  claim if succeeds { result.state != :exited }
  claim if succeeds {
    last observe.snapshot_of(of) returned seen and active == of and identical(result, seen)
  }

  found = observe.snapshot_of(active)
  if found.state == :exited { fail ActiveGone { pid: active.pid } }
  found
}

fn observe_standby(standby: Process?) -> Snapshot {
  claim if succeeds and standby is none { result.state == :exited }
  claim if succeeds and standby is some(process) {
    last observe.snapshot_of(of) returned seen and process == of and identical(result, seen)
  }

  observe.snapshot_of(standby else return Snapshot { state: :exited })
}

fn observe_view(standby: Process?, options: Options) -> View {
  View {
    selection: selection.read(options.required, options.ignored),
    standby: observe_standby(standby),
  }
}

// What was seen of both twins at one time. `heading` is the report's line on the active one.
pub data Observation { active: Snapshot, heading: Text, view: View }

pub fn Reference.observe(self, standby: Process?, options: Options) -> Observation {
  match self {
    :live(process) => {
      active = observe_active(process)
      heading = report.heading("Active", process.pid, active, Kernel.page_size())
      Observation { active, heading, view: observe_view(standby, options) }
    }
    :saved(saved) => Observation {
      active: saved.snapshot,
      heading: report.baseline_heading(saved, Kernel.page_size()),
      view: survey.against_baseline(saved, standby, observe_view(standby, options)),
    }
  }
}

// Returns the process that --resume has to leave alone, or none if a live twin has exited.
pub fn Reference.process_to_spare(self) -> Process? {
  match self {
    :live(process) => if process.state() == :exited { none } else { process }
    :saved(saved) => saved.process
  }
}

// Returns what will tell these of its files from later ones. `held` is its latest snapshot.
pub fn Reference.stamps(self, ids: [FileId], held: Snapshot) -> Map<FileId, Stamp> {
  match self {
    :live(process) => survey.stamp_files(ids, process, held)
    :saved(saved) => Map.of_pairs(ids.filter_map(id => (id, try saved.stamps.get(id))))
  }
}
