// Compares what was seen of the standby with the active process, as the operator asked.
import ./readiness { Assessment, Policy, Subject, assess, falls_short, micros_to_load }
import ./snapshot { FileId, Snapshot }
import ./survey { View }

// Only `compare` can make one.
pub type Comparison {
  pub readonly active: Snapshot,
  pub readonly view: View,
  pub readonly policy: Policy,
  pub readonly paired: Set<FileId>,  // the optional files that are compared as any other is
  pub readonly target: Snapshot,     // what the standby has to match
  pub readonly assessment: Assessment,
}
  claim identical(@paired, @view.selection.paired(@active, @view.standby))
  claim identical(@target, @view.selection.target(@active.pairing(@paired)))
  claim identical(@assessment, assess(@target, @view.standby.pairing(@paired), @view.now, @policy))
  claim every subject: Subject {
    @assessment.shortfalls.any(shortfall => shortfall.subject() == subject)
      == falls_short(@target, @view.standby.pairing(@paired), @view.now, subject)
  }

// Rules 1, 2 and 5 of NOTES.md.
pub spec fn shows_ready(active: Snapshot, view: View, policy: Policy) -> Bool {
  opaque
  paired = view.selection.paired(active, view.standby)
  target = view.selection.target(active.pairing(paired))
  standby = view.standby.pairing(paired)
  view.standby.state == :running
    and (every id, _ in target.files { standby.files.has(id) })
    and micros_to_load(target, standby, view.now, policy) <= policy.max_load.micros()
}

pub fn compare(take active: Snapshot, take view: View, policy: Policy) -> Comparison {
  claim identical((result.active, result.view, result.policy), (active, view, policy))
  claim result.assessment.is_ready == shows_ready(active, view, policy)

  // A ready standby holds each of the active process's files that isn't ignored.
  claim if result.assessment.is_ready {
    every id, file in active.files {
      if view.selection.keeps(id, file) { view.standby.holds(id) }
    }
  }

  paired = view.selection.paired(active, view.standby)
  target = view.selection.target(active.pairing(paired))
  prove every id, file in active.files {
    identical(active.pairing(paired).files.get(id), some(file))
  }

  assessment = assess(target, view.standby.pairing(paired), view.now, policy)
  Comparison { active, view, policy, paired, target, assessment }
}
