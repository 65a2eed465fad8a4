// Works out which shortfalls a warmup cured.
import ./comparison { Comparison }
import ./readiness { Policy, Shortfall, Subject, assess, falls_short }
import ./snapshot { FileId, Snapshot, bare_path }
import ./selection { Selection }
import ./survey { View }

// The last two hold what's left of the shortfall.
pub type Outcome = cured | reduced(Shortfall) | not_cured(Shortfall)

pub data Effect { before: Shortfall, outcome: Outcome }

// A `--require` path whose file the active process didn't hold, and the files that it named before
// the warmup and after. It's the path that's required, and not the file that it once named.
data Named { path: Text, before: FileId, after: FileId }

// Fewer cold pages or fewer reads are a gain, unless there are more of the other.
fn is_reduced(before: Shortfall, after: Shortfall) -> Bool {
  if before is :unopened(_, lacked) and after is :unopened(_, lacks) { return lacks < lacked }
  fewer_pages = before.cold().total() - after.cold().total()
  fewer_reads = before.cold().from_disk - after.cold().from_disk
  min(fewer_pages, fewer_reads) >= 0 and max(fewer_pages, fewer_reads) > 0
}

fn by_subject(shortfalls: [Shortfall]) -> Map<Subject, Shortfall> {
  claim every shortfall in shortfalls { result.has(shortfall.subject()) }
  claim every subject, _ in result { shortfalls.any(shortfall => shortfall.subject() == subject) }

  var found = Map<Subject, Shortfall>()
  for shortfall in shortfalls { found[shortfall.subject()] = shortfall }
  found
}

fn effect_on(before: Shortfall, left: Map<Subject, Shortfall>) -> Effect {
  after = left.get(before.subject()) else return Effect { before, outcome: :cured }
  Effect {
    before,
    outcome: if is_reduced(before, after) { :reduced(after) } else { :not_cured(after) },
  }
}

// Whether the standby still lacks something that it lacked before the warmup.
spec fn is_left(subject: Subject, target: Snapshot, after: Snapshot, named: [Named]) -> Bool {
  if subject is :file(id) and named.any(each => each.before == id) {
    named.any(each => each.before == id and not after.files.has(each.after))
  } else {
    falls_short(target, after, subject)
  }
}

// Returns what the standby lacks afterward, by the subject that each had before.
fn what_is_left(
  target: Snapshot,
  after: Snapshot,
  named: [Named],
  policy: Policy,
) -> Map<Subject, Shortfall> {
  claim every subject: Subject {
    result.has(subject) == is_left(subject, target, after, named)
  }

  var left = by_subject(assess(target, after, policy).shortfalls)
  for at, each in named {
    invariant every subject: Subject {
      left.has(subject)
        == (falls_short(target, after, subject)
          and not named[..at].any(done => subject == :file(done.before)))
    }

    _ = left.swap_remove(:file(each.before))
  }

  spec others = left
  for at, each in named {
    invariant every subject: Subject {
      left.has(subject)
        == (others.has(subject)
          or named[..at].any(
            done => subject == :file(done.before) and not after.files.has(done.after)
          ))
    }

    if after.files.has(each.after) { continue }
    has_namesake = after.files.any((_, file) => bare_path(file.path) == bare_path(each.path))
    left[:file(each.before)] = :missing_file(each.after, each.path, has_namesake)
  }

  left
}

// Both snapshots of the standby are held against the one target. Otherwise a shortfall would look
// cured when the active process had merely let go of something.
fn effects(
  target: Snapshot,
  before: Snapshot,
  after: Snapshot,
  named: [Named],
  policy: Policy,
) -> List<Effect> {
  // There's an effect for each thing that the standby lacked before, and for nothing else.
  claim every subject: Subject {
    result.any(effect => effect.before.subject() == subject) == falls_short(target, before, subject)
  }

  claim result.map(effect => effect.before) == assess(target, before, policy).shortfalls

  // It's cured just when the standby no longer lacks that.
  claim every effect in result {
    (effect.outcome is :cured) == not is_left(effect.before.subject(), target, after, named)
  }

  // Nobody is told that the standby is running again, or has a file now, unless it's so.
  claim every effect in result {
    if effect.outcome is :cured and effect.before is :not_running(_) { after.state == :running }
  }

  claim every effect in result {
    if effect.outcome is :cured and effect.before is :missing_file(id, _, _) {
      (after.files.has(id) or named.any(each => each.before == id))
        and named.all(each => each.before != id or after.files.has(each.after))
    }
  }

  left = what_is_left(target, after, named, policy)
  assess(target, before, policy).shortfalls.map(shortfall => effect_on(shortfall, left))
}

// Returns each --require whose file the active process didn't hold before the warmup.
fn only_required(before: Comparison, after: Selection) -> List<Named> {
  claim every each in result { not before.active.holds(each.before) }
  claim every each in result {
    any at, (path, id) in before.view.selection.named {
      each.path == path and each.before == id and after.named.get(at)?.1 == each.after
    }
  }

  var named = List<Named>()
  for at, (path, id) in before.view.selection.named {
    if before.active.holds(id) { continue }
    named.push(Named { path, before: id, after: after.named[at].1 })
  }

  named
}

// A required file is compared as one, even if it's a device or a memfd.
fn with_named(paired: Set<FileId>, named: [Named]) -> Set<FileId> {
  claim every id: FileId {
    result.has(id) == (paired.has(id) or named.any(each => each.after == id))
  }

  paired.union(Set.of(named.map(each => each.after)))
}

pub fn after_warmup(earlier: Comparison, later: View) -> List<Effect> {
  claim before effects(target, first, second, named, _) {
    last only_required(from, to) returned listed
      and identical((from, to, listed), (earlier, later.selection, named))
      and identical(target, earlier.target)
      and identical(first, earlier.view.standby.pairing(earlier.paired))
      and last with_named(paired, added) returned all_paired
      and identical((paired, added), (earlier.paired, named))
      and identical(second, later.standby.pairing(all_paired))
  }

  named = only_required(earlier, later.selection)
  effects(
    earlier.target,
    earlier.view.standby.pairing(earlier.paired),
    later.standby.pairing(with_named(earlier.paired, named)),
    named,
    earlier.policy,
  )
}
