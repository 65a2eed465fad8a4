// Works out which shortfalls a warmup cured.
import ./comparison { Comparison }
import ./readiness { HeldPaths, Shortfall, Subject, assess, falls_short, held_paths, missing_file }
import ./selection { Selection }
import ./snapshot { FileId, Snapshot }
import ./survey { View }

// The last two hold what's left of the shortfall.
pub type Outcome = cured | reduced(Shortfall) | not_cured(Shortfall)

pub data Effect { before: Shortfall, outcome: Outcome }

// Fewer cold pages or fewer reads are a gain, unless there are more of the other.
fn is_reduced(before: Shortfall, after: Shortfall) -> Bool {
  if before is :unopened(_, lacked) and after is :unopened(_, lacks) { return lacks < lacked }
  fewer_pages = before.cold().total() - after.cold().total()
  fewer_reads = before.cold().from_disk - after.cold().from_disk
  min(fewer_pages, fewer_reads) >= 0 and max(fewer_pages, fewer_reads) > 0
}

fn by_subject(shortfalls: [Shortfall]) -> Map<Subject, Shortfall> {
  claim every shortfall in shortfalls { result.has(shortfall.subject()) }
  claim every subject, _ in result { shortfalls.any(shortfall => shortfall.subject() == subject) }

  var found = Map<Subject, Shortfall>()
  for shortfall in shortfalls { found[shortfall.subject()] = shortfall }
  found
}

fn effect_on(before: Shortfall, left: Shortfall?) -> Effect {
  after = left else return Effect { before, outcome: :cured }
  Effect {
    before,
    outcome: if is_reduced(before, after) { :reduced(after) } else { :not_cured(after) },
  }
}

// Whether a file was only asked for by `--require`. It's then the paths that are required, and not
// the file that they once named.
spec fn is_only_required(earlier: Comparison, id: FileId) -> Bool {
  earlier.view.selection.required.has(id) and not earlier.active.holds(id)
}

// Whether one of the paths of such a file names the file `now` after the warmup.
spec fn has_become(earlier: Comparison, later: Selection, id: FileId, now: FileId) -> Bool {
  is_only_required(earlier, id)
    and earlier.view.selection.required.get(id) is some(before)
    and later.required.get(now) is some(after)
    and any path in before.paths { after.paths.has(path) }
}

spec fn is_followed_to(earlier: Comparison, later: Selection, now: FileId) -> Bool {
  any id, _ in earlier.view.selection.required { has_become(earlier, later, id, now) }
}

// Whether the standby still lacks something that it lacked before the warmup.
spec fn is_left(subject: Subject, earlier: Comparison, later: View) -> Bool {
  if subject is :file(id) and is_only_required(earlier, id) {
    any now, _ in later.selection.required {
      has_become(earlier, later.selection, id, now) and not later.standby.holds(now)
    }
  } else {
    standby = later.standby.pairing(paired_afterward(earlier, later.selection))
    falls_short(earlier.target, standby, later.now, subject)
  }
}

// Returns the paths by which a file is followed through the warmup, or none if it's the file itself
// that the standby has to hold.
fn followed_paths(earlier: Comparison, id: FileId) -> List<Text>? {
  if earlier.active.holds(id) { none } else { earlier.view.selection.required.get(id)?.paths }
}

// Returns the paths of all the files that are followed.
fn all_followed_paths(earlier: Comparison) -> Set<Text> {
  claim every path: Text {
    result.has(path) == any id, file in earlier.view.selection.required {
      is_only_required(earlier, id) and file.paths.has(path)
    }
  }

  ids = earlier.view.selection.required.keys()
  Set.of(ids.flat_map(id => followed_paths(earlier, id) else []))
}

// What a followed path has come to name is compared as a file, even if it's a device or a memfd.
fn paired_afterward(earlier: Comparison, later: Selection) -> Set<FileId> {
  claim every now: FileId {
    result.has(now) == (earlier.paired.has(now) or is_followed_to(earlier, later, now))
  }

  followed = all_followed_paths(earlier)
  var paired = earlier.paired
  for now, file in later.required {
    invariant every done: FileId {
      paired.has(done)
        == (earlier.paired.has(done)
          or (not _rest.has(done) and is_followed_to(earlier, later, done)))
    }

    is_followed = file.paths.any(path => followed.has(path))
    prove is_followed == is_followed_to(earlier, later, now)
    if is_followed { paired.add(now) }
  }

  paired
}

// Returns a shortfall for each `--require` path whose file the standby doesn't hold.
fn missing_by_path(later: View, held: HeldPaths) -> Map<Text, Shortfall> {
  claim every path: Text {
    result.has(path) == any now, file in later.selection.required {
      file.paths.has(path) and not later.standby.holds(now)
    }
  }

  var missing = Map<Text, Shortfall>()
  for now, file in later.selection.required {
    if later.standby.holds(now) { continue }
    spec others = missing
    for at, path in file.paths {
      invariant every each: Text {
        missing.has(each) == (others.has(each) or file.paths[..at].has(each))
      }

      missing[path] = missing_file(now, path, held)
    }
  }

  missing
}

// What the standby lacks after the warmup.
data Remainder { by_subject: Map<Subject, Shortfall>, by_path: Map<Text, Shortfall> }

// Returns what's left of an earlier shortfall. A followed file gets one line, for the last of its
// paths that's still missing.
fn Remainder.of_subject(self, subject: Subject, earlier: Comparison) -> Shortfall? {
  if subject is :file(id) and followed_paths(earlier, id) is some(paths) {
    return @by_path.get(try paths.last_where(path => @by_path.has(path)))
  }

  @by_subject.get(subject)
}

fn what_is_left(earlier: Comparison, later: View) -> Remainder {
  // Both were read from the same options. A path that had been lost would pass for a cure.
  require later.selection.paths().has_all(earlier.view.selection.paths())
  claim every subject: Subject {
    (result.of_subject(subject, earlier) is not none) == is_left(subject, earlier, later)
  }

  standby = later.standby.pairing(paired_afterward(earlier, later.selection))
  Remainder {
    by_subject: by_subject(assess(earlier.target, standby, later.now, earlier.policy).shortfalls),
    by_path: missing_by_path(later, held_paths(standby)),
  }
}

// Both snapshots of the standby are held against the earlier target. Otherwise a shortfall would
// look cured when the active process had merely let go of something.
pub fn effects(earlier: Comparison, later: View) -> List<Effect> {
  // There's an effect for each thing that the standby lacked before, and for nothing else.
  claim every subject: Subject {
    result.any(effect => effect.before.subject() == subject) == falls_short(
      earlier.target,
      earlier.view.standby.pairing(earlier.paired),
      earlier.view.now,
      subject,
    )
  }

  claim result.map(effect => effect.before) == earlier.assessment.shortfalls

  // It's cured just when the standby no longer lacks that.
  claim every effect in result {
    (effect.outcome is :cured) == not is_left(effect.before.subject(), earlier, later)
  }

  // Nobody is told that the standby is running again, or has a file now, unless it's so.
  claim every effect in result {
    if effect.outcome is :cured and effect.before is :not_running(_) {
      later.standby.state == :running
    }
  }

  claim every effect in result {
    if effect.outcome is :cured and effect.before is :missing_file(id, _, _) {
      (later.standby.holds(id) or is_only_required(earlier, id))
        and every now, _ in later.selection.required {
          if has_become(earlier, later.selection, id, now) { later.standby.holds(now) }
        }
    }
  }

  left = what_is_left(earlier, later)
  earlier.assessment.shortfalls.map(
    before => effect_on(before, left.of_subject(before.subject(), earlier))
  )
}
