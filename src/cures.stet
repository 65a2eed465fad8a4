// Works out which shortfalls a warmup cured.
import ./readiness { Policy, Shortfall, Subject, assess, falls_short }
import ./snapshot { Snapshot }

// The last two hold what's left of the shortfall.
pub type Outcome = cured | reduced(Shortfall) | not_cured(Shortfall)

pub data Effect { before: Shortfall, outcome: Outcome }

// Fewer cold pages or fewer reads are a gain, unless there are more of the other.
fn is_reduced(before: Shortfall, after: Shortfall) -> Bool {
  if before is :unopened(_, lacked) and after is :unopened(_, lacks) { return lacks < lacked }
  fewer_pages = before.cold().total() - after.cold().total()
  fewer_reads = before.cold().from_disk - after.cold().from_disk
  min(fewer_pages, fewer_reads) >= 0 and max(fewer_pages, fewer_reads) > 0
}

fn by_subject(shortfalls: [Shortfall]) -> Map<Subject, Shortfall> {
  claim every shortfall in shortfalls { result.has(shortfall.subject()) }
  claim every subject, _ in result { shortfalls.any(shortfall => shortfall.subject() == subject) }

  var found = Map<Subject, Shortfall>()
  for shortfall in shortfalls { found[shortfall.subject()] = shortfall }
  found
}

fn effect_on(before: Shortfall, left: Map<Subject, Shortfall>) -> Effect {
  after = left.get(before.subject()) else return Effect { before, outcome: :cured }
  Effect {
    before,
    outcome: if is_reduced(before, after) { :reduced(after) } else { :not_cured(after) },
  }
}

fn compare(before: [Shortfall], after: [Shortfall]) -> List<Effect> {
  claim result.size == before.size
  claim every at, effect in result { effect.before == before[at] }
  claim every effect in result {
    (effect.outcome is :cured) == after.all(left => left.subject() != effect.before.subject())
  }

  left = by_subject(after)
  before.map(shortfall => effect_on(shortfall, left))
}

// Both snapshots of the standby are held against the one target. Otherwise a shortfall would look
// cured when the active process had merely let go of something.
pub fn effects(
  target: Snapshot,
  before: Snapshot,
  after: Snapshot,
  policy: Policy,
) -> List<Effect> {
  // There's an effect for each thing that the standby lacked before, and for nothing else.
  claim every subject: Subject {
    result.any(effect => effect.before.subject() == subject) == falls_short(target, before, subject)
  }

  // It's cured just when the standby no longer lacks that.
  claim every effect in result {
    (effect.outcome is :cured) == not falls_short(target, after, effect.before.subject())
  }

  // Nobody is told that the standby is running again, or has a file now, unless it's so.
  claim every effect in result {
    if effect.outcome is :cured and effect.before is :not_running(_) { after.state == :running }
  }

  claim every effect in result {
    if effect.outcome is :cured and effect.before is :missing_file(id, _, _) { after.files.has(id) }
  }

  compare(assess(target, before, policy).shortfalls, assess(target, after, policy).shortfalls)
}
