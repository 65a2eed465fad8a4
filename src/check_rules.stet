// The terms of the claims about a check. They look at the calls that it has made so far.
part of check

// Whether `active` is the latest snapshot of the active process, or is from the baseline that was
// given, and `view` is what was seen of the standby, made fit for any such baseline.
spec fn is_reference(
  options: Options,
  active: Snapshot,
  standby: Process?,
  seen: View,
  view: View,
) -> Bool {
  if options.active is :saved(file, limit) {
    last baseline.load(path, against, max_age) returned saved
      and path == file.path()
      and identical((against, max_age, active), (standby, limit, saved.snapshot))
      and last survey.against_baseline(to, of, given) returned fitted
      and identical((to, of, given, fitted), (saved, standby, seen, view))
  } else {
    last twins.observe_active(of) returned live
      and options.active is :live(pid)
      and of.pid == pid
      and identical((active, view), (live, seen))
  }
}

// Whether the latest snapshots are of the twins that the options name, each in its own role, and
// they were compared, with the operator's changes and at the costs that were given.
spec fn has_read_twins(options: Options) -> Bool {
  last twins.observe_standby(of_standby) returned standby
    and (of_standby?.pid == options.standby
      or (of_standby is none and process.find(options.standby) returned none))
    and last selection.read(required, ignored) returned chosen
    and identical((required, ignored), (options.required[..], options.ignored[..]))
    and last compare(active, view, policy) returned _
    and policy == options.policy
    and is_reference(options, active, of_standby, View { selection: chosen, standby }, view)
}

// Whether the standby is ready by the latest snapshots.
spec fn has_seen_ready(options: Options) -> Bool {
  last compare(active, view, _) returned _ and shows_ready(active, view, options.policy)
}

// Whether the standby has been read just once, and this is the one comparison that was made.
spec fn has_measured_once(comparison: Comparison) -> Bool {
  twins.observe_standby.calls.size == 1
    and compare.calls.size == 1
    and identical(compare.calls[0].result, some(comparison))
}

// Whether all that a comparison rests on has been read, apart from a baseline.
spec fn has_looked_again(options: Options) -> Bool {
  twins.observe_standby returned _ and selection.read returned _ and match options.active {
    :live(_) => twins.observe_active returned _
    :saved(_, _) => survey.against_baseline returned _
  }
}

// Resuming has to be asked for, and comes after each refusal and before any measurement.
spec fn may_resume(options: Options, standby: Process, active: Process) -> Bool {
  options.resume
    and standby.pid == options.standby
    and selection.read returned _
    and twins.observe_standby never called
    and match options.active {
      :live(pid) =>
        active.pid == pid and last Process.state(active) returned state and state != :exited
      :saved(_, _) => last baseline.load returned saved and active == saved.process
    }
}
