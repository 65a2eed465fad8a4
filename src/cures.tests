import ./comparison { compare }
import ./pages { Cold }
import ./samples { holding, mapped, postcodes, required, streets, usual_policy, with_streets }
import ./snapshot { PrivateMemory }

fn outcomes_of(active: Snapshot, before: View, after: View) -> List<Outcome> {
  effects(compare(active, before, usual_policy()), after).map(effect => effect.outcome)
}

fn requiring(files: [(FileId, List<Text>)], standby: Snapshot) -> View {
  View { selection: Selection { required: required(files), ignored: [] }, standby }
}

fn outcomes(target: Snapshot, before: Snapshot, after: Snapshot) -> List<Outcome> {
  outcomes_of(target, requiring([], before), requiring([], after))
}

fn cold_streets(cold: Cold) -> Shortfall { :cold_file(streets, "/data/streets", cold) }

test "pages that were all loaded are cured, and some of them are a reduction" {
  target = with_streets(:shared)
  expect outcomes(target, with_streets(:swapped), target) == [:cured]
  expect outcomes(target, with_streets(:swapped), holding(streets, mapped("/a", 999, :shared)))
    == [:reduced(cold_streets(Cold { unmapped: 1 }))]
}

test "pages that are cold in a new way aren't cured" {
  target = with_streets(:shared)
  expect outcomes(target, with_streets(:swapped), with_streets(:absent))
    == [:reduced(cold_streets(Cold { absent: 1000 }))]
  expect not is_reduced(
    cold_streets(Cold { absent: 9 }),
    cold_streets(Cold { swapped: 8, from_disk: 8 }),
  )
}

fn is_less_than_9_pages_and_5_reads(absent: Size, from_disk: Size) -> Bool {
  is_reduced(
    cold_streets(Cold { absent: 9, from_disk: 5 }),
    cold_streets(Cold { absent, from_disk }),
  )
}

test is_less_than_9_pages_and_5_reads {
  9, 5  => false
  9, 4  => true
  8, 5  => true
  9, 6  => false
  10, 0 => false
}

test "mapping a missing file cures that, but not its cold pages" {
  expect outcomes(with_streets(:shared), Snapshot {}, with_streets(:absent))
    == [:cured, :not_cured(cold_streets(Cold { absent: 1000 }))]
}

test "a file that two paths required is only cured once the standby holds what both name" {
  before = requiring([(streets, ["/data/link", "/data/streets"])], Snapshot {})
  var after = requiring(
    [(postcodes, ["/data/link"]), (streets, ["/data/streets"])],
    holding(streets, mapped("/data/streets", 0, :absent)),
  )

  expect outcomes_of(Snapshot {}, before, after)
    == [:not_cured(:missing_file(postcodes, "/data/link", false))]
  after.standby.files[postcodes] = mapped("/data/link", 0, :absent)
  expect outcomes_of(Snapshot {}, before, after) == [:cured]
}

test "a required file that's still missing is named by its last path, with any namesake" {
  files: List<(FileId, List<Text>)> = [(streets, ["/data/link", "/data/streets"])]
  replaced = holding(postcodes, mapped("/data/streets (deleted)", 0, :absent))
  expect outcomes_of(Snapshot {}, requiring(files, Snapshot {}), requiring(files, replaced))
    == [:not_cured(:missing_file(streets, "/data/streets", true))]
}

test "opening some of the resources is a reduction" {
  target = Snapshot { resources: Map.of_pairs([("pipe", 3), ("eventfd", 1)]) }
  after = Snapshot { resources: Map.of_pairs([("pipe", 1), ("eventfd", 1)]) }
  expect outcomes(target, Snapshot {}, after) == [:reduced(:unopened("pipe", 2)), :cured]
}

test "a warmup that kills the standby cures nothing" {
  target = Snapshot { ..with_streets(:shared), memory: PrivateMemory { resident: 9 } }
  before = Snapshot {
    ..with_streets(:swapped),
    state: :stopped,
    memory: PrivateMemory { swapped: 9 },
  }

  found = outcomes(target, before, Snapshot { state: :exited })
  expect found == [
    :not_cured(:not_running(:exited)),
    :reduced(cold_streets(Cold { unmapped: 1000 })),
    :not_cured(:cold_memory(Cold { absent: 9, from_disk: 9 })),
  ]
}
