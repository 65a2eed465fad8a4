import ./samples { postcodes, streets, with_streets }

test is_at_or_below {
  "/data/a", "/data/a"  => true
  "/data/a", "/data"    => true
  "/data/a", "/data/"   => true
  "/data/a", "/"        => true
  "/data/ab", "/data/a" => false
  "/database", "/data"  => false
  "/data", "/data/a"    => false
}

test "an ignored file is left out, even once it's deleted" {
  selection = Selection { required: Map(), ignored: ["/data/streets"] }
  path = each("/data/streets", "/data/streets (deleted)")
  expect selection.target(samples.holding(streets, HeldFile { path })).files.is_empty()
}

test "a deleted file can be ignored by the path that the report gives, and its successor isn't" {
  selection = Selection { required: Map(), ignored: ["/data/streets (deleted)"] }
  expect selection.ignores("/data/streets (deleted)")
  expect not selection.ignores("/data/streets")
}

test "a required file is added, and keeps its pages even if it's ignored too" {
  required = samples.required([(streets, ["streets"]), (postcodes, ["postcodes"])])
  target = Selection { required, ignored: ["/data"] }.target(with_streets(:shared))
  expect target.files.map((_, file) => (file.path, file.pages.resident_count()))
    == [("/data/streets", 1000), ("postcodes", 0)]
}
