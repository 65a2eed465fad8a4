// A run of pages that are mapped and all in one state. They overlap, and cross blocks.
type Place = Int where 0 <= it <= 200
data Run { first: Place, size: Place, state: PageState }

fn pages_of(runs: [Run]) -> FilePages {
  var pages = FilePages.new()
  for run in runs {
    pages.add_mapping(run.first, run.first + run.size)
    for page in run.first..run.first + run.size { pages.mark(page, run.state) }
  }

  pages
}

fn states_at(runs: [Run], page: Int) -> List<PageState> {
  runs.filter(run => run.first <= page < run.first + run.size).map(run => run.state)
}

test "the counts agree with a look at each page" (active: List<Run>, standby: List<Run>) {
  var expected = Cold {}, resident = 0
  for page in 0..400 {
    wanted = states_at(active, page)
    held = states_at(standby, page)
    if not wanted.has(:shared) and not wanted.has(:copied) { continue }
    resident += 1
    if held.has(:swapped) {
      expected.swapped += 1
      expected.from_disk += 1
    } else if not held.has(:shared) and not held.has(:copied) {
      if held.is_empty() { expected.unmapped += 1 } else { expected.absent += 1 }
      if not wanted.has(:shared) { expected.from_disk += 1 }
    }
  }

  expect cold_pages(pages_of(active), pages_of(standby), FileNow {}) == expected
  expect pages_of(active).resident_count() == resident
}

test "a measured cache adds reads and evicted pages to the counts" (
  active: List<Run>,
  standby: List<Run>,
  cache: List<Run>,
) {
  var expected = cold_pages(pages_of(active), pages_of(standby), FileNow {})
  for page in 0..400 {
    if not states_at(cache, page).is_empty() { continue }
    saved = states_at(active, page)
    held = states_at(standby, page)
    is_held = held.has(:shared) or held.has(:copied)
    is_cold = (saved.has(:shared) or saved.has(:copied)) and (held.has(:swapped) or not is_held)
    if is_cold and saved.has(:shared) and not held.has(:swapped) { expected.from_disk += 1 }
    if not is_cold and saved.has(:cached) and not is_held {
      expected.evicted += 1
      expected.from_disk += 1
    }
  }

  found = pages_of(cache.map(run => Run { ..run, state: :cached }))
  expect cold_pages(pages_of(active), pages_of(standby), FileNow { cache: :measured(found) })
    == expected
}

test "as many pages from another part of the file don't make a standby warm" {
  active = pages_of([Run { first: 0, size: 100, state: :shared }])
  standby = pages_of([
    Run { first: 70, size: 30, state: :absent },
    Run { first: 100, size: 100, state: :shared },
  ])

  expect cold_pages(active, standby, FileNow {}) == Cold { absent: 30, unmapped: 70 }
}

test "a huge mapping costs nothing for its empty pages" {
  var active = FilePages.new(), standby = FilePages.new()
  active.mark((1 << 50) - 1, :shared)
  active.mark(1 << 50, :shared)
  standby.add_mapping(0, 1 << 50)
  expect cold_pages(active, standby, FileNow {}) == Cold { absent: 1, unmapped: 1 }
}
