// The pages of one file as one process has them. They're kept by their place in the file, and no
// address is stored, so two processes pair up however each has laid the file out.
part proofs/pages

import bytes { Bytes }

pub type PageState =
  | absent
  | shared  // in memory, as the page cache's own page
  | copied  // in memory, as the process's private copy
  | swapped
  | cached  // in the page cache, whether or not the process has it

// What a standby lacks of the pages that its twin has in memory. All are counts of pages.
pub data Cold {
  swapped: Size = 0,
  absent: Size = 0,  // mapped, but not in the standby's page tables
  unmapped: Size = 0,
  evicted: Size = 0,    // not in a baseline's memory, but in the page cache then, and not now
  from_disk: Size = 0,  // those of the above that aren't known to be in the page cache
}

pub fn Cold.total(self) -> Int { @swapped + @absent + @unmapped + @evicted }

const block_pages = 64

// A bit for each of 64 pages. A page that's mapped more than once may be in several of these.
data Block { shared: u64 = 0, copied: u64 = 0, swapped: u64 = 0, cached: u64 = 0 }

data Span { first: Size, end: Size }

// Mappings are kept as spans and not as bits, since one may be terabytes long and nearly empty.
pub type FilePages { spans: List<Span> = [], blocks: Map<Int, Block> = Map() }
  claim every index, _ in @blocks { 0 <= index <= 1 << 50 }

pub FilePages is Bytes

// Which of a file's pages are in the page cache now. Beside a live twin, that's assumed of those
// that the twin shares with it.
pub type Cache = assumed | measured(FilePages)

// What's known of a file as it is now, whichever process holds it.
pub data FileNow {
  cache: Cache = :assumed,
  length: Size? = none,  // in pages, if it was measured. It may have shrunk since they were seen.
}

// The claims see a file through these two, one page at a time.
pub spec fn FilePages.maps(self, page: Int) -> Bool {
  any span in @spans { span.first <= page < span.end }
}

pub spec fn FilePages.has(self, page: Int, state: PageState) -> Bool {
  block = @blocks.get(page / 64) else Block {}
  page >= 0 and match state {
    :absent => false
    :shared => has_bit(block.shared, page % 64)
    :copied => has_bit(block.copied, page % 64)
    :swapped => has_bit(block.swapped, page % 64)
    :cached => has_bit(block.cached, page % 64)
  }
}

pub fn FilePages.new() -> FilePages {
  claim every page: Int, state: PageState { not result.maps(page) and not result.has(page, state) }

  FilePages {}
}

// Records a mapping of the file's pages from `first` up to `end`.
pub fn FilePages.add_mapping(edit self, first: Size, end: Size) {
  claim every page: Int {
    @maps(page) == ((old self).maps(page) or first <= page < end)
  }

  claim every page: Int, state: PageState { @has(page, state) == (old self).has(page, state) }

  @spans.push(Span { first, end })
}

pub fn FilePages.mark(edit self, page: Size, state: PageState) {
  claim state == :absent or @has(page, state)
  claim every other: Int, kind: PageState {
    (other == page and kind == state) or @has(other, kind) == (old self).has(other, kind)
  }

  claim every other: Int { @maps(other) == (old self).maps(other) }

  index = page / block_pages
  bit = u64(1) << (page % block_pages)
  match state {
    :absent => {}
    :shared => @blocks.get_or_insert(index, Block {}).shared |= bit
    :copied => @blocks.get_or_insert(index, Block {}).copied |= bit
    :swapped => @blocks.get_or_insert(index, Block {}).swapped |= bit
    :cached => @blocks.get_or_insert(index, Block {}).cached |= bit
  }
}

fn Block.resident(self) -> u64 { @shared | @copied }

pub fn FilePages.has_marks(self) -> Bool { not @blocks.is_empty() }

pub fn FilePages.resident_count(self) -> Int {
  var count = 0
  for _, block in @blocks { count += block.resident().count_ones() }
  count
}

fn low_bits(count: Int) -> u64 {
  claim every bit in 0..64 { has_bit(result, bit) == (bit < count) }

  if count <= 0 { 0 } else if count >= 64 { u64.max_value() } else { (u64(1) << count) - 1 }
}

// Returns which pages are mapped in each of these blocks, whose indexes are in rising order.
fn FilePages.mapped_bits(self, indexes: [Int]) -> List<u64> {
  proved require indexes.is_sorted()
  claim result.size == indexes.size
  claim every at, index in indexes {
    every bit in 0..64 { has_bit(result[at], bit) == @maps(index * 64 + bit) }
  }

  var bits = List.filled(indexes.size, u64(0))
  for done, span in @spans {
    invariant every i, index in indexes { shows_spans(bits[i], index, @spans[..done]) }

    var at = indexes.partition_point(index => index < span.first / block_pages)
    while at < indexes.size and indexes[at] * block_pages < span.end {
      invariant bits.size == indexes.size and 0 <= at <= indexes.size
      invariant every i in 0..at { shows_spans(bits[i], indexes[i], @spans[..done + 1]) }
      invariant every i in at..indexes.size { shows_spans(bits[i], indexes[i], @spans[..done]) }

      start = indexes[at] * block_pages
      bits[at] |= low_bits(span.end - start) & ~low_bits(span.first - start)
      at += 1
    }
  }

  bits
}

pub spec fn Cache.lacks(self, page: Int) -> Bool {
  self is :measured(found) and not found.has(page, :cached)
}

// Returns the pages of a block that were looked for in the page cache, and not found.
fn Cache.lacking_bits(self, index: Size) -> u64 {
  claim every bit in 0..64 { has_bit(result, bit) == @lacks(index * 64 + bit) }

  match self {
    :assumed => 0
    :measured(found) => ~(found.blocks.get(index) else Block {}).cached
  }
}

// A Cold for one block, with a bit for each page.
data ColdBits { swapped: u64, absent: u64, unmapped: u64, evicted: u64, from_disk: u64 }

fn cold_bits(active: Block, standby: Block, mapped: u64, uncached: u64) -> ColdBits {
  spec cold = result.swapped | result.absent | result.unmapped

  // A page is cold just when the active process has it in memory, and the standby doesn't, or has
  // a copy of it in swap.
  claim cold
    == (active.shared | active.copied) & (~(standby.shared | standby.copied) | standby.swapped)

  // Any other page that was cached is evicted if it's in neither the cache nor the standby's
  // memory.
  claim result.evicted == active.cached & ~cold & uncached & ~(standby.shared | standby.copied)

  // No page is counted twice.
  claim (cold & result.evicted) == 0
  claim (result.swapped & result.absent) == 0
  claim ((result.swapped | result.absent) & result.unmapped) == 0

  // A cold page is only taken to be quick to load if it's in the page cache and not in swap.
  claim (cold & ~result.from_disk) == (cold & active.shared & ~uncached & ~standby.swapped)
  claim (result.from_disk & ~cold) == result.evicted

  swapped = active.resident() & standby.swapped
  lacking = active.resident() & ~standby.resident() & ~standby.swapped
  evicted = active.cached & uncached & ~active.resident() & ~standby.resident()
  ColdBits {
    swapped,
    absent: lacking & mapped,
    unmapped: lacking & ~mapped,
    evicted,
    from_disk: swapped | (lacking & (~active.shared | uncached)) | evicted,
  }
}

fn ColdBits.only(self, kept: u64) -> ColdBits {
  ColdBits {
    swapped: @swapped & kept,
    absent: @absent & kept,
    unmapped: @unmapped & kept,
    evicted: @evicted & kept,
    from_disk: @from_disk & kept,
  }
}

// Returns the pages of a block that aren't known to be past the file's end.
fn bits_in_file(index: Size, length: Size?) -> u64 {
  claim every bit in 0..64 {
    has_bit(result, bit) == not is_past_end(index * 64 + bit, length)
  }

  if length is some(end) { low_bits(end - index * block_pages) } else { u64.max_value() }
}

pub spec fn FilePages.has_in_memory(self, page: Int) -> Bool {
  @has(page, :shared) or @has(page, :copied)
}

// The counts of a Cold.
pub type Count = swapped | absent | unmapped | evicted | from_disk

pub spec fn Cold.get(self, count: Count) -> Int {
  match count {
    :swapped => @swapped
    :absent => @absent
    :unmapped => @unmapped
    :evicted => @evicted
    :from_disk => @from_disk
  }
}

spec fn is_evicted(active: FilePages, standby: FilePages, cache: Cache, page: Int) -> Bool {
  active.has(page, :cached) and cache.lacks(page) and not standby.has_in_memory(page)
}

spec fn is_past_end(page: Int, length: Size?) -> Bool { length is some(end) and page >= end }

// Whether a page belongs in a count. That depends only on whether the file still has it, and on
// what each twin and the cache have at that same offset.
pub spec fn counts_as(
  active: FilePages,
  standby: FilePages,
  now: FileNow,
  page: Int,
  count: Count,
) -> Bool {
  if is_past_end(page, now.length) { return false }
  if not active.has_in_memory(page) {
    return count is :evicted | :from_disk and is_evicted(active, standby, now.cache, page)
  }

  is_swapped = standby.has(page, :swapped)
  is_lacking = not is_swapped and not standby.has_in_memory(page)
  match count {
    :swapped => is_swapped
    :absent => is_lacking and standby.maps(page)
    :unmapped => is_lacking and not standby.maps(page)
    :evicted => false
    :from_disk =>
      is_swapped or is_lacking and (not active.has(page, :shared) or now.cache.lacks(page))
  }
}

spec fn count_between(
  active: FilePages,
  standby: FilePages,
  now: FileNow,
  count: Count,
  first: Int,
  end: Int,
) -> Int {
  range_list(first, end).count(page => counts_as(active, standby, now, page, count))
}

// Looks at every page that a file could have, one by one.
pub spec fn count_all(active: FilePages, standby: FilePages, now: FileNow, count: Count) -> Int {
  count_between(active, standby, now, count, 0, 1 << 57)
}

// Whether the standby could use each page that its twin has in memory, without loading it, and
// each that its twin had in the page cache, without reading it.
pub spec fn is_warm(active: FilePages, standby: FilePages, now: FileNow) -> Bool {
  opaque
  every page: Int {
    is_past_end(page, now.length)
      or if active.has_in_memory(page) {
        standby.has_in_memory(page) and not standby.has(page, :swapped)
      } else {
        not is_evicted(active, standby, now.cache, page)
      }
  }
}

// Counts the pages of a file that the active process has in memory and the standby doesn't, and
// those that have been evicted. Any that the file no longer has are left out.
pub fn cold_pages(active: FilePages, standby: FilePages, now: FileNow) -> Cold {
  claim every count: Count { result.get(count) == count_all(active, standby, now, count) }

  claim (result.total() == 0) == is_warm(active, standby, now)
  claim if result.total() == 0 { result == Cold {} }

  proof no_cold_page_is_missed(active, standby, now)
  indexes = active.blocks.keys().sorted()
  mapped = standby.mapped_bits(indexes)
  var cold = Cold {}
  spec var next = 0
  for at, index in indexes {
    invariant next == if at == 0 { 0 } else { indexes[at - 1] + 1 }
    invariant every count: Count {
      cold.get(count) == count_between(active, standby, now, count, 0, next * 64)
    }

    wanted = active.blocks.get(index) else panic("each index is one of the map's keys")
    bits = cold_bits(
      wanted,
      standby.blocks.get(index) else Block {},
      mapped[at],
      now.cache.lacking_bits(index),
    ).only(bits_in_file(index, now.length))
    prove every count: Count {
      every bit in 0..64 {
        has_bit(bits.get(count), bit) == counts_as(active, standby, now, index * 64 + bit, count)
      }
    } by {
      cases count
    }

    proof block_is_added(active, standby, now, next, index, bits)
    spec next = index + 1
    cold.swapped += bits.swapped.count_ones()
    cold.absent += bits.absent.count_ones()
    cold.unmapped += bits.unmapped.count_ones()
    cold.evicted += bits.evicted.count_ones()
    cold.from_disk += bits.from_disk.count_ones()
  }

  proof skip_gap(active, standby, now, next, 1 << 51)
  cold
}

// Rule 8 of NOTES.md: no page that would have to be read is passed off as only a fault.
pub proof fn only_a_cached_page_is_spared(
  active: FilePages,
  standby: FilePages,
  found: FilePages,
  length: Size?,
) {
  spec now = FileNow { cache: :measured(found), length }
  claim every page: Int, count: Count {
    if counts_as(active, standby, now, page, count) {
      found.has(page, :cached) or counts_as(active, standby, now, page, :from_disk)
    }
  }
}
