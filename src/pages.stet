// The pages of one file as one process has them. They're kept by their place in the file, and no
// address is stored, so two processes pair up however each has laid the file out.

pub type PageState =
  | absent
  | shared  // in memory, as the page cache's own page
  | copied  // in memory, as the process's private copy
  | swapped

// What a standby lacks of the pages that its twin has in memory. All are counts of pages.
pub data Cold {
  swapped: Size = 0,
  absent: Size = 0,  // mapped, but not in the standby's page tables
  unmapped: Size = 0,
  from_disk: Size = 0,  // those of the above that aren't known to be in the page cache
}

pub fn Cold.total(self) -> Int { @swapped + @absent + @unmapped }

const block_pages = 64

// A bit for each of 64 pages. A page that's mapped more than once may be in several of these.
data Block { shared: u64 = 0, copied: u64 = 0, swapped: u64 = 0 }

data Span { first: Size, end: Size }

// Mappings are kept as spans and not as bits, since one may be terabytes long and nearly empty.
pub type FilePages { spans: List<Span> = [], blocks: Map<Int, Block> = Map() }

pub fn FilePages.new() -> FilePages { FilePages {} }

// Records a mapping of the file's pages from `first` up to `end`.
pub fn FilePages.add_mapping(edit self, first: Size, end: Size) { @spans.push(Span { first, end }) }

pub fn FilePages.mark(edit self, page: Size, state: PageState) {
  index = page / block_pages
  bit = u64(1) << (page % block_pages)
  match state {
    :absent => {}
    :shared => @blocks.get_or_insert(index, Block {}).shared |= bit
    :copied => @blocks.get_or_insert(index, Block {}).copied |= bit
    :swapped => @blocks.get_or_insert(index, Block {}).swapped |= bit
  }
}

fn Block.resident(self) -> u64 { @shared | @copied }

pub fn FilePages.resident_count(self) -> Int {
  var count = 0
  for _, block in @blocks { count += block.resident().count_ones() }
  count
}

fn low_bits(count: Int) -> u64 {
  if count <= 0 { 0 } else if count >= 64 { u64.max_value() } else { (u64(1) << count) - 1 }
}

// Returns which pages are mapped in each of these blocks, whose indexes are in rising order.
fn FilePages.mapped_bits(self, indexes: [Int]) -> List<u64> {
  var bits = List.filled(indexes.size, u64(0))
  for span in @spans {
    var at = indexes.partition_point(index => index < span.first / block_pages)
    while at < indexes.size and indexes[at] * block_pages < span.end {
      start = indexes[at] * block_pages
      bits[at] |= low_bits(span.end - start) & ~low_bits(span.first - start)
      at += 1
    }
  }

  bits
}

// A Cold for one block, with a bit for each page.
data ColdBits { swapped: u64, absent: u64, unmapped: u64, from_disk: u64 }

fn cold_bits(active: Block, standby: Block, mapped: u64) -> ColdBits {
  spec cold = result.swapped | result.absent | result.unmapped

  // A page is cold just when the active process has it in memory, and the standby doesn't, or has
  // a copy of it in swap.
  claim cold
    == (active.shared | active.copied) & (~(standby.shared | standby.copied) | standby.swapped)

  // No page is counted twice.
  claim (result.swapped & result.absent) == 0
  claim ((result.swapped | result.absent) & result.unmapped) == 0

  // A cold page is only taken to be quick to load if it's in the page cache and not in swap.
  claim (cold & ~result.from_disk) == (cold & active.shared & ~standby.swapped)
  claim (result.from_disk & ~cold) == 0

  swapped = active.resident() & standby.swapped
  lacking = active.resident() & ~standby.resident() & ~standby.swapped
  ColdBits {
    swapped,
    absent: lacking & mapped,
    unmapped: lacking & ~mapped,
    from_disk: swapped | (lacking & ~active.shared),
  }
}

// Counts the pages of a file that the active process has in memory and the standby doesn't.
pub fn cold_pages(active: FilePages, standby: FilePages) -> Cold {
  indexes = active.blocks.keys().sorted()
  mapped = standby.mapped_bits(indexes)
  var cold = Cold {}
  for at, index in indexes {
    wanted = active.blocks.get(index) else panic("each index is one of the map's keys")
    bits = cold_bits(wanted, standby.blocks.get(index) else Block {}, mapped[at])
    cold.swapped += bits.swapped.count_ones()
    cold.absent += bits.absent.count_ones()
    cold.unmapped += bits.unmapped.count_ones()
    cold.from_disk += bits.from_disk.count_ones()
  }

  cold
}
