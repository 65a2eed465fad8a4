// Shows that counting bits, a block at a time, is the same as looking at each page.
part of pages

// Whether these bits are the pages of a block that some span covers.
spec fn shows_spans(bits: u64, index: Int, spans: [Span]) -> Bool {
  every bit in 0..64 {
    has_bit(bits, bit) == any span in spans { span.first <= index * 64 + bit < span.end }
  }
}

spec fn ColdBits.get(self, count: Count) -> u64 {
  match count {
    :swapped => @swapped
    :absent => @absent
    :unmapped => @unmapped
    :evicted => @evicted
    :from_disk => @from_disk
  }
}

// The blocks that the active process has nothing in add nothing to any count.
proof fn skip_gap(active: FilePages, standby: FilePages, now: FileNow, first: Int, end: Int) {
  require 0 <= first <= end
  require every index, _ in active.blocks { index < first or index >= end }
  claim every count: Count {
    count_between(active, standby, now, count, 0, end * 64)
      == count_between(active, standby, now, count, 0, first * 64)
  }

  prove every count: Count {
    count_between(active, standby, now, count, first * 64, end * 64) == 0
  }
}

proof fn ones_are_counted(word: u64) {
  claim word.count_ones() == range_list(0, 64).count(bit => has_bit(word, bit))
}

proof fn block_is_counted(
  active: FilePages,
  standby: FilePages,
  now: FileNow,
  count: Count,
  index: Int,
  word: u64,
) {
  require index >= 0
  require every bit in 0..64 {
    has_bit(word, bit) == counts_as(active, standby, now, index * 64 + bit, count)
  }

  claim count_between(active, standby, now, count, 0, index * 64 + 64)
    == count_between(active, standby, now, count, 0, index * 64) + word.count_ones()

  ones_are_counted(word)
  prove count_between(active, standby, now, count, index * 64, index * 64 + 64) == word.count_ones()
}

// One iteration of `cold_pages`, which skips from block `next` to block `index` and counts that.
proof fn block_is_added(
  active: FilePages,
  standby: FilePages,
  now: FileNow,
  next: Int,
  index: Int,
  bits: ColdBits,
) {
  require 0 <= next <= index
  require every other, _ in active.blocks { other < next or other >= index }
  require every count: Count {
    every bit in 0..64 {
      has_bit(bits.get(count), bit) == counts_as(active, standby, now, index * 64 + bit, count)
    }
  }

  claim every count: Count {
    count_between(active, standby, now, count, 0, index * 64 + 64)
      == count_between(active, standby, now, count, 0, next * 64) + bits.get(count).count_ones()
  } by {
    skip_gap(active, standby, now, next, index)
    block_is_counted(active, standby, now, count, index, bits.get(count))
  }
}

pub proof fn no_cold_page_is_missed(active: FilePages, standby: FilePages, now: FileNow) {
  claim (count_all(active, standby, now, :swapped)
        + count_all(active, standby, now, :absent)
        + count_all(active, standby, now, :unmapped)
        + count_all(active, standby, now, :evicted)
      == 0)
    == is_warm(active, standby, now)
  claim if is_warm(active, standby, now) { count_all(active, standby, now, :from_disk) == 0 }

  prove every count: Count {
    (count_all(active, standby, now, count) == 0)
      == every page: Int { not counts_as(active, standby, now, page, count) }
  }
}
