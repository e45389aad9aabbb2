part of all_pairs

spec fn Format.rates(self, pair: Pair) -> Bool { @criterion.rates(@genetics, pair) }

spec fn Format.bucket_of(self, merit: Int) -> Int {
  opaque

  (@highest - merit) >> @bucket_bits
}

spec fn Format.entry_for(self, pair: Pair) -> Int {
  opaque

  offset = if @has_merit { (@highest - pair.merit) % (1 << @bucket_bits) } else { 0 }
  joined(joined(offset, pair.first % panel_size, row_bits), pair.second, @parent_bits)
}

spec fn Format.pair_at(self, a: Int, b: Int) -> Pair {
  merit = @criterion.merit(@genetics, a, b)
  if 0 <= a < b <= u32.max_value() and Int.min_value() <= merit <= Int.max_value() {
    Pair { first: u32(a), second: u32(b), merit }
  } else {
    Pair { first: 0, second: 1, merit: 0 }
  }
}

spec fn are_distinct(pairs: [Pair]) -> Bool {
  every j in 0..pairs.size {
    every i in 0..j { pairs[i] != pairs[j] }
  }
}

// These are just the bucket's pairs whose first parent is in that range, once each.
spec fn Format.lists(self, pairs: [Pair], bucket: Int, start: Int, end: Int) -> Bool {
  are_distinct(pairs) and every pair: Pair {
    pairs.has(pair)
      == (@rates(pair) and @bucket_of(pair.merit) == bucket and start <= pair.first < end)
  }
}

spec fn Format.encodes(self, entries: [u32], pairs: [Pair]) -> Bool {
  entries.size == pairs.size and every at, entry in entries { entry == @entry_for(pairs[at]) }
}

spec fn Band.entries_of(self, bucket: Int) -> [u32] {
  start = @starts.get(bucket - @first_bucket) else return []
  end = @starts.get(bucket - @first_bucket + 1) else return []
  if start <= end <= @entries.size { @entries[start..end] } else { [] }
}

spec fn Band.pairs_in(self, bucket: Int) -> [Pair] { @pairs.get(bucket - @first_bucket) else [] }

spec fn Band.sorts(self, format: Format, first: Int) -> Bool {
  (every pair: Pair {
    if format.rates(pair) and first <= pair.first < first + panel_size {
      @first_bucket <= format.bucket_of(pair.merit) < @first_bucket + @starts.size - 1
    }
  })
    and every bucket: Size {
      format.encodes(@entries_of(bucket), @pairs_in(bucket))
        and format.lists(@pairs_in(bucket), bucket, first, first + panel_size)
    }
}

spec fn Band.is_of(self, format: Format, first: Int) -> Bool {
  opaque

  @sorts(format, first)
    and (format.has_merit or are_merits(format.genetics, :potential, first, @potentials))
}

spec fn are_between(least: Int, greatest: Int, rows: [List<Int>]) -> Bool {
  every row in rows {
    every merit in row { least <= merit <= greatest }
  }
}

spec fn Format.count_of(self, row: [Int], bucket: Int) -> Int {
  row.count(merit => @bucket_of(merit) == bucket)
}

spec fn Format.count_in(self, rows: [List<Int>], bucket: Int) -> Int {
  rows.sum(row => @count_of(row, bucket))
}

spec fn room_in(ends: [u32], at: Int) -> Int { (ends.get(at) else 0) - (ends.get(at - 1) else 0) }

spec fn are_rising(ends: [u32]) -> Bool {
  every j in 0..ends.size {
    every i in 0..j { ends[i] <= ends[j] }
  }
}

spec fn no_pairs(count: Int) -> List<List<Pair>> { range_list(0, count).map(_ => []) }

// Each list is at the end of its bucket's room.
spec fn are_stored(
  format: Format,
  entries: [u32],
  starts: [u32],
  ends: [u32],
  lists: [List<Pair>],
) -> Bool {
  opaque

  claim if result { starts.size == ends.size and lists.size == ends.size }

  starts.size == ends.size
    and lists.size == ends.size
    and are_rising(ends)
    and every at, pairs in lists {
      pairs.size <= room_in(ends, at)
        and starts[at] + pairs.size == ends[at]
        and ends[at] <= entries.size
        and every k, pair in pairs { entries[starts[at] + k] == format.entry_for(pair) }
    }
}

// The lists have the band's pairs that come before `a` with `b`.
spec fn are_listed(
  format: Format,
  first: Int,
  first_bucket: Int,
  lists: [List<Pair>],
  a: Int,
  b: Int,
) -> Bool {
  opaque

  (every pairs in lists { are_distinct(pairs) }) and every pair: Pair {
    at = format.bucket_of(pair.merit) - first_bucket
    is_done = format.rates(pair)
      and first <= pair.first
      and (pair.first < a or (pair.first == a and pair.second < b))
    (not is_done or 0 <= at < lists.size)
      and every other, pairs in lists { pairs.has(pair) == (is_done and other == at) }
  }
}

spec fn are_counted(
  format: Format,
  first_bucket: Int,
  lists: [List<Pair>],
  rows: [List<Int>],
  row: [Int],
) -> Bool {
  every at, pairs in lists {
    pairs.size == format.count_in(rows, first_bucket + at) + format.count_of(row, first_bucket + at)
  }
}

proof fn empty_band_is_sorted(band: Band, format: Format, first: Size, merits: [List<Int>]) {
  require are_merits(format.genetics, format.criterion, first, merits),
    every row in merits { row.size == 0 }
  require band.starts.size == 1, every pairs in band.pairs { pairs.size == 0 }
  claim band.sorts(format, first)
}

proof fn nothing_is_placed(
  format: Format,
  first: Size,
  first_bucket: Size,
  entries: [u32],
  ends: [u32],
  lists: [List<Pair>],
) {
  require are_rising(ends), ends.last() == entries.size
  require lists.size == ends.size, every pairs in lists { pairs.size == 0 }
  claim are_stored(format, entries, ends, ends, lists),
    are_listed(format, first, first_bucket, lists, first, 0)
}

proof fn entry_is_made(format: Format, first_bucket: Size, pair: Pair, mask: Int, entry: u32) {
  below = format.highest - (first_bucket << format.bucket_bits) - pair.merit

  require 0 <= below <= Int.max_value(),
    mask == if format.has_merit { (1 << format.bucket_bits) - 1 } else { 0 }
  require entry
    == ((below & mask) << (row_bits + format.parent_bits))
      + ((pair.first % panel_size) << format.parent_bits)
      + pair.second

  claim entry == format.entry_for(pair)

  offset_is_masked(below, first_bucket, format.bucket_bits)
  shifts_add_up(below & mask, row_bits, format.parent_bits)
}

proof fn offset_is_masked(below: Int, bucket: Size, bits: Int) {
  require 0 <= below <= Int.max_value(), 0 <= bits <= 63
  claim below & ((1 << bits) - 1) == (below + (bucket << bits)) % (1 << bits)
}

proof fn bucket_has_room(format: Format, merits: [List<Int>], index: Size, k: Size) {
  require index < merits.size, k < merits[index].size

  bucket = format.bucket_of(merits[index][k])
  claim format.count_in(merits[..index], bucket) + format.count_of(merits[index][..k], bucket)
    < format.count_in(merits, bucket)
}

proof fn one_entry_is_stored(
  format: Format,
  entries: [u32],
  starts: [u32],
  ends: [u32],
  lists: [List<Pair>],
  at: Size,
  pair: Pair,
) {
  require are_stored(format, entries, starts, ends, lists),
    at < lists.size,
    lists[at].size < room_in(ends, at)
  require 0 < starts[at] <= entries.size, 0 <= format.entry_for(pair) <= u32.max_value()

  stored = entries.with_item_at(starts[at] - 1, u32(format.entry_for(pair)))
  (moved, longer) =
    (starts.with_item_at(at, u32(starts[at] - 1)), lists.with_item_at(at, [pair] + lists[at]))
  claim are_stored(format, stored, moved, ends, longer)
}

proof fn one_pair_is_listed(
  format: Format,
  first: Size,
  first_bucket: Size,
  lists: [List<Pair>],
  at: Size,
  pair: Pair,
) {
  require are_listed(format, first, first_bucket, lists, pair.first, pair.second)
  require format.rates(pair),
    first <= pair.first,
    at < lists.size,
    format.bucket_of(pair.merit) == first_bucket + at

  longer = lists.with_item_at(at, [pair] + lists[at])
  claim are_listed(format, first, first_bucket, longer, pair.first, pair.second + 1)
}

proof fn buckets_rise(format: Format, high: Int, low: Int) {
  claim if low <= high { format.bucket_of(high) <= format.bucket_of(low) }
}

proof fn last_bucket_is_empty(format: Format, least: Int, greatest: Int, merits: [List<Int>]) {
  require are_between(least, greatest, merits)
  claim format.count_in(merits, format.bucket_of(least) + 1) == 0
}

proof fn full_band_is_sorted(
  band: Band,
  format: Format,
  first: Size,
  ends: [u32],
  merits: [List<Int>],
) {
  (lists, end) = (band.pairs, first + merits.size)

  require are_stored(format, band.entries, band.starts, ends, lists)
  require are_listed(format, first, band.first_bucket, lists, end, 0)
  require end == min(first + panel_size, format.genetics.genotypes.size)
  require every at, pairs in lists { pairs.size == room_in(ends, at) }
  require lists.last() is some(pairs) and pairs.size == 0

  claim band.sorts(format, first)
}
