part of all_pairs

pub spec fn Ranking.is_of(self, genetics: Genetics) -> Bool {
  identical(@format.genetics, genetics)
}

pub spec fn Ranking.has(self, page: Page) -> Bool {
  gives(@format, @bands, @large_buckets, @keys, page)
}

pub spec fn pairs_in(pages: [Page]) -> List<Pair> { pages.flat_map(page => page.pairs) }

// Each page's rank is how many pairs come before it.
pub spec fn are_numbered(pages: [Page]) -> Bool {
  every at, page in pages { page.rank == pairs_in(pages[..at]).size }
}

// It's the same two parents as `ranked`.
pub spec fn has_potential_of(genetics: Genetics, pair: Pair, ranked: Pair) -> Bool {
  pair.is_of(ranked.first, ranked.second) and pair.is_rated_by_potential(genetics)
}

spec fn are_bands_of(format: Format, bands: [Band]) -> Bool {
  opaque

  bands.size == format.genetics.genotypes.size.ceil_div(panel_size)
    and every at, band in bands { band.is_of(format, at * panel_size) }
}

spec fn suits(keys: KeyLayout?, format: Format) -> Bool {
  if keys is some(layout) {
    layout.is_of(format.genetics, format.bucket_bits, format.parent_bits)
  }
}

spec fn Sorted.pairs_by(self, layout: KeyLayout?) -> [Pair] {
  match self {
    :pairs(pairs) => pairs
    :keys(keys, top) => if layout is some(known) { known.pairs_for(keys, top) } else { [] }
  }
}

// The page's source has its pairs.
spec fn gives(
  format: Format,
  bands: [Band],
  large: [Sorted],
  keys: KeyLayout?,
  page: Page,
) -> Bool {
  (every pair in page.pairs { format.rates(pair) }) and match page.source {
    :buckets(start, end) => start <= end and page.pairs == pairs_from(format, bands, start, end)
    :sorted(index, start, end) => {
      index < large.size
        and start <= end <= large[index].pairs_by(keys).size
        and page.pairs == large[index].pairs_by(keys)[start..end]
    }
  }
}

spec fn entry_count(bands: [Band], bucket: Int) -> Int {
  bands.sum(band => band.entries_of(bucket).size)
}

// A bucket's pairs, a band at a time, and then with the best first.
spec fn listed(bands: [Band], bucket: Int) -> List<Pair> {
  bands.flat_map(band => band.pairs_in(bucket))
}

spec fn bucket_pairs(format: Format, bands: [Band], bucket: Int) -> List<Pair> {
  opaque

  claim if are_bands_of(format, bands) and 0 <= bucket <= max_bucket {
    is_ranked(format.genetics, result)
      and result.size == entry_count(bands, bucket)
      and every pair: Pair {
        result.has(pair) == (format.rates(pair) and format.bucket_of(pair.merit) == bucket)
      }
  }

  if not (are_bands_of(format, bands) and 0 <= bucket <= max_bucket) { return [] }
  proof bands_list_the_bucket(format, bands, bucket, bands.size)
  best_first(format.genetics, listed(bands, bucket))
}

const max_bucket = 1 << 56

// An insertion sort.
spec fn best_first(genetics: Genetics, pairs: [Pair]) -> List<Pair> {
  decreases pairs.size
  claim is_ranked(genetics, result), every pair: Pair { result.has(pair) == pairs.has(pair) }
  claim if are_distinct(pairs) { result.size == pairs.size }

  last = pairs.last() else return []
  rest = best_first(genetics, pairs[..pairs.size - 1])
  if rest.has(last) { return rest }
  at = rest.find_where(pair => outranks(genetics, last, pair)) else rest.size
  rest[..at] + [last] + rest[at..]
}

spec fn pairs_from(format: Format, bands: [Band], start: Int, end: Int) -> List<Pair> {
  decreases end
  claim if are_bands_of(format, bands) and 0 <= start and end <= max_bucket + 1 {
    is_ranked(format.genetics, result) and every pair: Pair {
      result.has(pair) == (format.rates(pair) and start <= format.bucket_of(pair.merit) < end)
    }
  }

  if end <= start or end <= 0 { return [] }
  (above, below) = (pairs_from(format, bands, start, end - 1), bucket_pairs(format, bands, end - 1))
  prove every a in above {
    every b in below {
      a.merit > b.merit or format.bucket_of(a.merit) >= format.bucket_of(b.merit)
    }
  } by {
    buckets_rise(format, b.merit, a.merit)
  }

  above + below
}

proof fn one_more_bucket(format: Format, bands: [Band], start: Size, end: Size) {
  require start <= end
  claim pairs_from(format, bands, start, end + 1)
    == pairs_from(format, bands, start, end) + bucket_pairs(format, bands, end)
  claim pairs_from(format, bands, start, start) == []
}

proof fn buckets_join(format: Format, bands: [Band], middle: Size, end: Int) {
  require middle <= end
  decreases end
  claim pairs_from(format, bands, 0, end)
    == pairs_from(format, bands, 0, middle) + pairs_from(format, bands, middle, end)

  if middle < end { buckets_join(format, bands, middle, end - 1) }
}

proof fn bands_list_the_bucket(format: Format, bands: [Band], bucket: Size, end: Size) {
  require are_bands_of(format, bands), end <= bands.size
  decreases end
  claim format.lists(listed(bands[..end], bucket), bucket, 0, end * panel_size)
  claim listed(bands[..end], bucket).size == entry_count(bands[..end], bucket)
  claim format.genetics.genotypes.size <= bands.size * panel_size

  unfold are_bands_of(format, bands)
  if end == 0 { return }
  bands_list_the_bucket(format, bands, bucket, end - 1)
  prove listed(bands[..end], bucket)
    == listed(bands[..end - 1], bucket) + bands[end - 1].pairs_in(bucket)
}

proof fn all_buckets_are_the_ranking(format: Format, bands: [Band], end: Size) {
  require are_bands_of(format, bands),
    every band in bands { band.first_bucket + band.starts.size - 1 <= end }
  claim every pair: Pair {
    if format.rates(pair) { 0 <= format.bucket_of(pair.merit) < end }
  } by {
    band = bands[pair.first / panel_size]
    prove band.sorts(format, pair.first / panel_size * panel_size)
  }
}

proof fn band_has_potential(
  format: Format,
  bands: [Band],
  first: ParentIndex,
  second: ParentIndex,
) {
  require are_bands_of(format, bands)
  claim if not format.has_merit
      and bands.get(first / panel_size) is some(band)
      and band.potentials.get(first % panel_size) is some(row)
      and row.get(second - first - 1) is some(potential) {
    potential == format.genetics.potential(first, second)
  }
}

// The entry is that pair's, in that band and in the bucket that starts at `top`.
spec fn Format.stands_for(self, band: Int, top: Int, entry: u32, pair: Pair) -> Bool {
  @rates(pair)
    and pair.first / panel_size == band
    and entry == @entry_for(pair)
    and @bucket_of(pair.merit) >= 0
    and top == @highest - (@bucket_of(pair.merit) << @bucket_bits)
}

proof fn entries_stand_for_pairs(format: Format, bands: [Band], band: Size, bucket: Size) {
  require are_bands_of(format, bands), band < bands.size

  (entries, pairs) = (bands[band].entries_of(bucket), bands[band].pairs_in(bucket))
  claim entries.size == pairs.size
  claim every at, entry in entries {
    format.stands_for(band, format.highest - (bucket << format.bucket_bits), entry, pairs[at])
  }

  claim listed(bands[..band + 1], bucket) == listed(bands[..band], bucket) + pairs
}

proof fn offset_is_in_bucket(format: Format, merit: Int) {
  offset = format.highest - (format.bucket_of(merit) << format.bucket_bits) - merit

  require format.bucket_of(merit) >= 0

  claim offset == (format.highest - merit) % (1 << format.bucket_bits),
    0 <= offset < 1 << format.bucket_bits
}

proof fn entry_splits(format: Format, band: Size, top: Int, entry: u32, pair: Pair) {
  bits = format.parent_bits

  require format.stands_for(band, top, entry, pair)

  claim entry % (1 << bits) == pair.second, entry & ((u32(1) << bits) - 1) == pair.second
  claim (entry >> bits) % panel_size == pair.first % panel_size
  claim if format.has_merit { (entry >> bits) / panel_size == top - pair.merit }
  claim Int(entry) >> (row_bits + bits) == (entry >> bits) / panel_size

  offset = if format.has_merit { top - pair.merit } else { 0 }
  offset_is_in_bucket(format, pair.merit)
  joined_splits(joined(offset, pair.first % panel_size, row_bits), pair.second, bits)
}

spec fn key_of(layout: KeyLayout, top: Int, pair: Pair) -> Int {
  layout.key_for(top - pair.merit, pair.first, pair.second)
}

spec fn are_keys_of(layout: KeyLayout, top: Int, keys: [u64], pairs: [Pair]) -> Bool {
  keys.size == pairs.size and every at, key in keys { key == key_of(layout, top, pairs[at]) }
}

proof fn packed_entry_is_key(
  format: Format,
  layout: KeyLayout,
  band: Size,
  bucket: Size,
  entry: u32,
  pair: Pair,
  key: u64,
) {
  top = format.highest - (bucket << format.bucket_bits)

  require Int.min_value() <= top <= Int.max_value()
  require suits(layout, format),
    format.has_merit,
    format.stands_for(band, top, entry, pair),
    layout.is_key_of(band, entry, key)

  claim key == key_of(layout, top, pair)

  entry_splits(format, band, top, entry, pair)
  key_holds_pair(layout, format.genetics, format.bucket_bits, format.parent_bits, top, pair)
}

proof fn sorted_keys_are_the_bucket(
  format: Format,
  bands: [Band],
  layout: KeyLayout,
  bucket: Size,
  top: Int,
  unsorted: [u64],
  keys: [u64],
) {
  require are_bands_of(format, bands),
    suits(layout, format),
    top == format.highest - (bucket << format.bucket_bits)
  require are_keys_of(layout, top, unsorted, listed(bands, bucket)), is_permutation(keys, unsorted)
  require every i in 1..keys.size { keys[i - 1] <= keys[i] }
  claim layout.pairs_for(keys, top) == bucket_pairs(format, bands, bucket)

  (genetics, all, pairs) = (format.genetics, listed(bands, bucket), layout.pairs_for(keys, top))
  bands_list_the_bucket(format, bands, bucket, bands.size)
  prove every at, pair in all {
    is_in_bucket(genetics, format.bucket_bits, top, pair)
      and layout.pair_for(unsorted[at], top) == pair
  } by {
    prove all.has(pair)
    key_holds_pair(layout, genetics, format.bucket_bits, format.parent_bits, top, pair)
  }

  prove layout.pairs_for(unsorted, top) == all
  permutation_map(keys, unsorted, key => layout.pair_for(key, top))
  prove every at, pair in pairs {
    is_in_bucket(genetics, format.bucket_bits, top, pair) and keys[at] == key_of(layout, top, pair)
  } by {
    prove unsorted.has(keys[at])
  }

  prove every j in 0..pairs.size {
    every i in 0..j { not outranks(genetics, pairs[j], pairs[i]) }
  } by {
    keys_are_in_rank_order(
      layout,
      genetics,
      format.bucket_bits,
      format.parent_bits,
      top,
      pairs[j],
      pairs[i],
    )
  }

  sorted_pairs_are_the_bucket(format, bands, bucket, pairs)
}

proof fn sorted_pairs_are_the_bucket(format: Format, bands: [Band], bucket: Size, pairs: [Pair]) {
  require are_bands_of(format, bands),
    is_permutation(pairs, listed(bands, bucket)),
    is_in_order(format.genetics, pairs)
  claim pairs == bucket_pairs(format, bands, bucket)

  bands_list_the_bucket(format, bands, bucket, bands.size)
  there_is_one_ranking(format.genetics, pairs, bucket_pairs(format, bands, bucket))
}

proof fn there_is_one_ranking(genetics: Genetics, a: [Pair], b: [Pair]) {
  require is_ranked(genetics, a),
    is_ranked(genetics, b),
    every pair: Pair { a.has(pair) == b.has(pair) }
  decreases a.size
  claim a == b

  if a.size == 0 { return }

  there_is_one_ranking(genetics, a[1..], b[1..])
}
