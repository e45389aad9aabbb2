// Ranks every pair of parents, in about four bytes a pair.
//
// A band is a panel's pairs with the parents after it. Each band sorts its pairs into buckets by
// merit, while they're in the cache. A bucket is only gathered and sorted when its page is wanted.
part proofs/all_pairs
part proofs/bands
part proofs/pages

import parallel
import sorted/numbers
import ./bit_panels { panel_size }
import ./genetics { Genetics }
import ./potential { Method, Panel }
import ./ranking { Criterion, Pair, is_in_order, is_ranked, merit_of_shares, outranks }
import ./season { ParentIndex }
import ./sort_keys {
  KeyLayout, is_in_bucket, joined, key_holds_pair, keys_are_in_rank_order, joined_splits, row_bits,
  shifts_add_up,
}
import ./scores

// A band's table of buckets stays small, however wrong the sample of merits is.
const max_bucket_bits = 17

// An entry has a pair's second parent in its low bits, and above that its first parent's row in the
// band. If the merit is the potential and there's room, the rest is its offset in its bucket.
type Format {
  criterion: Criterion,
  highest: Int,      // No merit is above this, and bucket 0 begins with it.
  bucket_bits: Int,  // A bucket has 2^bucket_bits merits.
  parent_bits: Int,
  has_merit: Bool,
  genetics: ProofOnly<Genetics>,
} where 0 <= bucket_bits <= 63, 0 <= parent_bits <= 32 - row_bits
  claim @genetics.genotypes.size <= 1 << @parent_bits, not @has_merit or @criterion is :potential

type Band {
  entries: List<u32>,
  first_bucket: Size,
  starts: List<u32>,  // Where each bucket's entries begin, and where the last's end.
  potentials: List<List<Int>>,  // By row, unless the entries have them.
  pairs: ProofOnly<List<List<Pair>>>,  // What the entries stand for, by bucket.
}

// Some pairs in a row, of which the first has that rank, counting from 0.
pub type Page { pub readonly rank: Size, source: Source, pub readonly pairs: ProofOnly<List<Pair>> }

// A bucket that's too large for a page is sorted in advance, and then cut up.
type Source = buckets(start: Size, end: Size) | sorted(bucket: Size, start: Size, end: Size)

// A bucket's pairs, with the best first. `top` is its first merit.
type Sorted = keys(keys: List<u64>, top: Int) | pairs(List<Pair>)

pub type Ranking {
  pub readonly pages: List<Page>,  // They have every pair, once, with the best first.
  format: Format,
  bands: List<Band>,
  large_buckets: List<Sorted>,
  keys: KeyLayout?,
}
  claim are_bands_of(@format, @bands), suits(@keys, @format)
  claim every page in @pages { gives(@format, @bands, @large_buckets, @keys, page) }

// Buckets and pages have about `page_size` pairs.
pub fn Ranking.of(genetics: Genetics, criterion: Criterion, page_size: Size = 4096) -> Ranking {
  require 1 <= page_size <= 1 << 20
  claim result.is_of(genetics), are_numbered(result.pages)

  // The pages have every pair of parents, with its merit, once and in order.
  claim every pair: Pair {
    pairs_in(result.pages).has(pair) == criterion.rates(genetics, pair)
  }

  claim is_ranked(genetics, pairs_in(result.pages))

  method = Method.of(genetics)
  panels = panels_of(genetics, method)
  format = Format.of(genetics, criterion, method, panels, page_size)
  bands = bands_of(genetics, format, method, panels)
  keys = KeyLayout.of(genetics, format.bucket_bits, format.parent_bits)
  var ranking = Ranking { pages: [], format, bands, large_buckets: [], keys }
  ranking.cut_into_pages(genetics, page_size)
  ranking
}

fn panels_of(genetics: Genetics, method: Method) -> List<Panel> {
  proved require method.is_of(genetics)
  claim are_panels_of(genetics, method, result)

  parents = List.filled_by(genetics.genotypes.size, parent => u32(parent))
  parallel.filled_by(parents.size.ceil_div(panel_size), at => {
    method.panel(genetics, parents.chunk_up_to(at, panel_size))
  })
}

fn bands_of(genetics: Genetics, format: Format, method: Method, panels: [Panel]) -> List<Band> {
  proved require identical(format.genetics, genetics), are_panels_of(genetics, method, panels)
  claim result.size == panels.size, every at, band in result { band.is_of(format, at * panel_size) }

  parallel.filled_by(panels.size, at => {
    Band.of(genetics, format, at * panel_size, potentials_of_band(genetics, method, panels, at))
  })
}

// Returns a row for each parent in that panel, with its potential with each later parent.
fn potentials_of_band(
  genetics: Genetics,
  method: Method,
  panels: [Panel],
  own: Size,
) -> List<List<Int>> {
  require own < panels.size
  proved require are_panels_of(genetics, method, panels)
  claim are_merits(genetics, :potential, own * panel_size, result)

  (count, first) = (genetics.genotypes.size, own * panel_size)
  var rows = List.filled_by(min(panel_size, count - first), _ => with_room(count - first))
  var tile = [[0; panel_size]; panel_size]
  for other in own..panels.size {
    invariant every index, row in rows {
      has_potentials(genetics, first + index, other * panel_size, row)
    }

    method.fill(panels[own], panels[other], edit tile)
    end = min(panel_size, count - other * panel_size)
    for index, edit row in rows {
      row.extend(tile[index][(if other == own { index + 1 } else { 0 })..end])
    }
  }

  rows
}

fn with_room(size: Size) -> List<Int> {
  var row = List<Int>()
  row.reserve_exact(size)
  row
}

fn Format.of(
  genetics: Genetics,
  criterion: Criterion,
  method: Method,
  panels: [Panel],
  page_size: Size,
) -> Format {
  proved require are_panels_of(genetics, method, panels)
  claim result.criterion == criterion, identical(result.genetics, genetics)

  count = genetics.genotypes.size
  parent_bits = max(count - 1, 0).bit_width()
  if count == 0 {
    return Format {
      criterion,
      highest: 0,
      bucket_bits: 0,
      parent_bits,
      has_merit: false,
      genetics: proof_only(genetics),
    }
  }

  (lowest, highest) = bounds(genetics, criterion)
  range = if criterion is :potential {
    sampled_range(method, panels, count)
  } else {
    highest - lowest
  }

  bucket_count = ranking.pair_count(count) / page_size + 1
  bucket_bits = max(
    (range / bucket_count).bit_width(),
    (highest - lowest).bit_width() - min(max_bucket_bits, count.bit_width() + 4),
  )
  has_merit = criterion is :potential and bucket_bits + row_bits + parent_bits <= 32
  Format { criterion, highest, bucket_bits, parent_bits, has_merit, genetics: proof_only(genetics) }
}

// Every merit is within these. For potential, they're often several times too far apart.
fn bounds(genetics: Genetics, criterion: Criterion) -> (Int, Int) {
  shares = genetics.genotypes.map(genotype => genotype.share)
  (least, greatest) = (scores.least(shares), scores.greatest(shares))
  if criterion is :potential { return (2 * least.best, 2 * genetics.catalog.ceiling_sum()) }
  (merit_of_shares(criterion, least, least), merit_of_shares(criterion, greatest, greatest))
}

// Returns the range of the potentials in a few tiles, or 0 if there's no full one.
fn sampled_range(method: Method, panels: [Panel], parent_count: Size) -> Size {
  proved require every panel in panels { method.made(panel) }

  var sample = List<Int>(), tile = [[0; panel_size]; panel_size]
  for at in 1..min(parent_count / panel_size, 32) by 2 {
    method.fill(panels[at - 1], panels[at], edit tile)
    for row in tile { sample.extend(row) }
  }

  (sample.max() else 0) - (sample.min() else 0)
}

// `first` is the parent in the band's first row.
fn Band.of(
  genetics: Genetics,
  format: Format,
  first: Size,
  take potentials: List<List<Int>>,
) -> Band {
  proved require identical(format.genetics, genetics), first % panel_size == 0
  proved require are_merits(genetics, :potential, first, potentials)
  claim result.is_of(format, first)

  if format.criterion is :potential {
    band = Band.sorting(format, first, potentials)
    return if format.has_merit { band } else { Band { ..band, potentials } }
  }

  merits =
    List.filled_by(potentials.size, row => merits_after(genetics, format.criterion, first + row))
  Band { ..Band.sorting(format, first, merits), potentials }
}

// Returns the parent's merit with each later one.
fn merits_after(genetics: Genetics, criterion: Criterion, parent: Size) -> List<Int> {
  claim is_row_of(genetics, criterion, parent, result)

  own = genetics.share(u32(parent))
  genetics.genotypes[parent + 1..].map(other => merit_of_shares(criterion, own, other.share))
}

// A counting sort.
fn Band.sorting(format: Format, first: Size, merits: [List<Int>]) -> Band {
  proved require first % panel_size == 0,
    are_merits(format.genetics, format.criterion, first, merits)
  claim result.sorts(format, first)

  var least = Int.max_value(), greatest = Int.min_value()
  for index, row in merits {
    invariant are_between(least, greatest, merits[..index])

    widen(edit least, edit greatest, row)
  }

  if least > greatest {
    empty = Band {
      entries: [],
      first_bucket: 0,
      starts: [0],
      potentials: [],
      pairs: proof_only([[]]),
    }

    proof empty_band_is_sorted(empty, format, first, merits)
    return empty
  }

  first_bucket: Size = (format.highest - greatest) >> format.bucket_bits
  top = format.top_of(first_bucket)
  var starts = bucket_ends(format, first_bucket, ((top - least) >> format.bucket_bits) + 2, merits)
  var entries = List.filled(starts[starts.size - 1], u32(0))
  spec ends = starts
  spec var lists = no_pairs(starts.size)
  proof nothing_is_placed(format, first, first_bucket, entries, ends, lists)

  // Each bucket is filled from its end, which leaves `starts` at its beginning.
  merit_mask = if format.has_merit { (1 << format.bucket_bits) - 1 } else { 0 }
  for index, row in merits {
    invariant are_stored(format, entries, starts, ends, lists)
    invariant are_listed(format, first, first_bucket, lists, first + index, 0)
    invariant are_counted(format, first_bucket, lists, merits[..index], [])

    var place = (index << format.parent_bits) + first + index
    for k, merit in row {
      invariant place == (index << format.parent_bits) + first + index + k
      invariant are_stored(format, entries, starts, ends, lists)
      invariant are_listed(format, first, first_bucket, lists, first + index, first + index + 1 + k)
      invariant are_counted(format, first_bucket, lists, merits[..index], row[..k])

      spec (pair, before) =
        (format.pair_at(first + index, first + index + 1 + k), (entries, starts, lists))
      place += 1
      at = (top - merit) >> format.bucket_bits
      edit start = starts[at]
      start -= 1
      entry = u32((((top - merit) & merit_mask) << (row_bits + format.parent_bits)) + place)
      entries[start] = entry
      spec lists[at] = [pair] + lists[at]
      proof {
        entry_is_made(format, first_bucket, pair, merit_mask, entry)
        bucket_has_room(format, merits, index, k)
        one_entry_is_stored(format, before.0, before.1, ends, before.2, at, pair)
        one_pair_is_listed(format, first, first_bucket, before.2, at, pair)
      }
    }
  }

  band = Band { entries, first_bucket, starts, potentials: [], pairs: proof_only(lists) }
  proof last_bucket_is_empty(format, least, greatest, merits)
  proof full_band_is_sorted(band, format, first, ends, merits)
  band
}

// Returns the bucket's first merit.
inline fn Format.top_of(self, bucket: Size) -> Int {
  claim result == @highest - (bucket << @bucket_bits)
  claim every merit: Int {
    (result - merit) >> @bucket_bits == @bucket_of(merit) - bucket
  }

  @highest - (bucket << @bucket_bits)
}

// Returns where each of that many buckets will end.
fn bucket_ends(format: Format, first_bucket: Size, size: Size, merits: [List<Int>]) -> List<u32> {
  claim result.size == size, are_rising(result)
  claim every at in 0..size {
    room_in(result, at) == format.count_in(merits, first_bucket + at)
  }

  top = format.top_of(first_bucket)
  var ends = List.filled(size, u32(0))
  for index, row in merits {
    for k, merit in row {
      invariant every at, count in ends {
        count
          == format.count_in(merits[..index], first_bucket + at)
            + format.count_of(row[..k], first_bucket + at)
      }

      ends[(top - merit) >> format.bucket_bits] += 1
    }
  }

  spec counts = ends
  for at in 1..size {
    invariant ends.size == size, are_rising(ends.first_items(at))
    invariant every other, count in counts {
      count == if other < at { room_in(ends, other) } else { ends[other] }
    }

    ends[at] += ends[at - 1]
  }

  ends
}

simd fn widen(edit least: Int, edit greatest: Int, numbers: [Int]) {
  claim least <= old least, greatest >= old greatest
  claim every number in numbers { least <= number <= greatest }

  var low = least, high = greatest
  for number in numbers { (low, high) = (min(low, number), max(high, number)) }
  (least, greatest) = (low, high)
}

inline fn Band.entries_in(self, bucket: Size) -> [u32] {
  claim result == @entries_of(bucket)

  at = bucket - @first_bucket
  if at < 0 or at + 1 >= @starts.size { return [] }
  @entries[@starts[at]..@starts[at + 1]]
}

fn bucket_sizes(bands: [Band]) -> List<Int> {
  claim every bucket: Size { (result.get(bucket) else 0) == entry_count(bands, bucket) }
  claim every band in bands { band.first_bucket + band.starts.size - 1 <= result.size }

  var sizes = List<Int>()
  for band in bands {
    end = band.first_bucket + band.starts.size - 1
    sizes.grow_to(end, 0)
    for bucket in band.first_bucket..end { sizes[bucket] += band.entries_in(bucket).size }
  }

  sizes
}

fn Ranking.cut_into_pages(edit self, genetics: Genetics, page_size: Size) {
  proved require @is_of(genetics), @pages.is_empty(), page_size > 0
  claim identical(@format, old @format), are_numbered(@pages), is_ranked(genetics, pairs_in(@pages))
  claim every pair: Pair { pairs_in(@pages).has(pair) == @format.rates(pair) }

  sizes = bucket_sizes(@bands)
  var rank = 0, start = 0
  while start < sizes.size {
    invariant identical(@format, old @format),
      identical(@bands, old @bands),
      0 <= start <= sizes.size
    invariant pairs_in(@pages) == pairs_from(@format, @bands, 0, start)
    invariant are_numbered(@pages), rank == pairs_in(@pages).size

    proof one_more_bucket(@format, @bands, start, start)
    if sizes[start] > 8 * page_size {
      @add_large_bucket(genetics, start, rank, page_size)
      proof buckets_join(@format, @bands, start, start + 1)
      (rank, start) = (rank + sizes[start], start + 1)
      continue
    }

    var size = sizes[start], end = start + 1
    while end < sizes.size and size + sizes[end] <= page_size {
      invariant start < end <= sizes.size, size == pairs_from(@format, @bands, start, end).size

      proof one_more_bucket(@format, @bands, start, end)
      (size, end) = (size + sizes[end], end + 1)
    }

    proof buckets_join(@format, @bands, start, end)
    spec pairs = pairs_from(@format, @bands, start, end)
    if size > 0 {
      @pages.push(Page { rank, source: :buckets(start, end), pairs: proof_only(pairs) })
    }

    (rank, start) = (rank + size, end)
  }

  proof all_buckets_are_the_ranking(@format, @bands, sizes.size)
}

fn Ranking.add_large_bucket(
  edit self,
  genetics: Genetics,
  bucket: Size,
  rank: Size,
  page_size: Size,
) {
  proved require @is_of(genetics),
    are_numbered(@pages),
    rank == pairs_in(@pages).size,
    page_size > 0
  claim identical(@format, old @format), identical(@bands, old @bands), are_numbered(@pages)
  claim pairs_in(@pages) == pairs_in(old @pages) + bucket_pairs(@format, @bands, bucket)

  spec all = bucket_pairs(@format, @bands, bucket)
  sorted = @sorted_bucket(genetics, bucket)
  (size, index) = (sorted.size(), @large_buckets.size)
  @large_buckets.push(sorted)
  var start: Size = 0
  while start < size {
    invariant start <= size,
      are_numbered(@pages),
      pairs_in(@pages) == pairs_in(old @pages) + all[..start]

    end = min(start + page_size, size)
    source = Source.sorted(index, start, end)
    @pages.push(Page { rank: rank + start, source, pairs: proof_only(all[start..end]) })
    start = end
  }
}

fn Sorted.size(self) -> Size {
  match self {
    :keys(keys, _) => keys.size
    :pairs(pairs) => pairs.size
  }
}

pub fn Ranking.pairs_on(self, genetics: Genetics, page: Page) -> List<Pair> {
  proved require @is_of(genetics), @has(page)
  claim result == page.pairs

  var pairs = List<Pair>()
  match page.source {
    :sorted(bucket, start, end) => @add_part(@large_buckets[bucket], start, end, edit pairs)
    :buckets(start, end) => {
      for bucket in start..end {
        invariant pairs == pairs_from(@format, @bands, start, bucket)

        @add_part(@sorted_bucket(genetics, bucket), 0, none, edit pairs)
      }
    }
  }

  pairs
}

fn Ranking.add_part(self, bucket: Sorted, start: Size, end: Size?, edit pairs: List<Pair>) {
  claim start <= (end else bucket.size()) <= bucket.size()
  claim pairs == old pairs + bucket.pairs_by(@keys)[start..(end else bucket.size())]

  match bucket {
    :pairs(all) => pairs.extend(all[start..(end else all.size)])
    :keys(keys, top) => {
      layout = @keys else panic("there are only keys if there's a layout")
      layout.unpack(keys[start..(end else keys.size)], top, edit pairs)
    }
  }
}

// Returns the page's pairs in the same order, but rated by potential, whichever criterion ranked
// them. A merit by any other criterion is never printed.
pub fn Ranking.potentials_on(self, genetics: Genetics, page: Page) -> List<Pair> {
  proved require @is_of(genetics), @has(page)
  claim result.size == page.pairs.size, every pair in result { genetics.has(pair.second) }
  claim every at, pair in result { has_potential_of(genetics, pair, page.pairs[at]) }

  var pairs = @pairs_on(genetics, page)
  if @format.criterion is not :potential {
    for edit pair in pairs { pair.merit = @stored_potential(pair.first, pair.second) }
  } else {
    prove every pair in pairs { pair.is_rated_by_potential(genetics) } by {
      unfold @format.criterion.merit(genetics, pair.first, pair.second)
    }
  }

  pairs
}

fn Ranking.stored_potential(self, first: ParentIndex, second: ParentIndex) -> Int {
  claim @format.has_merit or result == @format.genetics.potential(first, second)

  proof band_has_potential(@format, @bands, first, second)
  @bands[first / panel_size].potentials[first % panel_size][second - first - 1]
}

fn Ranking.sorted_bucket(self, genetics: Genetics, bucket: Size) -> Sorted {
  proved require @is_of(genetics)
  claim result.pairs_by(@keys) == bucket_pairs(@format, @bands, bucket)
  claim result.size() == result.pairs_by(@keys).size

  top = @format.top_of(bucket)
  by_band = @bands.map(band => band.entries_in(bucket))
  for entries in by_band {
    for at in 0..min(entries.size, 128) by 16 { entries.prefetch(at) }
  }

  layout = @keys else return :pairs(@sorted_pairs(genetics, by_band, top, proof_only(bucket)))
  var keys = List.filled(by_band.sum(entries => entries.size), u64(0)), start = 0
  for band, entries in by_band {
    invariant 0 <= start <= keys.size, start == by_band[..band].sum(done => done.size)
    invariant keys.size == by_band.sum(all => all.size)
    invariant are_keys_of(layout, top, keys[..start], listed(@bands[..band], bucket))

    spec (pairs, before) = (@bands[band].pairs_in(bucket), keys[..start])
    proof entries_stand_for_pairs(@format, @bands, band, bucket)
    edit part = keys[start..start + entries.size]
    if @format.has_merit {
      layout.pack_entries(band, entries, edit part)
      prove every at, key in part { key == key_of(layout, top, pairs[at]) } by {
        packed_entry_is_key(@format, layout, band, bucket, entries[at], pairs[at], key)
      }
    } else {
      for at, entry in entries {
        invariant every done in 0..at { part[done] == key_of(layout, top, pairs[done]) }

        part[at] = layout.pack(@pair_in(genetics, band, entry, top, proof_only(pairs[at])), top)
      }
    }

    prove are_keys_of(layout, top, part, pairs)
    start += entries.size
    prove keys[..start] == before + keys[start - entries.size..start]
  }

  spec unsorted = keys
  numbers.sort_u64s(edit keys)
  proof sorted_keys_are_the_bucket(@format, @bands, layout, bucket, top, unsorted, keys)
  :keys(keys, top)
}

// It's for values that are too far apart for keys.
fn Ranking.sorted_pairs(
  self,
  genetics: Genetics,
  by_band: [[u32]],
  top: Int,
  bucket: ProofOnly<Size>,
) -> List<Pair> {
  proved require @is_of(genetics), top == @format.highest - (bucket << @format.bucket_bits)
  proved require by_band.size == @bands.size
  proved require every band, entries in by_band { entries == @bands[band].entries_of(bucket) }
  claim result == bucket_pairs(@format, @bands, bucket)

  var pairs = List<Pair>()
  for band, entries in by_band {
    spec wanted = @bands[band].pairs_in(bucket)
    proof entries_stand_for_pairs(@format, @bands, band, bucket)
    for at, entry in entries {
      invariant pairs == listed(@bands[..band], bucket) + wanted[..at]

      pairs.push(@pair_in(genetics, band, entry, top, proof_only(wanted[at])))
    }
  }

  ranking.sort(genetics, edit pairs)
  proof sorted_pairs_are_the_bucket(@format, @bands, bucket, pairs)
  pairs
}

// `top` is the first merit in the entry's bucket.
fn Ranking.pair_in(
  self,
  genetics: Genetics,
  band: Size,
  entry: u32,
  top: Int,
  pair: ProofOnly<Pair>,
) -> Pair {
  proved require @is_of(genetics), @format.stands_for(band, top, entry, pair)
  claim result == pair

  Format { criterion, parent_bits, has_merit, .. } = @format
  proof {
    entry_splits(@format, band, top, entry, pair)
    unfold criterion.merit(genetics, pair.first, pair.second)
  }

  first = u32(band * panel_size) + (entry >> parent_bits) % panel_size
  second = entry & ((1 << parent_bits) - 1)
  merit = if has_merit {
    top - (Int(entry) >> (row_bits + parent_bits))
  } else if criterion is :potential {
    @stored_potential(first, second)
  } else {
    merit_of_shares(criterion, genetics.share(first), genetics.share(second))
  }

  Pair { first, second, merit }
}
