// Works on 64 segments at a time in 16-bit lanes, for a catalog whose versions are few and close.
//
// A version's height is how far its value is above the lowest at its segment.
part proofs/heights

import masks
import ./catalog { Catalog, values_rise }
import ./lead { Advantage, Lead, named_count }
import ./scores { Genome, Share, Sum, squared }
import ./version_ranks { VersionRanks, has_one_digit }

// A byte for each of 64 segments. Spare lanes hold 0.
pub type Bytes64 = [u8; 64]

type Lanes = [i16; 32]

const max_height = 16_383

// A count over this many Bytes64 fits in 16-bit lanes.
const max_run = 16_383

pub type Heights {
  table: List<[Lanes; 2]>,  // By 64 segments, and then by rank.
  rank_count: Size,
  tallest: Size,
  run: Size,  // A sum over this many Bytes64, even of squares, fits in 32-bit lanes.
  floor_sum: Sum,
} where 1 <= rank_count <= 16, 1 <= tallest <= max_height, 1 <= run <= max_run
  claim @run * (4 * squared(@tallest)) <= i32.max_value()
  claim are_up_to(@table, @tallest)

// It's 0 for a rank that the segment doesn't have, and in a spare lane.
spec fn Heights.at(self, s: Int, rank: Int) -> Int {
  claim 0 <= result <= @tallest

  if 1 <= rank < @rank_count { table_item(@table, @rank_count, s, rank) } else { 0 }
}

pub spec fn Heights.are_of(self, catalog: Catalog) -> Bool {
  opaque

  @rank_count == catalog.most_versions
    and @table.size == catalog.segments.size.ceil_div(64) * @rank_count
    and @floor_sum == range_list(0, catalog.segments.size).sum(s => catalog.value(s, 0))
    and is_filled_up_to(@table, catalog, catalog.segments.size, 0)
}

pub spec fn lane(bytes: [Bytes64], s: Int) -> u8 {
  if 0 <= s < 64 * bytes.size { bytes[s / 64][s % 64] } else { 0 }
}

// There's a lane for each segment, with a rank that it has.
pub spec fn are_ranks_in(catalog: Catalog, ranks: [Bytes64]) -> Bool {
  ranks.size == catalog.segments.size.ceil_div(64)
    and every s in 0..64 * ranks.size { lane(ranks, s) < max(catalog.version_count(s), 1) }
}

// The values of the versions that have those ranks.
pub spec fn genome_in(catalog: Catalog, left: [Bytes64], right: [Bytes64]) -> Genome {
  claim result.left.size == catalog.segments.size
  claim every s in 0..catalog.segments.size {
    result.left[s] == catalog.value(s, lane(left, s))
      and result.right[s] == catalog.value(s, lane(right, s))
  }

  segments = range_list(0, catalog.segments.size)
  Genome {
    left: segments.map(s => catalog.value(s, lane(left, s))),
    right: segments.map(s => catalog.value(s, lane(right, s))),
  }
}

// Returns none if a segment has over 16 versions, or they're too far apart.
pub fn Heights.of(catalog: Catalog) -> Heights? {
  claim if result is some(heights) { heights.are_of(catalog) }

  rank_count = catalog.most_versions
  if not (1 <= rank_count <= 16) { return none }

  var table = List.filled(catalog.segments.size.ceil_div(64) * rank_count, [[i16(0); 32]; 2])
  var tallest = 1
  for s in 0..catalog.segments.size {
    invariant 1 <= tallest <= max_height, are_up_to(table, tallest)

    values = catalog.values_at(s)
    for rank, value in values {
      invariant is_filled_up_to(table, catalog, s, rank)

      proof values_rise(catalog, s, 0, rank)
      spec before = table
      height = Int(value) - values[0]
      if height > max_height { return none }
      tallest = max(tallest, height)
      table[s / 64 * rank_count + rank][s / 32 % 2][s % 32] = i16(height)
      proof one_height_is_set(before, table, rank_count, s, rank, i16(height))
    }
  }

  run = min(i32.max_value() / (4 * tallest * tallest), max_run)
  Heights { table, rank_count, tallest, run, floor_sum: catalog.floor_sum() }
}

// Returns the ranks of a parent's better versions, and its share.
pub fn Heights.summarize(
  self,
  left: [Bytes64],
  right: [Bytes64],
  catalog: ProofOnly<Catalog>,
) -> (VersionRanks, Share) {
  spec genome = genome_in(catalog, left, right)
  proved require @are_of(catalog), are_ranks_in(catalog, left), are_ranks_in(catalog, right)
  claim result.1.is_of(genome), catalog.has(result.0)
  claim every s in 0..catalog.segments.size {
    catalog.value(s, result.0.at(s)) == max(genome.left[s], genome.right[s])
  }

  (better, share) = @sum_up(left, right)
  prove every s in 0..64 * left.size {
    @at(s, lane(left, s)) == catalog.value(s, lane(left, s)) - catalog.value(s, 0)
      and @at(s, lane(right, s)) == catalog.value(s, lane(right, s)) - catalog.value(s, 0)
  }

  proof sums_are_plain(self, catalog, left, right, genome, 64 * left.size)
  prove every s in 0..catalog.segments.size { better.at(s) == @better(left, right, s) } by {
    has_one_digit(better, s)
  }

  (better, share)
}

simd fn Heights.sum_up(self, left: [Bytes64], right: [Bytes64]) -> (VersionRanks, Share) {
  require left.size == right.size
  proved require every s in 0..64 * left.size { lane(left, s) < 16 and lane(right, s) < 16 }
  claim result.0.depth == 1, result.0.blocks.size == left.size.ceil_div(2)
  claim has_better_up_to(result.0.blocks, self, left, right, left.size)
  claim result.1.best == @floor_sum + @tops(left, right, 64 * left.size)
  claim result.1.twice_mean == 2 * result.1.best - @gaps(left, right, 64 * left.size)
  claim result.1.four_variances == @squares(left, right, 64 * left.size)

  var blocks = List.filled(left.size.ceil_div(2), [u8(0); 64])
  var best = @floor_sum, gaps = 0, squares = 0
  var start: Size = 0
  while start < left.size {
    invariant best == @floor_sum + @tops(left, right, 64 * start)
    invariant gaps == @gaps(left, right, 64 * start), squares == @squares(left, right, 64 * start)

    end = min(start + @run, left.size)
    var best_lanes = [i32(0); 16], gap_lanes = [i32(0); 16], square_lanes = [i32(0); 16]
    for at in start..end {
      invariant @has_added(best_lanes, 2 * (at - start)), @has_added(gap_lanes, 2 * (at - start))
      invariant best + best_lanes.sum() == @floor_sum + @tops(left, right, 64 * at)
      invariant gaps + gap_lanes.sum() == @gaps(left, right, 64 * at)
      invariant squares + square_lanes.sum() == @squares(left, right, 64 * at)

      (a_ranks, b_ranks) = (widened(left[at]), widened(right[at]))
      (a, b) = @look_up(at, a_ranks, b_ranks)
      var better = [u8(0); 64]
      for half in 0..2 {
        spec s = 64 * at + 32 * half
        spec added = 2 * (at - start) + half

        invariant @has_added(best_lanes, added), @has_added(gap_lanes, added)
        invariant best + best_lanes.sum() == @floor_sum + @tops(left, right, s)
        invariant gaps + gap_lanes.sum() == @gaps(left, right, s)
        invariant squares + square_lanes.sum() == @squares(left, right, s)
        invariant every k in 0..32 * half {
          better[k] == @better(left, right, 64 * at + k) << (at % 2 * 4)
        }

        (top, gap, rank) = compare(a[half], b[half], a_ranks[half], b_ranks[half])
        prove every k in 0..32 {
          a[half][k] == @at(s + k, lane(left, s + k))
            and b[half][k] == @at(s + k, lane(right, s + k))
            and rank[k] == @better(left, right, s + k)
        }

        proof lanes_are_summed(self, left, right, s, top, gap)
        put_digits(edit better, half, rank, at % 2)
        @add_heights(edit best_lanes, top, proof_only(added))
        @add_heights(edit gap_lanes, gap, proof_only(added))
        @accumulate(edit square_lanes, gap, gap, proof_only(added))
      }

      spec before = blocks
      merge(edit blocks[at / 2], better)
      proof one_chunk_is_set(before, blocks, better, self, left, right, at)
    }

    best += total(best_lanes)
    gaps += total(gap_lanes)
    squares += total(square_lanes)
    start = end
  }

  (
    VersionRanks { blocks, depth: 1 },
    Share { twice_mean: 2 * best - gaps, four_variances: squares, best },
  )
}

// Returns the greater of each two heights, how much greater it is, and its rank.
inline fn compare(a: Lanes, b: Lanes, a_ranks: Lanes, b_ranks: Lanes) -> (Lanes, Lanes, Lanes) {
  proved require every k in 0..32 { a[k] >= 0 and b[k] >= 0 }
  claim every k in 0..32 {
    result.0[k] == max(a[k], b[k])
      and result.1[k] == max(a[k], b[k]) - min(a[k], b[k])
      and result.2[k] == if a[k] >= b[k] { a_ranks[k] } else { b_ranks[k] }
  }

  var top = [i16(0); 32], gap = [i16(0); 32], rank = [i16(0); 32]
  for k in 0..32 {
    top[k] = max(a[k], b[k])
    gap[k] = top[k] -% min(a[k], b[k])
    rank[k] = if a[k] >= b[k] { a_ranks[k] } else { b_ranks[k] }
  }

  (top, gap, rank)
}

// Fills half of the bytes, with the ranks in their low digits or their high ones.
inline fn put_digits(edit bytes: Bytes64, half: Size, ranks: Lanes, place: Size) {
  require half < 2, place < 2
  proved require every rank in ranks { 0 <= rank < 16 }
  claim every k in 0..64 {
    bytes[k] == if k / 32 == half { ranks[k % 32] << (4 * place) } else { (old bytes)[k] }
  }

  for k in 0..32 { bytes[32 * half + k] = u8.wrap(ranks[k] <<% (4 * place)) }
}

inline fn merge(edit block: Bytes64, bytes: Bytes64) {
  claim every k in 0..64 { block[k] == (old block)[k] | bytes[k] }

  for k in 0..64 { block[k] |= bytes[k] }
}

// Returns where the first parent beats the second, and where the second beats the first.
pub simd fn Heights.leads(
  self,
  first: VersionRanks,
  second: VersionRanks,
  catalog: ProofOnly<Catalog>,
) -> (Lead, Lead) {
  spec segments = range_list(0, catalog.segments.size)
  require first.blocks.size == second.blocks.size, first.depth == 1, second.depth == 1
  proved require @are_of(catalog), catalog.has(first), catalog.has(second)
  claim result.0.total == segments.sum(s => catalog.margin(s, first.at(s), second.at(s)))
  claim result.1.total == segments.sum(s => catalog.margin(s, second.at(s), first.at(s)))

  for at in 0..first.blocks.size {
    first.blocks.prefetch(at)
    second.blocks.prefetch(at)
  }

  var margins = List.filled(@table.size / @rank_count, [[i16(0); 32]; 2])
  var greatest = [[i16(0); 32]; 2], totals = [0, 0], counts = [0, 0], start: Size = 0
  while start < margins.size {
    invariant totals[0] == @margins(first, second, 64 * start)
    invariant totals[1] == @margins(second, first, 64 * start)

    end = min(start + @run, margins.size)
    var total_lanes = [[i32(0); 16]; 2], count_lanes = [[i16(0); 32]; 2]
    for at in start..end {
      invariant totals[0] + total_lanes[0].sum() == @margins(first, second, 64 * at)
      invariant totals[1] + total_lanes[1].sum() == @margins(second, first, 64 * at)

      (a, b) = @look_up(at, unpacked(first, at), unpacked(second, at))
      for half in 0..2 {
        spec s = 64 * at + 32 * half
        spec added = 2 * (at - start) + half

        invariant every sums in total_lanes { @has_added(sums, added) }
        invariant totals[0] + total_lanes[0].sum() == @margins(first, second, s)
        invariant totals[1] + total_lanes[1].sum() == @margins(second, first, s)

        prove every k in 0..32 {
          a[half][k] == @at(s + k, first.at(s + k)) and b[half][k] == @at(s + k, second.at(s + k))
        }

        (margin, ahead) = subtract(a[half], b[half])
        margins[at][half] = margin
        for side in 0..2 {
          for k in 0..32 { greatest[side][k] = max(greatest[side][k], ahead[side][k]) }
          for k in 0..32 { count_lanes[side][k] +%= min(ahead[side][k], 1) }
        }

        proof margins_are_summed(self, first, second, s, ahead[0])
        proof margins_are_summed(self, second, first, s, ahead[1])
        @add_heights(edit total_lanes[0], ahead[0], proof_only(added))
        @add_heights(edit total_lanes[1], ahead[1], proof_only(added))
      }
    }

    for side in 0..2 {
      var sums = [i32(0); 16]
      add_products(edit sums, count_lanes[side], [1; 32])
      counts[side] += total(sums)
    }

    totals = [totals[0] + total(total_lanes[0]), totals[1] + total(total_lanes[1])]
    start = end
  }

  prove margins.size == catalog.segments.size.ceil_div(64)
  proof margins_are_plain(self, catalog, first, second, 64 * margins.size)
  keys = largest_margins(margins, cutoff(greatest[0]), cutoff(greatest[1]))
  (lead_of(first, totals[0], counts[0], keys[0]), lead_of(second, totals[1], counts[1], keys[1]))
}

// Returns the differences, and how far each side is ahead.
inline fn subtract(a: Lanes, b: Lanes) -> (Lanes, [Lanes; 2]) {
  proved require every k in 0..32 { a[k] >= 0 and b[k] >= 0 }
  claim every k in 0..32 {
    result.1[0][k] == max(a[k] - b[k], 0) and result.1[1][k] == max(b[k] - a[k], 0)
  }

  var margin = [i16(0); 32], ahead = [[i16(0); 32]; 2]
  for k in 0..32 { margin[k] = a[k] -% b[k] }
  for k in 0..32 { ahead[0][k] = max(margin[k], 0) }
  for k in 0..32 { ahead[1][k] = ahead[0][k] -% margin[k] }
  (margin, ahead)
}

fn lead_of(
  versions: VersionRanks,
  total_margin: Int,
  count: Size,
  keys: [Int; named_count],
) -> Lead {
  claim result.total == total_margin

  var found = Lead { ..Lead.of([]), total: total_margin, count }
  for index, key in keys.first_items(count) {
    segment = ~u32.wrap(key)
    found.largest[index] = Advantage {
      segment,
      version: versions.get(segment),
      margin: u32(key >> 32),
    }
  }

  found
}

// Returns a margin that the named segments all reach, and few others do, from each lane's greatest.
inline fn cutoff(greatest: Lanes) -> i16 {
  var as_great = [i16(0); 32]
  for other in greatest {
    for k in 0..32 {
      as_great[k] +%= if other >= greatest[k] { 1 } else { 0 }
    }
  }

  var margin: i16 = 1
  for k in 0..32 {
    margin = max(margin, if as_great[k] >= named_count { greatest[k] } else { 0 })
  }

  margin
}

// The first parent is ahead where a margin is positive, and the second where it's negative.
inline fn largest_margins(
  margins: [[Lanes; 2]],
  first_cutoff: i16,
  second_cutoff: i16,
) -> [[Int; named_count]; 2] {
  // A key has the margin above the segment's complement, so the greatest is the one to name first.
  var keys = [[0; named_count]; 2]
  for at, lanes in margins {
    var found: u64 = 0
    for half in 0..2 {
      some_margins = lanes[half]
      bits = masks.bitmask_x32(
        k => (some_margins[k] >= first_cutoff) | (some_margins[k] <= 0 -% second_cutoff)
      )
      found |= u64(bits) << (32 * half)
    }

    while found != 0 {
      lane = masks.first_set_bit(found)
      found = masks.clear_first_set_bit(found)
      margin = Int(lanes[lane / 32][lane % 32])
      for side in 0..2 {
        var key = (1 - 2 * side) * margin * (1 << 32) + ~u32(64 * at + lane)
        for edit kept in keys[side] { (kept, key) = (max(kept, key), min(kept, key)) }
      }
    }
  }

  keys
}

inline fn unpacked(ranks: VersionRanks, at: Size) -> [Lanes; 2] {
  proved require ranks.depth == 1
  claim every half in 0..2 {
    every k in 0..32 { result[half][k] == ranks.at(64 * at + 32 * half + k) }
  }

  var lanes = widened(ranks.blocks[at / 2])
  for half in 0..2 {
    for k in 0..32 { lanes[half][k] = (lanes[half][k] >> (at % 2 * 4)) & 15 }
  }

  lanes
}

inline fn widened(ranks: Bytes64) -> [Lanes; 2] {
  claim every half in 0..2 {
    every k in 0..32 { result[half][k] == ranks[32 * half + k] }
  }

  var lanes = [[i16(0); 32]; 2]
  for half in 0..2 {
    for k in 0..32 { lanes[half][k] = i16(ranks[32 * half + k]) }
  }

  lanes
}

// Returns the heights for two lists of ranks, which share each load from the table.
inline fn Heights.look_up(
  self,
  at: Size,
  a_ranks: [Lanes; 2],
  b_ranks: [Lanes; 2],
) -> ([Lanes; 2], [Lanes; 2]) {
  claim @has_found(result.0, at, a_ranks, 16), @has_found(result.1, at, b_ranks, 16)

  by_rank = @table.chunk(at, @rank_count)
  var a = [[i16(0); 32]; 2], b = [[i16(0); 32]; 2]
  for rank in 1..by_rank.size {
    invariant @has_found(a, at, a_ranks, rank), @has_found(b, at, b_ranks, rank)

    heights = by_rank[rank]

    a = selected(a_ranks, i16.wrap(rank), heights, a)
    b = selected(b_ranks, i16.wrap(rank), heights, b)
  }

  (a, b)
}

// Returns `heights` in the lanes that have that rank, and `rest` in the others.
inline fn selected(
  ranks: [Lanes; 2],
  rank: i16,
  heights: [Lanes; 2],
  rest: [Lanes; 2],
) -> [Lanes; 2] {
  claim every half in 0..2 {
    every k in 0..32 {
      result[half][k] == if ranks[half][k] == rank { heights[half][k] } else { rest[half][k] }
    }
  }

  var lanes = [[i16(0); 32]; 2]
  for half in 0..2 {
    for k in 0..32 {
      lanes[half][k] = if ranks[half][k] == rank { heights[half][k] } else { rest[half][k] }
    }
  }

  lanes
}

// `added` is how many times the sums have been added to.
inline fn Heights.add_heights(self, edit sums: [i32; 16], heights: Lanes, added: ProofOnly<Int>) {
  proved require 0 <= added < 2 * @run, @has_added(sums, added)
  proved require every height in heights { 0 <= height <= @tallest }
  claim @has_added(sums, added + 1)
  claim sums.sum() == (old sums).sum() + range_list(0, 32).sum(k => heights[k])

  @accumulate(edit sums, heights, [1; 32], added)
}

inline fn Heights.accumulate(
  self,
  edit sums: [i32; 16],
  a: Lanes,
  b: Lanes,
  added: ProofOnly<Int>,
) {
  proved require 0 <= added < 2 * @run, @has_added(sums, added)
  proved require every k in 0..32 { 0 <= a[k] <= @tallest and 0 <= b[k] <= @tallest }
  claim @has_added(sums, added + 1)
  claim sums.sum() == (old sums).sum() + range_list(0, 32).sum(k => Int(a[k]) * b[k])

  add_products(edit sums, a, b)
  proof pairs_add_up(old sums, sums, a, b)
}

inline fn add_products(edit sums: [i32; 16], a: Lanes, b: Lanes) {
  claim every k in 0..16 {
    exact = (old sums)[k] + Int(a[2 * k]) * b[2 * k] + Int(a[2 * k + 1]) * b[2 * k + 1]
    if 0 <= exact <= i32.max_value() { sums[k] == exact }
  }

  for k in 0..16 {
    sums[k] +%= (i32(a[2 * k]) * i32(b[2 * k])) +% (i32(a[2 * k + 1]) * i32(b[2 * k + 1]))
  }
}

inline fn total(sums: [i32; 16]) -> Int {
  claim result == sums.sum()

  var sum = 0
  for k in 0..16 { sum += sums[k] }
  sum
}
