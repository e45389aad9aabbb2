// Works on 64 segments at a time in 16-bit lanes, for a catalog whose versions are few and close.
//
// A version's height is how far its value is above the lowest at its segment.
import masks
import ./catalog { Catalog }
import ./lead { Advantage, Lead, named_count }
import ./ranks { Ranks }
import ./scores { Share, Sum }

// A byte for each of 64 segments. Spare lanes hold 0.
pub type Bytes64 = [u8; 64]

type Lanes = [i16; 32]

const max_height = 16_383

// A count over this many Bytes64 fits in 16-bit lanes.
const max_run = 16_383

pub type Heights {
  table: List<[Lanes; 2]>,  // By 64 segments, and then by rank.
  rank_count: Size,
  run: Size,  // A sum over this many Bytes64, even of squares, fits in 32-bit lanes.
  floor_sum: Sum,
} where 1 <= rank_count <= 16, run >= 1

// Returns none if a segment has over 16 versions, or they're too far apart.
pub fn Heights.of(catalog: Catalog) -> Heights? {
  rank_count = catalog.most_versions
  if not (1 <= rank_count <= 16) { return none }

  var table = List.filled(catalog.segments.size.ceil_div(64) * rank_count, [[i16(0); 32]; 2])
  var tallest = 1
  for s in 0..catalog.segments.size {
    values = catalog.values_at(s)
    for rank, value in values {
      height = Int(value) - values[0]
      if height > max_height { return none }
      tallest = max(tallest, height)
      table[s / 64 * rank_count + rank][s / 32 % 2][s % 32] = i16(height)
    }
  }

  run = min(i32.max_value() / (4 * tallest * tallest), max_run)
  Heights { table, rank_count, run, floor_sum: catalog.floor_sum() }
}

// Returns the ranks of a parent's better versions, and its share.
pub simd fn Heights.summarize(self, left: [Bytes64], right: [Bytes64]) -> (Ranks, Share) {
  require left.size == right.size

  var blocks = List.filled(left.size.ceil_div(2), [u8(0); 64])
  var best = @floor_sum, gaps = 0, squares = 0
  for start in 0..left.size by @run {
    var best_lanes = [i32(0); 16], gap_lanes = [i32(0); 16], square_lanes = [i32(0); 16]
    for at in start..min(start + @run, left.size) {
      (a_ranks, b_ranks) = (widened(left[at]), widened(right[at]))
      (a, b) = look_up(@table.chunk(at, @rank_count), a_ranks, b_ranks)
      var better = [u8(0); 64]
      for half in 0..2 {
        var top = [i16(0); 32], gap = [i16(0); 32], rank = [i16(0); 32]
        for k in 0..32 {
          top[k] = max(a[half][k], b[half][k])
          gap[k] = top[k] -% min(a[half][k], b[half][k])
          rank[k] = if a[half][k] >= b[half][k] { a_ranks[half][k] } else { b_ranks[half][k] }
        }

        for k in 0..32 { better[32 * half + k] = u8.wrap(rank[k] <<% (at % 2 * 4)) }
        add_products(edit best_lanes, top, [1; 32])
        add_products(edit gap_lanes, gap, [1; 32])
        add_products(edit square_lanes, gap, gap)
      }

      edit block = blocks[at / 2]
      for k in 0..64 { block[k] |= better[k] }
    }

    best += total(best_lanes)
    gaps += total(gap_lanes)
    squares += total(square_lanes)
  }

  (Ranks { blocks, depth: 1 }, Share { twice_mean: 2 * best - gaps, four_variances: squares, best })
}

// Returns where the first parent beats the second, and where the second beats the first.
pub simd fn Heights.leads(self, first: Ranks, second: Ranks) -> (Lead, Lead) {
  require first.blocks.size == second.blocks.size

  for at in 0..first.blocks.size {
    first.blocks.prefetch(at)
    second.blocks.prefetch(at)
  }

  var margins = List.filled(@table.size / @rank_count, [[i16(0); 32]; 2])
  var greatest = [[i16(0); 32]; 2], totals = [0, 0], counts = [0, 0]
  for start in 0..margins.size by @run {
    var total_lanes = [[i32(0); 16]; 2], count_lanes = [[i16(0); 32]; 2]
    for at in start..min(start + @run, margins.size) {
      (a, b) = look_up(@table.chunk(at, @rank_count), unpacked(first, at), unpacked(second, at))
      for half in 0..2 {
        var margin = [i16(0); 32], ahead = [[i16(0); 32]; 2]
        for k in 0..32 { margin[k] = a[half][k] -% b[half][k] }
        for k in 0..32 { ahead[0][k] = max(margin[k], 0) }
        for k in 0..32 { ahead[1][k] = ahead[0][k] -% margin[k] }
        margins[at][half] = margin
        for side in 0..2 {
          for k in 0..32 { greatest[side][k] = max(greatest[side][k], ahead[side][k]) }
          for k in 0..32 { count_lanes[side][k] +%= min(ahead[side][k], 1) }
          add_products(edit total_lanes[side], ahead[side], [1; 32])
        }
      }
    }

    for side in 0..2 {
      var sums = [i32(0); 16]
      add_products(edit sums, count_lanes[side], [1; 32])
      counts[side] += total(sums)
      totals[side] += total(total_lanes[side])
    }
  }

  keys = largest_margins(margins, cutoff(greatest[0]), cutoff(greatest[1]))
  (lead_of(first, totals[0], counts[0], keys[0]), lead_of(second, totals[1], counts[1], keys[1]))
}

fn lead_of(versions: Ranks, total_margin: Int, count: Size, keys: [Int; named_count]) -> Lead {
  var found = Lead { ..Lead.of([]), total: total_margin, count }
  for index, key in keys.first_items(count) {
    segment = ~u32.wrap(key)
    found.largest[index] = Advantage {
      segment,
      version: versions.get(segment),
      margin: u32(key >> 32),
    }
  }

  found
}

// Returns a margin that the named segments all reach, and few others do, from each lane's greatest.
inline fn cutoff(greatest: Lanes) -> i16 {
  var as_great = [i16(0); 32]
  for other in greatest {
    for k in 0..32 {
      as_great[k] +%= if other >= greatest[k] { 1 } else { 0 }
    }
  }

  var margin: i16 = 1
  for k in 0..32 {
    margin = max(margin, if as_great[k] >= named_count { greatest[k] } else { 0 })
  }

  margin
}

// The first parent is ahead where a margin is positive, and the second where it's negative.
inline fn largest_margins(
  margins: [[Lanes; 2]],
  first_cutoff: i16,
  second_cutoff: i16,
) -> [[Int; named_count]; 2] {
  // A key has the margin above the segment's complement, so the greatest is the one to name first.
  var keys = [[0; named_count]; 2]
  for at, lanes in margins {
    var found: u64 = 0
    for half in 0..2 {
      some_margins = lanes[half]
      bits = masks.bitmask_x32(
        k => (some_margins[k] >= first_cutoff) | (some_margins[k] <= 0 -% second_cutoff)
      )
      found |= u64(bits) << (32 * half)
    }

    while found != 0 {
      lane = masks.first_set_bit(found)
      found = masks.clear_first_set_bit(found)
      margin = Int(lanes[lane / 32][lane % 32])
      for side in 0..2 {
        var key = (1 - 2 * side) * margin * (1 << 32) + ~u32(64 * at + lane)
        for edit kept in keys[side] { (kept, key) = (max(kept, key), min(kept, key)) }
      }
    }
  }

  keys
}

inline fn unpacked(ranks: Ranks, at: Size) -> [Lanes; 2] {
  var lanes = widened(ranks.blocks[at / 2])
  for half in 0..2 {
    for k in 0..32 { lanes[half][k] = (lanes[half][k] >> (at % 2 * 4)) & 15 }
  }

  lanes
}

inline fn widened(ranks: Bytes64) -> [Lanes; 2] {
  var lanes = [[i16(0); 32]; 2]
  for half in 0..2 {
    for k in 0..32 { lanes[half][k] = i16(ranks[32 * half + k]) }
  }

  lanes
}

// Returns the heights for two lists of ranks, which share each load from the table.
inline fn look_up(
  by_rank: [[Lanes; 2]],
  a_ranks: [Lanes; 2],
  b_ranks: [Lanes; 2],
) -> ([Lanes; 2], [Lanes; 2]) {
  var a = [[i16(0); 32]; 2], b = [[i16(0); 32]; 2]
  for rank in 1..by_rank.size {
    heights = by_rank[rank]
    for half in 0..2 {
      for k in 0..32 {
        a[half][k] = if a_ranks[half][k] == i16.wrap(rank) { heights[half][k] } else { a[half][k] }
        b[half][k] = if b_ranks[half][k] == i16.wrap(rank) { heights[half][k] } else { b[half][k] }
      }
    }
  }

  (a, b)
}

// It never wraps within a `run`.
inline fn add_products(edit sums: [i32; 16], a: Lanes, b: Lanes) {
  for k in 0..16 {
    sums[k] +%= (i32(a[2 * k]) * i32(b[2 * k])) +% (i32(a[2 * k + 1]) * i32(b[2 * k + 1]))
  }
}

inline fn total(sums: [i32; 16]) -> Int {
  var sum = 0
  for k in 0..16 { sum += sums[k] }
  sum
}
