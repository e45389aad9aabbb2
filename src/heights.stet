// Works on 64 segments at a time in 16-bit lanes, for a catalog whose versions are few and close.
//
// A version's height is how far its value is above the lowest at its segment.
import ./catalog { Catalog }
import ./ranks { Ranks }
import ./scores { Share }
import ./steps { Sum }

// A byte for each of 64 segments. Spare lanes hold 0.
pub type Bytes64 = [u8; 64]

type Lanes = [i16; 32]

const max_height = 16_383

pub type Heights {
  table: List<[Lanes; 2]>,  // By 64 segments, and then by rank.
  rank_count: Size,
  run: Size,  // A sum over this many Bytes64, even of squares, fits in 32-bit lanes.
  floor_sum: Sum,
} where 1 <= rank_count <= 16, run >= 1

// Returns none if a segment has over 16 versions, or they're too far apart.
pub fn Heights.of(catalog: Catalog) -> Heights? {
  rank_count = catalog.most_versions
  if not (1 <= rank_count <= 16) { return none }

  var table = List.filled(catalog.segments.size.ceil_div(64) * rank_count, [[i16(0); 32]; 2])
  var tallest = 1, floor_sum = 0
  for s in 0..catalog.segments.size {
    values = catalog.values_at(s)
    floor_sum += values[0]
    for rank, value in values {
      height = Int(value) - values[0]
      if height > max_height { return none }
      tallest = max(tallest, height)
      table[s / 64 * rank_count + rank][s / 32 % 2][s % 32] = i16(height)
    }
  }

  Heights { table, rank_count, run: i32.max_value() / (4 * tallest * tallest), floor_sum }
}

// Returns the ranks of a parent's better versions, and its share.
pub simd fn Heights.summarize(self, left: [Bytes64], right: [Bytes64]) -> (Ranks, Share) {
  require left.size == right.size

  var blocks = List.filled(left.size.ceil_div(2), [u8(0); 64])
  var best = @floor_sum, gaps = 0, squares = 0
  for start in 0..left.size by @run {
    var best_lanes = [i32(0); 16], gap_lanes = [i32(0); 16], square_lanes = [i32(0); 16]
    for at in start..min(start + @run, left.size) {
      (a_ranks, b_ranks) = (widened(left[at]), widened(right[at]))
      (a, b) = look_up(@table.chunk(at, @rank_count), a_ranks, b_ranks)
      var better = [u8(0); 64]
      for half in 0..2 {
        var top = [i16(0); 32], gap = [i16(0); 32], rank = [i16(0); 32]
        for k in 0..32 {
          top[k] = max(a[half][k], b[half][k])
          gap[k] = top[k] -% min(a[half][k], b[half][k])
          rank[k] = if a[half][k] >= b[half][k] { a_ranks[half][k] } else { b_ranks[half][k] }
        }

        for k in 0..32 { better[32 * half + k] = u8.wrap(rank[k] <<% (at % 2 * 4)) }
        add_products(edit best_lanes, top, [1; 32])
        add_products(edit gap_lanes, gap, [1; 32])
        add_products(edit square_lanes, gap, gap)
      }

      edit block = blocks[at / 2]
      for k in 0..64 { block[k] |= better[k] }
    }

    best += total(best_lanes)
    gaps += total(gap_lanes)
    squares += total(square_lanes)
  }

  (Ranks { blocks, depth: 1 }, Share { twice_mean: 2 * best - gaps, four_variances: squares, best })
}

inline fn widened(ranks: Bytes64) -> [Lanes; 2] {
  var lanes = [[i16(0); 32]; 2]
  for half in 0..2 {
    for k in 0..32 { lanes[half][k] = i16(ranks[32 * half + k]) }
  }

  lanes
}

// Returns the heights for two lists of ranks, which share each load from the table.
inline fn look_up(
  by_rank: [[Lanes; 2]],
  a_ranks: [Lanes; 2],
  b_ranks: [Lanes; 2],
) -> ([Lanes; 2], [Lanes; 2]) {
  var a = [[i16(0); 32]; 2], b = [[i16(0); 32]; 2]
  for rank in 1..by_rank.size {
    heights = by_rank[rank]
    for half in 0..2 {
      for k in 0..32 {
        a[half][k] = if a_ranks[half][k] == i16.wrap(rank) { heights[half][k] } else { a[half][k] }
        b[half][k] = if b_ranks[half][k] == i16.wrap(rank) { heights[half][k] } else { b[half][k] }
      }
    }
  }

  (a, b)
}

// It never wraps within a `run`.
inline fn add_products(edit sums: [i32; 16], a: Lanes, b: Lanes) {
  for k in 0..16 {
    sums[k] +%= (i32(a[2 * k]) * i32(b[2 * k])) +% (i32(a[2 * k + 1]) * i32(b[2 * k + 1]))
  }
}

inline fn total(sums: [i32; 16]) -> Int {
  var sum = 0
  for k in 0..16 { sum += sums[k] }
  sum
}
