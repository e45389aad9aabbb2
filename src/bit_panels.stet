// The fast way to find many pairs' potentials: by counting bits, as steps.stet describes.
//
// A panel holds 32 parents side by side. With AVX-512, three instructions deal with 32 steps of 16
// pairs: an OR, a count of each byte's bits, and a sum of those counts times their weights.
import masks { Lane32 }
import ./ranks { Block, Ranks, block_size }
import ./steps { Layout }

pub const panel_size = 32

// A number for each pair of a parent in one panel and a parent in another.
pub type Tile = [[Int; panel_size]; panel_size]

// One word of each parent in a panel.
pub type Words = [u8; 4 * panel_size]

// The panel's ranks at one segment, and then at the next.
pub type Lanes = [u8; 2 * panel_size]

// Spare lanes hold rank 0, so they have no bits set.
pub simd fn ranks_by_segment(parents: [read Ranks]) -> List<Lanes> {
  require 1 <= parents.size <= panel_size

  depth = parents[0].depth
  var ranks = List.filled(parents[0].blocks.size / depth * block_size / 2, [u8(0); 64])
  for index in 0..parents[0].blocks.size {
    var blocks = [[u8(0); 64]; panel_size]
    for lane, parent in parents { blocks[lane] = parent.blocks[index] }

    // Five perfect shuffles put the 32 parents' first bytes first, then their second, and so on.
    for _ in 0..5 { blocks = shuffled(blocks) }
    edit segments = ranks.chunk(index / depth, block_size / 2)
    is_high = index % depth == 1
    for row in 0..panel_size {
      bytes = blocks[row]
      for k in 0..64 {
        segments[row][k] |= if is_high { bytes[k] <<% 4 } else { bytes[k] & 15 }
      }

      for k in 0..64 {
        segments[32 + row][k] |= if is_high { bytes[k] & 0xf0 } else { bytes[k] >> 4 }
      }
    }
  }

  ranks
}

inline fn shuffled(rows: [Block; panel_size]) -> [Block; panel_size] {
  var mixed = [[u8(0); 64]; panel_size]
  for row in 0..panel_size {
    (a, b) = (rows[row / 2], rows[16 + row / 2])
    for k in 0..64 {
      mixed[row][k] = if k % 2 == 0 { a[row % 2 * 32 + k / 2] } else { b[row % 2 * 32 + k / 2] }
    }
  }

  mixed
}

pub inline fn ranks_at(ranks: [Lanes], segment: u32) -> [u8] {
  ranks[segment / 2].chunk(segment % 2, panel_size)
}

pub simd fn words_of(layout: Layout, ranks: [Lanes]) -> List<Words> {
  var panel = List.filled(layout.steps.size, [u8(0); 4 * panel_size])
  for word, steps in layout.steps {
    var bytes = [[u8(0); panel_size]; 4]
    for byte in 0..4 {
      for bit in 0..8 {
        step = steps[byte][bit]
        reached = ranks_at(ranks, step.segment)
        for k in 0..panel_size {
          bytes[byte][k] |= if reached[k] >= step.rank { u8(1) << bit } else { 0 }
        }
      }
    }

    edit words = panel[word]
    for k in 0..4 * panel_size { words[k] = bytes[k % 4][k / 4] }
  }

  panel
}

// The hot loop. It works on `n` of the tile's rows, which keeps their sums in registers. Each cell
// gains twice the heights of the steps that either parent has. With a `base`, it starts from that.
//
// The sums are exact, since the heights add up to less than 2^32. They're kept in signed lanes
// because the processor's dot product is signed.
pub simd fn count_steps<n>(
  layout: Layout,
  rows: [Words],
  which: [Lane32; n],
  row_count: Size,
  columns: [Words],
  base: Int?,
  edit tile: Tile,
) {
  require rows.size == layout.weights.size, columns.size == layout.weights.size

  var sums = [[[i32(0); 16]; 2]; n], start: Size = 0
  for end in layout.place_ends {
    if end > rows.size { panic("a place ends after the last word") }
    for member in 0..n {
      for half in 0..2 {
        for k in 0..16 { sums[member][half][k] = sums[member][half][k] <<% 8 }
      }
    }

    for word in start..end {
      (others, weights) = (columns[word], layout.weights[word])
      for member in 0..n {
        own = rows[word].load_le32(4 * which[member]).le_bytes()
        for half in 0..2 {
          var counts = [i8(0); 64]
          for k in 0..64 {
            counts[k] = i8((own[k % 4] | others[64 * half + k]).count_ones())
          }

          for k in 0..16 {
            sums[member][half][k] +%= weighted_sum(counts, 4 * k, weights)
          }
        }
      }
    }

    start = end
  }

  // A mask clears the old cells or keeps them, since a branch would stop this being vectorized.
  (kept, added) = if base is some(number) { (0, number) } else { (-1, 0) }
  for member in 0..n {
    if member < row_count {
      var cells = tile[which[member]], gains = [u32(0); panel_size]
      for k in 0..panel_size { gains[k] = u32.wrap(sums[member][k / 16][k % 16]) }
      for k in 0..panel_size { cells[k] = (cells[k] & kept) +% added +% 2 * Int(gains[k]) }
      tile[which[member]] = cells
    }
  }
}

inline fn weighted_sum(counts: [i8; 64], at: Size, weights: [u8; 4]) -> i32 {
  require at <= 60

  i32(counts[at]) * i32(weights[0])
    + i32(counts[at + 1]) * i32(weights[1])
    + i32(counts[at + 2]) * i32(weights[2])
    + i32(counts[at + 3]) * i32(weights[3])
}
