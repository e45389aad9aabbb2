// The fast way to find many pairs' potentials: by counting bits, as steps.stet describes.
//
// A panel holds 32 parents side by side. With AVX-512, three instructions deal with 32 steps of 16
// pairs: an OR, a count of each byte's bits, and a sum of those counts times their weights.
import ./ranks { Block, Ranks, block_size }
import ./steps { Layout }

pub const panel_size = 32

// A number for each pair of a parent in one panel and a parent in another.
pub type Tile = [[Int; panel_size]; panel_size]

// One word of each parent in a panel.
pub type Words = [u8; 4 * panel_size]

// The panel's ranks at one segment, and then at the next.
type Lanes = [u8; 2 * panel_size]

// This many parents are compared with a panel at once, which keeps the sums in registers.
const group_size = 8

// Spare lanes have no bits set.
pub fn pack(layout: Layout, parents: [read Ranks]) -> List<Words> {
  require 1 <= parents.size <= panel_size

  words_of(layout, ranks_by_segment(parents))
}

simd fn ranks_by_segment(parents: [read Ranks]) -> List<Lanes> {
  require 1 <= parents.size <= panel_size

  depth = parents[0].depth
  var ranks = List.filled(parents[0].blocks.size / depth * block_size / 2, [u8(0); 64])
  for index in 0..parents[0].blocks.size {
    var blocks = [[u8(0); 64]; panel_size]
    for lane, parent in parents { blocks[lane] = parent.blocks[index] }

    // Five perfect shuffles put the 32 parents' first bytes first, then their second, and so on.
    for _ in 0..5 { blocks = shuffled(blocks) }
    edit segments = ranks.chunk(index / depth, block_size / 2)
    is_high = index % depth == 1
    for row in 0..panel_size {
      bytes = blocks[row]
      for k in 0..64 {
        segments[row][k] |= if is_high { bytes[k] <<% 4 } else { bytes[k] & 15 }
      }

      for k in 0..64 {
        segments[32 + row][k] |= if is_high { bytes[k] & 0xf0 } else { bytes[k] >> 4 }
      }
    }
  }

  ranks
}

inline fn shuffled(rows: [Block; panel_size]) -> [Block; panel_size] {
  var mixed = [[u8(0); 64]; panel_size]
  for row in 0..panel_size {
    (a, b) = (rows[row / 2], rows[16 + row / 2])
    for k in 0..64 {
      mixed[row][k] = if k % 2 == 0 { a[row % 2 * 32 + k / 2] } else { b[row % 2 * 32 + k / 2] }
    }
  }

  mixed
}

simd fn words_of(layout: Layout, ranks: [Lanes]) -> List<Words> {
  var panel = List.filled(layout.steps.size, [u8(0); 4 * panel_size])
  for word, steps in layout.steps {
    var bytes = [[u8(0); panel_size]; 4]
    for byte in 0..4 {
      for bit in 0..8 {
        step = steps[byte][bit]
        reached = ranks[step.segment / 2].chunk(step.segment % 2, panel_size)
        for k in 0..panel_size {
          bytes[byte][k] |= if reached[k] >= step.rank { u8(1) << bit } else { 0 }
        }
      }
    }

    edit words = panel[word]
    for k in 0..4 * panel_size { words[k] = bytes[k % 4][k / 4] }
  }

  panel
}

// Fills at least the first `row_count` rows of the tile.
pub fn potentials(
  layout: Layout,
  rows: [Words],
  row_count: Size,
  columns: [Words],
  edit tile: Tile,
) {
  for group in 0..row_count.ceil_div(group_size) {
    fill_group(layout, rows, columns, group, edit tile)
  }
}

// The hot loop. Its sums are exact, since a Layout's heights add up to less than 2^32. They're kept
// in signed lanes because the processor's dot product is signed.
simd fn fill_group(layout: Layout, rows: [Words], columns: [Words], group: Size, edit tile: Tile) {
  require group < panel_size / group_size
  require rows.size == layout.weights.size, columns.size == layout.weights.size

  var sums = [[[i32(0); 16]; 2]; group_size], start: Size = 0
  for end in layout.place_ends {
    if end > rows.size { panic("a place ends after the last word") }
    for member in 0..group_size {
      for half in 0..2 {
        for k in 0..16 { sums[member][half][k] = sums[member][half][k] <<% 8 }
      }
    }

    for word in start..end {
      (others, weights) = (columns[word], layout.weights[word])
      for member in 0..group_size {
        own = rows[word].load_le32(4 * (group * group_size + member)).le_bytes()
        for half in 0..2 {
          var counts = [i8(0); 64]
          for k in 0..64 {
            counts[k] = i8((own[k % 4] | others[64 * half + k]).count_ones())
          }

          for k in 0..16 {
            sums[member][half][k] +%= weighted_sum(counts, 4 * k, weights)
          }
        }
      }
    }

    start = end
  }

  for member in 0..group_size {
    edit row = tile[group * group_size + member]
    for half in 0..2 {
      for k in 0..16 {
        row[16 * half + k] = 2 * (layout.floor_sum + u32.wrap(sums[member][half][k]))
      }
    }
  }
}

inline fn weighted_sum(counts: [i8; 64], at: Size, weights: [u8; 4]) -> i32 {
  require at <= 60

  i32(counts[at]) * i32(weights[0])
    + i32(counts[at + 1]) * i32(weights[1])
    + i32(counts[at + 2]) * i32(weights[2])
    + i32(counts[at + 3]) * i32(weights[3])
}
