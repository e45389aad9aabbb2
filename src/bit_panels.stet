// The fast way to find many pairs' potentials: by counting bits, as steps.stet describes.
//
// A panel holds 32 parents side by side. With AVX-512, three instructions deal with 32 steps of 16
// pairs: an OR, a count of each byte's bits, and a sum of those counts times their weights.
part proofs/bit_panels

import masks { Lane32 }
import ./steps { Couple, Layout, Step }
import ./version_ranks { Block, VersionRanks, block_size }

pub const panel_size = 32

// A number for each pair of a parent in one panel and a parent in another.
pub type Tile = [[Int; panel_size]; panel_size]

// One word of each parent in a panel.
pub type Words = [u8; 4 * panel_size]

// The panel's ranks at one segment, and then at the next.
pub type Lanes = [u8; 2 * panel_size]

// That lane of the words has the bits of the steps that a parent with those versions has.
pub spec fn has_bits(layout: Layout, words: [Words], lane: Int, versions: VersionRanks) -> Bool {
  opaque

  words.size == layout.steps.size and 0 <= lane < panel_size and every word in 0..words.size {
    every byte in 0..4 {
      words[word][4 * lane + byte] == bits_of(layout.steps[word][byte], versions, 8)
    }
  }
}

// That lane has those versions' ranks.
pub spec fn has_ranks(ranks: [Lanes], lane: Int, versions: VersionRanks) -> Bool {
  0 <= lane < panel_size
    and every s in 0..2 * ranks.size { rank_in(ranks, s, lane) == versions.at(s) }
}

// Spare lanes hold rank 0, so they have no bits set.
pub simd fn ranks_by_segment(parents: [read VersionRanks]) -> List<Lanes> {
  require 1 <= parents.size <= panel_size
  proved require every parent in parents { parent.depth == parents[0].depth and parent.depth <= 2 }
  claim every lane, parent in parents { has_ranks(result, lane, parent) }

  depth = parents[0].depth
  var ranks = List.filled(parents[0].blocks.size / depth * block_size / 2, [u8(0); 64])
  for index in 0..parents[0].blocks.size {
    invariant every lane, parent in parents { has_digits_up_to(ranks, lane, parent, index) }

    var blocks = [[u8(0); 64]; panel_size]
    for lane, parent in parents { blocks[lane] = parent.blocks[index] }

    spec before = ranks
    columns = transposed(blocks)
    add_digits(edit ranks.chunk(index / depth, block_size / 2), columns, index % depth == 1)
    prove every lane, parent in parents { has_digits_up_to(ranks, lane, parent, index + 1) } by {
      one_block_is_added(before, ranks, columns, lane, parent, index)
    }
  }

  prove every lane, parent in parents { has_ranks(ranks, lane, parent) } by {
    all_blocks_are_added(ranks, lane, parent, parents[0].blocks.size)
  }

  ranks
}

// Five perfect shuffles put the 32 parents' first bytes first, then their second, and so on.
inline fn transposed(blocks: [Block; panel_size]) -> [Block; panel_size] {
  claim every row in 0..panel_size {
    every k in 0..64 { result[row][k] == blocks[k % 32][2 * row + k / 32] }
  }

  var mixed = blocks
  for round in 0..5 {
    // `source_of` says where each byte has come from so far.
    invariant is_shuffled(blocks, mixed, round)

    spec before = mixed
    mixed = shuffled(mixed)
    proof one_more_shuffle(blocks, before, mixed, round)
  }

  mixed
}

// The bytes' low halves are for the first 64 segments, and their high halves for the rest.
inline fn add_digits(edit segments: [Lanes], columns: [Block; panel_size], is_high: Bool) {
  require segments.size == 2 * panel_size
  claim every row in 0..2 * panel_size {
    every k in 0..64 {
      segments[row][k] == (old segments)[row][k] | digit_in(columns, row, k, is_high)
    }
  }

  for row in 0..panel_size {
    invariant every at in 0..2 * panel_size {
      every k in 0..64 {
        segments[at][k]
          == if at % 32 < row {
            (old segments)[at][k] | digit_in(columns, at, k, is_high)
          } else {
            (old segments)[at][k]
          }
      }
    }

    bytes = columns[row]
    var low = segments[row], high = segments[32 + row]
    for k in 0..64 {
      low[k] |= if is_high { bytes[k] <<% 4 } else { bytes[k] & 15 }
    }

    for k in 0..64 {
      high[k] |= if is_high { bytes[k] & 0xf0 } else { bytes[k] >> 4 }
    }

    segments[row] = low
    segments[32 + row] = high
  }
}

inline fn shuffled(rows: [Block; panel_size]) -> [Block; panel_size] {
  claim is_one_shuffle(rows, result)

  var mixed = [[u8(0); 64]; panel_size]
  for row in 0..panel_size {
    (a, b) = (rows[row / 2], rows[16 + row / 2])
    for k in 0..64 {
      mixed[row][k] = if k % 2 == 0 { a[row % 2 * 32 + k / 2] } else { b[row % 2 * 32 + k / 2] }
    }
  }

  mixed
}

pub inline fn ranks_at(ranks: [Lanes], segment: u32) -> [u8] {
  claim segment < 2 * ranks.size, result.size == panel_size
  claim every lane, rank in result { rank == rank_in(ranks, segment, lane) }

  ranks[segment / 2].chunk(segment % 2, panel_size)
}

pub simd fn words_of(layout: Layout, ranks: [Lanes]) -> List<Words> {
  claim every lane in 0..panel_size {
    every versions: VersionRanks {
      if has_ranks(ranks, lane, versions) { has_bits(layout, result, lane, versions) }
    }
  } by {
    unfold has_bits(layout, result, lane, versions)
  }

  var panel = List.filled(layout.steps.size, [u8(0); 4 * panel_size])
  for word, steps in layout.steps {
    invariant every done in 0..word {
      every k in 0..4 * panel_size {
        is_byte_for(layout.steps[done][k % 4], ranks, k / 4, panel[done][k], 8)
      }
    }

    var bytes = [[u8(0); panel_size]; 4]
    for byte in 0..4 {
      invariant every done in 0..byte {
        every k in 0..panel_size { is_byte_for(steps[done], ranks, k, bytes[done][k], 8) }
      }

      bytes[byte] = bytes_for(steps[byte], ranks)
    }

    panel[word] = interleaved(bytes)
  }

  panel
}

// Returns each parent's bits for eight steps.
inline fn bytes_for(steps: [Step; 8], ranks: [Lanes]) -> [u8; panel_size] {
  claim every k in 0..panel_size { is_byte_for(steps, ranks, k, result[k], 8) }

  var bytes = [u8(0); panel_size]
  for bit in 0..8 {
    invariant every k in 0..panel_size { is_byte_for(steps, ranks, k, bytes[k], bit) }

    step = steps[bit]
    reached = ranks_at(ranks, step.segment)
    spec before = bytes
    for k in 0..panel_size {
      bytes[k] |= if reached[k] >= step.rank { u8(1) << bit } else { 0 }
    }

    prove every k in 0..panel_size { is_byte_for(steps, ranks, k, bytes[k], bit + 1) } by {
      one_bit_is_set(steps, ranks, k, before[k], bytes[k], bit)
    }
  }

  bytes
}

inline fn interleaved(bytes: [[u8; panel_size]; 4]) -> Words {
  claim every k in 0..4 * panel_size { result[k] == bytes[k % 4][k / 4] }

  var words = [u8(0); 4 * panel_size]
  for k in 0..4 * panel_size { words[k] = bytes[k % 4][k / 4] }
  words
}

// The hot loop. It works on `n` of the tile's rows, which keeps their sums in registers. Each cell
// gains twice the heights of the steps that either parent has. With a `base`, it starts from that.
//
// The sums are exact, since the heights add up to less than 2^32. They're kept in signed lanes
// because the processor's dot product is signed.
pub simd fn count_steps<n>(
  layout: Layout,
  rows: [Words],
  which: [Lane32; n],
  row_count: Size,
  columns: [Words],
  base: Int?,
  edit tile: Tile,
) {
  require rows.size == layout.weights.size, columns.size == layout.weights.size, row_count <= n
  proved require every member in 0..row_count {
    every other in 0..member { which[other] != which[member] }
  }

  claim every member in 0..row_count {
    has_gained(
      layout,
      rows,
      which[member],
      columns,
      base,
      (old tile)[which[member]],
      tile[which[member]],
    )
  }

  claim every row in 0..panel_size { which[..row_count].has(row) or tile[row] == (old tile)[row] }

  var sums = [[[i32(0); 16]; 2]; n], start: Size = 0
  for place, end in layout.place_ends {
    invariant start == layout.place_start(place)
    invariant every member in 0..n {
      every k in 0..panel_size {
        wraps_to(counted(layout, rows, which[member], columns, k, place), sums[member], k)
      }
    }

    if end > rows.size { panic("a place ends after the last word") }
    spec higher = sums
    for member in 0..n {
      invariant every other in member..n { sums[other] == higher[other] }
      invariant every done in 0..member {
        every k in 0..panel_size {
          wraps_to(256 * counted(layout, rows, which[done], columns, k, place), sums[done], k)
        }
      }

      sums[member] = shifted(sums[member])
    }

    for word in start..end {
      invariant every member in 0..n {
        is_counted_up_to(layout, rows, which[member], columns, place, word, sums[member])
      }

      (others, weights) = (columns[word], layout.weights[word])
      for member in 0..n {
        invariant every other in 0..n {
          is_counted_up_to(
            layout,
            rows,
            which[other],
            columns,
            place,
            word + Int(other < member),
            sums[other],
          )
        }

        own = rows[word].load_le32(4 * which[member]).le_bytes()
        spec before = sums[member]
        add_word(edit sums[member], own, others, weights)
        proof one_word_is_counted(
          layout,
          rows,
          which[member],
          columns,
          place,
          word,
          before,
          sums[member],
        )
      }
    }

    start = end
  }

  for member in 0..n {
    invariant every done in 0..min(member, row_count) {
      has_gained(
        layout,
        rows,
        which[done],
        columns,
        base,
        (old tile)[which[done]],
        tile[which[done]],
      )
    }

    invariant every row in 0..panel_size {
      which[..min(member, row_count)].has(row) or tile[row] == (old tile)[row]
    }

    if member < row_count {
      tile[which[member]] = with_gains(tile[which[member]], base, sums[member])
    }
  }
}

// A sum for each column.
type Sums = [[i32; 16]; 2]

inline fn shifted(sums: Sums) -> Sums {
  claim every k in 0..panel_size { wraps_to(256 * Int(sums[k / 16][k % 16]), result, k) }

  var moved = [[i32(0); 16]; 2]
  for half in 0..2 {
    for k in 0..16 { moved[half][k] = sums[half][k] <<% 8 }
  }

  moved
}

inline fn add_word(edit sums: Sums, own: [u8; 4], others: Words, weights: [u8; 4]) {
  claim every k in 0..panel_size {
    wraps_to(
      (old sums)[k / 16][k % 16] + weighted_count(own, others[4 * k..4 * k + 4], weights),
      sums,
      k,
    )
  }

  for half in 0..2 {
    var counts = [i8(0); 64]
    for k in 0..64 {
      counts[k] = i8((own[k % 4] | others[64 * half + k]).count_ones())
    }

    for k in 0..16 { sums[half][k] +%= weighted_sum(counts, 4 * k, weights) }
  }
}

inline fn with_gains(cells: [Int; panel_size], base: Int?, sums: Sums) -> [Int; panel_size] {
  claim every k in 0..panel_size {
    start = base else cells[k]
    if start.abs() <= max_cell { result[k] == start + 2 * Int(u32.wrap(sums[k / 16][k % 16])) }
  }

  // A mask clears the old cells or keeps them, since a branch would stop this being vectorized.
  (kept, added) = if base is some(number) { (0, number) } else { (-1, 0) }
  var found = [0; panel_size], gains = [u32(0); panel_size]
  for k in 0..panel_size { gains[k] = u32.wrap(sums[k / 16][k % 16]) }
  for k in 0..panel_size { found[k] = (cells[k] & kept) +% added +% 2 * Int(gains[k]) }
  found
}

inline fn weighted_sum(counts: [i8; 64], at: Size, weights: [u8; 4]) -> i32 {
  require at <= 60

  i32(counts[at]) * i32(weights[0])
    + i32(counts[at + 1]) * i32(weights[1])
    + i32(counts[at + 2]) * i32(weights[2])
    + i32(counts[at + 3]) * i32(weights[3])
}
