part of bit_panels

// No potential is near this, so nothing that's added to a cell makes it wrap.
const max_cell = 1 << 60

pub spec fn rank_in(ranks: [Lanes], s: Int, lane: Int) -> Int {
  lanes = ranks.get(s / 2) else return 0
  lanes.get(s % 2 * panel_size + lane) else 0
}

spec fn is_one_shuffle(before: [Block; panel_size], after: [Block; panel_size]) -> Bool {
  every row in 0..panel_size {
    every k in 0..64 {
      after[row][k] == before[k % 2 * 16 + row / 2][row % 2 * 32 + k / 2]
    }
  }
}

// Each shuffle moves one more bit from the end of a byte's position to its start.
spec fn source_of(row: Int, k: Int, rounds: Int) -> Int {
  require 0 <= row < panel_size, 0 <= k < 64
  claim 0 <= result < 64 * panel_size

  match rounds {
    0 => 64 * row + k
    1 => 1024 * (k % 2) + 32 * row + k / 2
    2 => 512 * (k % 4) + 16 * row + k / 4
    3 => 256 * (k % 8) + 8 * row + k / 8
    4 => 128 * (k % 16) + 4 * row + k / 16
    else => 64 * (k % 32) + 2 * row + k / 32
  }
}

spec fn is_shuffled(blocks: [Block; panel_size], mixed: [Block; panel_size], rounds: Int) -> Bool {
  every row in 0..panel_size {
    every k in 0..64 {
      source = source_of(row, k, rounds)
      mixed[row][k] == blocks[source / 64][source % 64]
    }
  }
}

proof fn one_more_shuffle(
  blocks: [Block; panel_size],
  before: [Block; panel_size],
  after: [Block; panel_size],
  rounds: Int,
) {
  require 0 <= rounds < 5, is_shuffled(blocks, before, rounds), is_one_shuffle(before, after)
  claim is_shuffled(blocks, after, rounds + 1)

  prove every row in 0..panel_size {
    every k in 0..64 {
      source_of(row, k, rounds + 1) == source_of(k % 2 * 16 + row / 2, row % 2 * 32 + k / 2, rounds)
    }
  }
}

spec fn digit_in(columns: [Block; panel_size], row: Int, k: Int, is_high: Bool) -> u8 {
  require 0 <= row < 2 * panel_size, 0 <= k < 64

  digit = if row < 32 { columns[row % 32][k] % 16 } else { columns[row % 32][k] / 16 }
  if is_high { 16 * digit } else { digit }
}

// The lane has the digits from the blocks before `end`, and the rest are still 0.
spec fn has_digits_up_to(ranks: [Lanes], lane: Int, versions: VersionRanks, end: Int) -> Bool {
  every s in 0..2 * ranks.size { rank_in(ranks, s, lane) == digits_up_to(versions, s, end) }
}

spec fn digits_up_to(versions: VersionRanks, s: Int, end: Int) -> Int {
  first = if versions.depth == 1 { s / block_size } else { s / block_size * 2 }
  low = if first < end { versions.digit(s, 0) } else { 0 }
  high = if versions.depth == 2 and first + 1 < end { versions.digit(s, 1) } else { 0 }
  low + 16 * high
}

proof fn one_block_is_added(
  before: [Lanes],
  after: [Lanes],
  columns: [Block; panel_size],
  lane: Lane32,
  versions: VersionRanks,
  index: Size,
) {
  require versions.depth <= 2, index < versions.blocks.size, after.size == before.size
  require has_digits_up_to(before, lane, versions, index)
  require every row in 0..panel_size {
    every half in 0..2 {
      columns[row][32 * half + lane] == versions.blocks[index][2 * row + half]
    }
  }

  require every at, lanes in after {
    every k in 0..64 {
      lanes[k]
        == if at / 64 == index / versions.depth {
          before[at][k] | digit_in(columns, at % 64, k, index % versions.depth == 1)
        } else {
          before[at][k]
        }
    }
  }

  claim has_digits_up_to(after, lane, versions, index + 1)

  prove every s in 0..2 * after.size {
    rank_in(after, s, lane) == digits_up_to(versions, s, index + 1)
  } by {
    k = s % 2 * panel_size + lane
    place = index % versions.depth
    if s / block_size == index / versions.depth {
      added = digit_in(columns, s / 2 % 64, k, place == 1)
      digits_are_apart(before[s / 2][k], added)
    }
  }
}

proof fn digits_are_apart(a: u8, b: u8) {
  claim if a == 0 or (a < 16 and b % 16 == 0) { a | b == Int(a) + b }
}

proof fn all_blocks_are_added(ranks: [Lanes], lane: Lane32, versions: VersionRanks, end: Size) {
  require versions.depth <= 2, ranks.size == end / versions.depth * block_size / 2
  require has_digits_up_to(ranks, lane, versions, end)
  claim has_ranks(ranks, lane, versions)
}

// A bit for each of the first `count` steps.
spec fn bits_of(steps: [Step; 8], versions: VersionRanks, count: Int) -> Int {
  require 0 <= count <= 8
  decreases count
  claim 0 <= result < 1 << count

  if count == 0 { return 0 }
  step = steps[count - 1]
  bits_of(steps, versions, count - 1)
    + if versions.at(step.segment) >= step.rank { 1 << (count - 1) } else { 0 }
}

// The byte has those bits for whichever parent is in the lane.
spec fn is_byte_for(steps: [Step; 8], ranks: [Lanes], lane: Int, byte: u8, count: Int) -> Bool {
  0 <= count <= 8 and every versions: VersionRanks {
    if has_ranks(ranks, lane, versions) { byte == bits_of(steps, versions, count) }
  }
}

proof fn one_bit_is_set(
  steps: [Step; 8],
  ranks: [Lanes],
  lane: Int,
  before: u8,
  after: u8,
  bit: Int,
) {
  require 0 <= bit < 8,
    steps[bit].segment < 2 * ranks.size,
    is_byte_for(steps, ranks, lane, before, bit)
  require after
    == before
      | if rank_in(ranks, steps[bit].segment, lane) >= steps[bit].rank { u8(1) << bit } else { 0 }
  claim is_byte_for(steps, ranks, lane, after, bit + 1)

  prove if before < 1 << bit { before | (u8(1) << bit) == before + (1 << bit) }
}

spec fn weighted_count(own: [u8], other: [u8], weights: [u8; 4]) -> Int {
  require own.size == 4, other.size == 4

  weights[0] * (own[0] | other[0]).count_ones()
    + weights[1] * (own[1] | other[1]).count_ones()
    + weights[2] * (own[2] | other[2]).count_ones()
    + weights[3] * (own[3] | other[3]).count_ones()
}

spec fn word_count(
  layout: Layout,
  rows: [Words],
  row: Lane32,
  columns: [Words],
  column: Lane32,
  word: Int,
) -> Int {
  opaque

  own = rows.get(word) else return 0
  other = columns.get(word) else return 0
  weights = layout.weights.get(word) else return 0
  weighted_count(own[4 * row..4 * row + 4], other[4 * column..4 * column + 4], weights)
}

// It's `Layout.worth`, but from the words.
pub spec fn counted(
  layout: Layout,
  rows: [Words],
  row: Lane32,
  columns: [Words],
  column: Lane32,
  places: Int,
) -> Int {
  decreases places

  if places <= 0 { return 0 }
  256 * counted(layout, rows, row, columns, column, places - 1)
    + range_list(layout.place_start(places - 1), layout.place_start(places))
      .sum(word => word_count(layout, rows, row, columns, column, word))
}

spec fn wraps_to(exact: Int, sums: Sums, k: Lane32) -> Bool {
  (exact - sums[k / 16][k % 16]) % (1 << 32) == 0
}

// The sums have the higher places, and this one's words before `end`.
spec fn is_counted_up_to(
  layout: Layout,
  rows: [Words],
  row: Lane32,
  columns: [Words],
  place: Int,
  end: Int,
  sums: Sums,
) -> Bool {
  every k in 0..panel_size {
    words = range_list(layout.place_start(place), end)
    exact = 256 * counted(layout, rows, row, columns, k, place)
      + words.sum(word => word_count(layout, rows, row, columns, k, word))
    wraps_to(exact, sums, k)
  }
}

proof fn one_word_is_counted(
  layout: Layout,
  rows: [Words],
  row: Lane32,
  columns: [Words],
  place: Int,
  word: Size,
  before: Sums,
  after: Sums,
) {
  require layout.place_start(place) <= word < min(min(rows.size, columns.size), layout.weights.size)
  require is_counted_up_to(layout, rows, row, columns, place, word, before)
  require every k in 0..panel_size {
    count = weighted_count(
      rows[word][4 * row..4 * row + 4],
      columns[word][4 * k..4 * k + 4],
      layout.weights[word],
    )
    wraps_to(before[k / 16][k % 16] + count, after, k)
  }

  claim is_counted_up_to(layout, rows, row, columns, place, word + 1, after)

  prove every k in 0..panel_size {
    wraps_to(before[k / 16][k % 16] + word_count(layout, rows, row, columns, k, word), after, k)
  }
}

// Each cell has gained twice what its pair's bits are worth, if that's in range.
pub spec fn has_gained(
  layout: Layout,
  rows: [Words],
  row: Lane32,
  columns: [Words],
  base: Int?,
  before: [Int; panel_size],
  after: [Int; panel_size],
) -> Bool {
  every k in 0..panel_size {
    gain = counted(layout, rows, row, columns, k, layout.place_ends.size)
    start = base else before[k]
    if 0 <= gain <= u32.max_value() and start.abs() <= max_cell { after[k] == start + 2 * gain }
  }
}

proof fn bits_count_steps(couple: Couple, steps: [Step; 8], a: u8, b: u8) {
  require a == bits_of(steps, couple.a, 8), b == bits_of(steps, couple.b, 8)
  claim (a | b).count_ones() == couple.count(steps)

  prove every bit in 0..8 { has_bit_at(a | b, bit) == couple.has(steps[bit]) }

  ones_are_bits(a | b)
  prove every end in 0..9 {
    range_list(0, end).count(bit => has_bit_at(a | b, bit)) == couple.count(steps[..end])
  }
}

spec fn has_bit_at(number: Int, bit: Int) -> Bool { 0 <= bit < 8 and (number >> bit) % 2 == 1 }

proof fn ones_are_bits(byte: u8) {
  claim byte.count_ones() == range_list(0, 8).count(bit => has_bit_at(byte, bit))
}

// Counting two parents' bits gives what the layout says that their steps are worth.
pub proof fn counted_is_worth(
  layout: Layout,
  rows: [Words],
  row: Lane32,
  columns: [Words],
  column: Lane32,
  couple: Couple,
) {
  require has_bits(layout, rows, row, couple.a), has_bits(layout, columns, column, couple.b)
  claim counted(layout, rows, row, columns, column, layout.place_ends.size)
    == layout.worth(couple, layout.place_ends.size)

  prove every word: Size {
    word_count(layout, rows, row, columns, column, word) == layout.word_worth(couple, word)
  } by {
    if word < rows.size {
      prove every byte in 0..4 {
        (rows[word][4 * row + byte] | columns[word][4 * column + byte]).count_ones()
          == couple.count(layout.steps[word][byte])
      } by {
        bits_count_steps(
          couple,
          layout.steps[word][byte],
          rows[word][4 * row + byte],
          columns[word][4 * column + byte],
        )
      }
    }
  }

  prove every places in 0..layout.place_ends.size + 1 {
    counted(layout, rows, row, columns, column, places) == layout.worth(couple, places)
  }
}
