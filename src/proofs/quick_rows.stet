part of quick_rows

pub spec fn have_potentials(genetics: Genetics, pairs: [Pair]) -> Bool {
  every pair in pairs {
    genetics.has(pair.second) and pair.is_rated_by_potential(genetics)
  }
}

spec data Numbers { twice_mean: Int, best: Int, potential: Int }

spec fn PairSums.numbers(self, row: Int) -> Numbers {
  both = @mean_and_best.get(row) else 0
  Numbers {
    twice_mean: both % (1 << 32) - 2 * row_parts.bias,
    best: both / (1 << 32) - 2 * row_parts.bias,
    potential: @potential.get(row) else 0,
  }
}

spec fn Numbers.are_usual(self) -> Bool {
  @twice_mean.abs() <= 2 * max_number
    and max(@best.abs(), @potential.abs()) <= max_number
    and (@twice_mean < 0 or min(@best, @potential) >= 0)
}

spec fn Numbers.are_of(self, genetics: Genetics, pair: Pair) -> Bool {
  @are_usual()
    and 50 * @twice_mean == genetics.expected(pair.first, pair.second)
    and @best == genetics.best(pair.first, pair.second)
    and @potential == genetics.potential(pair.first, pair.second)
}

spec fn Joint.text(self, k: Int) -> [u8] {
  require 0 <= k < lane_count

  (bytes_of(@first[k]) + bytes_of(@last[k]))[..min(@size[k], 8)]
}

spec fn can_be_signed(is_quoted: u32, next: i32) -> Bool {
  is_quoted == 1 or (is_quoted == 0 and next >= 0)
}

spec fn comma_text(is_quoted: Bool) -> [u8] {
  if is_quoted { ['"', ',', '"'] } else { [','] }
}

spec fn sign_of(number: Int) -> [u8] {
  if number < 0 { ['-'] } else { [] }
}

spec fn comma_before(is_quoted: Bool, next: Int) -> [u8] { comma_text(is_quoted) + sign_of(next) }

spec fn half_text(twice: Int) -> u32 {
  if twice % 2 != 0 { 0x30_352e } else { 0x30_302e }
}

// One score's text. It only fits if it's within the row's 16 bytes.
spec data Cell { fits: Bool, digits: List<u8>, joint: List<u8> }

spec fn Spelling.cell(self, score: Int, row: Int) -> Cell {
  opaque

  nothing = Cell { fits: false, digits: [], joint: [] }
  if not (0 <= score < 4 and 0 <= row < lanes_per_batch) { return nothing }
  (start, end) = (@padding[score][row], @padding[score][row] + @size[score][row])
  if not (start < 8 <= end <= 16) { return nothing }
  bytes = @text[score][16 * row..][..16]
  Cell { fits: true, digits: bytes[start..8], joint: bytes[8..end] }
}

spec fn Spelling.has_cells_of(self, before: Spelling) -> Bool {
  every score in 0..4 {
    every row in 0..lanes_per_batch { @cell(score, row) == before.cell(score, row) }
  }
}

spec fn Cell.has(self, number: Int, joint: [u8]) -> Bool {
  @fits and @joint == joint and (not (0 <= number <= max_number) or @digits == decimal(number))
}

spec fn Cell.text(self) -> [u8] { @digits + @joint }

spec data Row { opening: u32, expected: Cell, spread: Cell, best: Cell, potential: Cell }

spec fn Spelling.row(self, row: Int) -> Row {
  Row {
    opening: @opening.get(row) else 0,
    expected: @cell(0, row),
    spread: @cell(1, row),
    best: @cell(2, row),
    potential: @cell(3, row),
  }
}

spec fn Row.fits(self) -> Bool {
  @opening >> 24 <= 3 and @expected.fits and @spread.fits and @best.fits and @potential.fits
}

// All that's between the second name and the row's ending.
spec fn Row.text(self) -> [u8] { @text_before(4) }

spec fn Row.text_before(self, score: Int) -> [u8] {
  bytes_of(@opening)[..min(@opening >> 24, 4)]
    + (if score > 0 { @expected.text() } else { [] })
    + (if score > 1 { @spread.text() } else { [] })
    + (if score > 2 { @best.text() } else { [] })
    + (if score > 3 { @potential.text() } else { [] })
}

// What it should be. Whether it's in quotes, and the spread's digits, are left to the tests.
spec fn Row.text_for(self, expected: Int, best: Int, potential: Int) -> [u8] {
  is_quoted = @opening >> 24 > 1
  (if is_quoted { [',', '"'] } else { [','] })
    + points_text(expected)
    + comma_text(is_quoted)
    + @spread.digits
    + @spread.joint.first_items(3)
    + comma_text(is_quoted)
    + signed_decimal(best)
    + comma_text(is_quoted)
    + signed_decimal(potential)
}

spec fn Row.spells(self, numbers: Numbers) -> Bool {
  opaque

  @fits() and @text() == @text_for(50 * numbers.twice_mean, numbers.best, numbers.potential)
}

spec fn Spelling.spells(self, row: Int, numbers: Numbers) -> Bool {
  not numbers.are_usual() or @row(row).spells(numbers)
}

proof fn cells_spell_scores(row: Row, numbers: Numbers, is_quoted: Bool) {
  (twice_mean, best, potential) = (numbers.twice_mean, numbers.best, numbers.potential)

  require numbers.are_usual(), is_quoted or twice_mean >= 0
  require row.opening == 0x2d_222c + ((1 + Int(is_quoted) + Int(twice_mean < 0)) << 24)
  require row.expected.has(
    twice_mean.abs() / 2,
    bytes_of(half_text(twice_mean))[..3] + comma_text(is_quoted),
  )
  require row.spread.fits,
    row.spread.joint.size >= 3,
    row.spread.joint[3..] == comma_before(is_quoted, best)
  require row.best.has(best.abs(), comma_before(is_quoted, potential))
  require row.potential.has(potential.abs(), [])

  claim row.spells(numbers)

  prove points_text(50 * twice_mean)
    == sign_of(twice_mean) + decimal(twice_mean.abs() / 2) + bytes_of(half_text(twice_mean))[..3]
  unfold row.spells(numbers)
}

spec fn Row.text_of(self, genetics: Genetics, pair: Pair) -> [u8] {
  (a, b) = (pair.first, pair.second)
  @text_for(genetics.expected(a, b), genetics.best(a, b), genetics.potential(a, b))
}

spec fn Row.is_for(self, genetics: Genetics, pair: Pair) -> Bool {
  @fits() and @text() == @text_of(genetics, pair)
}

spec fn name_text(parts: Parts, form: Int) -> [u8] {
  name = parts.names.get(form) else return []
  name.bytes
}

// A row has its rank, its two parents' names, those same parents' scores, and an ending.
spec fn row_text(parts: Parts, rank: Int, pair: Pair, spelling: Spelling, row: Int) -> [u8] {
  opaque

  first = parts.facts.get(pair.first) else return []
  ending = parts.endings.get(spelling.ending.get(row) else 0) else return []
  is_quoted = first.variance_and_flags & starts_quotes != 0
  signed_decimal(rank)
    + name_text(parts, pair.first)
    + name_text(parts, pair.second + if is_quoted { parts.parent_count } else { 0 })
    + spelling.row(row).text_of(parts.genetics, pair)
    + ending.bytes[..ending.size]
}

spec fn rows_text(parts: Parts, rank: Int, pairs: [Pair], spelling: Spelling, count: Int) -> [u8] {
  decreases count

  pair = pairs.get(count - 1) else return []
  rows_text(parts, rank, pairs, spelling, count - 1)
    + row_text(parts, rank + count - 1, pair, spelling, count - 1)
}

pub spec fn Batch.rows_for(self, parts: Parts, rank: Int, pairs: [Pair]) -> [u8] {
  rows_text(parts, rank, pairs, @spelling, pairs.size)
}

spec fn can_assemble(parts: Parts, rank: Int, pairs: [Pair], spelling: Spelling) -> Bool {
  rank >= batch_size and every row, pair in pairs { spelling.row(row).is_for(parts.genetics, pair) }
}

spec fn two_digits_of(number: Int) -> Int { 0x3030 + number / 10 + number % 10 * 0x100 }

proof fn rank_is_split(rank: Size, row: Size) {
  require rank % batch_size + row < batch_size
  claim (rank + row) / batch_size == rank / batch_size,
    (rank + row) % batch_size == rank % batch_size + row
  claim decimal(rank / batch_size).size <= 16
  claim last_digits[rank % batch_size + row] == two_digits_of(rank % batch_size + row)
}
