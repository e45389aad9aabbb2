// Writes the usual rows of the table of pairs, byte for byte as spreadsheet.row would, but far
// faster.
//
// A row is usual unless it has a very long name or a very large number. Its numbers become text in
// vector lanes, and each piece takes one store of a fixed size, whose excess the next overwrites.
//
// csv.Writer quotes the first cell that isn't plain, and all the cells after it. That's an odd name
// or a negative expected value, since no later score can be negative unless that one is.
part proofs/quick_rows

import ./columns { points_text }
import ./digits { Lanes, bytes_of, lane_count, max_number }
import ./genetics { Genetics, scores_are_in_order }
import ./ranking { Pair }
import ./row_parts {
  Facts, Padded, Parts, ending_at, has_no_blooms, is_unusual, max_name_size, starts_quotes,
}
import ./season { Obstacles, Season, Status }

// Rows are written in batches whose ranks differ only in their last two digits.
const batch_size = 100
const lanes_per_batch = 112

// It has room for a batch, and then for a row whose pieces all take 255 bytes.
const row_room = 2816
const buffer_size = (2 * max_name_size + 100) * batch_size + row_room

// A batch's pairs, as the sums of their parents' facts, and each parent's span.
data PairSums {
  mean_and_best: [u64; lanes_per_batch] = [0; lanes_per_batch],
  variance_and_flags: [u64; lanes_per_batch] = [0; lanes_per_batch],
  first_span: [u64; lanes_per_batch] = [0; lanes_per_batch],
  second_span: [u64; lanes_per_batch] = [0; lanes_per_batch],
  potential: [i32; lanes_per_batch] = [0; lanes_per_batch],
}

// For each score, 16 bytes of each row: eight digits, and then all that comes before the next
// score's. A row takes `size` of them, after `padding`.
data Spelling {
  opening: [u32; lanes_per_batch] = [0; lanes_per_batch],  // It has its size in its high byte.
  text: [[u8; 16 * lanes_per_batch]; 4] = [[0; 16 * lanes_per_batch]; 4],
  padding: [[u8; lanes_per_batch]; 4] = [[0; lanes_per_batch]; 4],
  size: [[u8; lanes_per_batch]; 4] = [[0; lanes_per_batch]; 4],
  is_quoted: [u32; lanes_per_batch] = [0; lanes_per_batch],  // It's 1 if the scores are in quotes.
  ending: [u8; lanes_per_batch] = [0; lanes_per_batch],      // A position in `Parts.endings`.
}

// A group's sums, with a row in each lane.
data Unpacked {
  twice_mean: [i32; lane_count],
  best: [i32; lane_count],
  potential: [i32; lane_count],
}

// Up to eight bytes of text in each lane, with the first in the lowest byte of `first`.
data Joint { first: Lanes, last: Lanes, size: Lanes }

// The space that a batch takes, which is costly to make each time.
pub type Batch {
  sums: PairSums = PairSums {},
  spelling: Spelling = Spelling {},
  buffer: [u8; buffer_size] = [0; buffer_size],
}

pub fn Batch.new() -> Batch { Batch {} }

// Adds the rows for the first few pairs, and returns how many. That's 0 if the first isn't usual.
// `rank` is the first one's, from 1.
pub fn Batch.add_rows(
  edit self,
  season: Season,
  parts: Parts,
  rank: Size,
  pairs: [Pair],
  edit out: List<u8>,
) -> Size {
  proved require have_potentials(parts.genetics, pairs)
  claim result <= pairs.size, out == old out + @rows_for(parts, rank, pairs[..result])

  if rank < batch_size { return 0 }
  count = gather(parts, pairs.first_items(batch_size - rank % batch_size), edit @sums)
  if count == 0 { return 0 }

  spell_out(@sums, count, edit @spelling)
  choose_endings(season, parts, pairs[..count], @sums, @spelling.is_quoted, edit @spelling.ending)
  prove every row in 0..count { @spelling.row(row).is_for(parts.genetics, pairs[row]) }

  size = assemble(parts, rank, pairs[..count], @spelling, edit @buffer)
  out.extend(@buffer[..size])
  count
}

// It stops at the first pair that isn't usual, and returns how many came before it.
fn gather(parts: Parts, pairs: [Pair], edit sums: PairSums) -> Size {
  require pairs.size <= batch_size
  proved require have_potentials(parts.genetics, pairs)
  claim result <= pairs.size
  claim every row in 0..result { sums.numbers(row).are_of(parts.genetics, pairs[row]) }

  facts = parts.facts[..]
  for row, pair in pairs {
    proof scores_are_in_order(parts.genetics, pair.first, pair.second)
    (a, b) = (facts[pair.first], facts[pair.second])
    variance_and_flags = a.variance_and_flags +% b.variance_and_flags
    potential = pair.potential(parts.genetics)
    if variance_and_flags & (3 * is_unusual) != 0 or not (-max_number <= potential <= max_number) {
      return row
    }

    sums.mean_and_best[row] = a.mean_and_best +% b.mean_and_best
    sums.variance_and_flags[row] = variance_and_flags
    sums.first_span[row] = a.span
    sums.second_span[row] = b.span
    sums.potential[row] = i32(potential)
  }

  pairs.size
}

// Lanes can't hold a `Status`, so they look up an unrestricted pair's ending by these three bits.
const quoted_bit = 1
const no_blooms_bit = 2
const expires_bit = 4

const endings_by_bits: [u32; 8] = unrestricted_endings()

fn unrestricted_endings() -> [u32; 8] {
  var endings = [u32(0); 8]
  for bits, edit ending in endings {
    status = Status.of(Obstacles {
      pollen_expires: bits & expires_bit != 0,
      lacks_blooms: bits & no_blooms_bit != 0,
    })

    ending = ending_at(status, is_quoted: bits & quoted_bit != 0)
  }

  endings
}

// Gives each row the ending for its status. Only dates and blooms can stand in the way of most
// pairs, so the lanes check just those, and the season is asked about any pair that's restricted.
simd fn choose_endings(
  season: Season,
  parts: Parts,
  pairs: [Pair],
  sums: PairSums,
  is_quoted: [u32; lanes_per_batch],
  edit endings: [u8; lanes_per_batch],
) {
  require pairs.size <= batch_size

  for group in 0..(pairs.size + lane_count - 1) / lane_count {
    at = group * lane_count
    flags = flags_in(sums, at)
    var gap = [i32(0); lane_count], found = [u32(0); lane_count]
    for k in 0..lane_count {
      gap[k] = days_between(sums.first_span[at + k], sums.second_span[at + k])
    }

    for k in 0..lane_count {
      quoted: u32 = if is_quoted[at + k] != 0 { quoted_bit } else { 0 }
      no_blooms: u32 = if flags[k] & (3 * has_no_blooms) != 0 { no_blooms_bit } else { 0 }
      expires: u32 = if gap[k] > 0 { expires_bit } else { 0 }
      found[k] = endings_by_bits[quoted | no_blooms | expires]
    }

    for k in 0..lane_count { endings[at + k] = u8.wrap(found[k]) }
  }

  for row, pair in pairs {
    if parts.is_restricted(season, pair, sums.variance_and_flags[row]) {
      endings[row] = ending_at(season.status(pair.first, pair.second), is_quoted[row] != 0)
    }
  }
}

// It takes two parents' `Facts.span`s, and is above 0 if one begins after the other has ended.
inline fn days_between(a: u64, b: u64) -> i32 {
  max(i32.wrap(a) -% i32.wrap(b >> 32), i32.wrap(b) -% i32.wrap(a >> 32))
}

simd fn spell_out(sums: PairSums, count: Size, edit spelling: Spelling) {
  require count <= batch_size
  claim every row in 0..count { spelling.spells(row, sums.numbers(row)) }

  for group in 0..(count + lane_count - 1) / lane_count {
    invariant every row in 0..group * lane_count { spelling.spells(row, sums.numbers(row)) }

    spell_group(sums, group * lane_count, edit spelling)
  }
}

// Spells the scores of the rows from `at` on, with one in each lane.
inline fn spell_group(sums: PairSums, at: Size, edit spelling: Spelling) {
  require at + lane_count <= lanes_per_batch
  claim every row in 0..at { spelling.row(row) == (old spelling).row(row) }
  claim every row in at..at + lane_count { spelling.spells(row, sums.numbers(row)) }

  Unpacked { twice_mean, best, potential } = unpack(sums, at)
  (expected, halves) = expected_parts(twice_mean)
  (spread, cents) = spread_parts(sums, at)
  is_quoted = quoted_rows(sums, at, twice_mean)

  spelling.set_openings(at, openings(is_quoted, twice_mean), is_quoted)
  nothing = [u32(0); lane_count]
  spelling.set(0, at, expected, after_fraction(halves, is_quoted, [0; lane_count]))
  spelling.set(1, at, spread, after_fraction(cents, is_quoted, best))
  spelling.set(2, at, magnitudes(best), comma(is_quoted, potential))
  spelling.set(3, at, magnitudes(potential), Joint { first: nothing, last: nothing, size: nothing })
  prove every row in at..at + lane_count { spelling.spells(row, sums.numbers(row)) } by {
    (k, numbers) = (row - at, sums.numbers(row))
    if numbers.are_usual() {
      prove twice_mean[k] == numbers.twice_mean and best[k] == numbers.best

      // The prover needn't be told of all four cells, but together they show what a row holds.
      prove spelling.cell(0, row)
        .has(expected[k], bytes_of(halves[k])[..3] + comma_text(is_quoted[k] == 1))
      prove spelling.cell(1, row).joint
        == bytes_of(cents[k])[..3] + comma_before(is_quoted[k] == 1, best[k])
      prove spelling.cell(2, row)
        .has(numbers.best.abs(), comma_before(is_quoted[k] == 1, potential[k]))
      prove spelling.cell(3, row).has(numbers.potential.abs(), [])
      cells_spell_scores(spelling.row(row), numbers, is_quoted[k] == 1)
    }
  }
}

inline fn unpack(sums: PairSums, at: Size) -> Unpacked {
  require at + lane_count <= lanes_per_batch
  claim every k in 0..lane_count {
    numbers = sums.numbers(at + k)
    if numbers.are_usual() {
      result.twice_mean[k] == numbers.twice_mean
        and result.best[k] == numbers.best
        and result.potential[k] == numbers.potential
    }
  }

  var twice_mean = [i32(0); lane_count]
  var best = [i32(0); lane_count]
  var potential = [i32(0); lane_count]
  for k in 0..lane_count {
    twice_mean[k] = i32.wrap(sums.mean_and_best[at + k]) -% 2 * row_parts.bias
  }

  for k in 0..lane_count {
    best[k] = i32.wrap(sums.mean_and_best[at + k] >> 32) -% 2 * row_parts.bias
  }

  for k in 0..lane_count { potential[k] = sums.potential[at + k] }
  Unpacked { twice_mean, best, potential }
}

// Returns each expected value's whole part, without its sign, and its fraction as text.
inline fn expected_parts(twice_mean: [i32; lane_count]) -> (Lanes, Lanes) {
  claim every k in 0..lane_count {
    result.0[k] == Int(twice_mean[k]).abs() / 2 and result.1[k] == half_text(twice_mean[k])
  }

  var whole = [u32(0); lane_count], fraction = [u32(0); lane_count]
  for k in 0..lane_count {
    whole[k] = magnitude(twice_mean[k]) >> 1
    fraction[k] = if twice_mean[k] & 1 == 1 { 0x30_352e } else { 0x30_302e }  // .50 or .00
  }

  (whole, fraction)
}

// Rounds each spread as `scores.spread` does, and returns its whole part, and its fraction as text.
inline fn spread_parts(sums: PairSums, at: Size) -> (Lanes, Lanes) {
  require at + lane_count <= lanes_per_batch
  claim every k in 0..lane_count { result.1[k] < 1 << 24 }

  var whole = [u32(0); lane_count], cents = [u32(0); lane_count], fraction = [u32(0); lane_count]
  for k in 0..lane_count {
    hundredths = (50.0 * F64(Int(sums.variance_and_flags[at + k] >> 8)).sqrt()).round()
    points = ((hundredths + 0.5) * 0.01).floor()
    (whole[k], cents[k]) = (whole_number(points), whole_number(hundredths - 100.0 * points))
  }

  for k in 0..lane_count {
    fraction[k] = ((digits.four_of(cents[k]) >> 8) & 0xff_ff00) | '.'
  }

  (whole, fraction)
}

// Returns 1 for each row whose scores are in quotes, for an odd name or a negative expected value.
inline fn quoted_rows(sums: PairSums, at: Size, twice_mean: [i32; lane_count]) -> Lanes {
  require at + lane_count <= lanes_per_batch
  claim every k in 0..lane_count { can_be_signed(result[k], twice_mean[k]) }

  flags = flags_in(sums, at)
  var is_quoted = [u32(0); lane_count]
  for k in 0..lane_count {
    is_quoted[k] = if (flags[k] & (3 * starts_quotes) != 0) | (twice_mean[k] < 0) { 1 } else { 0 }
  }

  is_quoted
}

inline fn flags_in(sums: PairSums, at: Size) -> Lanes {
  require at + lane_count <= lanes_per_batch

  var flags = [u32(0); lane_count]
  for k in 0..lane_count { flags[k] = u32.wrap(sums.variance_and_flags[at + k]) }
  flags
}

// The scores open with a comma, and then perhaps a quote and a minus sign. A name closes its own
// quotes.
inline fn openings(is_quoted: Lanes, twice_mean: [i32; lane_count]) -> Lanes {
  claim every k in 0..lane_count {
    if is_quoted[k] <= 1 {
      result[k] == 0x2d_222c + ((1 + is_quoted[k] + Int(twice_mean[k] < 0)) << 24)
    }
  }

  var opening = [u32(0); lane_count]
  for k in 0..lane_count {
    opening[k] = 0x2d_222c | ((1 +% is_quoted[k] +% sign_size(twice_mean[k])) <<% 24)
  }

  opening
}

inline fn sign_size(number: i32) -> u32 { u32.wrap(number) >> 31 }

inline fn magnitude(number: i32) -> u32 { u32.wrap(max(number, 0 -% number)) }

inline fn magnitudes(numbers: [i32; lane_count]) -> Lanes {
  claim every k in 0..lane_count { result[k] == Int(numbers[k]).abs() }

  var found = [u32(0); lane_count]
  for k in 0..lane_count { found[k] = magnitude(numbers[k]) }
  found
}

// Adding 2^52 leaves a smaller whole number in a float's low bits.
inline fn whole_number(number: F64) -> u32 { u32.wrap((number + 4_503_599_627_370_496.0).bits()) }

// A comma with any quotes, and the next number's sign. The size leaves out an unwanted sign.
inline fn comma(is_quoted: Lanes, next: [i32; lane_count]) -> Joint {
  claim every k in 0..lane_count {
    if can_be_signed(is_quoted[k], next[k]) {
      result.size[k] <= 4 and result.text(k) == comma_before(is_quoted[k] == 1, next[k])
    }
  }

  var first = [u32(0); lane_count], size = [u32(0); lane_count]
  for k in 0..lane_count {
    first[k] = if is_quoted[k] != 0 { 0x2d22_2c22 } else { ',' }
    size[k] = 1 +% (is_quoted[k] <<% 1) +% sign_size(next[k])
  }

  Joint { first, last: [0; lane_count], size }
}

// The same, after a point and two digits.
inline fn after_fraction(fraction: Lanes, is_quoted: Lanes, next: [i32; lane_count]) -> Joint {
  claim every k in 0..lane_count {
    if can_be_signed(is_quoted[k], next[k]) and fraction[k] < 1 << 24 {
      result.size[k] <= 8
        and result.text(k) == bytes_of(fraction[k])[..3] + comma_before(is_quoted[k] == 1, next[k])
    }
  }

  rest = comma(is_quoted, next)
  var first = [u32(0); lane_count], last = [u32(0); lane_count], size = [u32(0); lane_count]
  for k in 0..lane_count {
    first[k] = fraction[k] | (rest.first[k] <<% 24)
    last[k] = rest.first[k] >> 8
    size[k] = rest.size[k] +% 3
  }

  Joint { first, last, size }
}

inline fn Spelling.set_openings(edit self, at: Size, opening: Lanes, is_quoted: Lanes) {
  require at + lane_count <= lanes_per_batch
  claim @has_cells_of(old self)
  claim every row, word in @opening {
    word == if at <= row < at + lane_count { opening[row - at] } else { (old @opening)[row] }
  }

  for k in 0..lane_count { @is_quoted[at + k] = is_quoted[k] }
  for k in 0..lane_count { @opening[at + k] = opening[k] }
}

inline fn Spelling.set(edit self, score: Size, at: Size, numbers: Lanes, joint: Joint) {
  require score < 4, at + lane_count <= lanes_per_batch
  claim @opening == old @opening
  claim every other in 0..4 {
    every row in 0..lanes_per_batch {
      if other == score and at <= row < at + lane_count {
        joint.size[row - at] > 8 or @cell(score, row).has(numbers[row - at], joint.text(row - at))
      } else {
        @cell(other, row) == (old self).cell(other, row)
      }
    }
  } by {
    unfold @cell(other, row)
    unfold (old self).cell(other, row)
  }

  found = digits.of(numbers)
  quarters = [found.first, found.last, joint.first, joint.last]
  var text = [u32(0); 4 * lane_count]
  for k in 0..4 * lane_count { text[k] = quarters[k % 4][k / 4] }
  store_words(edit @text[score][16 * at..16 * (at + lane_count)], text)
  for k in 0..lane_count { @padding[score][at + k] = u8.wrap(found.padding[k]) }
  for k in 0..lane_count {
    @size[score][at + k] = u8.wrap(8 -% found.padding[k] +% joint.size[k])
  }

  prove every k in 0..lane_count {
    joint.size[k] > 8 or @cell(score, at + k).has(numbers[k], joint.text(k))
  } by {
    bytes = @text[score][16 * (at + k)..][..16]
    prove every quarter in 0..4 { bytes[4 * quarter..][..4] == bytes_of(text[4 * k + quarter]) }
    prove bytes[..8] == bytes_of(found.first[k]) + bytes_of(found.last[k])
    prove bytes[8..] == bytes_of(joint.first[k]) + bytes_of(joint.last[k])
    unfold @cell(score, at + k)
  }
}

inline fn store_words(edit bytes: [u8], words: [u32; 4 * lane_count]) {
  require bytes.size == 16 * lane_count
  claim every at, byte in bytes { byte == bytes_of(words[at / 4])[at % 4] }

  for k in 0..4 * lane_count { bytes.store_le32(4 * k, words[k]) }
}

// Returns the size of the rows.
simd fn assemble(
  parts: Parts,
  rank: Size,
  pairs: [Pair],
  spelling: Spelling,
  edit buffer: [u8; buffer_size],
) -> Size {
  proved require can_assemble(parts, rank, pairs, spelling)
  claim result <= buffer_size,
    buffer[..result] == rows_text(parts, rank, pairs, spelling, pairs.size)

  // Each call makes its own copy of the loop, and the usual one has no branch for long names.
  if parts.has_long_names {
    return assemble_rows(parts, rank, pairs, spelling, true, edit buffer)
  }

  assemble_rows(parts, rank, pairs, spelling, false, edit buffer)
}

inline fn assemble_rows(
  parts: Parts,
  rank: Size,
  pairs: [Pair],
  spelling: Spelling,
  has_long_names: Bool,
  edit buffer: [u8; buffer_size],
) -> Size {
  require pairs.size <= batch_size
  proved require can_assemble(parts, rank, pairs, spelling), has_long_names == parts.has_long_names
  claim result <= buffer_size,
    buffer[..result] == rows_text(parts, rank, pairs, spelling, pairs.size)

  hundreds = row_parts.padded("{rank / batch_size}")
  units = last_digits[rank % batch_size..][..pairs.size]
  (facts, parent_count) = (parts.facts[..], parts.parent_count)
  var size: Size = 0
  for row, pair in pairs {
    invariant size <= buffer_size, buffer[..size] == rows_text(parts, rank, pairs, spelling, row)

    edit out = buffer[size..size + row_room]
    proof rank_is_split(rank, row)
    var at = put_rank(edit out, hundreds, units[row], proof_only(rank + row))
    at += put_name(edit out, at, parts, facts, pair.first, has_long_names)
    is_quoted = facts[pair.first].variance_and_flags & starts_quotes != 0
    second_form = pair.second + if is_quoted { parent_count } else { 0 }
    at += put_name(edit out, at, parts, facts, second_form, has_long_names)
    at = put_scores(edit out, at, spelling, row)
    at += put_ending(edit out, at, parts.endings[spelling.ending[row]])
    prove out[..at] == row_text(parts, rank + row, pair, spelling, row)

    size += at
  }

  size
}

const last_digits: List<u16> =
  List.filled_by(batch_size, number => u16(digits.four_of(u32(number)) >> 16))

// Each of these returns the size of what it puts, or where that ends.
inline fn put_rank(edit out: [u8], hundreds: Padded, units: u16, rank: ProofOnly<Int>) -> Size {
  proved require rank >= batch_size, hundreds.is_of(decimal(rank / batch_size)), hundreds.size <= 16
  proved require units == two_digits_of(rank % batch_size)
  claim result <= out.size, out[..result] == decimal(rank)

  out[..16].copy_from(hundreds.bytes[..16])
  out.store_le16(hundreds.size, units)
  hundreds.size + 2
}

inline fn put_name(
  edit out: [u8],
  at: Size,
  parts: Parts,
  facts: [Facts],
  form: Size,
  may_be_long: Bool,
) -> u8 {
  proved require facts == parts.facts, may_be_long == parts.has_long_names
  claim at + result <= out.size, out[..at + result] == (old out)[..at] + name_text(parts, form)

  name = facts[form].name
  out[at..at + 32].copy_from(name.bytes)
  if may_be_long and name.size > 32 { out[at..at + name.size].copy_from(parts.names[form].bytes) }

  name.size
}

inline fn put_scores(edit out: [u8], start: Size, spelling: Spelling, row: Size) -> Size {
  proved require spelling.row(row).fits()
  claim result <= out.size, out[..result] == (old out)[..start] + spelling.row(row).text()

  out.store_le32(start, spelling.opening[row])
  var at = start + Int(spelling.opening[row] >> 24)
  for score in 0..4 {
    // The prover can do without this, but it shows that each store overwrites the last one's
    // excess.
    invariant start <= at <= out.size,
      out[..at] == (old out)[..start] + spelling.row(row).text_before(score)

    first = 16 * row + (spelling.padding[score][row] & 7)
    out[at..at + 16].copy_from(spelling.text[score][first..first + 16])
    at += spelling.size[score][row]
  }

  at
}

inline fn put_ending(edit out: [u8], at: Size, ending: Padded) -> u8 {
  proved require ending.size <= 32
  claim at + result <= out.size, out[..at + result] == (old out)[..at] + ending.bytes[..ending.size]

  out[at..at + 32].copy_from(ending.bytes)
  ending.size
}
