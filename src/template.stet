// Reads a row of genotypes.csv 64 bytes at a time, when all the rows have the same layout.
//
// They do if each segment's versions differ only in their last letter or digit, as with A and B, or
// h1 and h2. After its parent's name, a row is then `,h?/h?,h?/h?` and so on. One comparison checks
// all the fixed bytes of a window, and one shuffle picks out the letters.
part proofs/template

import masks
import ./catalog { Catalog }
import ./heights { Bytes64, are_ranks_in, lane }
import ./read_genotypes { Positions }
import ./version_ranks

// It stands for any letter. No name has it, since it's a control character.
const blank: u8 = 0

// No version has this rank.
const unknown: u8 = 255

// A cell takes at least four bytes.
const cells_per_window = 16

// 64 bytes of a row, from `offset`. `picks` has the positions of the letters that come before a
// slash, and then of those that come after one. Those begin at the cells in `first_cells`.
data Window {
  bytes: Bytes64,
  picks: [u8; 2 * cells_per_window],
  offset: Size,
  first_cells: [Size; 2],
}

pub type Template {
  windows: List<Window>,
  size: Size,
  cell_count: Size,
  cells: List<u32>?,       // Each segment's cell, unless the two are in the same order.
  letters: List<Bytes64>,  // By 64 segments, and then by rank.
  rank_count: Size,
}

// No letter leads to a rank that its segment doesn't have.
pub spec fn Template.suits(self, catalog: Catalog) -> Bool {
  @cell_count == catalog.segments.size
    and @rank_count == catalog.most_versions
    and @rank_count <= 64
    and has_spare_letters(@letters, catalog)
}

// The ranks of a parent's two versions, by segment, and the space that finding them takes.
pub type Reading {
  pub readonly left: List<Bytes64>,
  pub readonly right: List<Bytes64>,
  left_letters: List<u8>,
  right_letters: List<u8>,
  reordered: List<u8>,
}

// Returns none unless the parent's column is the first, and the names suit it.
pub fn Template.of(catalog: Catalog, positions: Positions) -> Template? {
  claim if result is some(template) { template.suits(catalog) }

  cell_count = catalog.segments.size
  rank_count = catalog.most_versions
  if positions.parent != 0 or rank_count > 64 { return none }

  var stems = List.filled(cell_count, "".bytes)
  var letters = List.filled(cell_count.ceil_div(64) * rank_count, [blank; 64])
  for s, segment in catalog.segments {
    invariant is_spelled_up_to(letters, catalog, s, 0)

    stem = try stem_of(segment.versions.key_at(0))
    stems[positions.segments[s] - 1] = stem
    for rank in 0..rank_count {
      invariant is_spelled_up_to(letters, catalog, s, rank)

      // A rank that this segment doesn't have gets rank 0's letter, and loses to it.
      name = segment.versions.key_at(if rank < catalog.values_at(s).size { rank } else { 0 })
      if stem_of(name) != stem { return none }
      spec before = letters
      letters[s / 64 * rank_count + rank][s % 64] = name[name.size - 1]
      proof one_letter_is_set(before, letters, rank_count, s, rank, name[name.size - 1])
    }
  }

  var row = List<u8>()
  for stem in stems {
    for separator in ",/".bytes {
      row.push(separator)
      row.extend(stem)
      row.push(blank)
    }
  }

  if row.size < 64 { return none }
  cells = if positions.segments.is_sorted() {
    none
  } else {
    positions.segments.map(at => u32(at - 1))
  }

  Template { windows: windows_of(row), size: row.size, cell_count, cells, letters, rank_count }
}

// Returns all but the name's last letter or digit, or none if it would need quotes or has neither.
fn stem_of(name: Str) -> [u8]? {
  last = try name.bytes.last()
  if not (last.is_letter() or last.is_digit()) { return none }
  stem = name.bytes[..name.size - 1]
  if stem.any(byte => byte is ',' | '"') { none } else { stem }
}

// The last window overlaps the one before it.
fn windows_of(row: [u8]) -> List<Window> {
  var windows = List<Window>(), letters_before = 0, counted = 0
  for start in 0..row.size by 64 {
    offset = min(start, row.size - 64)
    letters_before += row[counted..offset].count(byte => byte == blank)
    counted = offset

    first_cells: [Size; 2] = [(letters_before + 1) / 2, letters_before / 2]
    var window = Window { bytes: [0; 64], picks: [0; 32], offset, first_cells }
    window.bytes.copy_from(row[offset..offset + 64])
    var letter = letters_before
    for at in 0..64 {
      if window.bytes[at] != blank { continue }
      side = letter % 2
      window.picks[side * cells_per_window + letter / 2 - first_cells[side]] = u8(at)
      letter += 1
    }

    windows.push(window)
  }

  windows
}

pub fn Template.reading(self) -> Reading {
  ranks = List.filled(@cell_count.ceil_div(64), [u8(0); 64])
  letters = List.filled(64 * ranks.size + cells_per_window, blank)
  Reading {
    left: ranks,
    right: ranks,
    left_letters: letters,
    right_letters: letters,
    reordered: letters,
  }
}

// `row` is all that follows the parent's name. Returns false if it doesn't fit the template, or has
// a letter that isn't one of its segment's.
pub fn Template.read(self, row: [u8], edit reading: Reading) -> Bool {
  require reading.left.size == @cell_count.ceil_div(64)
  claim every catalog: Catalog {
    if result and @suits(catalog) {
      are_ranks_in(catalog, reading.left) and are_ranks_in(catalog, reading.right)
    }
  }

  if row.size != @size { return false }
  if not pick_letters(@windows, row, edit reading.left_letters, edit reading.right_letters) {
    return false
  }

  @put_in_order(edit reading.left_letters, edit reading.reordered)
  @put_in_order(edit reading.right_letters, edit reading.reordered)
  @find_ranks(reading.left_letters, reading.right_letters, edit reading.left, edit reading.right)
}

// Each window also writes some junk past its own cells, which the next one overwrites.
simd fn pick_letters(windows: [Window], row: [u8], edit left: [u8], edit right: [u8]) -> Bool {
  var misfits = [u8(0); 64]
  for window in windows {
    text = row[window.offset..window.offset + 64]
    var bytes = [u8(0); 64], picked = [u8(0); 2 * cells_per_window]
    for k in 0..64 { bytes[k] = text[k] }
    for k in 0..64 {
      misfits[k] |= min(window.bytes[k], window.bytes[k] ^ bytes[k])
    }

    for k in 0..2 * cells_per_window { picked[k] = bytes[Int(window.picks[k] & 63)] }

    edit lefts = left[window.first_cells[0]..window.first_cells[0] + cells_per_window]
    for k in 0..cells_per_window { lefts[k] = picked[k] }
    edit rights = right[window.first_cells[1]..window.first_cells[1] + cells_per_window]
    for k in 0..cells_per_window { rights[k] = picked[cells_per_window + k] }
  }

  masks.bitmask_x64(k => misfits[k] != 0) == 0
}

fn Template.put_in_order(self, edit letters: List<u8>, edit spare: List<u8>) {
  if @cells is some(cells) {
    edit ordered = spare[..cells.size]
    for s, cell in cells { ordered[s] = letters[cell] }
    swap(edit letters, edit spare)
  }

  letters[@cell_count..@cell_count + cells_per_window].fill(blank)
}

simd fn Template.find_ranks(
  self,
  left: [u8],
  right: [u8],
  edit left_ranks: [Bytes64],
  edit right_ranks: [Bytes64],
) -> Bool {
  require left_ranks.size == right_ranks.size, @rank_count <= 64
  claim if result {
    every s in 0..64 * left_ranks.size {
      @is_first_with(s, lane(left_ranks, s), left[s], 0)
        and @is_first_with(s, lane(right_ranks, s), right[s], 0)
    }
  }

  var highest = [u8(0); 64]
  for at in 0..left_ranks.size {
    invariant every s in 0..64 * at {
      highest[s % 64] == unknown
        or (@is_first_with(s, lane(left_ranks, s), left[s], 0)
          and @is_first_with(s, lane(right_ranks, s), right[s], 0))
    }

    (a, b) = (left.chunk(at, 64), right.chunk(at, 64))
    var a_ranks = [unknown; 64], b_ranks = [unknown; 64]
    for rank, letters in reverse @letters.chunk(at, @rank_count) {
      invariant @has_tried(at, rank, a, a_ranks), @has_tried(at, rank, b, b_ranks)

      mark_matches(a, letters, u8.wrap(rank), edit a_ranks)
      mark_matches(b, letters, u8.wrap(rank), edit b_ranks)
    }

    for k in 0..64 { highest[k] = max(highest[k], max(a_ranks[k], b_ranks[k])) }
    left_ranks[at] = a_ranks
    right_ranks[at] = b_ranks
  }

  masks.bitmask_x64(k => highest[k] == unknown) == 0
}

inline fn mark_matches(found: [u8], letters: Bytes64, rank: u8, edit ranks: Bytes64) {
  require found.size == 64
  claim every k in 0..64 {
    ranks[k] == if found[k] == letters[k] { rank } else { (old ranks)[k] }
  }

  for k in 0..64 {
    ranks[k] = if found[k] == letters[k] { rank } else { ranks[k] }
  }
}
