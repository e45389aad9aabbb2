// Finds a tile's potentials by counting bits, and skips much of that for pairs that are too weak.
//
// The steps are split into a head, which is counted for every pair, and a tail, which is first only
// bounded. The bound goes by way of a typical parent. A step that either of a pair has is one that
// the typical parent has, or else one that it lacks and that at least one of the two adds to it. So
// the bound is only too high where both differ from the typical parent, and the tail is made of the
// steps where that's rare or matters little.
part proofs/counter

import masks { Lane32 }
import ./bit_panels {
  Lanes, Tile, Words, count_steps, counted, counted_is_worth, has_bits, has_ranks, panel_size,
  ranks_at, ranks_by_segment, words_of,
}
import ./catalog { Catalog, values_rise }
import ./genetics { Genetics, better_versions_give_potential, has_versions }
import ./season { ParentIndex }
import ./steps { Couple, Layout, Rise, are_steps_of, unreachable }
import ./version_ranks { VersionRanks }

// How common a step is comes from this many panels of parents.
const sample_panels = 4

// With fewer steps than this, counting them all is as quick.
const min_steps_to_split = 1000

pub type Counter {
  floor_sum: Int,
  head: Layout,
  tail: Layout,
  typical: List<Words>,  // The typical parent's tail, in the first lane.
  typical_sum: Int,      // The heights of those steps.
  typical_ranks: ProofOnly<VersionRanks>,
  pub readonly genetics: ProofOnly<Genetics>,
}

// A pair's tail adds at most its two parents' `allowances` to its potential.
pub type BitPanel {
  count: Size,
  head: List<Words>,
  tail: List<Words>,
  allowances: [Int; panel_size],
  pub readonly parents: ProofOnly<List<ParentIndex>>,
}

// A bound is too high by about `slack` times the usual difference that a partner makes. More slack
// gives a longer tail, and with 0 there's none.
pub fn Counter.of(
  genetics: Genetics,
  slack: F64,
  min_steps: Size = min_steps_to_split,
) -> Counter? {
  claim if result is some(counter) { counter.is_of(genetics) }

  var rises = try steps.rises_of(genetics.catalog)
  spec all = rises

  var tail = List<Rise>(), typical = List.filled(genetics.catalog.segments.size, u32(0))
  if slack > 0.0 and rises.size >= min_steps and not genetics.genotypes.is_empty() {
    shares = shares_with_step(genetics, rises)
    for at, rise in rises {
      invariant every s, rank in typical { rank < genetics.catalog.version_count(s) }

      if shares[at] > 0.5 { typical[rise.step.segment] = rise.step.rank }
    }

    (rises, tail) = split(rises, shares, slack)
  }

  layout = Layout.of(tail)
  typical_ranks = VersionRanks.of(typical, genetics.catalog.depth())
  counter = Counter {
    floor_sum: genetics.catalog.floor_sum(),
    head: Layout.of(rises),
    typical: words_of(layout, ranks_by_segment([typical_ranks])),
    typical_sum: height_reached(tail, typical_ranks),
    tail: layout,
    typical_ranks: proof_only(typical_ranks),
    genetics: proof_only(genetics),
  }

  proof parts_make_a_counter(counter, all, rises, tail)
  counter
}

fn height_reached(rises: [Rise], versions: VersionRanks) -> Int {
  claim result == Couple { a: versions, b: versions }.gain(rises)

  var sum = 0
  for Rise { step, height } in rises {
    sum += Int(height) * Int(versions.get(step.segment) >= step.rank)
  }

  sum
}

// Returns about what share of the parents has each step.
fn shares_with_step(genetics: Genetics, rises: [Rise]) -> List<F64> {
  total = genetics.genotypes.size
  count = min(total, sample_panels * panel_size)
  var having = List.filled(rises.size, 0)
  for parents in List.filled_by(count, at => u32(at * total / count)).chunks(panel_size) {
    add_counts(ranks_of(genetics, parents), rises, edit having)
  }

  having.map(number => F64(number) / F64(count))
}

simd fn add_counts(ranks: [Lanes], rises: [Rise], edit having: [Int]) {
  for at, Rise { step, .. } in rises {
    reached = ranks_at(ranks, step.segment)
    having[at] += masks.bitmask_x32(k => reached[k] >= step.rank).count_ones()
  }
}

// Returns the head and the tail.
fn split(rises: [Rise], shares: [F64], slack: F64) -> (List<Rise>, List<Rise>) {
  claim every couple: Couple {
    couple.gain(result.0) + couple.gain(result.1) == couple.gain(rises)
  }

  var variance = 0.0, by_excess = List<(F64, Rise)>()
  for at, rise in rises {
    invariant every couple: Couple { gain_of(couple, by_excess) == couple.gain(rises[..at]) }

    atypical = min(shares[at], 1.0 - shares[at])
    variance += (F64(rise.height) * atypical * (1.0 - atypical)).powi(2)
    by_excess.push((F64(rise.height) * atypical * atypical, rise))
  }

  // The bits of floats that aren't negative are in the same order as the floats.
  by_excess.sort_by_int(((excess, _)) => Int(excess.bits() >> 44))
  var room = slack * variance.sqrt(), head = List<Rise>(), tail = List<Rise>()
  for at, (excess, rise) in by_excess {
    invariant every couple: Couple {
      couple.gain(head) + couple.gain(tail) == gain_of(couple, by_excess[..at])
    }

    room -= excess
    if room >= 0.0 { tail.push(rise) } else { head.push(rise) }
  }

  (head, tail)
}

fn ranks_of(genetics: Genetics, parents: [ParentIndex]) -> List<Lanes> {
  require genetics.catalog.most_versions <= unreachable.rank
  claim every lane, parent in parents {
    genetics.has(parent) and has_ranks(result, lane, genetics.genotypes[parent].better)
  }

  var versions = List<read VersionRanks>()
  for lane, parent in parents {
    invariant versions.size == lane
    invariant every done, better in versions {
      genetics.has(parents[done])
        and better == genetics.genotypes[parents[done]].better
        and genetics.catalog.has(better)
    }

    versions.push(genetics.genotypes[parent].better)
  }

  ranks_by_segment(versions)
}

pub fn Counter.word_count(self) -> Size { @head.weights.size + @tail.weights.size }

pub fn Counter.has_tail(self) -> Bool { not @tail.weights.is_empty() }

pub fn Counter.panel(self, genetics: Genetics, parents: [ParentIndex]) -> BitPanel {
  proved require @is_of(genetics)
  claim @made(result), result.parents == parents
  claim every parent in parents { genetics.has(parent) }

  ranks = ranks_of(genetics, parents)
  tail = words_of(@tail, ranks)
  var with_typical = [[0; panel_size]; panel_size]
  count_steps(@tail, @typical, [Lane32(0); 4], 1, tail, -@typical_sum, edit with_typical)
  panel = BitPanel {
    count: parents.size,
    head: words_of(@head, ranks),
    tail,
    allowances: with_typical[0],
    parents: proof_only(parents),
  }

  proof words_make_a_panel(self, panel)
  panel
}

// Sets `tile[row][column]` to the potential of those two parents.
pub fn Counter.fill(self, rows: BitPanel, columns: BitPanel, edit tile: Tile) {
  proved require @made(rows), @made(columns)
  claim every row, a in rows.parents {
    every column, b in columns.parents { tile[row][column] == @genetics.potential(a, b) }
  }

  proof panels_give_potentials(self, rows, columns)
  @count_heads(rows, columns, edit tile)
  @add_tails(rows, columns, first_rows(rows.count), edit tile)
}

// Does the same, but only for the rows whose bits it returns. In the others, no pair's potential
// reaches both its row's floor and its column's.
pub fn Counter.fill_promising(
  self,
  rows: BitPanel,
  columns: BitPanel,
  row_floors: [Int; panel_size],
  column_floors: [Int; panel_size],
  edit tile: Tile,
) -> u32 {
  proved require @made(rows), @made(columns)
  claim every row in 0..panel_size { row < rows.parents.size or not has_bit(result, row) }
  claim every row, a in rows.parents {
    every column, b in columns.parents {
      if has_bit(result, row) {
        tile[row][column] == @genetics.potential(a, b)
      } else {
        @genetics.potential(a, b) < max(row_floors[row], column_floors[column])
      }
    }
  }

  proof panels_give_potentials(self, rows, columns)
  @count_heads(rows, columns, edit tile)
  promising = promising_rows(tile, rows, columns, row_floors, column_floors)
  @add_tails(rows, columns, promising, edit tile)
  promising
}

fn Counter.count_heads(self, rows: BitPanel, columns: BitPanel, edit tile: Tile) {
  proved require @can_count(rows, columns)
  claim every row in 0..rows.count { @has_heads(rows, columns, row, tile[row]) }

  for eighth in 0..rows.count.ceil_div(8) {
    invariant every row in 0..min(8 * eighth, rows.count) {
      @has_heads(rows, columns, row, tile[row])
    }

    var which = [Lane32(0); 8]
    for k in 0..8 { which[k] = 8 * eighth + k }
    count_steps(@head, rows.head, which, 8, columns.head, 2 * @floor_sum, edit tile)
  }
}

// It takes a bit for each row.
fn Counter.add_tails(self, rows: BitPanel, columns: BitPanel, chosen: u32, edit tile: Tile) {
  proved require @can_count(rows, columns)
  proved require every row in 0..rows.count { @has_heads(rows, columns, row, tile[row]) }
  claim every row in 0..rows.count {
    if has_bit(chosen, row) { @has_totals(rows, columns, row, tile[row]) }
  }

  if not @has_tail() { return }
  var rest = u64(chosen)
  while rest != 0 {
    invariant every row in 0..rows.count {
      if has_bit(rest, row) {
        @has_heads(rows, columns, row, tile[row])
      } else if has_bit(chosen, row) {
        @has_totals(rows, columns, row, tile[row])
      }
    }

    (which, count) = next_rows(edit rest)
    count_steps(@tail, rows.tail, which, count, columns.tail, none, edit tile)
  }
}

// Clears up to four of the lowest bits, and returns their positions and how many there are.
inline fn next_rows(edit rest: u64) -> ([Lane32; 4], Size) {
  claim result.1 <= 4, are_moved(old rest, rest, result.0[..result.1])

  var which = [Lane32(0); 4], count: Size = 0
  while count < 4 and rest != 0 {
    (which[count], rest) = (masks.first_set_bit(rest), masks.clear_first_set_bit(rest))
    count += 1
  }

  (which, count)
}

// Returns a bit for each of that many rows.
pub inline fn first_rows(count: Size) -> u32 {
  require count <= panel_size
  claim every row in 0..panel_size { has_bit(result, row) == (row < count) }

  masks.bitmask_x32(row => row < count)
}

// The tile has the heads' part of each potential. A sum of potentials is far from wrapping.
simd fn promising_rows(
  tile: Tile,
  rows: BitPanel,
  columns: BitPanel,
  row_floors: [Int; panel_size],
  column_floors: [Int; panel_size],
) -> u32 {
  claim every row in 0..panel_size {
    if row >= rows.count {
      not has_bit(result, row)
    } else {
      has_bit(result, row) or is_hopeless(tile, rows, columns, row_floors, column_floors, row)
    }
  }

  var found: u32 = 0
  allowances = columns.allowances
  for row in 0..min(rows.count, panel_size) {
    invariant every done in 0..panel_size {
      if done >= row {
        not has_bit(found, done)
      } else {
        has_bit(found, done) or is_hopeless(tile, rows, columns, row_floors, column_floors, done)
      }
    }

    (heads, allowance, floor) = (tile[row], rows.allowances[row], row_floors[row])
    reaching =
      masks.bitmask_x32(k => heads[k] +% allowance +% allowances[k] >= max(floor, column_floors[k]))
    found |= u32(Int(reaching != 0)) << row
  }

  found
}
