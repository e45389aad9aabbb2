// Scores the pairs of some parents a tile at a time, on all cores, and keeps only the best.
part proofs/sieve

import masks
import parallel
import ./bit_panels { Tile, panel_size }
import ./floors { no_floor }
import ./genetics { Genetics }
import ./merits { Estimate, Group, Scorer }
import ./openings { Openings, can_meet }
import ./ranking { Pair, merit_is_mutual }
import ./season { ParentIndex }
import ./stock { Stock, can_pair }

pub type Sieve {
  pub readonly parents: List<ParentIndex>,
  groups: List<Group>,
  dates: List<Dates>,
  pub readonly openings: ProofOnly<List<Openings>>,
}

// A group's openings, and some that cover them all.
data Dates { lanes: List<Openings>, whole: Openings }

// A group's floors, and the lowest of them. No pair reaches a spare lane's.
data Bar { floors: [Int; panel_size], lowest: Int }

// Whole tiles are passed over if the order of `parents` keeps similar ones together.
pub fn Sieve.of(
  openings: [Openings],
  genetics: Genetics,
  scorer: Scorer,
  parents: [ParentIndex],
) -> Sieve {
  proved require scorer.is_of(genetics)
  claim result.is_of(openings, scorer), result.parents == parents

  groups = parallel.filled_by(parents.size.ceil_div(panel_size), at => {
    scorer.group(genetics, parents.chunk_up_to(at, panel_size))
  })

  dates = groups.map(group => Dates.of(openings, group.parents))
  Sieve { parents, groups, dates, openings: proof_only(openings) }
}

fn Dates.of(openings: [Openings], parents: [ParentIndex]) -> Dates {
  claim result.are_of(openings, parents)

  lanes = parents.map(parent => openings[parent])
  var whole = lanes[0]
  for at, own in lanes {
    invariant every done in 0..at { whole.cover(lanes[done]) }

    whole = whole.joined(own)
  }

  Dates { lanes, whole }
}

fn Bar.of(floors: [Int]) -> Bar {
  claim result.is_of(floors)

  var lanes = [Int.max_value(); panel_size]
  lanes[..floors.size].copy_from(floors)
  Bar { floors: lanes, lowest: floors.min() else panic("a group isn't empty") }
}

// Returns one for each parent, from its merits with that many others.
pub fn Sieve.estimates(
  self,
  genetics: Genetics,
  scorer: Scorer,
  reference_size: Size,
) -> List<Estimate> {
  proved require scorer.is_of(genetics), @suits(scorer)

  scorer.estimates(genetics, @groups, floors.evenly_spaced(@parents, reference_size))
}

// Returns the pairs whose openings meet, and whose merit is under `ceiling` and at or above both
// parents' floors. The floors are in the order of the parents.
pub fn Sieve.pairs_above(
  self,
  scorer: Scorer,
  parent_floors: [Int],
  ceiling: Int,
) -> List<List<Pair>> {
  proved require @suits(scorer), parent_floors.size == @parents.size
  claim every pairs in result { @are_under(scorer, ceiling, pairs) }
  claim every j in 0..@parents.size {
    every i in 0..j {
      result.get(i / panel_size) is some(pairs)
        and keeps(
          @openings,
          scorer,
          pairs,
          @parents[i],
          @parents[j],
          max(parent_floors[i], parent_floors[j]),
          ceiling,
        )
    }
  }

  bars = List.filled_by(@groups.size, at => Bar.of(parent_floors.chunk_up_to(at, panel_size)))
  bands = parallel.filled_by(@groups.size, at => @band(scorer, bars, at, ceiling))
  proof bands_keep_all(self, scorer, parent_floors, bars, ceiling, bands)
  bands
}

// Returns one group's pairs, among themselves and with each later group.
fn Sieve.band(self, scorer: Scorer, bars: [Bar], own: Size, ceiling: Int) -> List<Pair> {
  proved require @suits(scorer), @fits(bars)
  claim @are_under(scorer, ceiling, result)
  claim every other in own..@groups.size { @keeps_tile(scorer, bars, ceiling, result, own, other) }

  (rows, row_dates) = (@groups[own], @dates[own])
  var pairs = List<Pair>(), tile = [[0; panel_size]; panel_size]
  var cells = [u16(0); panel_size * panel_size]
  for other in own..@groups.size {
    invariant @are_under(scorer, ceiling, pairs)
    invariant every done in own..other { @keeps_tile(scorer, bars, ceiling, pairs, own, done) }

    (columns, column_dates) = (@groups[other], @dates[other])
    if not row_dates.whole.meet(column_dates.whole) { continue }
    if scorer.rules_out(rows, columns, max(bars[own].lowest, bars[other].lowest)) { continue }

    (row_floors, column_floors) = (bars[own].floors, bars[other].floors)
    filled = scorer.fill_promising(rows, columns, row_floors, column_floors, edit tile)
    count = find_above(tile, filled, row_floors, column_floors, edit cells)
    spec before = pairs
    for at, cell in cells[..count] {
      invariant @are_under(scorer, ceiling, pairs), before.is_prefix_of(pairs)
      invariant every done in cells[..at] {
        @keeps_cell(scorer, bars, ceiling, pairs, own, other, done / panel_size, done % panel_size)
      }

      (row, column) = (cell / panel_size, cell % panel_size)
      if own == other and column <= row { continue }
      merit = tile[row][column]
      if merit >= ceiling or not row_dates.lanes[row].meet(column_dates.lanes[column]) { continue }

      pairs.push(Pair.of(rows.parents[row], columns.parents[column], merit))
      proof merit_is_mutual(
        scorer.criterion,
        scorer.genetics,
        rows.parents[row],
        columns.parents[column],
      )
    }
  }

  pairs
}

// Lists the cells of the `filled` rows that reach both their floors, and returns how many there
// are.
simd fn find_above(
  tile: Tile,
  filled: u32,
  rows: [Int; panel_size],
  columns: [Int; panel_size],
  edit cells: [u16],
) -> Size {
  claim result <= cells.size, every cell in cells[..result] { has_bit(filled, cell / panel_size) }
  claim every row in 0..panel_size {
    every k in 0..panel_size {
      if has_bit(filled, row) and tile[row][k] >= max(rows[row], columns[k]) {
        any cell in cells[..result] { cell == row * panel_size + k }
      }
    }
  }

  var bits = [u32(0); panel_size], rest = u64(filled), rows_left: u64 = 0
  while rest != 0 {
    invariant are_rows_of(bits, rows_left, filled)
    invariant every row in 0..64 { has_bit(filled, row) or not has_bit(rest, row) }
    invariant every row in 0..panel_size { bits[row] == 0 or not has_bit(rest, row) }
    invariant every row in 0..panel_size {
      every k in 0..panel_size {
        if has_bit(filled, row) and tile[row][k] >= max(rows[row], columns[k]) {
          has_bit(rest, row) or has_bit(bits[row], k)
        }
      }
    }

    row = masks.first_set_bit(rest)
    rest = masks.clear_first_set_bit(rest)
    (merits, floor) = (tile[row], rows[row])
    found = masks.bitmask_x32(k => merits[k] >= max(floor, columns[k]))
    bits[row] = found
    rows_left |= u64(Int(found != 0)) << row
  }

  // Few cells do, so this loop visits only those, and has one branch that's hard to predict.
  var count = 0
  while rows_left != 0 {
    invariant are_rows_of(bits, rows_left, filled), 0 <= count <= cells.size
    invariant every row in 0..panel_size {
      every k in 0..panel_size {
        if has_bit(filled, row) and tile[row][k] >= max(rows[row], columns[k]) {
          has_bit(bits[row], k) or any cell in cells[..count] { cell == row * panel_size + k }
        }
      }
    }

    row = masks.first_set_bit(rows_left)
    cells[count] = u16(row * panel_size + masks.first_set_bit(bits[row]))
    count += 1
    bits[row] = u32(masks.clear_first_set_bit(bits[row]))
    rows_left &= ~(u64(Int(bits[row] == 0)) << row)
  }

  count
}

// Returns the parent's pairs whose openings meet, whose merit is under `ceiling`, and whose stocks
// suit each other.
pub fn Sieve.pairs_of(
  self,
  openings: [Openings],
  genetics: Genetics,
  scorer: Scorer,
  parent: ParentIndex,
  stocks: [Stock],
  ceiling: Int,
) -> List<Pair> {
  proved require scorer.is_of(genetics), @is_of(openings, scorer)
  claim @are_under(scorer, ceiling, result)
  claim @keeps_partners(scorer, result, parent, @parents, stocks, ceiling)

  alone = scorer.group(genetics, [parent])
  by_group =
    parallel.filled_by(@groups.size, at => @pairs_in(openings, scorer, alone, at, stocks, ceiling))
  proof groups_keep_all(self, scorer, parent, stocks, ceiling, by_group)
  by_group.flatten()
}

// Returns those of them that are with one group. `alone` has just the parent.
fn Sieve.pairs_in(
  self,
  openings: [Openings],
  scorer: Scorer,
  alone: Group,
  at: Size,
  stocks: [Stock],
  ceiling: Int,
) -> List<Pair> {
  proved require @is_of(openings, scorer), scorer.made(alone)
  claim @are_under(scorer, ceiling, result), at < @groups.size
  claim @keeps_partners(scorer, result, alone.parents[0], @groups[at].parents, stocks, ceiling)

  parent = alone.parents[0]
  own = openings[parent]
  var pairs = List<Pair>()
  if not own.meet(@dates[at].whole) { return pairs }
  var tile = [[0; panel_size]; panel_size]
  scorer.fill(alone, @groups[at], edit tile)
  for column, partner in @groups[at].parents {
    merit = tile[0][column]
    is_wanted =
      (merit < ceiling) & stocks[parent].suits(stocks[partner]) & own.meet(@dates[at].lanes[column])
    if is_wanted and partner != parent { pairs.push(Pair.of(parent, partner, merit)) }
    proof merit_is_mutual(scorer.criterion, scorer.genetics, parent, partner)
  }

  pairs
}
