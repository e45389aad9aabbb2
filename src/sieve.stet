// Scores the pairs of some parents a tile at a time, on all cores, and keeps only the best.
import masks
import parallel
import ./bit_panels { Tile, panel_size }
import ./floors
import ./genetics { Genetics }
import ./merits { Estimate, Group, Scorer }
import ./ranking { Pair }
import ./season { ParentIndex, Season, Span }

pub type Sieve { parents: List<ParentIndex>, groups: List<Group>, dates: List<Dates> }

// A group's spans, and one that covers them all.
data Dates { spans: List<Span>, whole: Span }

// A group's floors, and the lowest of them. No pair reaches a spare lane's.
data Bar { floors: [Int; panel_size], lowest: Int }

// Whole tiles are passed over if the order of `parents` keeps similar ones together.
pub fn Sieve.of(
  season: Season,
  genetics: Genetics,
  scorer: Scorer,
  parents: [ParentIndex],
) -> Sieve {
  groups =
    parallel.map(parents.chunks(panel_size).list(), members => scorer.group(genetics, members))
  Sieve { parents, dates: groups.map(group => Dates.of(season, group.parents)), groups }
}

fn Dates.of(season: Season, parents: [ParentIndex]) -> Dates {
  spans = parents.map(parent => season.span(parent))
  var whole = spans[0]
  for span in spans {
    whole = Span { first: min(whole.first, span.first), last: max(whole.last, span.last) }
  }

  Dates { spans, whole }
}

fn Bar.of(floors: [Int]) -> Bar {
  var lanes = [Int.max_value(); panel_size]
  lanes[..floors.size].copy_from(floors)
  Bar { floors: lanes, lowest: floors.min() else panic("a group isn't empty") }
}

// Returns one for each parent, from its merits with that many others.
pub fn Sieve.estimates(
  self,
  genetics: Genetics,
  scorer: Scorer,
  reference_size: Size,
) -> List<Estimate> {
  scorer.estimates(genetics, @groups, floors.evenly_spaced(@parents, reference_size))
}

// Returns the pairs whose dates agree, and whose merit is under `ceiling` and at or above both
// parents' floors. The floors are in the order of the parents.
pub fn Sieve.pairs_above(
  self,
  scorer: Scorer,
  parent_floors: [Int],
  ceiling: Int,
) -> List<List<Pair>> {
  bars = parent_floors.chunks(panel_size).map(group_floors => Bar.of(group_floors))
  parallel.filled_by(@groups.size, at => @band(scorer, bars, at, ceiling))
}

// Returns one group's pairs, among themselves and with each later group.
fn Sieve.band(self, scorer: Scorer, bars: [Bar], own: Size, ceiling: Int) -> List<Pair> {
  (rows, row_dates) = (@groups[own], @dates[own])
  var pairs = List<Pair>(), tile = [[0; panel_size]; panel_size]
  var cells = [u16(0); panel_size * panel_size]
  for other in own..@groups.size {
    (columns, column_dates) = (@groups[other], @dates[other])
    if not row_dates.whole.overlaps(column_dates.whole) { continue }
    if scorer.rules_out(rows, columns, max(bars[own].lowest, bars[other].lowest)) { continue }

    (row_floors, column_floors) = (bars[own].floors, bars[other].floors)
    filled = scorer.fill_promising(rows, columns, row_floors, column_floors, edit tile)
    count = find_above(tile, filled, row_floors, column_floors, edit cells)
    for cell in cells[..count] {
      (row, column) = (cell / panel_size, cell % panel_size)
      if own == other and column <= row { continue }
      merit = tile[row][column]
      if merit >= ceiling or not row_dates.spans[row].overlaps(column_dates.spans[column]) {
        continue
      }

      pairs.push(Pair.of(rows.parents[row], columns.parents[column], merit))
    }
  }

  pairs
}

// Lists the cells of the `filled` rows that reach both their floors, and returns how many there
// are.
simd fn find_above(
  tile: Tile,
  filled: u32,
  rows: [Int; panel_size],
  columns: [Int; panel_size],
  edit cells: [u16],
) -> Size {
  var bits = [u32(0); panel_size], rest = u64(filled), rows_left: u64 = 0
  while rest != 0 {
    row = masks.first_set_bit(rest)
    rest = masks.clear_first_set_bit(rest)
    (merits, floor) = (tile[row], rows[row])
    found = masks.bitmask_x32(k => merits[k] >= max(floor, columns[k]))
    bits[row] = found
    rows_left |= u64(Int(found != 0)) << row
  }

  // Few cells do, so this loop visits only those, and has one branch that's hard to predict.
  var count = 0
  while rows_left != 0 {
    row = masks.first_set_bit(rows_left)
    cells[count] = u16(row * panel_size + masks.first_set_bit(bits[row]))
    count += 1
    bits[row] = u32(masks.clear_first_set_bit(bits[row]))
    rows_left &= ~(u64(Int(bits[row] == 0)) << row)
  }

  count
}

// Returns the parent's pairs whose dates agree, whose merit is under `ceiling`, and whose other
// parent has blooms.
pub fn Sieve.pairs_of(
  self,
  season: Season,
  genetics: Genetics,
  scorer: Scorer,
  parent: ParentIndex,
  blooms: [Size],
  ceiling: Int,
) -> List<Pair> {
  (alone, span) = (scorer.group(genetics, [parent]), season.span(parent))
  parallel
    .filled_by(@groups.size, at => {
      var pairs = List<Pair>()
      if not span.overlaps(@dates[at].whole) { return pairs }
      var tile = [[0; panel_size]; panel_size]
      scorer.fill(alone, @groups[at], edit tile)
      for column, partner in @groups[at].parents {
        merit = tile[0][column]
        is_wanted =
          (merit < ceiling) & (blooms[partner] > 0) & span.overlaps(@dates[at].spans[column])
        if is_wanted and partner != parent { pairs.push(Pair.of(parent, partner, merit)) }
      }

      pairs
    })
    .flatten()
}
