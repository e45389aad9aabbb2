// Scores the pairs of some parents, and keeps the few that a plan is likely to want.
import masks
import parallel
import ./bit_panels { Tile, panel_size }
import ./floors { Budget, no_floor }
import ./genetics { Genetics }
import ./merits { Group, Scorer }
import ./ranking { Pair }
import ./season { ParentIndex, Season }

pub data Floor { parent: ParentIndex, merit: Int }

// It has every pair whose dates agree, and whose merit is under the ceiling and at or above both
// of its parents' floors. Both lists have the highest merit first.
pub data Shortlist { pairs: List<Pair>, floors: List<Floor> }

// The days from a parent's first flower until its last pollen expires. Two parents can be crossed
// just if theirs overlap.
pub data Span { first: Int, last: Int }

pub fn Span.of(season: Season, parent: ParentIndex) -> Span {
  dates = season.parents[parent]
  Span { first: dates.first_flower, last: dates.last_flower + dates.pollen_days }
}

fn Span.overlaps(self, other: Span) -> Bool { (@first <= other.last) & (other.first <= @last) }

// What a group's members ask of a pair, and the least that any of them asks.
data Demands { floors: [Int; panel_size], spans: List<Span>, lowest_floor: Int, whole_span: Span }

// Whole tiles are passed over if the order of `parents` keeps similar ones together.
pub fn Shortlist.of(
  season: Season,
  genetics: Genetics,
  scorer: Scorer,
  parents: [ParentIndex],
  ceiling: Int,
  budget: Budget,
) -> Shortlist {
  require not parents.is_empty()

  groups =
    parallel.map(parents.chunks(panel_size).list(), members => scorer.group(genetics, members))
  reference = scorer.group(genetics, evenly_spaced(parents))
  guesses = floors.guess(scorer, groups, reference, ceiling, budget)
  demands = List.filled_by(groups.size, at => Demands.of(season, groups[at].parents, guesses[at]))

  var pairs = parallel
    .filled_by(groups.size, at => band(scorer, groups[at..], demands[at..], ceiling))
    .flatten()
  parallel.sort_by_int(edit pairs, pair => -pair.merit)

  var by_merit = List.filled_by(parents.size, at => {
    Floor { parent: parents[at], merit: guesses[at / panel_size][at % panel_size] }
  })

  by_merit.sort_by_int(floor => ~floor.merit)
  Shortlist { pairs, floors: by_merit }
}

fn evenly_spaced(parents: [ParentIndex]) -> List<ParentIndex> {
  count = min(panel_size, parents.size)
  List.filled_by(count, k => parents[(2 * k + 1) * parents.size / (2 * count)])
}

fn Demands.of(season: Season, parents: [ParentIndex], guesses: [Int]) -> Demands {
  spans = parents.map(parent => Span.of(season, parent))

  // No pair reaches a spare lane's floor.
  var demands = Demands {
    floors: [Int.max_value(); panel_size],
    spans,
    lowest_floor: guesses[0],
    whole_span: spans[0],
  }

  for lane, span in spans {
    demands.floors[lane] = guesses[lane]
    demands.lowest_floor = min(demands.lowest_floor, guesses[lane])
    demands.whole_span.first = min(demands.whole_span.first, span.first)
    demands.whole_span.last = max(demands.whole_span.last, span.last)
  }

  demands
}

// Returns the first group's pairs, among themselves and with each of the other groups.
fn band(scorer: Scorer, groups: [Group], demands: [Demands], ceiling: Int) -> List<Pair> {
  (rows, own) = (groups[0], demands[0])
  var pairs = List<Pair>(), tile = [[0; panel_size]; panel_size]
  for at, columns in groups {
    other = demands[at]
    if not own.whole_span.overlaps(other.whole_span) { continue }
    if scorer.rules_out(rows, columns, max(own.lowest_floor, other.lowest_floor)) { continue }
    scorer.fill(rows, columns, edit tile)

    for word, bits in above_floors(tile, own.floors, other.floors) {
      var found = bits
      while found != 0 {
        cell = 64 * word + masks.first_set_bit(found)
        found = masks.clear_first_set_bit(found)
        (row, column) = (cell / panel_size, cell % panel_size)
        if at == 0 and column <= row { continue }
        merit = tile[row][column]
        if merit >= ceiling or not own.spans[row].overlaps(other.spans[column]) { continue }
        (a, b) = (rows.parents[row], columns.parents[column])
        pairs.push(Pair { first: min(a, b), second: max(a, b), merit })
      }
    }
  }

  pairs
}

// Returns a bit for each cell of the tile, row by row.
simd fn above_floors(tile: Tile, rows: [Int; panel_size], columns: [Int; panel_size]) -> [u64; 16] {
  var bits = [u64(0); 16]
  for row in 0..panel_size {
    (merits, floor) = (tile[row], rows[row])
    found = masks.bitmask_x32(k => merits[k] >= max(floor, columns[k]))
    bits[row / 2] |= u64(found) << (row % 2 * 32)
  }

  bits
}
