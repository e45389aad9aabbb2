// Works out the merits of one group of parents against another, by any criterion.
part proofs/merits

import parallel
import ./bit_panels { Tile, panel_size }
import ./counter { first_rows }
import ./genetics { Genetics }
import ./potential { Method, Panel }
import ./ranking { Criterion, Pair, merit_of_shares }
import ./scores { Share, max_ordered_variances }
import ./season { ParentIndex }

// Only potential needs a method, since the other criteria follow from the parents' shares.
pub type Scorer {
  pub readonly criterion: Criterion,
  pub readonly genetics: ProofOnly<Genetics>,
  method: Method?,
}
  claim (@method is not none) == (@criterion is :potential)
  claim if @method is some(method) { method.is_of(@genetics) }

pub type Group { pub readonly parents: List<ParentIndex>, form: Form }

// `greatest` has the greatest of each part of the shares.
type Form = panel(Panel) | shares(all: List<Share>, greatest: Share)

// A pair's merit is roughly one parent's `strength` plus the other's `as_partner`.
pub data Estimate { strength: Int, as_partner: Int }

// `slack` is for `Counter.of`.
pub fn Scorer.new(genetics: Genetics, criterion: Criterion, slack: F64) -> Scorer {
  claim result.criterion == criterion, result.is_of(genetics)

  Scorer {
    criterion,
    genetics: proof_only(genetics),
    method: if criterion is :potential { Method.of(genetics, slack) } else { none },
  }
}

pub fn Scorer.group(self, genetics: Genetics, parents: [ParentIndex]) -> Group {
  require 1 <= parents.size <= panel_size
  proved require @is_of(genetics)
  claim @made(result), result.parents == parents

  if @method is some(method) {
    return Group { parents, form: :panel(method.panel(genetics, parents)) }
  }

  shares = parents.map(parent => genetics.share(parent))
  Group { parents, form: :shares(shares, scores.greatest(shares)) }
}

// Returns true if it can tell, without scoring them, that all the pairs' merits are under `floor`.
pub fn Scorer.rules_out(self, rows: Group, columns: Group, floor: Int) -> Bool {
  proved require @made(rows), @made(columns)
  claim if result {
    every a in rows.parents {
      every b in columns.parents { @merit(a, b) < floor }
    }
  }

  :shares(_, a) = rows.form else return false
  :shares(_, b) = columns.form else return false
  if @criterion is :upside and max(a.four_variances, b.four_variances) > max_ordered_variances {
    return false
  }

  proof greatest_shares_bound_merits(self, rows, columns)
  merit_of_shares(@criterion, a, b) < floor
}

// Sets `tile[row][column]` to the merit of those two parents. The rest of it means nothing.
pub fn Scorer.fill(self, rows: Group, columns: Group, edit tile: Tile) {
  proved require @made(rows), @made(columns)
  claim every row in 0..rows.parents.size { @has_merits(rows.parents[row], columns, tile[row]) }

  if @method is some(method) and rows.form is :panel(a) and columns.form is :panel(b) {
    method.fill(a, b, edit tile)
  } else if rows.form is :shares(own, _) and columns.form is :shares(others, _) {
    for row, a in own {
      for column, b in others {
        invariant every done in 0..column {
          tile[row][done] == @merit(rows.parents[row], columns.parents[done])
        }

        tile[row][column] = merit_of_shares(@criterion, a, b)
      }
    }
  } else {
    panic("a group was made by another scorer")
  }
}

// Does the same, but may leave out rows in which no pair reaches both its row's floor and its
// column's. Returns a bit for each row that it filled.
pub fn Scorer.fill_promising(
  self,
  rows: Group,
  columns: Group,
  row_floors: [Int; panel_size],
  column_floors: [Int; panel_size],
  edit tile: Tile,
) -> u32 {
  proved require @made(rows), @made(columns)
  claim every row in 0..panel_size { row < rows.parents.size or not has_bit(result, row) }
  claim every row, a in rows.parents {
    if has_bit(result, row) {
      @has_merits(a, columns, tile[row])
    } else {
      every column, b in columns.parents {
        @merit(a, b) < max(row_floors[row], column_floors[column])
      }
    }
  }

  proof forms_give_merits(self, rows, columns)
  if @method is some(:count_bits(counter))
      and rows.form is :panel(:bits(a))
      and columns.form is :panel(:bits(b)) {
    return counter.fill_promising(a, b, row_floors, column_floors, edit tile)
  }

  @fill(rows, columns, edit tile)
  first_rows(rows.parents.size)
}

// Returns one for each member of each group. The `reference` parents should be typical of them.
pub fn Scorer.estimates(
  self,
  genetics: Genetics,
  groups: [Group],
  reference: [ParentIndex],
) -> List<Estimate> {
  proved require @is_of(genetics), every group in groups { @made(group) }

  if @method is none {
    return groups.flat_map(group => group.parents.map(parent => {
      half = merit_of_shares(@criterion, genetics.share(parent), genetics.share(parent)) / 2
      Estimate { strength: half, as_partner: half }
    }))
  }

  typical = parallel.map(reference.chunks(panel_size).list(), members => @group(genetics, members))
  strengths = @try_out(typical[0], typical).map(trial => trial.mean)

  // Without the other parent's strength, one pair's merit varies as a partner's part really does.
  parallel
    .map(groups, group => @try_out(group, typical).map(trial => {
      Estimate { strength: trial.mean, as_partner: trial.merit - strengths[trial.partner] }
    }))
    .flatten()
}

// A parent's mean merit with the reference, and its merit with one of the first group's parents.
data Trial { mean: Int, partner: Size, merit: Int }

fn Scorer.try_out(self, group: Group, reference: [Group]) -> List<Trial> {
  proved require @made(group), every others in reference { @made(others) }

  var tile = [[0; panel_size]; panel_size], totals = [0; panel_size], counts = [0; panel_size]
  for others in reverse reference {
    @fill(group, others, edit tile)
    for row, parent in group.parents {
      // A parent has far less potential with itself than with others, so that pair is left out.
      own = others.parents.find(parent)
      totals[row] += tile[row][..others.parents.size].sum() - (own.map(at => tile[row][at]) else 0)
      counts[row] += others.parents.size - Int(own is not none)
    }
  }

  partners = reference[0].parents
  List.filled_by(group.parents.size, row => {
    partner = (row + Int(partners[row % partners.size] == group.parents[row])) % partners.size
    Trial { mean: totals[row] / max(counts[row], 1), partner, merit: tile[row][partner] }
  })
}
