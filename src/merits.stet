// Works out the merits of one group of parents against another, by any criterion.
import ./bit_panels { Tile, panel_size }
import ./genetics { Genetics }
import ./potential { Method, Panel }
import ./ranking { Criterion, merit_of_shares }
import ./scores { Share }
import ./season { ParentIndex }

// Only potential needs a method, since the other criteria follow from the parents' shares.
pub type Scorer { criterion: Criterion, method: Method? }

pub type Group { pub readonly parents: List<ParentIndex>, form: Form }

// `greatest` has the greatest of each part of the shares.
type Form = panel(Panel) | shares(all: List<Share>, greatest: Share)

pub fn Scorer.new(genetics: Genetics, criterion: Criterion) -> Scorer {
  Scorer { criterion, method: if criterion is :potential { Method.of(genetics) } else { none } }
}

pub fn Scorer.group(self, genetics: Genetics, parents: [ParentIndex]) -> Group {
  require 1 <= parents.size <= panel_size

  if @method is some(method) {
    return Group { parents, form: :panel(method.panel(genetics, parents)) }
  }

  shares = parents.map(parent => genetics.share(parent))
  Group { parents, form: :shares(shares, scores.greatest(shares)) }
}

// Returns true if it can tell, without scoring them, that all the pairs' merits are under `floor`.
pub fn Scorer.rules_out(self, rows: Group, columns: Group, floor: Int) -> Bool {
  rows.form is :shares(_, a)
    and columns.form is :shares(_, b)
    and merit_of_shares(@criterion, a, b) < floor
}

// Sets `tile[row][column]` to the merit of those two parents. The rest of it means nothing.
pub fn Scorer.fill(self, rows: Group, columns: Group, edit tile: Tile) {
  if @method is some(method) and rows.form is :panel(a) and columns.form is :panel(b) {
    method.fill(a, b, edit tile)
  } else if rows.form is :shares(own, _) and columns.form is :shares(others, _) {
    for row, a in own {
      for column, b in others { tile[row][column] = merit_of_shares(@criterion, a, b) }
    }
  } else {
    panic("a group was made by another scorer")
  }
}
