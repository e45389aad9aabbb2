part of merits

pub spec fn Scorer.is_of(self, genetics: Genetics) -> Bool { identical(@genetics, genetics) }

pub spec fn Scorer.merit(self, a: Int, b: Int) -> Int { @criterion.merit(@genetics, a, b) }

pub spec fn Scorer.rates(self, pair: Pair) -> Bool { @criterion.rates(@genetics, pair) }

// The cells have the parent's merit with each of the group.
pub spec fn Scorer.has_merits(self, parent: Int, group: Group, cells: [Int; panel_size]) -> Bool {
  every column, partner in group.parents { cells.get(column) == @merit(parent, partner) }
}

// The group has its parents in the form that this scorer needs.
pub spec fn Scorer.made(self, group: Group) -> Bool {
  opaque

  claim if result {
    1 <= group.parents.size <= panel_size
      and every parent in group.parents { @genetics.has(parent) }
  }

  1 <= group.parents.size <= panel_size
    and (every parent in group.parents { @genetics.has(parent) })
    and @has_form(group)
}

spec fn Scorer.has_form(self, group: Group) -> Bool {
  match group.form {
    :panel(panel) =>
      @method is some(method) and method.made(panel) and panel.parents() == group.parents
    :shares(all, greatest) => {
      @method is none and all.size == group.parents.size and every lane, parent in group.parents {
        @genetics.has(parent)
          and all[lane] == @genetics.genotypes[parent].share
          and all[lane].is_within(greatest)
      }
    }
  }
}

proof fn forms_give_merits(scorer: Scorer, rows: Group, columns: Group) {
  require scorer.made(rows), scorer.made(columns)
  claim scorer.has_form(rows), scorer.has_form(columns)
  claim every a in rows.parents {
    every b in columns.parents { is_merit(scorer, a, b) }
  }
}

spec fn is_merit(scorer: Scorer, a: Int, b: Int) -> Bool {
  genetics = scorer.genetics
  genetics.has(a)
    and genetics.has(b)
    and scorer.merit(a, b)
      == if scorer.criterion is :potential {
        genetics.potential(a, b)
      } else {
        scorer.criterion.merit_from(genetics.genotypes[a].share, genetics.genotypes[b].share)
      }
}

proof fn greatest_shares_bound_merits(scorer: Scorer, rows: Group, columns: Group) {
  require scorer.made(rows), scorer.made(columns)
  claim if rows.form is :shares(_, own) and columns.form is :shares(_, other) {
    if scorer.criterion is not :upside
        or max(own.four_variances, other.four_variances) <= max_ordered_variances {
      every a in rows.parents {
        every b in columns.parents {
          scorer.merit(a, b) <= scorer.criterion.merit_from(own, other)
        }
      }
    }
  }

  forms_give_merits(scorer, rows, columns)
  :shares(_, own) = rows.form else return
  :shares(_, other) = columns.form else return
  if scorer.criterion is not :upside { return }
  if max(own.four_variances, other.four_variances) > max_ordered_variances { return }
  prove every a in rows.parents {
    every b in columns.parents {
      scorer.merit(a, b) <= scorer.criterion.merit_from(own, other)
    }
  } by {
    (first, second) = (scorer.genetics.genotypes[a], scorer.genetics.genotypes[b])
    scores.spreads_rise(
      first.share.four_variances + second.share.four_variances,
      own.four_variances + other.four_variances,
    )
  }
}
