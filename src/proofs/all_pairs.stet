part of all_pairs

// They have all the parents, in order.
spec fn are_panels_of(genetics: Genetics, method: Method, panels: [Panel]) -> Bool {
  count = genetics.genotypes.size
  method.is_of(genetics)
    and panels.size == count.ceil_div(panel_size)
    and every at, panel in panels {
      method.made(panel)
        and panel.parents().size == min(panel_size, count - at * panel_size)
        and every lane, parent in panel.parents() { parent == at * panel_size + lane }
    }
}

// The row has the parent's potential with each later one, up to `end`.
spec fn has_potentials(genetics: Genetics, parent: Int, end: Int, row: [Int]) -> Bool {
  row.size == max(0, min(end, genetics.genotypes.size) - parent - 1)
    and every k, potential in row { potential == genetics.potential(parent, parent + 1 + k) }
}

spec fn is_row_of(genetics: Genetics, criterion: Criterion, parent: Int, row: [Int]) -> Bool {
  row.size == genetics.genotypes.size - parent - 1
    and every k, merit in row { merit == criterion.merit(genetics, parent, parent + 1 + k) }
}

// There's a row for each parent in the band that starts at `first`.
spec fn are_merits(
  genetics: Genetics,
  criterion: Criterion,
  first: Int,
  rows: [List<Int>],
) -> Bool {
  rows.size == min(panel_size, genetics.genotypes.size - first)
    and every index, row in rows { is_row_of(genetics, criterion, first + index, row) }
}
