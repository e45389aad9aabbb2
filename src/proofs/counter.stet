part of counter

spec fn gain_of(couple: Couple, keyed: [(F64, Rise)]) -> Int {
  keyed.sum(entry => if couple.has(entry.1.step) { Int(entry.1.height) } else { 0 })
}

spec fn worth(layout: Layout, a: VersionRanks, b: VersionRanks) -> Int {
  layout.worth(Couple { a, b }, layout.place_ends.size)
}

spec fn fits(sum: Int) -> Bool { 0 <= sum <= u32.max_value() }

spec fn Counter.allowance(self, versions: VersionRanks) -> Int {
  2 * worth(@tail, @typical_ranks, versions) - @typical_sum
}

// The head and the tail add up to each pair's potential, and the allowances bound the tail.
pub spec fn Counter.is_of(self, genetics: Genetics) -> Bool {
  identical(@genetics, genetics) and @is_sound()
}

spec fn Counter.is_sound(self) -> Bool {
  opaque

  @floor_sum.abs() <= 1 << 56
    and fits(@typical_sum)
    and has_bits(@tail, @typical, 0, @typical_ranks)
    and every a, own in @genetics.genotypes {
      fits(worth(@tail, @typical_ranks, own.better)) and every b, other in @genetics.genotypes {
        @splits(own.better, other.better, @genetics.potential(a, b))
      }
    }
}

spec fn Counter.splits(self, a: VersionRanks, b: VersionRanks, potential: Int) -> Bool {
  (head, tail) = (worth(@head, a, b), worth(@tail, a, b))
  fits(head)
    and fits(tail)
    and potential == 2 * (@floor_sum + head + tail)
    and 2 * tail <= @allowance(a) + @allowance(b)
}

proof fn parts_make_a_counter(counter: Counter, all: [Rise], head: [Rise], tail: [Rise]) {
  (genetics, typical) = (counter.genetics, counter.typical_ranks)
  catalog = genetics.catalog

  require catalog.most_versions <= unreachable.rank, catalog.has(typical)
  require are_steps_of(catalog, all, catalog.segments.size, 1)
  require all.sum(rise => rise.height) <= u32.max_value()
  require every couple: Couple { couple.gain(head) + couple.gain(tail) == couple.gain(all) }
  require counter.head.is_of(head), counter.tail.is_of(tail)
  require counter.floor_sum == range_list(0, catalog.segments.size).sum(s => catalog.value(s, 0))
  require counter.typical_sum == Couple { a: typical, b: typical }.gain(tail)
  require has_bits(counter.tail, counter.typical, 0, typical)

  claim counter.is_sound()

  prove every couple: Couple { fits(couple.gain(head)) and fits(couple.gain(tail)) } by {
    gain_is_bounded(couple, all)
  }

  prove every a, own in genetics.genotypes {
    worth(counter.tail, typical, own.better) == Couple { a: typical, b: own.better }.gain(tail)
  } by {
    has_versions(genetics, a)
    worth_is_gain(catalog, counter.tail, tail, Couple { a: typical, b: own.better })
  }

  prove every a, own in genetics.genotypes {
    every b, other in genetics.genotypes {
      counter.splits(own.better, other.better, genetics.potential(a, b))
    }
  } by {
    couple = Couple { a: own.better, b: other.better }
    worth_is_gain(catalog, counter.head, head, couple)
    worth_is_gain(catalog, counter.tail, tail, couple)
    steps_give_potential(genetics, all, a, b)
    typical_bounds_gain(typical, own.better, other.better, tail)
  }
}

proof fn gain_is_bounded(couple: Couple, rises: [Rise]) {
  claim 0 <= couple.gain(rises) <= rises.sum(rise => rise.height)
}

proof fn worth_is_gain(catalog: Catalog, layout: Layout, rises: [Rise], couple: Couple) {
  require catalog.most_versions <= unreachable.rank, layout.is_of(rises)
  require catalog.has(couple.a), catalog.has(couple.b)
  claim worth(layout, couple.a, couple.b) == couple.gain(rises)

  prove not couple.has(unreachable)

  unfold layout.is_of(rises)
}

proof fn steps_give_potential(genetics: Genetics, rises: [Rise], a: Int, b: Int) {
  (catalog, end) = (genetics.catalog, genetics.catalog.segments.size)

  require genetics.has(a), genetics.has(b), are_steps_of(catalog, rises, end, 1)

  claim genetics.potential(a, b)
    == 2 * range_list(0, end).sum(s => catalog.value(s, 0))
      + 2 * Couple { a: genetics.genotypes[a].better, b: genetics.genotypes[b].better }.gain(rises)

  couple = Couple { a: genetics.genotypes[a].better, b: genetics.genotypes[b].better }
  has_versions(genetics, a)
  has_versions(genetics, b)
  better_versions_give_potential(genetics, a, b)
  prove couple.gain(rises) == couple.climb(catalog, end) by {
    unfold are_steps_of(catalog, rises, end, 1)
  }

  prove every s in 0..end {
    max(genetics.better_value(a, s), genetics.better_value(b, s))
      == catalog.value(s, couple.rank(s))
  } by {
    values_rise(catalog, s, min(couple.a.at(s), couple.b.at(s)), couple.rank(s))
  }
}

// It's the bound that the top of counter.stet describes.
proof fn typical_bounds_gain(
  typical: VersionRanks,
  a: VersionRanks,
  b: VersionRanks,
  rises: [Rise],
) {
  decreases rises.size
  claim Couple { a, b }.gain(rises) + Couple { a: typical, b: typical }.gain(rises)
    <= Couple { a: typical, b: a }.gain(rises) + Couple { a: typical, b }.gain(rises)

  if rises.size > 0 { typical_bounds_gain(typical, a, b, rises[..rises.size - 1]) }
}

// The panel has its parents' bits and allowances.
pub spec fn Counter.made(self, panel: BitPanel) -> Bool {
  opaque

  claim if result {
    panel.count == panel.parents.size and 1 <= panel.count <= panel_size
  }

  @has_words(panel) and every lane, parent in panel.parents {
    panel.allowances[lane] == @allowance(@genetics.genotypes[parent].better)
  }
}

spec fn Counter.has_words(self, panel: BitPanel) -> Bool {
  @is_sound()
    and panel.count == panel.parents.size
    and 1 <= panel.count <= panel_size
    and every lane, parent in panel.parents {
      @genetics.has(parent)
        and has_bits(@head, panel.head, lane, @genetics.genotypes[parent].better)
        and has_bits(@tail, panel.tail, lane, @genetics.genotypes[parent].better)
    }
}

proof fn words_make_a_panel(counter: Counter, panel: BitPanel) {
  require counter.has_words(panel), counter.typical_sum > Int.min_value()
  require bit_panels.has_gained(
    counter.tail,
    counter.typical,
    0,
    panel.tail,
    -counter.typical_sum,
    [0; panel_size],
    panel.allowances,
  )

  claim counter.made(panel)

  prove every lane, parent in panel.parents {
    panel.allowances[lane] == counter.allowance(counter.genetics.genotypes[parent].better)
  } by {
    couple = Couple { a: counter.typical_ranks, b: counter.genetics.genotypes[parent].better }
    counted_is_worth(counter.tail, counter.typical, 0, panel.tail, lane, couple)
  }
}

spec fn Counter.head_sum(
  self,
  rows: BitPanel,
  columns: BitPanel,
  row: Lane32,
  column: Lane32,
) -> Int {
  counted(@head, rows.head, row, columns.head, column, @head.place_ends.size)
}

spec fn Counter.tail_sum(
  self,
  rows: BitPanel,
  columns: BitPanel,
  row: Lane32,
  column: Lane32,
) -> Int {
  counted(@tail, rows.tail, row, columns.tail, column, @tail.place_ends.size)
}

// No sum of these two panels' bits wraps.
spec fn Counter.can_count(self, rows: BitPanel, columns: BitPanel) -> Bool {
  @floor_sum.abs() <= 1 << 56
    and rows.count <= panel_size
    and columns.count <= panel_size
    and every row in 0..rows.count {
      every column in 0..columns.count {
        fits(@head_sum(rows, columns, row, column))
          and fits(@tail_sum(rows, columns, row, column))
          and (@tail.weights.size > 0 or @tail_sum(rows, columns, row, column) == 0)
      }
    }
}

spec fn Counter.has_heads(
  self,
  rows: BitPanel,
  columns: BitPanel,
  row: Lane32,
  cells: [Int; panel_size],
) -> Bool {
  every column in 0..min(columns.count, panel_size) {
    cells[column] == 2 * (@floor_sum + @head_sum(rows, columns, row, column))
  }
}

spec fn Counter.has_totals(
  self,
  rows: BitPanel,
  columns: BitPanel,
  row: Lane32,
  cells: [Int; panel_size],
) -> Bool {
  every column in 0..min(columns.count, panel_size) {
    cells[column]
      == 2 * (
        @floor_sum + @head_sum(rows, columns, row, column) + @tail_sum(rows, columns, row, column)
      )
  }
}

proof fn panels_give_potentials(counter: Counter, rows: BitPanel, columns: BitPanel) {
  require counter.made(rows), counter.made(columns)
  claim counter.can_count(rows, columns)
  claim every row, a in rows.parents {
    every column, b in columns.parents {
      counter.is_counted(rows, columns, row, column, counter.genetics.potential(a, b))
    }
  }

  prove every row, a in rows.parents {
    every column, b in columns.parents {
      counter.is_counted(rows, columns, row, column, counter.genetics.potential(a, b))
    }
  } by {
    lanes_give_potential(counter, rows, columns, row, column)
  }
}

spec fn Counter.is_counted(
  self,
  rows: BitPanel,
  columns: BitPanel,
  row: Lane32,
  column: Lane32,
  potential: Int,
) -> Bool {
  (head, tail) = (@head_sum(rows, columns, row, column), @tail_sum(rows, columns, row, column))
  (own, other) = (rows.allowances[row], columns.allowances[column])
  fits(head)
    and fits(tail)
    and (@tail.weights.size > 0 or tail == 0)
    and potential == 2 * (@floor_sum + head + tail)
    and 2 * tail <= own + other
    and max(own.abs(), other.abs()) <= 1 << 34
}

proof fn lanes_give_potential(
  counter: Counter,
  rows: BitPanel,
  columns: BitPanel,
  row: Lane32,
  column: Lane32,
) {
  require counter.made(rows), counter.made(columns), row < rows.count, column < columns.count
  claim counter.is_counted(
    rows,
    columns,
    row,
    column,
    counter.genetics.potential(rows.parents[row], columns.parents[column]),
  )

  genotypes = counter.genetics.genotypes
  couple = Couple {
    a: genotypes[rows.parents[row]].better,
    b: genotypes[columns.parents[column]].better,
  }

  counted_is_worth(counter.head, rows.head, row, columns.head, column, couple)
  counted_is_worth(counter.tail, rows.tail, row, columns.tail, column, couple)
  if counter.tail.weights.size == 0 {
    no_words_are_worthless(counter.tail, couple, counter.tail.place_ends.size)
  }
}

proof fn no_words_are_worthless(layout: Layout, couple: Couple, places: Int) {
  require layout.weights.size == 0
  decreases places
  claim layout.worth(couple, places) == 0

  if places > 0 { no_words_are_worthless(layout, couple, places - 1) }
}

// `after` lacks just those bits of `before`, which are in rising order.
spec fn are_moved(before: u64, after: u64, which: [Lane32]) -> Bool {
  (every k, row in which {
    every earlier in 0..k { which[earlier] != row }
  })
    and (every row in which { has_bit(before, row) })
    and every row in 0..64 {
      has_bit(after, row) == (has_bit(before, row) and not which.any(one => one == row))
    }
}

// Not even the allowances would bring a pair in that row up to its floors.
spec fn is_hopeless(
  tile: Tile,
  rows: BitPanel,
  columns: BitPanel,
  row_floors: [Int; panel_size],
  column_floors: [Int; panel_size],
  row: Lane32,
) -> Bool {
  every k in 0..panel_size {
    tile[row][k] +% rows.allowances[row] +% columns.allowances[k]
      < max(row_floors[row], column_floors[k])
  }
}
