part of sieve

// The list has those two parents' pair, if their openings meet and their merit is in that range.
pub spec fn keeps(
  openings: [Openings],
  scorer: Scorer,
  pairs: [Pair],
  a: Int,
  b: Int,
  floor: Int,
  ceiling: Int,
) -> Bool {
  if can_meet(openings, a, b) and floor <= scorer.merit(a, b) < ceiling {
    any pair in pairs { pair.is_of(a, b) }
  }
}

// Each pair has its true merit, which is under the ceiling, and its openings meet.
pub spec fn Sieve.are_under(self, scorer: Scorer, ceiling: Int, pairs: [Pair]) -> Bool {
  every pair in pairs {
    scorer.rates(pair) and pair.merit < ceiling and can_meet(@openings, pair.first, pair.second)
  }
}

pub spec fn Sieve.is_of(self, openings: [Openings], scorer: Scorer) -> Bool {
  @openings == openings and @suits(scorer)
}

// The scorer made its groups, which have all its parents in order.
pub spec fn Sieve.suits(self, scorer: Scorer) -> Bool {
  @groups.size == @parents.size.ceil_div(panel_size)
    and @dates.size == @groups.size
    and every at, group in @groups {
      scorer.made(group)
        and group.parents == @parents.chunk_up_to(at, panel_size)
        and @dates[at].are_of(@openings, group.parents)
    }
}

spec fn Dates.are_of(self, openings: [Openings], parents: [ParentIndex]) -> Bool {
  @lanes.size == parents.size
    and every lane, own in @lanes { openings.get(parents[lane]) == own and @whole.cover(own) }
}

spec fn Bar.is_of(self, floors: [Int]) -> Bool {
  every lane, floor in floors { @floors.get(lane) == floor and @lowest <= floor }
}

// It has the floors that begin at `start`.
spec fn Bar.is_at(self, floors: [Int], start: Int) -> Bool {
  every lane in 0..panel_size {
    if floors.get(start + lane) is some(floor) { @floors[lane] == floor }
  }
}

spec fn Sieve.fits(self, bars: [Bar]) -> Bool {
  bars.size == @groups.size and every at, bar in bars {
    every lane in 0..min(@groups[at].parents.size, panel_size) { bar.lowest <= bar.floors[lane] }
  }
}

spec fn Sieve.keeps_cell(
  self,
  scorer: Scorer,
  bars: [Bar],
  ceiling: Int,
  pairs: [Pair],
  own: Int,
  other: Int,
  row: Int,
  column: Int,
) -> Bool {
  if not (0 <= own <= other < min(@groups.size, bars.size)) { return false }
  if not (0 <= row < panel_size and 0 <= column < panel_size) { return true }
  a = @groups[own].parents.get(row) else return true
  b = @groups[other].parents.get(column) else return true
  floor = max(bars[own].floors[row], bars[other].floors[column])
  (own == other and column <= row) or keeps(@openings, scorer, pairs, a, b, floor, ceiling)
}

spec fn Sieve.keeps_tile(
  self,
  scorer: Scorer,
  bars: [Bar],
  ceiling: Int,
  pairs: [Pair],
  own: Int,
  other: Int,
) -> Bool {
  opaque

  every row in 0..panel_size {
    every column in 0..panel_size {
      @keeps_cell(scorer, bars, ceiling, pairs, own, other, row, column)
    }
  }
}

proof fn bands_keep_all(
  sieve: Sieve,
  scorer: Scorer,
  floors: [Int],
  bars: [Bar],
  ceiling: Int,
  bands: [List<Pair>],
) {
  parents = sieve.parents

  require sieve.suits(scorer), floors.size == parents.size
  require bars.size == sieve.groups.size, bands.size == bars.size
  require every at, bar in bars { bar.is_at(floors, at * panel_size) }
  require every own, pairs in bands {
    every other in own..bands.size { sieve.keeps_tile(scorer, bars, ceiling, pairs, own, other) }
  }

  claim every j in 0..parents.size {
    every i in 0..j {
      keeps(
        sieve.openings,
        scorer,
        bands[i / panel_size],
        parents[i],
        parents[j],
        max(floors[i], floors[j]),
        ceiling,
      )
    }
  } by {
    (own, row, other, column) = (i / panel_size, i % panel_size, j / panel_size, j % panel_size)
    prove sieve.groups[own].parents[row] == parents[i] and bars[own].floors[row] == floors[i]

    // The pair is in the tile of its two groups.
    prove sieve.keeps_cell(scorer, bars, ceiling, bands[own], own, other, row, column)
  }
}

// `rows` has a bit for each row that has any, and only filled rows do.
spec fn are_rows_of(bits: [u32; panel_size], rows: u64, filled: u32) -> Bool {
  every row in 0..panel_size {
    has_bit(rows, row) == (bits[row] != 0) and (bits[row] == 0 or has_bit(filled, row))
  }
}

// The list has the parent's pair with each partner whose stock suits it, if that's under the
// ceiling.
pub spec fn Sieve.keeps_partners(
  self,
  scorer: Scorer,
  pairs: [Pair],
  parent: Int,
  partners: [ParentIndex],
  stocks: [Stock],
  ceiling: Int,
) -> Bool {
  opaque

  every partner in partners {
    if partner != parent and can_pair(stocks, parent, partner) {
      keeps(@openings, scorer, pairs, parent, partner, no_floor, ceiling)
    }
  }
}

proof fn groups_keep_all(
  sieve: Sieve,
  scorer: Scorer,
  parent: ParentIndex,
  stocks: [Stock],
  ceiling: Int,
  by_group: [List<Pair>],
) {
  require sieve.suits(scorer), by_group.size == sieve.groups.size
  require every pairs in by_group { sieve.are_under(scorer, ceiling, pairs) }
  require every at, pairs in by_group {
    sieve.keeps_partners(scorer, pairs, parent, sieve.groups[at].parents, stocks, ceiling)
  }

  claim sieve.are_under(scorer, ceiling, by_group.flat_map(pairs => pairs))
  claim sieve.keeps_partners(
    scorer,
    by_group.flat_map(pairs => pairs),
    parent,
    sieve.parents,
    stocks,
    ceiling,
  )

  all = by_group.flat_map(pairs => pairs)
  prove every i, partner in sieve.parents {
    if partner != parent and can_pair(stocks, parent, partner) {
      keeps(sieve.openings, scorer, all, parent, partner, no_floor, ceiling)
    }
  } by {
    // The pair is among those that were found for the partner's group.
    prove keeps(
      sieve.openings,
      scorer,
      by_group[i / panel_size],
      parent,
      partner,
      no_floor,
      ceiling,
    )
  }
}
