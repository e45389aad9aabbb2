part of shortlist

// The pair has its true merit, its openings meet, and its stocks suit each other.
pub spec fn is_open(openings: [Openings], scorer: Scorer, stocks: [Stock], pair: Pair) -> Bool {
  is_true(openings, scorer, pair) and is_live(pair, stocks)
}

spec fn is_true(openings: [Openings], scorer: Scorer, pair: Pair) -> Bool {
  scorer.rates(pair) and can_meet(openings, pair.first, pair.second)
}

// Every parent that has stock is there.
pub spec fn lists_all(parents: [ParentIndex], stocks: [Stock]) -> Bool {
  every parent: ParentIndex {
    if has_stock(stocks, parent) { parents.has(parent) }
  }
}

spec fn is_rising(floors: [Floor]) -> Bool {
  every j in 0..floors.size {
    every i in 0..j { floors[i].merit <= floors[j].merit }
  }
}

spec fn Floor.hides(self, pair: Pair) -> Bool {
  (@parent == pair.first or @parent == pair.second) and pair.merit < @merit
}

// Each pair that's still to come is in the backlog, or else under a floor of one of its parents.
pub spec fn Shortlist.is_whole(
  self,
  openings: [Openings],
  scorer: Scorer,
  stocks: [Stock],
) -> Bool {
  opaque

  @sieve.is_of(openings, scorer)
    and lists_all(@sieve.parents, stocks)
    and is_rising(@floors)
    and (every floor in @floors { floor.merit <= @ceiling })
    and (every parent: ParentIndex {
      if has_stock(stocks, parent) {
        any floor in @floors { floor.parent == parent }
      }
    })
    and every pair: Pair {
      if @backlog.has(pair) {
        is_true(openings, scorer, pair) and pair.merit < @ceiling
      } else if is_open(openings, scorer, stocks, pair) and pair.merit < @ceiling {
        any floor in @floors { floor.hides(pair) }
      }
    }
}

proof fn sieved_pairs_are_whole(
  shortlist: Shortlist,
  openings: [Openings],
  scorer: Scorer,
  stocks: [Stock],
  listed: [Floor],
  bands: [List<Pair>],
) {
  (parents, ceiling) = (shortlist.sieve.parents, shortlist.ceiling)

  require shortlist.sieve.is_of(openings, scorer), lists_all(parents, stocks)
  require is_rising(shortlist.floors), listed.size == parents.size
  require every floor: Floor { shortlist.floors.has(floor) == listed.has(floor) }
  require every at, floor in listed { floor.parent == parents[at] and floor.merit <= ceiling }
  require every pair: Pair { shortlist.backlog.has(pair) == is_in(bands, pair) }
  require every pairs in bands { shortlist.sieve.are_under(scorer, ceiling, pairs) }
  require every j in 0..parents.size {
    every i in 0..j {
      bands.get(i / 32) is some(pairs)
        and keeps(
          openings,
          scorer,
          pairs,
          parents[i],
          parents[j],
          max(listed[i].merit, listed[j].merit),
          ceiling,
        )
    }
  }

  claim shortlist.is_whole(openings, scorer, stocks)

  prove every pair: Pair {
    if is_open(openings, scorer, stocks, pair) and pair.merit < ceiling {
      is_in(bands, pair) or any floor in shortlist.floors { floor.hides(pair) }
    }
  } by {
    first = parents.find(pair.first) else 0
    second = parents.find(pair.second) else 0
    prove shortlist.floors.has(listed[first]) and shortlist.floors.has(listed[second])
    merit_is_mutual(scorer.criterion, scorer.genetics, pair.first, pair.second)
    (i, j) = (min(first, second), max(first, second))
    prove keeps(
      openings,
      scorer,
      bands[i / 32],
      parents[i],
      parents[j],
      max(listed[i].merit, listed[j].merit),
      ceiling,
    )
  }
}

// `under` has the parent's pairs that were under its old floor.
proof fn floor_is_lowered(
  before: Shortlist,
  after: Shortlist,
  openings: [Openings],
  scorer: Scorer,
  stocks: [Stock],
  under: [Pair],
  lowered: Floor,
) {
  require before.is_whole(openings, scorer, stocks), not before.floors.is_empty()

  (others, top) = (before.floors[..before.floors.size - 1], before.floors[before.floors.size - 1])

  require identical(after.sieve, before.sieve), after.ceiling == before.ceiling
  require lowered.parent == top.parent, lowered.merit <= top.merit, is_rising(after.floors)
  require every floor: Floor {
    after.floors.has(floor) == (floor == lowered or others.has(floor))
  }

  require before.sieve.are_under(scorer, top.merit, under)
  require every partner in before.sieve.parents {
    if partner != top.parent and can_pair(stocks, top.parent, partner) {
      keeps(openings, scorer, under, top.parent, partner, no_floor, top.merit)
    }
  }

  require every pair: Pair {
    after.backlog.has(pair)
      == (before.backlog.has(pair) or (under.has(pair) and pair.merit >= lowered.merit))
  }

  claim after.is_whole(openings, scorer, stocks)

  prove every pair: Pair {
    if is_open(openings, scorer, stocks, pair) and top.hides(pair) { under.has(pair) }
  } by {
    merit_is_mutual(scorer.criterion, scorer.genetics, pair.first, pair.second)
  }

  prove every floor in others { after.floors.has(floor) }
}
