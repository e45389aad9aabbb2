part of shortlist

// The pair has its true merit, its dates agree, and both its parents have blooms.
pub spec fn is_open(season: Season, scorer: Scorer, blooms: [Size], pair: Pair) -> Bool {
  is_true(season, scorer, pair) and is_live(pair, blooms)
}

spec fn is_true(season: Season, scorer: Scorer, pair: Pair) -> Bool {
  scorer.rates(pair) and season.dates_agree(pair.first, pair.second)
}

// Every parent that has blooms is there.
pub spec fn lists_all(parents: [ParentIndex], blooms: [Size]) -> Bool {
  every parent: ParentIndex {
    if has_bloom(blooms, parent) { parents.has(parent) }
  }
}

spec fn is_rising(floors: [Floor]) -> Bool {
  every j in 0..floors.size {
    every i in 0..j { floors[i].merit <= floors[j].merit }
  }
}

spec fn Floor.hides(self, pair: Pair) -> Bool {
  (@parent == pair.first or @parent == pair.second) and pair.merit < @merit
}

// Each pair that's still to come is in the backlog, or else under a floor of one of its parents.
pub spec fn Shortlist.is_whole(self, season: Season, scorer: Scorer, blooms: [Size]) -> Bool {
  opaque

  @sieve.is_of(season, scorer)
    and lists_all(@sieve.parents, blooms)
    and is_rising(@floors)
    and (every floor in @floors { floor.merit <= @ceiling })
    and (every parent: ParentIndex {
      if has_bloom(blooms, parent) {
        any floor in @floors { floor.parent == parent }
      }
    })
    and every pair: Pair {
      if @backlog.has(pair) {
        is_true(season, scorer, pair) and pair.merit < @ceiling
      } else if is_open(season, scorer, blooms, pair) and pair.merit < @ceiling {
        any floor in @floors { floor.hides(pair) }
      }
    }
}

pub proof fn fewer_blooms_keep_it_whole(
  shortlist: Shortlist,
  season: Season,
  scorer: Scorer,
  before: [Size],
  after: [Size],
) {
  require shortlist.is_whole(season, scorer, before)
  require every parent: ParentIndex {
    if has_bloom(after, parent) { has_bloom(before, parent) }
  }

  claim shortlist.is_whole(season, scorer, after)

  unfold shortlist.is_whole(season, scorer, before)
  unfold shortlist.is_whole(season, scorer, after)
}

proof fn sieved_pairs_are_whole(
  shortlist: Shortlist,
  season: Season,
  scorer: Scorer,
  blooms: [Size],
  listed: [Floor],
  bands: [List<Pair>],
) {
  (parents, ceiling) = (shortlist.sieve.parents, shortlist.ceiling)

  require shortlist.sieve.is_of(season, scorer), lists_all(parents, blooms)
  require is_rising(shortlist.floors), listed.size == parents.size
  require every floor: Floor { shortlist.floors.has(floor) == listed.has(floor) }
  require every at, floor in listed { floor.parent == parents[at] and floor.merit <= ceiling }
  require every pair: Pair { shortlist.backlog.has(pair) == is_in(bands, pair) }
  require every pairs in bands { shortlist.sieve.are_under(scorer, ceiling, pairs) }
  require every j in 0..parents.size {
    every i in 0..j {
      bands.get(i / 32) is some(pairs)
        and keeps(
          season,
          scorer,
          pairs,
          parents[i],
          parents[j],
          max(listed[i].merit, listed[j].merit),
          ceiling,
        )
    }
  }

  claim shortlist.is_whole(season, scorer, blooms)

  prove every pair: Pair {
    if is_open(season, scorer, blooms, pair) and pair.merit < ceiling {
      is_in(bands, pair) or any floor in shortlist.floors { floor.hides(pair) }
    }
  } by {
    first = parents.find(pair.first) else 0
    second = parents.find(pair.second) else 0
    prove parents[first] == pair.first and parents[second] == pair.second
    prove shortlist.floors.has(listed[first]) and shortlist.floors.has(listed[second])
    merit_is_mutual(scorer.criterion, scorer.genetics, pair.first, pair.second)
    (i, j) = (min(first, second), max(first, second))
    prove keeps(
      season,
      scorer,
      bands[i / 32],
      parents[i],
      parents[j],
      max(listed[i].merit, listed[j].merit),
      ceiling,
    )
  }

  prove every floor in listed { shortlist.floors.has(floor) }
  unfold shortlist.is_whole(season, scorer, blooms)
}

// Nothing that's at or above the highest floor is missing from the backlog.
proof fn what_is_left(shortlist: Shortlist, season: Season, scorer: Scorer, blooms: [Size]) {
  require shortlist.is_whole(season, scorer, blooms)
  claim every floor in shortlist.floors { floor.merit <= shortlist.ceiling }
  claim every pair: Pair {
    if shortlist.backlog.has(pair) {
      is_true(season, scorer, pair) and pair.merit < shortlist.ceiling
    } else if is_open(season, scorer, blooms, pair) and pair.merit < shortlist.ceiling {
      shortlist.floors.last() is some(floor) and pair.merit < floor.merit
    }
  }

  claim if shortlist.floors.is_empty() {
    every pair: Pair { not is_live(pair, blooms) }
  }

  unfold shortlist.is_whole(season, scorer, blooms)
}

proof fn spent_floor_is_dropped(
  before: Shortlist,
  after: Shortlist,
  season: Season,
  scorer: Scorer,
  blooms: [Size],
) {
  require before.is_whole(season, scorer, blooms)
  require before.floors.last() is some(floor) and not has_bloom(blooms, floor.parent)
  require after.floors == before.floors[..before.floors.size - 1], after.ceiling == before.ceiling
  require identical(after.sieve, before.sieve), identical(after.backlog, before.backlog)
  claim after.is_whole(season, scorer, blooms)

  unfold before.is_whole(season, scorer, blooms)
  unfold after.is_whole(season, scorer, blooms)
}

// The backlog may lose pairs that have no blooms, and has to lose those that a new ceiling passes.
proof fn backlog_is_thinned(
  before: Shortlist,
  after: Shortlist,
  season: Season,
  scorer: Scorer,
  blooms: [Size],
  ceiling: Int,
) {
  require before.is_whole(season, scorer, blooms)
  require identical(after.sieve, before.sieve), after.floors == before.floors
  require after.ceiling == ceiling, ceiling <= before.ceiling
  require if after.floors.last() is some(floor) { floor.merit <= ceiling }
  require every pair: Pair {
    if after.backlog.has(pair) {
      before.backlog.has(pair) and pair.merit < ceiling
    } else {
      not (before.backlog.has(pair) and is_live(pair, blooms) and pair.merit < ceiling)
    }
  }

  claim after.is_whole(season, scorer, blooms)

  unfold before.is_whole(season, scorer, blooms)
  unfold after.is_whole(season, scorer, blooms)
}

// `under` has the parent's pairs that were under its old floor.
proof fn floor_is_lowered(
  before: Shortlist,
  after: Shortlist,
  season: Season,
  scorer: Scorer,
  blooms: [Size],
  under: [Pair],
  lowered: Floor,
) {
  require before.is_whole(season, scorer, blooms), not before.floors.is_empty()

  (others, top) = (before.floors[..before.floors.size - 1], before.floors[before.floors.size - 1])

  require identical(after.sieve, before.sieve), after.ceiling == before.ceiling
  require lowered.parent == top.parent, lowered.merit <= top.merit, is_rising(after.floors)
  require every floor: Floor {
    after.floors.has(floor) == (floor == lowered or others.has(floor))
  }

  require before.sieve.are_under(scorer, top.merit, under)
  require every partner in before.sieve.parents {
    if partner != top.parent and has_bloom(blooms, partner) {
      keeps(season, scorer, under, top.parent, partner, no_floor, top.merit)
    }
  }

  require every pair: Pair {
    after.backlog.has(pair)
      == (before.backlog.has(pair) or (under.has(pair) and pair.merit >= lowered.merit))
  }

  claim after.is_whole(season, scorer, blooms)

  unfold before.is_whole(season, scorer, blooms)
  prove every pair: Pair {
    if is_open(season, scorer, blooms, pair) and top.hides(pair) { under.has(pair) }
  } by {
    partner = if pair.first == top.parent { pair.second } else { pair.first }
    merit_is_mutual(scorer.criterion, scorer.genetics, pair.first, pair.second)
    prove keeps(season, scorer, under, top.parent, partner, no_floor, top.merit)
  }

  prove after.floors.has(lowered)
  prove every floor in others { after.floors.has(floor) }
  unfold after.is_whole(season, scorer, blooms)
}
