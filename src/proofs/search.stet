part of search

pub spec fn blooms_taken(pairs: [Pair], parent: Int) -> Int {
  pairs.count(pair => pair.first == parent or pair.second == parent)
}

pub spec fn can_cross(season: Season, pair: Pair) -> Bool {
  season.dates_agree(pair.first, pair.second) and not season.is_marked(pair.first, pair.second)
}

// A plan could have all these pairs.
pub spec fn is_feasible(season: Season, pairs: [Pair], limit: Size?) -> Bool {
  pairs.size <= (limit else unlimited)
    and (every pair in pairs { can_cross(season, pair) })
    and every index, parent in season.parents { blooms_taken(pairs, index) <= parent.blooms }
}

// The pair was taken, or can't be crossed, or has lost its place to pairs that rank above it.
pub spec fn is_settled(
  season: Season,
  genetics: Genetics,
  taken: [Pair],
  limit: Int,
  pair: Pair,
) -> Bool {
  taken.has(pair)
    or not can_cross(season, pair)
    or (taken.size == limit and every other in taken { outranks(genetics, other, pair) })
    or is_spent_above(season, genetics, taken, pair.first, pair)
    or is_spent_above(season, genetics, taken, pair.second, pair)
}

pub spec fn is_spent_above(
  season: Season,
  genetics: Genetics,
  taken: [Pair],
  parent: Int,
  pair: Pair,
) -> Bool {
  season.parents.get(parent)?.blooms == blooms_taken(taken, parent) and every other in taken {
    if other.first == parent or other.second == parent { outranks(genetics, other, pair) }
  }
}

// Its counts agree with the pairs that it has taken.
spec fn Search.adds_up(self, season: Season, scorer: Scorer) -> Bool {
  @marks.are_of(season)
    and @wanted + @taken.size == @limit
    and is_ranked(scorer.genetics, @taken)
    and (every pair in @taken { scorer.rates(pair) and can_cross(season, pair) })
    and @stocks.size == season.parents.size
    and every index, parent in season.parents {
      @stocks[index].crosses == parent.blooms - blooms_taken(@taken, index)
        and min(@stocks[index].pods, @stocks[index].pollen) == parent.blooms
        and @stocks[index].span.is_of(parent)
    }
}

// It has dealt with each pair at or above `level`, apart from those that are `waiting`.
spec fn Search.is_before(
  self,
  season: Season,
  scorer: Scorer,
  level: Int,
  waiting: [Pair],
) -> Bool {
  opaque

  claim if result { @marks.are_of(season) }

  @adds_up(season, scorer)
    and is_ranked(scorer.genetics, waiting)
    and (every pair in waiting {
      scorer.rates(pair) and season.dates_agree(pair.first, pair.second) and pair.merit == level
    })
    and (every pair in @taken {
      pair.merit >= level and every later in waiting { outranks(scorer.genetics, pair, later) }
    })
    and every pair: Pair {
      if scorer.rates(pair) and pair.merit >= level {
        waiting.has(pair) or is_settled(season, scorer.genetics, @taken, @limit, pair)
      }
    }
}

spec fn Search.is_down_to(self, season: Season, scorer: Scorer, level: Int) -> Bool {
  @is_before(season, scorer, level, [])
}

// No parent has got its blooms back.
spec fn Search.follows(self, before: Search) -> Bool {
  @limit == before.limit and are_left_of(@stocks, before.stocks)
}

spec fn Search.is_offered(self, before: Search, season: Season, pair: Pair) -> Bool {
  if before.wanted == 0
      or not is_live(pair, before.stocks)
      or season.is_marked(pair.first, pair.second) {
    return identical(self, before)
  }

  identical(@marks, before.marks)
    and @limit == before.limit
    and @wanted == before.wanted - 1
    and @taken == before.taken + [pair]
    and @stocks.size == before.stocks.size
    and every parent, left in @stocks {
      left.crosses
        == before.stocks[parent].crosses - Int(parent == pair.first or parent == pair.second)
    }
}

proof fn nothing_is_taken(search: Search, season: Season, scorer: Scorer) {
  require search.adds_up(season, scorer), search.taken.is_empty()
  claim search.is_down_to(season, scorer, Int.max_value())

  prove every pair: Pair {
    if scorer.rates(pair) { pair.merit < Int.max_value() }
  }
}

// A pair that isn't open can't be crossed, or else its blooms went to higher merits.
proof fn only_closed_pairs_are_passed(
  search: Search,
  season: Season,
  scorer: Scorer,
  above: Int,
  level: Int,
  tied: [Pair],
) {
  require search.is_down_to(season, scorer, above), level <= above, is_ranked(scorer.genetics, tied)
  require every pair in tied {
    is_open(scorer, search.stocks, pair) and pair.merit == level and level < above
  }

  require search.wanted == 0 or every pair: Pair {
    if is_open(scorer, search.stocks, pair) and level <= pair.merit < above { tied.has(pair) }
  }

  claim search.is_before(season, scorer, level, tied)
}

proof fn one_pair_is_offered(
  before: Search,
  after: Search,
  season: Season,
  scorer: Scorer,
  level: Int,
  waiting: [Pair],
) {
  require waiting.size > 0, before.is_before(season, scorer, level, waiting)
  require after.is_offered(before, season, waiting[0])
  claim after.is_before(season, scorer, level, waiting[1..])

  genetics = scorer.genetics
  prove is_settled(season, genetics, after.taken, after.limit, waiting[0])
}

proof fn nothing_is_left(
  search: Search,
  season: Season,
  scorer: Scorer,
  parents: [ParentIndex],
  level: Int,
) {
  require search.is_down_to(season, scorer, level), lists_all(parents, search.stocks)
  require parents.size < 2 or search.wanted == 0 or level == no_floor
  require level >= no_floor
  claim search.adds_up(season, scorer)
  claim every pair: Pair {
    if scorer.rates(pair) {
      is_settled(season, scorer.genetics, search.taken, search.limit, pair)
    }
  }
}
