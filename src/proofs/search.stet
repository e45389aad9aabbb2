part of search

pub spec fn are_in_order(genetics: Genetics, criterion: Criterion, crosses: [Cross]) -> Bool {
  every j in 0..crosses.size {
    every i in 0..j { ranks_above(genetics, criterion, crosses[i], crosses[j]) }
  }
}

spec fn is_settled(draft: Draft, season: Season, scorer: Scorer, cross: Cross) -> Bool {
  is_made_or_outranked(
    season, scorer.genetics, scorer.criterion, draft.limits, draft.crosses, cross,
  )
}

// The draft has dealt with each pair at or above `level`, apart from those that are `waiting`.
spec fn is_before(
  draft: Draft,
  season: Season,
  scorer: Scorer,
  level: Int,
  waiting: [Pair],
) -> Bool {
  opaque

  claim if result { draft.adds_up(season) }

  (genetics, criterion) = (scorer.genetics, scorer.criterion)
  draft.adds_up(season)
    and genetics.genotypes.size == season.parents.size
    and are_in_order(genetics, criterion, draft.crosses)
    and is_ranked(genetics, waiting)
    and (every pair in waiting { scorer.rates(pair) and pair.merit == level })
    and (every made in draft.crosses {
      own = standing(genetics, criterion, made)
      own.merit >= level and every later in waiting {
        own.is_above(Standing.of(genetics, later.merit, later.first, later.second))
      }
    })
    and every cross: Cross {
      if is_allowed(season, cross) and standing(genetics, criterion, cross).merit >= level {
        waiting.any(pair => joins(cross, pair.first, pair.second))
          or is_settled(draft, season, scorer, cross)
      }
    }
}

spec fn is_down_to(draft: Draft, season: Season, scorer: Scorer, level: Int) -> Bool {
  is_before(draft, season, scorer, level, [])
}

proof fn nothing_is_taken(draft: Draft, season: Season, scorer: Scorer) {
  require draft.adds_up(season), draft.crosses.is_empty()
  require scorer.genetics.genotypes.size == season.parents.size
  claim is_down_to(draft, season, scorer, Int.max_value())
}

spec fn has_nothing_for(draft: Draft, cross: Cross) -> Bool {
  draft.wanted == 0
    or draft.stocks.get(cross.seed)?.pods == 0
    or draft.stocks.get(cross.donor)?.pollen == 0
}

// All the crosses so far rank above it, so it's they that took what it needed.
proof fn cross_is_crowded_out(
  draft: Draft,
  season: Season,
  scorer: Scorer,
  level: Int,
  cross: Cross,
) {
  (genetics, criterion) = (scorer.genetics, scorer.criterion)

  require is_down_to(draft, season, scorer, level),
    standing(genetics, criterion, cross).merit < level
  require is_allowed(season, cross), has_nothing_for(draft, cross), draft.crosses.size < unlimited

  claim is_settled(draft, season, scorer, cross)

  prove every made in draft.crosses { ranks_above(genetics, criterion, made, cross) }
  prove draft.crosses.filter(made => ranks_above(genetics, criterion, made, cross)) == draft.crosses
}

// A pair that isn't open can't be crossed, or else what it needed went to higher merits.
proof fn only_closed_pairs_are_passed(
  draft: Draft,
  season: Season,
  openings: [Openings],
  scorer: Scorer,
  above: Int,
  level: Int,
  tied: [Pair],
) {
  require is_down_to(draft, season, scorer, above), level <= above, is_ranked(scorer.genetics, tied)
  require draft.is_within(season, openings)
  require every pair in tied {
    is_open(openings, scorer, draft.stocks, pair) and pair.merit == level and level < above
  }

  require draft.wanted == 0 or every pair: Pair {
    if is_open(openings, scorer, draft.stocks, pair) and level <= pair.merit < above {
      tied.has(pair)
    }
  }

  claim is_before(draft, season, scorer, level, tied)

  prove every cross: Cross {
    if is_allowed(season, cross)
        and level <= standing(scorer.genetics, scorer.criterion, cross).merit < above {
      tied.any(pair => joins(cross, pair.first, pair.second))
        or is_settled(draft, season, scorer, cross)
    }
  } by {
    merit = standing(scorer.genetics, scorer.criterion, cross).merit
    if is_allowed(season, cross) and level <= merit < above {
      if has_nothing_for(draft, cross) {
        cross_is_crowded_out(draft, season, scorer, above, cross)
      } else {
        pair = Pair {
          first: min(cross.seed, cross.donor),
          second: max(cross.seed, cross.donor),
          merit,
        }

        prove is_open(openings, scorer, draft.stocks, pair)
      }
    }
  }
}

proof fn one_pair_is_offered(
  before: Draft,
  after: Draft,
  season: Season,
  scorer: Scorer,
  level: Int,
  waiting: [Pair],
) {
  require waiting.size > 0, is_before(before, season, scorer, level, waiting)
  require after.adds_up(season), after.follows(before), after.is_offered(before, season, waiting[0])
  claim is_before(after, season, scorer, level, waiting[1..])
}

proof fn nothing_is_left(
  draft: Draft,
  season: Season,
  scorer: Scorer,
  parents: [ParentIndex],
  level: Int,
) {
  require is_down_to(draft, season, scorer, level), lists_all(parents, draft.stocks)
  require parents.size < 2 or draft.wanted == 0 or level == no_floor
  require level >= no_floor
  claim draft.adds_up(season), are_in_order(scorer.genetics, scorer.criterion, draft.crosses)
  claim every cross: Cross {
    if is_allowed(season, cross) { is_settled(draft, season, scorer, cross) }
  } by {
    if is_allowed(season, cross)
        and standing(scorer.genetics, scorer.criterion, cross).merit < level {
      merit_is_mutual(
        scorer.criterion,
        scorer.genetics,
        min(cross.seed, cross.donor),
        max(cross.seed, cross.donor),
      )

      // The search only stops early if the plan is full, or at most one parent has any stock.
      prove has_nothing_for(draft, cross)
      cross_is_crowded_out(draft, season, scorer, level, cross)
    }
  }
}
