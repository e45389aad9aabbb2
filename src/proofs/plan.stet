part of plan

proof fn next_pair_has_blooms(pairs: [Pair], at: Size) {
  require at < pairs.size
  claim every parent in [pairs[at].first, pairs[at].second] {
    blooms_taken(pairs[..at], parent) < blooms_taken(pairs, parent)
  }
}

spec fn are_crosses_of(
  genetics: Genetics,
  criterion: Criterion,
  pairs: [Pair],
  crosses: [Cross],
) -> Bool {
  crosses.size == pairs.size and every at, pair in pairs {
    joins(crosses[at], pair.first, pair.second) and criterion.rates(genetics, pair)
  }
}

proof fn crosses_follow_pairs(
  genetics: Genetics,
  criterion: Criterion,
  pairs: [Pair],
  crosses: [Cross],
) {
  require are_crosses_of(genetics, criterion, pairs, crosses)
  claim every parent: ParentIndex {
    blooms_used_by(crosses, parent) == blooms_taken(pairs, parent)
  }

  claim every at, cross in crosses {
    criterion.merit(genetics, cross.seed, cross.donor) == pairs[at].merit
  }
}

proof fn one_cross_is_settled(
  season: Season,
  genetics: Genetics,
  criterion: Criterion,
  limit: Size?,
  pairs: [Pair],
  crosses: [Cross],
  cross: Cross,
) {
  require genetics.genotypes.size == season.parents.size, is_allowed(season, cross)
  require are_crosses_of(genetics, criterion, pairs, crosses), pairs.size < unlimited
  require every pair: Pair {
    if criterion.rates(genetics, pair) {
      is_settled(season, genetics, pairs, limit else unlimited, pair)
    }
  }

  claim is_made_or_outranked(season, genetics, criterion, limit, crosses, cross)

  crosses_follow_pairs(genetics, criterion, pairs, crosses)
  merit_is_mutual(criterion, genetics, cross.seed, cross.donor)
  pair = Pair {
    first: min(cross.seed, cross.donor),
    second: max(cross.seed, cross.donor),
    merit: criterion.merit(genetics, cross.seed, cross.donor),
  }

  prove is_settled(season, genetics, pairs, limit else unlimited, pair)
  prove every at, made in crosses {
    ranks_above(genetics, criterion, made, cross) == ranking.outranks(genetics, pairs[at], pair)
  }
}
