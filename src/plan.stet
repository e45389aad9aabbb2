// Chooses the season's crosses.
part proofs/plan

import ./genetics { Genetics }
import ./ranking { Criterion, Pair, Standing, merit_is_mutual }
import ./search { blooms_taken, is_feasible, is_settled, unlimited }
import ./season { Cross, ParentIndex, Season, is_on_time, joins }

// `rank` is the pair's position in the ranking, from 0.
pub data Choice { rank: Size, cross: Cross }

// Returns the plan that going down the ranking of all the pairs would give.
pub fn make(season: Season, genetics: Genetics, criterion: Criterion, limit: Size?) -> List<Cross> {
  require genetics.genotypes.size == season.parents.size

  claim every index, parent in season.parents { blooms_used_by(result, index) <= parent.blooms }
  claim every cross in result { is_allowed(season, cross) and is_freshest(season, cross) }
  claim if limit is some(most) { result.size <= most }

  // The crosses are in the order of their scores, and no pair is crossed twice.
  claim every j, later in result {
    every earlier in result[..j] {
      ranks_above(genetics, criterion, earlier, later)
        and not joins(earlier, later.seed, later.donor)
    }
  }

  // A pair that could be crossed is only left out in favor of pairs that rank above it.
  claim every cross: Cross {
    if is_allowed(season, cross) {
      is_made_or_outranked(season, genetics, criterion, limit, result, cross)
    }
  }

  // `choose` checks each pair again, and arranges its dates.
  found = search.find_crosses(season, genetics, criterion, limit)
  crosses = choose(season, found, limit).map(choice => choice.cross)
  proof crosses_follow_pairs(genetics, criterion, found, crosses)
  prove every cross: Cross {
    if is_allowed(season, cross) {
      is_made_or_outranked(season, genetics, criterion, limit, crosses, cross)
    }
  } by {
    one_cross_is_settled(season, genetics, criterion, limit, found, crosses, cross)
  }

  crosses
}

spec fn ranks_above(genetics: Genetics, criterion: Criterion, a: Cross, b: Cross) -> Bool {
  own = Standing.of(genetics, criterion.merit(genetics, a.seed, a.donor), a.seed, a.donor)
  other = Standing.of(genetics, criterion.merit(genetics, b.seed, b.donor), b.seed, b.donor)
  own.is_above(other)
}

spec fn is_made_or_outranked(
  season: Season,
  genetics: Genetics,
  criterion: Criterion,
  limit: Size?,
  crosses: [Cross],
  cross: Cross,
) -> Bool {
  crosses.any(made => joins(made, cross.seed, cross.donor))
    or (limit == crosses.size
      and crosses.all(made => ranks_above(genetics, criterion, made, cross)))
    or is_used_up_above(season, genetics, criterion, crosses, cross.seed, cross)
    or is_used_up_above(season, genetics, criterion, crosses, cross.donor, cross)
}

spec fn blooms_used_by(crosses: [Cross], parent: Int) -> Int {
  crosses.count(cross => cross.seed == parent) + crosses.count(cross => cross.donor == parent)
}

// All the parent's blooms go to crosses that rank above that one.
spec fn is_used_up_above(
  season: Season,
  genetics: Genetics,
  criterion: Criterion,
  crosses: [Cross],
  parent: ParentIndex,
  cross: Cross,
) -> Bool {
  season.parents.get(parent)?.blooms == blooms_used_by(crosses, parent) and every made in crosses {
    if made.seed == parent or made.donor == parent { ranks_above(genetics, criterion, made, cross) }
  }
}

// Goes down the ranking, and takes each pair that can still be crossed, until it has `limit`. A
// cross uses one bloom of each parent.
pub fn choose(season: Season, ranked: [Pair], limit: Size?) -> List<Choice> {
  claim every index, parent in season.parents { blooms_used(result, index) <= parent.blooms }
  claim every choice in result { is_allowed(season, choice.cross) }
  claim every choice in result { is_freshest(season, choice.cross) }
  claim every choice in result {
    ranked.get(choice.rank) is some(pair) and joins(choice.cross, pair.first, pair.second)
  }

  claim every i in 1..result.size { result[i - 1].rank < result[i].rank }
  claim if limit is some(most) { result.size <= most }

  // Every pair is chosen, or can't be crossed, or has lost its place to pairs that rank above it.
  claim every rank, pair in ranked { is_accounted_for(season, result, limit, rank, pair) }

  // If a plan could have them all, it does.
  claim if is_feasible(season, ranked, limit) {
    result.size == ranked.size and every at, choice in result { choice.rank == at }
  }

  var chosen = List<Choice>(), blooms_left = season.parents.map(parent => parent.blooms)
  for rank, pair in ranked {
    invariant blooms_left.size == season.parents.size
    invariant every index, parent in season.parents {
      blooms_left[index] == parent.blooms - blooms_used(chosen, index)
    }

    invariant every choice in chosen { choice.rank < rank }
    invariant if is_feasible(season, ranked, limit) {
      chosen.size == rank
        and (every at, choice in chosen { choice.rank == at })
        and every index in 0..season.parents.size {
          blooms_used(chosen, index) == blooms_taken(ranked[..rank], index)
        }
    }

    invariant every above in 0..rank {
      is_accounted_for(season, chosen, limit, above, ranked[above])
    }

    proof next_pair_has_blooms(ranked, rank)
    if chosen.size == limit { break }
    if blooms_left[pair.first] == 0 or blooms_left[pair.second] == 0 { continue }
    :possible(cross) = season.arrange(pair.first, pair.second) else continue
    blooms_left[pair.first] -= 1
    blooms_left[pair.second] -= 1
    chosen.push(Choice { rank, cross })
  }

  chosen
}

spec fn blooms_used(choices: [Choice], parent: Int) -> Int {
  choices.count(choice => choice.cross.seed == parent)
    + choices.count(choice => choice.cross.donor == parent)
}

spec fn is_allowed(season: Season, cross: Cross) -> Bool {
  cross.seed != cross.donor
    and not season.incompatible.has((cross.seed, cross.donor))
    and not season.incompatible.has((cross.donor, cross.seed))
    and is_on_time(season.parents, cross)
}

// No other dates for those two parents would store the pollen for less time.
spec fn is_freshest(season: Season, chosen: Cross) -> Bool {
  every cross: Cross {
    if joins(cross, chosen.seed, chosen.donor) and is_on_time(season.parents, cross) {
      chosen.pollinate_on - chosen.collect_on <= cross.pollinate_on - cross.collect_on
    }
  }
}

spec fn is_accounted_for(
  season: Season,
  choices: [Choice],
  limit: Size?,
  rank: Int,
  pair: Pair,
) -> Bool {
  above = choices.filter(choice => choice.rank < rank)
  choices.any(choice => choice.rank == rank)
    or (limit is some(most) and above.size == most)
    or is_used_up(season, above, pair.first)
    or is_used_up(season, above, pair.second)
    or every cross: Cross {
      not (joins(cross, pair.first, pair.second) and is_allowed(season, cross))
    }
}

spec fn is_used_up(season: Season, choices: [Choice], index: ParentIndex) -> Bool {
  season.parents.get(index) is some(parent) and blooms_used(choices, index) == parent.blooms
}
