// Chooses the season's crosses.
import ./ranking { Pair }
import ./season { Cross, ParentIndex, Season, is_on_time, joins }

// `rank` is the pair's position in the ranking, from 0.
pub data Choice { rank: Size, cross: Cross }

// Goes down the ranking, and takes each pair that can still be crossed, until it has `limit`. A
// cross uses one bloom of each parent.
pub fn choose(season: Season, ranked: [Pair], limit: Size?) -> List<Choice> {
  claim every index, parent in season.parents { blooms_used(result, index) <= parent.blooms }
  claim every choice in result { is_allowed(season, choice.cross) }
  claim every choice in result {
    ranked.get(choice.rank) is some(pair) and joins(choice.cross, pair.first, pair.second)
  }

  claim every i in 1..result.size { result[i - 1].rank < result[i].rank }
  claim if limit is some(most) { result.size <= most }

  // Every pair is chosen, or can't be crossed, or has lost its place to pairs that rank above it.
  claim every rank, pair in ranked { is_accounted_for(season, result, limit, rank, pair) }

  var chosen = List<Choice>(), blooms_left = season.parents.map(parent => parent.blooms)
  for rank, pair in ranked {
    invariant blooms_left.size == season.parents.size
    invariant every index, parent in season.parents {
      blooms_left[index] == parent.blooms - blooms_used(chosen, index)
    }

    invariant every choice in chosen { choice.rank < rank }
    invariant every above in 0..rank {
      is_accounted_for(season, chosen, limit, above, ranked[above])
    }

    if chosen.size == limit { break }
    if blooms_left[pair.first] == 0 or blooms_left[pair.second] == 0 { continue }
    :possible(cross) = season.arrange(pair.first, pair.second) else continue
    blooms_left[pair.first] -= 1
    blooms_left[pair.second] -= 1
    chosen.push(Choice { rank, cross })
  }

  chosen
}

spec fn blooms_used(choices: [Choice], parent: Int) -> Int {
  choices.count(choice => choice.cross.seed == parent)
    + choices.count(choice => choice.cross.donor == parent)
}

spec fn is_allowed(season: Season, cross: Cross) -> Bool {
  cross.seed != cross.donor
    and not season.incompatible.has((cross.seed, cross.donor))
    and not season.incompatible.has((cross.donor, cross.seed))
    and is_on_time(season.parents, cross)
}

spec fn is_accounted_for(
  season: Season,
  choices: [Choice],
  limit: Size?,
  rank: Int,
  pair: Pair,
) -> Bool {
  above = choices.filter(choice => choice.rank < rank)
  choices.any(choice => choice.rank == rank)
    or (limit is some(most) and above.size == most)
    or is_used_up(season, above, pair.first)
    or is_used_up(season, above, pair.second)
    or every cross: Cross {
      not (joins(cross, pair.first, pair.second) and is_allowed(season, cross))
    }
}

spec fn is_used_up(season: Season, choices: [Choice], index: ParentIndex) -> Bool {
  season.parents.get(index) is some(parent) and blooms_used(choices, index) == parent.blooms
}
