// Chooses the season's crosses, and says what a plan has to be.
import ./genetics { Genetics }
import ./ranking { Criterion, Standing }
import ./search
import ./season { Cross, Parent, Season, joins }

// The most crosses that the plan may have, and the most that any one parent may be in.
pub data Limits { crosses: Size? = none, per_parent: Size? = none }

// Returns the plan that going down the ranking of all the pairs would give.
pub fn make(
  season: Season,
  genetics: Genetics,
  criterion: Criterion,
  limits: Limits,
) -> List<Cross> {
  require genetics.genotypes.size == season.parents.size

  claim every index, parent in season.parents {
    can_make(parent, limits, borne_by(result, index), sired_by(result, index))
  }

  claim every cross in result { is_allowed(season, cross) and season.has_best_dates(cross) }

  // Nobody has to come in on a day off.
  claim every cross in result {
    not season.days_off.has(cross.collect_on) and not season.days_off.has(cross.pollinate_on)
  }

  claim every at, cross in result { is_first_way(season, limits, result[..at], cross) }
  claim if limits.crosses is some(most) { result.size <= most }

  // The crosses are in the order of their scores, and no pair is crossed twice.
  claim every j, later in result {
    every earlier in result[..j] {
      ranks_above(genetics, criterion, earlier, later)
        and not joins(earlier, later.seed, later.donor)
    }
  }

  // A cross that could be made is only left out in favor of pairs that rank above it.
  claim every cross: Cross {
    if is_allowed(season, cross) {
      is_made_or_outranked(season, genetics, criterion, limits, result, cross)
    }
  }

  search.find_crosses(season, genetics, criterion, limits)
}

// The claims of `make` that aren't about the ranking.
pub spec fn is_sound(season: Season, limits: Limits, crosses: [Cross]) -> Bool {
  not (limits.crosses is some(most) and crosses.size > most)
    and (every cross in crosses { is_allowed(season, cross) and season.has_best_dates(cross) })
    and (every at, cross in crosses { is_first_way(season, limits, crosses[..at], cross) })
    and every index, parent in season.parents {
      can_make(parent, limits, borne_by(crosses, index), sired_by(crosses, index))
    }
}

pub spec fn standing(genetics: Genetics, criterion: Criterion, cross: Cross) -> Standing {
  (first, second) = (min(cross.seed, cross.donor), max(cross.seed, cross.donor))
  Standing.of(genetics, criterion.merit(genetics, first, second), first, second)
}

pub spec fn ranks_above(genetics: Genetics, criterion: Criterion, a: Cross, b: Cross) -> Bool {
  standing(genetics, criterion, a).is_above(standing(genetics, criterion, b))
}

pub spec fn is_made_or_outranked(
  season: Season,
  genetics: Genetics,
  criterion: Criterion,
  limits: Limits,
  crosses: [Cross],
  cross: Cross,
) -> Bool {
  above = crosses.filter(made => ranks_above(genetics, criterion, made, cross))
  crosses.any(made => joins(made, cross.seed, cross.donor))
    or not leave_room(season, limits, above, cross)
}

pub spec fn borne_by(crosses: [Cross], parent: Int) -> Int {
  crosses.count(cross => cross.seed == parent)
}

pub spec fn sired_by(crosses: [Cross], parent: Int) -> Int {
  crosses.count(cross => cross.donor == parent)
}

// The parent has enough to bear that many crosses, and to give pollen for that many, within
// the cap.
pub spec fn can_make(parent: Parent, limits: Limits, borne: Int, sired: Int) -> Bool {
  if limits.per_parent is some(cap) and borne + sired > cap { return false }
  match parent.pollen_per_bloom {
    some(each_bloom) => borne <= parent.blooms and sired <= parent.blooms * each_bloom
    none => borne + sired <= parent.blooms
  }
}

// After those crosses, the plan and both parents have enough left for this one.
pub spec fn leave_room(season: Season, limits: Limits, crosses: [Cross], cross: Cross) -> Bool {
  seed = season.parents.get(cross.seed) else return false
  donor = season.parents.get(cross.donor) else return false
  limits.crosses != crosses.size
    and can_make(seed, limits, borne_by(crosses, cross.seed) + 1, sired_by(crosses, cross.seed))
    and can_make(donor, limits, borne_by(crosses, cross.donor), sired_by(crosses, cross.donor) + 1)
}

pub spec fn is_allowed(season: Season, cross: Cross) -> Bool {
  cross.seed != cross.donor and season.allows(cross)
}

// Its seed parent opens later, or else on the same day and is listed first.
spec fn is_usual_way(season: Season, cross: Cross) -> Bool {
  seed = season.parents.get(cross.seed) else return false
  donor = season.parents.get(cross.donor) else return false
  seed.first_flower > donor.first_flower
    or (seed.first_flower == donor.first_flower and cross.seed < cross.donor)
}

// A cross is only reversed if the usual way is ruled out, or the `earlier` ones left it no room.
pub spec fn is_first_way(season: Season, limits: Limits, earlier: [Cross], made: Cross) -> Bool {
  is_usual_way(season, made) or every cross: Cross {
    if cross.seed == made.donor and cross.donor == made.seed and is_allowed(season, cross) {
      not leave_room(season, limits, earlier, cross)
    }
  }
}
