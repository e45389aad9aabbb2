// A plan while it's being made: the crosses so far, and what they leave for each parent.
part proofs/draft

import ./openings { Openings }
import ./plan { Limits, borne_by, is_allowed, leave_room, sired_by }
import ./ranking { Pair }
import ./season { Cross, Day, Parent, ParentIndex, Season, joins }
import ./stock { Stock, are_left_of, unlimited }

pub type Draft {
  pub readonly crosses: List<Cross>,
  pub readonly stocks: List<Stock>,
  pub readonly wanted: Size,  // How many more crosses it may have.
  pub readonly limits: ProofOnly<Limits>,
}

pub fn Draft.new(season: Season, limits: Limits) -> Draft {
  claim result.adds_up(season), result.crosses.is_empty(), result.limits == limits

  Draft {
    crosses: [],
    stocks: season.parents.map(parent => first_stock(season, parent, limits.per_parent)),
    wanted: limits.crosses else unlimited,
    limits: proof_only(limits),
  }
}

// One that flowers only on days off has nothing, or the search would keep looking for its partners.
fn first_stock(season: Season, parent: Parent, cap: Size?) -> Stock {
  if season.working_days(parent) is none {
    Stock { pods: 0, pollen: 0, crosses: 0 }
  } else {
    Stock.of(parent, cap)
  }
}

// Returns each parent's openings, as its stock is now.
pub fn Draft.openings(self, season: Season) -> List<Openings> {
  claim @is_within(season, result)

  List.filled_by(@stocks.size, at => Openings.of(season, season.parents[at], @stocks[at]))
}

// Adds the pair's cross, in the first direction that can still be made.
pub fn Draft.offer(edit self, season: Season, pair: Pair) {
  proved require @adds_up(season)
  claim @adds_up(season), @follows(old self), @is_offered(old self, season, pair)

  if @wanted == 0 or not @stocks[pair.first].suits(@stocks[pair.second]) { return }
  (seed, donor) = season.usual_way(pair.first, pair.second)
  cross = (@afford(season, seed, donor) else @afford(season, donor, seed)) else return
  @stocks[cross.seed].bear()
  @stocks[cross.donor].give()
  @wanted -= 1
  @crosses.push(cross)
}

fn Draft.afford(self, season: Season, seed: ParentIndex, donor: ParentIndex) -> Cross? {
  if @stocks[seed].pods > 0 and @stocks[donor].pollen > 0 {
    season.cross(seed, donor)
  } else {
    none
  }
}
