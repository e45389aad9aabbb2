// Guesses how far down the ranking each parent will have to go to use up its blooms.
//
// The strongest parents take each other, so a parent can only count on partners that are weaker
// than itself. Its floor is set to leave it a few of those for each bloom. A bad guess costs the
// search time, but can't change the plan.
import parallel
import random
import ./merits { Estimate }
import ./openings { Openings }
import ./season { ParentIndex }
import ./stock { Stock }

// A floor that every pair is above.
pub const no_floor = Int.min_value()

// A parent, and about how many of its pairs with weaker parents should be above its floor.
pub data Need { estimate: Estimate, partners: Size }

// How many pairs to keep, and how hard to try at guessing which.
pub data Effort {
  pairs_per_bloom: Size,
  // Every floor is between the merits that about this many pairs are above.
  least_depth: Size,
  most_depth: Size,
  reference_size: Size,  // How many others each parent is tried with, to estimate its strength.
}

// A parent is given pairs as if it had this many more blooms, since luck matters most with few.
const spare_blooms = 4

// Few parents get to use more pollen than this. Counting all that they have could keep every pair.
const most_pollen_counted = 64

// `estimates` is in the order of `parents`.
pub fn needs(
  openings: [Openings],
  parents: [ParentIndex],
  estimates: [Estimate],
  stocks: [Stock],
  effort: Effort,
) -> List<Need> {
  claim result.size == parents.size

  others = evenly_spaced(parents, 32).map(parent => openings[parent])
  parallel.filled_by(parents.size, at => {
    (own, stock) = (openings[parents[at]], stocks[parents[at]])
    in_season = max(1, others.count(other => own.meet(other)))
    crosses = min(stock.room(), stock.pods + most_pollen_counted)
    wanted = effort.pairs_per_bloom * (min(crosses, parents.size) + spare_blooms)
    Need { estimate: estimates[at], partners: min(wanted * others.size / in_season, parents.size) }
  })
}

pub fn evenly_spaced(parents: [ParentIndex], most: Size) -> List<ParentIndex> {
  count = min(most, parents.size)
  List.filled_by(count, k => parents[(2 * k + 1) * parents.size / (2 * count)])
}

// Returns each parent's floor, and the lowest that one could have. Pairs at or above `ceiling`
// don't count, and each floor is below it.
pub fn guess(needs: [Need], effort: Effort, ceiling: Int) -> (List<Int>, Int) {
  claim result.0.size == needs.size, every floor in result.0 { floor <= ceiling }

  sample = sampled_merits(needs, ceiling)
  pairs_per_draw = max(1, needs.size / 2)
  highest = sample.get(effort.least_depth / pairs_per_draw) else no_floor
  lowest = min(highest, sample.get(effort.most_depth / pairs_per_draw) else no_floor)

  var order = List.filled_by(needs.size, at => u32(at))
  order.sort_by_int(at => needs[at].estimate.strength)
  most_partners = needs.map(need => need.partners).max() else 0

  // It has the greatest `as_partner` of the parents so far, in rising order.
  var weaker = List<Int>(), floors = List.filled(needs.size, lowest)
  for at in order {
    Need { estimate, partners } = needs[at]
    if weaker.get(weaker.size - partners) is some(partner) {
      floors[at] = Int(min(max(i128(estimate.strength) + partner, lowest), highest))
    }

    var place = weaker.size
    if weaker.get(place - most_partners) is some(last) and last >= estimate.as_partner { continue }
    if weaker.last() is some(top) and top > estimate.as_partner {
      start = max(0, place - most_partners)
      place = start + weaker[start..].partition_point(other => other < estimate.as_partner)
    }

    weaker.insert(place, estimate.as_partner)
  }

  (floors, lowest)
}

// Returns a guess at the merit of one pair for each parent, with the highest first.
fn sampled_merits(needs: [Need], ceiling: Int) -> List<Int> {
  claim every merit in result { merit < ceiling }

  var rng = random.new(0), merits = List<Int>()
  for need in needs {
    partner = needs[rng.below(needs.size)]
    merit = Int.of(i128(need.estimate.strength) + partner.estimate.as_partner) else continue
    if merit < ceiling { merits.push(merit) }
  }

  merits.sort_by_int(merit => ~merit)
  merits
}
