// Guesses how far down the ranking each parent will have to go to use up its blooms.
//
// The best parents take each other, so a parent ends up with partners about as strong as itself.
// Its floor is therefore twice its own strength, moved by a margin that's the same for everyone.
// A bad guess costs the search time, but can't change the plan.
import parallel
import ./bit_panels { panel_size }
import ./merits { Group, Scorer }

// A floor that every pair is above.
pub const no_floor = Int.min_value()

// About how many pairs should be above their floors, and how far down the ranking any floor can be.
pub data Budget { pairs: Size, depth: Size }

// One pair's merit, and how far half of that is above the greater of its parents' strengths.
data Draw { merit: Int, margin: Int }

const draws_per_parent = 2

// Returns the floors by group and member. A parent's strength is its mean merit with `reference`.
// Pairs at or above `ceiling` don't count, and each floor is below it.
pub fn guess(
  scorer: Scorer,
  groups: [Group],
  reference: Group,
  ceiling: Int,
  budget: Budget,
) -> List<List<Int>> {
  var tile = [[0; panel_size]; panel_size]
  scorer.fill(reference, reference, edit tile)
  count = reference.parents.size
  reference_strengths = tile[..count].map(row => mean(row[..count]))

  trials = parallel.map(groups, group => try_out(scorer, group, reference, reference_strengths))
  draws = trials.flat_map(trial => trial.draws.filter(draw => draw.merit < ceiling))
  parent_count = groups.sum(group => group.parents.size)
  pairs_per_draw = max(1, parent_count / (2 * draws_per_parent))
  (by_merit, by_margin) = parallel.both_complete(
    () => descending(draws.map(draw => draw.merit)),
    () => descending(draws.map(draw => draw.margin)),
  )

  // No floor is above `highest`, so however bad the guess is, the search gets that far.
  highest = by_merit.get(budget.pairs / 8 / pairs_per_draw) else no_floor
  lowest = min(highest, by_merit.get(budget.depth / pairs_per_draw) else no_floor)
  margin = by_margin.get(budget.pairs / pairs_per_draw)
  trials.map(trial => trial.strengths.map(strength => {
    found = margin else return lowest
    Int(min(max(2 * (i128(strength) + found), lowest), highest))
  }))
}

data Trial { strengths: List<Int>, draws: List<Draw> }

fn try_out(scorer: Scorer, group: Group, reference: Group, reference_strengths: [Int]) -> Trial {
  var tile = [[0; panel_size]; panel_size], trial = Trial { strengths: [], draws: [] }
  scorer.fill(group, reference, edit tile)
  count = reference.parents.size
  for row in 0..group.parents.size {
    strength = mean(tile[row][..count])
    trial.strengths.push(strength)
    for draw in 0..draws_per_parent {
      column = (row * draws_per_parent + draw) % count
      merit = tile[row][column]
      margin = merit / 2 - max(strength, reference_strengths[column])
      trial.draws.push(Draw { merit, margin })
    }
  }

  trial
}

// Merits can be too large to add up in an Int.
fn mean(merits: [Int]) -> Int { Int(merits.sum(merit => i128(merit)) / merits.size) }

fn descending(take numbers: List<Int>) -> List<Int> {
  numbers.sort_by_int(number => -number)
  numbers
}
