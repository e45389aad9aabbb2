// Hands out the pairs of some parents in order of merit, while keeping only a few of them.
//
// Each parent has a floor, and only a pair that reaches both of its parents' floors is kept. No
// pair is missed for as long as the merit is at or above the floor of every parent that still has
// stock. When that stops being so, the parent with the highest floor has its floor lowered.
part proofs/shortlist

import ./backlog { Backlog, is_in }
import ./floors { Effort, no_floor }
import ./genetics { Genetics }
import ./merits { Scorer }
import ./openings { Openings, can_meet }
import ./ranking { Pair, merit_is_mutual }
import ./season { ParentIndex }
import ./sieve { Sieve, keeps }
import ./stock { Stock, can_pair, has_stock, is_live }

// If more than one parent in this many needs its floor lowered, it's quicker to start again.
const parents_per_repair = 64

// A lowered floor leaves this many more pairs for each bloom that's left.
const pairs_per_repaired_bloom = 32

data Floor { parent: ParentIndex, merit: Int }

pub type Shortlist {
  sieve: Sieve,
  floors: List<Floor>,  // With the highest last.
  backlog: Backlog,
  lowest_floor: Int,
  repairs_left: Size,
  pub readonly ceiling: ProofOnly<Int>,  // The merits that are still to come are under this.
}

// With `ended`, it has handed out just the pairs at or above that merit.
pub type Outcome = found | ended(ceiling: Int)

// It leaves out the pairs whose openings don't meet, and those at or above `ceiling`.
pub fn Shortlist.of(
  openings: [Openings],
  genetics: Genetics,
  scorer: Scorer,
  parents: [ParentIndex],
  stocks: [Stock],
  ceiling: Int,
  effort: Effort,
) -> Shortlist {
  proved require scorer.is_of(genetics), lists_all(parents, stocks)
  claim result.is_whole(openings, scorer, stocks), result.ceiling == ceiling

  sieve = Sieve.of(openings, genetics, scorer, parents)
  needs = floors.needs(
    openings,
    parents,
    sieve.estimates(genetics, scorer, effort.reference_size),
    stocks,
    effort,
  )
  (guesses, lowest_floor) = floors.guess(needs, effort, ceiling)

  bands = sieve.pairs_above(scorer, guesses, ceiling)
  spec kept = bands
  backlog = Backlog.of(bands)
  var by_merit =
    List.filled_by(parents.size, at => Floor { parent: parents[at], merit: guesses[at] })
  spec listed = by_merit
  by_merit.sort_by_int(floor => floor.merit)
  repairs_left = 1 + parents.size / parents_per_repair
  shortlist = Shortlist {
    sieve,
    floors: by_merit,
    backlog,
    lowest_floor,
    repairs_left,
    ceiling: proof_only(ceiling),
  }

  proof sieved_pairs_are_whole(shortlist, openings, scorer, stocks, listed, kept)
  shortlist
}

// Sets `tied` to the pairs that have the next merit, and whose stocks still suit each other. A
// pair may be there twice, if both its floors were lowered.
pub fn Shortlist.next(
  edit self,
  openings: [Openings],
  genetics: Genetics,
  scorer: Scorer,
  stocks: [Stock],
  edit tied: List<Pair>,
) -> Outcome {
  proved require scorer.is_of(genetics), @is_whole(openings, scorer, stocks)
  claim if result is :found {
    @is_whole(openings, scorer, stocks) and @ceiling < old @ceiling
  }

  // No pair that could be crossed is passed over on the way down.
  claim if result is :found {
    every pair: Pair {
      tied.has(pair)
        == (is_open(openings, scorer, stocks, pair) and @ceiling <= pair.merit < old @ceiling)
    }
  }

  claim if result is :found {
    every pair in tied { pair.merit == @ceiling }
  }

  claim if result is :ended(lowest) {
    lowest <= old @ceiling and every pair: Pair {
      not (is_open(openings, scorer, stocks, pair) and lowest <= pair.merit < old @ceiling)
    }
  }

  loop {
    invariant @is_whole(openings, scorer, stocks), @ceiling == old @ceiling

    floor = @floors.last() else return :ended(no_floor)
    if stocks[floor.parent].is_spent() {
      @floors.pop()
      continue
    }

    highest = @backlog.next_merit(stocks)
    if highest is some(merit) and merit >= floor.merit {
      tied.clear()
      @backlog.move_tied(merit, stocks, edit tied)
      @ceiling = proof_only(merit)
      return :found
    }

    // Many parents share the lowest floor, so there's no use in lowering it for one.
    if floor.merit <= @lowest_floor or @repairs_left == 0 { return :ended(floor.merit) }
    @lower_highest_floor(openings, genetics, scorer, stocks)
  }
}

fn Shortlist.lower_highest_floor(
  edit self,
  openings: [Openings],
  genetics: Genetics,
  scorer: Scorer,
  stocks: [Stock],
) {
  proved require scorer.is_of(genetics), @is_whole(openings, scorer, stocks)
  claim @is_whole(openings, scorer, stocks), @ceiling == old @ceiling

  Floor { parent, merit: old_floor } = @floors.pop() else panic("a parent is at its floor")
  var pairs = @sieve.pairs_of(openings, genetics, scorer, parent, stocks, old_floor)
  spec under = pairs
  pairs.sort_by_int(pair => pair.merit)
  merit = pairs.get(
    pairs.size - pairs_per_repaired_bloom * min(stocks[parent].room(), pairs.size + 1)
  )?.merit else no_floor

  @backlog.add(at_or_above(pairs, merit))
  insert_floor(edit @floors, Floor { parent, merit })
  @repairs_left -= 1
  proof floor_is_lowered(old self, self, openings, scorer, stocks, under, Floor { parent, merit })
}

fn at_or_above(pairs: [Pair], merit: Int) -> [Pair] {
  proved require pairs.sorted((a, b) => a.merit < b.merit)
  claim every pair: Pair {
    result.has(pair) == (pairs.has(pair) and pair.merit >= merit)
  }

  pairs[pairs.partition_point(pair => pair.merit < merit)..]
}

fn insert_floor(edit floors: List<Floor>, floor: Floor) {
  proved require is_rising(floors)
  claim is_rising(floors),
    every one: Floor { floors.has(one) == (one == floor or (old floors).has(one)) }

  floors.insert(floors.partition_point(other => other.merit < floor.merit), floor)
}
