// Hands out the pairs of some parents in order of merit, while keeping only a few of them.
//
// Each parent has a floor, and only a pair that reaches both of its parents' floors is kept. No
// pair is missed for as long as the merit is at or above the floor of every parent that still has
// blooms. When that stops being so, the parent with the highest floor has its floor lowered.
import ./backlog { Backlog }
import ./floors { Effort, no_floor }
import ./genetics { Genetics }
import ./merits { Scorer }
import ./ranking { Pair }
import ./season { ParentIndex, Season }
import ./sieve { Sieve }

// If more than one parent in this many needs its floor lowered, it's quicker to start again.
const parents_per_repair = 64

// A lowered floor leaves this many more pairs for each bloom that's left.
const pairs_per_repaired_bloom = 32

data Floor { parent: ParentIndex, merit: Int }

pub type Shortlist {
  sieve: Sieve,
  floors: List<Floor>,  // With the highest last.
  backlog: Backlog,
  lowest_floor: Int,
  repairs_left: Size,
}

// With `ended`, it has handed out just the pairs at or above that merit.
pub type Outcome = found | ended(ceiling: Int)

// It leaves out the pairs whose dates don't agree, and those at or above `ceiling`.
pub fn Shortlist.of(
  season: Season,
  genetics: Genetics,
  scorer: Scorer,
  parents: [ParentIndex],
  blooms: [Size],
  ceiling: Int,
  effort: Effort,
) -> Shortlist {
  sieve = Sieve.of(season, genetics, scorer, parents)
  needs = floors.needs(
    season,
    parents,
    sieve.estimates(genetics, scorer, effort.reference_size),
    blooms,
    effort,
  )
  (guesses, lowest_floor) = floors.guess(needs, effort, ceiling)

  backlog = Backlog.of(sieve.pairs_above(scorer, guesses, ceiling))
  var by_merit =
    List.filled_by(parents.size, at => Floor { parent: parents[at], merit: guesses[at] })
  by_merit.sort_by_int(floor => floor.merit)
  repairs_left = 1 + parents.size / parents_per_repair
  Shortlist { sieve, floors: by_merit, backlog, lowest_floor, repairs_left }
}

// Sets `tied` to the pairs that have the next merit, and whose parents both still have blooms. A
// pair may be there twice, if both its floors were lowered.
pub fn Shortlist.next(
  edit self,
  season: Season,
  genetics: Genetics,
  scorer: Scorer,
  blooms: [Size],
  edit tied: List<Pair>,
) -> Outcome {
  loop {
    floor = @floors.last() else return :ended(no_floor)
    if blooms[floor.parent] == 0 {
      @floors.pop()
      continue
    }

    if @backlog.next_merit(blooms) is some(merit) and merit >= floor.merit {
      tied.clear()
      @backlog.move_tied(merit, blooms, edit tied)
      return :found
    }

    // Many parents share the lowest floor, so there's no use in lowering it for one.
    if floor.merit <= @lowest_floor or @repairs_left == 0 { return :ended(floor.merit) }
    @lower_highest_floor(season, genetics, scorer, blooms)
  }
}

fn Shortlist.lower_highest_floor(
  edit self,
  season: Season,
  genetics: Genetics,
  scorer: Scorer,
  blooms: [Size],
) {
  Floor { parent, merit: old_floor } = @floors.pop() else panic("a parent is at its floor")
  var pairs = @sieve.pairs_of(season, genetics, scorer, parent, blooms, old_floor)
  pairs.sort_by_int(pair => pair.merit)
  merit = pairs.get(
    pairs.size - pairs_per_repaired_bloom * min(blooms[parent], pairs.size + 1)
  )?.merit else no_floor

  @backlog.add(pairs[pairs.partition_point(pair => pair.merit < merit)..])
  @floors.insert(@floors.partition_point(floor => floor.merit < merit), Floor { parent, merit })
  @repairs_left -= 1
}
