// Finds the pairs that a plan would take from the whole ranking, without storing or sorting it.
//
// It goes down a shortlist, which is complete for as long as the merit is at or above the floor of
// every parent that still has blooms. If that's not far enough, it makes another for those parents.
import parallel
import ./floors { Budget, no_floor }
import ./genetics { Genetics }
import ./merits { Scorer }
import ./ranking { Criterion, Pair, merit_of_shares }
import ./season { ParentIndex, Season }
import ./shortlist { Shortlist, Span }

// A plan with a limit seldom goes further down the ranking than this many pairs for each cross.
const depth_per_cross = 500

type Search { blooms_left: List<Size>, wanted: Size, taken: List<Pair> = [] }

// Returns the pairs with the best first. `pairs_per_parent` sets the size of the first shortlist.
pub fn find_crosses(
  season: Season,
  genetics: Genetics,
  criterion: Criterion,
  limit: Size?,
  pairs_per_parent: Size = 32,
) -> List<Pair> {
  require 1 <= pairs_per_parent <= 1000

  scorer = Scorer.new(genetics, criterion)
  pair_count = ranking.pair_count(season.parents.size)
  var search = Search {
    blooms_left: season.parents.map(parent => parent.blooms),
    wanted: min(limit else pair_count, pair_count),
  }

  var parents = in_scoring_order(season, genetics, criterion), ceiling = Int.max_value(), scale = 1
  loop {
    parents.retain(parent => search.blooms_left[parent] > 0)
    if parents.size < 2 or search.wanted == 0 or ceiling == no_floor { return search.taken }
    budget = Budget {
      pairs: scale * pairs_per_parent * parents.size,
      depth: scale * depth_per_cross * min(search.wanted, parents.size * parents.size),
    }

    shortlist = Shortlist.of(season, genetics, scorer, parents, ceiling, budget)
    ceiling = search.go_down(season, genetics, shortlist)
    scale *= 2
  }
}

// Potential has no cheap bound, so only dates can rule out a tile. For the rest, strength can.
fn in_scoring_order(season: Season, genetics: Genetics, criterion: Criterion) -> List<ParentIndex> {
  var parents = List.filled_by(season.parents.size, parent => u32(parent))
  if criterion is :potential {
    parents.sort_by_int(parent => Span.of(season, parent).last)
    parents.sort_by_int(parent => Span.of(season, parent).first)
  } else {
    merits = genetics.genotypes.map(one => merit_of_shares(criterion, one.share, one.share))
    parents.sort_by_int(parent => -merits[parent])
  }

  parents
}

// Returns the next ceiling. Every pair at or above it has been taken, or never can be.
fn Search.go_down(edit self, season: Season, genetics: Genetics, shortlist: Shortlist) -> Int {
  var floors_left = shortlist.floors[..], rest = shortlist.pairs[..], tied = List<Pair>()
  loop {
    live = floors_left.find_where(floor => @blooms_left[floor.parent] > 0) else return no_floor
    floors_left = floors_left[live..]
    floor = floors_left[0].merit
    if @wanted == 0 or rest.is_empty() or rest[0].merit < floor { return floor }

    merit = rest[0].merit
    count = rest.find_where(pair => pair.merit != merit) else rest.size
    tied.clear()
    for pair in rest[..count] {
      if @has_blooms(pair) { tied.push(pair) }
    }

    rest = rest[count..]
    parallel.sort_with(edit tied, (a, b) => ranking.wins_tie(genetics, a, b))
    for pair in tied { @offer(season, pair) }
  }
}

fn Search.has_blooms(self, pair: Pair) -> Bool {
  (@blooms_left[pair.first] > 0) & (@blooms_left[pair.second] > 0)
}

fn Search.offer(edit self, season: Season, pair: Pair) {
  if @wanted == 0 or not @has_blooms(pair) { return }
  if season.arrange(pair.first, pair.second) is not :possible(_) { return }
  @blooms_left[pair.first] -= 1
  @blooms_left[pair.second] -= 1
  @wanted -= 1
  @taken.push(pair)
}
