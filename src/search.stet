// Finds the pairs that a plan would take from the whole ranking, without storing or sorting it.
//
// It goes down a shortlist. If that ends too soon, it makes a longer one for the parents that still
// have blooms.
import parallel
import ./floors { Effort, no_floor }
import ./genetics { Genetics }
import ./marks { Marks }
import ./merits { Scorer }
import ./ranking { Criterion, Pair, merit_of_shares }
import ./season { ParentIndex, Season }
import ./shortlist { Shortlist }

// A plan with a limit seldom goes further down the ranking than this many pairs for each cross.
const depth_per_cross = 500

type Search { blooms_left: List<Size>, wanted: Size, marks: Marks, taken: List<Pair> = [] }

// Returns the pairs with the best first. `pairs_per_bloom` sets the size of the first shortlist.
pub fn find_crosses(
  season: Season,
  genetics: Genetics,
  criterion: Criterion,
  limit: Size?,
  pairs_per_bloom: Size = 5,
) -> List<Pair> {
  require 1 <= pairs_per_bloom <= 1000

  pair_count = ranking.pair_count(season.parents.size)
  var search = Search {
    blooms_left: season.parents.map(parent => parent.blooms),
    wanted: min(limit else pair_count, pair_count),
    marks: Marks.of(season),
  }

  // The fewer pairs are wanted, the looser a bound can be and still rule out most of the rest.
  slack = if is_deep(season.parents.size, search.wanted) { 0.3 } else { 1.0 }
  scorer = Scorer.new(genetics, criterion, slack)

  var parents = in_scoring_order(season, genetics, criterion), ceiling = Int.max_value(), scale = 1
  loop {
    parents.retain(parent => search.blooms_left[parent] > 0)
    if parents.size < 2 or search.wanted == 0 or ceiling == no_floor { return search.taken }
    effort = effort_for(parents.size, search.wanted, pairs_per_bloom, scale)
    var shortlist =
      Shortlist.of(season, genetics, scorer, parents, search.blooms_left, ceiling, effort)
    ceiling = search.go_down(season, genetics, scorer, edit shortlist)
    scale *= 2
  }
}

// Says whether the plan will go far down the ranking, and use many of the parents.
fn is_deep(parent_count: Size, wanted: Size) -> Bool { wanted > parent_count / 5 }

// `scale` doubles with each shortlist, so in the end one has every pair.
fn effort_for(parent_count: Size, wanted: Size, pairs_per_bloom: Size, scale: Size) -> Effort {
  most_depth = scale * depth_per_cross * min(wanted, parent_count * parent_count)
  Effort {
    pairs_per_bloom: scale * pairs_per_bloom,
    least_depth: scale * parent_count,
    most_depth,
    // Good estimates only pay for themselves in a deep plan.
    reference_size: if is_deep(parent_count, wanted) { 128 } else { 32 },
  }
}

// Potential has no cheap bound, so only dates can rule out a tile. For the rest, strength can.
fn in_scoring_order(season: Season, genetics: Genetics, criterion: Criterion) -> List<ParentIndex> {
  var parents = List.filled_by(season.parents.size, parent => u32(parent))
  if criterion is :potential {
    parents.sort_by_int(parent => season.span(parent).last)
    parents.sort_by_int(parent => season.span(parent).first)
  } else {
    merits = genetics.genotypes.map(one => merit_of_shares(criterion, one.share, one.share))
    parents.sort_by_int(parent => -merits[parent])
  }

  parents
}

// Returns the next ceiling. Every pair at or above it has been taken, or never can be.
fn Search.go_down(
  edit self,
  season: Season,
  genetics: Genetics,
  scorer: Scorer,
  edit shortlist: Shortlist,
) -> Int {
  var tied = List<Pair>()
  while @wanted > 0 {
    if shortlist.next(season, genetics, scorer, @blooms_left, edit tied) is :ended(ceiling) {
      return ceiling
    }

    if tied.size > 1 {
      parallel.sort_with(edit tied, (a, b) => ranking.wins_tie(genetics, a, b))
      tied.dedup()
    }

    for pair in tied { @offer(season, pair) }
  }

  no_floor
}

// A shortlist only has pairs whose dates agree.
fn Search.offer(edit self, season: Season, pair: Pair) {
  if @wanted == 0 or min(@blooms_left[pair.first], @blooms_left[pair.second]) == 0 { return }
  if @marks.has(season, pair) { return }
  @blooms_left[pair.first] -= 1
  @blooms_left[pair.second] -= 1
  @wanted -= 1
  @taken.push(pair)
}
