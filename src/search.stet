// Finds the crosses that a plan would take from the whole ranking, without storing or sorting it.
//
// It goes down a shortlist. If that ends too soon, it makes a longer one for the parents that still
// have stock.
part proofs/search

import parallel
import ./draft { Draft }
import ./floors { Effort, no_floor }
import ./genetics { Genetics }
import ./merits { Scorer }
import ./openings { Openings }
import ./plan { Limits, is_allowed, is_made_or_outranked, ranks_above, standing }
import ./ranking {
  Standing, Criterion, Pair, is_ranked, merit_is_mutual, merit_of_shares, outranks,
}
import ./season { Cross, ParentIndex, Season, joins }
import ./shortlist { Shortlist, is_open, lists_all }
import ./stock { unlimited }

// A plan with a limit seldom goes further down the ranking than this many pairs for each cross.
const depth_per_cross = 500

// Returns the crosses with the best first. `pairs_per_bloom` sets the size of the first shortlist.
pub fn find_crosses(
  season: Season,
  genetics: Genetics,
  criterion: Criterion,
  limits: Limits,
  pairs_per_bloom: Size = 5,
) -> List<Cross> {
  require 1 <= pairs_per_bloom <= 1000, genetics.genotypes.size == season.parents.size
  claim plan.is_sound(season, limits, result), are_in_order(genetics, criterion, result)
  claim every cross: Cross {
    if is_allowed(season, cross) {
      is_made_or_outranked(season, genetics, criterion, limits, result, cross)
    }
  }

  var draft = Draft.new(season, limits)

  // The fewer pairs are wanted, the looser a bound can be and still rule out most of the rest.
  slack = if is_deep(season.parents.size, draft.wanted) { 0.3 } else { 1.0 }
  scorer = Scorer.new(genetics, criterion, slack)

  var parents = in_scoring_order(season, genetics, criterion), ceiling = Int.max_value(), scale = 1
  proof nothing_is_taken(draft, season, scorer)
  loop {
    // Every pair at or above the ceiling is settled, and no parent that has stock was dropped.
    invariant is_down_to(draft, season, scorer, ceiling), lists_all(parents, draft.stocks)

    parents.retain(parent => not draft.stocks[parent].is_spent())
    if parents.size < 2 or draft.wanted == 0 or ceiling == no_floor {
      proof nothing_is_left(draft, season, scorer, parents, ceiling)
      return draft.crosses
    }

    // A tile isn't scored if all its parents have only pollen left, or only pods.
    parents.sort_by_int(parent => draft.stocks[parent].leaning())

    effort = effort_for(parents.size, draft.wanted, pairs_per_bloom, scale)
    openings = draft.openings(season)
    var shortlist = Shortlist.of(openings, genetics, scorer, parents, draft.stocks, ceiling, effort)
    ceiling = go_down(edit draft, season, openings, genetics, scorer, edit shortlist)
    scale *= 2
  }
}

// Says whether the plan will go far down the ranking, and use many of the parents.
fn is_deep(parent_count: Size, wanted: Size) -> Bool { wanted > parent_count / 5 }

// `scale` doubles with each shortlist, so in the end one has every pair.
fn effort_for(parent_count: Size, wanted: Size, pairs_per_bloom: Size, scale: Size) -> Effort {
  most_depth = scale * depth_per_cross * min(wanted, ranking.pair_count(parent_count))
  Effort {
    pairs_per_bloom: scale * pairs_per_bloom,
    least_depth: scale * parent_count,
    most_depth,
    // Good estimates only pay for themselves in a deep plan.
    reference_size: if is_deep(parent_count, wanted) { 128 } else { 32 },
  }
}

// Potential has no cheap bound, so only dates can rule out a tile. For the rest, strength can.
fn in_scoring_order(season: Season, genetics: Genetics, criterion: Criterion) -> List<ParentIndex> {
  claim every parent: ParentIndex {
    if parent < season.parents.size { result.has(parent) }
  }

  var parents = List.filled_by(season.parents.size, parent => u32(parent))
  if criterion is :potential {
    parents.sort_by_int(parent => season.parents[parent].span().last)
    parents.sort_by_int(parent => season.parents[parent].span().first)
  } else {
    merits = genetics.genotypes.map(one => merit_of_shares(criterion, one.share, one.share))
    parents.sort_by_int(parent => -merits[parent])
  }

  parents
}

// Returns the next ceiling. Every pair at or above it has been taken, or never can be.
fn go_down(
  edit draft: Draft,
  season: Season,
  openings: [Openings],
  genetics: Genetics,
  scorer: Scorer,
  edit shortlist: Shortlist,
) -> Int {
  proved require scorer.is_of(genetics), shortlist.is_whole(openings, scorer, draft.stocks)
  proved require is_down_to(draft, season, scorer, shortlist.ceiling),
    draft.is_within(season, openings)
  claim is_down_to(draft, season, scorer, result), draft.follows(old draft)

  var tied = List<Pair>()
  while draft.wanted > 0 {
    // Each pair under the ceiling is still to come from the shortlist.
    invariant shortlist.is_whole(openings, scorer, draft.stocks)

    // The rest are settled.
    invariant is_down_to(draft, season, scorer, shortlist.ceiling), draft.follows(old draft)

    spec (before, above) = (draft, shortlist.ceiling)
    if shortlist.next(openings, genetics, scorer, draft.stocks, edit tied) is :ended(ceiling) {
      proof only_closed_pairs_are_passed(draft, season, openings, scorer, above, ceiling, [])
      return ceiling
    }

    if tied.size > 1 { break_ties(genetics, edit tied) }
    proof only_closed_pairs_are_passed(
      draft, season, openings, scorer, above, shortlist.ceiling, tied,
    )
    for at, pair in tied {
      invariant is_before(draft, season, scorer, shortlist.ceiling, tied[at..]),
        draft.follows(before)

      spec earlier = draft
      draft.offer(season, pair)
      proof one_pair_is_offered(earlier, draft, season, scorer, shortlist.ceiling, tied[at..])
    }
  }

  no_floor
}

// It leaves just one of each pair.
fn break_ties(genetics: Genetics, edit tied: List<Pair>) {
  proved require every pair in tied { genetics.has(pair.second) and pair.merit == tied[0].merit }
  claim is_ranked(genetics, tied), every pair: Pair { tied.has(pair) == (old tied).has(pair) }

  parallel.sort_with(edit tied, (a, b) => ranking.wins_tie(genetics, a, b))
  prove every j in 0..tied.size {
    every i in 0..j { not outranks(genetics, tied[j], tied[i]) }
  }

  tied.dedup()
}
