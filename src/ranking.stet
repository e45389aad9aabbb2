// What puts one pair of parents above another.
import ./genetics { Genetics }
import ./scores { Points, Share }
import ./season { ParentIndex }

pub data Scores { expected: Points, spread: Points, best: Int, potential: Int }

pub type Criterion = potential | best | upside | expected

// `first` comes before `second` in the list of parents. A merit is only for comparing with others.
pub data Pair { first: ParentIndex, second: ParentIndex, merit: Int } where first < second

pub fn Pair.of(a: ParentIndex, b: ParentIndex, merit: Int) -> Pair {
  Pair { first: min(a, b), second: max(a, b), merit }
}

pub fn Scores.of(a: Share, b: Share, potential: Int) -> Scores {
  Scores {
    expected: scores.expected(a, b),
    spread: scores.spread(a, b),
    best: scores.best(a, b),
    potential,
  }
}

// The scores of two of the season's parents, given their potential.
pub fn Scores.between(
  genetics: Genetics,
  a: ParentIndex,
  b: ParentIndex,
  potential: Int,
) -> Scores {
  proved require potential == genetics.potential(a, b)
  claim result.are_of(genetics, a, b)

  Scores.of(genetics.share(a), genetics.share(b), potential)
}

// All but the spread are just what they'd be by hand, segment by segment.
pub spec fn Scores.are_of(self, genetics: Genetics, a: Int, b: Int) -> Bool {
  @best == genetics.best(a, b)
    and @expected.units == genetics.expected(a, b)
    and @potential == genetics.potential(a, b)
}

pub fn pair_count(parent_count: Size) -> Size { parent_count * (parent_count - 1) / 2 }

// Every criterion but potential follows from the two shares, and never falls as a share grows.
pub inline fn merit_of_shares(criterion: Criterion, a: Share, b: Share) -> Int {
  match criterion {
    :best => scores.best(a, b)
    :upside => (scores.expected(a, b) + scores.spread(a, b) * 2).units
    :expected => scores.expected(a, b).units
    :potential => panic("potential takes more than the shares")
  }
}

// A tie goes to the higher expected value, and then to the parents that are listed first.
pub fn wins_tie(genetics: Genetics, a: Pair, b: Pair) -> Bool {
  own = scores.expected(genetics.share(a.first), genetics.share(a.second))
  other = scores.expected(genetics.share(b.first), genetics.share(b.second))
  if own != other { own > other } else { (a.first, a.second) < (b.first, b.second) }
}
