// What puts one pair of parents above another.
import parallel
import ./genetics { Genetics }
import ./scores { Points, Share }
import ./season { ParentIndex }

pub data Scores { expected: Points, spread: Points, best: Int, potential: Int }

pub type Criterion = potential | best | upside | expected

// `first` comes before `second` in the list of parents. `merit` is its score by the criterion that
// rated it, in that criterion's own units: hundredths for expected and upside, and otherwise whole.
pub data Pair { first: ParentIndex, second: ParentIndex, merit: Int } where first < second

pub fn Pair.of(a: ParentIndex, b: ParentIndex, merit: Int) -> Pair {
  Pair { first: min(a, b), second: max(a, b), merit }
}

// It can only be asked of a pair that was rated by potential.
pub inline fn Pair.potential(self, genetics: ProofOnly<Genetics>) -> Int {
  proved require @is_rated_by_potential(genetics)
  claim result == genetics.potential(@first, @second)

  @merit
}

pub spec fn Pair.is_rated_by_potential(self, genetics: Genetics) -> Bool {
  @merit == genetics.potential(@first, @second)
}

pub spec fn Pair.is_of(self, a: Int, b: Int) -> Bool {
  @first == min(a, b) and @second == max(a, b)
}

pub fn Scores.of(a: Share, b: Share, potential: Int) -> Scores {
  Scores {
    expected: scores.expected(a, b),
    spread: scores.spread(a, b),
    best: scores.best(a, b),
    potential,
  }
}

// The scores of two of the season's parents, given their potential.
pub fn Scores.between(
  genetics: Genetics,
  a: ParentIndex,
  b: ParentIndex,
  potential: Int,
) -> Scores {
  proved require potential == genetics.potential(a, b)
  claim result.are_of(genetics, a, b)

  Scores.of(genetics.share(a), genetics.share(b), potential)
}

// They're just what they'd be by hand, segment by segment.
pub spec fn Scores.are_of(self, genetics: Genetics, a: Int, b: Int) -> Bool {
  @best == genetics.best(a, b)
    and @expected.units == genetics.expected(a, b)
    and @spread.units == genetics.spread(a, b)
    and @potential == genetics.potential(a, b)
}

pub fn pair_count(parent_count: Size) -> Size { parent_count * (parent_count - 1) / 2 }

// The score that a criterion goes by, from both parents' versions of each segment.
pub spec fn Criterion.merit(self, genetics: Genetics, a: Int, b: Int) -> Int {
  opaque

  match self {
    :potential => genetics.potential(a, b)
    :best => genetics.best(a, b)
    :upside => genetics.expected(a, b) + 2 * genetics.spread(a, b)
    :expected => genetics.expected(a, b)
  }
}

// The pair is of two of the season's parents, and has their merit.
pub spec fn Criterion.rates(self, genetics: Genetics, pair: Pair) -> Bool {
  genetics.has(pair.second) and pair.merit == @merit(genetics, pair.first, pair.second)
}

pub proof fn merit_is_mutual(criterion: Criterion, genetics: Genetics, a: Int, b: Int) {
  require genetics.has(a), genetics.has(b)
  claim criterion.merit(genetics, a, b) == criterion.merit(genetics, b, a)
  claim criterion.merit(genetics, a, b).abs() < Int.max_value()
}

pub spec fn Criterion.merit_from(self, a: Share, b: Share) -> Int {
  expected = 50 * (a.twice_mean + b.twice_mean)
  match self {
    :best => a.best + b.best
    :upside => expected + 2 * scores.spread_for(a.four_variances + b.four_variances)
    else => expected
  }
}

// Every criterion but potential follows from the two shares, and never falls as a share grows.
pub inline fn merit_of_shares(criterion: Criterion, a: Share, b: Share) -> Int {
  claim criterion is not :potential, result == criterion.merit_from(a, b)

  match criterion {
    :best => scores.best(a, b)
    :upside => (scores.expected(a, b) + scores.spread(a, b) * 2).units
    :expected => scores.expected(a, b).units
    :potential => panic("potential takes more than the shares")
  }
}

// All that decides a pair's place in the ranking.
pub spec data Standing { merit: Int, expected: Int, first: Int, second: Int }

pub spec fn Standing.of(genetics: Genetics, merit: Int, a: Int, b: Int) -> Standing {
  (first, second) = (min(a, b), max(a, b))
  Standing { merit, expected: genetics.expected(first, second), first, second }
}

// A tie goes to the higher expected value, and then to the parents that are listed first.
pub spec fn Standing.is_above(self, other: Standing) -> Bool {
  if @merit != other.merit { return @merit > other.merit }
  if @expected != other.expected { return @expected > other.expected }
  @first < other.first or (@first == other.first and @second < other.second)
}

pub spec fn outranks(genetics: Genetics, a: Pair, b: Pair) -> Bool {
  Standing.of(genetics, a.merit, a.first, a.second)
    .is_above(Standing.of(genetics, b.merit, b.first, b.second))
}

pub spec fn is_in_order(genetics: Genetics, pairs: [Pair]) -> Bool {
  every j in 0..pairs.size {
    every i in 0..j { not outranks(genetics, pairs[j], pairs[i]) }
  }
}

// It's in order, and no pair is there twice.
pub spec fn is_ranked(genetics: Genetics, pairs: [Pair]) -> Bool {
  every j in 0..pairs.size {
    every i in 0..j { outranks(genetics, pairs[i], pairs[j]) }
  }
}

pub fn wins_tie(genetics: Genetics, a: Pair, b: Pair) -> Bool {
  claim if a.merit == b.merit { result == outranks(genetics, a, b) }

  own = scores.expected(genetics.share(a.first), genetics.share(a.second))
  other = scores.expected(genetics.share(b.first), genetics.share(b.second))
  if own != other { own > other } else { (a.first, a.second) < (b.first, b.second) }
}

// Puts the best first.
pub fn sort(genetics: Genetics, edit pairs: [Pair]) {
  proved require every pair in pairs { genetics.has(pair.second) }
  claim is_permutation(pairs, old pairs), is_in_order(genetics, pairs)

  parallel.sort_with(edit pairs, (a, b) => {
    if a.merit != b.merit { a.merit > b.merit } else { wins_tie(genetics, a, b) }
  })
}
