// What a pair of parents' offspring are worth.
//
// A plant's value is the sum of the values of its versions, two at each segment. A seedling gets
// one version of each segment from each parent, by a separate toss of a fair coin. So its mean,
// variance and maximum are each the sum of one share from each parent, and a parent's segments only
// have to be read once, however many pairs it's in.
part proofs/scores

// With 32-bit values, this keeps every score within 64 bits, even when it's counted in hundredths.
pub const max_segments = 10_000_000

// A sum with one value from each segment.
pub type Sum = Int where -(max_segments << 31) <= it <= max_segments << 31

pub type Points = Decimal(2)

// The values of a parent's two versions of each segment.
pub data Genome { left: List<i32>, right: List<i32> }
  where left.size == right.size, left.size <= max_segments

// A parent's share of its offspring's scores.
pub data Share { twice_mean: Int, four_variances: i128, best: Int }

pub spec fn Share.is_of(self, genome: Genome) -> Bool {
  segments = range_list(0, genome.left.size)
  @best == segments.sum(s => max(genome.left[s], genome.right[s]))
    and @twice_mean == segments.sum(s => Int(genome.left[s]) + genome.right[s])
    and @four_variances == segments.sum(s => squared(Int(genome.left[s]) - genome.right[s]))
}

pub spec fn squared(number: Int) -> Int {
  claim result >= 0

  number * number
}

pub simd fn Genome.share(self) -> Share {
  claim result.is_of(self)

  var better_sum = 0, worse_sum = 0, squares_high = 0, squares_low = 0
  for s in 0..@left.size {
    invariant squares_high * (1 << 32) + squares_low
      == range_list(0, s).sum(done => squared(Int(@left[done]) - @right[done]))

    better = Int(max(@left[s], @right[s]))
    worse = Int(min(@left[s], @right[s]))
    better_sum += better
    worse_sum += worse

    // A square can fill 64 bits, and no vector has wider lanes, so its halves are added separately.
    gap = u64(u32(better - worse))
    prove gap * gap == squared(Int(@left[s]) - @right[s])
    squares_high += Int((gap * gap) >> 32)
    squares_low += Int((gap * gap) & 0xffff_ffff)
  }

  Share {
    twice_mean: better_sum + worse_sum,
    four_variances: i128(squares_high) * (1 << 32) + squares_low,
    best: better_sum,
  }
}

pub spec fn Share.is_within(self, most: Share) -> Bool {
  @twice_mean <= most.twice_mean and @four_variances <= most.four_variances and @best <= most.best
}

// Returns the greatest of each part, so that no score of these parents is above the result's.
pub fn greatest(shares: [Share]) -> Share {
  claim every share in shares { share.is_within(result) }

  var most = shares[0]
  for share in shares {
    most.twice_mean = max(most.twice_mean, share.twice_mean)
    most.four_variances = max(most.four_variances, share.four_variances)
    most.best = max(most.best, share.best)
  }

  most
}

pub fn least(shares: [Share]) -> Share {
  var lowest = shares[0]
  for share in shares {
    lowest.twice_mean = min(lowest.twice_mean, share.twice_mean)
    lowest.four_variances = min(lowest.four_variances, share.four_variances)
    lowest.best = min(lowest.best, share.best)
  }

  lowest
}

// The mean value of the pair's seedlings.
pub fn expected(a: Share, b: Share) -> Points { Points.units(50 * (a.twice_mean + b.twice_mean)) }

// The standard deviation of the pair's seedlings, to the nearest hundredth.
pub fn spread(a: Share, b: Share) -> Points {
  claim result.units == spread_for(a.four_variances + b.four_variances)

  hundredths = (50.0 * F64(a.four_variances + b.four_variances).sqrt()).round().to_int() else -1
  if not (0 <= hundredths <= max_spread) { panic("max_segments keeps a spread small") }
  Points.units(hundredths)
}

// In hundredths. It's far above any real one, and leaves room to add two to an expected value.
const max_spread = 1_000_000_000_000_000_000

pub spec fn spread_for(four_variances: Int) -> Int {
  opaque

  claim 0 <= result <= max_spread

  total = i128.of(four_variances) else return 0
  hundredths = (50.0 * F64(total).sqrt()).round().to_int() else return 0
  if 0 <= hundredths <= max_spread { hundredths } else { 0 }
}

// The prover can't follow a number that's too wide for an Int into a float.
pub const max_ordered_variances = 1 << 61

// The value of the best seedling that the pair could have.
pub fn best(a: Share, b: Share) -> Int { a.best + b.best }

// The plain calculation: at each segment, try all four ways to inherit it, and keep the best.
pub spec fn plain_best(a: Genome, b: Genome) -> Int {
  require a.left.size == b.left.size

  range_list(0, a.left.size).sum(
    s => max(
      max(Int(a.left[s]) + b.left[s], Int(a.left[s]) + b.right[s]),
      max(Int(a.right[s]) + b.left[s], Int(a.right[s]) + b.right[s]),
    )
  )
}

// The same for the mean, in hundredths. Each of the four ways has a chance of 25 in 100.
pub spec fn plain_expected(a: Genome, b: Genome) -> Int {
  require a.left.size == b.left.size

  range_list(0, a.left.size).sum(
    s => 25 * (Int(a.left[s]) + b.left[s])
      + 25 * (Int(a.left[s]) + b.right[s])
      + 25 * (Int(a.right[s]) + b.left[s])
      + 25 * (Int(a.right[s]) + b.right[s])
  )
}

// The same for the potential: two copies of the best of the four versions.
pub spec fn plain_potential(a: Genome, b: Genome) -> Int {
  require a.left.size == b.left.size

  range_list(0, a.left.size)
    .sum(s => 2 * Int(max(max(a.left[s], a.right[s]), max(b.left[s], b.right[s]))))
}
