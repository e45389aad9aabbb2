part of scores

// Rounding never gives a smaller variance a greater spread.
pub proof fn spreads_rise(low: i128, high: i128) {
  require 0 <= low <= high <= 2 * max_ordered_variances
  claim spread_for(low) <= spread_for(high)

  floats_rise(low, high)
  roots_rise(F64(low), F64(high))
  root_is_bounded(F64(low))
  root_is_bounded(F64(high))
  products_rise(F64(low).sqrt(), F64(high).sqrt())
  roundings_rise(50.0 * F64(low).sqrt(), 50.0 * F64(high).sqrt())
  unfold spread_for(low)
  unfold spread_for(high)
}

proof fn floats_rise(low: i128, high: i128) {
  require 0 <= low <= high <= 2 * max_ordered_variances
  claim 0.0 <= F64(low) <= F64(high) <= 1e31
}

proof fn roots_rise(low: F64, high: F64) {
  require 0.0 <= low <= high
  claim low.sqrt() <= high.sqrt()
}

proof fn root_is_bounded(number: F64) {
  require 0.0 <= number <= 1e31
  claim 0.0 <= number.sqrt() <= 1e16
}

proof fn products_rise(low: F64, high: F64) {
  require 0.0 <= low <= high <= 1e16
  claim 0.0 <= 50.0 * low <= 50.0 * high <= 1e18
}

proof fn roundings_rise(low: F64, high: F64) {
  require 0.0 <= low <= high <= 1e18
  claim 0 <= (low.round().to_int() else -1) <= (high.round().to_int() else -1) <= max_spread
}

pub proof fn share_is_bounded(genome: Genome, share: Share) {
  require share.is_of(genome)
  claim share.four_variances >= 0
  claim share.best.abs() <= max_segments << 31, share.twice_mean.abs() <= max_segments << 32
}
