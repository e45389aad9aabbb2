part of scores

// Rounding never gives a smaller variance a greater spread.
pub proof fn spreads_rise(low: i128, high: i128) {
  require 0 <= low <= high <= 2 * max_ordered_variances
  claim spread_for(low) <= spread_for(high)

  roots_rise(F64(low), F64(high))
  roundings_rise(50.0 * F64(low).sqrt(), 50.0 * F64(high).sqrt())
}

proof fn roots_rise(low: F64, high: F64) {
  require 0.0 <= low <= high
  claim low.sqrt() <= high.sqrt()
}

proof fn roundings_rise(low: F64, high: F64) {
  require 0.0 <= low <= high <= 1e18
  claim 0 <= (low.round().to_int() else -1) <= (high.round().to_int() else -1) <= max_spread
}
