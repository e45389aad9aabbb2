part of sort_keys

// Two numbers in one. The lower has that many bits.
pub spec fn joined(high: Int, low: Int, bits: Int) -> Int {
  if bits < 0 { 0 } else { (high << bits) + low }
}

pub proof fn joined_splits(high: Int, low: Int, bits: Int) {
  require bits >= 0, high >= 0, 0 <= low < 1 << bits
  claim joined(high, low, bits) >= 0
  claim joined(high, low, bits) >> bits == high, joined(high, low, bits) % (1 << bits) == low
}

proof fn joined_is_ordered(high: Int, low: Int, other_high: Int, other_low: Int, bits: Int) {
  require bits >= 0, 0 <= low < 1 << bits, 0 <= other_low < 1 << bits
  claim (joined(high, low, bits) < joined(other_high, other_low, bits))
    == (high < other_high or (high == other_high and low < other_low))
}

proof fn joined_fits(high: Int, low: Int, high_bits: Int, bits: Int) {
  require bits >= 0, high_bits >= 0, 0 <= high < 1 << high_bits, 0 <= low < 1 << bits
  claim 0 <= joined(high, low, bits) < 1 << (high_bits + bits)
}

pub proof fn shifts_add_up(number: Int, a: Int, b: Int) {
  require number >= 0, a >= 0, b >= 0
  claim (number << a) << b == number << (a + b), (number >> a) >> b == number >> (a + b)

  shift_of_sum(a, b)
}

pub proof fn low_bits_are_masked(number: u64, bits: Int) {
  require 0 <= bits < 32
  claim u32.wrap(number) & ((u32(1) << bits) - 1) == number % (1 << bits)
}

// How far twice the parent's mean is below the greatest.
spec fn KeyLayout.shortfall(self, genetics: Genetics, parent: Int) -> Int {
  @greatest - (genetics.genotypes.get(parent)?.share.twice_mean else 0)
}

pub spec fn KeyLayout.is_of(self, genetics: Genetics, bucket_bits: Int, parent_bits: Int) -> Bool {
  count = genetics.genotypes.size
  @parent_bits == parent_bits
    and count <= 1 << @parent_bits
    and 2 * @parent_bits <= @merit_shift
    and 0 <= bucket_bits <= 63 - @merit_shift
    and @as_first.size == count
    and @as_second.size == count
    and every parent in 0..count {
      shortfall = @shortfall(genetics, parent)
      0 <= 2 * shortfall < 1 << (@merit_shift - 2 * @parent_bits)
        and @as_first[parent] == (shortfall << (2 * @parent_bits)) + (parent << @parent_bits)
        and @as_second[parent] == (shortfall << (2 * @parent_bits)) + parent
    }
}

// `offset` is how far the pair's merit is below its bucket's first.
pub spec fn KeyLayout.key_for(self, offset: Int, first: Int, second: Int) -> Int {
  (offset << @merit_shift) + (@as_first.get(first) else 0) + (@as_second.get(second) else 0)
}

pub spec fn KeyLayout.is_key_of(self, band: Int, entry: u32, key: u64) -> Bool {
  above = Int(entry) >> @parent_bits
  exact = @key_for(
    above / panel_size,
    band * panel_size + above % panel_size,
    entry % (1 << @parent_bits),
  )
  exact > u64.max_value() or key == exact
}

// A key that no pair has gives one that means nothing.
pub spec fn KeyLayout.pair_for(self, key: u64, top: Int) -> Pair {
  nothing = Pair { first: 0, second: 1, merit: 0 }
  first = u32.of((key >> @parent_bits) % (1 << @parent_bits)) else return nothing
  second = u32.of(key % (1 << @parent_bits)) else return nothing
  merit = top - (key >> @merit_shift)
  if first < second and Int.min_value() <= merit <= Int.max_value() {
    Pair { first, second, merit }
  } else {
    nothing
  }
}

pub spec fn KeyLayout.pairs_for(self, keys: [u64], top: Int) -> List<Pair> {
  keys.map(key => @pair_for(key, top))
}

// The pair belongs in the bucket that starts at `top`.
pub spec fn is_in_bucket(genetics: Genetics, bucket_bits: Int, top: Int, pair: Pair) -> Bool {
  genetics.has(pair.second) and bucket_bits >= 0 and 0 <= top - pair.merit < 1 << bucket_bits
}

spec fn KeyLayout.key_of(self, pair: Pair, top: Int) -> Int {
  @key_for(top - pair.merit, pair.first, pair.second)
}

// The parts of a pair's key, from its high bits down.
spec data KeyParts { offset: Int, shortfall: Int, first: Int, second: Int }

spec fn KeyLayout.parts_of(self, genetics: Genetics, pair: Pair, top: Int) -> KeyParts {
  KeyParts {
    offset: top - pair.merit,
    shortfall: @shortfall(genetics, pair.first) + @shortfall(genetics, pair.second),
    first: pair.first,
    second: pair.second,
  }
}

spec fn KeyParts.scores(self, mean_bits: Int) -> Int { joined(@offset, @shortfall, mean_bits) }

proof fn key_joins_its_parts(
  layout: KeyLayout,
  genetics: Genetics,
  bucket_bits: Int,
  top: Int,
  pair: Pair,
) {
  (parts, bits) = (layout.parts_of(genetics, pair, top), layout.parent_bits)
  mean_bits = layout.merit_shift - 2 * bits

  require layout.is_of(genetics, bucket_bits, bits), is_in_bucket(genetics, bucket_bits, top, pair)

  claim 0 <= parts.shortfall < 1 << mean_bits
  claim layout.key_of(pair, top)
    == joined(joined(parts.scores(mean_bits), parts.first, bits), parts.second, bits)

  shifts_add_up(parts.offset, mean_bits, 2 * bits)
  shifts_add_up(joined(parts.offset, parts.shortfall, mean_bits), bits, bits)
}

// A key fits in 63 bits, and its pair can be got back from it.
pub proof fn key_holds_pair(
  layout: KeyLayout,
  genetics: Genetics,
  bucket_bits: Int,
  parent_bits: Int,
  top: Int,
  pair: Pair,
) {
  key = layout.key_for(top - pair.merit, pair.first, pair.second)

  require layout.is_of(genetics, bucket_bits, parent_bits),
    is_in_bucket(genetics, bucket_bits, top, pair)

  claim 0 <= key < 1 << 63, layout.pair_for(u64(key), top) == pair

  (parts, bits) = (layout.parts_of(genetics, pair, top), layout.parent_bits)
  mean_bits = layout.merit_shift - 2 * bits
  with_first = joined(parts.scores(mean_bits), parts.first, bits)
  key_joins_its_parts(layout, genetics, bucket_bits, top, pair)
  joined_fits(parts.offset, parts.shortfall, bucket_bits, mean_bits)
  joined_fits(parts.scores(mean_bits), parts.first, bucket_bits + mean_bits, bits)
  joined_fits(with_first, parts.second, bucket_bits + mean_bits + bits, bits)
  joined_splits(parts.offset, parts.shortfall, mean_bits)
  joined_splits(parts.scores(mean_bits), parts.first, bits)
  joined_splits(with_first, parts.second, bits)
  shifts_add_up(key, bits, bits)
  shifts_add_up(key, 2 * bits, mean_bits)
}

// The lower key has the higher rank.
pub proof fn keys_are_in_rank_order(
  layout: KeyLayout,
  genetics: Genetics,
  bucket_bits: Int,
  parent_bits: Int,
  top: Int,
  a: Pair,
  b: Pair,
) {
  require layout.is_of(genetics, bucket_bits, parent_bits)
  require is_in_bucket(genetics, bucket_bits, top, a), is_in_bucket(genetics, bucket_bits, top, b)
  claim outranks(genetics, a, b)
    == (layout.key_for(top - a.merit, a.first, a.second)
      < layout.key_for(top - b.merit, b.first, b.second))

  (own, other) = (layout.parts_of(genetics, a, top), layout.parts_of(genetics, b, top))
  (bits, mean_bits) = (layout.parent_bits, layout.merit_shift - 2 * layout.parent_bits)
  key_joins_its_parts(layout, genetics, bucket_bits, top, a)
  key_joins_its_parts(layout, genetics, bucket_bits, top, b)
  joined_is_ordered(own.offset, own.shortfall, other.offset, other.shortfall, mean_bits)
  joined_is_ordered(other.offset, other.shortfall, own.offset, own.shortfall, mean_bits)
  (high, other_high) = (own.scores(mean_bits), other.scores(mean_bits))
  joined_is_ordered(other_high, other.first, high, own.first, bits)
  joined_is_ordered(
    joined(high, own.first, bits),
    own.second,
    joined(other_high, other.first, bits),
    other.second,
    bits,
  )
}
