// Sorts a bucket's pairs quickly, by putting all that decides a pair's rank in one number.
//
// From its high bits down, a key has how far the merit is below the bucket's first, how far the
// expected value is below the greatest possible, the first parent, and the second.
part proofs/sort_keys

import ./bit_panels { panel_size }
import ./genetics { Genetics }
import ./ranking { Pair, outranks }

// The size of a parent's position in its panel.
pub const row_bits = 5

pub type KeyLayout {
  // What each parent adds to a key, as a pair's first parent and as its second.
  as_first: List<u64>,
  as_second: List<u64>,
  parent_bits: Int,
  merit_shift: Int,
  greatest: ProofOnly<Int>,  // Twice the greatest of the parents' means.
} where 0 <= parent_bits <= 32 - row_bits, 0 <= merit_shift <= 63

// Returns none if a key wouldn't fit in 63 bits.
pub fn KeyLayout.of(genetics: Genetics, bucket_bits: Size, parent_bits: Size) -> KeyLayout? {
  proved require genetics.genotypes.size <= 1 << parent_bits
  claim if result is some(layout) { layout.is_of(genetics, bucket_bits, parent_bits) }

  means = genetics.genotypes.map(genotype => genotype.share.twice_mean)
  greatest = try means.max()
  mean_bits = (2 * (greatest - try means.min())).bit_width()
  merit_shift = mean_bits + 2 * parent_bits
  if bucket_bits + merit_shift > 63 { return none }

  shortfalls = means.map(mean => u64(greatest - mean) << (2 * parent_bits))
  KeyLayout {
    as_first: List.filled_by(
      means.size,
      parent => shortfalls[parent] + (u64(parent) << parent_bits),
    ),
    as_second: List.filled_by(means.size, parent => shortfalls[parent] + u64(parent)),
    parent_bits,
    merit_shift,
    greatest: proof_only(greatest),
  }
}

// `top` is the first merit in the pair's bucket.
pub fn KeyLayout.pack(self, pair: Pair, top: Int) -> u64 {
  claim result == @key_for(top - pair.merit, pair.first, pair.second)

  (u64(top - pair.merit) << @merit_shift) + @as_first[pair.first] + @as_second[pair.second]
}

// It does the same for a band's entries that have their merits. The parts of a key never overlap.
pub simd fn KeyLayout.pack_entries(self, band: Size, entries: [u32], edit keys: [u64]) {
  require keys.size == entries.size
  claim every at, entry in entries { @is_key_of(band, entry, keys[at]) }

  (rows, seconds) = (@as_first[band * panel_size..], @as_second[..])
  (parent_bits, merit_shift) = (@parent_bits, @merit_shift)
  parent_mask = (u32(1) << parent_bits) - 1
  for at, entry in entries {
    above = entry >> parent_bits
    keys[at] = (u64(above >> row_bits) <<% merit_shift)
      +% rows[above % panel_size]
      +% seconds[entry & parent_mask]
  }
}

// Adds the pairs that have those keys, in the same order.
pub simd fn KeyLayout.unpack(self, keys: [u64], top: Int, edit pairs: List<Pair>) {
  claim pairs == old pairs + @pairs_for(keys, top)

  (parent_bits, merit_shift) = (@parent_bits, @merit_shift)
  parent_mask = (u32(1) << parent_bits) - 1
  pairs.reserve(keys.size)
  for key in keys {
    proof {
      low_bits_are_masked(key, parent_bits)
      low_bits_are_masked(key >> parent_bits, parent_bits)
    }

    pairs.push(Pair {
      first: u32.wrap(key >> parent_bits) & parent_mask,
      second: u32.wrap(key) & parent_mask,
      merit: top - Int(key >> merit_shift),
    })
  }
}
