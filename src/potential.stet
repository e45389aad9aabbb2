// A pair's potential is the value of the best plant that its descendants could become: one with two
// copies of the best of the four versions at every segment. Unlike the other scores, it rewards
// parents for being strong in different places, so it takes a pass over the segments for each pair.
import ./bit_panels { Tile, panel_size }
import ./counter { BitPanel, Counter }
import ./genetics { Genetics, better_versions_give_potential }
import ./scores { max_segments }
import ./season { ParentIndex }

// Counting bits is far faster, unless the versions are very many or their values very far apart.
pub type Method = count_bits(Counter) | compare_values

// Up to `panel_size` parents, in the form that a method needs.
pub type Panel = bits(BitPanel) | values(List<List<i32>>)

// `slack` only matters to the speed of `Counter.fill_promising`, as `Counter.of` explains.
pub fn Method.of(genetics: Genetics, slack: F64 = 0.0) -> Method {
  bits = Counter.of(genetics, slack) else return :compare_values

  // A word of bits takes the same memory as a segment's value, and somewhat less time.
  if bits.word_count() > 32 + genetics.catalog.segments.size { return :compare_values }
  :count_bits(bits)
}

pub fn Method.panel(self, genetics: Genetics, parents: [ParentIndex]) -> Panel {
  require 1 <= parents.size <= panel_size

  match self {
    :count_bits(bits) => :bits(bits.panel(genetics, parents))
    :compare_values => :values(parents.map(parent => genetics.better_values(parent)))
  }
}

// Sets `tile[row][column]` to the potential of those two parents. The rest of it means nothing.
pub fn Method.fill(self, rows: Panel, columns: Panel, edit tile: Tile) {
  if self is :count_bits(bits) and rows is :bits(a) and columns is :bits(b) {
    bits.fill(a, b, edit tile)
  } else if rows is :values(a) and columns is :values(b) {
    for row, own in a {
      for column, other in b { tile[row][column] = of_pair(own, other) }
    }
  } else {
    panic("a panel was made by another method")
  }
}

pub fn between(genetics: Genetics, a: ParentIndex, b: ParentIndex) -> Int {
  claim result == genetics.potential(a, b)

  (own, other) = (genetics.better_values(a), genetics.better_values(b))
  proof better_versions_give_potential(genetics, a, b)
  of_pair(own, other)
}

// It takes the value of each parent's better version of each segment.
pub fn of_pair(a: [i32], b: [i32]) -> Int {
  require a.size == b.size, a.size <= max_segments
  claim result == 2 * range_list(0, a.size).sum(s => max(a[s], b[s]))

  2 * sum_of_maxima(a, b)
}

simd fn sum_of_maxima(a: [i32], b: [i32]) -> Int {
  require a.size == b.size, a.size <= max_segments
  claim result == range_list(0, a.size).sum(s => max(a[s], b[s]))

  var sum = 0
  for s in 0..a.size { sum += max(a[s], b[s]) }
  sum
}
