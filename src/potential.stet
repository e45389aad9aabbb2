// A pair's potential is the value of the best plant that its descendants could become: one with two
// copies of the best of the four versions at every segment. Unlike the other scores, it rewards
// parents for being strong in different places, so it takes a pass over the segments for each pair.
import ./bit_panels { Tile, panel_size }
import ./counter { BitPanel, Counter }
import ./genetics { Genetics, better_versions_give_potential }
import ./scores { max_segments }
import ./season { ParentIndex }

// Counting bits is far faster, unless the versions are very many or their values very far apart.
pub type Method = count_bits(Counter) | compare_values(ProofOnly<Genetics>)

// Up to `panel_size` parents, in the form that a method needs.
pub type Panel = bits(BitPanel) | values(List<List<i32>>, ProofOnly<List<ParentIndex>>)

pub spec fn Method.is_of(self, genetics: Genetics) -> Bool {
  match self {
    :count_bits(counter) => counter.is_of(genetics)
    :compare_values(own) => identical(own, genetics)
  }
}

pub spec fn Method.genetics(self) -> Genetics {
  match self {
    :count_bits(counter) => counter.genetics
    :compare_values(genetics) => genetics
  }
}

pub spec fn Panel.parents(self) -> [ParentIndex] {
  match self {
    :bits(panel) => panel.parents
    :values(_, parents) => parents
  }
}

pub spec fn Method.made(self, panel: Panel) -> Bool {
  match panel {
    :bits(bits) => self is :count_bits(counter) and counter.made(bits)
    :values(lists, parents) =>
      self is :compare_values(genetics) and are_values_of(genetics, parents, lists)
  }
}

spec fn are_values_of(genetics: Genetics, parents: [ParentIndex], lists: [List<i32>]) -> Bool {
  lists.size == parents.size and parents.size <= panel_size and every lane, values in lists {
    genetics.has(parents[lane])
      and values.size == genetics.catalog.segments.size
      and every s, value in values { value == genetics.better_value(parents[lane], s) }
  }
}

// `slack` only matters to the speed of `Counter.fill_promising`, as `Counter.of` explains.
pub fn Method.of(genetics: Genetics, slack: F64 = 0.0) -> Method {
  claim result.is_of(genetics)

  bits = Counter.of(genetics, slack) else return :compare_values(proof_only(genetics))

  // A word of bits takes the same memory as a segment's value, and somewhat less time.
  if bits.word_count() > 32 + genetics.catalog.segments.size {
    return :compare_values(proof_only(genetics))
  }

  :count_bits(bits)
}

pub fn Method.panel(self, genetics: Genetics, parents: [ParentIndex]) -> Panel {
  require 1 <= parents.size <= panel_size
  proved require @is_of(genetics)
  claim @made(result), result.parents() == parents
  claim every parent in parents { genetics.has(parent) }

  match self {
    :count_bits(bits) => :bits(bits.panel(genetics, parents))
    :compare_values(_) =>
      :values(parents.map(parent => genetics.better_values(parent)), proof_only(parents))
  }
}

// Sets `tile[row][column]` to the potential of those two parents. The rest of it means nothing.
pub fn Method.fill(self, rows: Panel, columns: Panel, edit tile: Tile) {
  proved require @made(rows), @made(columns)
  claim every row, a in rows.parents() {
    every column, b in columns.parents() { tile[row][column] == @genetics().potential(a, b) }
  }

  if self is :count_bits(bits) and rows is :bits(a) and columns is :bits(b) {
    bits.fill(a, b, edit tile)
  } else if rows is :values(a, _) and columns is :values(b, _) {
    for row, own in a {
      invariant every done in 0..row {
        every column, partner in columns.parents() {
          tile[done][column] == @genetics().potential(rows.parents()[done], partner)
        }
      }

      spec before = tile
      for column, other in b {
        invariant every done in 0..row { tile[done] == before[done] }
        invariant every done in 0..column {
          tile[row][done] == @genetics().potential(rows.parents()[row], columns.parents()[done])
        }

        proof better_versions_give_potential(
          @genetics(),
          rows.parents()[row],
          columns.parents()[column],
        )
        tile[row][column] = of_pair(own, other)
      }
    }
  } else {
    panic("a panel was made by another method")
  }
}

pub fn between(genetics: Genetics, a: ParentIndex, b: ParentIndex) -> Int {
  claim result == genetics.potential(a, b)

  (own, other) = (genetics.better_values(a), genetics.better_values(b))
  proof better_versions_give_potential(genetics, a, b)
  of_pair(own, other)
}

// It takes the value of each parent's better version of each segment.
pub fn of_pair(a: [i32], b: [i32]) -> Int {
  require a.size == b.size, a.size <= max_segments
  claim result == 2 * range_list(0, a.size).sum(s => max(a[s], b[s]))

  2 * sum_of_maxima(a, b)
}

simd fn sum_of_maxima(a: [i32], b: [i32]) -> Int {
  require a.size == b.size, a.size <= max_segments
  claim result == range_list(0, a.size).sum(s => max(a[s], b[s]))

  var sum = 0
  for s in 0..a.size { sum += max(a[s], b[s]) }
  sum
}
