// A pair's potential is the value of the best plant that its descendants could become: one with two
// copies of the best of the four versions at every segment. Unlike the other scores, it rewards
// parents for being strong in different places, so it takes a pass over the segments for each pair.
import parallel
import ./genetics { Genetics }
import ./panels { Panels, panel_size }
import ./scores { max_segments }

// Returns a triangle, in which result[later][earlier] is the potential of those two parents.
pub fn of_all_pairs(genetics: Genetics) -> List<List<Int>> {
  tested claim result.size == genetics.genotypes.size
  tested claim every later, row in result {
    every earlier, found in row {
      found
        == plain_potential(genetics.better_values(u32(later)), genetics.better_values(u32(earlier)))
    }
  }

  tops = parallel.filled_by(genetics.genotypes.size, parent => genetics.better_values(u32(parent)))
  narrow = Panels.of(tops)
  bands = parallel.filled_by(tops.size.ceil_div(panel_size), band => {
    if narrow is some(panels) { panels.potentials(band) } else { wide_band(tops, band) }
  })

  var triangle = List<List<Int>>()
  for band in take bands { triangle.append(band) }
  triangle
}

// It takes the value of each parent's better version of each segment.
pub fn of_pair(a: [i32], b: [i32]) -> Int {
  require a.size == b.size, a.size <= max_segments
  claim result == plain_potential(a, b)

  2 * sum_of_maxima(a, b)
}

spec fn plain_potential(a: [i32], b: [i32]) -> Int {
  require a.size == b.size

  range_list(0, a.size).sum(s => 2 * Int(max(a[s], b[s])))
}

// Returns the same rows as `Panels.potentials`, for values of any size, but more slowly. A partner
// is fetched from memory once for the whole band.
fn wide_band(tops: [List<i32>], band: Size) -> List<List<Int>> {
  start = band * panel_size
  end = min(start + panel_size, tops.size)
  var rows = List.filled_by(end - start, row => List.filled(start + row, 0))
  for earlier in 0..end {
    for later in max(start, earlier + 1)..end {
      rows[later - start][earlier] = 2 * sum_of_maxima(tops[later], tops[earlier])
    }
  }

  rows
}

simd fn sum_of_maxima(a: [i32], b: [i32]) -> Int {
  require a.size == b.size, a.size <= max_segments
  claim result == range_list(0, a.size).sum(s => max(a[s], b[s]))

  var sum = 0
  for s in 0..a.size { sum += max(a[s], b[s]) }
  sum
}
