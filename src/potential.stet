// A pair's potential is the value of the best plant that its descendants could become: one with two
// copies of the best of the four versions at every segment. Unlike the other scores, it rewards
// parents for being strong in different places, so it takes a pass over the segments for each pair.
import parallel
import ./panels { Panels, panel_size }
import ./scores { Genome, max_segments }

// Returns a triangle, in which result[later][earlier] is the potential of those two parents.
pub fn of_all_pairs(genomes: [Genome]) -> List<List<Int>> {
  require genomes.all(genome => genome.left.size == genomes[0].left.size)
  tested claim result.size == genomes.size
  tested claim every later, row in result {
    row == genomes[..later].map(earlier => plain_potential(genomes[later], earlier))
  }

  tops = parallel.map(genomes, genome => better_values(genome))
  narrow = Panels.of(tops)
  bands = parallel.filled_by(tops.size.ceil_div(panel_size), band => {
    if narrow is some(panels) { panels.potentials(band) } else { wide_band(tops, band) }
  })

  var triangle = List<List<Int>>()
  for band in take bands { triangle.append(band) }
  triangle
}

pub fn of_pair(a: Genome, b: Genome) -> Int {
  require a.left.size == b.left.size
  claim result == plain_potential(a, b)

  2 * sum_of_maxima(better_values(a), better_values(b))
}

spec fn plain_potential(a: Genome, b: Genome) -> Int {
  require a.left.size == b.left.size

  range_list(0, a.left.size)
    .sum(s => 2 * Int(max(max(a.left[s], a.right[s]), max(b.left[s], b.right[s]))))
}

// Returns the same rows as `Panels.potentials`, for values of any size, but more slowly. A partner
// is fetched from memory once for the whole band.
fn wide_band(tops: [List<i32>], band: Size) -> List<List<Int>> {
  start = band * panel_size
  end = min(start + panel_size, tops.size)
  var rows = List.filled_by(end - start, row => List.filled(start + row, 0))
  for earlier in 0..end {
    for later in max(start, earlier + 1)..end {
      rows[later - start][earlier] = 2 * sum_of_maxima(tops[later], tops[earlier])
    }
  }

  rows
}

fn better_values(genome: Genome) -> List<i32> {
  List.filled_by(genome.left.size, s => max(genome.left[s], genome.right[s]))
}

simd fn sum_of_maxima(a: [i32], b: [i32]) -> Int {
  require a.size == b.size, a.size <= max_segments
  claim result == range_list(0, a.size).sum(s => max(a[s], b[s]))

  var sum = 0
  for s in 0..a.size { sum += max(a[s], b[s]) }
  sum
}
