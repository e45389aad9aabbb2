import random
import ./plain
import ./samples { genetics_of }
import ./scores { Genome }

// Returns a triangle, in which result[later][earlier] is the potential of those two parents.
fn of_all_pairs(genetics: Genetics) -> List<List<Int>> {
  method = Method.of(genetics)
  parents = List.filled_by(genetics.genotypes.size, parent => u32(parent))
  panels = parents.chunks(panel_size).map(members => method.panel(genetics, members))
  var triangle = parents.map(_ => List<Int>()), tile = [[0; panel_size]; panel_size]
  for band, rows in panels {
    for columns in panels[..band + 1] {
      method.fill(rows, columns, edit tile)
      for index, edit row in triangle.chunk_up_to(band, panel_size) { row.extend(tile[index]) }
    }
  }

  for later, edit row in triangle { row.truncate(later) }
  triangle
}

fn expect_all_pairs_match(genomes: [Genome]) {
  expect of_all_pairs(genetics_of(genomes)) == List.filled_by(genomes.size, later => {
    genomes[..later].map(earlier => plain.potential(genomes[later], earlier))
  })
}

// Every value is from `low` to `low + width`, and most are at one end or the other.
fn random_genomes(seed: u64, count: Size, segments: Size, low: Int, width: Int) -> List<Genome> {
  var rng = random.new(seed)
  List.filled_by(count, _ => {
    values = List.filled_by(2 * segments, _ => {
      i32(low + [0, width, rng.below(width + 1)][rng.below(3)])
    })

    Genome { left: values[..segments], right: values[segments..] }
  })
}

test "parents that are strong in different places have more potential" {
  early = Genome { left: [5, 0], right: [1, 0] }
  late = Genome { left: [0, 1], right: [0, 5] }
  expect of_pair([5, 0], [0, 5]) == 20
  expect of_all_pairs(genetics_of([early, late, early])) == [[], [20], [10, 20]]
}

test "every pair matches the calculation by hand" (seed: u64, count: u8, segments: u8, bits: u8) {
  width = (1 << (bits % 33)) - 1
  expect_all_pairs_match(random_genomes(seed, count % 70, segments % 20, -(width + 1) / 2, width))
}

test "potentials are right for bands that are empty, partly filled and full" {
  expect_all_pairs_match(random_genomes(1, each(0, 1, 2, 31, 32, 33, 64, 65), 9, -50, 100))
}

test "potentials are right for heights at the edge of each digit" {
  width = each(255, 256, 65_535, 65_536, 0xff_ffff, 0x100_0000)
  expect_all_pairs_match(random_genomes(2, each(5, 35), 7, i32.min_value(), width))
}

fn homozygous(values: [i32]) -> Genome { Genome { left: values, right: values } }

test "bits are counted until the heights fill 32 bits" {
  (extra, counts_bits) = each((i32(0), true), (i32(1), false))
  genomes = [homozygous([i32.min_value(), extra]), homozygous([i32.max_value(), 0])]
  expect (Method.of(genetics_of(genomes)) is :count_bits(_)) == counts_bits
  expect_all_pairs_match(genomes)
}

test "bits are counted until the ranks fill a byte" {
  (count, counts_bits) = each((255, true), (256, false))
  genetics = genetics_of(List.filled_by(count, index => homozygous([i32(index)])))
  method = Method.of(genetics)
  expect (method is :count_bits(_)) == counts_bits

  var tile = [[0; panel_size]; panel_size]
  panel = method.panel(genetics, [0, 17, u32(count - 1)])
  method.fill(panel, panel, edit tile)
  expect tile[0][..3] == [0, 34, 2 * (count - 1)]
}

test "potentials are right for segments that take more than one block" {
  expect_all_pairs_match(random_genomes(3, each(3, 33), each(128, 129), -5, each(9, 40)))
}
