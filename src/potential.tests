import random
import ./plain
import ./samples { genetics_of }
import ./scores { Genome }

fn expect_all_pairs_match(genomes: [Genome]) {
  expect of_all_pairs(genetics_of(genomes)) == List.filled_by(genomes.size, later => {
    genomes[..later].map(earlier => plain.potential(genomes[later], earlier))
  })
}

// Every value is from `low` to `low + width`, and most are at one end or the other.
fn random_genomes(seed: u64, count: Size, segments: Size, low: Int, width: Int) -> List<Genome> {
  var rng = random.new(seed)
  List.filled_by(count, _ => {
    values = List.filled_by(2 * segments, _ => {
      i32(low + [0, width, rng.below(width + 1)][rng.below(3)])
    })

    Genome { left: values[..segments], right: values[segments..] }
  })
}

test "parents that are strong in different places have more potential" {
  early = Genome { left: [5, 0], right: [1, 0] }
  late = Genome { left: [0, 1], right: [0, 5] }
  expect of_pair([5, 0], [0, 5]) == 20
  expect of_all_pairs(genetics_of([early, late, early])) == [[], [20], [10, 20]]
}

test "every pair matches the calculation by hand" (seed: u64, count: u8, segments: u8, bits: u8) {
  width = (1 << (bits % 33)) - 1
  expect_all_pairs_match(random_genomes(seed, count % 70, segments % 20, -(width + 1) / 2, width))
}

test "bands that are empty, partly filled and full" {
  expect_all_pairs_match(random_genomes(1, each(0, 1, 2, 31, 32, 33, 64, 65), 9, -50, 100))
}

test "values at the edge of what narrow lanes and their runs can hold" {
  width = each(21_845, 21_846, 32_767, 32_768, 65_535, 65_536)
  expect_all_pairs_match(random_genomes(2, each(5, 35), 7, i32.min_value(), width))
}
