import ./all_pairs { Ranking }
import ./plain
import ./samples
import ./scores { Genome }

fn order(genomes: [Genome], criterion: Criterion) -> List<(Int, Int)> {
  genetics = samples.genetics_of(genomes)
  ranked = Ranking.of(genetics, criterion)
  ranked.pages
    .flat_map(page => ranked.pairs_on(genetics, page))
    .map(pair => (Int(pair.first), Int(pair.second)))
}

test "each criterion can prefer a different pair" {
  genomes = [
    Genome { left: [0, 0, 0, 0], right: [0, 0, 0, 0] },
    Genome { left: [0, 0, 0, 0], right: [0, 0, 0, 0] },
    Genome { left: [9, 0, 0, 0], right: [9, 0, 0, 0] },      // It has the highest mean,
    Genome { left: [4, 4, 4, 4], right: [-4, -4, -4, -4] },  // the best gamete,
    Genome { left: [14, 0, 0, 0], right: [-14, 0, 0, 0] },   // and the widest spread.
  ]

  expect order(genomes, :expected)[0] == (0, 2)
  expect order(genomes, :best)[0] == (3, 4)
  expect order(genomes, :upside)[0] == (2, 4)
  expect order(genomes, :potential)[..2] == [(3, 4), (2, 3)]
}

test "with fewer than two parents there are no pairs" {
  expect order([], :potential).is_empty()
  expect order([Genome { left: [1], right: [2] }], :potential).is_empty()
}

// The values are tiny, so that there are many ties.
test "every pair is listed once, in order" (parents: [[u8; 4]], criterion: Criterion) {
  genomes = parents.first_items(12).map(bytes => {
    values = bytes.map(byte => i32(byte % 3) - 1)
    Genome { left: values[..2], right: values[2..] }
  })

  var keyed = List<(Int, Int, Int, Int)>()
  for second, b in genomes {
    for first, a in genomes[..second] {
      pair = Scores.of(a.share(), b.share(), plain.potential(a, b))
      merit = match criterion {
        :potential => pair.potential
        :best => pair.best
        :upside => pair.expected.units + 2 * pair.spread.units
        :expected => pair.expected.units
      }

      keyed.push((-merit, -pair.expected.units, first, second))
    }
  }

  expect order(genomes, criterion) == keyed.sorted().map(key => (key.2, key.3))
}
