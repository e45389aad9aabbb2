import ./plain
import ./samples { Sample, Shape }

fn expect_plain_ranking(sample: Sample, criterion: Criterion, page_size: Size) {
  genetics = sample.genetics()
  ranked = Ranking.of(genetics, criterion, page_size)
  var pairs = List<Pair>()
  for page in ranked.pages {
    expect page.rank == pairs.size
    pairs.append(ranked.pairs_on(genetics, page))
    expect 0 < pairs.size - page.rank <= 8 * page_size
  }

  expect pairs == plain.ranking(sample, criterion)
  for pair in ranked.pages.flat_map(page => ranked.potentials_on(genetics, page)) {
    expect pair.merit == plain.potential(sample.genome(pair.first), sample.genome(pair.second))
  }
}

test "the pages have every pair once, in order" (seed: u64, criterion: Criterion, page_size: u8) {
  sample = Sample.of(seed, Shape { ..samples.any_shape(seed, 70), segments: 1 + Int(seed % 7) })
  expect_plain_ranking(sample, criterion, 1 + Int(page_size))
}

test "the ranking is right with ties everywhere, and with merits or keys that are too wide to pack" {
  sample =
    Sample.of(1, Shape { parents: 65, segments: 9, largest_value: each(0, 1 << 22, 0x7fff_ffff) })
  expect_plain_ranking(sample, each(Criterion.potential, :upside), each(1, 4096))
}

test "the ranking is right if potentials fit in an entry, but expected values don't fit in a key" {
  sample = Sample.of(2, Shape { parents: 40 })
  var ranked = Ranking.of(sample.genetics(), :potential)
  expect ranked.format.has_merit

  // A season that really has none would be too large for a test.
  ranked.keys = none
  pairs = ranked.pages.flat_map(page => ranked.pairs_on(sample.genetics(), page))
  expect pairs == plain.ranking(sample, :potential)
}
