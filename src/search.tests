import ./plain
import ./plan
import ./samples { Sample, Shape }

// A small first shortlist makes the search take several rounds.
fn expect_plain_plan(sample: Sample, criterion: Criterion, limit: Size?, pairs_per_bloom: Size) {
  ranked = plain.ranking(sample, criterion)
  expect find_crosses(sample.season, sample.genetics(), criterion, limit, pairs_per_bloom)
    == plan.choose(sample.season, ranked, limit).map(choice => ranked[choice.rank])
}

test "it takes the pairs that a plan takes from the whole ranking" (
  seed: u64,
  criterion: Criterion,
  limit: u8?,
  extra: u8,
) {
  sample = Sample.of(seed, Shape { ..samples.any_shape(seed, 100), segments: 1 + Int(seed % 7) })
  expect_plain_plan(sample, criterion, limit.map(most => Size(most)), 1 + extra % 4)
}

test "many groups, with ties everywhere or hardly anywhere" {
  sample = Sample.of(1, Shape { parents: 150, largest_value: each(0, 0x7fff_ffff) })
  expect_plain_plan(sample, each(Criterion.all), none, 1)
}

test "parents with more blooms than partners get every pair that can be crossed" {
  var sample = Sample.of(2, Shape { parents: 70 })
  for edit parent in sample.season.parents { parent.blooms = 1 << 56 }
  expect_plain_plan(sample, each(Criterion.potential, :upside), each(none, Size(1 << 56)), 1)
}

test "the best parents may have nobody to be crossed with" {
  var sample = Sample.of(3, Shape { parents: 70 })
  genetics = sample.genetics()
  for index, edit parent in sample.season.parents {
    if genetics.share(u32(index)).best > genetics.share(0).best {
      parent = season.Parent { ..parent, first_flower: 99 * index, last_flower: 99 * index }
    }
  }

  expect_plain_plan(sample, each(Criterion.potential, :best), each(none, Size(1)), 1)
}
