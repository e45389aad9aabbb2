import random
import ./counter { Counter }
import ./days_off { DaysOff }
import ./plain
import ./samples { Sample, Shape }

// A small first shortlist makes the search take several rounds.
fn expect_plain_plan(
  sample: Sample,
  criterion: Criterion,
  limit: Size?,
  pairs_per_bloom: Size,
  per_parent: Size? = none,
) {
  limits = Limits { crosses: limit, per_parent }
  ranked = plain.ranking(sample, criterion)
  expect find_crosses(sample.season, sample.genetics(), criterion, limits, pairs_per_bloom)
    == plain.choose(sample.season, ranked, limits)
}

test "the search takes the pairs that a plan takes from the whole ranking" (
  seed: u64,
  criterion: Criterion,
  limit: u8?,
  extra: u8,
  cap: u8?,
) {
  sample = Sample.of(seed, Shape { ..samples.any_shape(seed, 100), segments: 1 + Int(seed % 7) })
  expect_plain_plan(
    sample,
    criterion,
    limit.map(most => Size(most)),
    1 + extra % 4,
    cap.map(most => Size(most % 8)),
  )
}

// A large season takes half a second, so there are only a few.
type Draw = u8 where it < 40

// With this many segments, pairs are passed over by the bound on their tails.
test "the search gives the plain plan in a season that's large enough for bounds and guesses" (
  draw: Draw,
) {
  set_time_limit(120s)
  seed = u64(draw)
  var rng = random.new(seed)
  var sample =
    Sample.of(seed, Shape { parents: rng.between(260, 400), segments: 450, most_versions: 7 })
  if rng.chance(0.7) { sample.relate(seed, rng.between(2, 12)) }
  most_blooms = [1, 4, 30][rng.below(3)]
  for edit parent in sample.season.parents { parent.blooms = rng.between(0, most_blooms) }
  genetics = sample.genetics()
  expect Counter.of(genetics, 0.3) is some(counter) and counter.has_tail()

  for criterion in [Criterion.potential, Criterion.all[1 + rng.below(3)]] {
    ranked = plain.ranking(sample, criterion)
    for limit in [none, some(Size(1 + rng.below(40))), some(Size(150))] {
      limits = Limits { crosses: limit }
      wanted = plain.choose(sample.season, ranked, limits)
      for pairs_per_bloom in [1, 5] {
        expect find_crosses(sample.season, genetics, criterion, limits, pairs_per_bloom) == wanted
      }
    }
  }
}

test "the search gives the plain plan with roles, over several shortlists" (draw: Draw) {
  set_time_limit(120s)
  sample = Sample.of(u64(draw), Shape { parents: 200, segments: 20, has_roles: true })
  expect_plain_plan(sample, Criterion.all[draw % 4], none, 1, if draw % 3 == 0 { 5 } else { none })
}

test "the search gives the plain plan when some parents flower only on days off" (draw: Draw) {
  set_time_limit(120s)
  var sample = Sample.of(u64(draw), Shape { parents: 200, segments: 20, has_roles: draw % 3 == 0 })
  sample.season.days_off = DaysOff.of(samples.any_days_off(u64(draw)))
  expect_plain_plan(sample, Criterion.all[draw % 4], if draw % 5 == 0 { 30 } else { none }, 1)
}

test "the search gives the plain plan with more pairs than one stage of the backlog holds" {
  set_time_limit(120s)
  var sample = Sample.of(4, Shape { parents: 700, segments: 7, largest_value: 10_000 })
  for edit parent in sample.season.parents { parent.blooms *= 40 }
  expect_plain_plan(sample, each(Criterion.potential, :upside), none, 5)
}

test "the search gives the plain plan for many groups, with ties everywhere or hardly anywhere" {
  sample = Sample.of(1, Shape { parents: 150, largest_value: each(0, 0x7fff_ffff) })
  expect_plain_plan(sample, each(Criterion.all), none, 1)
}

test "parents with more blooms than partners get every pair that can be crossed" {
  var sample = Sample.of(2, Shape { parents: 70 })
  for edit parent in sample.season.parents { parent.blooms = 1 << 56 }
  expect_plain_plan(sample, each(Criterion.potential, :upside), each(none, Size(1 << 56)), 1)
}

test "the best parents may have nobody to be crossed with" {
  var sample = Sample.of(3, Shape { parents: 70 })
  genetics = sample.genetics()
  for index, edit parent in sample.season.parents {
    if genetics.share(u32(index)).best > genetics.share(0).best {
      parent = season.Parent { ..parent, first_flower: 99 * index, last_flower: 99 * index }
    }
  }

  expect_plain_plan(sample, each(Criterion.potential, :best), each(none, Size(1)), 1)
}
