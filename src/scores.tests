fn genome(versions: [(i32, i32)]) -> Genome {
  Genome { left: versions.map(pair => pair.0), right: versions.map(pair => pair.1) }
}

// The value of every seedling that the pair could have. They're all equally likely.
fn every_seedling(a: Genome, b: Genome) -> List<Int> {
  var values: List<Int> = [0]
  for parent in [a, b] {
    for s in 0..parent.left.size {
      values = values.map(v => v + parent.left[s]) + values.map(v => v + parent.right[s])
    }
  }

  values
}

test "a pair's scores are those worked out by hand" {
  a = genome([(4, 1), (0, 0)]).share()
  b = genome([(2, 2), (-1, 3)]).share()
  expect expected(a, b) == 5.50 and spread(a, b) == 2.50 and best(a, b) == 9
}

test "the scores describe the seedlings" (versions: [(i16, i16, i16, i16)]) {
  few = versions.first_items(4)
  a = genome(few.map(v => (i32(v.0), i32(v.1))))
  b = genome(few.map(v => (i32(v.2), i32(v.3))))
  seedlings = every_seedling(a, b)
  mean = F64(seedlings.sum()) / F64(seedlings.size)
  variance = seedlings.sum(value => (F64(value) - mean).powi(2)) / F64(seedlings.size)

  expect best(a.share(), b.share()) == seedlings.max()
  expect expected(a.share(), b.share()).units * seedlings.size == 100 * seedlings.sum()
  expect F64(spread(a.share(), b.share()).units) == (100.0 * variance.sqrt()).round()
}

test "the variance is exact for any values" (versions: [(i32, i32)]) {
  var squares: i128 = 0
  for (left, right) in versions { squares += (i128(left) - right) * (i128(left) - right) }
  expect genome(versions).share().four_variances == squares
}

test "the widest values don't overflow" {
  share = genome(List.filled(200, (i32.min_value(), i32.max_value()))).share()
  expect expected(share, share) == -200
  expect spread(share, share) == 42_949_672_950
  expect best(share, share) == 400 * 2_147_483_647
}
