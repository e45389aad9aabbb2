import ./samples { Sample }

test "the bits of each step are worth its height, all told" (seed: u64) {
  shape = samples.any_shape(seed, 10)
  catalog = Sample.of(seed, samples.Shape { ..shape, parents: 10, largest_value: 50_000 })
    .genetics().catalog
  layout = Layout.of(rises_of(catalog) else panic("the heights fit"))

  var worth = Map<(Int, Int), Int>()
  for word, bytes in layout.steps {
    place = layout.place_ends.count(end => end > word) - 1
    for byte, steps in bytes {
      for step in steps {
        worth.get_or_insert((step.segment, step.rank), 0) += Int(layout.weights[word][byte])
          << (8 * place)
      }
    }
  }

  for s in 0..catalog.segments.size {
    values = catalog.values_at(s)
    for rank in 1..values.size {
      expect (worth.get((s, rank)) else 0) == Int(values[rank]) - values[rank - 1]
    }
  }
}
