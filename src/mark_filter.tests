import ./samples { Sample, Shape }

test "a mark filter has just the pairs that are marked, in either order" (seed: u64, count: u8) {
  season = Sample.of(seed, Shape { parents: count % 30, segments: 1, has_roles: true }).season
  filter = MarkFilter.of(season)
  for second in 0..season.parents.size {
    for first in 0..second {
      (a, b) = (u32(first), u32(second))
      expect filter.has(season, Pair.of(a, b, 0))
        == [(a, b), (b, a)].any(way => season.incompatible.has(way) or season.one_way.has(way))
    }
  }
}
