import random

test depth_for {
  1           => 1
  16          => 1
  17          => 2
  256         => 2
  257         => 3
  0xffff_ffff => 8
}

test "ranks come back as they were stored" (seed: u64, depth: Depth) {
  var rng = random.new(seed)
  ranks = List.filled_by(rng.below(300), _ => u32(rng.below(1 << (4 * depth))))
  stored = VersionRanks.of(ranks, depth)
  expect List.filled_by(ranks.size, s => stored.get(s)) == ranks
}
