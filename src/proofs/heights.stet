part of heights

spec fn table_item(table: [[Lanes; 2]], rank_count: Int, s: Int, rank: Int) -> Int {
  item = table.get(s / 64 * rank_count + rank) else return 0
  if s < 0 { 0 } else { item[s / 32 % 2][s % 32] }
}

spec fn are_up_to(table: [[Lanes; 2]], tallest: Int) -> Bool {
  every item in table {
    every half in 0..2 {
      every k in 0..32 { 0 <= item[half][k] <= tallest }
    }
  }
}

// The heights before that rank of that segment are in the table, and the rest are still 0.
spec fn is_filled_up_to(table: [[Lanes; 2]], catalog: Catalog, end: Int, end_rank: Int) -> Bool {
  every s: Size {
    every rank in 0..catalog.most_versions {
      is_done = rank < catalog.version_count(s) and (s < end or (s == end and rank < end_rank))
      table_item(table, catalog.most_versions, s, rank)
        == if is_done { catalog.value(s, rank) - catalog.value(s, 0) } else { 0 }
    }
  }
}

proof fn one_height_is_set(
  before: [[Lanes; 2]],
  after: [[Lanes; 2]],
  rank_count: Size,
  s: Size,
  rank: Size,
  height: i16,
) {
  index = s / 64 * rank_count + rank

  require rank < rank_count <= 16, index < before.size, after.size == before.size
  require every i, item in after {
    every half in 0..2 {
      every k in 0..32 {
        item[half][k]
          == if i == index and 32 * half + k == s % 64 { height } else { before[i][half][k] }
      }
    }
  }

  claim every t: Size {
    every other in 0..rank_count {
      table_item(after, rank_count, t, other)
        == if t == s and other == rank { height } else { table_item(before, rank_count, t, other) }
    }
  }
}

// The lanes have the heights of their ranks, for the ranks under `end`.
spec fn Heights.has_found(self, lanes: [Lanes; 2], at: Int, ranks: [Lanes; 2], end: Int) -> Bool {
  every half in 0..2 {
    every k in 0..32 {
      rank = ranks[half][k]
      lanes[half][k] == if rank < end { @at(64 * at + 32 * half + k, rank) } else { 0 }
    }
  }
}

// No sum is more than that many additions could make it.
spec fn Heights.has_added(self, sums: [i32; 16], count: Int) -> Bool {
  every sum in sums { 0 <= sum <= count * (2 * squared(@tallest)) }
}

proof fn pairs_add_up(before: [i32; 16], after: [i32; 16], a: Lanes, b: Lanes) {
  require every k in 0..16 {
    after[k] == before[k] + Int(a[2 * k]) * b[2 * k] + Int(a[2 * k + 1]) * b[2 * k + 1]
  }

  claim after.sum() == before.sum() + range_list(0, 32).sum(k => Int(a[k]) * b[k])

  prove every end in 0..17 {
    after[..end].sum() == before[..end].sum() + range_list(0, 2 * end).sum(k => Int(a[k]) * b[k])
  }
}

spec fn Heights.top(self, left: [Bytes64], right: [Bytes64], s: Int) -> Int {
  max(@at(s, lane(left, s)), @at(s, lane(right, s)))
}

spec fn Heights.gap(self, left: [Bytes64], right: [Bytes64], s: Int) -> Int {
  @top(left, right, s) - min(@at(s, lane(left, s)), @at(s, lane(right, s)))
}

spec fn Heights.better(self, left: [Bytes64], right: [Bytes64], s: Int) -> Int {
  if @at(s, lane(left, s)) >= @at(s, lane(right, s)) { lane(left, s) } else { lane(right, s) }
}

spec fn Heights.tops(self, left: [Bytes64], right: [Bytes64], end: Int) -> Int {
  range_list(0, end).sum(s => @top(left, right, s))
}

spec fn Heights.gaps(self, left: [Bytes64], right: [Bytes64], end: Int) -> Int {
  range_list(0, end).sum(s => @gap(left, right, s))
}

spec fn Heights.squares(self, left: [Bytes64], right: [Bytes64], end: Int) -> Int {
  range_list(0, end).sum(s => squared(@gap(left, right, s)))
}

proof fn lanes_are_summed(
  heights: Heights,
  left: [Bytes64],
  right: [Bytes64],
  s: Size,
  top: Lanes,
  gap: Lanes,
) {
  require every k in 0..32 {
    top[k] == heights.top(left, right, s + k) and gap[k] == heights.gap(left, right, s + k)
  }

  claim heights.tops(left, right, s + 32)
    == heights.tops(left, right, s) + range_list(0, 32).sum(k => top[k])
  claim heights.gaps(left, right, s + 32)
    == heights.gaps(left, right, s) + range_list(0, 32).sum(k => gap[k])
  claim heights.squares(left, right, s + 32)
    == heights.squares(left, right, s) + range_list(0, 32).sum(k => Int(gap[k]) * gap[k])

  prove every end in 0..33 {
    heights.tops(left, right, s + end)
      == heights.tops(left, right, s) + range_list(0, end).sum(k => top[k])
  }

  prove every end in 0..33 {
    heights.gaps(left, right, s + end)
      == heights.gaps(left, right, s) + range_list(0, end).sum(k => gap[k])
  }

  prove every end in 0..33 {
    heights.squares(left, right, s + end)
      == heights.squares(left, right, s) + range_list(0, end).sum(k => Int(gap[k]) * gap[k])
  }
}

// The blocks have the better ranks of the first `end` Bytes64, and the rest are still 0.
spec fn has_better_up_to(
  blocks: [Bytes64],
  heights: Heights,
  left: [Bytes64],
  right: [Bytes64],
  end: Int,
) -> Bool {
  every i, block in blocks {
    every k in 0..64 {
      low = if 2 * i < end { heights.better(left, right, 128 * i + k) } else { 0 }
      high = if 2 * i + 1 < end { heights.better(left, right, 128 * i + 64 + k) } else { 0 }
      block[k] == low + 16 * high
    }
  }
}

proof fn one_chunk_is_set(
  before: [Bytes64],
  after: [Bytes64],
  bytes: Bytes64,
  heights: Heights,
  left: [Bytes64],
  right: [Bytes64],
  at: Size,
) {
  require at / 2 < before.size, after.size == before.size
  require every s in 0..64 * left.size { lane(left, s) < 16 and lane(right, s) < 16 }
  require has_better_up_to(before, heights, left, right, at)
  require every k in 0..64 {
    bytes[k] == heights.better(left, right, 64 * at + k) << (at % 2 * 4)
  }

  require every i, block in after {
    every k in 0..64 {
      block[k] == if i == at / 2 { before[i][k] | bytes[k] } else { before[i][k] }
    }
  }

  claim has_better_up_to(after, heights, left, right, at + 1)

  prove every k in 0..64 { after[at / 2][k] == before[at / 2][k] + bytes[k] } by {
    prove before[at / 2][k] == 0 or (before[at / 2][k] < 16 and bytes[k] % 16 == 0)
  }
}

proof fn heights_are_values(heights: Heights, catalog: Catalog, s: Size, rank: Size) {
  require heights.are_of(catalog), rank < max(catalog.version_count(s), 1)
  claim heights.at(s, rank) == catalog.value(s, rank) - catalog.value(s, 0)
}

// The heights are the values, less each segment's lowest, and the spare lanes have none.
spec fn Heights.measure(
  self,
  catalog: Catalog,
  left: [Bytes64],
  right: [Bytes64],
  genome: Genome,
) -> Bool {
  every s in 0..64 * left.size {
    if s < genome.left.size {
      @at(s, lane(left, s)) == genome.left[s] - catalog.value(s, 0)
        and @at(s, lane(right, s)) == genome.right[s] - catalog.value(s, 0)
    } else {
      @at(s, lane(left, s)) == 0 and @at(s, lane(right, s)) == 0
    }
  }
}

// So the sums of the heights give the sums of the values.
proof fn sums_are_plain(
  heights: Heights,
  catalog: Catalog,
  left: [Bytes64],
  right: [Bytes64],
  genome: Genome,
  end: Int,
) {
  segments = range_list(0, min(end, genome.left.size))
  best = segments.sum(s => catalog.value(s, 0)) + heights.tops(left, right, end)

  require 0 <= end <= 64 * left.size, heights.measure(catalog, left, right, genome)
  decreases end

  claim best == segments.sum(s => max(genome.left[s], genome.right[s]))
  claim 2 * best - heights.gaps(left, right, end)
    == segments.sum(s => Int(genome.left[s]) + genome.right[s])
  claim heights.squares(left, right, end)
    == segments.sum(s => squared(Int(genome.left[s]) - genome.right[s]))

  if end == 0 { return }
  sums_are_plain(heights, catalog, left, right, genome, end - 1)
  if end <= genome.left.size {
    sign_is_lost(
      heights.gap(left, right, end - 1),
      Int(genome.left[end - 1]) - genome.right[end - 1],
    )
  } else {
    sign_is_lost(heights.gap(left, right, end - 1), 0)
  }
}

proof fn sign_is_lost(a: Int, b: Int) {
  require a == b or a == -b
  claim squared(a) == squared(b), squared(0) == 0
}

spec fn Heights.margin(self, own: VersionRanks, other: VersionRanks, s: Int) -> Int {
  max(@at(s, own.at(s)) - @at(s, other.at(s)), 0)
}

spec fn Heights.margins(self, own: VersionRanks, other: VersionRanks, end: Int) -> Int {
  range_list(0, end).sum(s => @margin(own, other, s))
}

proof fn margins_are_summed(
  heights: Heights,
  own: VersionRanks,
  other: VersionRanks,
  s: Size,
  ahead: Lanes,
) {
  require every k in 0..32 { ahead[k] == heights.margin(own, other, s + k) }
  claim heights.margins(own, other, s + 32)
    == heights.margins(own, other, s) + range_list(0, 32).sum(k => ahead[k])
}

proof fn margins_are_plain(
  heights: Heights,
  catalog: Catalog,
  own: VersionRanks,
  other: VersionRanks,
  end: Size,
) {
  require heights.are_of(catalog), catalog.has(own), catalog.has(other)
  decreases end
  claim heights.margins(own, other, end) == range_list(0, min(end, catalog.segments.size))
    .sum(s => catalog.margin(s, own.at(s), other.at(s)))

  if end == 0 { return }
  margins_are_plain(heights, catalog, own, other, end - 1)
  if end <= catalog.segments.size {
    heights_are_values(heights, catalog, end - 1, own.at(end - 1))
    heights_are_values(heights, catalog, end - 1, other.at(end - 1))
  }
}
